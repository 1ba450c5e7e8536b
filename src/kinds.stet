// Scores how much an upload looks like each kind of document. The evidence is the coordinator's
// own wording, and never a quotation, which could carry a referee's opinion into the report.
import unicode
import ./search { Document, Kind, Search }
import ./uploads { Upload }
import ./words { Phrase }

// Files are named carelessly, so a name counts for less than half of a heading.
pub table Sign | points: u8 | label: Str {
  title        | 10         | "title"
  signature    | 10         | "signature"
  namesake     | 5          | "signature"
  heading      | 5          | "heading"
  phrase       | 2          | "phrase"
  file_name    | 2          | "file name"
}

pub data Clue { sign: Sign, wording: Text }
pub data Score { kind: Kind, clues: List<Clue> }

pub fn Score.points(self) -> Int { @clues.sum(clue => Int(clue.sign.points)) }

pub fn Score.is_weak(self) -> Bool { @points() < Sign.heading.points }

// Scores each kind that some of the upload's wording points to.
pub fn score_wording(search: Search, upload: Upload) -> List<Score> {
  claim every score in result {
    every clue in score.clues { is_wording_of(search.describe(score.kind), clue) }
  }

  outline = Outline(upload)
  var scores =
    search.kinds().map(kind => Score { kind, clues: outline.clues_to(search.describe(kind)) })
  scores.retain(score => not score.clues.is_empty())
  scores
}

// Returns the kinds that score at least half as much as the likeliest, which comes first.
// `signed_by` names the signer, if that doesn't seem to be the applicant.
pub fn likeliest(by_wording: [Score], signed_by: Clue?) -> List<Score> {
  claim adds_only(signed_by, result, by_wording)

  // A cover letter and a reference letter differ most in who signs them.
  var scores = copy by_wording
  if signed_by is some(clue)
      and edit scores.first_where(score => score.kind is :letter) is some(letter) {
    letter.clues.push(clue)
  }

  scores.sort_by(score => -score.points())
  scores.filter(score => score.points() * 2 >= scores[0].points())
}

// Each of the clues `after` was already a clue to the same kind, or else is `added`.
pub spec fn adds_only(added: Clue?, after: [Score], before: [Score]) -> Bool {
  every score in after {
    every clue in score.clues {
      added == clue
        or any earlier in before { earlier.kind == score.kind and earlier.clues.has(clue) }
    }
  }
}

// The clue repeats what the search says of this document, and so nothing from a file.
pub spec fn is_wording_of(document: Document, clue: Clue) -> Bool {
  match clue.sign {
    :title => clue.wording == document.name
    :heading => document.headings.any(heading => heading == clue.wording)
    :phrase => document.phrases.any(phrase => phrase == clue.wording)
    :file_name =>
      clue.wording == document.name or document.file_names.any(name => name == clue.wording)
    :signature | :namesake => false
  }
}

// A line, or a part of one, as in "Ana Perez | Curriculum Vitae".
data Heading { phrase: Phrase, is_capitalized: Bool, ends_in_dot: Bool, is_at_top: Bool }

// Allows for "3. Selected Publications".
const spare_heading_words = 2

// A last dot marks a sentence, unless the wording has one too, as "C.V." does.
fn Heading.says(self, wanted: Wanted) -> Bool {
  spare = if @is_capitalized { spare_heading_words } else { 0 }
  @phrase.size <= wanted.phrase.size + spare
    and @phrase.contains(wanted.phrase)
    and (wanted.ends_in_dot or not @ends_in_dot)
}

// One of the coordinator's wordings.
data Wanted { phrase: Phrase, ends_in_dot: Bool }

fn Wanted.new(wording: Str) -> Wanted {
  Wanted { phrase: Phrase(wording), ends_in_dot: wording.trim().ends_with(".") }
}

// How many lines a title or an author's name may be from the top, not counting blank ones.
const top_lines = 6

fn headings_of(text: Str) -> List<Heading> {
  var headings = List<Heading>()
  for at, line in text.lines().filter(line => words.has_word(line)) {
    for part in parts_of(line) {
      headings.push(Heading {
        phrase: Phrase(part),
        is_capitalized: not words.starts_lower(part),
        ends_in_dot: part.ends_with("."),
        is_at_top: at < top_lines,
      })
    }
  }

  headings
}

fn parts_of(line: Str) -> List<Text> {
  divided = words.dashes_to_bars(line).replace("|", ":")
  var parts = divided.split(':').map(part => "{part.trim()}")

  // The wording itself may have a colon or a dash.
  if parts.size > 1 { parts.push(line.trim()) }
  parts
}

pub fn top_of(text: Str) -> List<Str> {
  text.lines().filter(line => words.has_word(line)).first_items(top_lines)
}

// One way to read a line such as "Curriculum Vitae of Ana Perez".
data LongTitle { name: Phrase, subject: Text }

const max_subject_words = 5

fn long_titles_of(text: Str) -> List<LongTitle> {
  var titles = List<LongTitle>()
  for part in top_of(text).flat_map(line => parts_of(line)) {
    all = unicode.words(part).filter(word => words.has_word(word))
    [first, ..] = words.split(all.first() else continue) else continue
    if words.starts_lower(first) or part.ends_with(".") { continue }

    for at in max(all.size - 1 - max_subject_words, 1)..all.size - 1 {
      if words.key(all[at]) is "of" | "for" | "by" {
        titles.push(LongTitle {
          name: Phrase(all[..at].join(" ")),
          subject: all[at + 1..].join(" "),
        })
      }
    }
  }

  titles
}

// Returns the "Ana Perez" of "Curriculum Vitae of Ana Perez", if the search asks for that document.
pub fn title_subjects(search: Search, text: Str) -> List<Text> {
  long_titles_of(text)
    .filter(title => search.documents.any(document => Phrase(document.name) == title.name))
    .map(title => title.subject)
}

data Outline {
  headings: List<Heading>,
  long_titles: List<LongTitle>,
  body: Phrase,
  file_names: List<Phrase>,
}

fn Outline.new(upload: Upload) -> Outline {
  Outline {
    headings: headings_of(upload.text),
    long_titles: long_titles_of(upload.text),
    body: Phrase(upload.text),
    file_names: upload.names.map(name => Phrase(words.space_capitals(name))),
  }
}

fn Outline.clues_to(self, document: Document) -> List<Clue> {
  claim every clue in result { is_wording_of(document, clue) }

  var clues = find_clues(:title, [document.name], wanted => {
    @headings.any(heading => heading.is_at_top and heading.says(wanted))
      or @long_titles.any(title => title.name == wanted.phrase)
  })

  clues += find_clues(
    :heading,
    document.headings,
    wanted => @headings.any(heading => heading.says(wanted)),
  )
  clues += find_clues(:phrase, document.phrases, wanted => @body.contains(wanted.phrase))
  in_names = find_clues(:file_name, document.file_names + [document.name], wanted => {
    @file_names.any(name => name.contains(wanted.phrase))
  })

  clues + in_names.first_items(1)
}

// A wording that's listed twice counts once.
fn find_clues(sign: Sign, wordings: [Text], is_found: fn(Wanted) -> Bool) -> List<Clue> {
  claim every clue in result { clue.sign == sign and wordings.has(clue.wording) }

  wordings
    .filter(wording => is_found(Wanted(wording)))
    .group_by(wording => words.keys(wording))
    .map((_, same) => Clue { sign, wording: same[0] })
}
