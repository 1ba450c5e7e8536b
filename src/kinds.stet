// Scores how much an upload looks like each kind of document. The evidence is the coordinator's
// own wording, and never a quotation, which could carry a referee's opinion into the report.
import ./search { Document, Kind, Search }
import ./uploads { Upload }
import ./words { Phrase }

// Files are named carelessly, so a name counts for less than half of a heading.
pub table Sign | points: u8 | label: Str {
  title        | 10         | "title"
  signature    | 10         | "signature"
  namesake     | 5          | "signature"
  heading      | 5          | "heading"
  phrase       | 2          | "phrase"
  file_name    | 2          | "file name"
}

pub data Clue { sign: Sign, wording: Text }
pub data Score { kind: Kind, clues: List<Clue> }

pub fn Score.points(self) -> Int { @clues.sum(clue => Int(clue.sign.points)) }

pub fn Score.is_weak(self) -> Bool { @points() < Sign.heading.points }

// Returns the kinds that score at least half as much as the likeliest, which comes first.
// `signed_by` names the signer, if that doesn't seem to be the applicant.
pub fn likely_kinds(search: Search, upload: Upload, signed_by: Clue?) -> List<Score> {
  claim every score in result {
    every clue in score.clues {
      is_wording_of(search.describe(score.kind), clue) or signed_by == clue
    }
  }

  outline = Outline(upload)
  var scores =
    search.kinds().map(kind => Score { kind, clues: outline.clues_to(search.describe(kind)) })
  scores.retain(score => not score.clues.is_empty())

  // A cover letter and a reference letter differ most in who signs them.
  if signed_by is some(clue)
      and edit scores.first_where(score => score.kind is :letter) is some(letter) {
    letter.clues.push(clue)
  }

  scores.sort_by(score => -score.points())
  scores.filter(score => score.points() * 2 >= scores[0].points())
}

// The clue repeats what the search says of this document, and so nothing from a file.
pub spec fn is_wording_of(document: Document, clue: Clue) -> Bool {
  match clue.sign {
    :title => clue.wording == document.name
    :heading => document.headings.any(heading => heading == clue.wording)
    :phrase => document.phrases.any(phrase => phrase == clue.wording)
    :file_name =>
      clue.wording == document.name or document.file_names.any(name => name == clue.wording)
    :signature | :namesake => false
  }
}

// A line, or a part of one, as in "Ana Perez | Curriculum Vitae".
data Heading { phrase: Phrase, is_capitalized: Bool, ends_in_dot: Bool, is_at_top: Bool }

// Allows for "3. Selected Publications".
const spare_heading_words = 2

// A last dot marks a sentence, unless the wording has one too, as "C.V." does.
fn Heading.says(self, wanted: Wanted) -> Bool {
  spare = if @is_capitalized { spare_heading_words } else { 0 }
  @phrase.size <= wanted.phrase.size + spare
    and @phrase.contains(wanted.phrase)
    and (wanted.ends_in_dot or not @ends_in_dot)
}

// One of the coordinator's wordings.
data Wanted { phrase: Phrase, ends_in_dot: Bool }

fn Wanted.new(wording: Str) -> Wanted {
  Wanted { phrase: Phrase(wording), ends_in_dot: wording.trim().ends_with(".") }
}

// How many lines a title or an author's name may be from the top, not counting blank ones.
pub const top_lines = 6

fn headings_of(text: Str) -> List<Heading> {
  var headings = List<Heading>()
  for at, line in text.lines().filter(line => words.has_word(line)) {
    divided = words.dashes_to_bars(line).replace("|", ":")
    var parts = divided.split(':').map(part => part.trim())

    // The wording itself may have a colon or a dash.
    if parts.size > 1 { parts.push(line.trim()) }
    for part in parts {
      headings.push(Heading {
        phrase: Phrase(part),
        is_capitalized: not words.starts_lower(part),
        ends_in_dot: part.ends_with("."),
        is_at_top: at < top_lines,
      })
    }
  }

  headings
}

data Outline { headings: List<Heading>, body: Phrase, file_names: List<Phrase> }

fn Outline.new(upload: Upload) -> Outline {
  Outline {
    headings: headings_of(upload.text),
    body: Phrase(upload.text),
    file_names: upload.names.map(name => Phrase(words.space_capitals(name))),
  }
}

fn Outline.clues_to(self, document: Document) -> List<Clue> {
  claim every clue in result { is_wording_of(document, clue) }

  var clues = find_clues(:title, [document.name], wanted => {
    @headings.any(heading => heading.is_at_top and heading.says(wanted))
  })

  clues += find_clues(
    :heading,
    document.headings,
    wanted => @headings.any(heading => heading.says(wanted)),
  )
  clues += find_clues(:phrase, document.phrases, wanted => @body.contains(wanted.phrase))
  in_names = find_clues(:file_name, document.file_names + [document.name], wanted => {
    @file_names.any(name => name.contains(wanted.phrase))
  })

  clues + in_names.first_items(1)
}

// A wording that's listed twice counts once.
fn find_clues(sign: Sign, wordings: [Text], is_found: fn(Wanted) -> Bool) -> List<Clue> {
  claim every clue in result { clue.sign == sign and wordings.has(clue.wording) }

  wordings
    .filter(wording => is_found(Wanted(wording)))
    .group_by(wording => words.keys(wording))
    .map((_, same) => Clue { sign, wording: same[0] })
}
