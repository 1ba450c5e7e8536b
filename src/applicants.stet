// Who has applied, and where a text names them.
import ./names { Fit, FullName }
import ./sentences { Word, words_of }
import ./words

pub data Applicant { folder: Text, names: List<FullName> }

const folder_fillers: List<Text> = [
  "app", "applicant", "application", "candidate", "docs", "files", "final", "materials", "packet",
]

// Takes the name from the folder's, unless the coordinator gave some.
pub fn Applicant.new(folder: Str, given_names: [Text] = []) -> Applicant {
  var written = copy given_names
  if written.is_empty() {
    written.push(folder)

    // One word may be "AnaPerez" or "McDonald", so both readings are kept.
    if name_of(folder).size() == 1 { _ = written.push_unique(words.space_capitals(folder)) }
  }

  Applicant {
    folder,
    names: written.flat_map(name => readings_of(name)).filter(name => name.size() > 0),
  }
}

// With no capitals to go by, the "das" of das_anil_kumar may be a particle or a surname.
fn readings_of(written: Str) -> List<FullName> {
  (name, capitalized) = (name_of(written), name_of(written.upper_ascii()))
  if written == written.lower_ascii() and capitalized.size() != name.size() {
    [name, capitalized]
  } else {
    [name]
  }
}

fn name_of(written: Str) -> FullName {
  FullName(
    words_of(written)
      .filter(word => not words.is_number(word.key) and not folder_fillers.has(word.key))
  )
}

// What each of these words is to any of the applicant's names.
pub fn Applicant.fits(self, text: [Word]) -> List<Fit> {
  var fits = List.filled(text.size, Fit.foreign)
  for name in @names { name.mark(text, edit fits) }
  fits
}

// The keys of those words of somebody's name that are in the applicant's too.
pub fn Applicant.shared_keys(self, name: Str) -> List<Text> {
  written = words_of(name)
  var shared = List<Text>()
  for at, fit in @fits(written) {
    if fit is :telling { shared.push(written[at].key) }
  }

  shared
}

pub fn Applicant.signs_as(self, signed: Str) -> Bool {
  written = words_of(signed)
  @names.any(name => name.is_signed_as(written))
}

// It has no word that the applicant's names lack, other than an initial or a particle.
pub fn Applicant.is_named_exactly(self, signed: Str) -> Bool {
  written = words_of(signed)
  for at, fit in @fits(written) {
    if fit is :foreign and not written[at].tells_nobody_apart() { return false }
  }

  @signs_as(signed)
}

// An applicant is known by their position in `applicants`. `by_start` lists them under the first
// few letters from each word of their names, running on into the next word.
pub type Roster { pub readonly applicants: List<Applicant>, by_start: Map<Text, List<Size>> }

const start_bytes = 4

pub fn Roster.new(take applicants: List<Applicant>) -> Roster {
  var by_start = Map<Text, List<Size>>()
  for at, applicant in applicants {
    for name in applicant.names {
      for first in 0..name.parts.size {
        for joined in starts_of(name.parts[first..]) {
          for size in 1..=start_bytes {
            _ = by_start.get_or_insert(joined.first_bytes(size), []).push_unique(at)
          }
        }
      }
    }
  }

  Roster { applicants, by_start }
}

// The first letters of some words, with umlauts dropped and with them spelled out.
fn starts_of(all: [Word]) -> [Text; 2] {
  var plain = "", spelled_out = ""
  for word in all.first_items(start_bytes) {
    plain.add(word.key)
    spelled_out.add(word.spelled_out)
  }

  [plain.first_bytes(start_bytes), spelled_out.first_bytes(start_bytes)]
}

// Those whose name could start here. It can't stop at a word in lower case, or at an initial.
fn Roster.candidates(self, text: [Word]) -> List<Size> {
  near = text.first_items(start_bytes)
  last =
    near.find_where(word => not (word.is_lower or words.is_initial(word.key))) else near.size - 1
  var found = starts_of(near[..=last]).flat_map(start => copy (@by_start.get(start) else []))
  found.sort()
  found.dedup()
  found
}

pub data Mention { applicant: Size, word_count: Int, is_whole: Bool, length: Size }

// Returns the names in a text, in order. Each has a mention for every applicant whom it fits best.
pub fn Roster.names_in(self, lines: [Str]) -> List<List<Mention>> {
  var found = List<List<Mention>>()
  for sentence in sentences.of_lines(lines) {
    var at = 0
    while at < sentence.size {
      closest = @mentions_at(sentence, at)
      at += closest.first()?.length else 1
      if not closest.is_empty() { found.push(closest) }
    }
  }

  found
}

pub fn Roster.mentions(self, lines: [Str]) -> List<Mention> {
  @names_in(lines).flat_map(name => name)
}

fn Roster.mentions_at(self, sentence: [Word], start: Size) -> List<Mention> {
  all = @candidates(sentence[start..])
    .flat_map(at => @applicants[at].names.filter_map(name => mention_of(at, name, sentence, start)))
  best = all.map(mention => (mention.word_count, mention.is_whole)).max()
  all.filter(mention => best == (mention.word_count, mention.is_whole))
}

fn mention_of(applicant: Size, name: FullName, sentence: [Word], start: Size) -> Mention? {
  found = try name.occurrence_at(sentence, start)
  next = sentence.get(start + found.length)
  if name.size() == 1
      and next is some(word)
      and word.key is "university" | "college" | "institute"
      and not (word.is_lower or word.follows_comma) {
    return none
  }

  Mention {
    applicant,
    word_count: found.word_count,
    is_whole: found.is_whole,
    length: found.length,
  }
}

// Capitalized words that stand together, with the words in lower case that lead up to them.
pub type Run = List<Word>

// Cuts a text so that each reference to somebody is in one run, however their name is spelled.
pub fn Roster.runs(self, lines: [Str]) -> List<Run> {
  var runs = List<Run>()
  for sentence in sentences.of_lines(lines) {
    var start = 0, at = 0, has_capital = false
    while sentence.get(at) is some(word) {
      if has_capital and (word.follows_comma or word.is_plain()) {
        runs.push(copy sentence[start..at])
        start = at
        has_capital = false
      }

      length = @mentions_at(sentence, at).first()?.length else 1
      has_capital = has_capital or length > 1 or not word.is_lower
      at += length
    }

    runs.push(copy sentence[start..])
  }

  runs
}
