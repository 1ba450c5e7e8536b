// Who has applied, and where a text names them.
import unicode
import ./signatures { name_particles }
import ./words

// A folder may put the family name first or last, so each name is a set of words.
pub data Applicant { folder: Text, names: List<Set<Text>> }

const folder_fillers: List<Text> = [
  "app", "applicant", "application", "candidate", "docs", "files", "final", "materials", "packet",
]

// Takes the name from the folder's, unless the coordinator gave some.
pub fn Applicant.new(folder: Str, given_names: [Text] = []) -> Applicant {
  var written = copy given_names
  if written.is_empty() {
    written.push(folder)

    // One word may be "AnaPerez" or "McDonald", so both readings are kept.
    if name_words(folder).size == 1 { written.push(words.space_capitals(folder)) }
  }

  Applicant {
    folder,
    names: written.map(name => name_words(name)).filter(name => not name.is_empty()),
  }
}

fn name_words(name: Str) -> Set<Text> {
  telling_words(
    words.keys(name).filter(key => not words.is_number(key) and not folder_fillers.has(key))
  )
}

// "van der" tells nobody apart, but the "Le" of Minh Le does.
fn telling_words(keys: [Text]) -> Set<Text> {
  spelled = keys.filter(key => not words.is_initial(key))
  telling = spelled.filter(key => not name_particles.has(key))
  Set.of(if telling.size >= 2 { telling } else { spelled })
}

pub fn Applicant.has_word(self, key: Str) -> Bool { @names.any(name => name.has(key)) }

pub fn Applicant.signs_as(self, signed: Str) -> Bool {
  other = telling_words(words.keys(signed))
  other.size >= 2
    and @names.any(name => name.size >= 2 and (name.has_all(other) or other.has_all(name)))
}

// An applicant is known by their position in `applicants`.
pub type Roster { pub readonly applicants: List<Applicant>, by_word: Map<Text, List<Size>> }

pub fn Roster.new(take applicants: List<Applicant>) -> Roster {
  var by_word = Map<Text, List<Size>>()
  for at, applicant in applicants {
    for name in applicant.names {
      for word in name { _ = by_word.get_or_insert(word, []).push_unique(at) }
    }
  }

  Roster { applicants, by_word }
}

// A mention isn't whole if it leaves out a word, as Maria Garcia does for Maria Garcia Lopez.
pub data Mention { applicant: Size, word_count: Size, is_whole: Bool, length: Size }

// Returns the mentions in order. Where several applicants fit the same words, the closest do.
pub fn Roster.mentions(self, runs: [Run]) -> List<Mention> {
  var found = List<Mention>()
  for run in runs {
    var at = 0
    while at < run.size {
      closest = @mentions_at_start(run[at..])
      at += closest.first()?.length else 1
      found.append(closest)
    }
  }

  found
}

fn Roster.mentions_at_start(self, run: [Text]) -> List<Mention> {
  candidates = @by_word.get(run[0]) else return []
  all = candidates.flat_map(
    at => @applicants[at].names.filter_map(name => mention_of(at, name, run))
  )
  best = all.map(mention => (mention.word_count, mention.is_whole)).max()
  all.filter(mention => best == (mention.word_count, mention.is_whole))
}

// Two of a name's words make a mention. An unknown middle name may follow the first of them.
fn mention_of(applicant: Size, name: Set<Text>, run: [Text]) -> Mention? {
  var seen = Set<Text>(), length = 0
  for at, word in run {
    if seen.has(word) { break }
    if name.has(word) {
      seen.add(word)
      length = at + 1
    } else if at != 1 and not name_particles.has(word) {
      break
    }
  }

  if seen.size < min(name.size, 2) { return none }
  if name.size == 1 and run.get(length) is some("university" | "college" | "institute") {
    return none
  }

  Mention { applicant, word_count: seen.size, is_whole: seen.size == name.size, length }
}

// The keys of capitalized words that stand together, without initials.
pub type Run = List<Text>

// Returns all that could be a name. That keeps "will young people" from naming Will Young.
pub fn capitalized_runs(lines: [Str]) -> List<Run> {
  var runs = List<Run>(), run = Run()
  for line in lines {
    if line.is_blank() { end_run(edit runs, edit run) }
    for word in unicode.words(line) {
      if name_particles.has(word) { continue }
      if word.chars.any(c => unicode.is_upper(c)) {
        spelled = words.keys(word).filter(key => not words.is_initial(key))
        run.extend(spelled)
        if spelled.is_empty() or not ends_name(word, run.size) { continue }
      }

      end_run(edit runs, edit run)
    }
  }

  end_run(edit runs, edit run)
  runs
}

// A comma after the first word may be that of "Perez, Ana".
fn ends_name(word: Str, words_so_far: Size) -> Bool {
  word.bytes.last() is some('.' | ':' | ';' | '!' | '?')
    or (word.ends_with(",") and words_so_far > 1)
}

fn end_run(edit runs: List<Run>, edit run: Run) {
  if not run.is_empty() { runs.push(replace(edit run, [])) }
}
