// Reads one person's name, and tells it from a post or a verdict.
part of signatures

const after_name = ascii_set("<(|;")

// Reads "Prof. Jane Q. Smith, PhD" or "Smith, Jane <jane@example.edu>".
fn read_one_person(line: Str, take emails: List<Text>) -> Signature? {
  divided = words.dashes_to_bars(line)
  parts = divided[..divided.find_in(after_name) else divided.size].split(',').list()
  first = without_titles(parts[0])
  written = if is_one_name(first)
      and parts[1..].first_where(part => not titles.is_only_honours(part)) is some(given) {
    "{without_titles(given)} {first}".trim()
  } else {
    first
  }

  if is_one_name(written) or is_closing(written) { return none }
  if not written.words().all(word => could_be_name(word)) { return none }

  name = try Name.of(words.keys(written))
  if is_verdict(name) { return none }
  Signature { unspaced_name: name.join(""), name, written, emails }
}

fn is_verdict(keys: [Text]) -> Bool {
  keys.any(key => verdict_words.has(key)) or keys.all(key => verdict_fillers.has(key))
}

// "Smith" is, and so is "de la Cruz".
fn is_one_name(text: Str) -> Bool {
  parts = unicode.words(text).filter(word => words.has_word(word))
  not parts.is_empty() and parts[..parts.size - 1].all(word => particles.needs_no_capital(word))
}

fn without_titles(text: Str) -> Text {
  kept = unicode.words(text)
    .map(word => word.trim_prefix("/s/").trim_prefix("/S/"))
    .filter(word => not word.has('@') and words.has_word(word))
  titles.strip(kept.join(" ").replace("\"", ""))
}

fn could_be_name(word: Str) -> Bool {
  (word.chars.any(c => unicode.is_upper(c)) or particles.needs_no_capital(word))
    and not (word.has(':') or has_mark(word))
    and not words.keys(word).any(key => words.is_number(key) or office_words.has(key))
}

// These show that a line is a post or an institution, and not a person.
const office_words: List<Text> = [
  "of", "professor", "lecturer", "emeritus", "emerita", "chair", "director", "department",
  "university", "college", "institute", "school", "faculty", "committee", "office", "research",
  "scientist", "fellow", "lab", "laboratory", "center", "centre", "science", "sciences",
  "engineering",
]

// The report quotes a signer's name, so a verdict mustn't pass for one. No name has one of the
// first words. A name may have one of the second, as Anna Strong does, but isn't made of them
// alone.
const verdict_words: List<Text> = [
  "outstanding", "excellent", "exceptional", "superb", "mediocre", "average", "weak", "worst",
  "strongly", "highly", "recommend", "recommends", "recommended", "reject", "applicant",
]

const verdict_fillers: List<Text> = [
  "strong", "good", "great", "best", "top", "brilliant", "fair", "poor", "very", "do", "no", "not",
  "never", "hire", "choice", "candidate",
]
