// Finds who signed a letter.
part headers, marks, principals, signers

import unicode
import ./referees
import ./titles
import ./words

// The keys of a person's names, with the family name last.
pub type Name = List<Text> where it.size >= 2

pub data Signature {
  written: Text,
  name: Name,
  unspaced_name: Text,  // This is the same for Min-Jun Kim and Minjun Kim.
  emails: List<Text>,
  cosigners: List<Name> = [],  // Some of the addresses may be theirs.
  line: Text = "",             // The whole line that the name is on, without any label.
  // The position of a line such as "Sincerely,", where the body of the letter ends.
  closing_line: Size? = none,
  has_rival: Bool = false,         // Another name in the letter could be the real signer's.
  has_rival_header: Bool = false,  // The name is from a header, and another has somebody else's.
  is_decided: Bool = false,        // The coordinator gave the name.
}

pub fn Signature.first_name(self) -> Str { @name[0] }
pub fn Signature.middle_names(self) -> [Text] { @name[1..@name.size - 1] }
pub fn Signature.family_name(self) -> Str { @name[@name.size - 1] }

// The keys that could be the surname, for raising doubts. It may be followed by another or by an
// unknown honour, or come before initials, as in "Smith J." and "Smith JA". An umlaut may be
// spelled out.
pub fn Signature.possible_surnames(self) -> List<Text> {
  last = words.split(@written).last() else panic("a signature has words")
  ends_in_initials = last.char_count() <= 3 and not last.chars.any(c => unicode.is_lower(c))
  @spellings()
    .flat_map(name => copy name[if ends_in_initials { 0 } else { 1 }..])
    .filter(key => not words.is_initial(key))
    .filter(key => key == @family_name() or not @has_particle(key))
}

pub fn Signature.spellings(self) -> List<List<Text>> {
  [@name, words.keys(words.spell_out_umlauts(@written))]
}

// A closing has one of the first words, and nothing but these and the second. "With gratitude" and
// "With appreciation" are closings too, though either word alone may be a heading.
const closing_words: List<Text> = [
  "sincerely", "regards", "yours", "best", "wishes", "respectfully", "cordially", "faithfully",
  "warmly", "thanks", "thank", "cheers", "signed",
]

const closing_fillers: List<Text> = [
  "with", "my", "all", "the", "and", "very", "most", "many", "kind", "kindest", "warm", "warmest",
  "truly", "you", "for", "your", "time", "consideration", "submitted", "gratitude", "appreciation",
]

// These show that a line is a post or an institution, and not a person.
const office_words: List<Text> = [
  "of", "professor", "lecturer", "emeritus", "emerita", "chair", "director", "department",
  "university", "college", "institute", "school", "faculty", "committee", "office", "research",
  "scientist", "fellow", "lab", "laboratory", "center", "centre", "science", "sciences",
  "engineering",
]

// The report quotes a signer's name, so a verdict mustn't pass for one. No name has one of the
// first words. A name may have one of the second, as Anna Strong does, but isn't made of them
// alone.
const verdict_words: List<Text> = [
  "outstanding", "excellent", "exceptional", "superb", "mediocre", "average", "weak", "worst",
  "strongly", "highly", "recommend", "recommends", "recommended", "reject", "applicant",
]

const verdict_fillers: List<Text> = [
  "strong", "good", "great", "best", "top", "brilliant", "fair", "poor", "very", "do", "no", "not",
  "never", "hire", "choice", "candidate",
]

// These tell nobody apart in the middle of a name, even with a capital.
const name_particles: List<Text> = [
  "al", "bin", "da", "de", "del", "della", "den", "der", "di", "dos", "du", "el", "la", "le", "ten",
  "ter", "van", "von", "y",
]

// With a capital these are names like any other, as in Anil Das Gupta.
const lower_case_particles: List<Text> = [
  "das", "do", "los", "las", "binti", "bint", "ibn", "'t", "’t",
]

// "de" and "das" are, and "De" and "Das" aren't.
pub fn is_particle(word: Str) -> Bool { name_particles.has(word) or lower_case_particles.has(word) }

// "De" is too.
pub fn is_particle_or_capitalized(word: Str, key: Str) -> Bool {
  name_particles.has(key) or is_particle(word)
}

pub fn Signature.has_particle(self, key: Str) -> Bool {
  name_particles.has(key) or @has_lower_case_particle(key)
}

pub fn Signature.has_lower_case_particle(self, key: Str) -> Bool {
  lower_case_particles.has(key) and words.split(@written).has(key)
}

// How far below its closing a signature may reach.
const block_lines = 20

// The name that's read may be a department's, or be in a covering note or a quoted request. The
// text can't always show which, so any other name under a closing is a rival.
pub fn find(text: Str, reach: Reach = :anywhere) -> Signature? {
  lines = text.lines()
  signature = try likeliest_signature(lines, reach, :signer)
  Signature { ..signature, has_rival: is_signed_by_another(lines, signature.name) }
}

// Prefers the name under the last closing, since a mail's sender may only have passed it on.
fn likeliest_signature(lines: [Str], reach: Reach, party: Party) -> Signature? {
  for at in reverse 0..lines.size {
    if read_block(block_under(lines, at), party) is some(signature) {
      return Signature { ..signature, closing_line: at }
    }
  }

  read_headers(lines, reach, party)
}

fn is_signed_by_another(lines: [Str], name: Name) -> Bool {
  for at in 0..lines.size {
    if names_another(block_under(lines, at), name) { return true }
  }

  false
}

// Returns the lines that a signature may be on. There are some only if the line at `at` is a
// closing.
fn block_under(lines: [Str], at: Size) -> List<Str> {
  (closing, rest) = lines[at].cut(',')
  if not is_closing(closing) { return [] }

  // A line that's passed over for its mark doesn't push the name out of reach.
  var block: List<Str> = [rest else ""], room = block_lines
  for line in lines[at + 1..] {
    if room == 0 { break }
    block.push(line)
    if is_closing(line.cut(',').0) or without_marks(line) is not none { room -= 1 }
  }

  block.filter(line => words.has_word(line))
}

fn unmarked(block: [Str]) -> List<Text> { block.filter_map(line => without_marks(line)) }

fn read_block(block: [Str], party: Party) -> Signature? {
  if block.is_empty() { return none }

  lines = join_principals(unmarked(block))
  var name_line = copy match lines.filter(
    each => not (is_placeholder(each) or is_only_principal(each))
  ) {
    [first, second, ..] if is_short_for(first, second) => second
    [first, ..] => first
    [] => ""
  }

  // A principal may have the next line, or one that was passed over.
  near = lines.first_items((lines.find(name_line) else lines.size) + 2)
  if near.first_where(line => is_only_principal(line)) is some(line) { name_line.add(" |{line}") }
  read_line(name_line, block.flat_map(each => emails_in(each)), party)
}

fn read_line(line: Str, emails: List<Text>, party: Party) -> Signature? {
  barred = bar_before_principal(line)
  if party is :principal and principal_on(barred, emails) is some(principal) { return principal }
  read_signers(barred, emails)
}

// Whether a block starts with a name, however short, that doesn't fit this one. So "Jane" is a
// rival to "Marine Biology" below it.
fn names_another(block: [Str], name: Name) -> Bool {
  lines = unmarked(block)
  first = lines.first_where(line => could_be_name_alone(line) or not is_placeholder(line))
    else return false
  if read_signers(first, []) is some(signature) { return not name.has(signature.family_name()) }

  keys = words.keys(without_titles(first))
  could_be_name_alone(first)
    and not keys.any(key => key.starts_with(name[0]) or name.any(word => word.starts_with(key)))
}

// "Jane" and "(Jane Smith)" could, and "[Signature]" couldn't.
fn could_be_name_alone(line: Str) -> Bool {
  bare = without_titles(line)
  not (bare.is_empty() or is_closing(bare) or is_verdict(words.keys(bare)))
    and not words.key(bare).contains("sign")
    and bare.words().all(word => could_be_name(word))
}

// The addresses that stand where a signature should, in a letter that has none that can be read.
pub fn unsigned_emails(text: Str) -> List<Text> {
  lines = text.lines()
  for at in reverse 0..lines.size {
    emails = block_under(lines, at).flat_map(line => emails_in(line))
    if not emails.is_empty() { return emails }
  }

  headers_in(lines).flat_map(header => emails_in(header.field))
}

// Reads a signer's name that stands by itself, as after "Referee:".
pub fn read_typed(name: Str) -> Signature? { read_alone(name, :signer) }

fn read_alone(line: Str, party: Party) -> Signature? {
  read_line(try without_marks(line), emails_in(line), party)
}

// Every line is tried, so this gives up at the first word that doesn't belong.
fn is_closing(text: Str) -> Bool {
  has_only_known_words = text.words()
    .all(word => words.keys(word).all(key => closing_words.has(key) or closing_fillers.has(key)))
  if not has_only_known_words { return false }

  keys = words.keys(text)
  keys.any(key => closing_words.has(key))
    or (keys.has("with") and keys.any(key => key is "gratitude" | "appreciation"))
}

// A first name alone, or "[signature]", often stands where the ink would go.
fn is_placeholder(line: Str) -> Bool {
  (unicode.words(line).size == 1 and not titles.is_titled_name(line))
    or (line.trim().find_in(opening_brackets) == 0 and read_signers(line, []) is none)
}

// "Dr. Smith" may stand above "Jane Smith", but it may also stand above "Marine Biology".
fn is_short_for(line: Str, below: Str) -> Bool {
  short = titles.strip(line)
  is_one_name(short) and Set.of(words.keys(below)).has_all(Set.of(words.keys(short)))
}

const column_gap = "   "

fn read_signers(line: Str, emails: List<Text>) -> Signature? {
  parts = split_at_conjunctions(without_aside(line))
  first = try read_first_signer(parts[0], emails)
  if parts.size > 1 and without_titles(parts[0]) == first.written and lacks_surname(parts[0]) {
    return none
  }

  // A comma may part two signers, or be that of "Rao, Raj".
  names = parts
    .flat_map(part => part.split_text(column_gap))
    .flat_map(column => column.split_text(",") + [column])
    .filter_map(each => read_name(each, [])?.name)
  Signature { ..first, line, cosigners: names.filter(name => name != first.name) }
}

const opening_brackets = ascii_set("([")
const closing_brackets = ascii_set(")]")

// Leaves out the brackets of "(Dr.) Jane Smith" or "Robert (Bob) Hale". After a full name they
// stay, to mark its end.
fn without_aside(line: Str) -> Text {
  start = line.find_in(opening_brackets) else return line
  length = line[start..].find_in(closing_brackets) else return line
  if read_name(line[..start], []) is not none { return line }
  line[..start] + line[start + length + 1..]
}

// A gap between columns ends the name only once it's whole, since "Ida    Berg" is one person.
fn read_first_signer(text: Str, emails: List<Text>) -> Signature? {
  var so_far = "", has_half_a_name = false
  for column in columns_of(text) {
    // "Dr. Smith    Dr. Rao" is two people, and "Smith,    Dr. Jane" is one.
    if has_half_a_name and titles.is_titled_name(column) and not so_far.trim().ends_with(",") {
      return none
    }

    so_far.add(" {column}")
    if without_titles(column).is_empty() { continue }
    signature = read_name(so_far, emails)
    if signature is not none or has_half_a_name { return signature }
    has_half_a_name = true
  }

  none
}

// Keeps "Jane Q.    Smith" in one column.
fn columns_of(text: Str) -> List<Text> {
  var columns = List<Text>(), awaits_surname = false
  for column in text.split_text(column_gap).filter(column => not column.is_blank()) {
    if awaits_surname
        and words.count(without_titles(column)) == 1
        and not titles.is_titled_name(column) {
      columns[columns.size - 1].add(" {column}")
    } else {
      columns.push(column)
    }

    awaits_surname = lacks_surname(column)
  }

  columns
}

// "Jane Q." and "Ludwig van" do, and "Smith, J." doesn't.
fn lacks_surname(text: Str) -> Bool {
  not text.has(',')
    and words.split(without_titles(text)).last() is some(word)
    and (words.is_initial(word) or is_particle(word))
}

// Cuts at each "and" or "&". In the parts, every space is a plain one, and a tab is a `column_gap`.
fn split_at_conjunctions(line: Str) -> List<Text> {
  var parts = List<Text>(), part = ""
  for word in unicode.split_where(line.replace("\t", column_gap), c => c.is_space()) {
    for at, side in around_conjunctions(word) {
      if at > 0 { parts.push(replace(edit part, "")) }
      part.add(side)
    }

    part.push(' ')
  }

  parts + [part]
}

// The "&" of "Texas A&M University" or "Senior R&D Scientist" doesn't join two people.
fn around_conjunctions(word: Str) -> List<Str> {
  if word.equals_no_case_ascii("and") { return ["", ""] }
  if words.is_initial(word.cut('&').0) { [word] } else { word.split_text("&") }
}

const after_name = ascii_set("<(|;")

// Reads "Prof. Jane Q. Smith, PhD" or "Smith, Jane <jane@example.edu>".
fn read_name(line: Str, take emails: List<Text>) -> Signature? {
  divided = words.dashes_to_bars(line)
  parts = divided[..divided.find_in(after_name) else divided.size].split(',').list()
  first = without_titles(parts[0])
  written = if is_one_name(first)
      and parts[1..].first_where(part => not titles.is_only_honours(part)) is some(given) {
    "{without_titles(given)} {first}".trim()
  } else {
    first
  }

  if is_one_name(written) or is_closing(written) { return none }
  if not written.words().all(word => could_be_name(word)) { return none }

  name = try Name.of(words.keys(written))
  if is_verdict(name) { return none }
  Signature { unspaced_name: name.join(""), name, written, emails }
}

fn is_verdict(keys: [Text]) -> Bool {
  keys.any(key => verdict_words.has(key)) or keys.all(key => verdict_fillers.has(key))
}

// "Smith" is, and so is "de la Cruz".
fn is_one_name(text: Str) -> Bool {
  parts = unicode.words(text).filter(word => words.has_word(word))
  not parts.is_empty() and parts[..parts.size - 1].all(word => is_particle(word))
}

fn without_titles(text: Str) -> Text {
  kept = unicode.words(text)
    .map(word => word.trim_prefix("/s/").trim_prefix("/S/"))
    .filter(word => not word.has('@') and words.has_word(word))
  titles.strip(kept.join(" ").replace("\"", ""))
}

fn could_be_name(word: Str) -> Bool {
  (word.chars.any(c => unicode.is_upper(c)) or is_particle(word))
    and not (word.has(':') or has_mark(word))
    and not words.keys(word).any(key => words.is_number(key) or office_words.has(key))
}

const around_email = ascii_set(" \t<>()[],;:|\"")

fn emails_in(line: Str) -> List<Text> {
  line.split_in(around_email)
    .filter(word => word.has('@'))
    .map(word => word.trim_chars(".").lower_ascii())
}
