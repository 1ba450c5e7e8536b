// Finds the lines under a closing such as "Sincerely,", and which of them has the name.
part of signatures

// A closing has one of the first words, and nothing but these and the second. "With gratitude" and
// "With appreciation" are closings too, though either word alone may be a heading.
const closing_words: List<Text> = [
  "sincerely", "regards", "yours", "best", "wishes", "respectfully", "cordially", "faithfully",
  "warmly", "thanks", "thank", "cheers", "signed",
]

const closing_fillers: List<Text> = [
  "with", "my", "all", "the", "and", "very", "most", "many", "kind", "kindest", "warm", "warmest",
  "truly", "you", "for", "your", "time", "consideration", "submitted", "gratitude", "appreciation",
]

// Every line is tried, so this gives up at the first word that doesn't belong.
fn is_closing(text: Str) -> Bool {
  has_only_known_words = text.words()
    .all(word => words.keys(word).all(key => closing_words.has(key) or closing_fillers.has(key)))
  if not has_only_known_words { return false }

  keys = words.keys(text)
  keys.any(key => closing_words.has(key))
    or (keys.has("with") and keys.any(key => key is "gratitude" | "appreciation"))
}

// How far below its closing a signature may reach.
const block_lines = 20

// Returns the lines that a signature may be on. There are some only if the line at `at` is a
// closing.
fn block_under(lines: [Str], at: Size) -> List<Str> {
  (closing, rest) = lines[at].cut(',')
  if not is_closing(closing) { return [] }

  // A line that's passed over for its mark doesn't push the name out of reach.
  var block: List<Str> = [rest else ""], room = block_lines
  for line in lines[at + 1..] {
    if room == 0 { break }
    block.push(line)
    if is_closing(line.cut(',').0) or without_marks(line) is not none { room -= 1 }
  }

  block.filter(line => words.has_word(line))
}

// Goes back through the closings, and returns the first thing that `find_in` finds. That's given
// the closing's position, and the lines under it, of which there's at least one.
fn find_from_last_closing<T: Owned>(lines: [Str], find_in: fn(Size, [Str]) -> T?) -> T? {
  for at in reverse 0..lines.size {
    block = block_under(lines, at)
    if not block.is_empty() and find_in(at, block) is some(found) { return found }
  }

  none
}

fn unmarked(block: [Str]) -> List<Text> { block.filter_map(line => without_marks(line)) }

fn read_block(block: [Str], party: Party) -> Signature? {
  lines = join_principals(unmarked(block))
  var name_line = copy match lines.filter(
    each => not (is_placeholder(each) or is_only_principal(each))
  ) {
    [first, second, ..] if is_short_for(first, second) => second
    [first, ..] => first
    [] => ""
  }

  // A principal may have the next line, or one that was passed over.
  near = lines.first_items((lines.find(name_line) else lines.size) + 2)
  if near.first_where(line => is_only_principal(line)) is some(line) {
    name_line = with_principal_line(name_line, line)
  }

  read_signer_or_principal(name_line, block.flat_map(each => emails_in(each)), party)
}

// A first name alone, or "[signature]", often stands where the ink would go.
fn is_placeholder(line: Str) -> Bool {
  (unicode.words(line).size == 1 and not titles.is_titled_name(line))
    or (line.trim().find_in(opening_brackets) == 0 and read_first_signer(line, []) is none)
}

// "Dr. Smith" may stand above "Jane Smith", but it may also stand above "Marine Biology".
fn is_short_for(line: Str, below: Str) -> Bool {
  short = titles.strip(line)
  is_one_name(short) and Set.of(words.keys(below)).has_all(Set.of(words.keys(short)))
}

fn is_signed_by_another(lines: [Str], name: Name) -> Bool {
  for at in 0..lines.size {
    if names_another(block_under(lines, at), name) { return true }
  }

  false
}

// Whether a block starts with a name, however short, that doesn't fit this one. So "Jane" is a
// rival to "Marine Biology" below it.
fn names_another(block: [Str], name: Name) -> Bool {
  lines = unmarked(block)
  first = lines.first_where(line => could_be_name_alone(line) or not is_placeholder(line))
    else return false
  if read_first_signer(first, []) is some(signature) {
    return not name.has(signature.family_name())
  }

  keys = words.keys(without_titles(first))
  could_be_name_alone(first)
    and not keys.any(key => key.starts_with(name[0]) or name.any(word => word.starts_with(key)))
}

// "Jane" and "(Jane Smith)" could, and "[Signature]" couldn't.
fn could_be_name_alone(line: Str) -> Bool {
  bare = without_titles(line)
  not (bare.is_empty() or is_closing(bare) or is_verdict(words.keys(bare)))
    and not words.key(bare).contains("sign")
    and bare.words().all(word => could_be_name(word))
}

// The addresses that stand where a signature should, in a letter that has none that can be read.
pub fn unsigned_emails(text: Str) -> List<Text> {
  lines = text.lines()
  under_closing = find_from_last_closing(lines, (_, block) => {
    emails = block.flat_map(line => emails_in(line))
    if emails.is_empty() { none } else { some(emails) }
  })

  under_closing else headers_in(lines).flat_map(header => emails_in(header.field))
}

// Reads every line under the first closing as a signature, however far down. The one that was taken
// for the signer's may only be a post.
pub fn names_under_closing(text: Str) -> List<Signature> {
  lines = text.lines()
  closing = lines.find_where(line => is_closing(line.cut(',').0)) else return []
  lines[closing + 1..].flat_map(line => {
    [read_raw_line(line), principal_on(line)].filter_map(name => name)
  })
}
