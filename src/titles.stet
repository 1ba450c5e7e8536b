// Tells the titles before a name, and the honours after it, from the name itself.
import unicode
import ./words

const titles: List<Text> = [
  "dr", "prof", "professor", "mr", "mrs", "ms", "mx", "sir", "dame", "rev", "associate", "assoc",
  "assistant", "asst", "adjunct", "distinguished", "emeritus", "emerita", "habil",
]

// With a capital these may be names, as in Dr. Phil Jones.
const lower_case_titles: List<Text> = ["rer", "nat", "phil", "med"]

// These need their slash or hyphen, since Ing is a name too.
const compound_titles: List<Text> = ["a/prof", "univ-prof", "dr-ing"]

// A space may follow only the dots that are shown here, so "M. Ba" and "J. R." stay in a name.
const honours: List<Text> = [
  "ph.d", "d.phil", "m.d", "ed.d", "f.r.s", "jr", "sr", "ii", "iii", "m.p.h", "m.b.a", "m.sc",
  "d.sc", "sc.d", "r.n", "f.r.s.c", "f.r.s.e", "f.b.a", "f.r.eng", "o.b.e", "c.b.e", "m.b.e",
]

// Written just so, and with no dot, these are names.
const lookalike_names: List<Text> = ["Habil", "Mba"]

const undotted_honours: List<Text> = honours.map(honour => honour.replace(".", ""))

// An honour has at most one piece for each of its letters.
const max_honour_pieces = undotted_honours.map(honour => honour.size).max() else 0

// Returns what stands between the titles and the honours, with one space between words.
pub fn strip(text: Str) -> Text {
  pieces = pieces_of(text)
  var start = 0, end = pieces.size
  while title_size(pieces[start..]) is some(size) { start += size }
  while honour_size(pieces[start..end]) is some(size) { end -= size }
  pieces[start..end].join("").trim()
}

pub fn is_titled_name(text: Str) -> Bool {
  title_size(pieces_of(text)) is not none and not strip(text).is_empty()
}

pub fn is_only_honours(text: Str) -> Bool {
  honour_size(pieces_of(text)) is not none and strip(text).is_empty()
}

// Cuts wherever a title could end: "Dr.J.A. Ruiz" is "Dr.", "J.", "A. " and "Ruiz ".
fn pieces_of(text: Str) -> List<Text> {
  var pieces = List<Text>()
  for word in unicode.words(text) {
    var piece = ""
    for c in word.chars {
      if unicode.is_letter(c) and piece.bytes.last() is some('.' | '/') and words.has_word(piece) {
        pieces.push(replace(edit piece, ""))
      }

      piece.push_char(c)
    }

    pieces.push(piece + " ")
  }

  pieces
}

// How many of the first pieces make up one title.
fn title_size(pieces: [Text]) -> Size? {
  for size in reverse 1..=min(pieces.size, 2) {
    spelling = pieces[..size].join("").replace(".", "").replace(" ", "")
    if compound_titles.has(words.key(spelling)) { return size }
  }

  first = try pieces.first()
  if is_lookalike_name(first) { return none }

  letters = words.split(first).join("")
  if titles.has(words.key(letters)) or lower_case_titles.has(letters) { 1 } else { none }
}

// How many of the last pieces make up one honour.
fn honour_size(pieces: [Text]) -> Size? {
  for size in reverse 1..=min(pieces.size, max_honour_pieces) {
    if is_honour(pieces.last_items(size).join("").trim()) { return size }
  }

  none
}

fn is_lookalike_name(text: Str) -> Bool {
  not text.has('.') and words.split(text) is [word] and lookalike_names.has(word)
}

fn is_honour(text: Str) -> Bool {
  if is_lookalike_name(text) { return false }
  if not text.has(' ') { return undotted_honours.has(words.keys(text).join("")) }
  not text.replace(". ", ".").has(' ') and honours.has(words.keys(text).join("."))
}
