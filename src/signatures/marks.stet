// Leaves out marks, which say how a letter was signed or take leave, as "Electronically Signed" and
// "Warmest Personal Regards" do. With capitals they look just like a name.
part of signatures

// Every mark has one of these words, and no name does.
const signing_words: List<Text> = ["signed", "signature"]
const mark_words = signing_words + ["gratitude", "appreciation", "regards"]

// These belong to a mark that they stand beside, and not to the name beyond it.
const mark_fillers: List<Text> = [
  "e", "electronic", "electronically", "digital", "digitally", "hand", "original", "copy", "image",
  "block", "page", "not", "valid", "verified", "redacted", "removed", "omitted", "withheld",
  "available", "intentionally", "left", "blank",
]

// These start a remark, such as "On File" or "With Gratitude".
const remark_words: List<Text> = [
  "on", "upon", "in", "at", "from", "per", "with", "via", "using", "while", "during", "who", "by",
  "date", "dn",
]

// In capitals, only these show that a mark is in a sentence, and not beside a name.
const sentence_words: List<Text> = [
  "this", "is", "was", "has", "have", "been", "letter", "document",
]

fn has_mark(text: Str) -> Bool { words.keys(text).any(key => mark_words.has(key)) }

const around_mark = ascii_set(",;:|()[]\t")

// Returns none for a line that has a mark and no name, however short.
fn without_marks(line: Str) -> Text? {
  if not has_mark(line) or labels_subject(line) { return line }

  divided = words.dashes_to_bars(line).replace(column_gap, "\t")
  var kept = "", start = 0, follows_surname = false
  for field in divided.split_in(around_mark) {
    end = divided[start + field.size..].first_bytes(1)
    start += field.size + end.size
    kept.add(
      if has_mark(field) {
        beside_mark(
          field,
          follows_surname,
          precedes_comma: end == "," and words.has_word(divided[start..]),
        ) + end.trim_prefix(":")
      } else {
        field + end
      }
    )
    follows_surname = end == "," and is_one_name(field)
  }

  name = name_in_passing(kept)
  has_name = could_be_name_alone(name)
    or read_signer_or_principal(name, [], :principal) is not none
    or signers_on(name).any(signer => read_one_person(signer, []) is not none)
  if has_name { name } else { none }
}

// What may be a name in a stretch that has a mark and no punctuation. One word alone is taken for
// more of the mark, unless a comma ties it to the rest of "Smith, Jane".
fn beside_mark(field: Str, follows_surname: Bool, precedes_comma: Bool) -> Text {
  all = unicode.words(field)
  at = all.find_where(word => has_mark(word)) else panic("the field has a mark")
  after = all[at + 1..]
  following = after[after.find_where(word => not is_in_mark(word)) else after.size..]
  link = words.key(following.first() else "")
  goes_on = remark_words.has(link) or sentence_words.has(link) or link is "and" | "&" | "for" | "to"

  leading = before_mark(all[..at], all[at])
  rest = following.join(" ")
  if link is "on" | "for" and rest.lower_ascii().contains(behalf) {
    return with_name_ended(" {leading}", rest)
  }

  if link == "for" and words.key(all[at]) == "signed" {
    return with_name_ended(" {leading}", "{behalf} {following[1..].join(" ")}")
  }

  if (following.is_empty() or goes_on)
      and (follows_surname or read_first_signer(leading, []) is not none) {
    return with_name_ended(" {leading}", rest)
  }

  if after.find_where(word => words.key(word) == "by") is some(by) {
    return " {after[by + 1..].join(" ")}"
  }

  if link == "of" and words.key(all[at]) == "signature" { return " {following[1..].join(" ")}" }
  if goes_on or (following.size == 1 and not precedes_comma) { "" } else { " {rest}" }
}

// Any word may describe "Regards", so a name before that has to end at a word such as "with".
fn before_mark(before: [Str], mark: Str) -> Text {
  if before.any(word => sentence_words.has(words.key(word))) { return "" }
  if before.find_last_where(word => remark_words.has(words.key(word))) is some(remark) {
    return before[..remark].join(" ")
  }

  if not words.keys(mark).any(key => signing_words.has(key)) { return "" }
  last = before.find_last_where(word => not is_in_mark(word)) else return ""
  before[..=last].join(" ")
}

fn is_in_mark(word: Str) -> Bool {
  has_mark(word) or (words.has_word(word) and words.keys(word).all(key => mark_fillers.has(key)))
}

const between_fields = ascii_set(" ,;:|\t")
const brackets = ascii_set("()[]")

// Makes a signature's line of a name that was cut from a longer phrase, such as ", Jane Smith.",
// "[Jane Smith]" or "Jane Smith on 3 May".
fn name_in_passing(text: Str) -> Text {
  var line = text.trim_chars(between_fields)
  if line.find_in(opening_brackets) == 0 and line.find_in(closing_brackets) == line.size - 1 {
    line = line.trim_chars(brackets).trim()
  }

  if words.split(line).last() is some(word) and not words.is_initial(word) {
    line = line.trim_suffix(".")
  }

  all = line.split(' ').list()
  for at, word in all {
    starts_remark =
      remark_words.has(words.key(word.cut(':').0)) or word.bytes.first()?.is_digit() == true
    if starts_remark and words.count(without_titles(all[..at].join(" "))) >= 2 {
      return with_name_ended(all[..at].join(" "), all[at..].join(" "))
    }
  }

  line
}
