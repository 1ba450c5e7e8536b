// Splits text into words in one way, so that headings, phrases and names all compare alike.
import text_search
import unicode

// Returns the runs of letters and the runs of digits, as they're written. "O'Neil's" is "ONeil".
pub fn split(text: Str) -> List<Text> {
  var found = List<Text>()
  for run in unicode.split_where(
    text,
    c => not (is_letter(c) or c.is_digit() or is_apostrophe(c)),
  ) {
    var word = "", is_number = false
    for c in without_possessive(run).chars {
      if is_apostrophe(c) { continue }
      if c.is_digit() != is_number and not word.is_empty() { found.push(replace(edit word, "")) }
      is_number = c.is_digit()
      word.push_char(c)
    }

    if not word.is_empty() { found.push(word) }
  }

  found
}

pub fn is_possessive(word: Str) -> Bool { without_possessive(word) != word }

fn without_possessive(word: Str) -> Str {
  word.trim_suffix("'s").trim_suffix("’s").trim_suffix("'S").trim_suffix("’S")
}

// A word without its case or accents.
pub fn key(word: Str) -> Text { text_search.fold(word) }

// Also puts the text in lower case. "Müller" becomes "mueller".
pub fn spell_out_umlauts(text: Str) -> Text {
  var spelled_out = unicode.lower(text)
  for (umlaut, letters) in [("ä", "ae"), ("ö", "oe"), ("ü", "ue"), ("\u{308}", "e")] {
    spelled_out = spelled_out.replace(umlaut, letters)
  }

  spelled_out
}

pub fn keys(text: Str) -> List<Text> { split(text).map(word => key(word)) }

// A text's letters and digits alone, without their case or accents. Its keys wouldn't do, since
// punctuation decides where a word ends.
pub fn fingerprint(text: Str) -> Text {
  var kept = ""
  for c in text.chars {
    if is_letter(c) or c.is_digit() { kept.push_char(c) }
  }

  key(kept)
}

// Turns "CoverLetter" into "Cover Letter", for the names of files and folders.
pub fn space_capitals(name: Str) -> Text {
  var spaced = "", follows_lower = false
  for c in name.chars {
    if follows_lower and unicode.is_upper(c) { spaced.push(' ') }
    follows_lower = unicode.is_lower(c)
    spaced.push_char(c)
  }

  spaced
}

// Marks each dash that divides a line with a bar, and leaves hyphens alone.
pub fn dashes_to_bars(line: Str) -> Text {
  line.replace("—", "|").replace("–", "|").replace(" - ", "|")
}

// Some words in order. Each has a space on both sides, so a search only finds whole words.
pub type Phrase { spaced: Text, pub readonly size: Size }

pub fn Phrase.new(text: Str) -> Phrase {
  all = keys(text)
  Phrase { spaced: " {all.join(" ")} ", size: all.size }
}

pub fn Phrase.contains(self, part: Phrase) -> Bool { @spaced.contains(part.spaced) }

// Counts as a word processor does, so "well-known" is one word. A bullet or a rule isn't a word.
pub fn count(text: Str) -> Size { unicode.words(text).count(word => has_word(word)) }

pub fn has_word(text: Str) -> Bool { text.chars.any(c => is_letter(c) or c.is_digit()) }

pub fn is_number(word: Str) -> Bool { word.bytes.all(byte => byte.is_digit()) }

pub fn is_initial(word: Str) -> Bool { word.char_count() == 1 }

pub fn starts_lower(text: Str) -> Bool { text.chars.first() is some(c) and unicode.is_lower(c) }

// An accent may be a separate character that follows its letter.
fn is_letter(c: Char) -> Bool { unicode.is_letter(c) or c is '\u{300}'..='\u{36f}' }

fn is_apostrophe(c: Char) -> Bool { c is '\'' | '’' }

expect keys("Dr. O’Neil's letter2, re: PÉREZ") == ["dr", "oneil", "letter", "2", "re", "perez"]
expect keys("CANDIDATE'S STATEMENT") == keys("Candidate’s statement")
expect keys("Pe\u{301}rez") == ["perez"]
expect keys(space_capitals("myCV_FinalDraft")) == ["my", "cv", "final", "draft"]
expect Phrase("I have\nknown her").contains(Phrase("have known"))
expect not Phrase("recommended").contains(Phrase("recommend"))
expect count("* A well-known\u{a0}fact\n-----\n") == 3
