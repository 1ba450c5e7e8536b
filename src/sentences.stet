// Prepares a text's words for the search for names.
import unicode
import ./particles
import ./words

pub data Word {
  key: Text,
  spelled_out: Text,  // This is the key with "ue" for "ü", and so on.
  is_particle: Bool,
  is_minor: Bool,  // It's a particle or an initial, with no hyphen to tie it to a name.
  is_lower: Bool = false,
  follows_comma: Bool = false,  // The comma of "Perez, Ana" is left out, as it ends no name.
}

// This is `prose.is_plain_word` for a word that has already been split at its hyphens. A plain word
// is in a name only if that name has its letters.
pub fn Word.is_plain(self) -> Bool { @is_lower and not @is_minor }

pub fn Word.tells_nobody_apart(self) -> Bool { @is_particle or words.is_initial(@key) }

// The words of something that's known to be a name, in whatever case.
pub fn words_of(name: Str) -> List<Word> { unicode.words(name).flat_map(word => pieces_of(word)) }

// An initial with a dot is left out, since "Paul A. Jones" is no spelling of Paula Jones.
fn pieces_of(written: Str) -> List<Word> {
  pieces = words.split(written)
  is_abbreviated = written.has('.') and not written.has('-')
  pieces.filter_map(piece => {
    key = words.key(piece)
    if is_abbreviated and words.is_initial(key) { return none }
    spelled_out = if piece.is_ascii() { key } else { words.key(words.spell_out_umlauts(piece)) }
    word = Word {
      is_particle: particles.is_particle(key, piece),
      is_minor: false,
      key,
      spelled_out,
    }

    Word { ..word, is_minor: pieces.size == 1 and word.tells_nobody_apart() }
  })
}

// Words with nothing between them that surely ends a name.
pub type Sentence = List<Word>

pub fn of_lines(lines: [Str]) -> List<Sentence> {
  var reader = Reader {}
  for line in lines {
    if line.is_blank() { reader.end_sentence() }
    for written in unicode.words(line) { reader.add(written) }
  }

  reader.end_sentence()
  take reader.sentences
}

data Reader {
  sentences: List<Sentence> = [],
  sentence: Sentence = [],
  capitals_in_a_row: Int = 0,
  is_after_comma: Bool = false,
}

fn Reader.add(edit self, written: Str) {
  if written.chars.any(c => unicode.is_upper(c)) {
    @add_capitalized(written)
  } else if written.bytes.all(byte => byte.is_letter()) {
    // Most words are like this, and are their own keys. In lower case, the tests for a particle
    // agree.
    is_minor = particles.needs_no_capital(written)
    @add_lower(Word { key: written, spelled_out: written, is_particle: is_minor, is_minor })
  } else if written.chars.all(c => unicode.is_letter(c) or c is '-' | '\'' | '’')
      and words.has_word(written) {
    for piece in take pieces_of(written) { @add_lower(piece) }
  } else {
    @end_sentence()
  }
}

fn Reader.add_lower(edit self, take word: Word) {
  if not word.is_minor { @capitals_in_a_row = 0 }
  @push(Word { ..word, is_lower: true })
}

fn Reader.add_capitalized(edit self, written: Str) {
  pieces = pieces_of(written)
  spelled = pieces.count(piece => not words.is_initial(piece.key))
  for piece in take pieces { @push(piece) }
  if spelled == 0 { return }

  @capitals_in_a_row += spelled
  if written.bytes.last() is some('.' | ':' | ';' | '!' | '?') {
    @end_sentence()
  } else if written.ends_with(",") and @capitals_in_a_row > 1 {
    @is_after_comma = true
    @capitals_in_a_row = 0
  }
}

fn Reader.push(edit self, take word: Word) {
  @sentence.push(Word { ..word, follows_comma: replace(edit @is_after_comma, false) })
}

fn Reader.end_sentence(edit self) {
  if not @sentence.is_empty() { @sentences.push(replace(edit @sentence, [])) }
  @capitals_in_a_row = 0
  @is_after_comma = false
}

// Nothing that could be part of the same name stands before this word.
pub fn opens_name(sentence: [Word], at: Size) -> Bool {
  at == 0 or sentence[at].follows_comma or sentence[at - 1].is_plain()
}
