// Compares one name of an applicant's with a text. Either may join or part neighbouring words, or
// spell out its umlauts. Every search for an applicant's name goes through `FullName.spellings_at`.
import ./sentences { Word, opens_name }
import ./words

// A folder may put the family name first or last, so the words may be found in any order. Their
// order here only says which are neighbours.
pub type FullName { pub readonly parts: List<Word>, telling: List<Text> }

// "van der" tells nobody apart, but the "Le" of Minh Le does.
pub fn FullName.new(take parts: List<Word>) -> FullName {
  spelled = parts.map(part => part.key).filter(key => not words.is_initial(key))
  telling = parts.filter(part => not part.tells_nobody_apart()).map(part => part.key)
  FullName { parts, telling: if telling.size >= 2 { telling } else { spelled } }
}

// How many of its words tell people apart.
pub fn FullName.size(self) -> Size { @telling.size }

// The first `length` words of a text spell the name's words from `first` up to `end`. Its weight is
// how many of the text's words tell people apart.
data Spelling { length: Size, first: Size, end: Size, weight: Size }

fn FullName.spellings_at(self, text: [Word]) -> List<Spelling> {
  var found = List<Spelling>()
  for first in 0..@parts.size {
    for spells_out in [false, true] {
      (length, count) = line_up(text, @parts[first..], spells_out) else continue
      telling = @parts[first..first + count].count(part => @telling.has(part.key))
      weight = max(text[..length].count(word => is_weighty(word)), min(telling, 1))

      // A name must keep two words, so "Lina" isn't Li Na, nor the other way round.
      is_rejoined = length > 1 or count > 1
      if is_rejoined and telling == @size() and min(telling, weight) < 2 { continue }
      found.push(Spelling { length, first, end: first + count, weight })
    }
  }

  found
}

fn is_weighty(word: Word) -> Bool { not (word.is_lower or word.is_minor) }

// Returns the fewest words of each that have the same letters. Some of the text's need a capital,
// which keeps "Will young people" from naming Will Young.
fn line_up(text: [Word], name: [Word], spells_out: Bool) -> (Size, Size)? {
  var written: Str = "", wanted: Str = "", length = 0, count = 0, has_capital = false
  loop {
    // One letter can be a word, as in "Min-A", but can't pass to the next: Li Nan isn't Lin An.
    is_letter_left = words.is_initial(written) or words.is_initial(wanted)
    if written.is_empty() {
      word = try text.get(length)
      written = if spells_out { word.spelled_out } else { word.key }
      has_capital = has_capital or not word.is_lower
      length += 1
    }

    if wanted.is_empty() {
      part = try name.get(count)
      wanted = if spells_out { part.spelled_out } else { part.key }
      count += 1
    }

    if is_letter_left and written != wanted { return none }
    if written.strip_prefix(wanted) is some(rest) {
      written = rest
      wanted = ""
    } else {
      wanted = try wanted.strip_prefix(written)
      written = ""
    }

    if written.is_empty() and wanted.is_empty() and has_capital { return (length, count) }
  }
}

// How much of a name has been found.
data Tally { name: read FullName, keys: List<Text> = [], weight: Int = 0 }

// Adds the longest spelling that uses no word more often than the name does, and returns its
// length.
fn Tally.add_longest(edit self, spellings: [Spelling]) -> Size? {
  unused = spellings.filter(spelling => @has_room_for(@name.keys_of(spelling)))
  longest = try unused.max_by(spelling => (spelling.length, spelling.end - spelling.first))
  @keys += @name.keys_of(longest)
  @weight += longest.weight
  longest.length
}

fn FullName.keys_of(self, spelling: Spelling) -> List<Text> {
  @parts[spelling.first..spelling.end].map(part => part.key)
}

fn Tally.has_room_for(self, more: [Text]) -> Bool {
  all = @keys + more
  more.all(key => all.count(each => each == key) <= @name.parts.count(part => part.key == key))
}

// It takes two words, in the name and in the text, unless the name has only one.
fn Tally.is_enough(self) -> Bool {
  min(@keys.count(key => @name.telling.has(key)), @weight) >= min(@name.size(), 2)
}

fn Tally.is_whole(self) -> Bool { @name.telling.all(key => @keys.has(key)) }

// It isn't whole if it leaves out a word, as Maria Garcia does for Maria Garcia Lopez. Its `length`
// also takes in particles, initials and an unknown middle name.
pub data Occurrence { word_count: Int, is_whole: Bool, length: Size }

pub fn FullName.occurrence_at(self, sentence: [Word], start: Size) -> Occurrence? {
  var tally = Tally { name: self }, at = start, end = start, has_unknown = false
  while sentence.get(at) is some(word) {
    // The only comma in a name is that of "Garcia Lopez, Maria".
    crosses_comma = at > start and word.follows_comma
    if crosses_comma and (has_unknown or not opens_name(sentence, start)) { break }

    spellings = @spellings_at(sentence[at..])
    if tally.add_longest(spellings) is some(length) {
      at += length
      end = at
      continue
    }

    is_repeat = spellings.any(spelling => spelling.weight > 0)
    if tally.weight == 0 or is_repeat or crosses_comma or word.is_plain() { break }
    if not word.tells_nobody_apart() {
      if has_unknown or (tally.is_whole() and tally.is_enough()) { break }
      has_unknown = true
    }

    at += 1
  }

  if not tally.is_enough() { return none }
  Occurrence { word_count: tally.weight, is_whole: tally.is_whole(), length: end - start }
}

// The signature has all of the name, or two of its words and no others.
pub fn FullName.is_signed_as(self, signed: [Word]) -> Bool {
  var tally = Tally { name: self }, at = 0, has_unknown = false
  while signed.get(at) is some(word) {
    length = tally.add_longest(@spellings_at(signed[at..]))
    if length is none and not word.tells_nobody_apart() { has_unknown = true }
    at += length else 1
  }

  @size() >= 2 and tally.is_enough() and (tally.is_whole() or not has_unknown)
}

// What a word of a text is to a name. The "de" of its "de la Cruz" is `minor`.
pub type Fit = foreign | minor | telling

// Raises the fit of each word of the text that spells some of this name.
pub fn FullName.mark(self, text: [Word], edit fits: [Fit]) {
  require fits.size == text.size

  for start in 0..text.size {
    for spelling in @spellings_at(text[start..]) {
      is_telling = @keys_of(spelling).any(key => @telling.has(key))
      for at in start..start + spelling.length {
        if is_telling and (spelling.length == 1 or is_weighty(text[at])) {
          fits[at] = :telling
        } else if fits[at] is :foreign {
          fits[at] = :minor
        }
      }
    }
  }
}
