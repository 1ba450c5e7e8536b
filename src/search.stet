// The coordinator's description of a complete application.
import json { Json }
import ./words

pub type Count = Int where it >= 0, "can't be negative"
pub type Wording = Text where words.has_word(it), "needs at least one word"

pub data Document {
  name: Wording,
  headings: List<Wording> = [],
  phrases: List<Wording> = [],
  file_names: List<Wording> = [],
  min_words: Count = 0,
  max_words: Count? = none,
  named: Bool = false,     // It should be headed or signed with the applicant's name.
  optional: Bool = false,  // It's matched like any other, but isn't a requirement.
} where min_words <= (max_words else min_words), "min_words is above max_words"

pub data Letters {
  count: Size,
  headings: List<Wording> = [],
  phrases: List<Wording> = [],
  file_names: List<Wording> = [],
  min_words: Count = 0,
  max_words: Count? = none,
} where min_words <= (max_words else min_words), "min_words is above max_words"

pub data Search {
  documents: List<Document>,
  letters: Letters,
  // The names that an applicant goes by, for each folder whose own name doesn't say.
  applicants: Map<Text, List<Wording>> = Map(),
} where has_distinct_names(documents), "two documents have the same name"

pub Search is Json

fn has_distinct_names(documents: [Document]) -> Bool {
  Set.of(documents.map(document => words.keys(document.name))).size == documents.size
}

pub fn parse(source: [u8]) -> Search { json.decode_strict<Search>(source) }

// What a file may be. A document is known by its position in the search.
pub type Kind = document(Size) | letter

pub fn Search.kinds(self) -> List<Kind> {
  claim result.size == @documents.size + 1 and result[@documents.size] is :letter
  claim every at in 0..@documents.size { result[at] == :document(at) }

  List.filled_by(@documents.size, at => Kind.document(at)) + [Kind.letter]
}

pub fn Search.is_optional(self, kind: Kind) -> Bool {
  kind is :document(at) and @documents[at].optional
}

// Reference letters are much the same in every search, so the coordinator only adds to these.
const letter_headings: List<Wording> = [
  "Letter of Recommendation",
  "Letter of Reference",
  "Letter of Support",
  "Recommendation Letter",
]

const letter_phrases: List<Wording> = [
  "recommend", "recommending", "recommendation", "in support of", "I have known", "I first met",
  "her application", "his application", "their application", "the application of", "on behalf of",
  "reference for", "I recommend", "to recommend", "recommend her", "recommend him",
]

const letter_file_names: List<Wording> = [
  "ref", "reference", "referee", "rec", "recommendation", "lor",
]

pub fn Search.describe(self, kind: Kind) -> Document {
  match kind {
    :document(at) => @documents[at]
    :letter => Document {
      name: "Reference letter",
      headings: letter_headings + @letters.headings,
      phrases: letter_phrases + @letters.phrases,
      file_names: letter_file_names + @letters.file_names,
      min_words: @letters.min_words,
      max_words: @letters.max_words,
    }
  }
}

// The fewest words and the most.
pub fn Search.word_limits(self, kind: Kind) -> (Count, Count?) {
  match kind {
    :document(at) => (@documents[at].min_words, @documents[at].max_words)
    :letter => (@letters.min_words, @letters.max_words)
  }
}
