// A small search, and files for it, which several modules' tests share.
import ./applicants { Applicant, Roster }
import ./search { Kind, Search }

pub const search_json = """
  \{
    "documents": [
      \{"name": "CV", "headings": ["Education"], "min_words": 3, "max_words": 8},
      \{"name": "Cover letter", "headings": ["Dear Committee"], "phrases": ["the post"]}
    ],
    "letters": \{"count": 2, "max_words": 30}
  }
  """

pub const cv_kind: Kind = :document(0)
pub const cover_kind: Kind = :document(1)

pub fn small_search() -> Search { search.parse(search_json) }

pub fn only_letters(count: Size) -> Search {
  Search { documents: [], letters: search.Letters { count } }
}

pub fn ana_and_ben() -> Roster { Roster([Applicant("ana_perez"), Applicant("ben_okafor")]) }

pub fn cv(author: Str = "Ana Perez") -> Text { "{author}\nCV\nEducation" }

pub fn cover(author: Str = "Ana Perez") -> Text {
  "Dear Committee,\nI apply.\nSincerely,\n{author}"
}

pub fn letter(referee: Str, subject: Str = "Ana Perez") -> Text {
  "I recommend {subject}, and support their application.\nSincerely,\n{referee}"
}
