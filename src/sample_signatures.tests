// Signatures, and the titles and honours to put around them, which several subjects' tests share.
import ./signatures

pub fn signer(text: Str) -> Text? { signatures.find(text)?.written }

// Each signature, and whom it counts for. Many have a word or initials that look like a title.
pub const plain_signatures: List<(Text, Text?)> = [
  ("Jane Smith", "Jane Smith"),
  ("Smith, Jane Q.", "Jane Q. Smith"),
  ("J.A. van Dam", "J.A. van Dam"),
  ("Phil Jones", "Phil Jones"),
  ("NAT ADLER", "NAT ADLER"),
  ("Med Hondo", "Med Hondo"),
  ("Wei MA", "Wei MA"),
  ("Ing Wen Tsai", "Ing Wen Tsai"),
  ("D. R. Hill", "D. R. Hill"),
  ("M.S. Rao", "M.S. Rao"),
  ("Hill, J. R.", "J. R. Hill"),
  ("Hill, Ed D.", "Ed D. Hill"),
  ("Amadou M. Ba", "Amadou M. Ba"),
  ("Ada Okoro-Mba", "Ada Okoro-Mba"),
  ("Peter Mba", "Peter Mba"),
  ("Mba, Peter", "Peter Mba"),
  ("Mba Peter", "Mba Peter"),
  ("Habil Khan", "Habil Khan"),
  ("Khan, Habil", "Habil Khan"),
  ("Habil Mba", "Habil Mba"),
  ("Smith", none),
  ("North University", none),
]

// These lists are the coordinator's, and are kept apart from the program's.
pub const known_titles: List<Text> = [
  "Dr.", "Prof.", "Professor", "Mr.", "Mrs.", "Ms.", "Mx.", "Sir", "Dame", "Rev.", "Associate",
  "Assoc.", "Assistant", "Asst.", "Adjunct", "Distinguished", "Emeritus", "Emerita", "A/Prof.",
  "Univ.-Prof.", "Dr.-Ing.", "Dr. rer. nat.", "Dr. phil.", "Dr. med.", "habil.",
]

pub const known_honours: List<Text> = [
  "Ph.D.", "D.Phil.", "M.D.", "Ed.D.", "F.R.S.", "Jr.", "Sr.", "II", "III", "M.P.H.", "M.B.A.",
  "M.Sc.", "D.Sc.", "Sc.D.", "R.N.", "F.R.S.C.", "F.R.S.E.", "F.B.A.", "F.R.Eng.", "O.B.E.",
  "C.B.E.", "M.B.E.",
]

pub type Case = usual | upper | lower
pub type Dots = usual | dropped | spaced | unspaced

// One title or honour, and how it's typed.
pub data Styled { choice: u8, case: Case, dots: Dots, has_comma: Bool }
pub type Several = List<Styled> where it.size <= 8

// Ends with whatever parts it from the next word, which may be only a dot.
pub fn Styled.spell(self, known: [Text]) -> Text {
  usual = known[Int(@choice) % known.size] + " "
  cased = match @case {
    :usual => usual
    :lower => usual.lower_ascii()
    :upper => usual.upper_ascii()
      .replace(" RER. NAT.", " rer. nat.")
      .replace(" PHIL.", " phil.")
      .replace(" MED.", " med.")
  }

  match @dots {
    :usual => cased
    :dropped => cased.replace(".", "")
    :spaced => cased.replace(".", ". ").replace("  ", " ")
    :unspaced => cased.replace(". ", ".")
  }
}

pub type Choices = List<u8> where 1 <= it.size <= 5
