import ./samples
import ./signatures

const ana = 0
const ben = 1
const eva = 2
const nameless = 3

fn everyone() -> Roster {
  Roster(["ana_perez", "ben_okafor", "eva_perez", "0042"].map(folder => Applicant(folder)))
}

fn letter(body: Str, signer: Str = "Jane Smith", filed_under: Size = ana) -> Ownership {
  text = "{body}\nSincerely,\n{signer}"
  letter_in(everyone(), filed_under, text)
}

fn byline_of(roster: Roster, filed_under: Size, text: Str) -> Byline {
  byline(
    samples.small_search(),
    roster,
    filed_under,
    text,
    signatures.signers(text, signatures.find(text)),
  )
}

fn letter_in(roster: Roster, filed_under: Size, text: Str) -> Ownership {
  of_letter(roster, filed_under, text, signatures.find(text), byline_of(roster, filed_under, text))
}

fn document_in(roster: Roster, filed_under: Size, text: Str) -> Ownership {
  of_document(roster, filed_under, text, byline_of(roster, filed_under, text))
}

fn document(text: Str) -> Ownership { document_in(everyone(), ana, text) }

test "a letter belongs to its subject, even if a surname is shared" {
  expect letter("I recommend Ana Perez.") == :own
  expect letter("I recommend Ben Okafor.") == :misfiled([ben])
  expect letter("I recommend Eva Perez. Dr. Perez was my student.") == :misfiled([eva])
}

test "a comparison doesn't move a letter, or keep it in the wrong folder" {
  expect letter("Like Ben Okafor, Ana Perez was my student. Ana left in May.") == :also_names([ben])
  expect letter("Ben Okafor and Ana Perez were my students.") == :also_names([ben])
  expect letter("Like Ana Perez, Ben Okafor was my student. Ben left in May.") == :misfiled([ben])
}

test "a letter about somebody who didn't apply names nobody" {
  expect letter(each("I recommend John Perez.", "I recommend Dr. Perez.", "")) == :unnamed
}

test "a referee may be an applicant too" {
  expect letter("Ben Okafor\nOkafor Lab\n\nI recommend Ana Perez.", "Ben Okafor") == :own
}

test "another applicant's cover letter is theirs, even if it looks like a reference" {
  expect letter("Three letters of recommendation will follow.", "Ben Okafor") == :misfiled([ben])
}

test "nothing is taken from an applicant whose name isn't known" {
  expect letter("Kim Lee worked with Ben Okafor.", filed_under: nameless) == :also_names([ben])
}

test "a document belongs to its author, and not to a colleague" {
  expect document("Ben Okafor, Ph.D.\nEducation") == :misfiled([ben])
  expect document("Ben Okafor, Ana Perez\nOkafor did the fieldwork.") == :also_names([ben])
  expect document("Research Statement\nI work with Ben Okafor.") == :unnamed
}

test "a referee isn't the applicant whose folder has their surname" {
  text = "Jane Brown\n\nThe Brown Lab\n\nI recommend Wei Wang.\nSincerely,\nJane Brown"
  roster = Roster([Applicant("wang"), Applicant("brown")])
  expect letter_in(roster, 0, text) == :own
}

test "an author's name may share its line with their contact details" {
  details = " | PhD candidate | Department of Geology | North University | 555 0100"
  expect document("Curriculum vitae\tBen Okafor\tPh.D.") == :misfiled([ben])
  expect document("Ben Okafor{details}\nEducation") == :misfiled([ben])
  expect document("Ana Perez{details}\nAdviser: Ben Okafor\nMy thesis was with Okafor.")
    == :also_names([ben])
}

test "or have a particle, and end in a degree" {
  roster = Roster([Applicant("ana_perez"), Applicant("eva_van_dam")])
  expect document_in(roster, ana, "Eva van Dam, Ph.D.\nEducation") == :misfiled([1])
}

const particulars: List<Text> = [
  "Ph.D.",
  "Assistant Professor",
  "Department of Earth and Planetary Sciences",
  "(she/her)",
  "Institute for the Study of Rocks",
  "University at Albany",
  "12 Main St.",
  "+1 555 0100",
  "email: me@north.edu",
  "www.north.edu/~me",
  "Curriculum vitae",
  "Universidad de Chile",
]

const dividers: List<Text> = [" | ", " • ", "\t", "     ", " — ", " - ", ", ", "; "]

type Details = List<u8> where it.size <= 6

test "a document is its author's, whatever details stand beside their name" (
  before: Details,
  after: Details,
  divider: u8,
) {
  roster = Roster([Applicant("ana_perez"), Applicant("eva_van_dam")])
  for author, name in ["Ana Perez", "Eva van Dam"] {
    fields = before.map(n => particulars[Int(n) % particulars.size])
      + ["{name}"]
      + after.map(n => particulars[Int(n) % particulars.size])
    line = fields.join(dividers[Int(divider) % dividers.size])
    expect (line, document_in(roster, author, line)) == (line, :own)
    expect (line, document_in(roster, 1 - author, line)) == (line, :misfiled([author]))
  }
}

test "but a colleague in its first paragraph isn't its author" {
  line = each(
    "With my colleague, Ben Okafor, I have measured the uplift of the",
    "Our group — Ben Okafor and I — has measured the uplift of the",
    "Supervised by Ben Okafor.",
    "I thank Tom Lee, Ben Okafor, and Raj Rao.",
    "Ben Okafor disagrees.",
  )
  expect document("Research Statement\n{line}") == :unnamed
}
