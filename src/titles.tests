// Titles and honours around a signer's name.
import server/scenarios
import ./checks { gaps_of, packet_of }
import ./runs { Run, Stored, expect_gaps, expect_referees, greeting, note, notes_signed }
import ./sample_signatures {
  Case, Dots, Several, Styled, known_honours, known_titles, plain_signatures, signer,
}
import ./samples { letter, small_search }

test "a letter counts, whatever its referee's titles" with scenarios {
  expect_referees(
    [
      "Associate Professor Raj Rao",
      "Professor Emerita Jane Smith",
      "Prof. Dr. rer. nat. Hans Müller",
    ],
    ["Raj Rao", "Jane Smith", "Hans Müller"],
  )
}

test "a name that looks like a title keeps all its words" with scenarios {
  expect_referees(
    ["Dr. Phil Jones MPH", "Asst. Prof. Dr. Nat Adler", "Wei MA"],
    ["Phil Jones", "Nat Adler", "Wei MA"],
  )
}

test "a title doesn't make a second referee" with scenarios {
  expect_gaps(2, notes_signed(["Jane Smith", "Assoc. Prof. Jane Smith"]), [
    "Missing: 1 of 2 reference letters",
    "Same referee: b.txt (Jane Smith) repeats a.txt (Jane Smith)",
  ])
}

test "one referee with many titles counts once" with scenarios {
  signers = [
    "Jane Smith PhD FRSC",
    "A/Prof. Jane Smith",
    "Prof. Dr.-Ing. Jane Smith",
    "Dr.Jane Smith",
  ]
  expect_gaps(3, notes_signed(signers), [
    "Missing: 2 of 3 reference letters",
    "Same referee: b.txt (Jane Smith) repeats a.txt (Jane Smith)",
    "Same referee: c.txt (Jane Smith) repeats a.txt (Jane Smith)",
    "Same referee: d.txt (Jane Smith) repeats a.txt (Jane Smith)",
  ])
}

test "Peter Mba and Habil Khan have signed" with scenarios {
  files: List<Stored> = [
    ("perez_ana/a.txt", greeting + note("Peter Mba")),
    ("perez_ana/b.txt", greeting + note("Dr. Habil Khan MBA")),
    ("perez_ana/c.txt", greeting + note("Jane Smith and Ana Perez")),
    ("perez_ana/d.txt", "Curriculum Vitae of Ana Perez\n\nPhD 2024\n"),
  ]
  search = `{"documents": [{"name": "Curriculum vitae"}], "letters": {"count": 3}}`
  Run { search, files, all: true }.expect_report(1, """
    perez_ana: incomplete
      Missing: 1 of 3 reference letters
      Not counted: c.txt as Reference letter: the applicant signed it
      Filled: d.txt as Curriculum vitae
        evidence: title "Curriculum vitae"
      Filled: a.txt as Reference letter from Peter Mba
        evidence: phrase "recommend", phrase "I recommend", signature "Peter Mba"
      Filled: b.txt as Reference letter from Habil Khan
        evidence: phrase "recommend", phrase "I recommend", signature "Habil Khan"

    1 packet: 0 complete, 0 to look at, 1 incomplete
    """)
}

test "a title changes nothing on a short name above the full one" {
  short = each("Jane", "Smith")
  title = each("", "Dr. ", "Dr.", "Assoc. Prof. ")
  expect signer("Sincerely,\n{title}{short}{each("", ", PhD")}\nJane Smith") == "Jane Smith"
}

fn expect_no_change(before: [Styled], after: [Styled]) {
  front = before.map(title => title.spell(known_titles)).join("")
  back = after
    .map(honour => (if honour.has_comma { ", " } else { "" }) + honour.spell(known_honours))
    .join("")
  for (plain, name) in plain_signatures {
    for lead in ["Sincerely,\n", "Referee: "] {
      text = "{lead}{front}{plain} {back}".replace(" ,", ",")
      expect (text, signer(text)) == (text, name)
    }
  }
}

test "no known title or honour changes who signed, however it's typed" {
  case = each(Case.all)
  dots = each(Dots.all)
  for choice in 0..known_titles.size {
    styled = Styled { choice: u8(choice), case, dots, has_comma: false }
    expect_no_change([styled], [])
    expect_no_change([], [styled])
  }
}

test "nor do several, in any order" (before: Several, after: Several) {
  expect_no_change(before, after)
}

test "honours may follow a surname that comes first, or be joined by a slash" {
  line = each("Smith PhD, Jane", "Smith, Ph.D., MPH, Jane", "Smith, Dr. Jane", "Jane Smith MD/PhD")
  expect signer("From: {line}") == "Jane Smith"
}

test "a title doesn't make the line below it a signer" {
  line = each("Associate Professor", "Assoc. Prof.", "Emerita Smith", "Dr.Smith", "Smith, FRSC")
  expect signer("Sincerely,\n{line}\nMarine Biology") is none
  expect signer("Sincerely,\n{each("", "Dr. Smith, ")}Adjunct Professor, Marine Biology") is none
}

test "any other spelling of Mba or Habil is a title or an honour" {
  title = each("habil", "habil.", "Habil.", "HABIL", "Dr.Habil.")
  honour = each("MBA", "mba", "Mba.", "MBa", "M.Ba", "M.B.A.")
  expect signer("Sincerely,\n{title} Jane Smith {honour}") == "Jane Smith"
}

test "an unknown title or honour is part of the name, and raises a doubt" {
  packet = packet_of([letter("Jane Smith"), letter(each("Hon. Jane Smith", "Jane Smith MD FACP"))])
  expect packet.matches.flat_map(one => packet.doubts(small_search(), one)) == [:may_repeat(0)]
}

test "a header line rescues a signature that isn't understood" {
  text = letter(each("Visiting Professor Peter Mba", "PETER MBA"))
  expect packet_of([text]).exclusion(small_search(), 0, :letter) == :objection(:unsigned)
  expect gaps_of(packet_of(["Referee: Mba Peter\n{text}"])) == [1, 1, 1]
}
