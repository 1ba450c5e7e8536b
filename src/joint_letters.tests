// Letters that several people signed, which count for the first of them.
import server/scenarios
import ./checks { counted, packet_deciding, referees_of }
import ./runs {
  Run, Stored, expect_gaps, expect_referees, greeting, letters_search, note, notes_signed,
  taking_from,
}
import ./sample_signatures {
  Choices, Several, known_honours, known_titles, plain_signatures, signer,
}
import ./samples { letter }

test "a joint letter counts for its first signer" with scenarios {
  expect_referees(
    ["Dr. Jane Smith and Dr. Raj Rao", "Tom Lee\tEva Fox", "Ida    Berg"],
    ["Jane Smith", "Tom Lee", "Ida Berg"],
  )
}

test "a joint letter repeats its first signer's own" with scenarios {
  signers = ["Jane Smith", "Jane Smith & Raj Rao", "Jane Smith          Raj Rao"]
  expect_gaps(2, notes_signed(signers), [
    "Missing: 1 of 2 reference letters",
    "Same referee: b.txt (Jane Smith) repeats a.txt (Jane Smith)",
    "Same referee: c.txt (Jane Smith) repeats a.txt (Jane Smith)",
  ])
}

test "a header may name two referees" with scenarios {
  joint = "Referee: Adjunct Professor Jane Smith OBE and Raj Rao\n\nI recommend Ana Perez.\n"
  expect_gaps(2, notes_signed(["Jane Smith"]) + [("ana_perez/b.txt", joint)], [
    "Missing: 1 of 2 reference letters",
    "Same referee: b.txt (Jane Smith) repeats a.txt (Jane Smith)",
  ])
}

test "a first signer needs a full name" with scenarios {
  expect_gaps(2, notes_signed(["Jane and John Smith", "Associate Professor Rao"]), [
    "Missing: 2 of 2 reference letters",
    "Not counted: a.txt as Reference letter: no signature with a full name was found",
    "Not counted: b.txt as Reference letter: no signature with a full name was found",
  ])
}

const conjunctions: List<Text> = [" and ", " AND ", ", and ", " & ", "&", "\tand\t", "   &   "]
const gaps: List<Text> = ["\t", " \t", "   ", "          ", " \u{a0}\u{a0}"]

test "whoever else signs the line, it's read as its first signer's" (
  before: Several,
  after: Several,
  others: Choices,
) {
  front = before.map(title => title.spell(known_titles)).join("")
  back = after.map(honour => honour.spell(known_honours)).join("").trim()
  joiners = conjunctions + gaps
  rest = others
    .map(n => joiners[Int(n) % joiners.size] + plain_signatures[Int(n) % plain_signatures.size].0)
    .join("")
  for (plain, name) in plain_signatures.filter(((_, name)) => name is not none) {
    for lead in ["Sincerely,\n", "From:\t"] {
      text = "{lead}{front}{plain} {back}{rest}"
      expect (text, signer(text)) == (text, name)
    }
  }
}

test "every way of joining two signers ends the first one's name" {
  joiner = (conjunctions + gaps)[each(0..conjunctions.size + gaps.size)]
  first = each("Sandra Anand", "Anand, Sandra", "Prof.\tSandra   Anand, FBA", "Anand,\tDr. Sandra")
  second = each("Raj Rao", "Prof. Rao", "Rao, Raj", "the staff", "\nRaj Rao")
  expect signer("Sincerely,\n{first}{joiner}{second}") == "Sandra Anand"
}

test "half of one name and part of another make nobody" {
  joiner = conjunctions[each(0..conjunctions.size)]
  first = each("Jane", "Dr. Smith", "Smith PhD", "Associate Professor")
  expect signer("{each("Sincerely,\n", "Recommender: ")}{first}{joiner}John Smith") is none
  expect signer("Sincerely,\n{each("Dr. Smith\tDr. Rao", "Texas A&M University")}") is none
}

test "a space or two, or a gap inside a name, ends nothing" {
  line = each("Mary Ann  Lee", "\tMary\t\tAnn Lee", "Dr. med.\tMary Ann Lee")
  expect signer("Sincerely,\n{line}") == "Mary Ann Lee"
}

test "a name that stops at an initial or a particle has its surname still to come" {
  given = each("Jane Q.", "J. A.", "Ludwig van")
  expect signer("Sincerely,\nDr. {given}\tSmith PhD{each("", "\tRaj Rao")}") == "{given} Smith"
  expect signer("Sincerely,\n{given} and John Smith") is none
}

test "a whole name may end in an initial" {
  expect signer("Sincerely,\nRamesh K.{each("", "\tRaj Rao", "\tDr. Rao", ", Arts and Law")}")
    == "Ramesh K."
  expect signer("Sincerely,\n{each("Le, Minh", "Minh Le", "Minh Le M.D.")}\tDean") == "Minh Le"
  expect signer("Sincerely,\nSmith, J.{each("\tDean", " and Rao, R.")}") == "J. Smith"
}

test "a very long line of columns is read in time" {
  expect signer("Sincerely,\n" + each("Dr.\t", "x\t", "PhD\t", "a.\t", "and ").repeat(5_000))
    is none
}

test "a joint letter isn't its second signer's because it has their address" {
  joint = "Jane Smith and John Smith\njane@north.edu, john@north.edu"
  expect referees_of([joint, "John Smith\njohn@north.edu"]) == [0, 1]
}

// They share names, so that an address given to the wrong one would join two of them.
table Person | full_name: Str | nickname: Str {
  robert     | "Robert Hale"  | "Bob Hale"
  susan      | "Susan Hale"   | "Sue Hale"
  diaz       | "Robert Diaz"  | "Rob Diaz"
}

type Others = List<Person> where it.size <= 5
data Signed { first: Person, others: Others, joiner: u8, is_informal: Bool }

fn Signed.block(self) -> Text {
  joiner = [" and ", " & ", "\t", ", "][Int(@joiner) % 4]
  var line = copy if @is_informal { @first.nickname } else { @first.full_name }
  var addresses = "{@first.name}@north.edu"
  for other in @others.filter(other => other != @first) {
    line.add("{joiner}Dr. {other.full_name}")
    addresses.add(" {other.name}@north.edu")
  }

  "{line}\n{addresses}"
}

test "letters with one first signer are one referee's, whoever else signs" (a: Signed, b: Signed) {
  expect referees_of([a.block(), Signed { ..b, first: a.first }.block()]) == [0, 0]
}

test "a joint letter never takes the place of a co-signer's own" (joint: Signed) {
  for other in joint.others.filter(other => other != joint.first) {
    own = Signed { ..joint, first: other, others: [], is_informal: false }
    expect referees_of([joint.block(), own.block()]) == [0, 1]
    expect referees_of([own.block(), joint.block()]) == [0, 1]
  }
}

test "a joint letter that's decided for its second signer counts for them alone" with scenarios {
  files: List<Stored> = [
    ("perez_ana/jane.txt", greeting + note("Jane Smith")),
    ("perez_ana/joint.txt", greeting + note("Jane Smith and Tom Lee")),
    ("perez_ana/tom.txt", greeting + note("Tom Lee")),
  ]
  run = Run {
    search: letters_search(3),
    files,
    decided: [taking_from(files[1], "Tom Lee")],
    all: true,
  }

  run.expect_report(1, """
    perez_ana: incomplete
      Missing: 1 of 3 reference letters
      Same referee: tom.txt (Tom Lee) repeats joint.txt (Tom Lee)
      Filled: jane.txt as Reference letter from Jane Smith
        evidence: phrase "recommend", phrase "I recommend", signature "Jane Smith"
      Filled: joint.txt as Reference letter from Tom Lee
        evidence: your decision

    1 packet: 0 complete, 0 to look at, 1 incomplete
    """)
}

test "a decided joint letter doesn't take the place of its other signer's own" {
  joint = letter("Jane Smith and John Smith\njane@north.edu, john@north.edu")
  (referee, other) = each(("Jane", "John"), ("John", "Jane"))
  own = letter("{other} Smith\n{other}@north.edu")
  expect counted(packet_deciding([(joint, "{referee} Smith"), (own, "")]))
    == ["{referee} Smith", "{other} Smith"]

  nicknamed = letter("Jo Smith\n{referee}@north.edu")
  expect counted(packet_deciding([(joint, "{referee} Smith"), (nicknamed, "")]))
    == ["{referee} Smith"]
}
