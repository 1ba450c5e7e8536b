import server/scenarios
import ./runs { Run }
import ./search { Letters }

const faculty_search = Search {
  documents: [
    Document { name: "CV", headings: ["Education", "Publications"] },
    Document {
      name: "Teaching statement",
      phrases: ["my students", "My Students"],
      file_names: ["teaching"],
    },
    Document { name: "Cover letter", headings: ["Dear Committee"] },
  ],
  letters: Letters { count: 3 },
}

fn scored(name: Str, text: Str, signer: Str? = none) -> List<(Kind, Int)> {
  by_wording = score_wording(faculty_search, Upload { names: [name], text })
  signed_by = signer.map(wording => Clue { sign: :signature, wording })
  likeliest(by_wording, signed_by).map(score => (score.kind, score.points()))
}

test "a heading may be decorated" {
  line = each("## EDUCATION", "education", "2. Selected Publications", "Education: PhD in 2020.")
  expect scored("a.txt", line) == [(:document(0), 5)]
}

test "prose isn't a heading" {
  line = each("Education is what I care about", "Education matters.", "of higher education")
  expect scored("a.txt", line).is_empty()
}

test "a document's name is a title only at the top" {
  expect scored("a.txt", "Ana Maria Perez — Teaching Statement") == [(:document(1), 10)]
  expect scored("a.txt", "Words.\n".repeat(6) + "Teaching Statement").is_empty()
}

test "a file's name counts once, and gives way to its contents" {
  expect scored("MyTeachingStatement2.txt", "Words.") == [(:document(1), 2)]
  expect scored("teaching.txt", "Education") == [(:document(0), 5)]
}

test "a close second is also likely" {
  expect scored("teaching.txt", "Education\nI ask my\nstudents.")
    == [(:document(0), 5), (:document(1), 4)]
}

test "somebody else's signature tells a reference from a cover letter" {
  text = "Dear Committee,\nA recommendation follows."
  expect scored("a.txt", text) == [(:document(2), 5)]
  expect scored("a.txt", text, "Jane Smith") == [(:letter, 12)]
  expect scored("a.txt", "A transcript.", "Jane Smith").is_empty()
}

fn signs_in(line: Str, wording: Str) -> List<Sign> {
  document = Document { name: wording, headings: [wording] }
  Outline(Upload { names: ["0"], text: "Ana Perez\n{line}\nWords." })
    .clues_to(document)
    .map(clue => clue.sign)
}

test "a title or a heading may have a colon, a dash or a last dot" {
  wording = each("Statement: Diversity and Inclusion", "Student–Faculty Research", "C.V.")
  expect signs_in(wording, wording) == [:title, :heading]
}

const wording_pieces: List<Text> = [
  "Teaching", "plan", "Ph.D.", "2027", " ", ": ", " - ", "–", " — ", " | ", ".", "/", " & ", "?",
  "(",
]

type Pieces = List<u8> where it.size <= 8

test "whatever the coordinator wrote, a line that repeats it is found" (
  before: Pieces,
  after: Pieces,
) {
  sides: List<Pieces> = [before, after]
  wording = sides
    .map(side => side.map(n => wording_pieces[Int(n) % wording_pieces.size]).join(""))
    .join("Statement")
  expect (wording, signs_in(wording, wording)) == (wording, [:title, :heading])
}

test "a title may say whose document it is" {
  expect signs_in("Curriculum Vitae of Ana Perez", "Curriculum vitae") == [:title]
}

test "any name, then of, for or by, then up to five words is a title, but not a heading" {
  wording = each("CV", "Statement of teaching", "C.V.", "Statement: Diversity")
  subject = ["Dr.", "Ana-Maria", "de", "la", "Cruz", "Perez"]
  for link in ["of", "for", "by", "OF", "about"] {
    for count in 2..=subject.size {
      line = "{wording} {link} {subject[..count].join(" ")}"
      expected: List<Sign> = if count <= 5 and link != "about" { [:title] } else { [] }

      // A wording that has a divider of its own needs a whole line.
      for form in [line, "## {line}", if wording.has(':') { line } else { "2027 | {line}" }] {
        expect (form, signs_in(form, wording)) == (form, expected)
      }

      for form in ["{line}.", line.lower_ascii(), "My {line}", "Words.\n".repeat(5) + line] {
        expect (form, signs_in(form, wording)) == (form, [])
      }
    }
  }
}

test "two phrases alone are little to go on" with scenarios {
  document = `{"name": "Teaching statement", "phrases": ["my students", "my courses"]}`
  search = "\{\"documents\": [{document}], \"letters\": \{\"count\": 0}}"
  text = "Ana Perez\n\nIn my courses, my students go into the field.\n"
  Run { search, files: [("perez_ana/a.txt", text)] }.expect_report(1, """
    perez_ana: complete, but needs a look
      Uncertain: a.txt as Teaching statement
        evidence: phrase "my students", phrase "my courses"
        doubt: there's little to go on

    1 packet: 0 complete, 1 to look at, 0 incomplete
    """)
}
