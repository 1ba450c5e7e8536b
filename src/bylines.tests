// Whom a document's top or signature names, and what `named` asks of that. report.tests also tries
// `named` on every pair of a top and a signature.
import server/scenarios
import ./applicants { Applicant, Roster }
import ./checks { examine_in }
import ./readings
import ./runs { Run, Stored, cv_headed, cv_search }
import ./samples { cv_kind }
import ./search { Search }
import ./uploads { Upload }

test "a CV whose top names two applicants is uncertain, but not one name for two" with scenarios {
  files: List<Stored> = [
    ("okafor_ben/cv.txt", cv_headed("Ben Okafor")),
    ("perez_ana/cv.txt", cv_headed("Ben Okafor\nLab of Ana Perez")),
    ("zhang_wei_1/cv.txt", cv_headed("Wei Zhang")),
    ("zhang_wei_2/cv.txt", cv_headed("Wei Zhang", 2022)),
  ]
  Run { search: cv_search, files }.expect_report(1, """
    okafor_ben: complete

    perez_ana: complete, but needs a look
      Uncertain: cv.txt as Curriculum vitae
        evidence: heading "Education"
        doubt: it names another applicant: okafor_ben

    zhang_wei_1: complete

    zhang_wei_2: complete

    4 packets: 3 complete, 1 to look at, 0 incomplete
    """)
}

test "a document that must be named is uncertain if it isn't" with scenarios {
  documents = [
    `{"name": "Cover letter", "headings": ["Dear Search Committee"], "named": true}`,
    `{"name": "Curriculum vitae", "headings": ["Education"], "named": true}`,
    `{"name": "Research statement"}`,
  ]
  opening = "Dear Search Committee,\n\n"
  files: List<Stored> = [
    ("okafor_ben/a.txt", "{opening}Please consider me for the post.\n\nSincerely,\nBen Okafor\n"),
    ("okafor_ben/b.txt", cv_headed("Ben Okafor")),
    ("okafor_ben/c.txt", "Research Statement\n\nI study rivers.\n"),
    (
      "perez_ana/a.txt",
      "{opening}Ana Perez was my student for six years.\n\nSincerely,\nProf. Smith\n",
    ),
    ("perez_ana/b.txt", cv_headed("Carla Mendes")),
    ("perez_ana/c.txt", "Research Statement\n\nI study faults.\n"),
  ]
  search = "\{\"documents\": [{documents.join(", ")}], \"letters\": \{\"count\": 0}}"
  Run { search, files }.expect_report(1, """
    okafor_ben: complete

    perez_ana: complete, but needs a look
      Uncertain: a.txt as Cover letter
        evidence: heading "Dear Search Committee"
        doubt: it isn't headed or signed with this applicant's name
      Uncertain: b.txt as Curriculum vitae
        evidence: heading "Education"
        doubt: it isn't headed or signed with this applicant's name

    2 packets: 1 complete, 1 to look at, 0 incomplete
    """)
}

const crowd: List<Text> = ["perez_ana", "okafor_ben", "zhang_wei_1", "zhang_wei_2"]

// Each name, and the applicants whom it fits.
const people: List<(Text, List<Size>)> = [
  ("Ana Perez", [0]),
  ("Ben Okafor", [1]),
  ("Wei Zhang", [2, 3]),
  ("Carla Mendes", []),
]

type Person = Int where 0 <= it < 4
type Place = own_line | lab_line | beside_last | signature | prose
data Placed { person: Person, place: Place }
type Placings = List<Placed> where it.size <= 4

// The wording that every reference has makes it a possible letter too.
fn document_with(placings: [Placed], resembles_letter: Bool) -> Text {
  var top = "CV"
  var signers = List<Text>()
  var body = if resembles_letter { "Letter of Support\n" } else { "" }
  for placed in placings {
    name = people[placed.person].0
    match placed.place {
      :own_line => top.add("\n{name}")
      :lab_line => top.add("\nLab of {name}")
      :beside_last => top.add(" | {name}")
      :signature => signers.push(name)
      :prose => body.add("I once met {name}.\n")
    }
  }

  // The sentences keep the signature out of the top.
  "{top}\n\n{body}{"I study rocks.\n".repeat(6)}Sincerely,\n{signers.join(" and ")}"
}

// For each name at the top or in the signature, the applicants whom it fits.
fn authors_of(placings: [Placed]) -> List<List<Size>> {
  placings.filter(placed => placed.place is not :prose).map(placed => people[placed.person].1)
}

test "a document that names its applicant is in doubt just if it names another too" (
  placings: Placings,
  resembles_letter: Bool,
) {
  authors = authors_of(placings)
  for filed_under in 0..crowd.size {
    if not authors.any(fits => fits.has(filed_under)) { continue }
    reading = examine_in(crowd, filed_under, document_with(placings, resembles_letter))
    others = Set.of(authors.filter(fits => not fits.has(filed_under)).flat_map(fits => fits))
    doubted = if reading.owner_doubt(cv_kind) is some(:also_names(named)) {
      Set.of(named)
    } else {
      Set()
    }

    // A possible letter is weighed as one too, by all the names in it.
    if reading.score_as(:letter) is none {
      expect reading.owner is not :misfiled(_) and doubted == others
    } else {
      expect reading.owner is :misfiled(_) or doubted.has_all(others)
    }
  }
}

test "a title names the document's author, however long the document's name is" {
  name = each("CV", "Statement of teaching philosophy and experience")
  wanted = Search {
    documents: [search.Document { name, named: true }],
    letters: search.Letters { count: 0 },
  }

  roster = Roster([Applicant("ana_perez"), Applicant("ben_okafor_eze")])
  title = "{name} {each("of", "for", "by")} {each("Ben Okafor", "Prof. Dr. Ben Okafor Eze")}"
  upload = Upload { names: ["a.txt"], text: "{title}\nWords." }
  expect readings.examine(wanted, roster, 0, upload).owner == :misfiled([1])

  own = readings.examine(wanted, roster, 1, upload)
  expect own.scores.map(score => own.doubts(wanted, score)) == [[]]
}
