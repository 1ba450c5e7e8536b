import ./checks { doubts_of, examine_in, reading_of }
import ./samples { cover, cover_kind, cv, cv_kind, letter, small_search }
import ./spellings { full_names, ways_to_write }

fn objection_to(text: Str, kind: Kind) -> Objection? {
  reading_of(text, "a.txt").objection(small_search(), kind)
}

test "length limits include their ends" {
  expect objection_to("word ".repeat(each(3, 8)), cv_kind) is none
  expect objection_to("word ".repeat(2), cv_kind) == :too_short(3)
  expect objection_to("word ".repeat(9), cv_kind) == :too_long(8)
  expect objection_to(" \n---\n", cover_kind) == :empty
}

test "a letter needs the signature of somebody other than the applicant" {
  expect objection_to(letter("Jane Smith"), :letter) is none
  expect objection_to(letter(""), :letter) == :unsigned
  expect objection_to(letter("Ana M. Pérez"), :letter) == :self_signed
}

test "another applicant's file counts as nothing" {
  expect objection_to(letter("Jane Smith", "Ben Okafor"), :letter) == :misfiled
  expect objection_to(cv("Ben Okafor"), cv_kind) == :misfiled
  expect objection_to(cover("Ben Okafor"), cover_kind) == :misfiled
}

test "a reference can't stand in for a cover letter" {
  expect objection_to("Dear Committee,\nfor the post " + letter("Jane Smith"), cover_kind)
    == :is_reference
}

test "plain files raise no doubt" {
  expect doubts_of(each(cv(), cover(), letter("Jane Smith"))).is_empty()
}

test "each doubt" {
  expect doubts_of("Some plain words.", "cv.txt") == [:little_evidence]
  expect doubts_of("Education\nDear Committee") is [:resembles(Score { kind: :document(1), .. })]
  expect doubts_of(cover("Jane Smith")) == [:signed_by_outsider]
  expect doubts_of(letter("Annie Perez")) == [:signed_by_namesake]
  expect doubts_of(letter("Jane Smith", "Tom Lee")) == [:unnamed]
  expect doubts_of(letter("Jane Smith", "Ana Perez and Ben Okafor")) == [:also_names([1])]
}

test "a reference that greets the committee never passes for a sure cover letter" {
  signer = each("Eva Perez", "Tom Lee", "Tom")
  reading = reading_of("Dear Committee,\nI recommend Ana Perez.\nSincerely,\n{signer}", "a.txt")
  expect reading.score_as(:letter) is not none
}

test "a reference needn't say recommend" {
  text =
    "Dear Committee,\nI write on behalf of Ana Perez.\nSincerely,\n{each("Eva Perez", "Tom Lee")}"
  expect reading_of(text, "a.txt").scores[0].kind == :letter
}

test "a titled document may be signed by somebody else" {
  expect objection_to("Cover letter\nSent on behalf of Ana Perez.\nBest,\nTom Lee", cover_kind)
    is none
}

test "a possessive in capitals still names its applicant" {
  text = "RE: BEN OKAFOR{each("'", "’")}S APPLICATION\nI recommend him.\nSincerely,\nJane Smith"
  expect objection_to(text, :letter) == :misfiled
}

test "no spelling of a name, in its folder or in a file, changes whose file it is" {
  ways = ways_to_write(full_names[each(0..full_names.size)])
  for at, (given, family) in ways {
    // Each spelling meets the ones that are most and least joined, on both sides, and one more.
    for (other_given, other_family) in [ways[0], ways[ways.size - 1], ways[at * 7 % ways.size]] {
      expect_one_person(given, family, "{other_family}_{other_given}")
      expect_one_person(other_given, other_family, "{given} {family}")
    }
  }
}

fn expect_one_person(given: Str, family: Str, folder: Str) {
  name = "{given} {family}"
  folders: List<Text> = ["ana_perez", folder]
  authored = [name, "{family}, {given}"].flat_map(written => [cv(written), cover(written)])
  for text in authored + [letter("Jane Smith", name)] {
    expect (folder, text, examine_in(folders, 0, text).owner) == (folder, text, :misfiled([1]))
    own = examine_in(folders, 1, text)
    expect (folder, text, own.doubts(small_search(), own.scores[0])) == (folder, text, [])
  }

  // It's one mention each, so it's a tie.
  both = letter("Jane Smith", "{family}, {given} and Ana Perez")
  expect (folder, both, examine_in(folders, 0, both).owner) == (folder, both, :also_names([1]))

  for signers in [name, "{family}, {given}", "Jane Smith and {name}"] {
    objection = examine_in(folders, 1, letter(signers, name)).objection(small_search(), :letter)
    expect (folder, signers, objection) == (folder, signers, :self_signed)
  }
}

test "a spelling that fits two applicants is a name that they share" {
  ways = ways_to_write(full_names[each(0..full_names.size)])
  folders =
    [("Ana", "Perez"), ways[0], ways[ways.size - 1]].map(((given, family)) => "{family}_{given}")
  for (given, family) in ways {
    name = "{given} {family}"
    about = letter("Jane Smith", name)
    for text in [cv(name), about] {
      expect (text, examine_in(folders, 0, text).owner) == (text, :misfiled([1, 2]))
    }

    for at in 1..=2 {
      expect (name, examine_in(folders, at, cv(name)).owner) == (name, :own)
      expect (name, examine_in(folders, at, about).owner) == (name, :also_names([3 - at]))
    }
  }
}

test "a respelled surname still makes a signer the applicant's namesake" {
  (folder, signer) = each(
    ("müller_hans", "Eva Mueller"),
    ("delacruz_eva", "Tom de la Cruz"),
    ("de_la_cruz_eva", "Delacruz E."),
    ("kim_minjun", "Min-Jun K."),
  )
  expect examine_in([folder], 0, letter(signer)).signer == :namesake
}

const crowd: List<Text> = ["perez_ana", "okafor_ben", "zhang_wei_1", "zhang_wei_2"]

// Each name, and the applicants whom it fits.
const people: List<(Text, List<Size>)> = [
  ("Ana Perez", [0]),
  ("Ben Okafor", [1]),
  ("Wei Zhang", [2, 3]),
  ("Carla Mendes", []),
]

type Person = Int where 0 <= it < 4
type Place = own_line | lab_line | beside_last | signature | prose
data Placed { person: Person, place: Place }
type Placings = List<Placed> where it.size <= 4

// The wording that every reference has makes it a possible letter too.
fn document_with(placings: [Placed], resembles_letter: Bool) -> Text {
  var top = "CV"
  var signers = List<Text>()
  var body = if resembles_letter { "Letter of Support\n" } else { "" }
  for placed in placings {
    name = people[placed.person].0
    match placed.place {
      :own_line => top.add("\n{name}")
      :lab_line => top.add("\nLab of {name}")
      :beside_last => top.add(" | {name}")
      :signature => signers.push(name)
      :prose => body.add("I once met {name}.\n")
    }
  }

  // The sentences keep the signature out of the top.
  "{top}\n\n{body}{"I study rocks.\n".repeat(6)}Sincerely,\n{signers.join(" and ")}"
}

// For each name at the top or in the signature, the applicants whom it fits.
fn authors_of(placings: [Placed]) -> List<List<Size>> {
  placings.filter(placed => placed.place is not :prose).map(placed => people[placed.person].1)
}

test "a document that names its applicant is in doubt just if it names another too" (
  placings: Placings,
  resembles_letter: Bool,
) {
  authors = authors_of(placings)
  for filed_under in 0..crowd.size {
    if not authors.any(fits => fits.has(filed_under)) { continue }
    reading = examine_in(crowd, filed_under, document_with(placings, resembles_letter))
    others = Set.of(authors.filter(fits => not fits.has(filed_under)).flat_map(fits => fits))
    doubted = if reading.owner_doubt(cv_kind) is some(:also_names(named)) {
      Set.of(named)
    } else {
      Set()
    }

    // A possible letter is weighed as one too, by all the names in it.
    if reading.score_as(:letter) is none {
      expect reading.owner is not :misfiled(_) and doubted == others
    } else {
      expect reading.owner is :misfiled(_) or doubted.has_all(others)
    }
  }
}

test "a title names the document's author, however long the document's name is" {
  name = each("CV", "Statement of teaching philosophy and experience")
  wanted = Search {
    documents: [search.Document { name, named: true }],
    letters: search.Letters { count: 0 },
  }

  roster = Roster([Applicant("ana_perez"), Applicant("ben_okafor_eze")])
  title = "{name} {each("of", "for", "by")} {each("Ben Okafor", "Prof. Dr. Ben Okafor Eze")}"
  upload = Upload { names: ["a.txt"], text: "{title}\nWords." }
  expect examine(wanted, roster, 0, upload).owner == :misfiled([1])

  own = examine(wanted, roster, 1, upload)
  expect own.scores.map(score => own.doubts(wanted, score)) == [[]]
}
