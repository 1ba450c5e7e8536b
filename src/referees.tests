import server/scenarios
import ./checks { packet_of, referees_of, signature_of, sure_letters }
import ./runs { Run, Stored, letters_search, note }
import ./samples { letter, small_search }
import ./spellings { Layout, Referee, Spelling, head_count }

test "one referee, however the name is written" {
  other = each("Prof. JOSE RUIZ, PhD", "J. Ruiz", "J.A. Ruiz", "Jose Antonio Ruiz", "Ruiz, José")
  expect referees_of(["José A. Ruiz", other]) == [0, 0]
  backward = referees_of([other, "José A. Ruiz"])
  expect backward[0] is not none and backward[0] == backward[1]
  expect referees_of(["Min-Jun Kim", "Kim Min Jun", "Minjun Kim"]) == [0, 0, 0]
}

test "people who share part of a name are different referees" {
  expect referees_of(["Min-Jun Kim", each("Min-Seo Kim", "Min-Jun Lee", "Mary Kim", "T. Kim")])
    == [0, 1]
}

test "an address links a nickname, but not two people of one office" {
  expect referees_of(["Robert Hale", "Bob Hale\nrh@north.edu", "Robert Hale\nRH@north.edu"])
    == [1, 1, 1]
  expect referees_of(["Jane Smith\noffice@north.edu", "Tom Lee\noffice@north.edu"]) == [0, 1]
}

test "an initial that fits two referees neither joins them nor makes a third" {
  expect referees_of(["John Smith", "J. Smith", "Jane Smith"]) == [0, none, 2]
  expect referees_of(["John Smith\njs@north.edu", "J. Smith\njs@north.edu", "Jane Smith"])
    == [0, 0, 2]
}

test "a shared surname is worth a look, and a shared first name isn't" {
  expect are_confusable(
    signature_of("Robert Hale"),
    signature_of(each("Bob Hale", "Robert Hale-Diaz")),
  )
  expect not are_confusable(signature_of("Robert Hale"), signature_of("Robert Diaz"))
}

fn spelled(signed: [Spelling]) -> List<Size?> {
  identify(signed.map(one => signature_of(one.line())))
}

test "any two layouts of one name are one referee, and of two names are two" {
  a = Spelling { referee: :jane, layout: each(Layout.all) }
  for layout in Layout.all {
    for referee in [Referee.jane, :tom, :other_jane] {
      b = Spelling { referee, layout }
      numbers = spelled([a, b])
      expect not numbers.has(none)
      expect (b.line(), numbers[0] == numbers[1]) == (b.line(), referee == :jane)
    }
  }
}

type Spellings = List<Spelling> where it.size <= 8

test "there are as many referees as a reader could be sure of" (signed: Spellings) {
  expect Set.of(spelled(signed).filter_map(number => number)).size == head_count(signed)
}

test "a surname may come first without a comma" {
  expect referees_of(["Hans Müller", "Müller H."]) == [0, 0]
  expect referees_of(["Zhang Wei", "W. Zhang"]) == [0, 0]
  expect referees_of(["Jane Smith", "J. Smith", "Smith J."]) == [0, 0, 0]
  expect referees_of(["Kim Min-jun", each("Minjun Kim", "M.-J. Kim")]) == [0, 0]
  expect referees_of(["Ramesh Kumar", "Ramesh K."]) == [0, 0]
  expect referees_of(["John Smith", "Smith J.", "Smith Jane"]) == [0, none, 2]
  expect referees_of(["Smith John Q.", "Smith J. Q.", "Smith Jane Q."]) == [0, none, 2]
}

test "a middle initial shows that the surname is last" {
  expect referees_of(["Thomas J. Miller", each("J. Thomas", "Jane Thomas")]) == [0, 1]
}

test "a further last word may be a second surname, so it's only worth a look" {
  expect referees_of(["Maria Garcia", "Maria Garcia Lopez"]) == [0, 1]
  expect are_confusable(signature_of("Maria Garcia"), signature_of("Maria Garcia Lopez"))
}

test "referees with one surname both count, with a doubt" {
  packet = packet_of([letter("Robert Hale"), letter("Bob Hale")])
  expect packet.matches.flat_map(one => packet.doubts(small_search(), one)) == [:may_repeat(0)]
}

test "referees with one address both count, with a doubt" {
  packet = packet_of(["Jane Smith", "Tom Lee"].map(name => letter("{name}\noffice@north.edu")))
  expect packet.matches.flat_map(one => packet.doubts(small_search(), one)) == [:may_repeat(0)]
}

test "two ways of writing one referee's name aren't two sure letters" {
  signers = each(
    ["Jane Smith", "Smith JA"],
    ["Maria Garcia", "Garcia Lopez, Maria"],
    ["Jane Smith FACP", "Jane Smith MPP"],
    ["Hans Müller", "Hans Mueller"],
  )
  expect sure_letters(signers.map(signer => letter(signer))) == 1
}

// S stands for the surname.
const loose_layouts: List<Text> = [
  "Robert S", "Bob S", "R. S", "RJ S", "R. James S", "S, Bob", "S R.", "S RJ", "S Robert",
  "Robert S FACP", "R. S MPP", "Hon. Robert S", "Robert S Lopez", "Bob S-Lopez",
]

test "one referee never has two sure letters, however loosely each is signed" {
  first = loose_layouts[each(0..loose_layouts.size)]
  (one, other) = each(("Hale", "HALE"), ("Müller", "Mueller"), ("SCHROEDER", "Schro\u{308}der"))
  for second in loose_layouts {
    signers = [first.replace("S", one), second.replace("S", other)]
    texts = [letter(signers[0]), "Again. " + letter(signers[1])]
    expect (signers, sure_letters(texts)) == (signers, 1)
  }
}

test "the report shows initials that could be either of two referees'" with scenarios {
  files: List<Stored> = [
    ("perez_ana/a.txt", note("Jane Smith", remark: "She maps faults.")),
    ("perez_ana/b.txt", note("John Smith", remark: "She teaches well.")),
    ("perez_ana/c.txt", note("J. Smith", remark: "She led our survey.")),
  ]
  Run { search: letters_search(3), files }.expect_report(1, """
    perez_ana: incomplete
      Missing: 1 of 3 reference letters
      Same referee: c.txt (J. Smith) could repeat more than one other referee
      Uncertain: b.txt as Reference letter from John Smith
        evidence: phrase "recommend", phrase "I recommend", signature "John Smith"
        doubt: the signer of a.txt shares a name or an address

    1 packet: 0 complete, 0 to look at, 1 incomplete
    """)
}
