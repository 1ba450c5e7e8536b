// Letters with another name under a closing, which could be the real signer's.
import server/scenarios
import ./checks { counted, many_letters, packet_deciding, packet_of, sure_letters }
import ./runs { Run, Stored, letters_search, note }
import ./samples { letter, small_search }
import ./signatures

test "a letter is uncertain if the applicant or another referee is further under its closing"
    with scenarios {
  files: List<Stored> = [
    ("kim_minjun/a.txt", note("Electronically Signed\nMin-Jun Kim", "Min-Jun Kim")),
    ("kim_minjun/b.txt", note("Raj Rao\nMin-Jun Kim", "Min-Jun Kim")),
    ("okafor_ben/a.txt", note("Jane Smith", "Ben Okafor")),
    ("okafor_ben/b.txt", note("Vice Provost and Dean\nJane Smith", "Ben Okafor")),
    ("perez_ana/a.txt", note("Jane Smith")),
    ("perez_ana/b.txt", note("Signature On File\nJane Smith")),
    ("wang_wei/a.txt", note("Jane Smith\nMarine Biology", "Wei Wang")),
    ("wang_wei/b.txt", note("Raj Rao\nMarine Biology", "Wei Wang")),
  ]
  Run { search: letters_search(2), files }.expect_report(1, """
    kim_minjun: incomplete
      Missing: 1 of 2 reference letters
      Not counted: a.txt as Reference letter: the applicant signed it
      Uncertain: b.txt as Reference letter from Raj Rao
        evidence: phrase "recommend", phrase "I recommend", signature "Raj Rao"
        doubt: another name under a closing could be the signer's

    okafor_ben: complete, but needs a look
      Uncertain: b.txt as Reference letter from Vice Provost
        evidence: phrase "recommend", phrase "I recommend", signature "Vice Provost"
        doubt: another name under a closing could be the signer's

    perez_ana: incomplete
      Missing: 1 of 2 reference letters
      Same referee: b.txt (Jane Smith) repeats a.txt (Jane Smith)

    wang_wei: complete

    4 packets: 1 complete, 1 to look at, 2 incomplete
    """)
}

test "an ordinary ending gives the signer no rival" {
  ending = each(
    "Sincerely,\nBen",
    "Sincerely,\nDr. Okafor",
    "Sincerely,\n[Signature Image]",
    "Sincerely,\n(Signed Electronically)",
    "Thank you.\n\nSincerely,",
    "Overall:\nBest\nBrilliant\nSincerely,",
    "Thank you for your time.\nPlease call me if I can help.\nSincerely,",
    "Thanks, Ben\n\nThe letter follows.\nSincerely,",
    "Best,\nB. Okafor\n\nThe letter follows.\nSincerely,",
  )
  expect signatures.find("{ending}\nBenjamin Okafor, Vice Provost\nMarine Biology")?.has_rival
    == false
}

test "a referee's second letter isn't a sure one from some other name in it" {
  ending = each(
    "Jane Smith\n\nOn 3 May, Chris Dean wrote:\n> Could you write?\n> Best regards,\n> Chris Dean",
    "Jane\nMarine Biology",
    "Chris Dean\n\nHer letter follows.\nSincerely,\nJane",
    "(Jane Smith)\nVice Provost",
  )
  expect sure_letters([letter("Jane Smith"), letter(ending)]) == 1
}

const janes_lines: List<Text> = ["Jane Smith", "Dr. J. Smith", "Jane", "Smith", "(Jane Smith)"]

const other_lines: List<Text> = [
  "Marine Biology",
  "Vice Provost",
  "New York",
  "North University",
  "[signature]",
  "js@north.edu",
  "Thanks,\nChris S. Dean",
  "> Best regards,\n> Chris Dean",
  letter("Tom Lee"),
]

type Lines = List<u8> where it.size <= 3

test "whatever stands around her signature, a letter is never surely somebody else's" (
  before: Lines,
  signed: u8,
  after: Lines,
) {
  (above, below) = (
    before.map(n => other_lines[Int(n) % other_lines.size]),
    after.map(n => other_lines[Int(n) % other_lines.size]),
  )
  text =
    "{above.join("\n")}\n{letter(janes_lines[Int(signed) % janes_lines.size])}\n{below.join("\n")}"
  reading = packet_of([text]).files[0]
  if reading.signature is some(signature)
      and reading.doubts(small_search(), reading.scores[0]).is_empty() {
    expect (text, signature.family_name()) == (text, "smith")
  }
}

const people_below: List<Text> = ["Jane Smith", "Tom Lee", "Raj Rao", "Ida Berg"]

// Whatever comes first under the closing, the last of these is signed in its header.
const first_lines: List<Text> = people_below + ["Vice Provost and Dean", "Professor of Geology"]

type Below = person(which: u8, style: u8) | applicant(u8) | department | far_gap | postscript
type LinesBelow = List<Below> where it.size <= 3
data Ending { first: u8, below: LinesBelow, is_decided: Bool }
type Endings = List<Ending> where it.size <= 4

fn Below.who(self) -> Text? {
  :person(which, _) = self else return none
  people_below[Int(which) % people_below.size]
}

fn Below.line(self, first_line: Str) -> Text {
  match self {
    :person(_, style) => {
      (given, family) = (@who() else "").cut(' ')
      surname = family else ""
      forms = [
        "{given} {surname}",
        "Prof. {given} Q. {surname}, PhD",
        "{surname}, {given}",
        "{given[..1]}. {surname}",
        "Digitally signed by {given} {surname}",
      ]
      forms[Int(style) % forms.size]
    }
    :applicant(style) => ["Ana Perez", "Dr. PÉREZ, Ana M.", "Eva Fox and Ana Perez"][Int(style) % 3]
    :department => "Marine Biology"
    :far_gap => "\n".repeat(30)
    :postscript => "P.S. Do call me.\nBest,\n{first_line}"
  }
}

fn Ending.first_line(self) -> Text { first_lines[Int(@first) % first_lines.size] }

fn Ending.text(self, number: Int) -> Text {
  lines = [@first_line()] + @below.map(below => below.line(@first_line()))
  "Referee: Omar Haddad\nNote {number}. {letter(lines.join("\n"))}"
}

test "an undecided letter is sure just if no other counted referee is under its closing, nor the applicant" (
  endings: Endings,
) {
  packet = packet_deciding(List.filled_by(endings.size, at => {
    (endings[at].text(at), if endings[at].is_decided { "Kim Young{"s".repeat(at)}" } else { "" })
  }))

  for one in packet.matches {
    ending = endings[one.file]
    others = counted(packet).filter(name => name != packet.referee_of(one)?.written)
    is_in_doubt = not ending.is_decided and ending.below.any(below => {
      below is :applicant(_) or (below.who() is some(name) and others.has(name))
    })

    expect packet.doubts(many_letters, one) == if is_in_doubt { [:rival_signer] } else { [] }
  }
}

test "the name under a closing may be the one that a counted referee's other letter has" {
  texts = ["Robert Hale\nrh@north.edu", "Bob Hale\nrh@north.edu", "Vice Provost\nBob Hale"]
  expect sure_letters(texts.map(text => letter(text))) == 1
}
