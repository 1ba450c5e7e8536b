import ./checks {
  counted, counts_for_ana, gaps_of, letters_signed, many_letters, packet_deciding, packet_of,
  sure_letters,
}
import ./samples { ana_and_ben, cover, cv, letter, small_search }
import ./spellings

const either = "Education\nDear Committee"

test "a full packet and an empty one" {
  expect gaps_of(packet_of([letter("Tom Lee"), cover(), cv(), letter("Jane Smith")])) == [0, 0, 0]
  expect gaps_of(packet_of([])) == [1, 1, 2]
}

test "a file that fits two requirements fills one, however often it's uploaded" {
  expect packet_of([either, either.upper_ascii()]).matches.size == 1
  expect gaps_of(packet_of([either, each(cv(), cover())])) == [0, 0, 2]
}

test "says why a letter doesn't count" {
  repeated = packet_of([letter("Jane Smith"), letter("J. Smith", "Ana")])
  expect gaps_of(repeated) == [1, 1, 1]
  expect repeated.exclusion(small_search(), 1, :letter) == :repeats(0)

  unclear = packet_of([letter("Jane Smith"), letter("John Smith"), letter("J. Smith")])
  expect unclear.exclusion(small_search(), 2, :letter) == :unclear_referee
}

test "a doubtful letter is the one that's spare" {
  packet = packet_of([letter("Tom Lee", "Ana"), letter("Jane Smith"), letter("Raj Rao")])
  expect packet.exclusion(small_search(), 0, :letter) == :not_needed
}

test "referees with one surname both count, with a doubt" {
  packet = packet_of([letter("Robert Hale"), letter("Bob Hale")])
  expect packet.matches.flat_map(one => packet.doubts(small_search(), one)) == [:may_repeat(0)]
}

// What each file really is, which the checker has to work out from its text.
table Sample  | is_cv: Bool | is_cover: Bool | referee: Str {
  own_cv      | true        | false          | ""
  own_cover   | false       | true           | ""
  both        | true        | true           | ""
  long_cv     | false       | false          | ""
  bens_cv     | false       | false          | ""
  bens_letter | false       | false          | ""
  unsigned    | false       | false          | ""
  smith       | false       | false          | "Smith"
  smith_again | false       | false          | "Smith"
  lee         | false       | false          | "Lee"
  rao         | false       | false          | "Rao"
}

fn Sample.contents(self) -> Text {
  match self {
    :own_cv => cv()
    :own_cover => cover()
    :both => either
    :long_cv => cv() + "\nand a great many more words."
    :bens_cv => cv("Ben Okafor")
    :bens_letter => letter("Ida Berg", "Ben Okafor")
    :unsigned => letter("")
    :smith => letter("Jane Smith")
    :smith_again => letter("Prof. J. SMITH")
    :lee => letter("Tom Lee")
    :rao => letter("Raj Rao")
  }
}

test "finds the gaps that a person who knew each file would" (samples: List<Sample>) {
  has_both = samples.any(a => samples.any(b => a != b and a.is_cv and b.is_cover))
  filled = if has_both { 2 } else if samples.any(a => a.is_cv or a.is_cover) { 1 } else { 0 }
  authors = Set.of(samples.map(sample => sample.referee).filter(name => name != "")).size

  gaps = gaps_of(packet_of(samples.map(sample => sample.contents())))
  expect (gaps[0] + gaps[1], gaps[2]) == (2 - filled, max(2 - authors, 0))
}

test "a garbled copy doesn't hide a good one, whichever comes first" {
  good = each(cv(), cover(), letter("Tom Lee"))
  garbled = each(good.replace("\n", " "), good.replace(" ", ""), good.lower_ascii())
  texts = each([good, garbled], [garbled, good])
  expect gaps_of(packet_of(texts)) == gaps_of(packet_of([good]))
}

test "nor does a copy that fits optional documents hide one that fits a requirement" {
  wanted = search.parse("""
    \{"documents": [\{"name": "Plans"}, \{"name": "Outreach", "optional": true},
      \{"name": "Service", "optional": true}], "letters": \{"count": 0}}
    """)

  // A last dot makes a line a sentence, and so no title.
  (good, garbled, role) = each(
    ("Plans\nOutreach.\nService.", "Plans.\nOutreach\nService", Role.document(0)),
    ("Plans.\nOutreach\nService.", "Plans.\nOutreach.\nService.", Role.document(1)),
  )
  files = each([good, garbled], [garbled, good]).map(text => File { name: "a.txt", text })
  expect of_files(wanted, ana_and_ben(), 0, files).matches.map(one => one.role) == [role]
}

test "nor does it pass off another applicant's file" {
  texts = [cv("Ben Okafor"), cv("ben okafor")]
  expect packet_of(each(texts, texts.reversed())).matches.is_empty()
}

test "referees with one address both count, with a doubt" {
  packet = packet_of(["Jane Smith", "Tom Lee"].map(name => letter("{name}\noffice@north.edu")))
  expect packet.matches.flat_map(one => packet.doubts(small_search(), one)) == [:may_repeat(0)]
}

test "two ways of writing one referee's name aren't two sure letters" {
  signers = each(
    ["Jane Smith", "Smith JA"],
    ["Maria Garcia", "Garcia Lopez, Maria"],
    ["Jane Smith FACP", "Jane Smith MPP"],
    ["Hans Müller", "Hans Mueller"],
  )
  expect sure_letters(signers.map(signer => letter(signer))) == 1
}

// S stands for the surname.
const loose_layouts: List<Text> = [
  "Robert S", "Bob S", "R. S", "RJ S", "R. James S", "S, Bob", "S R.", "S RJ", "S Robert",
  "Robert S FACP", "R. S MPP", "Hon. Robert S", "Robert S Lopez", "Bob S-Lopez",
]

test "one referee never has two sure letters, however loosely each is signed" {
  first = loose_layouts[each(0..loose_layouts.size)]
  (one, other) = each(("Hale", "HALE"), ("Müller", "Mueller"), ("SCHROEDER", "Schro\u{308}der"))
  for second in loose_layouts {
    signers = [first.replace("S", one), second.replace("S", other)]
    texts = [letter(signers[0]), "Again. " + letter(signers[1])]
    expect (signers, sure_letters(texts)) == (signers, 1)
  }
}

const other_signers: List<Text> = [
  "Jane Smith",
  "Prof. Raj Rao, PhD",
  "Lee, Tom",
  "Ida Berg (Chair)",
  "Eva Fox <ef@north.edu>",
  "Kim Young, Professor of Geology",
  "Dr. Hale",
]

const anas_signatures: List<Text> = [
  "Ana Perez",
  "Dr. Ana M. Pérez, Ph.D.",
  "PEREZ, ANA",
  "Perez Ana",
  "Ana    Perez",
  "Perez,\tAna",
  "Ana (Annie) Perez",
  "Visiting Professor Ana Perez",
  "Ana Perez of South University",
  "/s/ Ana Perez <ap@south.edu>",
]

const joiners: List<Text> = [" and ", " & ", ", and ", ", ", "; ", " | ", " / ", "\t", "      "]

data Cosigner { name: u8, joiner: u8 }
type Cosigners = List<Cosigner> where it.size <= 3

// A signature's line with `middle` somewhere in it.
fn signed_among(before: [Cosigner], middle: Str, after: [Cosigner]) -> Text {
  var line = "{middle}"
  for one in before { line = one.signer() + one.joining() + line }
  for one in after { line += one.joining() + one.signer() }
  line
}

fn Cosigner.signer(self) -> Text { other_signers[Int(@name) % other_signers.size] }
fn Cosigner.joining(self) -> Text { joiners[Int(@joiner) % joiners.size] }

test "wherever the applicant stands among the signers, the letter doesn't count" (
  before: Cosigners,
  after: Cosigners,
) {
  for signed in anas_signatures {
    for text in letters_signed(signed_among(before, signed, after)) {
      expect (text, counts_for_ana([text])) == (text, false)
    }
  }
}

test "nor does it if brackets add her as a signer" {
  line = "Jane Smith ({each("and", "&", "with")} Ana Perez){each("", ", Geology")}"
  expect not letters_signed(line).any(text => counts_for_ana([text]))
}

test "nor does a copy of it that breaks that line" {
  texts = [letter("Jane Smith and Ana Perez"), letter("Jane Smith\nand Ana Perez")]
  expect not counts_for_ana(each(texts, texts.reversed()))
}

test "but a signature's line may speak of her, or have her names in other people's" {
  line = each(
    "Jane Smith, Adviser to Ana Perez",
    "Jane Smith, teacher and mentor of Ana Perez",
    "Jane Smith, who supervised Ana Perez",
    "Jane Smith, Ana Perez's Adviser",
    "Jane Smith (for Ana Perez)",
    "Jane Smith | Ana Perez Lab",
    "Jane Smith\tApplicant's name:\tPerez, Ana",
    "Jane Smith and A. Perez",
    "Ana Smith and Tom Perez",
    "Ana Smith, Tom Perez",
    "Smith, Ana; Perez, Tom",
    "Smith, Ana\tPerez, Tom",
  )
  expect letters_signed(line).all(text => counts_for_ana([text]))
}

test "and a sentence under a closing has no signers" {
  below = each("Please hire Ana Perez.", "Ana Perez was my student at North", "for Ana Perez")
  expect counts_for_ana(["Referee: Jane Smith\nI recommend her.\nThank you.\n{below}"])
}

data Offered { referee: u8, is_doubtful: Bool }
type OfferedLetters = List<Offered> where it.size <= 6

test "as many sure letters count as can, in whatever order they come" (offered: OfferedLetters) {
  referees = ["Jane Smith", "Tom Lee", "Raj Rao", "Ida Berg"]
  texts = List.filled_by(offered.size, at => {
    subject = if offered[at].is_doubtful { "Ana" } else { "Ana Perez" }
    "Note {at}. " + letter(referees[Int(offered[at].referee) % referees.size], subject)
  })

  sure = offered.filter(one => not one.is_doubtful).map(one => Int(one.referee) % referees.size)
  expect sure_letters(texts) == min(Set.of(sure).size, small_search().letters.count)
}

test "no decision makes the applicant her own referee" {
  for signed in anas_signatures {
    for typed in [signed, "Jane Smith and {signed}", "Jane Smith; {signed}"] {
      // These are refused, as they're no signature.
      if typed is "Visiting Professor Ana Perez" | "Ana Perez of South University" {
        expect signatures.read_typed(typed) is none
        continue
      }

      expect (typed, counted(packet_deciding([(letter("Jane Smith"), typed)]))) == (typed, [])
    }

    lines: List<Text> = [signed, "Jane Smith and {signed}", "Dr. Hale and {signed}"]
    for text in lines.flat_map(line => letters_signed(line)) {
      expect (text, counted(packet_deciding([(text, "Jane Smith")]))) == (text, [])
    }
  }
}

test "even if only an undecided copy shows that she signed" {
  letters: List<(Text, Text)> = [
    (letter("Jane Smith and Ana Perez"), ""),
    (letter("Jane Smith\nand Ana Perez"), "Jane Smith"),
  ]
  packet = packet_deciding(each(letters, letters.reversed()))
  expect packet.files[0].is_decided()
  expect packet.exclusion(many_letters, 0, :letter) == :objection(:self_signed)
}

test "a decided letter keeps its addresses, even if no name could be read" {
  (text, typed) = each(
    (letter("Bob Hale\nrh@north.edu"), "Robert Hale"),
    (letter("Prof. Hale\nrh@north.edu"), "Robert Hale"),
    (letter("Marine Biology\nrh@north.edu"), "Robert Hale"),
    (letter("Bob Hale and Raj Rao\nrh@north.edu"), "Robert Hale"),
    ("From: rh@north.edu\n{letter("Bob")}", "Robert Hale"),
    (letter(""), "Robert Hale <RH@north.edu>"),
  )
  again = "Again. " + letter("Bob Hale\nrh@north.edu")
  expect counted(packet_deciding([(again, ""), (text, typed)])) == ["Robert Hale"]
  expect counted(packet_deciding([(again, "Bob Hale"), (text, typed)]))
    == ["Bob Hale", "Robert Hale"]
}

test "a name that's typed in any layout repeats the same referee's other letter" {
  typed = spellings.Spelling {
    referee: :jane,
    layout: each(spellings.Layout.all),
    style: each(spellings.Style.all),
  }

  for other in ["", "Jane Smith"] {
    packet = packet_deciding([(letter("Jane Smith"), other), (letter("Tom Lee"), typed.line())])
    expect counted(packet) == [typed.name()]
  }
}

test "a third letter's address doesn't make two decided referees one" {
  from_office = ["David Lee", "David Cohen", each("David Lee", "David Fox")].map(
    name => letter("{name}\noffice@north.edu")
  )
  packet = packet_deciding([
    (from_office[0], "David Lee"),
    (from_office[1], "David Cohen"),
    ("Again. " + from_office[2], ""),
    (letter("Raj Rao"), ""),
  ])
  expect counted(packet) == ["David Lee", "David Cohen", "Raj Rao"]
  expect packet.exclusion(many_letters, 2, :letter) == :unclear_referee
}

test "but where their names are one referee's, it's only a repeat" {
  texts = List.filled_by(3, at => "Note {at}. " + letter("Dave Lee\noffice@north.edu"))
  packet = packet_deciding([(texts[0], "D. Lee"), (texts[1], "David Lee"), (texts[2], "")])
  expect counted(packet) == ["David Lee"]
  expect packet.exclusion(many_letters, 2, :letter) == :repeats(1)
}

test "a mark on the signature's line doesn't hide that the applicant signed it" {
  line = each(
    "Digitally signed by Ana Perez",
    "Jane Smith (signed) and Ana Perez",
    "Jane Smith Signed & Ana Perez",
    "Jane Smith and Ana Perez Electronically Signed",
    "Signature: Dr. Hale and Ana Perez\nMarine Biology",
  )
  expect not letters_signed(line).any(text => counts_for_ana([text]))
}

type Label = from | referee | recommender
data Header { label: Label, person: u8, is_inverted: Bool, is_far_down: Bool }
type Headers = List<Header> where 1 <= it.size <= 4

fn Header.who(self) -> Text { ["Jane Smith", "John Smith", "Mary Jones"][Int(@person) % 3] }

fn Header.lines(self) -> Text {
  (given, family) = @who().cut(' ')
  name = if @is_inverted { "\"{family else ""}, Dr. {given}\" <{given}@north.edu>" } else { @who() }
  "{"Passed on.\n".repeat(if @is_far_down { 12 } else { 0 })}{@label.name.upper_ascii()}: {name}\n"
}

test "headers give a letter to its referee or its first sender, surely only if they agree" (
  headers: Headers,
) {
  senders = headers.filter(header => header.label is :from).reversed()
  named = headers.filter(header => header.label is not :from)
  taken = (if named.is_empty() { senders } else { named }).map(header => header.who())

  text = "{headers.map(header => header.lines()).join("")}I recommend Ana Perez."
  packet = packet_deciding([(text, "")])
  expect counted(packet) == [taken[0]]
  expect packet.doubts(many_letters, packet.matches[0]).size == min(Set.of(taken).size - 1, 1)
}

// HAND signs for OWNER.
const proxy_forms: List<Text> = [
  "HAND, on behalf of OWNER",
  "HAND On Behalf Of OWNER.",
  "HAND (on behalf of OWNER)",
  "HAND, Assistant, for and on behalf of OWNER in her absence",
  "HAND (for OWNER)",
  "Digitally signed by HAND on behalf of OWNER",
  "HAND\non behalf of OWNER",
  "HAND\n(for OWNER)",
  "HAND\nElectronically Signed\nSigned on behalf of OWNER",
]

// These only stand under a closing.
const longer_proxy_forms: List<Text> = [
  "HAND, on behalf of\nOWNER",
  "HAND\n\nElectronically Signed\nON BEHALF OF:\nElectronically Signed\nOWNER",
  "HAND\nSigned on behalf of OWNER",
  "Signed for OWNER\nHAND",
  "On behalf of OWNER,\nHAND",
]

// Each name as it is written, and as it counts.
const parties: List<(Text, Text?)> = [
  ("Jane Smith", "Jane Smith"),
  ("Prof. Raj Q. Rao, PhD", "Raj Q. Rao"),
  ("Lee, Tom", "Tom Lee"),
  ("Ana Perez", none),
]

test "a letter is never the assistant's, unless it's signed for the applicant, and never sure" {
  (hand, hands_name) = parties[each(0..parties.size)]
  (owner, owners_name) = parties[each(0..parties.size)]
  texts = (proxy_forms + longer_proxy_forms).map(form => letter(form))
    + proxy_forms.map(form => "From: {form}\n\nI recommend Ana Perez.")
  for form in texts {
    text = form.replace("HAND", hand).replace("OWNER", owner)
    packet = packet_deciding([(text, "")])
    expected: List<Text> = if hands_name is some(name) { [owners_name else name] } else { [] }
    expect (text, counted(packet)) == (text, expected)
    expect packet.matches.all(one => packet.doubts(many_letters, one) == [:rival_signer])
  }
}

test "on behalf of anybody without a full name changes nothing" {
  owner = each("the faculty", "The Graduate Program", "North University", "Dr. Smith")
  form = each(
    "Mary Jones, on behalf of OWNER",
    "Mary Jones\nOn behalf of OWNER",
    "Mary Jones (for OWNER)",
  )
  packet = packet_deciding([(letter(form.replace("OWNER", owner)), "")])
  expect counted(packet) == ["Mary Jones"]
  expect packet.doubts(many_letters, packet.matches[0]).is_empty()
}

test "a letter needs no signer with a full name to be signed for its referee" {
  text = each(
    letter("For and on behalf of Jane Smith"),
    letter("Mary\n(for Jane Smith)"),
    letter("Assistant to the Dean, on behalf of Jane Smith"),
    "From: office@north.edu on behalf of Jane Smith\nI recommend Ana Perez.",
  )
  expect counted(packet_deciding([(text, "")])) == ["Jane Smith"]
  expect counted(packet_deciding([(text.replace("Jane Smith", "Ana Perez"), "Tom Lee")]))
    == ["Tom Lee"]
}

test "but the applicant can't sign for one, wherever her name is" {
  line = each(
    "Dr. Hale and Ana Perez on behalf of Jane Smith",
    "Signed on behalf of Jane Smith by Ana Perez",
    "(for Jane Smith) Ana Perez",
  )
  expect not letters_signed(line).any(text => counts_for_ana([text]))
}

test "a sentence under an early closing signs for nobody" {
  text =
    "Referee: Jane Smith\nI recommend Ana Perez.\nThank you.\nI also write on behalf of Tom Lee."
  expect counted(packet_deciding([(text, "")])) == ["Jane Smith"]
}

test "a letter that's signed on another applicant's behalf is still theirs" {
  text = letter("Tom Lee, on behalf of Ben Okafor", "Ben Okafor")
  expect packet_of([text]).files[0].owner == :misfiled([1])
}

test "an assistant's address doesn't make her own letter the one that she signed for another" {
  texts = ["Mary Smith, on behalf of Jane Smith", "Mary Smith"].map(
    line => letter("{line}\nms@north.edu")
  )
  expect counted(packet_deciding([(texts[0], ""), (texts[1], "")])) == ["Jane Smith", "Mary Smith"]
}

test "a referee may be signed for in a typed name, or further under the closing" {
  line = "Mary Jones, on behalf of Jane Smith"
  expect counted(packet_deciding([(letter(""), line)])) == ["Jane Smith"]
  expect sure_letters([letter("Jane Smith"), letter("Vice Provost\n{line}")]) == 1
}
