import server/scenarios
import ./checks { gaps_of, packet_of, sure_letters }
import ./runs { Run, Stored, greeting, letters_search, note }
import ./samples { cover, cv, letter, small_search }

const either = "Education\nDear Committee"

test "a full packet and an empty one" {
  expect gaps_of(packet_of([letter("Tom Lee"), cover(), cv(), letter("Jane Smith")])) == [0, 0, 0]
  expect gaps_of(packet_of([])) == [1, 1, 2]
}

test "a file that fits two requirements fills one, however often it's uploaded" {
  expect packet_of([either, either.upper_ascii()]).matches.size == 1
  expect gaps_of(packet_of([either, each(cv(), cover())])) == [0, 0, 2]
}

test "says why a letter doesn't count" {
  repeated = packet_of([letter("Jane Smith"), letter("J. Smith", "Ana")])
  expect gaps_of(repeated) == [1, 1, 1]
  expect repeated.exclusion(small_search(), 1, :letter) == :repeats(0)

  unclear = packet_of([letter("Jane Smith"), letter("John Smith"), letter("J. Smith")])
  expect unclear.exclusion(small_search(), 2, :letter) == :unclear_referee
}

test "a doubtful letter is the one that's spare" {
  packet = packet_of([letter("Tom Lee", "Ana"), letter("Jane Smith"), letter("Raj Rao")])
  expect packet.exclusion(small_search(), 0, :letter) == :not_needed
}

// What each file really is, which the checker has to work out from its text.
table Sample  | is_cv: Bool | is_cover: Bool | referee: Str {
  own_cv      | true        | false          | ""
  own_cover   | false       | true           | ""
  both        | true        | true           | ""
  long_cv     | false       | false          | ""
  bens_cv     | false       | false          | ""
  bens_letter | false       | false          | ""
  unsigned    | false       | false          | ""
  smith       | false       | false          | "Smith"
  smith_again | false       | false          | "Smith"
  lee         | false       | false          | "Lee"
  rao         | false       | false          | "Rao"
}

fn Sample.contents(self) -> Text {
  match self {
    :own_cv => cv()
    :own_cover => cover()
    :both => either
    :long_cv => cv() + "\nand a great many more words."
    :bens_cv => cv("Ben Okafor")
    :bens_letter => letter("Ida Berg", "Ben Okafor")
    :unsigned => letter("")
    :smith => letter("Jane Smith")
    :smith_again => letter("Prof. J. SMITH")
    :lee => letter("Tom Lee")
    :rao => letter("Raj Rao")
  }
}

test "finds the gaps that a person who knew each file would" (samples: List<Sample>) {
  has_both = samples.any(a => samples.any(b => a != b and a.is_cv and b.is_cover))
  filled = if has_both { 2 } else if samples.any(a => a.is_cv or a.is_cover) { 1 } else { 0 }
  authors = Set.of(samples.map(sample => sample.referee).filter(name => name != "")).size

  gaps = gaps_of(packet_of(samples.map(sample => sample.contents())))
  expect (gaps[0] + gaps[1], gaps[2]) == (2 - filled, max(2 - authors, 0))
}

data Offered { referee: u8, is_doubtful: Bool }
type OfferedLetters = List<Offered> where it.size <= 6

test "as many sure letters count as can, in whatever order they come" (offered: OfferedLetters) {
  referees = ["Jane Smith", "Tom Lee", "Raj Rao", "Ida Berg"]
  texts = List.filled_by(offered.size, at => {
    subject = if offered[at].is_doubtful { "Ana" } else { "Ana Perez" }
    "Note {at}. " + letter(referees[Int(offered[at].referee) % referees.size], subject)
  })

  sure = offered.filter(one => not one.is_doubtful).map(one => Int(one.referee) % referees.size)
  expect sure_letters(texts) == min(Set.of(sure).size, small_search().letters.count)
}

test "a doubtful letter on either side doesn't displace a sure one" with scenarios {
  files: List<Stored> = [
    ("perez_ana/a.txt", greeting + note("Bob\nRobert Hale")),
    ("perez_ana/b.txt", greeting + note("Jane Smith")),
    ("perez_ana/c.txt", greeting + note("Bill\nWilliam Ford")),
  ]
  Run { search: letters_search(1), files, all: true }.expect_report(0, """
    perez_ana: complete
      Spare: a.txt (Robert Hale) is a letter beyond those needed
      Spare: c.txt (William Ford) is a letter beyond those needed
      Filled: b.txt as Reference letter from Jane Smith
        evidence: phrase "recommend", phrase "I recommend", signature "Jane Smith"

    1 packet: 1 complete, 0 to look at, 0 incomplete
    """)
}
