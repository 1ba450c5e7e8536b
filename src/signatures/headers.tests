import server/scenarios
import ../checks { counted, doubts_of, many_letters, packet_deciding, reading_of }
import ../runs { Run, Stored, letters_search, note }
import ../sample_signatures { signer }
import ../samples { cv, letter }

test "a forwarded letter counts for its referee, and not for the forwarder" with scenarios {
  files: List<Stored> = [
    (
      "okafor_ben/a.txt",
      "From: Mary Jones <mj@x.example.edu>\nSubject: Fwd\n\nFrom: Jane Smith <js@y.example.edu>\n\nI recommend Ben Okafor.\n\nJane Smith\n",
    ),
    (
      "okafor_ben/b.txt",
      "From: Mary Jones <mj@x.example.edu>\nSubject: Fwd\n\nThis came to me by mistake.\n\n\n\n\n\n\n\n\nForwarded message\nFrom: Raj Rao <rr@z.example.edu>\n\nI recommend Ben Okafor.\n\nRaj Rao\n",
    ),
    ("perez_ana/a.txt", note("Jane Smith")),
    (
      "perez_ana/b.txt",
      "From: Mary Jones <mj@x.example.edu>\nSubject: Fwd\n\nFrom: Jane Smith <js@y.example.edu>\n\nI recommend Ana Perez.\n\nJane Smith\n",
    ),
    (
      "wang_wei/a.txt",
      "From: Mary Jones <mj@x.example.edu>\nSubject: Fwd\n\nReferee: Jane Smith\n\nI recommend Wei Wang.\n\n",
    ),
    ("wang_wei/b.txt", "Referee: Raj Rao\nReferee: Tom Lee\n\nI recommend Wei Wang.\n\n"),
  ]
  Run { search: letters_search(2), files, all: true }.expect_report(1, """
    okafor_ben: complete, but needs a look
      Uncertain: a.txt as Reference letter from Jane Smith
        evidence: phrase "recommend", phrase "I recommend", signature "Jane Smith"
        doubt: its headers name more than one person
      Uncertain: b.txt as Reference letter from Raj Rao
        evidence: phrase "recommend", phrase "I recommend", signature "Raj Rao"
        doubt: its headers name more than one person

    perez_ana: incomplete
      Missing: 1 of 2 reference letters
      Same referee: b.txt (Jane Smith) repeats a.txt (Jane Smith)
      Filled: a.txt as Reference letter from Jane Smith
        evidence: phrase "recommend", phrase "I recommend", signature "Jane Smith"

    wang_wei: complete, but needs a look
      Uncertain: b.txt as Reference letter from Raj Rao
        evidence: phrase "recommend", phrase "I recommend", signature "Raj Rao"
        doubt: its headers name more than one person
      Filled: a.txt as Reference letter from Jane Smith
        evidence: phrase "recommend", phrase "I recommend", signature "Jane Smith"

    3 packets: 0 complete, 2 to look at, 1 incomplete
    """)
}

test "uses a header only if nobody signed" {
  header = "From: \"Smith, Jane\" <js@north.edu>\nHello.\n"
  expect signer(header) == "Jane Smith"
  expect signer("{header}Sincerely,\nTom Lee") == "Tom Lee"
}

type Label = from | referee | recommender
data DrawnHeader { label: Label, person: u8, is_inverted: Bool, is_far_down: Bool }
type DrawnHeaders = List<DrawnHeader> where 1 <= it.size <= 4

fn DrawnHeader.who(self) -> Text { ["Jane Smith", "John Smith", "Mary Jones"][Int(@person) % 3] }

fn DrawnHeader.lines(self) -> Text {
  (given, family) = @who().cut(' ')
  name = if @is_inverted { "\"{family else ""}, Dr. {given}\" <{given}@north.edu>" } else { @who() }
  "{"Passed on.\n".repeat(if @is_far_down { 12 } else { 0 })}{@label.name.upper_ascii()}: {name}\n"
}

test "headers give a letter to its referee or its first sender, surely only if they agree" (
  headers: DrawnHeaders,
) {
  senders = headers.filter(header => header.label is :from).reversed()
  named = headers.filter(header => header.label is not :from)
  taken = (if named.is_empty() { senders } else { named }).map(header => header.who())

  text = "{headers.map(header => header.lines()).join("")}I recommend Ana Perez."
  packet = packet_deciding([(text, "")])
  expect counted(packet) == [taken[0]]
  expect packet.doubts(many_letters, packet.matches[0]).size == min(Set.of(taken).size - 1, 1)
}

test "a header that was passed over for want of a full name may still be the author's" {
  lead = "From: Mary Jones <mj@north.edu>\n"
  body = "\nI recommend Ana Perez."
  other = each("From: js@south.edu", "From: Prof. Smith", "Referee: Prof. Smith")
  expect doubts_of("{lead}{other}{body}") == [:rival_header]
  same = each("From: MJ@north.edu", "From: Dr. Jones", "From: M. Jones", "From: 2019 to 2023")
  expect doubts_of("{lead}{same}{body}").is_empty()
}

test "the doubt about headers comes straight after that about a closing" {
  text = "From: Mary Jones\nFrom: Jane Smith\n{letter("Tom")}"
  expect doubts_of(text) == [:rival_signer, :rival_header]
  expect doubts_of("From: Mary Jones\nFrom: Jane Smith\n{letter("Tom Lee")}").is_empty()
}

test "a CV isn't signed by a referee whom it lists further down" {
  text = "{cv()}\nWhat to recommend{"\n".repeat(10)}Referee: Jane Smith\nReferee: Tom Lee"
  expect doubts_of(text).is_empty()
  expect reading_of(text, "a.txt").score_as(:letter) is none
}

test "a reply that quotes the applicant's From: line is hers, until it has a Referee: line"
    with scenarios {
  wanted = `{"documents": [{"name": "Curriculum vitae", "headings": ["Education"]}], "letters": {"count": 1}}`
  seasons = List.filled_by(10, at => "Field season {2015 + at}\n").join("")
  files: List<Stored> = [
    (
      "okafor_ben/a.txt",
      "Referee: Raj Rao\nFrom: Raj Rao\n\nI recommend Ben Okafor.\n\nFrom: Ben Okafor\nCould you write for me?\n",
    ),
    ("okafor_ben/cv.txt", "Ben Okafor\n\nEducation\n{seasons}Referee: Tom Lee\n"),
    (
      "perez_ana/a.txt",
      "From: Jane Smith\n\nI recommend Ana Perez.\n\nFrom: Ana Perez\nCould you write for me?\n",
    ),
    ("perez_ana/cv.txt", "Ana Perez\n\nEducation\n{seasons}Referee: Tom Lee\n"),
  ]
  Run { search: wanted, files }.expect_report(1, """
    okafor_ben: complete

    perez_ana: incomplete
      Missing: 1 of 1 reference letter
      Not counted: a.txt as Reference letter: the applicant signed it

    2 packets: 1 complete, 0 to look at, 1 incomplete
    """)
}
