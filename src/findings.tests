import server/scenarios
import ./runs { Run, Stored, note }
import ./samples { ana_and_ben, cover, cv, letter, small_search }
import ./uploads { File }

// The files are named 0.txt, 1.txt and so on.
fn lines_about(topic: Topic, texts: [Text]) -> List<Text> {
  (search, roster) = (small_search(), ana_and_ben())
  files = List.filled_by(texts.size, at => File { name: "{at}.txt", text: texts[at] })
  packet = packets.of_files(search, roster, 0, files)
  of_packet(search, roster, packet)
    .filter(found => found.topic == topic)
    .flat_map(found => [found.summary] + found.details)
}

test "a gap names the file that could have filled it" {
  expect lines_about(:missing, ["Education\nDear Committee\nthe post", letter("Tom Lee")])
    == ["CV", "0.txt could fill this, but is needed for Cover letter", "1 of 2 reference letters"]
}

test "an uncertain match has the evidence for both sides" {
  expect lines_about(:uncertain, ["Education\nDear Committee", cover()]) == [
    "0.txt as CV",
    `evidence: heading "Education"`,
    `doubt: it also resembles Cover letter, by heading "Dear Committee"`,
  ]
}

test "a copy and a second version are both duplicates" {
  expect lines_about(:duplicate, [cv(), cv(), "Education\nAn older one."])
    == ["1.txt has the same text as 0.txt", "2.txt as CV: another file already fills that"]
}

test "says why a file isn't counted" {
  expect lines_about(:not_counted, ["", "A shopping list.", "Education", letter("")]) == [
    "0.txt is empty",
    "1.txt resembles no required document",
    "2.txt as CV: it has 1 word, and the minimum is 3",
    "3.txt as Reference letter: no signature with a full name was found",
  ]
  expect lines_about(:same_referee, [letter("Tom Lee"), letter("Dr. T. Lee", "Ana")])
    == ["1.txt (T. Lee) repeats 0.txt (Tom Lee)"]
  expect lines_about(:wrong_applicant, [letter("Tom Lee", "Ben Okafor")])
    == ["0.txt (Reference letter) seems to belong to ben_okafor"]
}

test "words each doubt that a file can raise alone" {
  (text, doubt) = each(
    ("About the post.", "there's little to go on"),
    (cover("Tom Lee"), "somebody other than the applicant signed it"),
    (letter("Eva Perez"), "the signer shares a name with the applicant"),
    (letter("Tom\nMarine Biology"), "another name under a closing could be the signer's"),
    (letter("Tom Lee", "Ana"), "it doesn't give this applicant's full name"),
    (letter("Tom Lee", "Ana Perez and Ben Okafor"), "it names another applicant: ben_okafor"),
  )
  expect lines_about(:uncertain, [text])[2..] == ["doubt: {doubt}"]
}

test "says why a spare reference isn't the missing cover letter" {
  spare = "Dear Committee,\nFor the post I recommend Ana Perez.\nSincerely,\nRaj Rao"
  expect lines_about(:not_counted, [letter("Jane Smith"), letter("Tom Lee"), spare])
    == ["2.txt as Cover letter: it's a reference, signed by somebody else"]
}

test "the copy that counts is named, and the garbled one is the duplicate" {
  texts = [letter("Tom Lee").replace("\n", " "), letter("Tom Lee")]
  expect lines_about(:filled, texts)[0] == "1.txt as Reference letter from Tom Lee"
  expect lines_about(:duplicate, texts) == ["0.txt has the same text as 1.txt"]
}

// A letter, which may have a cover letter's title too.
data Sent { referee: u8, is_titled: Bool }
type SentLetters = List<Sent> where it.size <= 5

test "a file is offered for a missing letter just if giving it that use would add one" (
  sent: SentLetters,
) {
  search = search.parse(`{"documents": [{"name": "Cover letter"}], "letters": {"count": 4}}`)
  referees = sent.map(one => ["Jane Smith", "Tom Lee", "Raj Rao"][Int(one.referee) % 3])
  files = List.filled_by(sent.size, at => File {
    name: "{at}.txt",
    text: "{if sent[at].is_titled { "Cover letter" } else { "" }}\nNote {at}. {letter(referees[at])}",
  })

  packet = packets.of_files(search, ana_and_ben(), 0, files)
  counted = packet.matches.filter(one => one.is_letter()).map(one => referees[one.file])
  expected = packet.matches
    .filter(one => not counted.has(referees[one.file]))
    .map(one => "{one.file}.txt could fill this, but is needed for Cover letter")
  gaps = of_packet(search, ana_and_ben(), packet).filter(found => found.topic is :missing)
  expect gaps.flat_map(gap => gap.details) == expected
}

test "a letter isn't said to be able to fill a gap if its referee already counts" with scenarios {
  files: List<Stored> = [
    ("okafor_ben/a.txt", note("Jane Smith", "Ben Okafor")),
    ("okafor_ben/b.txt", "Cover letter\n\nI recommend Ben Okafor.\n\nSincerely,\nRaj Rao\n"),
    ("perez_ana/a.txt", note("Jane Smith")),
    ("perez_ana/b.txt", "Cover letter\n\nI recommend Ana Perez.\n\nSincerely,\nJane Smith\n"),
  ]
  search = `{"documents": [{"name": "Cover letter"}], "letters": {"count": 2}}`
  Run { search, files }.expect_report(1, """
    okafor_ben: incomplete
      Missing: 1 of 2 reference letters
        b.txt could fill this, but is needed for Cover letter
      Uncertain: b.txt as Cover letter
        evidence: title "Cover letter"
        doubt: it also resembles Reference letter, by phrase "recommend", phrase "I recommend", signature "Raj Rao"
        doubt: somebody other than the applicant signed it

    perez_ana: incomplete
      Missing: 1 of 2 reference letters
      Uncertain: b.txt as Cover letter
        evidence: title "Cover letter"
        doubt: it also resembles Reference letter, by phrase "recommend", phrase "I recommend", signature "Jane Smith"
        doubt: somebody other than the applicant signed it

    2 packets: 0 complete, 0 to look at, 2 incomplete
    """)
}
