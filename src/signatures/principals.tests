import server/scenarios
import ../checks {
  counted, counts_for_ana, letters_signed, many_letters, packet_deciding, packet_of, reading_of,
  sure_letters,
}
import ../kinds { Clue }
import ../runs { Run, Stored, letters_search, note }
import ../samples { letter }

test "a letter that's signed for a referee counts for them, as uncertain" with scenarios {
  files: List<Stored> = [
    ("kim_minjun/a.txt", note("Min-Jun Kim, on behalf of Jane Smith", "Min-Jun Kim")),
    ("kim_minjun/b.txt", note("Raj Rao", "Min-Jun Kim")),
    ("okafor_ben/a.txt", note("Mary Jones\non behalf of Prof. Jane Smith", "Ben Okafor")),
    ("okafor_ben/b.txt", note("Mary Jones (for Raj Rao)", "Ben Okafor")),
    ("perez_ana/a.txt", note("Jane Smith")),
    ("perez_ana/b.txt", note("Mary Jones, on behalf of Prof. Jane Smith")),
    ("wang_wei/a.txt", note("Mary Jones, on behalf of the faculty", "Wei Wang")),
    ("wang_wei/b.txt", note("Tom Lee, on behalf of Wei Wang", "Wei Wang")),
  ]
  Run { search: letters_search(2), files }.expect_report(1, """
    kim_minjun: incomplete
      Missing: 1 of 2 reference letters
      Not counted: a.txt as Reference letter: the applicant signed it

    okafor_ben: complete, but needs a look
      Uncertain: a.txt as Reference letter from Jane Smith
        evidence: phrase "recommend", phrase "I recommend", signature "Jane Smith"
        doubt: another name under a closing could be the signer's
      Uncertain: b.txt as Reference letter from Raj Rao
        evidence: phrase "recommend", phrase "I recommend", signature "Raj Rao"
        doubt: another name under a closing could be the signer's

    perez_ana: incomplete
      Missing: 1 of 2 reference letters
      Same referee: b.txt (Jane Smith) repeats a.txt (Jane Smith)

    wang_wei: complete, but needs a look
      Uncertain: b.txt as Reference letter from Tom Lee
        evidence: phrase "recommend", phrase "I recommend", signature "Tom Lee"
        doubt: another name under a closing could be the signer's

    4 packets: 0 complete, 2 to look at, 2 incomplete
    """)
}

// HAND signs for OWNER.
const proxy_forms: List<Text> = [
  "HAND, on behalf of OWNER",
  "HAND On Behalf Of OWNER.",
  "HAND (on behalf of OWNER)",
  "HAND, Assistant, for and on behalf of OWNER in her absence",
  "HAND (for OWNER)",
  "Digitally signed by HAND on behalf of OWNER",
  "HAND\non behalf of OWNER",
  "HAND\n(for OWNER)",
  "HAND\nElectronically Signed\nSigned on behalf of OWNER",
]

// These only stand under a closing.
const longer_proxy_forms: List<Text> = [
  "HAND, on behalf of\nOWNER",
  "HAND\n\nElectronically Signed\nON BEHALF OF:\nElectronically Signed\nOWNER",
  "HAND\nSigned on behalf of OWNER",
  "Signed for OWNER\nHAND",
  "On behalf of OWNER,\nHAND",
]

// Each name as it is written, and as it counts.
const parties: List<(Text, Text?)> = [
  ("Jane Smith", "Jane Smith"),
  ("Prof. Raj Q. Rao, PhD", "Raj Q. Rao"),
  ("Lee, Tom", "Tom Lee"),
  ("Ana Perez", none),
]

test "a letter is never the assistant's, unless it's signed for the applicant, and never sure" {
  (hand, hands_name) = parties[each(0..parties.size)]
  (owner, owners_name) = parties[each(0..parties.size)]
  texts = (proxy_forms + longer_proxy_forms).map(form => letter(form))
    + proxy_forms.map(form => "From: {form}\n\nI recommend Ana Perez.")
  for form in texts {
    text = form.replace("HAND", hand).replace("OWNER", owner)
    packet = packet_deciding([(text, "")])
    expected: List<Text> = if hands_name is some(name) { [owners_name else name] } else { [] }
    expect (text, counted(packet)) == (text, expected)
    expect packet.matches.all(one => packet.doubts(many_letters, one) == [:rival_signer])
  }
}

test "on behalf of anybody without a full name changes nothing" {
  owner = each("the faculty", "The Graduate Program", "North University", "Dr. Smith")
  form = each(
    "Mary Jones, on behalf of OWNER",
    "Mary Jones\nOn behalf of OWNER",
    "Mary Jones (for OWNER)",
  )
  packet = packet_deciding([(letter(form.replace("OWNER", owner)), "")])
  expect counted(packet) == ["Mary Jones"]
  expect packet.doubts(many_letters, packet.matches[0]).is_empty()
}

test "a letter needs no signer with a full name to be signed for its referee" {
  text = each(
    letter("For and on behalf of Jane Smith"),
    letter("Mary\n(for Jane Smith)"),
    letter("Assistant to the Dean, on behalf of Jane Smith"),
    "From: office@north.edu on behalf of Jane Smith\nI recommend Ana Perez.",
  )
  expect counted(packet_deciding([(text, "")])) == ["Jane Smith"]
  expect counted(packet_deciding([(text.replace("Jane Smith", "Ana Perez"), "Tom Lee")]))
    == ["Tom Lee"]
}

test "but the applicant can't sign for one, wherever her name is" {
  line = each(
    "Dr. Hale and Ana Perez on behalf of Jane Smith",
    "Signed on behalf of Jane Smith by Ana Perez",
    "(for Jane Smith) Ana Perez",
  )
  expect not letters_signed(line).any(text => counts_for_ana([text]))
}

test "a sentence under an early closing signs for nobody" {
  text =
    "Referee: Jane Smith\nI recommend Ana Perez.\nThank you.\nI also write on behalf of Tom Lee."
  expect counted(packet_deciding([(text, "")])) == ["Jane Smith"]
}

test "a letter that's signed on another applicant's behalf is still theirs" {
  text = letter("Tom Lee, on behalf of Ben Okafor", "Ben Okafor")
  expect packet_of([text]).files[0].owner == :misfiled([1])
}

test "an assistant's address doesn't make her own letter the one that she signed for another" {
  texts = ["Mary Smith, on behalf of Jane Smith", "Mary Smith"].map(
    line => letter("{line}\nms@north.edu")
  )
  expect counted(packet_deciding([(texts[0], ""), (texts[1], "")])) == ["Jane Smith", "Mary Smith"]
}

test "a referee may be signed for in a typed name, or further under the closing" {
  line = "Mary Jones, on behalf of Jane Smith"
  expect counted(packet_deciding([(letter(""), line)])) == ["Jane Smith"]
  expect sure_letters([letter("Jane Smith"), letter("Vice Provost\n{line}")]) == 1
}

test "on behalf of is evidence above the closing, or if there's no other" {
  signed = "Sincerely,\nMary Jones, on behalf of Jane Smith"
  (body, is_evidence) = each(
    ("I recommend Ana Perez.", false),
    ("I recommend her, on behalf of us all.", true),
    ("Ana Perez was my student.", true),
  )
  clues = reading_of("{body}\n{signed}", "a.txt").scores[0].clues
  expect clues.has(Clue { sign: :phrase, wording: "on behalf of" }) == is_evidence
}

test "the report shows on behalf of only from a letter's body, or as its one sign" with scenarios {
  files: List<Stored> = [
    (
      "perez_ana/a.txt",
      "I write on behalf of Ana Perez, whom I recommend.\n\nSincerely,\nIda Berg\n",
    ),
    ("perez_ana/b.txt", note("Mary Jones, on behalf of Jane Smith", remark: "She maps faults.")),
    (
      "perez_ana/c.txt",
      "Ana Perez was my student.\n\nSincerely,\nMary Jones, on behalf of Raj Rao\n",
    ),
  ]
  Run { search: letters_search(3), files, all: true }.expect_report(1, """
    perez_ana: complete, but needs a look
      Uncertain: b.txt as Reference letter from Jane Smith
        evidence: phrase "recommend", phrase "I recommend", signature "Jane Smith"
        doubt: another name under a closing could be the signer's
      Uncertain: c.txt as Reference letter from Raj Rao
        evidence: phrase "on behalf of", signature "Raj Rao"
        doubt: another name under a closing could be the signer's
      Filled: a.txt as Reference letter from Ida Berg
        evidence: phrase "recommend", phrase "on behalf of", phrase "I recommend", signature "Ida Berg"

    1 packet: 0 complete, 1 to look at, 0 incomplete
    """)
}
