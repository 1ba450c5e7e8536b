import server/scenarios
import ./applicants { Roster }
import ./checks {
  counted, counts_for_ana, doubts_of, letters_signed, many_letters, packet_deciding,
}
import ./decisions { Decision }
import ./readings { Objection }
import ./runs { Run, Stored, expect_gaps, letters_search, note, notes_signed, taking_from }
import ./samples { cover, letter, only_letters, small_search }
import ./spellings { full_names, ways_to_write }
import ./uploads { Upload }

test "a letter that the applicant signed second doesn't count" with scenarios {
  expect_gaps(1, notes_signed(["Jane Smith and Ana Perez"]), [
    "Missing: 1 of 1 reference letter",
    "Not counted: a.txt as Reference letter: the applicant signed it",
  ])
}

test "a signer whose name has more than the applicant's only may be the applicant" with scenarios {
  files: List<Stored> = [
    ("kim_minjun/a.txt", note("Min Jun Kim", "Min-Jun Kim")),
    ("li_wei/a.txt", note("Li Wei Zhang", "Wei Li")),
    ("perez_ana/a.txt", note("Ana M. Perez")),
    ("wang_wei/a.txt", note("Wei-Ming Wang", "Wei Wang")),
  ]
  Run { search: letters_search(1), files }.expect_report(1, """
    kim_minjun: incomplete
      Missing: 1 of 1 reference letter
      Not counted: a.txt as Reference letter: the applicant signed it

    li_wei: incomplete
      Missing: 1 of 1 reference letter
      Not counted: a.txt as Reference letter: a signer may be the applicant

    perez_ana: incomplete
      Missing: 1 of 1 reference letter
      Not counted: a.txt as Reference letter: the applicant signed it

    wang_wei: incomplete
      Missing: 1 of 1 reference letter
      Not counted: a.txt as Reference letter: a signer may be the applicant

    4 packets: 0 complete, 0 to look at, 4 incomplete
    """)
}

test "and counts once the letter is decided from that signer" with scenarios {
  files: List<Stored> = [
    ("kim_minjun/a.txt", note("Min Jun Kim", "Min-Jun Kim")),
    ("li_wei/a.txt", note("Li Wei Zhang", "Wei Li")),
    ("perez_ana/a.txt", note("Ana M. Perez")),
    ("wang_wei/a.txt", note("Wei-Ming Wang", "Wei Wang")),
    ("das_anil/a.txt", "I recommend Anil Das.\n\n"),
    ("okafor_ben/a.txt", note("Mary Jones, on behalf of Prof. Jane Smith", "Ben Okafor")),
  ]
  lines = [
    taking_from(files[4], "Maria das Neves"),
    taking_from(files[0], "Min Jun Kim"),
    taking_from(files[1], "Raj Rao"),
    taking_from(files[5], "Jane Smith"),
    taking_from(files[2], "Ana Maria Perez"),
    taking_from(files[3], "Wei-Ming Wang"),
  ]
  Run { search: letters_search(1), files, decided: lines, all: true }.expect_report(1, """
    das_anil: complete
      Filled: a.txt as Reference letter from Maria das Neves
        evidence: your decision

    kim_minjun: incomplete
      Missing: 1 of 1 reference letter
      Not counted: a.txt as Reference letter: the applicant signed it

    li_wei: incomplete
      Missing: 1 of 1 reference letter
      Not counted: a.txt as Reference letter: a signer may be the applicant

    okafor_ben: complete
      Filled: a.txt as Reference letter from Jane Smith
        evidence: your decision

    perez_ana: incomplete
      Missing: 1 of 1 reference letter
      Not counted: a.txt as Reference letter: the applicant signed it

    wang_wei: complete
      Filled: a.txt as Reference letter from Wei-Ming Wang
        evidence: your decision

    6 packets: 3 complete, 0 to look at, 3 incomplete
    """)
}

test "nobody is an outsider to an applicant whose name isn't known" {
  upload = Upload { names: ["a.txt"], text: cover("Kim Lee") }
  expect readings.examine(small_search(), Roster([Applicant("0042")]), 0, upload).signer == :unknown
}

test "the applicant's own letter isn't a sure reference when her surname isn't last" {
  expect doubts_of(letter(each("Perez A.", "Ana P."))) == [:signed_by_namesake]
}

test "nor is it, however she writes her name" {
  signed = spellings.Spelling {
    referee: :jane,
    layout: each(spellings.Layout.all),
    style: each(spellings.Style.all),
  }

  upload = Upload { names: ["a.txt"], text: letter(signed.line(), "Jane Smith") }
  reading = readings.examine(small_search(), Roster([Applicant("jane_smith")]), 0, upload)
  reason: Objection = if signed.layout is :in_full { :perhaps_self_signed } else { :self_signed }
  expect reading.objection(small_search(), :letter) == reason
    or reading.doubts(small_search(), reading.scores[0]) == [:signed_by_namesake]
}

const other_signers: List<Text> = [
  "Jane Smith",
  "Prof. Raj Rao, PhD",
  "Lee, Tom",
  "Ida Berg (Chair)",
  "Eva Fox <ef@north.edu>",
  "Kim Young, Professor of Geology",
  "Dr. Hale",
]

const anas_signatures: List<Text> = [
  "Ana Perez",
  "Dr. Ana M. Pérez, Ph.D.",
  "PEREZ, ANA",
  "Perez Ana",
  "Ana    Perez",
  "Perez,\tAna",
  "Ana (Annie) Perez",
  "Visiting Professor Ana Perez",
  "Ana Perez of South University",
  "/s/ Ana Perez <ap@south.edu>",
]

const joiners: List<Text> = [" and ", " & ", ", and ", ", ", "; ", " | ", " / ", "\t", "      "]

data Cosigner { name: u8, joiner: u8 }
type Cosigners = List<Cosigner> where it.size <= 3

// A signature's line with `middle` somewhere in it.
fn signed_among(before: [Cosigner], middle: Str, after: [Cosigner]) -> Text {
  var line = "{middle}"
  for one in before { line = one.signer() + one.joining() + line }
  for one in after { line += one.joining() + one.signer() }
  line
}

fn Cosigner.signer(self) -> Text { other_signers[Int(@name) % other_signers.size] }
fn Cosigner.joining(self) -> Text { joiners[Int(@joiner) % joiners.size] }

test "wherever the applicant stands among the signers, the letter doesn't count" (
  before: Cosigners,
  after: Cosigners,
) {
  for signed in anas_signatures {
    for text in letters_signed(signed_among(before, signed, after)) {
      expect (text, counts_for_ana([text])) == (text, false)
    }
  }
}

test "nor does it if brackets add her as a signer" {
  line = "Jane Smith ({each("and", "&", "with")} Ana Perez){each("", ", Geology")}"
  expect not letters_signed(line).any(text => counts_for_ana([text]))
}

test "nor does a copy of it that breaks that line" {
  texts = [letter("Jane Smith and Ana Perez"), letter("Jane Smith\nand Ana Perez")]
  expect not counts_for_ana(each(texts, texts.reversed()))
}

test "but a signature's line may speak of her, or have her names in other people's" {
  line = each(
    "Jane Smith, Adviser to Ana Perez",
    "Jane Smith, teacher and mentor of Ana Perez",
    "Jane Smith, who supervised Ana Perez",
    "Jane Smith, Ana Perez's Adviser",
    "Jane Smith (for Ana Perez)",
    "Jane Smith | Ana Perez Lab",
    "Jane Smith\tApplicant's name:\tPerez, Ana",
    "Jane Smith and A. Perez",
    "Ana Smith and Tom Perez",
    "Ana Smith, Tom Perez",
    "Smith, Ana; Perez, Tom",
    "Smith, Ana\tPerez, Tom",
  )
  expect letters_signed(line).all(text => counts_for_ana([text]))
}

test "and a sentence under a closing has no signers" {
  below = each("Please hire Ana Perez.", "Ana Perez was my student at North", "for Ana Perez")
  expect counts_for_ana(["Referee: Jane Smith\nI recommend her.\nThank you.\n{below}"])
}

test "a mark on the signature's line doesn't hide that the applicant signed it" {
  line = each(
    "Digitally signed by Ana Perez",
    "Jane Smith (signed) and Ana Perez",
    "Jane Smith Signed & Ana Perez",
    "Jane Smith and Ana Perez Electronically Signed",
    "Signature: Dr. Hale and Ana Perez\nMarine Biology",
  )
  expect not letters_signed(line).any(text => counts_for_ana([text]))
}

test "no decision makes the applicant her own referee" {
  for signed in anas_signatures {
    for typed in [signed, "Jane Smith and {signed}", "Jane Smith; {signed}"] {
      // These are refused, as they're no signature.
      if typed is "Visiting Professor Ana Perez" | "Ana Perez of South University" {
        expect signatures.read_raw_line(typed) is none
        continue
      }

      expect (typed, counted(packet_deciding([(letter("Jane Smith"), typed)]))) == (typed, [])
    }

    lines: List<Text> = [signed, "Jane Smith and {signed}", "Dr. Hale and {signed}"]
    for text in lines.flat_map(line => letters_signed(line)) {
      expect (text, counted(packet_deciding([(text, "Jane Smith")]))) == (text, [])
    }
  }
}

test "even if only an undecided copy shows that she signed" {
  letters: List<(Text, Text)> = [
    (letter("Jane Smith and Ana Perez"), ""),
    (letter("Jane Smith\nand Ana Perez"), "Jane Smith"),
  ]
  packet = packet_deciding(each(letters, letters.reversed()))
  expect packet.files[0].is_decided()
  expect packet.exclusion(many_letters, 0, :letter) == :objection(:self_signed)
}

// Why a letter doesn't count, if it's decided to be from `typed`, or else as it stands.
fn objection_in(folder: Str, text: Str, typed: Str) -> Objection? {
  decision = signatures.read_raw_line(typed)
    .map(referee => Decision { line_number: 1, verdict: :letter(referee) })
  upload = Upload { names: ["a.txt"], text, decision }
  wanted = only_letters(1)
  readings.examine(wanted, Roster([Applicant(folder)]), 0, upload).objection(wanted, :letter)
}

const signers_lines: List<Text> = [
  "GIVEN FAMILY",
  "Dr. GIVEN Q. FAMILY, PhD",
  "FAMILY, GIVEN",
  "GIVEN FAMILY, Dean",
  "Digitally signed by GIVEN FAMILY",
  "GIVEN FAMILY on behalf of Jane Smith",
  "Jane Smith and GIVEN FAMILY, Geology",
  "Jane Smith, with GIVEN FAMILY",
  "Smith, Jane, GIVEN FAMILY",
]

fn signed_as(line: Str, given: Str, family: Str) -> Text {
  letter(line.replace("GIVEN", given).replace("FAMILY", family), "her")
}

test "no decision makes a letter count that has just the applicant's name, in any spelling" {
  ways = ways_to_write(full_names[each(0..full_names.size)])
  for at, (given, family) in ways {
    (folders_given, folders_family) = ways[at * 7 % ways.size]
    folder = "{folders_family}_{folders_given}"
    for line in [signers_lines[0], signers_lines[at % signers_lines.size]] {
      text = signed_as(line, given, family)
      for typed in ["", "Jane Smith", "{given} {family}", "{given} Quinn {family}"] {
        expect (folder, text, objection_in(folder, text, typed)) == (folder, text, :self_signed)
      }
    }
  }
}

test "even if it's joined or parted so that no signature can be read" {
  text = letter(each("Ana-Perez", "AnaPerez", "Ana\nPerez", "ana perez", "[ink]\nAna.Perez"))
  expect objection_in("perez_ana", text, "Jane Smith") == :self_signed
}

test "a letter from a longer name counts just if it's decided from that name" {
  (folder, given, family) = each(
    ("wang_wei", "Wei-Ming", "Wang"),
    ("kim_min", "Min Jun", "Kim"),
    ("li_wei", "Li Wei", "Zhang"),
    ("james_thomas", "James Thomas", "Wilson"),
    ("perez_ana", "Ana", "Perez Das"),
  )
  for line in signers_lines {
    // Before a comma, two words are read as a full name.
    if line == "FAMILY, GIVEN" and family.has(' ') { continue }

    text = signed_as(line, given, family)
    for typed in ["{given} {family}", "Prof. {given.replace("-", " ")} {family}"] {
      expect (text, objection_in(folder, text, typed)) == (text, none)
    }

    for typed in ["", "Jane Smith", "Tom {family}"] {
      expect (text, objection_in(folder, text, typed)) == (text, :perhaps_self_signed)
    }
  }
}

test "a copy that has her name after a comma bars a decided letter" with scenarios {
  files: List<Stored> = [
    ("perez_ana/a.txt", note("Jane Smith\nAna Perez", remark: "We wrote two papers.")),
    ("perez_ana/b.txt", note("Jane Smith, Ana Perez", remark: "We wrote two papers.")),
  ]
  decided = [taking_from(files[0], "Jane Smith")]
  Run { search: letters_search(1), files, decided }.expect_report(1, """
    perez_ana: incomplete
      Missing: 1 of 1 reference letter
      Duplicate: b.txt has the same text as a.txt
      Not counted: a.txt as Reference letter: the applicant signed it

    1 packet: 0 complete, 0 to look at, 1 incomplete
    """)
}
