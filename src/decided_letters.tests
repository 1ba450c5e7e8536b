// Letters that were decided with --from. Those that the applicant signed are in self_signing.tests.
import server/scenarios
import ./checks { counted, many_letters, packet_deciding }
import ./runs { Run, Stored, cv_headed, greeting, letters_search, note, taking_from }
import ./samples { letter }
import ./spellings

test "a decided letter counts for its referee, unless the applicant signed it" with scenarios {
  files: List<Stored> = [
    ("perez_ana/l1.txt", greeting + note("Robert Hale", "Ana Perez", "She maps faults.")),
    ("perez_ana/l2.txt", greeting + note("Bob Hale", "Ana Perez", "She teaches well.")),
    ("perez_ana/l3.txt", "Dear Colleagues,\n\nI recommend Ana. She led our survey.\n"),
    (
      "perez_ana/l4.txt",
      greeting + note("Jane Smith and Ana Perez", "Ana Perez", "We wrote two papers."),
    ),
  ]
  lines = [
    taking_from(files[1], "Robert Hale"),
    taking_from(files[2], "Prof. Raj Rao"),
    taking_from(files[3], "Jane Smith"),
  ]
  Run { search: letters_search(3), files, decided: lines, all: true }.expect_report(1, """
    perez_ana: incomplete
      Missing: 1 of 3 reference letters
      Same referee: l1.txt (Robert Hale) repeats l2.txt (Robert Hale)
      Not counted: l4.txt as Reference letter: the applicant signed it
      Filled: l2.txt as Reference letter from Robert Hale
        evidence: your decision
      Filled: l3.txt as Reference letter from Raj Rao
        evidence: your decision

    1 packet: 0 complete, 0 to look at, 1 incomplete
    """)
}

test "two decided letters are compared by name alone, and raise no doubt" with scenarios {
  office = "office@geo.example.edu"
  files: List<Stored> = [
    ("kim_minjun/l1.txt", greeting + note("David Lee\n{office}", "Minjun Kim", "He maps faults.")),
    (
      "kim_minjun/l2.txt",
      greeting + note("David Cohen\n{office}", "Minjun Kim", "He teaches well."),
    ),
    ("okafor_ben/l1.txt", greeting + note("Grace Lee", "Ben Okafor", "He dates zircons.")),
    ("okafor_ben/l2.txt", greeting + note("Thomas Lee", "Ben Okafor", "He runs our lab.")),
    ("perez_ana/l1.txt", greeting + note("Grace Lee", "Ana Perez", "She maps folds.")),
    ("perez_ana/l2.txt", greeting + note("Thomas Lee", "Ana Perez", "She led our survey.")),
  ]
  lines = [
    taking_from(files[0], "David Lee"),
    taking_from(files[1], "David Cohen"),
    taking_from(files[3], "Thomas Lee"),
    taking_from(files[4], "Grace Lee"),
    taking_from(files[5], "Thomas Lee"),
  ]
  Run { search: letters_search(2), files, decided: lines }.expect_report(1, """
    kim_minjun: complete

    okafor_ben: complete, but needs a look
      Uncertain: l2.txt as Reference letter from Thomas Lee
        evidence: your decision
        doubt: the signer of l1.txt shares a name or an address

    perez_ana: complete

    3 packets: 2 complete, 1 to look at, 0 incomplete
    """)
}

test "a decided letter is about this applicant, and the latest are the ones needed" with scenarios {
  files: List<Stored> = [
    ("okafor_ben/a.txt", greeting + note("Jane Smith", "Ben Okafor")),
    ("perez_ana/a.txt", greeting + note("Jane Smith")),
    ("perez_ana/b.txt", greeting + note("Bob\nRobert Hale", "Ben Okafor")),
    ("perez_ana/c.txt", cv_headed("Ben Okafor")),
  ]
  lines = [taking_from(files[3], "Rao, Raj"), taking_from(files[2], "Dr. Eva Perez, PhD")]
  Run { search: letters_search(1), files, decided: lines, all: true }.expect_report(0, """
    okafor_ben: complete
      Filled: a.txt as Reference letter from Jane Smith
        evidence: phrase "recommend", phrase "I recommend", signature "Jane Smith"

    perez_ana: complete
      Spare: a.txt (Jane Smith) is a letter beyond those needed
      Spare: c.txt (Raj Rao) is a letter beyond those needed
      Filled: b.txt as Reference letter from Eva Perez
        evidence: your decision

    2 packets: 2 complete, 0 to look at, 0 incomplete
    """)
}

test "a decided letter keeps its addresses, even if no name could be read" {
  (text, typed) = each(
    (letter("Bob Hale\nrh@north.edu"), "Robert Hale"),
    (letter("Prof. Hale\nrh@north.edu"), "Robert Hale"),
    (letter("Marine Biology\nrh@north.edu"), "Robert Hale"),
    (letter("Bob Hale and Raj Rao\nrh@north.edu"), "Robert Hale"),
    ("From: rh@north.edu\n{letter("Bob")}", "Robert Hale"),
    (letter(""), "Robert Hale <RH@north.edu>"),
  )
  again = "Again. " + letter("Bob Hale\nrh@north.edu")
  expect counted(packet_deciding([(again, ""), (text, typed)])) == ["Robert Hale"]
  expect counted(packet_deciding([(again, "Bob Hale"), (text, typed)]))
    == ["Bob Hale", "Robert Hale"]
}

test "a name that's typed in any layout repeats the same referee's other letter" {
  typed = spellings.Spelling {
    referee: :jane,
    layout: each(spellings.Layout.all),
    style: each(spellings.Style.all),
  }

  for other in ["", "Jane Smith"] {
    packet = packet_deciding([(letter("Jane Smith"), other), (letter("Tom Lee"), typed.line())])
    expect counted(packet) == [typed.name()]
  }
}

test "a third letter's address doesn't make two decided referees one" {
  from_office = ["David Lee", "David Cohen", each("David Lee", "David Fox")].map(
    name => letter("{name}\noffice@north.edu")
  )
  packet = packet_deciding([
    (from_office[0], "David Lee"),
    (from_office[1], "David Cohen"),
    ("Again. " + from_office[2], ""),
    (letter("Raj Rao"), ""),
  ])
  expect counted(packet) == ["David Lee", "David Cohen", "Raj Rao"]
  expect packet.exclusion(many_letters, 2, :letter) == :unclear_referee
}

test "but where their names are one referee's, it's only a repeat" {
  texts = List.filled_by(3, at => "Note {at}. " + letter("Dave Lee\noffice@north.edu"))
  packet = packet_deciding([(texts[0], "D. Lee"), (texts[1], "David Lee"), (texts[2], "")])
  expect counted(packet) == ["David Lee"]
  expect packet.exclusion(many_letters, 2, :letter) == :repeats(1)
}
