// Documents that are invited, but not required. drawn_packets.tests and report.tests also draw
// searches that have them.
import server/scenarios { run_command, write_file }
import ./findings { Finding }
import ./packets
import ./runs { Run, Stored, taking_as, taking_from, with_tool }
import ./samples { ana_and_ben, letter, search_json }
import ./search
import ./uploads { File }

const inviting_search = `{"documents": [{"name": "Curriculum vitae", "headings": ["Education"]}, {"name": "Diversity statement", "headings": ["Outreach"], "file_names": ["diversity"], "max_words": 20, "optional": true}, {"name": "Teaching statement", "headings": ["Mentoring"]}], "letters": {"count": 1}}`

// A CV, a teaching statement and a letter, which are all that `inviting_search` requires.
fn required_of(folder: Str, name: Str) -> List<Stored> {
  [
    ("{folder}/cv.txt", "{name}\n\nEducation\nPhD in geology, 2024.\n"),
    ("{folder}/teach.txt", "Teaching statement\n{name}\n\nI teach in the field.\n"),
    ("{folder}/ref.txt", "Dear Colleagues,\n\nI recommend {name}.\n\nSincerely,\nJane Smith\n"),
  ]
}

const anas_required = required_of("perez_ana", "Ana Perez")
const bens_required = required_of("okafor_ben", "Ben Okafor")

const anas_diversity: Stored =
  ("perez_ana/d.txt", "Diversity statement\nAna Perez\n\nI run a summer school.\n")

test "a packet is complete with an optional document, or without it" with scenarios {
  run = Run {
    search: inviting_search,
    files: anas_required + bens_required + [anas_diversity],
    all: true,
  }

  run.expect_report(0, """
    okafor_ben: complete
      Filled: cv.txt as Curriculum vitae
        evidence: heading "Education"
      Filled: teach.txt as Teaching statement
        evidence: title "Teaching statement"
      Filled: ref.txt as Reference letter from Jane Smith
        evidence: phrase "recommend", phrase "I recommend", file name "ref", signature "Jane Smith"

    perez_ana: complete
      Filled: cv.txt as Curriculum vitae
        evidence: heading "Education"
      Filled: d.txt as Diversity statement
        evidence: title "Diversity statement"
      Filled: teach.txt as Teaching statement
        evidence: title "Teaching statement"
      Filled: ref.txt as Reference letter from Jane Smith
        evidence: phrase "recommend", phrase "I recommend", file name "ref", signature "Jane Smith"

    2 packets: 2 complete, 0 to look at, 0 incomplete
    """)
}

test "it isn't missing beside what is, and makes up for nothing" with scenarios {
  files = [anas_required[0], anas_required[2], anas_diversity] + bens_required[..2]
  Run { search: inviting_search, files }.expect_report(1, """
    okafor_ben: incomplete
      Missing: 1 of 1 reference letter

    perez_ana: incomplete
      Missing: Teaching statement

    2 packets: 0 complete, 0 to look at, 2 incomplete
    """)
}

test "a doubtful or overlong file for an optional document needs a look" with scenarios {
  more = "It meets for two weeks in July, and takes twelve pupils.\nTwo now study geology.\n"
  sent: List<Stored> = [
    (anas_diversity.0, anas_diversity.1 + more),
    ("okafor_ben/diversity.txt", "I run a summer school.\n"),
  ]
  Run { search: inviting_search, files: anas_required + bens_required + sent }.expect_report(1, """
    okafor_ben: complete, but needs a look
      Uncertain: diversity.txt as Diversity statement
        evidence: file name "diversity"
        doubt: there's little to go on

    perez_ana: complete, but needs a look
      Not counted: d.txt as Diversity statement: it has 24 words, and the limit is 20

    2 packets: 0 complete, 2 to look at, 0 incomplete
    """)
}

test "so does a misfiled one" with scenarios {
  misfiled: Stored = ("okafor_ben/d.txt", anas_diversity.1)
  run = Run { search: inviting_search, files: anas_required + bens_required + [misfiled] }
  run.expect_report(1, """
    okafor_ben: complete, but needs a look
      Wrong applicant: d.txt (Diversity statement) seems to belong to perez_ana

    perez_ana: complete, but needs a look
      Filed elsewhere: okafor_ben/d.txt (Diversity statement) seems to belong here

    2 packets: 0 complete, 2 to look at, 0 incomplete
    """)
}

test "and a second one, that fits less well" with scenarios {
  weaker: Stored = ("perez_ana/a.txt", "Ana Perez\n\nOutreach\nI visit schools.\n")
  run = Run { search: inviting_search, files: anas_required + [weaker, anas_diversity] }
  run.expect_report(1, """
    perez_ana: complete, but needs a look
      Duplicate: a.txt as Diversity statement: another file already fills that

    1 packet: 0 complete, 1 to look at, 0 incomplete
    """)
}

test "and one that must be named, and isn't" with scenarios {
  search = inviting_search.replace(`"optional"`, `"named": true, "optional"`)
  unnamed: Stored = ("perez_ana/d.txt", "Diversity statement\n\nI run a summer school.\n")
  Run { search, files: anas_required + bens_required + [unnamed] }.expect_report(1, """
    okafor_ben: complete

    perez_ana: complete, but needs a look
      Uncertain: d.txt as Diversity statement
        evidence: title "Diversity statement"
        doubt: it isn't headed or signed with this applicant's name

    2 packets: 1 complete, 1 to look at, 0 incomplete
    """)
}

test "a decision may name an optional document" with scenarios {
  decided: List<Stored> = [
    ("perez_ana/scan.txt", "I run a summer school.\n"),
    (
      "perez_ana/ref.txt",
      "Dear Colleagues,\n\nWe recommend Ana Perez.\n\nSincerely,\nJane Smith and Tom Lee\n",
    ),
  ]
  lines = [taking_as(decided[0], "Diversity statement"), taking_from(decided[1], "Tom Lee")]
  run = Run {
    search: inviting_search,
    files: decided + anas_required[..2],
    decided: lines,
    all: true,
  }

  run.expect_report(0, """
    perez_ana: complete
      Filled: cv.txt as Curriculum vitae
        evidence: heading "Education"
      Filled: scan.txt as Diversity statement
        evidence: your decision
      Filled: teach.txt as Teaching statement
        evidence: title "Teaching statement"
      Filled: ref.txt as Reference letter from Tom Lee
        evidence: your decision

    1 packet: 1 complete, 0 to look at, 0 incomplete
    """)
}

test "a document that isn't optional is required" with scenarios {
  run = Run { search: inviting_search.replace("true", "false"), files: anas_required }
  run.expect_report(1, """
    perez_ana: incomplete
      Missing: Diversity statement

    1 packet: 0 complete, 0 to look at, 1 incomplete
    """)
}

test "letters can't be optional" with scenarios {
  with_tool(() => {
    write_file("search.json", search_json.replace(`"count"`, `"optional": true, "count"`))
    run = run_command("search.json in")
    expect run.exit_code == 2 and run.stdout == "" and run.stderr.contains("letters")
  })
}

test "a file goes to a requirement that needs it, unless it's decided otherwise" with scenarios {
  both: Stored = (anas_diversity.0, "{anas_diversity.1}\nMentoring\nI advise six.\n")
  files = [anas_required[0], anas_required[2], both]
  Run { search: inviting_search, files }.expect_report(1, """
    perez_ana: complete, but needs a look
      Uncertain: d.txt as Teaching statement
        evidence: heading "Mentoring"
        doubt: it also resembles Diversity statement, by title "Diversity statement"

    1 packet: 0 complete, 1 to look at, 0 incomplete
    """)
  run = Run { search: inviting_search, files, decided: [taking_as(both, "Diversity statement")] }
  run.expect_report(1, """
    perez_ana: incomplete
      Missing: Teaching statement

    1 packet: 0 complete, 0 to look at, 1 incomplete
    """)
}

test "a gap never says that an optional document needs a file" {
  search = search.parse(
    `{"documents": [{"name": "Appraisal", "optional": true}], "letters": {"count": 2}}`
  )
  files = [
    File { name: "a.txt", text: "Appraisal\n" + letter("Tom Lee") },
    File { name: "b.txt", text: letter("Tom Lee") },
  ]
  packet = packets.of_files(search, ana_and_ben(), 0, files)
  expect packet.matches.size == 2
  expect findings.of_packet(search, ana_and_ben(), packet).filter(found => found.topic is :missing)
    == [Finding { topic: :missing, summary: "1 of 2 reference letters" }]
}
