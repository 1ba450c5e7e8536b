import server/scenarios { CommandResult, run_command, write_file }
import ./main
import ./runs { Run, Stored, cv_headed, greeting, ignoring, note, refusal, taking_as, with_tool }
import ./samples { cv, small_search }

const empty_hash = "e3b0c44298fc1c149afbf4c8996fb92427ae41e4649b934ca495991b7852b855"

// A line about an empty file.
fn line_with(fields: Str) -> Text { "\{\"file\":\"ana/a\",\"sha256\":\"{empty_hash}\",{fields}}" }

const good_line = line_with(`"as":"CV"`)

fn complaint(source: [u8]) -> Text {
  wanted = small_search()
  _ = parse(wanted, source) catch e { return e.message }
  ""
}

test "the last line for a path counts, in a file that any editor saved" {
  end = each("\n", "\r\n")
  source = [each("", "\u{feff}"), line_with(`"ignore":true`), " \t", good_line].join(end)
  decided = parse(small_search(), source + each("", end))
  expect decided.standing("ana/a", "")
    == :decided(Decision { line_number: 4, verdict: :document(0) })
  expect decided.standing("ana/a", " ") == :changed
  expect decided.standing("ben/a", "") == :undecided
}

test "a bad line is refused by its number, even if a later one replaces it" {
  bad = each(
    "{good_line}{good_line}",
    good_line[..30],
    "[]",
    `{"file":"ana/a","as":"CV"}`,
    good_line.replace(`"file":"ana/a",`, ""),
    good_line.replace(`,"as":"CV"`, ""),
    good_line.replace(empty_hash, empty_hash.upper_ascii()),
    good_line.replace(empty_hash, empty_hash[1..]),
    line_with(`"as":"cv"`),
    line_with(`"as":"CV","as":"Cover letter"`),
    line_with(`"as":"CV","from":"Raj Rao"`),
    line_with(`"as":"CV","from":null`),
    line_with(`"as":"CV","ignore":true`),
    line_with(`"as":"CV","note":"seen"`),
    line_with(`"as":"CV","my note":"seen"`),
    line_with(`"from":"Prof. Rao"`),
    line_with(`"ignore":false`),
    line_with(`"ignore":"true"`),
  )
  message = complaint("{good_line}\n\n{bad}\n{good_line}\n")
  expect message.starts_with("line 3: ") and message.count("line ") == 1
}

expect complaint(concat([good_line, "\n", [0xff]])).starts_with("line 2: ")
expect complaint("") == ""

const named_cv_search = `{"documents": [{"name": "Curriculum vitae", "headings": ["Education"], "named": true}], "letters": {"count": 1}}`

test "a decision is printed as one line, with the hash of the file's bytes" with scenarios {
  (options, field) = each(
    (`--from "Prof. Raj Rao"`, `"from":"Prof. Raj Rao"`),
    (`--as "Curriculum vitae"`, `"as":"Curriculum vitae"`),
    ("--ignore --all", `"ignore":true`),
  )
  scenarios.run(main.main, autostart: false, scene: () => {
    write_file("search.json", named_cv_search)
    write_file(
      "in/perez_ana/late/scan.txt",
      "Dear Colleagues,\n\nI recommend Ana Perez. She maps faults.\n",
    )
    hash = "7e547f76000d33466f24d7ea9bdde961412516354b8b9562a734270a23e394ce"
    expect run_command("search.json in --decide perez_ana/late/scan.txt {options}")
      == CommandResult {
        stdout: "\{\"file\":\"perez_ana/late/scan.txt\",\"sha256\":\"{hash}\",{field}}\n",
      }
  })
}

test "only a packet's file can be decided on" with scenarios {
  with_tool(() => {
    write_file("in/stray.txt", cv())
    write_file("in/.trash/a.txt", cv())
    paths = [
      "stray.txt",
      "stray.txt/a.txt",
      ".trash/a.txt",
      "perez_ana",
      "perez_ana/",
      "perez_ana/more",
      "perez_ana/gone.txt",
      "perez_ana/.DS_Store",
      "perez_ana//a.txt",
      "perez_ana/more/../a.txt",
      "./perez_ana/a.txt",
      "/perez_ana/a.txt",
      "in/perez_ana/a.txt",
      "../search.json",
    ]
    for path in paths {
      expect run_command("search.json in --decide {path} --ignore")
        == refusal("\"{path}\" isn't a file in an applicant's folder")
    }
  })
}

test "a decision that couldn't be applied is refused" with scenarios {
  with_tool(() => {
    write_file("in/perez_ana/cv.pdf", "%PDF-1.7")
    decide = "search.json in --decide perez_ana"
    for name in ["cv", "CV ", "Reference letter"] {
      expect run_command("{decide}/a.txt --as '{name}'")
        == refusal("the search has no document named \"{name}\"")
    }

    for name in ["", "Prof. Smith", "Jane and John Smith", "jane smith", "Highly Recommended"] {
      expect run_command("{decide}/a.txt --from '{name}'")
        == refusal("\"{name}\" isn't a full name")
    }

    for options in ["--as CV", "--from 'Raj Rao'"] {
      expect run_command("{decide}/cv.pdf {options}")
        == refusal(`"perez_ana/cv.pdf" isn't plain text, so it can only be ignored`)
    }

    expect run_command("{decide}/cv.pdf --ignore").exit_code == 0
  })
}

test "--decide goes with exactly one option, and those only with it" with scenarios {
  decide = each("", "--decide perez_ana/a.txt")
  given = [each("", "--as CV"), each("", "--from 'Raj Rao'"), each("", "--ignore")]
  with_tool(() => {
    run = run_command("search.json in {decide} {given.join(" ")}")
    if given.count(option => option != "") == if decide == "" { 0 } else { 1 } {
      expect run.exit_code == 0
    } else {
      expect run.exit_code == 2 and run.stdout == "" and run.stderr.contains("exactly one of --as")
    }
  })
}

const lone_cv_search = named_cv_search.replace(`"count": 1`, `"count": 0`)

test "an ignored file is checked as if it weren't there, and needs no attention" with scenarios {
  files: List<Stored> = [
    ("okafor_ben/cv.txt", "Ben Okafor\n\nEducation\nPhD, 2019\n"),
    ("perez_ana/ben.txt", "Ben Okafor\n\nEducation\nPhD, 2019\n"),
    ("perez_ana/cv.pdf", "%PDF-1.7\n"),
    ("perez_ana/cv1.txt", "Ana Perez\n\nEducation\nPhD, 2021\n"),
    ("perez_ana/cv2.txt", "Ana Perez\n\nEducation\nPhD, 2021\n"),
  ]
  lines = [ignoring(files[3]), ignoring(files[2]), ignoring(files[1])]
  Run { search: lone_cv_search, files, decided: lines, all: true }.expect_report(0, """
    okafor_ben: complete
      Filled: cv.txt as Curriculum vitae
        evidence: heading "Education"

    perez_ana: complete
      Filled: cv2.txt as Curriculum vitae
        evidence: heading "Education"
      Ignored: ben.txt
      Ignored: cv.pdf
      Ignored: cv1.txt

    2 packets: 2 complete, 0 to look at, 0 incomplete
    """)
  Run { search: lone_cv_search, files, decided: lines }.expect_report(0, """
    okafor_ben: complete

    perez_ana: complete

    2 packets: 2 complete, 0 to look at, 0 incomplete
    """)
}

test "a file that was uploaded again is checked as undecided, by its last line" with scenarios {
  files: List<Stored> = [
    ("perez_ana/a/old.pdf", "%PDF-1.7\n"),
    ("perez_ana/a/scan.pdf", "%PDF-2.0\n"),
    ("perez_ana/cv.txt", cv_headed("Carla Mendes")),
    ("perez_ana/notes.txt", "Milk and eggs."),
    ("stray.txt", "Milk and eggs."),
  ]
  lines = files.map(file => ignoring(file)) + [
    ignoring(("perez_ana/cv.txt", files[2].1 + " ")),
    taking_as(("perez_ana/a/scan.pdf", cv()), "Curriculum vitae"),
    taking_as(("perez_ana/gone.txt", cv()), "Curriculum vitae"),
    taking_as(("perez_ana/a", cv()), "Curriculum vitae"),
  ]
  Run { search: lone_cv_search, files, decided: lines, all: true }.expect_report(1, """
    perez_ana: complete, but needs a look
      Unreadable: a/scan.pdf: not plain text
      Changed: a/scan.pdf isn't the file that you decided on
      Changed: cv.txt isn't the file that you decided on
      Uncertain: cv.txt as Curriculum vitae
        evidence: heading "Education"
        doubt: it isn't headed or signed with this applicant's name
      Ignored: a/old.pdf
      Ignored: notes.txt

    In no applicant's folder: stray.txt
    1 packet: 0 complete, 1 to look at, 0 incomplete
    """)
}

test "a change alone needs attention, even one that reads the same" with scenarios {
  file: Stored = ("perez_ana/cv.txt", cv_headed("Ana Perez"))
  seen: Stored = (file.0, each("\u{feff}{file.1}", file.1.replace("\n", "\r\n")))
  line = each(ignoring(seen), taking_as(seen, "Curriculum vitae"))
  Run { search: lone_cv_search, files: [file], decided: [line] }.expect_report(1, """
    perez_ana: complete, but needs a look
      Changed: cv.txt isn't the file that you decided on

    1 packet: 0 complete, 1 to look at, 0 incomplete
    """)
}

test "a printed line applies to its file, whatever that's called" with scenarios {
  name = each("a b.txt", "x/\"é\\\".txt", "line\nbreak\u{2028}")
  with_tool(() => {
    write_file("in/perez_ana/{name}", "Milk and eggs.")
    expect run_command("search.json in").exit_code == 1
    write_file("d", run_command("search.json in --decide 'perez_ana/{name}' --ignore").stdout)
    expect run_command("search.json in --decisions d").exit_code == 0
  })
}

test "decisions that can't be used stop the check" with scenarios {
  with_tool(() => {
    file: Stored = ("perez_ana/a.txt", cv())
    write_file("d", taking_as(file, "CV") + taking_as(file, "Diversity statement"))
    expect run_command("search.json in --decisions d")
      == refusal(`d: line 2: the search has no document named "Diversity statement"`)
    expect run_command("search.json in --decisions x") == refusal(`"x": no such file or folder`)
  })
}

const three_documents = `{"documents": [{"name": "Curriculum vitae", "headings": ["Education"], "named": true}, {"name": "Research statement", "headings": ["Future directions"], "max_words": 20}, {"name": "Teaching statement", "headings": ["Teaching philosophy"]}], "letters": {"count": 0}}`

test "a decided document fills just that, with no doubt, if its length allows" with scenarios {
  files: List<Stored> = [
    (
      "okafor_ben/both.txt",
      "Ben Okafor\n\nFuture directions\nI will date zircons.\n\nTeaching philosophy\nI teach outdoors.\n",
    ),
    ("okafor_ben/cv.txt", "Ben Okafor\n\nEducation\nPhD, 2019\n"),
    ("okafor_ben/rs.txt", "Future directions\n{"I will date many more old zircons. ".repeat(3)}\n"),
    ("perez_ana/a.txt", "Ben Okafor Lab\n\nEducation\nPhD, 2021\n"),
    ("perez_ana/b.txt", "Faults and folds\n\nI will map the Andes.\n"),
    ("perez_ana/c.txt", "Teaching philosophy\nI teach by asking.\n"),
  ]
  lines = [
    taking_as(files[0], "Teaching statement"),
    taking_as(files[2], "Research statement"),
    "\n",
    taking_as(files[3], "Curriculum vitae"),
    taking_as(files[4], "Research statement"),
  ]
  Run { search: three_documents, files, decided: lines, all: true }.expect_report(1, """
    okafor_ben: incomplete
      Missing: Research statement
      Not counted: rs.txt as Research statement: it has 23 words, and the limit is 20
      Filled: cv.txt as Curriculum vitae
        evidence: heading "Education"
      Filled: both.txt as Teaching statement
        evidence: your decision

    perez_ana: complete
      Filled: a.txt as Curriculum vitae
        evidence: your decision
      Filled: b.txt as Research statement
        evidence: your decision
      Filled: c.txt as Teaching statement
        evidence: heading "Teaching philosophy"

    2 packets: 1 complete, 0 to look at, 1 incomplete
    """)
}

test "a later decision wins, among copies and among rivals" with scenarios {
  both = "Future directions\nI will map the Andes.\n\nTeaching philosophy\nI teach by asking.\n"
  files: List<Stored> = [
    ("perez_ana/a.txt", both),
    ("perez_ana/b.txt", both.upper_ascii()),
    ("perez_ana/cv1.txt", "Curriculum vitae\nAna Perez\n\nEducation\nPhD, 2021\n"),
    ("perez_ana/cv2.txt", "Ana Perez\n\nPhD, 2021\nPostdoc, 2024\n"),
  ]
  lines = [
    taking_as(files[0], "Research statement"),
    taking_as(files[1], "Teaching statement"),
    each(taking_as(files[2], "Curriculum vitae"), ""),
    taking_as(files[3], "Curriculum vitae"),
  ]
  Run { search: three_documents, files, decided: lines, all: true }.expect_report(1, """
    perez_ana: incomplete
      Missing: Research statement
      Duplicate: a.txt has the same text as b.txt
      Duplicate: cv1.txt as Curriculum vitae: another file already fills that
      Filled: cv2.txt as Curriculum vitae
        evidence: your decision
      Filled: b.txt as Teaching statement
        evidence: your decision

    1 packet: 0 complete, 0 to look at, 1 incomplete
    """)
}

test "a decision holds for the file that was seen, and for no other" with scenarios {
  files: List<Stored> = [
    ("okafor_ben/cv.txt", "B. Okafor\n\nEducation\nPhD, 2019\n"),
    ("perez_ana/cv.txt", "Carla Mendes\n\nEducation\nPhD, 2020\n"),
  ]
  lines = [
    ignoring((files[0].0, "An older upload.")),
    taking_as((files[1].0, cv_headed("A. Perez")), "Curriculum vitae"),
    taking_as(("novak_meg/cv.txt", files[1].1), "Curriculum vitae"),
    taking_as(files[0], "Curriculum vitae"),
  ]
  Run { search: lone_cv_search, files, decided: lines }.expect_report(1, """
    okafor_ben: complete

    perez_ana: complete, but needs a look
      Changed: cv.txt isn't the file that you decided on
      Uncertain: cv.txt as Curriculum vitae
        evidence: heading "Education"
        doubt: it isn't headed or signed with this applicant's name

    2 packets: 1 complete, 1 to look at, 0 incomplete
    """)
}

test "a decided copy is the one that's read, and an empty file fills nothing" with scenarios {
  text = each(cv_headed("Ben Okafor"), greeting + note("Jane Smith", "Ben Okafor"))
  files: List<Stored> = [
    ("okafor_ben/cv.txt", ""),
    ("perez_ana/a.txt", text),
    ("perez_ana/b.txt", each(text, text.lower_ascii())),
  ]
  lines = [files[0], files[2]].map(file => taking_as(file, "Curriculum vitae"))
  Run { search: lone_cv_search, files, decided: lines, all: true }.expect_report(1, """
    okafor_ben: incomplete
      Missing: Curriculum vitae
      Not counted: cv.txt as Curriculum vitae: it's empty

    perez_ana: complete, but needs a look
      Duplicate: a.txt has the same text as b.txt
      Filled: b.txt as Curriculum vitae
        evidence: your decision

    2 packets: 0 complete, 1 to look at, 1 incomplete
    """)
}
