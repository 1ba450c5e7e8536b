// These tests run the real main on a simulated machine.
import server/scenarios { CommandResult, main_host, run_command, write_file }
import ./plans { Plan, Ruling, Rulings, copy_name, file_name }
import ./runs {
  Run, Stored, cv_headed, greeting, ignoring, letters_search, note, refusal, taking_as, taking_from,
  with_tool,
}
import ./samples { cv, letter, search_json }
import ./spellings { head_count }

test "a complete packet exits with 0" with scenarios {
  with_tool(() => {
    expect run_command("search.json in") == CommandResult {
      stdout: "perez_ana: complete\n\n1 packet: 1 complete, 0 to look at, 0 incomplete\n",
    }

    expect run_command("search.json in --all").stdout
      .contains("Filled: more/d.txt as Reference letter from Tom Lee\n")
  })
}

test "files that can't be checked are named, safely" with scenarios {
  with_tool(() => {
    write_file("in/perez_ana/scan\n\u{1b}.pdf", "%PDF-1.7")
    write_file("in/stray.txt", letter("Raj Rao"))
    main_host().edit_disk(disk => { disk.denied = ["in/perez_ana/a.txt"] })
    expect run_command("search.json in") == CommandResult {
      exit_code: 1,
      stdout: """
        perez_ana: incomplete
          Missing: CV
          Unreadable: a.txt: access is denied
          Unreadable: scan\u{fffd}\u{fffd}.pdf: not plain text

        In no applicant's folder: stray.txt
        1 packet: 0 complete, 0 to look at, 1 incomplete

        """,
    }
  })
}

fn search_with_names(names: Str) -> Text {
  search_json.replace(`"letters"`, "\"applicants\": {names}, \"letters\"")
}

test "the coordinator can name the applicant of a numbered folder" with scenarios {
  with_tool(() => {
    write_file("in/17/a.txt", cv("Ben Okafor"))
    expect run_command("search.json in").stdout.count("  No name: ") == 1

    write_file("search.json", search_with_names(`{"17": ["Ben Okafor"]}`))
    write_file("in/perez_ana/e.txt", letter("Raj Rao", "Ben Okafor"))
    expect run_command("search.json in").stdout
      .contains("e.txt (Reference letter) seems to belong to 17\n")
  })
}

test "a check that can't be made exits with 2" with scenarios {
  with_tool(() => {
    write_file("typo.json", search_with_names(`{"71": ["Ben Okafor"]}`))
    write_file("bad.json", search_json.replace("8", "-8"))
    expect run_command("x in") == refusal(`"x": no such file or folder`)
    expect run_command("search.json x") == refusal(`"x": no such file or folder`)
    expect run_command("search.json in/perez_ana/more")
      == refusal("there are no applicants' folders to check")
    expect run_command("typo.json in")
      == refusal(`"applicants" lists "71", but there's no such folder`)
    expect run_command("bad.json in")
      == refusal(`bad.json: "documents[0].max_words": can't be negative`)
  })
}

// What follows the label on each such line.
fn labeled(section: Str, label: Str) -> List<Text> {
  section.lines().filter_map(line => line.strip_prefix("  {label}: ").map(rest => "{rest}"))
}

// The positions of the files that are said to fill this.
fn fillers_of(section: Str, title: Str) -> List<Int> {
  (labeled(section, "Filled") + labeled(section, "Uncertain"))
    .filter(line => line.contains(" as {title}"))
    .map(line => line[..2].to_int() else panic("only an original fills anything"))
}

fn expect_best_assignment(plan: Plan, section: Str) {
  var used = List<Int>(), gaps = List<Text>()
  for paper in plan.papers() {
    fillers = fillers_of(section, paper.title)
    expect fillers.size <= 1 and fillers.all(at => plan.can_fill(plan.files[at], paper))
    if fillers.is_empty() and not plan.optional.has(paper) { gaps.push(paper.title) }
    used += fillers
  }

  expect Set.of(used).size == used.size and used.size == plan.most_filled(plan.papers())
  expect plan.required().size - gaps.size == plan.most_filled(plan.required())

  needed = plan.letters_needed
  referees = min(needed, head_count(plan.files.filter_map(planned => plan.referee_of(planned))))
  letters = fillers_of(section, "Reference letter")
  expect letters.size == referees
  expect head_count(letters.filter_map(at => plan.referee_of(plan.files[at]))) == referees
  if referees < needed {
    gaps.push("{needed - referees} of {needed} reference letter{if needed > 1 { "s" } else { "" }}")
  }

  expect labeled(section, "Missing") == gaps
  expect section.starts_with("ana_perez: incomplete") == not gaps.is_empty()
}

fn expect_every_file_named(plan: Plan, anas: Str, bens: Str) {
  for at, planned in plan.files {
    name = file_name(at)
    expect anas.contains(": {name} ")
    expect anas.contains("  Duplicate: {copy_name(at)} has the same text as {name}")
      == planned.is_copied
    expect anas.contains("  Wrong applicant: {name} ") == planned.is_bens
    expect bens.contains("  Filed elsewhere: ana_perez/{name} ") == planned.is_bens
  }
}

fn expect_true_report(plan: Plan) {
  scenarios.run(main, autostart: false, scene: () => {
    write_file("search.json", plan.search_json())
    write_file("in/ana_perez/.keep", "")
    if plan.files.any(planned => planned.is_bens) { write_file("in/ben_okafor/.keep", "") }
    for file in plan.written() { write_file("in/ana_perez/{file.name}", file.text) }

    run = run_command("search.json in --all")
    sections = run.stdout.split_text("\n\n")
    expect_best_assignment(plan, sections[0])
    expect_every_file_named(plan, sections[0], sections[1])

    // Without --all, only sure matches and spare letters are left out.
    brief = run_command("search.json in")
    findings = run.stdout.lines().filter(line => line.starts_with("  ") and line[2] != ' ')
    problems =
      findings.filter(line => not (line.starts_with("  Filled") or line.starts_with("  Spare")))
    expect brief.stdout.lines().filter(line => findings.has(line)) == problems
    expect run.exit_code == (if problems.is_empty() { 0 } else { 1 })
      and brief.exit_code == run.exit_code
  })
}

test "reports what a person who knew each file would" (plan: Plan) with scenarios {
  expect_true_report(plan)
}

// Half of the drawn files are Ben's, which leaves too few to compete for Ana's places.
test "and does so when all the files are the applicant's own" (plan: Plan) with scenarios {
  files = plan.files.map(planned => plans.Planned { ..planned, is_bens: false })
  expect_true_report(Plan { ..plan, files })
}

test "and however two files fit three documents, any of which may be optional" with scenarios {
  subsets: List<plans.Papers> = [
    [],
    [:cv],
    [:research],
    [:teaching],
    [:cv, :research],
    [:cv, :teaching],
    [:research, :teaching],
    [:cv, :research, :teaching],
  ]
  optional = subsets[each(0..subsets.size)]
  files = [each(1..subsets.size), each(1..subsets.size)].map(at => plans.Planned {
    content: :paper(subsets[at]),
    length: 25,
    is_bens: false,
    is_copied: false,
  })

  documents: plans.DocumentLimits = [:open, :open, :open]
  expect_true_report(Plan { documents, optional, letter_limits: :open, letters_needed: 0, files })
}

test "and for every length against every limit" with scenarios {
  limits = each(plans.Limits.all)
  length = each(23..=27)
  contents: List<plans.Content> = [:paper([:cv]), :letter(spellings.Spelling { referee: :jane })]
  files =
    contents.map(content => plans.Planned { content, length, is_bens: false, is_copied: false })
  expect_true_report(Plan { documents: [limits], letter_limits: limits, letters_needed: 1, files })
}

test "a stray or unreadable file alone needs attention" with scenarios {
  (path, line) = each(
    ("in/stray.txt", "In no applicant's folder: stray.txt"),
    ("in/perez_ana/scan.pdf", "perez_ana: complete, but needs a look"),
  )
  with_tool(() => {
    write_file(path, "%PDF-1.7")
    run = run_command("search.json in")
    expect run.exit_code == 1 and run.stdout.lines().has(line)
  })
}

test "a wrong command line exits with 2" with scenarios {
  with_tool(() => {
    run = run_command(each("search.json", "search.json in --best"))
    expect run.exit_code == 2 and run.stdout == ""
  })
}

test "a folder that can't even be looked up doesn't stop the others' check" with scenarios {
  with_tool(() => {
    write_file("in/okafor_ben/a.txt", cv("Ben Okafor"))
    main_host().edit_disk(disk => { disk.denied = ["in/okafor_ben"] })
    run = run_command("search.json in")
    expect run.stderr == "" and run.exit_code == 1
    expect run.stdout.contains("  Unreadable: the whole folder: access is denied\n")
    expect run.stdout.contains("perez_ana: complete\n")
  })
}

test "nor does anything else outside an applicant's own folder" with scenarios {
  path = each(".trash", "stray.txt", "okafor_ben", "okafor_ben/more", "okafor_ben/more/a.txt")
  with_tool(() => {
    for name in [".trash/a.txt", "stray.txt", "okafor_ben/more/a.txt"] {
      write_file("in/{name}", cv("Ben Okafor"))
    }

    main_host().edit_disk(disk => { disk.denied = ["in/{path}"] })
    run = run_command("search.json in")
    expect run.exit_code == 1 and run.stdout.lines().has("perez_ana: complete")
    expect run.stdout.count("  Unreadable: ") == if path == ".trash" { 0 } else { 1 }
  })
}

test "two phrases alone are little to go on" with scenarios {
  document = `{"name": "Teaching statement", "phrases": ["my students", "my courses"]}`
  search = "\{\"documents\": [{document}], \"letters\": \{\"count\": 0}}"
  text = "Ana Perez\n\nIn my courses, my students go into the field.\n"
  Run { search, files: [("perez_ana/a.txt", text)] }.expect_report(1, """
    perez_ana: complete, but needs a look
      Uncertain: a.txt as Teaching statement
        evidence: phrase "my students", phrase "my courses"
        doubt: there's little to go on

    1 packet: 0 complete, 1 to look at, 0 incomplete
    """)
}

test "every applicant whom a misfiled letter fits is told" with scenarios {
  files: List<Stored> = [
    ("perez_ana/a.txt", greeting + note("Jane Smith", "Wei Zhang")),
    ("zhang_wei_1/.keep", ""),
    ("zhang_wei_2/.keep", ""),
  ]
  Run { search: letters_search(0), files }.expect_report(1, """
    perez_ana: complete, but needs a look
      Wrong applicant: a.txt (Reference letter) seems to belong to zhang_wei_1 or zhang_wei_2

    zhang_wei_1: complete, but needs a look
      Filed elsewhere: perez_ana/a.txt (Reference letter) seems to belong here

    zhang_wei_2: complete, but needs a look
      Filed elsewhere: perez_ana/a.txt (Reference letter) seems to belong here

    3 packets: 0 complete, 3 to look at, 0 incomplete
    """)
}

test "a doubtful letter on either side doesn't displace a sure one" with scenarios {
  files: List<Stored> = [
    ("perez_ana/a.txt", greeting + note("Bob\nRobert Hale")),
    ("perez_ana/b.txt", greeting + note("Jane Smith")),
    ("perez_ana/c.txt", greeting + note("Bill\nWilliam Ford")),
  ]
  Run { search: letters_search(1), files, all: true }.expect_report(0, """
    perez_ana: complete
      Spare: a.txt (Robert Hale) is a letter beyond those needed
      Spare: c.txt (William Ford) is a letter beyond those needed
      Filled: b.txt as Reference letter from Jane Smith
        evidence: phrase "recommend", phrase "I recommend", signature "Jane Smith"

    1 packet: 1 complete, 0 to look at, 0 incomplete
    """)
}

const named_cv_search = `{"documents": [{"name": "Curriculum vitae", "headings": ["Education"], "named": true}], "letters": {"count": 1}}`

test "a decision is printed as one line, with the hash of the file's bytes" with scenarios {
  (options, field) = each(
    (`--from "Prof. Raj Rao"`, `"from":"Prof. Raj Rao"`),
    (`--as "Curriculum vitae"`, `"as":"Curriculum vitae"`),
    ("--ignore --all", `"ignore":true`),
  )
  scenarios.run(main, autostart: false, scene: () => {
    write_file("search.json", named_cv_search)
    write_file(
      "in/perez_ana/late/scan.txt",
      "Dear Colleagues,\n\nI recommend Ana Perez. She maps faults.\n",
    )
    hash = "7e547f76000d33466f24d7ea9bdde961412516354b8b9562a734270a23e394ce"
    expect run_command("search.json in --decide perez_ana/late/scan.txt {options}")
      == CommandResult {
        stdout: "\{\"file\":\"perez_ana/late/scan.txt\",\"sha256\":\"{hash}\",{field}}\n",
      }
  })
}

test "only a packet's file can be decided on" with scenarios {
  with_tool(() => {
    write_file("in/stray.txt", cv())
    write_file("in/.trash/a.txt", cv())
    paths = [
      "stray.txt",
      "stray.txt/a.txt",
      ".trash/a.txt",
      "perez_ana",
      "perez_ana/",
      "perez_ana/more",
      "perez_ana/gone.txt",
      "perez_ana/.DS_Store",
      "perez_ana//a.txt",
      "perez_ana/more/../a.txt",
      "./perez_ana/a.txt",
      "/perez_ana/a.txt",
      "in/perez_ana/a.txt",
      "../search.json",
    ]
    for path in paths {
      expect run_command("search.json in --decide {path} --ignore")
        == refusal("\"{path}\" isn't a file in an applicant's folder")
    }
  })
}

test "a decision that couldn't be applied is refused" with scenarios {
  with_tool(() => {
    write_file("in/perez_ana/cv.pdf", "%PDF-1.7")
    decide = "search.json in --decide perez_ana"
    for name in ["cv", "CV ", "Reference letter"] {
      expect run_command("{decide}/a.txt --as '{name}'")
        == refusal("the search has no document named \"{name}\"")
    }

    for name in ["", "Prof. Smith", "Jane and John Smith", "jane smith", "Highly Recommended"] {
      expect run_command("{decide}/a.txt --from '{name}'")
        == refusal("\"{name}\" isn't a full name")
    }

    for options in ["--as CV", "--from 'Raj Rao'"] {
      expect run_command("{decide}/cv.pdf {options}")
        == refusal(`"perez_ana/cv.pdf" isn't plain text, so it can only be ignored`)
    }

    expect run_command("{decide}/cv.pdf --ignore").exit_code == 0
  })
}

test "--decide goes with exactly one option, and those only with it" with scenarios {
  decide = each("", "--decide perez_ana/a.txt")
  given = [each("", "--as CV"), each("", "--from 'Raj Rao'"), each("", "--ignore")]
  with_tool(() => {
    run = run_command("search.json in {decide} {given.join(" ")}")
    if given.count(option => option != "") == if decide == "" { 0 } else { 1 } {
      expect run.exit_code == 0
    } else {
      expect run.exit_code == 2 and run.stdout == "" and run.stderr.contains("exactly one of --as")
    }
  })
}

const lone_cv_search = named_cv_search.replace(`"count": 1`, `"count": 0`)

test "an ignored file is checked as if it weren't there, and needs no attention" with scenarios {
  files: List<Stored> = [
    ("okafor_ben/cv.txt", "Ben Okafor\n\nEducation\nPhD, 2019\n"),
    ("perez_ana/ben.txt", "Ben Okafor\n\nEducation\nPhD, 2019\n"),
    ("perez_ana/cv.pdf", "%PDF-1.7\n"),
    ("perez_ana/cv1.txt", "Ana Perez\n\nEducation\nPhD, 2021\n"),
    ("perez_ana/cv2.txt", "Ana Perez\n\nEducation\nPhD, 2021\n"),
  ]
  lines = [ignoring(files[3]), ignoring(files[2]), ignoring(files[1])]
  Run { search: lone_cv_search, files, decided: lines, all: true }.expect_report(0, """
    okafor_ben: complete
      Filled: cv.txt as Curriculum vitae
        evidence: heading "Education"

    perez_ana: complete
      Filled: cv2.txt as Curriculum vitae
        evidence: heading "Education"
      Ignored: ben.txt
      Ignored: cv.pdf
      Ignored: cv1.txt

    2 packets: 2 complete, 0 to look at, 0 incomplete
    """)
  Run { search: lone_cv_search, files, decided: lines }.expect_report(0, """
    okafor_ben: complete

    perez_ana: complete

    2 packets: 2 complete, 0 to look at, 0 incomplete
    """)
}

test "a file that was uploaded again is checked as undecided, by its last line" with scenarios {
  files: List<Stored> = [
    ("perez_ana/a/old.pdf", "%PDF-1.7\n"),
    ("perez_ana/a/scan.pdf", "%PDF-2.0\n"),
    ("perez_ana/cv.txt", cv_headed("Carla Mendes")),
    ("perez_ana/notes.txt", "Milk and eggs."),
    ("stray.txt", "Milk and eggs."),
  ]
  lines = files.map(file => ignoring(file)) + [
    ignoring(("perez_ana/cv.txt", files[2].1 + " ")),
    taking_as(("perez_ana/a/scan.pdf", cv()), "Curriculum vitae"),
    taking_as(("perez_ana/gone.txt", cv()), "Curriculum vitae"),
    taking_as(("perez_ana/a", cv()), "Curriculum vitae"),
  ]
  Run { search: lone_cv_search, files, decided: lines, all: true }.expect_report(1, """
    perez_ana: complete, but needs a look
      Unreadable: a/scan.pdf: not plain text
      Changed: a/scan.pdf isn't the file that you decided on
      Changed: cv.txt isn't the file that you decided on
      Uncertain: cv.txt as Curriculum vitae
        evidence: heading "Education"
        doubt: it isn't headed or signed with this applicant's name
      Ignored: a/old.pdf
      Ignored: notes.txt

    In no applicant's folder: stray.txt
    1 packet: 0 complete, 1 to look at, 0 incomplete
    """)
}

test "a change alone needs attention, even one that reads the same" with scenarios {
  file: Stored = ("perez_ana/cv.txt", cv_headed("Ana Perez"))
  seen: Stored = (file.0, each("\u{feff}{file.1}", file.1.replace("\n", "\r\n")))
  line = each(ignoring(seen), taking_as(seen, "Curriculum vitae"))
  Run { search: lone_cv_search, files: [file], decided: [line] }.expect_report(1, """
    perez_ana: complete, but needs a look
      Changed: cv.txt isn't the file that you decided on

    1 packet: 0 complete, 1 to look at, 0 incomplete
    """)
}

test "a printed line applies to its file, whatever that's called" with scenarios {
  name = each("a b.txt", "x/\"é\\\".txt", "line\nbreak\u{2028}")
  with_tool(() => {
    write_file("in/perez_ana/{name}", "Milk and eggs.")
    expect run_command("search.json in").exit_code == 1
    write_file("d", run_command("search.json in --decide 'perez_ana/{name}' --ignore").stdout)
    expect run_command("search.json in --decisions d").exit_code == 0
  })
}

test "decisions that can't be used stop the check" with scenarios {
  with_tool(() => {
    file: Stored = ("perez_ana/a.txt", cv())
    write_file("d", taking_as(file, "CV") + taking_as(file, "Diversity statement"))
    expect run_command("search.json in --decisions d")
      == refusal(`d: line 2: the search has no document named "Diversity statement"`)
    expect run_command("search.json in --decisions x") == refusal(`"x": no such file or folder`)
  })
}

const three_documents = `{"documents": [{"name": "Curriculum vitae", "headings": ["Education"], "named": true}, {"name": "Research statement", "headings": ["Future directions"], "max_words": 20}, {"name": "Teaching statement", "headings": ["Teaching philosophy"]}], "letters": {"count": 0}}`

test "a decided document fills just that, with no doubt, if its length allows" with scenarios {
  files: List<Stored> = [
    (
      "okafor_ben/both.txt",
      "Ben Okafor\n\nFuture directions\nI will date zircons.\n\nTeaching philosophy\nI teach outdoors.\n",
    ),
    ("okafor_ben/cv.txt", "Ben Okafor\n\nEducation\nPhD, 2019\n"),
    ("okafor_ben/rs.txt", "Future directions\n{"I will date many more old zircons. ".repeat(3)}\n"),
    ("perez_ana/a.txt", "Ben Okafor Lab\n\nEducation\nPhD, 2021\n"),
    ("perez_ana/b.txt", "Faults and folds\n\nI will map the Andes.\n"),
    ("perez_ana/c.txt", "Teaching philosophy\nI teach by asking.\n"),
  ]
  lines = [
    taking_as(files[0], "Teaching statement"),
    taking_as(files[2], "Research statement"),
    "\n",
    taking_as(files[3], "Curriculum vitae"),
    taking_as(files[4], "Research statement"),
  ]
  Run { search: three_documents, files, decided: lines, all: true }.expect_report(1, """
    okafor_ben: incomplete
      Missing: Research statement
      Not counted: rs.txt as Research statement: it has 23 words, and the limit is 20
      Filled: cv.txt as Curriculum vitae
        evidence: heading "Education"
      Filled: both.txt as Teaching statement
        evidence: your decision

    perez_ana: complete
      Filled: a.txt as Curriculum vitae
        evidence: your decision
      Filled: b.txt as Research statement
        evidence: your decision
      Filled: c.txt as Teaching statement
        evidence: heading "Teaching philosophy"

    2 packets: 1 complete, 0 to look at, 1 incomplete
    """)
}

test "a later decision wins, among copies and among rivals" with scenarios {
  both = "Future directions\nI will map the Andes.\n\nTeaching philosophy\nI teach by asking.\n"
  files: List<Stored> = [
    ("perez_ana/a.txt", both),
    ("perez_ana/b.txt", both.upper_ascii()),
    ("perez_ana/cv1.txt", "Curriculum vitae\nAna Perez\n\nEducation\nPhD, 2021\n"),
    ("perez_ana/cv2.txt", "Ana Perez\n\nPhD, 2021\nPostdoc, 2024\n"),
  ]
  lines = [
    taking_as(files[0], "Research statement"),
    taking_as(files[1], "Teaching statement"),
    each(taking_as(files[2], "Curriculum vitae"), ""),
    taking_as(files[3], "Curriculum vitae"),
  ]
  Run { search: three_documents, files, decided: lines, all: true }.expect_report(1, """
    perez_ana: incomplete
      Missing: Research statement
      Duplicate: a.txt has the same text as b.txt
      Duplicate: cv1.txt as Curriculum vitae: another file already fills that
      Filled: cv2.txt as Curriculum vitae
        evidence: your decision
      Filled: b.txt as Teaching statement
        evidence: your decision

    1 packet: 0 complete, 0 to look at, 1 incomplete
    """)
}

test "a decision holds for the file that was seen, and for no other" with scenarios {
  files: List<Stored> = [
    ("okafor_ben/cv.txt", "B. Okafor\n\nEducation\nPhD, 2019\n"),
    ("perez_ana/cv.txt", "Carla Mendes\n\nEducation\nPhD, 2020\n"),
  ]
  lines = [
    ignoring((files[0].0, "An older upload.")),
    taking_as((files[1].0, cv_headed("A. Perez")), "Curriculum vitae"),
    taking_as(("novak_meg/cv.txt", files[1].1), "Curriculum vitae"),
    taking_as(files[0], "Curriculum vitae"),
  ]
  Run { search: lone_cv_search, files, decided: lines }.expect_report(1, """
    okafor_ben: complete

    perez_ana: complete, but needs a look
      Changed: cv.txt isn't the file that you decided on
      Uncertain: cv.txt as Curriculum vitae
        evidence: heading "Education"
        doubt: it isn't headed or signed with this applicant's name

    2 packets: 1 complete, 1 to look at, 0 incomplete
    """)
}

test "a decided copy is the one that's read, and an empty file fills nothing" with scenarios {
  text = each(cv_headed("Ben Okafor"), greeting + note("Jane Smith", "Ben Okafor"))
  files: List<Stored> = [
    ("okafor_ben/cv.txt", ""),
    ("perez_ana/a.txt", text),
    ("perez_ana/b.txt", each(text, text.lower_ascii())),
  ]
  lines = [files[0], files[2]].map(file => taking_as(file, "Curriculum vitae"))
  Run { search: lone_cv_search, files, decided: lines, all: true }.expect_report(1, """
    okafor_ben: incomplete
      Missing: Curriculum vitae
      Not counted: cv.txt as Curriculum vitae: it's empty

    perez_ana: complete, but needs a look
      Duplicate: a.txt has the same text as b.txt
      Filled: b.txt as Curriculum vitae
        evidence: your decision

    2 packets: 0 complete, 1 to look at, 1 incomplete
    """)
}

test "a decided letter counts for its referee, unless the applicant signed it" with scenarios {
  files: List<Stored> = [
    ("perez_ana/l1.txt", greeting + note("Robert Hale", "Ana Perez", "She maps faults.")),
    ("perez_ana/l2.txt", greeting + note("Bob Hale", "Ana Perez", "She teaches well.")),
    ("perez_ana/l3.txt", "Dear Colleagues,\n\nI recommend Ana. She led our survey.\n"),
    (
      "perez_ana/l4.txt",
      greeting + note("Jane Smith and Ana Perez", "Ana Perez", "We wrote two papers."),
    ),
  ]
  lines = [
    taking_from(files[1], "Robert Hale"),
    taking_from(files[2], "Prof. Raj Rao"),
    taking_from(files[3], "Jane Smith"),
  ]
  Run { search: letters_search(3), files, decided: lines, all: true }.expect_report(1, """
    perez_ana: incomplete
      Missing: 1 of 3 reference letters
      Same referee: l1.txt (Robert Hale) repeats l2.txt (Robert Hale)
      Not counted: l4.txt as Reference letter: the applicant signed it
      Filled: l2.txt as Reference letter from Robert Hale
        evidence: your decision
      Filled: l3.txt as Reference letter from Raj Rao
        evidence: your decision

    1 packet: 0 complete, 0 to look at, 1 incomplete
    """)
}

test "two decided letters are compared by name alone, and raise no doubt" with scenarios {
  office = "office@geo.example.edu"
  files: List<Stored> = [
    ("kim_minjun/l1.txt", greeting + note("David Lee\n{office}", "Minjun Kim", "He maps faults.")),
    (
      "kim_minjun/l2.txt",
      greeting + note("David Cohen\n{office}", "Minjun Kim", "He teaches well."),
    ),
    ("okafor_ben/l1.txt", greeting + note("Grace Lee", "Ben Okafor", "He dates zircons.")),
    ("okafor_ben/l2.txt", greeting + note("Thomas Lee", "Ben Okafor", "He runs our lab.")),
    ("perez_ana/l1.txt", greeting + note("Grace Lee", "Ana Perez", "She maps folds.")),
    ("perez_ana/l2.txt", greeting + note("Thomas Lee", "Ana Perez", "She led our survey.")),
  ]
  lines = [
    taking_from(files[0], "David Lee"),
    taking_from(files[1], "David Cohen"),
    taking_from(files[3], "Thomas Lee"),
    taking_from(files[4], "Grace Lee"),
    taking_from(files[5], "Thomas Lee"),
  ]
  Run { search: letters_search(2), files, decided: lines }.expect_report(1, """
    kim_minjun: complete

    okafor_ben: complete, but needs a look
      Uncertain: l2.txt as Reference letter from Thomas Lee
        evidence: your decision
        doubt: the signer of l1.txt shares a name or an address

    perez_ana: complete

    3 packets: 2 complete, 1 to look at, 0 incomplete
    """)
}

test "a decided letter is about this applicant, and the latest are the ones needed" with scenarios {
  files: List<Stored> = [
    ("okafor_ben/a.txt", greeting + note("Jane Smith", "Ben Okafor")),
    ("perez_ana/a.txt", greeting + note("Jane Smith")),
    ("perez_ana/b.txt", greeting + note("Bob\nRobert Hale", "Ben Okafor")),
    ("perez_ana/c.txt", cv_headed("Ben Okafor")),
  ]
  lines = [taking_from(files[3], "Rao, Raj"), taking_from(files[2], "Dr. Eva Perez, PhD")]
  Run { search: letters_search(1), files, decided: lines, all: true }.expect_report(0, """
    okafor_ben: complete
      Filled: a.txt as Reference letter from Jane Smith
        evidence: phrase "recommend", phrase "I recommend", signature "Jane Smith"

    perez_ana: complete
      Spare: a.txt (Jane Smith) is a letter beyond those needed
      Spare: c.txt (Raj Rao) is a letter beyond those needed
      Filled: b.txt as Reference letter from Eva Perez
        evidence: your decision

    2 packets: 2 complete, 0 to look at, 0 incomplete
    """)
}

fn lines_for(plan: Plan, rulings: [Ruling]) -> Text {
  var lines = ""
  for ruling in rulings {
    name = file_name(ruling.file)
    written = plan.written().first_where(file => file.name == name) else panic("it's in the plan")
    file: Stored = ("ana_perez/{name}", written.text)
    lines.add(match ruling.said {
      :paper(paper) => taking_as(file, paper.title)
      :letter(referee) => taking_from(file, referee.line().replace("\t", `\t`))
      :ignore => ignoring(file)
      :stale => taking_from((file.0, "{file.1}\n"), "Raj Rao")
    })
  }

  lines
}

// Going from the last line to the first, each decided file takes its place if that's still free.
fn expect_decided_first(plan: Plan, last: [Ruling], section: Str) {
  var filled = List<plans.Paper>(), referees = List<spellings.Referee>()
  for ruling in last.reversed() {
    planned = plan.files[ruling.file]
    if ruling.said is :paper(paper) and plan.can_fill(planned, paper) and not filled.has(paper) {
      expect fillers_of(section, paper.title) == [Int(ruling.file)]
      filled.push(paper)
    }

    // Whom initials stand for depends on the other letters, so each is taken to use up a place.
    if ruling.said is :letter(_) and plan.referee_of(planned) is some(signer) {
      may_repeat = referees.any(other => other == signer.referee)
      if signer.layout.has_given_name and not may_repeat and referees.size < plan.letters_needed {
        expect fillers_of(section, "Reference letter").has(Int(ruling.file))
      }

      referees.push_unique(signer.referee)
      if not signer.layout.has_given_name and signer.referee is :jane | :john {
        referees.push_unique(if signer.referee is :jane { :john } else { :jane })
      }
    }
  }
}

// Ben's folder has the same files as Ana's, under the same names.
fn write_twice(plan: Plan) {
  write_file("search.json", plan.search_json())
  for folder in ["ana_perez", "ben_okafor"] {
    write_file("in/{folder}/.keep", "")
    for file in plan.written() { write_file("in/{folder}/{file.name}", file.text) }
  }
}

fn lines_without(section: Str, label: Str) -> List<Text> {
  section.lines()[1..].filter(line => not line.starts_with("  {label}: ")).map(line => "{line}")
}

fn expect_true_decided_report(drawn: Plan, drawn_rulings: [Ruling]) {
  // An ignored file's copy would take its place, which another test covers.
  rulings = drawn.usable(drawn_rulings)
  last = plans.last_of(rulings)
  var plan = copy drawn
  for ruling in last {
    if ruling.said is :ignore { plan.files[ruling.file].is_copied = false }
  }

  scenarios.run(main, autostart: false, scene: () => {
    write_twice(plan)
    write_file("d", lines_for(plan, rulings))
    before = run_command("search.json in --all").stdout
    after = run_command("search.json in --all --decisions d").stdout
    [anas, bens, _] = after.split_text("\n\n") else panic("there are two packets and their totals")
    expect_best_assignment(plan.decided(rulings), anas)
    expect_decided_first(plan.decided(rulings), last, anas)
    for at in 0..plan.files.size {
      said = last.first_where(ruling => Int(ruling.file) == at)?.said
      expect anas.contains("  Changed: {file_name(at)} ") == (said == :stale)
      expect anas.contains("  Ignored: {file_name(at)}") == (said == :ignore)
    }

    expect lines_without(bens, "Filed elsewhere")
      == lines_without(before.split_text("\n\n")[1], "Filed elsewhere")
  })
}

test "reports what a person who knew each file and decision would" (plan: Plan, rulings: Rulings)
    with scenarios {
  expect_true_decided_report(plan, rulings)
}

test "and does so when no limit keeps decided files from competing" (plan: Plan, rulings: Rulings)
    with scenarios {
  documents = plan.documents.map(_ => plans.Limits.open)
  expect_true_decided_report(Plan { ..plan, documents, letter_limits: :open }, rulings)
}

test "an ignored file might as well be gone, and a stale line unwritten" (
  plan: Plan,
  drawn: Rulings,
) with scenarios {
  rulings = plan.usable(drawn).map(ruling => Ruling {
    ..ruling,
    said: if ruling.said is :paper(_) | :stale { :stale } else { :ignore },
  })

  scenarios.run(main, autostart: false, scene: () => {
    write_twice(plan)
    write_file("d", lines_for(plan, rulings))
    decided = run_command("search.json in --all --decisions d").stdout
    for ruling in plans.last_of(rulings).filter(ruling => ruling.said is :ignore) {
      main_host().edit_disk(disk => {
        _ = disk.files.swap_remove("in/ana_perez/{file_name(ruling.file)}")
      })
    }

    findings = decided.lines().filter(line => line.starts_with("  "))
    expect findings.filter(
      line => not (line.starts_with("  Ignored: ") or line.starts_with("  Changed: "))
    ) == run_command("search.json in --all").stdout.lines().filter(line => line.starts_with("  "))
  })
}

const inviting_search = `{"documents": [{"name": "Curriculum vitae", "headings": ["Education"]}, {"name": "Diversity statement", "headings": ["Outreach"], "file_names": ["diversity"], "max_words": 20, "optional": true}, {"name": "Teaching statement", "headings": ["Mentoring"]}], "letters": {"count": 1}}`

// A CV, a teaching statement and a letter, which are all that `inviting_search` requires.
fn required_of(folder: Str, name: Str) -> List<Stored> {
  [
    ("{folder}/cv.txt", "{name}\n\nEducation\nPhD in geology, 2024.\n"),
    ("{folder}/teach.txt", "Teaching statement\n{name}\n\nI teach in the field.\n"),
    ("{folder}/ref.txt", "Dear Colleagues,\n\nI recommend {name}.\n\nSincerely,\nJane Smith\n"),
  ]
}

const anas_required = required_of("perez_ana", "Ana Perez")
const bens_required = required_of("okafor_ben", "Ben Okafor")

const anas_diversity: Stored =
  ("perez_ana/d.txt", "Diversity statement\nAna Perez\n\nI run a summer school.\n")

test "a packet is complete with an optional document, or without it" with scenarios {
  run = Run {
    search: inviting_search,
    files: anas_required + bens_required + [anas_diversity],
    all: true,
  }

  run.expect_report(0, """
    okafor_ben: complete
      Filled: cv.txt as Curriculum vitae
        evidence: heading "Education"
      Filled: teach.txt as Teaching statement
        evidence: title "Teaching statement"
      Filled: ref.txt as Reference letter from Jane Smith
        evidence: phrase "recommend", phrase "I recommend", file name "ref", signature "Jane Smith"

    perez_ana: complete
      Filled: cv.txt as Curriculum vitae
        evidence: heading "Education"
      Filled: d.txt as Diversity statement
        evidence: title "Diversity statement"
      Filled: teach.txt as Teaching statement
        evidence: title "Teaching statement"
      Filled: ref.txt as Reference letter from Jane Smith
        evidence: phrase "recommend", phrase "I recommend", file name "ref", signature "Jane Smith"

    2 packets: 2 complete, 0 to look at, 0 incomplete
    """)
}

test "it isn't missing beside what is, and makes up for nothing" with scenarios {
  files = [anas_required[0], anas_required[2], anas_diversity] + bens_required[..2]
  Run { search: inviting_search, files }.expect_report(1, """
    okafor_ben: incomplete
      Missing: 1 of 1 reference letter

    perez_ana: incomplete
      Missing: Teaching statement

    2 packets: 0 complete, 0 to look at, 2 incomplete
    """)
}

test "a doubtful or overlong file for an optional document needs a look" with scenarios {
  more = "It meets for two weeks in July, and takes twelve pupils.\nTwo now study geology.\n"
  sent: List<Stored> = [
    (anas_diversity.0, anas_diversity.1 + more),
    ("okafor_ben/diversity.txt", "I run a summer school.\n"),
  ]
  Run { search: inviting_search, files: anas_required + bens_required + sent }.expect_report(1, """
    okafor_ben: complete, but needs a look
      Uncertain: diversity.txt as Diversity statement
        evidence: file name "diversity"
        doubt: there's little to go on

    perez_ana: complete, but needs a look
      Not counted: d.txt as Diversity statement: it has 24 words, and the limit is 20

    2 packets: 0 complete, 2 to look at, 0 incomplete
    """)
}

test "so does a misfiled one" with scenarios {
  misfiled: Stored = ("okafor_ben/d.txt", anas_diversity.1)
  run = Run { search: inviting_search, files: anas_required + bens_required + [misfiled] }
  run.expect_report(1, """
    okafor_ben: complete, but needs a look
      Wrong applicant: d.txt (Diversity statement) seems to belong to perez_ana

    perez_ana: complete, but needs a look
      Filed elsewhere: okafor_ben/d.txt (Diversity statement) seems to belong here

    2 packets: 0 complete, 2 to look at, 0 incomplete
    """)
}

test "and a second one, that fits less well" with scenarios {
  weaker: Stored = ("perez_ana/a.txt", "Ana Perez\n\nOutreach\nI visit schools.\n")
  run = Run { search: inviting_search, files: anas_required + [weaker, anas_diversity] }
  run.expect_report(1, """
    perez_ana: complete, but needs a look
      Duplicate: a.txt as Diversity statement: another file already fills that

    1 packet: 0 complete, 1 to look at, 0 incomplete
    """)
}

test "and one that must be named, and isn't" with scenarios {
  search = inviting_search.replace(`"optional"`, `"named": true, "optional"`)
  unnamed: Stored = ("perez_ana/d.txt", "Diversity statement\n\nI run a summer school.\n")
  Run { search, files: anas_required + bens_required + [unnamed] }.expect_report(1, """
    okafor_ben: complete

    perez_ana: complete, but needs a look
      Uncertain: d.txt as Diversity statement
        evidence: title "Diversity statement"
        doubt: it isn't headed or signed with this applicant's name

    2 packets: 1 complete, 1 to look at, 0 incomplete
    """)
}

test "a decision may name an optional document" with scenarios {
  decided: List<Stored> = [
    ("perez_ana/scan.txt", "I run a summer school.\n"),
    (
      "perez_ana/ref.txt",
      "Dear Colleagues,\n\nWe recommend Ana Perez.\n\nSincerely,\nJane Smith and Tom Lee\n",
    ),
  ]
  lines = [taking_as(decided[0], "Diversity statement"), taking_from(decided[1], "Tom Lee")]
  run = Run {
    search: inviting_search,
    files: decided + anas_required[..2],
    decided: lines,
    all: true,
  }

  run.expect_report(0, """
    perez_ana: complete
      Filled: cv.txt as Curriculum vitae
        evidence: heading "Education"
      Filled: scan.txt as Diversity statement
        evidence: your decision
      Filled: teach.txt as Teaching statement
        evidence: title "Teaching statement"
      Filled: ref.txt as Reference letter from Tom Lee
        evidence: your decision

    1 packet: 1 complete, 0 to look at, 0 incomplete
    """)
}

test "a document that isn't optional is required" with scenarios {
  run = Run { search: inviting_search.replace("true", "false"), files: anas_required }
  run.expect_report(1, """
    perez_ana: incomplete
      Missing: Diversity statement

    1 packet: 0 complete, 0 to look at, 1 incomplete
    """)
}

test "letters can't be optional" with scenarios {
  with_tool(() => {
    write_file("search.json", search_json.replace(`"count"`, `"optional": true, "count"`))
    run = run_command("search.json in")
    expect run.exit_code == 2 and run.stdout == "" and run.stderr.contains("letters")
  })
}

test "a file goes to a requirement that needs it, unless it's decided otherwise" with scenarios {
  both: Stored = (anas_diversity.0, "{anas_diversity.1}\nMentoring\nI advise six.\n")
  files = [anas_required[0], anas_required[2], both]
  Run { search: inviting_search, files }.expect_report(1, """
    perez_ana: complete, but needs a look
      Uncertain: d.txt as Teaching statement
        evidence: heading "Mentoring"
        doubt: it also resembles Diversity statement, by title "Diversity statement"

    1 packet: 0 complete, 1 to look at, 0 incomplete
    """)
  run = Run { search: inviting_search, files, decided: [taking_as(both, "Diversity statement")] }
  run.expect_report(1, """
    perez_ana: incomplete
      Missing: Teaching statement

    1 packet: 0 complete, 0 to look at, 1 incomplete
    """)
}

test "Maria das Neves can sign, and Das and Do are still names" with scenarios {
  files: List<Stored> = [
    ("das_anil/a.txt", note("João do Nascimento", "Anil Das")),
    ("das_anil/b.txt", note("Siti binti Ahmad", "Anil Das")),
    ("das_anil/c.txt", note("Lan Do", "Anil Das")),
    ("do_minh/a.txt", note("Juan de los Santos", "Minh Do")),
    ("do_minh/b.txt", note("Gerard 't Hooft", "Minh Do")),
    ("do_minh/c.txt", note("Mira Das", "Minh Do")),
    ("perez_ana/a.txt", note("Maria das Neves")),
    ("perez_ana/b.txt", "Referee: Neves, Maria das\n\nI recommend Ana Perez.\n\n"),
    ("perez_ana/c.txt", "Referee: Lucia de las Heras\n\nI recommend Ana Perez.\n\n"),
  ]
  Run { search: letters_search(3), files, all: true }.expect_report(1, """
    das_anil: complete
      Filled: a.txt as Reference letter from João do Nascimento
        evidence: phrase "recommend", phrase "I recommend", signature "João do Nascimento"
      Filled: b.txt as Reference letter from Siti binti Ahmad
        evidence: phrase "recommend", phrase "I recommend", signature "Siti binti Ahmad"
      Filled: c.txt as Reference letter from Lan Do
        evidence: phrase "recommend", phrase "I recommend", signature "Lan Do"

    do_minh: complete
      Filled: a.txt as Reference letter from Juan de los Santos
        evidence: phrase "recommend", phrase "I recommend", signature "Juan de los Santos"
      Filled: b.txt as Reference letter from Gerard 't Hooft
        evidence: phrase "recommend", phrase "I recommend", signature "Gerard 't Hooft"
      Filled: c.txt as Reference letter from Mira Das
        evidence: phrase "recommend", phrase "I recommend", signature "Mira Das"

    perez_ana: incomplete
      Missing: 1 of 3 reference letters
      Same referee: b.txt (Maria das Neves) repeats a.txt (Maria das Neves)
      Filled: a.txt as Reference letter from Maria das Neves
        evidence: phrase "recommend", phrase "I recommend", signature "Maria das Neves"
      Filled: c.txt as Reference letter from Lucia de las Heras
        evidence: phrase "recommend", phrase "I recommend", signature "Lucia de las Heras"

    3 packets: 2 complete, 0 to look at, 1 incomplete
    """)
}

test "a letter isn't said to be able to fill a gap if its referee already counts" with scenarios {
  files: List<Stored> = [
    ("okafor_ben/a.txt", note("Jane Smith", "Ben Okafor")),
    ("okafor_ben/b.txt", "Cover letter\n\nI recommend Ben Okafor.\n\nSincerely,\nRaj Rao\n"),
    ("perez_ana/a.txt", note("Jane Smith")),
    ("perez_ana/b.txt", "Cover letter\n\nI recommend Ana Perez.\n\nSincerely,\nJane Smith\n"),
  ]
  search = `{"documents": [{"name": "Cover letter"}], "letters": {"count": 2}}`
  Run { search, files }.expect_report(1, """
    okafor_ben: incomplete
      Missing: 1 of 2 reference letters
        b.txt could fill this, but is needed for Cover letter
      Uncertain: b.txt as Cover letter
        evidence: title "Cover letter"
        doubt: it also resembles Reference letter, by phrase "recommend", phrase "I recommend", signature "Raj Rao"
        doubt: somebody other than the applicant signed it

    perez_ana: incomplete
      Missing: 1 of 2 reference letters
      Uncertain: b.txt as Cover letter
        evidence: title "Cover letter"
        doubt: it also resembles Reference letter, by phrase "recommend", phrase "I recommend", signature "Jane Smith"
        doubt: somebody other than the applicant signed it

    2 packets: 0 complete, 0 to look at, 2 incomplete
    """)
}
