// These tests run the real main on a simulated machine.
import server/scenarios { CommandResult, main_host, run_command, write_file }
import ./plans { Plan, Ruling, Rulings, copy_name, file_name }
import ./runs {
  Run, Stored, greeting, ignoring, letters_search, note, refusal, taking_as, taking_from, with_tool,
}
import ./samples { cv, letter, search_json }
import ./spellings { head_count }

test "a complete packet exits with 0" with scenarios {
  with_tool(() => {
    expect run_command("search.json in") == CommandResult {
      stdout: "perez_ana: complete\n\n1 packet: 1 complete, 0 to look at, 0 incomplete\n",
    }

    expect run_command("search.json in --all").stdout
      .contains("Filled: more/d.txt as Reference letter from Tom Lee\n")
  })
}

test "files that can't be checked are named, safely" with scenarios {
  with_tool(() => {
    write_file("in/perez_ana/scan\n\u{1b}.pdf", "%PDF-1.7")
    write_file("in/stray.txt", letter("Raj Rao"))
    main_host().edit_disk(disk => { disk.denied = ["in/perez_ana/a.txt"] })
    expect run_command("search.json in") == CommandResult {
      exit_code: 1,
      stdout: """
        perez_ana: incomplete
          Missing: CV
          Unreadable: a.txt: access is denied
          Unreadable: scan\u{fffd}\u{fffd}.pdf: not plain text

        In no applicant's folder: stray.txt
        1 packet: 0 complete, 0 to look at, 1 incomplete

        """,
    }
  })
}

fn search_with_names(names: Str) -> Text {
  search_json.replace(`"letters"`, "\"applicants\": {names}, \"letters\"")
}

test "the coordinator can name the applicant of a numbered folder" with scenarios {
  with_tool(() => {
    write_file("in/17/a.txt", cv("Ben Okafor"))
    expect run_command("search.json in").stdout.count("  No name: ") == 1

    write_file("search.json", search_with_names(`{"17": ["Ben Okafor"]}`))
    write_file("in/perez_ana/e.txt", letter("Raj Rao", "Ben Okafor"))
    expect run_command("search.json in").stdout
      .contains("e.txt (Reference letter) seems to belong to 17\n")
  })
}

test "a check that can't be made exits with 2" with scenarios {
  with_tool(() => {
    write_file("typo.json", search_with_names(`{"71": ["Ben Okafor"]}`))
    write_file("bad.json", search_json.replace("8", "-8"))
    expect run_command("x in") == refusal(`"x": no such file or folder`)
    expect run_command("search.json x") == refusal(`"x": no such file or folder`)
    expect run_command("search.json in/perez_ana/more")
      == refusal("there are no applicants' folders to check")
    expect run_command("typo.json in")
      == refusal(`"applicants" lists "71", but there's no such folder`)
    expect run_command("bad.json in")
      == refusal(`bad.json: "documents[0].max_words": can't be negative`)
  })
}

// What follows the label on each such line.
fn labeled(section: Str, label: Str) -> List<Text> {
  section.lines().filter_map(line => line.strip_prefix("  {label}: ").map(rest => "{rest}"))
}

// The positions of the files that are said to fill this.
fn fillers_of(section: Str, title: Str) -> List<Int> {
  (labeled(section, "Filled") + labeled(section, "Uncertain"))
    .filter(line => line.contains(" as {title}"))
    .map(line => line[..2].to_int() else panic("only an original fills anything"))
}

fn expect_best_assignment(plan: Plan, section: Str) {
  var used = List<Int>(), gaps = List<Text>()
  for paper in plan.papers() {
    fillers = fillers_of(section, paper.title)
    expect fillers.size <= 1 and fillers.all(at => plan.can_fill(plan.files[at], paper))
    if fillers.is_empty() and not plan.optional.has(paper) { gaps.push(paper.title) }
    used += fillers
  }

  expect Set.of(used).size == used.size and used.size == plan.most_filled(plan.papers())
  expect plan.required().size - gaps.size == plan.most_filled(plan.required())

  needed = plan.letters_needed
  referees = min(needed, head_count(plan.files.filter_map(planned => plan.referee_of(planned))))
  letters = fillers_of(section, "Reference letter")
  expect letters.size == referees
  expect head_count(letters.filter_map(at => plan.referee_of(plan.files[at]))) == referees
  if referees < needed {
    gaps.push("{needed - referees} of {needed} reference letter{if needed > 1 { "s" } else { "" }}")
  }

  expect labeled(section, "Missing") == gaps
  expect section.starts_with("ana_perez: incomplete") == not gaps.is_empty()
}

fn expect_every_file_named(plan: Plan, anas: Str, bens: Str) {
  for at, planned in plan.files {
    name = file_name(at)
    expect anas.contains(": {name} ")
    expect anas.contains("  Duplicate: {copy_name(at)} has the same text as {name}")
      == planned.is_copied
    expect anas.contains("  Wrong applicant: {name} ") == planned.is_bens
    expect bens.contains("  Filed elsewhere: ana_perez/{name} ") == planned.is_bens
  }
}

fn expect_true_report(plan: Plan) {
  scenarios.run(main, autostart: false, scene: () => {
    write_file("search.json", plan.search_json())
    write_file("in/ana_perez/.keep", "")
    if plan.files.any(planned => planned.is_bens) { write_file("in/ben_okafor/.keep", "") }
    for file in plan.written() { write_file("in/ana_perez/{file.name}", file.text) }

    run = run_command("search.json in --all")
    sections = run.stdout.split_text("\n\n")
    expect_best_assignment(plan, sections[0])
    expect_every_file_named(plan, sections[0], sections[1])

    // Without --all, only sure matches and spare letters are left out.
    brief = run_command("search.json in")
    findings = run.stdout.lines().filter(line => line.starts_with("  ") and line[2] != ' ')
    problems =
      findings.filter(line => not (line.starts_with("  Filled") or line.starts_with("  Spare")))
    expect brief.stdout.lines().filter(line => findings.has(line)) == problems
    expect run.exit_code == (if problems.is_empty() { 0 } else { 1 })
      and brief.exit_code == run.exit_code
  })
}

test "reports what a person who knew each file would" (plan: Plan) with scenarios {
  expect_true_report(plan)
}

// Half of the drawn files are Ben's, which leaves too few to compete for Ana's places.
test "and does so when all the files are the applicant's own" (plan: Plan) with scenarios {
  files = plan.files.map(planned => plans.Planned { ..planned, is_bens: false })
  expect_true_report(Plan { ..plan, files })
}

test "and however two files fit three documents, any of which may be optional" with scenarios {
  subsets: List<plans.Papers> = [
    [],
    [:cv],
    [:research],
    [:teaching],
    [:cv, :research],
    [:cv, :teaching],
    [:research, :teaching],
    [:cv, :research, :teaching],
  ]
  optional = subsets[each(0..subsets.size)]
  files = [each(1..subsets.size), each(1..subsets.size)].map(at => plans.Planned {
    content: :paper(subsets[at]),
    length: 25,
    is_bens: false,
    is_copied: false,
  })

  documents: plans.DocumentLimits = [:open, :open, :open]
  expect_true_report(Plan { documents, optional, letter_limits: :open, letters_needed: 0, files })
}

test "and for every length against every limit" with scenarios {
  limits = each(plans.Limits.all)
  length = each(23..=27)
  contents: List<plans.Content> = [:paper([:cv]), :letter(spellings.Spelling { referee: :jane })]
  files =
    contents.map(content => plans.Planned { content, length, is_bens: false, is_copied: false })
  expect_true_report(Plan { documents: [limits], letter_limits: limits, letters_needed: 1, files })
}

test "a stray or unreadable file alone needs attention" with scenarios {
  (path, line) = each(
    ("in/stray.txt", "In no applicant's folder: stray.txt"),
    ("in/perez_ana/scan.pdf", "perez_ana: complete, but needs a look"),
  )
  with_tool(() => {
    write_file(path, "%PDF-1.7")
    run = run_command("search.json in")
    expect run.exit_code == 1 and run.stdout.lines().has(line)
  })
}

test "a wrong command line exits with 2" with scenarios {
  with_tool(() => {
    run = run_command(each("search.json", "search.json in --best"))
    expect run.exit_code == 2 and run.stdout == ""
  })
}

test "a folder that can't even be looked up doesn't stop the others' check" with scenarios {
  with_tool(() => {
    write_file("in/okafor_ben/a.txt", cv("Ben Okafor"))
    main_host().edit_disk(disk => { disk.denied = ["in/okafor_ben"] })
    run = run_command("search.json in")
    expect run.stderr == "" and run.exit_code == 1
    expect run.stdout.contains("  Unreadable: the whole folder: access is denied\n")
    expect run.stdout.contains("perez_ana: complete\n")
  })
}

test "nor does anything else outside an applicant's own folder" with scenarios {
  path = each(".trash", "stray.txt", "okafor_ben", "okafor_ben/more", "okafor_ben/more/a.txt")
  with_tool(() => {
    for name in [".trash/a.txt", "stray.txt", "okafor_ben/more/a.txt"] {
      write_file("in/{name}", cv("Ben Okafor"))
    }

    main_host().edit_disk(disk => { disk.denied = ["in/{path}"] })
    run = run_command("search.json in")
    expect run.exit_code == 1 and run.stdout.lines().has("perez_ana: complete")
    expect run.stdout.count("  Unreadable: ") == if path == ".trash" { 0 } else { 1 }
  })
}

test "two phrases alone are little to go on" with scenarios {
  document = `{"name": "Teaching statement", "phrases": ["my students", "my courses"]}`
  search = "\{\"documents\": [{document}], \"letters\": \{\"count\": 0}}"
  text = "Ana Perez\n\nIn my courses, my students go into the field.\n"
  Run { search, files: [("perez_ana/a.txt", text)] }.expect_report(1, """
    perez_ana: complete, but needs a look
      Uncertain: a.txt as Teaching statement
        evidence: phrase "my students", phrase "my courses"
        doubt: there's little to go on

    1 packet: 0 complete, 1 to look at, 0 incomplete
    """)
}

test "every applicant whom a misfiled letter fits is told" with scenarios {
  files: List<Stored> = [
    ("perez_ana/a.txt", greeting + note("Jane Smith", "Wei Zhang")),
    ("zhang_wei_1/.keep", ""),
    ("zhang_wei_2/.keep", ""),
  ]
  Run { search: letters_search(0), files }.expect_report(1, """
    perez_ana: complete, but needs a look
      Wrong applicant: a.txt (Reference letter) seems to belong to zhang_wei_1 or zhang_wei_2

    zhang_wei_1: complete, but needs a look
      Filed elsewhere: perez_ana/a.txt (Reference letter) seems to belong here

    zhang_wei_2: complete, but needs a look
      Filed elsewhere: perez_ana/a.txt (Reference letter) seems to belong here

    3 packets: 0 complete, 3 to look at, 0 incomplete
    """)
}

test "a doubtful letter on either side doesn't displace a sure one" with scenarios {
  files: List<Stored> = [
    ("perez_ana/a.txt", greeting + note("Bob\nRobert Hale")),
    ("perez_ana/b.txt", greeting + note("Jane Smith")),
    ("perez_ana/c.txt", greeting + note("Bill\nWilliam Ford")),
  ]
  Run { search: letters_search(1), files, all: true }.expect_report(0, """
    perez_ana: complete
      Spare: a.txt (Robert Hale) is a letter beyond those needed
      Spare: c.txt (William Ford) is a letter beyond those needed
      Filled: b.txt as Reference letter from Jane Smith
        evidence: phrase "recommend", phrase "I recommend", signature "Jane Smith"

    1 packet: 1 complete, 0 to look at, 0 incomplete
    """)
}

fn lines_for(plan: Plan, rulings: [Ruling]) -> Text {
  var lines = ""
  for ruling in rulings {
    name = file_name(ruling.file)
    written = plan.written().first_where(file => file.name == name) else panic("it's in the plan")
    file: Stored = ("ana_perez/{name}", written.text)
    lines.add(match ruling.said {
      :paper(paper) => taking_as(file, paper.title)
      :letter(referee) => taking_from(file, referee.line().replace("\t", `\t`))
      :ignore => ignoring(file)
      :stale => taking_from((file.0, "{file.1}\n"), "Raj Rao")
    })
  }

  lines
}

// Going from the last line to the first, each decided file takes its place if that's still free.
fn expect_decided_first(plan: Plan, last: [Ruling], section: Str) {
  var filled = List<plans.Paper>(), referees = List<spellings.Referee>()
  for ruling in last.reversed() {
    planned = plan.files[ruling.file]
    if ruling.said is :paper(paper) and plan.can_fill(planned, paper) and not filled.has(paper) {
      expect fillers_of(section, paper.title) == [Int(ruling.file)]
      filled.push(paper)
    }

    // Whom initials stand for depends on the other letters, so each is taken to use up a place.
    if ruling.said is :letter(_) and plan.referee_of(planned) is some(signer) {
      may_repeat = referees.any(other => other == signer.referee)
      if signer.layout.has_given_name and not may_repeat and referees.size < plan.letters_needed {
        expect fillers_of(section, "Reference letter").has(Int(ruling.file))
      }

      referees.push_unique(signer.referee)
      if not signer.layout.has_given_name and signer.referee is :jane | :john {
        referees.push_unique(if signer.referee is :jane { :john } else { :jane })
      }
    }
  }
}

// Ben's folder has the same files as Ana's, under the same names.
fn write_twice(plan: Plan) {
  write_file("search.json", plan.search_json())
  for folder in ["ana_perez", "ben_okafor"] {
    write_file("in/{folder}/.keep", "")
    for file in plan.written() { write_file("in/{folder}/{file.name}", file.text) }
  }
}

fn lines_without(section: Str, label: Str) -> List<Text> {
  section.lines()[1..].filter(line => not line.starts_with("  {label}: ")).map(line => "{line}")
}

fn expect_true_decided_report(drawn: Plan, drawn_rulings: [Ruling]) {
  // An ignored file's copy would take its place, which another test covers.
  rulings = drawn.usable(drawn_rulings)
  last = plans.last_of(rulings)
  var plan = copy drawn
  for ruling in last {
    if ruling.said is :ignore { plan.files[ruling.file].is_copied = false }
  }

  scenarios.run(main, autostart: false, scene: () => {
    write_twice(plan)
    write_file("d", lines_for(plan, rulings))
    before = run_command("search.json in --all").stdout
    after = run_command("search.json in --all --decisions d").stdout
    [anas, bens, _] = after.split_text("\n\n") else panic("there are two packets and their totals")
    expect_best_assignment(plan.decided(rulings), anas)
    expect_decided_first(plan.decided(rulings), last, anas)
    for at in 0..plan.files.size {
      said = last.first_where(ruling => Int(ruling.file) == at)?.said
      expect anas.contains("  Changed: {file_name(at)} ") == (said == :stale)
      expect anas.contains("  Ignored: {file_name(at)}") == (said == :ignore)
    }

    expect lines_without(bens, "Filed elsewhere")
      == lines_without(before.split_text("\n\n")[1], "Filed elsewhere")
  })
}

test "reports what a person who knew each file and decision would" (plan: Plan, rulings: Rulings)
    with scenarios {
  expect_true_decided_report(plan, rulings)
}

test "and does so when no limit keeps decided files from competing" (plan: Plan, rulings: Rulings)
    with scenarios {
  documents = plan.documents.map(_ => plans.Limits.open)
  expect_true_decided_report(Plan { ..plan, documents, letter_limits: :open }, rulings)
}

test "an ignored file might as well be gone, and a stale line unwritten" (
  plan: Plan,
  drawn: Rulings,
) with scenarios {
  rulings = plan.usable(drawn).map(ruling => Ruling {
    ..ruling,
    said: if ruling.said is :paper(_) | :stale { :stale } else { :ignore },
  })

  scenarios.run(main, autostart: false, scene: () => {
    write_twice(plan)
    write_file("d", lines_for(plan, rulings))
    decided = run_command("search.json in --all --decisions d").stdout
    for ruling in plans.last_of(rulings).filter(ruling => ruling.said is :ignore) {
      main_host().edit_disk(disk => {
        _ = disk.files.swap_remove("in/ana_perez/{file_name(ruling.file)}")
      })
    }

    findings = decided.lines().filter(line => line.starts_with("  "))
    expect findings.filter(
      line => not (line.starts_with("  Ignored: ") or line.starts_with("  Changed: "))
    ) == run_command("search.json in --all").stdout.lines().filter(line => line.starts_with("  "))
  })
}

const inviting_search = `{"documents": [{"name": "Curriculum vitae", "headings": ["Education"]}, {"name": "Diversity statement", "headings": ["Outreach"], "file_names": ["diversity"], "max_words": 20, "optional": true}, {"name": "Teaching statement", "headings": ["Mentoring"]}], "letters": {"count": 1}}`

// A CV, a teaching statement and a letter, which are all that `inviting_search` requires.
fn required_of(folder: Str, name: Str) -> List<Stored> {
  [
    ("{folder}/cv.txt", "{name}\n\nEducation\nPhD in geology, 2024.\n"),
    ("{folder}/teach.txt", "Teaching statement\n{name}\n\nI teach in the field.\n"),
    ("{folder}/ref.txt", "Dear Colleagues,\n\nI recommend {name}.\n\nSincerely,\nJane Smith\n"),
  ]
}

const anas_required = required_of("perez_ana", "Ana Perez")
const bens_required = required_of("okafor_ben", "Ben Okafor")

const anas_diversity: Stored =
  ("perez_ana/d.txt", "Diversity statement\nAna Perez\n\nI run a summer school.\n")

test "a packet is complete with an optional document, or without it" with scenarios {
  run = Run {
    search: inviting_search,
    files: anas_required + bens_required + [anas_diversity],
    all: true,
  }

  run.expect_report(0, """
    okafor_ben: complete
      Filled: cv.txt as Curriculum vitae
        evidence: heading "Education"
      Filled: teach.txt as Teaching statement
        evidence: title "Teaching statement"
      Filled: ref.txt as Reference letter from Jane Smith
        evidence: phrase "recommend", phrase "I recommend", file name "ref", signature "Jane Smith"

    perez_ana: complete
      Filled: cv.txt as Curriculum vitae
        evidence: heading "Education"
      Filled: d.txt as Diversity statement
        evidence: title "Diversity statement"
      Filled: teach.txt as Teaching statement
        evidence: title "Teaching statement"
      Filled: ref.txt as Reference letter from Jane Smith
        evidence: phrase "recommend", phrase "I recommend", file name "ref", signature "Jane Smith"

    2 packets: 2 complete, 0 to look at, 0 incomplete
    """)
}

test "it isn't missing beside what is, and makes up for nothing" with scenarios {
  files = [anas_required[0], anas_required[2], anas_diversity] + bens_required[..2]
  Run { search: inviting_search, files }.expect_report(1, """
    okafor_ben: incomplete
      Missing: 1 of 1 reference letter

    perez_ana: incomplete
      Missing: Teaching statement

    2 packets: 0 complete, 0 to look at, 2 incomplete
    """)
}

test "a doubtful or overlong file for an optional document needs a look" with scenarios {
  more = "It meets for two weeks in July, and takes twelve pupils.\nTwo now study geology.\n"
  sent: List<Stored> = [
    (anas_diversity.0, anas_diversity.1 + more),
    ("okafor_ben/diversity.txt", "I run a summer school.\n"),
  ]
  Run { search: inviting_search, files: anas_required + bens_required + sent }.expect_report(1, """
    okafor_ben: complete, but needs a look
      Uncertain: diversity.txt as Diversity statement
        evidence: file name "diversity"
        doubt: there's little to go on

    perez_ana: complete, but needs a look
      Not counted: d.txt as Diversity statement: it has 24 words, and the limit is 20

    2 packets: 0 complete, 2 to look at, 0 incomplete
    """)
}

test "so does a misfiled one" with scenarios {
  misfiled: Stored = ("okafor_ben/d.txt", anas_diversity.1)
  run = Run { search: inviting_search, files: anas_required + bens_required + [misfiled] }
  run.expect_report(1, """
    okafor_ben: complete, but needs a look
      Wrong applicant: d.txt (Diversity statement) seems to belong to perez_ana

    perez_ana: complete, but needs a look
      Filed elsewhere: okafor_ben/d.txt (Diversity statement) seems to belong here

    2 packets: 0 complete, 2 to look at, 0 incomplete
    """)
}

test "and a second one, that fits less well" with scenarios {
  weaker: Stored = ("perez_ana/a.txt", "Ana Perez\n\nOutreach\nI visit schools.\n")
  run = Run { search: inviting_search, files: anas_required + [weaker, anas_diversity] }
  run.expect_report(1, """
    perez_ana: complete, but needs a look
      Duplicate: a.txt as Diversity statement: another file already fills that

    1 packet: 0 complete, 1 to look at, 0 incomplete
    """)
}

test "and one that must be named, and isn't" with scenarios {
  search = inviting_search.replace(`"optional"`, `"named": true, "optional"`)
  unnamed: Stored = ("perez_ana/d.txt", "Diversity statement\n\nI run a summer school.\n")
  Run { search, files: anas_required + bens_required + [unnamed] }.expect_report(1, """
    okafor_ben: complete

    perez_ana: complete, but needs a look
      Uncertain: d.txt as Diversity statement
        evidence: title "Diversity statement"
        doubt: it isn't headed or signed with this applicant's name

    2 packets: 1 complete, 1 to look at, 0 incomplete
    """)
}

test "a decision may name an optional document" with scenarios {
  decided: List<Stored> = [
    ("perez_ana/scan.txt", "I run a summer school.\n"),
    (
      "perez_ana/ref.txt",
      "Dear Colleagues,\n\nWe recommend Ana Perez.\n\nSincerely,\nJane Smith and Tom Lee\n",
    ),
  ]
  lines = [taking_as(decided[0], "Diversity statement"), taking_from(decided[1], "Tom Lee")]
  run = Run {
    search: inviting_search,
    files: decided + anas_required[..2],
    decided: lines,
    all: true,
  }

  run.expect_report(0, """
    perez_ana: complete
      Filled: cv.txt as Curriculum vitae
        evidence: heading "Education"
      Filled: scan.txt as Diversity statement
        evidence: your decision
      Filled: teach.txt as Teaching statement
        evidence: title "Teaching statement"
      Filled: ref.txt as Reference letter from Tom Lee
        evidence: your decision

    1 packet: 1 complete, 0 to look at, 0 incomplete
    """)
}

test "a document that isn't optional is required" with scenarios {
  run = Run { search: inviting_search.replace("true", "false"), files: anas_required }
  run.expect_report(1, """
    perez_ana: incomplete
      Missing: Diversity statement

    1 packet: 0 complete, 0 to look at, 1 incomplete
    """)
}

test "letters can't be optional" with scenarios {
  with_tool(() => {
    write_file("search.json", search_json.replace(`"count"`, `"optional": true, "count"`))
    run = run_command("search.json in")
    expect run.exit_code == 2 and run.stdout == "" and run.stderr.contains("letters")
  })
}

test "a file goes to a requirement that needs it, unless it's decided otherwise" with scenarios {
  both: Stored = (anas_diversity.0, "{anas_diversity.1}\nMentoring\nI advise six.\n")
  files = [anas_required[0], anas_required[2], both]
  Run { search: inviting_search, files }.expect_report(1, """
    perez_ana: complete, but needs a look
      Uncertain: d.txt as Teaching statement
        evidence: heading "Mentoring"
        doubt: it also resembles Diversity statement, by title "Diversity statement"

    1 packet: 0 complete, 1 to look at, 0 incomplete
    """)
  run = Run { search: inviting_search, files, decided: [taking_as(both, "Diversity statement")] }
  run.expect_report(1, """
    perez_ana: incomplete
      Missing: Teaching statement

    1 packet: 0 complete, 0 to look at, 1 incomplete
    """)
}

test "Maria das Neves can sign, and Das and Do are still names" with scenarios {
  files: List<Stored> = [
    ("das_anil/a.txt", note("João do Nascimento", "Anil Das")),
    ("das_anil/b.txt", note("Siti binti Ahmad", "Anil Das")),
    ("das_anil/c.txt", note("Lan Do", "Anil Das")),
    ("do_minh/a.txt", note("Juan de los Santos", "Minh Do")),
    ("do_minh/b.txt", note("Gerard 't Hooft", "Minh Do")),
    ("do_minh/c.txt", note("Mira Das", "Minh Do")),
    ("perez_ana/a.txt", note("Maria das Neves")),
    ("perez_ana/b.txt", "Referee: Neves, Maria das\n\nI recommend Ana Perez.\n\n"),
    ("perez_ana/c.txt", "Referee: Lucia de las Heras\n\nI recommend Ana Perez.\n\n"),
  ]
  Run { search: letters_search(3), files, all: true }.expect_report(1, """
    das_anil: complete
      Filled: a.txt as Reference letter from João do Nascimento
        evidence: phrase "recommend", phrase "I recommend", signature "João do Nascimento"
      Filled: b.txt as Reference letter from Siti binti Ahmad
        evidence: phrase "recommend", phrase "I recommend", signature "Siti binti Ahmad"
      Filled: c.txt as Reference letter from Lan Do
        evidence: phrase "recommend", phrase "I recommend", signature "Lan Do"

    do_minh: complete
      Filled: a.txt as Reference letter from Juan de los Santos
        evidence: phrase "recommend", phrase "I recommend", signature "Juan de los Santos"
      Filled: b.txt as Reference letter from Gerard 't Hooft
        evidence: phrase "recommend", phrase "I recommend", signature "Gerard 't Hooft"
      Filled: c.txt as Reference letter from Mira Das
        evidence: phrase "recommend", phrase "I recommend", signature "Mira Das"

    perez_ana: incomplete
      Missing: 1 of 3 reference letters
      Same referee: b.txt (Maria das Neves) repeats a.txt (Maria das Neves)
      Filled: a.txt as Reference letter from Maria das Neves
        evidence: phrase "recommend", phrase "I recommend", signature "Maria das Neves"
      Filled: c.txt as Reference letter from Lucia de las Heras
        evidence: phrase "recommend", phrase "I recommend", signature "Lucia de las Heras"

    3 packets: 2 complete, 0 to look at, 1 incomplete
    """)
}

test "a letter isn't said to be able to fill a gap if its referee already counts" with scenarios {
  files: List<Stored> = [
    ("okafor_ben/a.txt", note("Jane Smith", "Ben Okafor")),
    ("okafor_ben/b.txt", "Cover letter\n\nI recommend Ben Okafor.\n\nSincerely,\nRaj Rao\n"),
    ("perez_ana/a.txt", note("Jane Smith")),
    ("perez_ana/b.txt", "Cover letter\n\nI recommend Ana Perez.\n\nSincerely,\nJane Smith\n"),
  ]
  search = `{"documents": [{"name": "Cover letter"}], "letters": {"count": 2}}`
  Run { search, files }.expect_report(1, """
    okafor_ben: incomplete
      Missing: 1 of 2 reference letters
        b.txt could fill this, but is needed for Cover letter
      Uncertain: b.txt as Cover letter
        evidence: title "Cover letter"
        doubt: it also resembles Reference letter, by phrase "recommend", phrase "I recommend", signature "Raj Rao"
        doubt: somebody other than the applicant signed it

    perez_ana: incomplete
      Missing: 1 of 2 reference letters
      Uncertain: b.txt as Cover letter
        evidence: title "Cover letter"
        doubt: it also resembles Reference letter, by phrase "recommend", phrase "I recommend", signature "Jane Smith"
        doubt: somebody other than the applicant signed it

    2 packets: 0 complete, 0 to look at, 2 incomplete
    """)
}
