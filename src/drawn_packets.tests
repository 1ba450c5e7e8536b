// Compares the whole command with the slow model in plans.tests, on drawn searches and packets.
import server/scenarios { main_host, run_command, write_file }
import ./main
import ./plans { Plan, Ruling, Rulings, copy_name, file_name }
import ./runs { Stored, ignoring, taking_as, taking_from }
import ./spellings { head_count }

// What follows the label on each such line.
fn labeled(section: Str, label: Str) -> List<Text> {
  section.lines().filter_map(line => line.strip_prefix("  {label}: ").map(rest => "{rest}"))
}

// The positions of the files that are said to fill this.
fn fillers_of(section: Str, title: Str) -> List<Int> {
  (labeled(section, "Filled") + labeled(section, "Uncertain"))
    .filter(line => line.contains(" as {title}"))
    .map(line => line[..2].to_int() else panic("only an original fills anything"))
}

fn expect_best_assignment(plan: Plan, section: Str) {
  var used = List<Int>(), gaps = List<Text>()
  for paper in plan.papers() {
    fillers = fillers_of(section, paper.title)
    expect fillers.size <= 1 and fillers.all(at => plan.can_fill(plan.files[at], paper))
    if fillers.is_empty() and not plan.optional.has(paper) { gaps.push(paper.title) }
    used += fillers
  }

  expect Set.of(used).size == used.size and used.size == plan.most_filled(plan.papers())
  expect plan.required().size - gaps.size == plan.most_filled(plan.required())

  needed = plan.letters_needed
  referees = min(needed, head_count(plan.files.filter_map(planned => plan.referee_of(planned))))
  letters = fillers_of(section, "Reference letter")
  expect letters.size == referees
  expect head_count(letters.filter_map(at => plan.referee_of(plan.files[at]))) == referees
  if referees < needed {
    gaps.push("{needed - referees} of {needed} reference letter{if needed > 1 { "s" } else { "" }}")
  }

  expect labeled(section, "Missing") == gaps
  expect section.starts_with("ana_perez: incomplete") == not gaps.is_empty()
}

fn expect_every_file_named(plan: Plan, anas: Str, bens: Str) {
  for at, planned in plan.files {
    name = file_name(at)
    expect anas.contains(": {name} ")
    expect anas.contains("  Duplicate: {copy_name(at)} has the same text as {name}")
      == planned.is_copied
    expect anas.contains("  Wrong applicant: {name} ") == planned.is_bens
    expect bens.contains("  Filed elsewhere: ana_perez/{name} ") == planned.is_bens
  }
}

fn expect_true_report(plan: Plan) {
  scenarios.run(main.main, autostart: false, scene: () => {
    write_file("search.json", plan.search_json())
    write_file("in/ana_perez/.keep", "")
    if plan.files.any(planned => planned.is_bens) { write_file("in/ben_okafor/.keep", "") }
    for file in plan.written() { write_file("in/ana_perez/{file.name}", file.text) }

    run = run_command("search.json in --all")
    sections = run.stdout.split_text("\n\n")
    expect_best_assignment(plan, sections[0])
    expect_every_file_named(plan, sections[0], sections[1])

    // Without --all, only sure matches and spare letters are left out.
    brief = run_command("search.json in")
    findings = run.stdout.lines().filter(line => line.starts_with("  ") and line[2] != ' ')
    problems =
      findings.filter(line => not (line.starts_with("  Filled") or line.starts_with("  Spare")))
    expect brief.stdout.lines().filter(line => findings.has(line)) == problems
    expect run.exit_code == (if problems.is_empty() { 0 } else { 1 })
      and brief.exit_code == run.exit_code
  })
}

test "reports what a person who knew each file would" (plan: Plan) with scenarios {
  expect_true_report(plan)
}

// Half of the drawn files are Ben's, which leaves too few to compete for Ana's places.
test "and does so when all the files are the applicant's own" (plan: Plan) with scenarios {
  files = plan.files.map(planned => plans.Planned { ..planned, is_bens: false })
  expect_true_report(Plan { ..plan, files })
}

test "and however two files fit three documents, any of which may be optional" with scenarios {
  subsets: List<plans.Papers> = [
    [],
    [:cv],
    [:research],
    [:teaching],
    [:cv, :research],
    [:cv, :teaching],
    [:research, :teaching],
    [:cv, :research, :teaching],
  ]
  optional = subsets[each(0..subsets.size)]
  files = [each(1..subsets.size), each(1..subsets.size)].map(at => plans.Planned {
    content: :paper(subsets[at]),
    length: 25,
    is_bens: false,
    is_copied: false,
  })

  documents: plans.DocumentLimits = [:open, :open, :open]
  expect_true_report(Plan { documents, optional, letter_limits: :open, letters_needed: 0, files })
}

test "and for every length against every limit" with scenarios {
  limits = each(plans.Limits.all)
  length = each(23..=27)
  contents: List<plans.Content> = [:paper([:cv]), :letter(spellings.Spelling { referee: :jane })]
  files =
    contents.map(content => plans.Planned { content, length, is_bens: false, is_copied: false })
  expect_true_report(Plan { documents: [limits], letter_limits: limits, letters_needed: 1, files })
}

fn lines_for(plan: Plan, rulings: [Ruling]) -> Text {
  var lines = ""
  for ruling in rulings {
    name = file_name(ruling.file)
    written = plan.written().first_where(file => file.name == name) else panic("it's in the plan")
    file: Stored = ("ana_perez/{name}", written.text)
    lines.add(match ruling.said {
      :paper(paper) => taking_as(file, paper.title)
      :letter(referee) => taking_from(file, referee.line().replace("\t", `\t`))
      :ignore => ignoring(file)
      :stale => taking_from((file.0, "{file.1}\n"), "Raj Rao")
    })
  }

  lines
}

// Going from the last line to the first, each decided file takes its place if that's still free.
fn expect_decided_first(plan: Plan, last: [Ruling], section: Str) {
  var filled = List<plans.Paper>(), referees = List<spellings.Referee>()
  for ruling in last.reversed() {
    planned = plan.files[ruling.file]
    if ruling.said is :paper(paper) and plan.can_fill(planned, paper) and not filled.has(paper) {
      expect fillers_of(section, paper.title) == [Int(ruling.file)]
      filled.push(paper)
    }

    // Whom initials stand for depends on the other letters, so each is taken to use up a place.
    if ruling.said is :letter(_) and plan.referee_of(planned) is some(signer) {
      may_repeat = referees.any(other => other == signer.referee)
      if signer.layout.has_given_name and not may_repeat and referees.size < plan.letters_needed {
        expect fillers_of(section, "Reference letter").has(Int(ruling.file))
      }

      referees.push_unique(signer.referee)
      if not signer.layout.has_given_name and signer.referee is :jane | :john {
        referees.push_unique(if signer.referee is :jane { :john } else { :jane })
      }
    }
  }
}

// Ben's folder has the same files as Ana's, under the same names.
fn write_twice(plan: Plan) {
  write_file("search.json", plan.search_json())
  for folder in ["ana_perez", "ben_okafor"] {
    write_file("in/{folder}/.keep", "")
    for file in plan.written() { write_file("in/{folder}/{file.name}", file.text) }
  }
}

fn lines_without(section: Str, label: Str) -> List<Text> {
  section.lines()[1..].filter(line => not line.starts_with("  {label}: ")).map(line => "{line}")
}

fn expect_true_decided_report(drawn: Plan, drawn_rulings: [Ruling]) {
  // An ignored file's copy would take its place, which another test covers.
  rulings = drawn.usable(drawn_rulings)
  last = plans.last_of(rulings)
  var plan = copy drawn
  for ruling in last {
    if ruling.said is :ignore { plan.files[ruling.file].is_copied = false }
  }

  scenarios.run(main.main, autostart: false, scene: () => {
    write_twice(plan)
    write_file("d", lines_for(plan, rulings))
    before = run_command("search.json in --all").stdout
    after = run_command("search.json in --all --decisions d").stdout
    [anas, bens, _] = after.split_text("\n\n") else panic("there are two packets and their totals")
    expect_best_assignment(plan.decided(rulings), anas)
    expect_decided_first(plan.decided(rulings), last, anas)
    for at in 0..plan.files.size {
      said = last.first_where(ruling => Int(ruling.file) == at)?.said
      expect anas.contains("  Changed: {file_name(at)} ") == (said == :stale)
      expect anas.contains("  Ignored: {file_name(at)}") == (said == :ignore)
    }

    expect lines_without(bens, "Filed elsewhere")
      == lines_without(before.split_text("\n\n")[1], "Filed elsewhere")
  })
}

test "reports what a person who knew each file and decision would" (plan: Plan, rulings: Rulings)
    with scenarios {
  expect_true_decided_report(plan, rulings)
}

test "and does so when no limit keeps decided files from competing" (plan: Plan, rulings: Rulings)
    with scenarios {
  documents = plan.documents.map(_ => plans.Limits.open)
  expect_true_decided_report(Plan { ..plan, documents, letter_limits: :open }, rulings)
}

test "an ignored file might as well be gone, and a stale line unwritten" (
  plan: Plan,
  drawn: Rulings,
) with scenarios {
  rulings = plan.usable(drawn).map(ruling => Ruling {
    ..ruling,
    said: if ruling.said is :paper(_) | :stale { :stale } else { :ignore },
  })

  scenarios.run(main.main, autostart: false, scene: () => {
    write_twice(plan)
    write_file("d", lines_for(plan, rulings))
    decided = run_command("search.json in --all --decisions d").stdout
    for ruling in plans.last_of(rulings).filter(ruling => ruling.said is :ignore) {
      main_host().edit_disk(disk => {
        _ = disk.files.swap_remove("in/ana_perez/{file_name(ruling.file)}")
      })
    }

    findings = decided.lines().filter(line => line.starts_with("  "))
    expect findings.filter(
      line => not (line.starts_with("  Ignored: ") or line.starts_with("  Changed: "))
    ) == run_command("search.json in --all").stdout.lines().filter(line => line.starts_with("  "))
  })
}
