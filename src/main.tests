// These tests run the real main on a simulated machine.
import server/scenarios { CommandResult, main_host, run_command, write_file }
import ./runs { Run, Stored, greeting, letters_search, note, refusal, with_tool }
import ./samples { cv, letter, search_json }

test "a complete packet exits with 0" with scenarios {
  with_tool(() => {
    expect run_command("search.json in") == CommandResult {
      stdout: "perez_ana: complete\n\n1 packet: 1 complete, 0 to look at, 0 incomplete\n",
    }

    expect run_command("search.json in --all").stdout
      .contains("Filled: more/d.txt as Reference letter from Tom Lee\n")
  })
}

test "files that can't be checked are named, safely" with scenarios {
  with_tool(() => {
    write_file("in/perez_ana/scan\n\u{1b}.pdf", "%PDF-1.7")
    write_file("in/stray.txt", letter("Raj Rao"))
    main_host().edit_disk(disk => { disk.denied = ["in/perez_ana/a.txt"] })
    expect run_command("search.json in") == CommandResult {
      exit_code: 1,
      stdout: """
        perez_ana: incomplete
          Missing: CV
          Unreadable: a.txt: access is denied
          Unreadable: scan\u{fffd}\u{fffd}.pdf: not plain text

        In no applicant's folder: stray.txt
        1 packet: 0 complete, 0 to look at, 1 incomplete

        """,
    }
  })
}

fn search_with_names(names: Str) -> Text {
  search_json.replace(`"letters"`, "\"applicants\": {names}, \"letters\"")
}

test "the coordinator can name the applicant of a numbered folder" with scenarios {
  with_tool(() => {
    write_file("in/17/a.txt", cv("Ben Okafor"))
    expect run_command("search.json in").stdout.count("  No name: ") == 1

    write_file("search.json", search_with_names(`{"17": ["Ben Okafor"]}`))
    write_file("in/perez_ana/e.txt", letter("Raj Rao", "Ben Okafor"))
    expect run_command("search.json in").stdout
      .contains("e.txt (Reference letter) seems to belong to 17\n")
  })
}

test "a check that can't be made exits with 2" with scenarios {
  with_tool(() => {
    write_file("typo.json", search_with_names(`{"71": ["Ben Okafor"]}`))
    write_file("bad.json", search_json.replace("8", "-8"))
    expect run_command("x in") == refusal(`"x": no such file or folder`)
    expect run_command("search.json x") == refusal(`"x": no such file or folder`)
    expect run_command("search.json in/perez_ana/more")
      == refusal("there are no applicants' folders to check")
    expect run_command("typo.json in")
      == refusal(`"applicants" lists "71", but there's no such folder`)
    expect run_command("bad.json in")
      == refusal(`bad.json: "documents[0].max_words": can't be negative`)
  })
}

test "a stray or unreadable file alone needs attention" with scenarios {
  (path, line) = each(
    ("in/stray.txt", "In no applicant's folder: stray.txt"),
    ("in/perez_ana/scan.pdf", "perez_ana: complete, but needs a look"),
  )
  with_tool(() => {
    write_file(path, "%PDF-1.7")
    run = run_command("search.json in")
    expect run.exit_code == 1 and run.stdout.lines().has(line)
  })
}

test "a wrong command line exits with 2" with scenarios {
  with_tool(() => {
    run = run_command(each("search.json", "search.json in --best"))
    expect run.exit_code == 2 and run.stdout == ""
  })
}

test "a folder that can't even be looked up doesn't stop the others' check" with scenarios {
  with_tool(() => {
    write_file("in/okafor_ben/a.txt", cv("Ben Okafor"))
    main_host().edit_disk(disk => { disk.denied = ["in/okafor_ben"] })
    run = run_command("search.json in")
    expect run.stderr == "" and run.exit_code == 1
    expect run.stdout.contains("  Unreadable: the whole folder: access is denied\n")
    expect run.stdout.contains("perez_ana: complete\n")
  })
}

test "nor does anything else outside an applicant's own folder" with scenarios {
  path = each(".trash", "stray.txt", "okafor_ben", "okafor_ben/more", "okafor_ben/more/a.txt")
  with_tool(() => {
    for name in [".trash/a.txt", "stray.txt", "okafor_ben/more/a.txt"] {
      write_file("in/{name}", cv("Ben Okafor"))
    }

    main_host().edit_disk(disk => { disk.denied = ["in/{path}"] })
    run = run_command("search.json in")
    expect run.exit_code == 1 and run.stdout.lines().has("perez_ana: complete")
    expect run.stdout.count("  Unreadable: ") == if path == ".trash" { 0 } else { 1 }
  })
}

test "two phrases alone are little to go on" with scenarios {
  document = `{"name": "Teaching statement", "phrases": ["my students", "my courses"]}`
  search = "\{\"documents\": [{document}], \"letters\": \{\"count\": 0}}"
  text = "Ana Perez\n\nIn my courses, my students go into the field.\n"
  Run { search, files: [("perez_ana/a.txt", text)] }.expect_report(1, """
    perez_ana: complete, but needs a look
      Uncertain: a.txt as Teaching statement
        evidence: phrase "my students", phrase "my courses"
        doubt: there's little to go on

    1 packet: 0 complete, 1 to look at, 0 incomplete
    """)
}

test "every applicant whom a misfiled letter fits is told" with scenarios {
  files: List<Stored> = [
    ("perez_ana/a.txt", greeting + note("Jane Smith", "Wei Zhang")),
    ("zhang_wei_1/.keep", ""),
    ("zhang_wei_2/.keep", ""),
  ]
  Run { search: letters_search(0), files }.expect_report(1, """
    perez_ana: complete, but needs a look
      Wrong applicant: a.txt (Reference letter) seems to belong to zhang_wei_1 or zhang_wei_2

    zhang_wei_1: complete, but needs a look
      Filed elsewhere: perez_ana/a.txt (Reference letter) seems to belong here

    zhang_wei_2: complete, but needs a look
      Filed elsewhere: perez_ana/a.txt (Reference letter) seems to belong here

    3 packets: 0 complete, 3 to look at, 0 incomplete
    """)
}

test "a doubtful letter on either side doesn't displace a sure one" with scenarios {
  files: List<Stored> = [
    ("perez_ana/a.txt", greeting + note("Bob\nRobert Hale")),
    ("perez_ana/b.txt", greeting + note("Jane Smith")),
    ("perez_ana/c.txt", greeting + note("Bill\nWilliam Ford")),
  ]
  Run { search: letters_search(1), files, all: true }.expect_report(0, """
    perez_ana: complete
      Spare: a.txt (Robert Hale) is a letter beyond those needed
      Spare: c.txt (William Ford) is a letter beyond those needed
      Filled: b.txt as Reference letter from Jane Smith
        evidence: phrase "recommend", phrase "I recommend", signature "Jane Smith"

    1 packet: 1 complete, 0 to look at, 0 incomplete
    """)
}

test "Maria das Neves can sign, and Das and Do are still names" with scenarios {
  files: List<Stored> = [
    ("das_anil/a.txt", note("João do Nascimento", "Anil Das")),
    ("das_anil/b.txt", note("Siti binti Ahmad", "Anil Das")),
    ("das_anil/c.txt", note("Lan Do", "Anil Das")),
    ("do_minh/a.txt", note("Juan de los Santos", "Minh Do")),
    ("do_minh/b.txt", note("Gerard 't Hooft", "Minh Do")),
    ("do_minh/c.txt", note("Mira Das", "Minh Do")),
    ("perez_ana/a.txt", note("Maria das Neves")),
    ("perez_ana/b.txt", "Referee: Neves, Maria das\n\nI recommend Ana Perez.\n\n"),
    ("perez_ana/c.txt", "Referee: Lucia de las Heras\n\nI recommend Ana Perez.\n\n"),
  ]
  Run { search: letters_search(3), files, all: true }.expect_report(1, """
    das_anil: complete
      Filled: a.txt as Reference letter from João do Nascimento
        evidence: phrase "recommend", phrase "I recommend", signature "João do Nascimento"
      Filled: b.txt as Reference letter from Siti binti Ahmad
        evidence: phrase "recommend", phrase "I recommend", signature "Siti binti Ahmad"
      Filled: c.txt as Reference letter from Lan Do
        evidence: phrase "recommend", phrase "I recommend", signature "Lan Do"

    do_minh: complete
      Filled: a.txt as Reference letter from Juan de los Santos
        evidence: phrase "recommend", phrase "I recommend", signature "Juan de los Santos"
      Filled: b.txt as Reference letter from Gerard 't Hooft
        evidence: phrase "recommend", phrase "I recommend", signature "Gerard 't Hooft"
      Filled: c.txt as Reference letter from Mira Das
        evidence: phrase "recommend", phrase "I recommend", signature "Mira Das"

    perez_ana: incomplete
      Missing: 1 of 3 reference letters
      Same referee: b.txt (Maria das Neves) repeats a.txt (Maria das Neves)
      Filled: a.txt as Reference letter from Maria das Neves
        evidence: phrase "recommend", phrase "I recommend", signature "Maria das Neves"
      Filled: c.txt as Reference letter from Lucia de las Heras
        evidence: phrase "recommend", phrase "I recommend", signature "Lucia de las Heras"

    3 packets: 2 complete, 0 to look at, 1 incomplete
    """)
}

test "a letter isn't said to be able to fill a gap if its referee already counts" with scenarios {
  files: List<Stored> = [
    ("okafor_ben/a.txt", note("Jane Smith", "Ben Okafor")),
    ("okafor_ben/b.txt", "Cover letter\n\nI recommend Ben Okafor.\n\nSincerely,\nRaj Rao\n"),
    ("perez_ana/a.txt", note("Jane Smith")),
    ("perez_ana/b.txt", "Cover letter\n\nI recommend Ana Perez.\n\nSincerely,\nJane Smith\n"),
  ]
  search = `{"documents": [{"name": "Cover letter"}], "letters": {"count": 2}}`
  Run { search, files }.expect_report(1, """
    okafor_ben: incomplete
      Missing: 1 of 2 reference letters
        b.txt could fill this, but is needed for Cover letter
      Uncertain: b.txt as Cover letter
        evidence: title "Cover letter"
        doubt: it also resembles Reference letter, by phrase "recommend", phrase "I recommend", signature "Raj Rao"
        doubt: somebody other than the applicant signed it

    perez_ana: incomplete
      Missing: 1 of 2 reference letters
      Uncertain: b.txt as Cover letter
        evidence: title "Cover letter"
        doubt: it also resembles Reference letter, by phrase "recommend", phrase "I recommend", signature "Jane Smith"
        doubt: somebody other than the applicant signed it

    2 packets: 0 complete, 0 to look at, 2 incomplete
    """)
}
