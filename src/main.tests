// The command line, its exit codes, and files or folders that can't be read.
import server/scenarios { CommandResult, main_host, run_command, write_file }
import ./runs { Run, Stored, cv_search, refusal, with_tool }
import ./samples { cv, letter, search_json }

test "a complete packet exits with 0" with scenarios {
  with_tool(() => {
    expect run_command("search.json in") == CommandResult {
      stdout: "perez_ana: complete\n\n1 packet: 1 complete, 0 to look at, 0 incomplete\n",
    }

    expect run_command("search.json in --all").stdout
      .contains("Filled: more/d.txt as Reference letter from Tom Lee\n")
  })
}

test "files that can't be checked are named, safely" with scenarios {
  with_tool(() => {
    write_file("in/perez_ana/scan\n\u{1b}.pdf", "%PDF-1.7")
    write_file("in/stray.txt", letter("Raj Rao"))
    main_host().edit_disk(disk => { disk.denied = ["in/perez_ana/a.txt"] })
    expect run_command("search.json in") == CommandResult {
      exit_code: 1,
      stdout: """
        perez_ana: incomplete
          Missing: CV
          Unreadable: a.txt: access is denied
          Unreadable: scan\u{fffd}\u{fffd}.pdf: not plain text

        In no applicant's folder: stray.txt
        1 packet: 0 complete, 0 to look at, 1 incomplete

        """,
    }
  })
}

fn search_with_names(names: Str) -> Text {
  search_json.replace(`"letters"`, "\"applicants\": {names}, \"letters\"")
}

test "the coordinator can name the applicant of a numbered folder" with scenarios {
  with_tool(() => {
    write_file("in/17/a.txt", cv("Ben Okafor"))
    expect run_command("search.json in").stdout.count("  No name: ") == 1

    write_file("search.json", search_with_names(`{"17": ["Ben Okafor"]}`))
    write_file("in/perez_ana/e.txt", letter("Raj Rao", "Ben Okafor"))
    expect run_command("search.json in").stdout
      .contains("e.txt (Reference letter) seems to belong to 17\n")
  })
}

test "a check that can't be made exits with 2" with scenarios {
  with_tool(() => {
    write_file("typo.json", search_with_names(`{"71": ["Ben Okafor"]}`))
    write_file("bad.json", search_json.replace("8", "-8"))
    expect run_command("x in") == refusal(`"x": no such file or folder`)
    expect run_command("search.json x") == refusal(`"x": no such file or folder`)
    expect run_command("search.json in/perez_ana/more")
      == refusal("there are no applicants' folders to check")
    expect run_command("typo.json in")
      == refusal(`"applicants" lists "71", but there's no such folder`)
    expect run_command("bad.json in")
      == refusal(`bad.json: "documents[0].max_words": can't be negative`)
  })
}

test "a stray or unreadable file alone needs attention" with scenarios {
  (path, line) = each(
    ("in/stray.txt", "In no applicant's folder: stray.txt"),
    ("in/perez_ana/scan.pdf", "perez_ana: complete, but needs a look"),
  )
  with_tool(() => {
    write_file(path, "%PDF-1.7")
    run = run_command("search.json in")
    expect run.exit_code == 1 and run.stdout.lines().has(line)
  })
}

test "a wrong command line exits with 2" with scenarios {
  with_tool(() => {
    run = run_command(each("search.json", "search.json in --best"))
    expect run.exit_code == 2 and run.stdout == ""
  })
}

test "a folder that can't even be looked up doesn't stop the others' check" with scenarios {
  with_tool(() => {
    write_file("in/okafor_ben/a.txt", cv("Ben Okafor"))
    main_host().edit_disk(disk => { disk.denied = ["in/okafor_ben"] })
    run = run_command("search.json in")
    expect run.stderr == "" and run.exit_code == 1
    expect run.stdout.contains("  Unreadable: the whole folder: access is denied\n")
    expect run.stdout.contains("perez_ana: complete\n")
  })
}

test "nor does anything else outside an applicant's own folder" with scenarios {
  path = each(".trash", "stray.txt", "okafor_ben", "okafor_ben/more", "okafor_ben/more/a.txt")
  with_tool(() => {
    for name in [".trash/a.txt", "stray.txt", "okafor_ben/more/a.txt"] {
      write_file("in/{name}", cv("Ben Okafor"))
    }

    main_host().edit_disk(disk => { disk.denied = ["in/{path}"] })
    run = run_command("search.json in")
    expect run.exit_code == 1 and run.stdout.lines().has("perez_ana: complete")
    expect run.stdout.count("  Unreadable: ") == if path == ".trash" { 0 } else { 1 }
  })
}

test "a packet says what couldn't be checked, and what was of no use" with scenarios {
  files: List<Stored> = [
    ("0417/cv.txt", "Carla Mendes\n\nEducation\nPhD 2022\n"),
    ("perez_ana/cv.txt", "Ana Perez\n\nEducation\nPhD 2024\n"),
    ("perez_ana/scan.pdf", "%PDF-1.7\n"),
    ("perez_ana/blank.txt", "\n"),
    ("perez_ana/notes.txt", "Parking is behind the library.\n"),
    ("perez_ana/.hidden", "x\n"),
    ("stray.txt", "Ben Okafor\n"),
  ]
  Run { search: cv_search, files }.expect_report(1, """
    0417: complete, but needs a look
      No name: list this folder under "applicants", to check whose files these are

    perez_ana: complete, but needs a look
      Not counted: blank.txt is empty
      Not counted: notes.txt resembles no required document
      Unreadable: scan.pdf: not plain text

    In no applicant's folder: stray.txt
    2 packets: 0 complete, 2 to look at, 0 incomplete
    """)
}
