import ./samples { ana_and_ben, cover, cv, letter, small_search }

fn report_on(anas: [Text], bens: [Text]) -> Report {
  make(small_search(), ana_and_ben(), [], folder => {
    texts = if folder == "ana_perez" { anas } else { bens }
    Contents { files: List.filled_by(texts.size, at => File { name: "{at}.txt", text: texts[at] }) }
  })
}

fn full_packet(name: Str) -> List<Text> {
  [cv(name), cover(name), letter("Jane Smith", name), letter("Tom Lee", name)]
}

test "complete packets need no attention, even with a spare letter" {
  report = report_on(full_packet("Ana Perez") + [letter("Raj Rao")], full_packet("Ben Okafor"))
  expect not report.needs_attention()
  expect report.text(false)
    == "ana_perez: complete\n\nben_okafor: complete\n\n2 packets: 2 complete, 0 to look at, 0 incomplete\n"
  expect report.text(true).count("  Filled: ") == 8 and report.text(true).count("  Spare: ") == 1
}

test "both packets point to a misfiled letter, and neither counts it" {
  bens = full_packet("Ben Okafor")
  report = report_on(full_packet("Ana Perez") + [bens[3]], bens[..3])
  expect report.needs_attention()
  expect report.text(false) == """
    ana_perez: complete, but needs a look
      Wrong applicant: 4.txt (Reference letter) seems to belong to ben_okafor

    ben_okafor: incomplete
      Missing: 1 of 2 reference letters
      Filed elsewhere: ana_perez/4.txt (Reference letter) seems to belong here

    2 packets: 0 complete, 1 to look at, 1 incomplete

    """
}

fn report_with_opinion(opinion: Str) -> Text {
  texts = [
    cv(),
    cover(),
    letter("Jane Smith"),
    letter("J. Smith"),
    letter("Tom Lee", "Ana"),
    letter("Raj Rao", "Ben Okafor"),
    letter(""),
  ]
  report_on(texts.map(text => "{opinion}\n{text}\n{opinion}"), []).text(true)
}

test "praise and scorn give the same report" {
  expect report_with_opinion("Truly brilliant.")
    == report_with_opinion(each("Quite mediocre.", "Never hire."))
}

test "any texts can be reported on" (anas: List<Text>, ending: Str) {
  report = report_on(anas, full_packet("Ben Okafor").map(text => text + ending))
  expect report.text(true).starts_with("ana_perez: ")
}
