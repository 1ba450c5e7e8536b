// Runs the real main on a simulated machine, for the tests of every subject.
import server/scenarios { CommandResult, run_command, write_file }
import ./decisions
import ./main
import ./samples { cover, cv, letter, search_json }

// A file's path inside the folder of applications, and its text.
pub type Stored = (Text, Text)

// `decided` is the lines of a file of decisions.
pub data Run { search: Text, files: List<Stored>, decided: List<Text> = [], all: Bool = false }

pub fn Run.expect_report(self, exit_code: u8, report: Str) {
  scenarios.run(main.main, autostart: false, scene: () => {
    write_file("search.json", @search)
    for (path, text) in @files { write_file("in/{path}", text) }

    var command = if @all { "search.json in --all" } else { "search.json in" }
    if not @decided.is_empty() {
      write_file("decisions.jsonl", @decided.join(""))
      command.add(" --decisions decisions.jsonl")
    }

    expect run_command(command) == CommandResult { exit_code, stdout: "{report}\n" }
  })
}

fn line_for(file: Stored, field: Str) -> Text {
  "\{\"file\":\"{file.0}\",\"sha256\":\"{decisions.hash(file.1)}\",{field}}\n"
}

pub fn ignoring(file: Stored) -> Text { line_for(file, `"ignore":true`) }
pub fn taking_as(file: Stored, name: Str) -> Text { line_for(file, "\"as\":\"{name}\"") }

pub fn taking_from(file: Stored, name: Str) -> Text { line_for(file, "\"from\":\"{name}\"") }

pub fn letters_search(count: Int) -> Text {
  "\{\"documents\": [], \"letters\": \{\"count\": {count}}}"
}

pub const greeting = "Dear Colleagues,\n\n"

// A remark keeps two letters with one signer from being copies.
pub fn note(signer: Str, subject: Str = "Ana Perez", remark: Str = "") -> Text {
  body = "I recommend {subject}. {remark}"
  "{body.trim()}\n\nSincerely,\n{signer}\n"
}

// Ana's files a.txt, b.txt and so on, each of which is a different letter.
pub fn notes_signed(signers: [Str]) -> List<Stored> {
  List.filled_by(signers.size, at => {
    text = greeting + note(signers[at], remark: "This is note {at + 1}.")
    ("ana_perez/{file_at(at)}", text)
  })
}

fn file_at(at: Int) -> Text { "{"abcd"[at..at + 1]}.txt" }

// Each signer's letter is a sure one, from the referee with the same position in `names`.
pub fn expect_referees(signers: [Str], names: [Str]) {
  var report = "ana_perez: complete\n"
  for at, name in names {
    report.add("  Filled: {file_at(at)} as Reference letter from {name}\n")
    report.add("    evidence: phrase \"recommend\", phrase \"I recommend\", signature \"{name}\"\n")
  }

  report.add("\n1 packet: 1 complete, 0 to look at, 0 incomplete")
  run = Run { search: letters_search(names.size), files: notes_signed(signers), all: true }
  run.expect_report(0, report)
}

// The search only asks for letters, and Ana's packet is incomplete, with just these findings.
pub fn expect_gaps(needed: Int, files: [Stored], gaps: [Str]) {
  totals = "1 packet: 0 complete, 0 to look at, 1 incomplete"
  report = "ana_perez: incomplete\n  {gaps.join("\n  ")}\n\n{totals}"
  Run { search: letters_search(needed), files }.expect_report(1, report)
}

// Starts with one complete packet, whose files' names say nothing.
pub fn with_tool(scene: fn()) {
  scenarios.run(main.main, autostart: false, scene: () => {
    write_file("search.json", search_json)
    write_file("in/perez_ana/a.txt", cv())
    write_file("in/perez_ana/b", cover())
    write_file("in/perez_ana/more/c.txt", letter("Jane Smith"))
    write_file("in/perez_ana/more/d.txt", letter("Tom Lee"))
    write_file("in/perez_ana/.DS_Store", "\0")
    scene()
  })
}

pub fn refusal(message: Str) -> CommandResult {
  CommandResult { exit_code: 2, stderr: "packets: {message}\n" }
}

pub const cv_search = `{"documents": [{"name": "Curriculum vitae", "headings": ["Education"]}], "letters": {"count": 0}}`

pub fn cv_headed(top: Str, year: Int = 2021) -> Text { "{top}\n\nEducation\nPhD {year}\n" }
