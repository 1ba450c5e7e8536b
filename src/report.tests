import server/scenarios
import ./plans { Limits, Plan, Planned }
import ./runs { Run, Stored, greeting, letters_search, note }
import ./samples { ana_and_ben, cover, cv, letter, only_letters, small_search }

fn report_on(anas: [Text], bens: [Text]) -> Report {
  make(small_search(), ana_and_ben(), [], folder => {
    texts = if folder == "ana_perez" { anas } else { bens }
    Contents { files: List.filled_by(texts.size, at => File { name: "{at}.txt", text: texts[at] }) }
  })
}

fn full_packet(name: Str) -> List<Text> {
  [cv(name), cover(name), letter("Jane Smith", name), letter("Tom Lee", name)]
}

test "complete packets need no attention, even with a spare letter" {
  report = report_on(full_packet("Ana Perez") + [letter("Raj Rao")], full_packet("Ben Okafor"))
  expect not report.needs_attention()
  expect report.text(false)
    == "ana_perez: complete\n\nben_okafor: complete\n\n2 packets: 2 complete, 0 to look at, 0 incomplete\n"
  expect report.text(true).count("  Filled: ") == 8 and report.text(true).count("  Spare: ") == 1
}

test "both packets point to a misfiled letter, and neither counts it" {
  bens = full_packet("Ben Okafor")
  report = report_on(full_packet("Ana Perez") + [bens[3]], bens[..3])
  expect report.needs_attention()
  expect report.text(false) == """
    ana_perez: complete, but needs a look
      Wrong applicant: 4.txt (Reference letter) seems to belong to ben_okafor

    ben_okafor: incomplete
      Missing: 1 of 2 reference letters
      Filed elsewhere: ana_perez/4.txt (Reference letter) seems to belong here

    2 packets: 0 complete, 1 to look at, 1 incomplete

    """
}

fn report_with_opinion(opinion: Str) -> Text {
  texts = [
    cv(),
    cover(),
    letter("Jane Smith"),
    letter("J. Smith"),
    letter("Tom Lee", "Ana"),
    letter("Raj Rao", "Ben Okafor"),
    letter(""),
  ]
  report_on(texts.map(text => "{opinion}\n{text}\n{opinion}"), []).text(true)
}

test "praise and scorn give the same report" {
  expect report_with_opinion("Truly brilliant.")
    == report_with_opinion(each("Quite mediocre.", "Never hire."))
}

test "any texts can be reported on" (anas: List<Text>, ending: Str) {
  report = report_on(anas, full_packet("Ben Okafor").map(text => text + ending))
  expect report.text(true).starts_with("ana_perez: ")
}

fn report_of(plan: Plan, filler: [Text]) -> Text {
  wanted = search.parse(plan.search_json())
  make(wanted, ana_and_ben(), [], folder => {
    Contents { files: if folder == "ana_perez" { plan.written(filler) } else { [] } }
  }).text(true)
}

// Two capitalized words under "best" are a signature unless they're a verdict, so words that could
// be a name, such as Nobel, are in lower case.
const opinions: List<Text> = [
  "Brilliant", "Outstanding", "EXCELLENT", "best", "Top", "1%", "10/10", "Strongly", "Highly",
  "enthusiastically", "Exceptional", "nobel", "harvard", "nature", "award", "Hire", "Strong",
  "Not", "Never", "cannot", "Weak", "Mediocre", "POOR", "Worst", "Average", "2/10", "concerns",
  "reservations", "misconduct", "Reject", "retracted", "unfortunately",
]

type Ending = space | stop | exclamation | line
data Remark { choice: u8, ending: Ending }
type Remarks = List<Remark> where 1 <= it.size <= 12

fn Remark.text(self) -> Text {
  opinions[Int(@choice) % opinions.size] + [" ", ". ", "! ", "\n"][Int(@ending)]
}

test "no opinion in any file changes the report" (plan: Plan, remarks: Remarks) {
  expect report_of(plan, remarks.map(remark => remark.text())) == report_of(plan, ["and "])
}

test "nor does having more to say, where there's no limit" (drawn: Plan) {
  plan = Plan { ..drawn, documents: drawn.documents.map(_ => Limits.open), letter_limits: :open }
  longest = Plan { ..plan, files: plan.files.map(planned => Planned { ..planned, length: 27 }) }
  expect report_of(longest, ["and "]) == report_of(plan, ["and "])
}

// Every form of line that these packets can have. A score, a rank or a quotation would be a new
// one, so add to this list only what can't be read as a rating.
const line_forms: List<Text> = [
  "",
  "FOLDER: complete",
  "FOLDER: complete, but needs a look",
  "FOLDER: incomplete",
  "Missing: KIND",
  "Missing: N of N reference letter",
  "Missing: N of N reference letters",
  "FILE could fill this, but is needed for KIND",
  "Filed elsewhere: FOLDER/FILE seems to belong here",
  "Filed elsewhere: FOLDER/FILE (KIND) seems to belong here",
  "Wrong applicant: FILE seems to belong to FOLDER",
  "Wrong applicant: FILE (KIND) seems to belong to FOLDER",
  "Same referee: FILE (NAME) repeats FILE (NAME)",
  "Same referee: FILE (NAME) could repeat more than one other referee",
  "Duplicate: FILE has the same text as FILE",
  "Duplicate: FILE as KIND: another file already fills that",
  "Not counted: FILE resembles no required document",
  "Not counted: FILE as KIND: it has N words, and the minimum is N",
  "Not counted: FILE as KIND: it has N words, and the limit is N",
  "Not counted: FILE as KIND: no signature with a full name was found",
  "Not counted: FILE as KIND: the applicant signed it",
  "Uncertain: FILE as KIND",
  "Uncertain: FILE as KIND from NAME",
  "Spare: FILE (NAME) is a letter beyond those needed",
  "Filled: FILE as KIND",
  "Filled: FILE as KIND from NAME",
  `evidence: heading "KIND"`,
  `evidence: phrase "recommend", phrase "I recommend", signature "NAME"`,
  `doubt: it also resembles KIND, by heading "KIND"`,
  "doubt: the signer of FILE shares a name or an address",
  "N packets: N complete, N to look at, N incomplete",
]

// Puts a placeholder for each of the plan's names, and N for each number.
fn form_of(line: Str, plan: Plan) -> Text {
  var form = line.trim().replace("ana_perez", "FOLDER").replace("ben_okafor", "FOLDER")
  for at, planned in plan.files {
    form = form.replace(plans.copy_name(at), "FILE").replace(plans.file_name(at), "FILE")
    if planned.content is :letter(signer) {
      name = signer.name()
      form = form.replace("({name})", "(NAME)").replace("\"{name}\"", `"NAME"`)
      if form.strip_suffix(" from {name}") is some(start) { form = "{start} from NAME" }
    }
  }

  for paper in plan.papers() {
    form = form.replace(paper.title, "KIND").replace(paper.heading, "KIND")
  }

  form.replace("Reference letter", "KIND")
    .split(' ')
    .map(word => {
      digits = word.trim_suffix(",")
      if digits.to_int() is none { "{word}" } else { word.replace(digits, "N") }
    })
    .join(" ")
}

test "every line of a report has a form that rates nobody" (plan: Plan, remarks: Remarks) {
  for line in report_of(plan, remarks.map(remark => remark.text())).lines() {
    expect (line, line_forms.has(form_of(line, plan))) == (line, true)
  }
}

test "an opinion beside a signature isn't quoted with it" {
  signed = each(
    "Jane Smith, who is delighted",
    "Jane Smith (Strongly In Favour)",
    "Jane Smith - Top Candidate",
    "Jane Smith\nStrong Hire",
    "Jane Smith\n\nP.S. Do Not Hire",
    "Jane Smith\nOverall:\nBest\nHighly Recommended",
  )
  expect report_on([letter(signed)], []).text(true)
    == report_on([letter("Jane Smith")], []).text(true)
}

test "a letter beyond those needed is still noticed if it may be another applicant's" {
  bens = letter("Raj Rao", each("Ben Okafor, who worked with Ana Perez", "Dr. Okafor"))
  report = report_on(full_packet("Ana Perez") + [bens], full_packet("Ben Okafor"))
  expect report.needs_attention()
  expect report.text(false).contains("  Uncertain: 4.txt (Raj Rao) is a letter beyond those needed")
}

test "or if it repeats another that isn't needed" {
  extra = [letter("Raj Rao"), letter("R. Rao")]
  report = report_on(full_packet("Ana Perez") + extra, full_packet("Ben Okafor"))
  expect report.text(false).contains("  Same referee: 5.txt (R. Rao) repeats 4.txt (Raj Rao)\n")
}

table Subject | words: Str                 | is_plainly_anas: Bool {
  ana         | "Ana Perez"                | true
  given_name  | "Ana"                      | false
  stranger    | "Kim Young"                | false
  both        | "Ana Perez and Ben Okafor" | false
  ben         | "Ben Okafor"               | false
}

type Author = jane | tom | raj
data Sent { author: Author, subject: Subject }
type SentLetters = List<Sent> where it.size <= 6

test "however many are needed, only a letter that's plainly in order passes in silence" (
  sent: SentLetters,
  needed: plans.LetterCount,
) {
  files = List.filled_by(sent.size, at => File {
    name: "{at}.txt",
    text: "Note {at}. "
      + letter(["Jane Smith", "Tom Lee", "Raj Rao"][Int(sent[at].author)], sent[at].subject.words),
  })

  wanted = only_letters(needed)
  brief = make(wanted, ana_and_ben(), [], folder => {
    Contents { files: if folder == "ana_perez" { files } else { [] } }
  }).text(false)

  var silent = List<Sent>()
  for at, one in sent {
    if not brief.contains(": {at}.txt ") { silent.push(one) }
  }

  expect silent.all(one => one.subject.is_plainly_anas)
  expect Set.of(silent.map(one => one.author)).size == silent.size
}

// A line of a document, and whether it would head or sign it as Maria Garcia Lopez's.
const bylines: List<(Text, Bool)> = [
  ("Maria Garcia Lopez", true),
  ("GARCIALOPEZ, Maria | Geology", true),
  ("Dr. Maria Garcia, PhD", true),
  ("Maria Garcia Lopez and Ben Okafor", true),
  ("", false),
  ("Carla Mendes", false),
  ("B. Okafor", false),
  ("M. Lopez", false),
  ("Ana Garcia Lopez", false),
  ("Garcia Lopez, Ana", false),
  ("Prof. Smith", false),
  ("Maria Garcia Lopez was my student.", false),
]

fn report_on_maria(text: Str, named: Str) -> List<Text> {
  wanted = search.parse(
    "\{\"documents\": [\{\"name\": \"Vita\", \"phrases\": [\"my work\"]{named}}], \"letters\": \{\"count\": 0}}"
  )
  roster = Roster([Applicant("garcia_lopez_maria"), Applicant("okafor_ben")])
  report = make(wanted, roster, [], folder => {
    Contents { files: if folder == "okafor_ben" { [] } else { [File { name: "a.txt", text }] } }
  })

  report.sections[0].findings.flat_map(finding => [finding.summary] + finding.details)
}

test "marking a document as named adds a last doubt just where it's neither headed nor signed" {
  (top, is_headed) = bylines[each(0..bylines.size)]
  for (signed, is_signed) in bylines {
    for title in ["Vita\n", ""] {
      filler = "This is my work.\n".repeat(6)
      text = "{title}{top}\n{filler}Maria Garcia Lopez\nSincerely,\n{signed}"
      var expected = report_on_maria(text, "")
      expect report_on_maria(text, `, "named": false`) == expected
      if not (is_headed or is_signed) {
        expected.push("doubt: it isn't headed or signed with this applicant's name")
      }

      expect (text, report_on_maria(text, `, "named": true`)) == (text, expected)
    }
  }
}

test "an optional document that nobody sent changes nothing in the report" (plan: Plan) {
  invited = `{"name": "Portfolio", "optional": true}`
  json = plan.search_json().replace("}], ", "}, {invited}], ").replace("[]", "[{invited}]")
  wanted = search.parse(json)
  expect wanted.documents.size == plan.documents.size + 1
  expect make(wanted, ana_and_ben(), [], folder => {
    Contents { files: if folder == "ana_perez" { plan.written() } else { [] } }
  }).text(true) == report_of(plan, ["and "])
}

test "every applicant whom a misfiled letter fits is told" with scenarios {
  files: List<Stored> = [
    ("perez_ana/a.txt", greeting + note("Jane Smith", "Wei Zhang")),
    ("zhang_wei_1/.keep", ""),
    ("zhang_wei_2/.keep", ""),
  ]
  Run { search: letters_search(0), files }.expect_report(1, """
    perez_ana: complete, but needs a look
      Wrong applicant: a.txt (Reference letter) seems to belong to zhang_wei_1 or zhang_wei_2

    zhang_wei_1: complete, but needs a look
      Filed elsewhere: perez_ana/a.txt (Reference letter) seems to belong here

    zhang_wei_2: complete, but needs a look
      Filed elsewhere: perez_ana/a.txt (Reference letter) seems to belong here

    3 packets: 0 complete, 3 to look at, 0 incomplete
    """)
}
