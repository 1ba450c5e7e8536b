import server/scenarios
import ../runs { Run, Stored, letters_search, note }
import ../sample_signatures { Case, Choices, plain_signatures, signer }

test "a line such as Electronically Signed isn't the referee" with scenarios {
  files: List<Stored> = [
    ("perez_ana/a.txt", note("Electronically Signed\nRaj Rao")),
    (
      "perez_ana/b.txt",
      "I recommend Ana Perez.\n\nThank you for your consideration.\n\nWith Gratitude,\nJane Smith\n",
    ),
    ("perez_ana/c.txt", note("Digitally signed by Tom Lee\nDate: 2026.11.02")),
    ("perez_ana/d.txt", "I recommend Ana Perez.\n\nWith appreciation,\nIda Berg\n"),
    ("perez_ana/e.txt", note("Eva Fox (signed)")),
    (
      "perez_ana/f.txt",
      "I recommend Ana Perez.\n\nThank you.\n\nWarmest Personal Regards,\nOmar Haddad\n",
    ),
  ]
  Run { search: letters_search(6), files, all: true }.expect_report(0, """
    perez_ana: complete
      Filled: a.txt as Reference letter from Raj Rao
        evidence: phrase "recommend", phrase "I recommend", signature "Raj Rao"
      Filled: b.txt as Reference letter from Jane Smith
        evidence: phrase "recommend", phrase "I recommend", signature "Jane Smith"
      Filled: c.txt as Reference letter from Tom Lee
        evidence: phrase "recommend", phrase "I recommend", signature "Tom Lee"
      Filled: d.txt as Reference letter from Ida Berg
        evidence: phrase "recommend", phrase "I recommend", signature "Ida Berg"
      Filled: e.txt as Reference letter from Eva Fox
        evidence: phrase "recommend", phrase "I recommend", signature "Eva Fox"
      Filled: f.txt as Reference letter from Omar Haddad
        evidence: phrase "recommend", phrase "I recommend", signature "Omar Haddad"

    1 packet: 1 complete, 0 to look at, 0 incomplete
    """)
}

test "a mark or an aside is no part of the name" {
  line = each("(Dr.) Jane Smith", "[signed] Jane Smith", "/s/Jane Smith", "Jane (Jenny) Smith")
  expect signer("Sincerely,\n{line}\nVice Provost") == "Jane Smith"
  expect signer("Sincerely,\nDr. Smith (Chair)\tDr. Rao") is none
}

test "nor is it, wherever it stands before the name is full" {
  aside = each("(Dr.)", "(Mrs)", "[signed]", "(Signed Electronically)", "(Jenny)", "/s/", "/S/")
  lead = each("Sincerely,\n", "Referee: ")
  for (plain, name) in plain_signatures.filter(((_, name)) => name is not none) {
    parts = ["Prof."] + plain.words().map(word => "{word}")
    for at in 0..=2 {
      line = "{parts[..at].join(" ")} {aside} {parts[at..].join(" ")}".trim()
      expect (line, signer("{lead}{line}\nVice Provost")) == (line, name)
    }
  }
}

// Lines that say how a letter was signed, or take leave, and name nobody.
const nameless_lines: List<Text> = [
  "Electronically Signed",
  "Digitally signed by",
  "E-Signed Original",
  "Signature On File",
  "Signature Not Verified",
  "Signature Available Upon Request",
  "Signature Intentionally Left Blank",
  "Regards From Boston",
  "Gratitude Always,",
  "Original Signature Redacted",
  "Signed With Adobe Acrobat",
  "Signed electronically on 3 May 2026",
  "Electronic Signature: 2026-05-03",
  "(Signed Electronically)",
  "This letter is valid without a signature.",
  "A signature is not required",
  "With Deep Gratitude,",
  "In Sincere Appreciation",
  "With Great Respect and Appreciation,",
  "Warmest Personal Regards,",
]

// Each ending has a bar wherever such a line could stand.
const endings: List<Text> = [
  "Sincerely,\n|NAME\nMarine Biology",
  "With gratitude,\n|NAME",
  "Thank you.\n|With appreciation\n\n|NAME\njs@north.edu",
  "Sincerely,\n|[ink]\n|NAME\n|Vice Provost",
  "Sincerely,{"\n".repeat(20)}|NAME",
  "Hello.\n|Referee: NAME",
]

fn in_case(line: Str, case: Case) -> Text {
  match case {
    :usual => line
    :upper => line.upper_ascii()
    :lower => line.lower_ascii()
  }
}

test "no lines that name nobody change who signed, or put it in doubt" (
  chosen: Choices,
  case: Case,
) {
  set_time_limit(120s)
  lines =
    chosen.map(n => "{in_case(nameless_lines[Int(n) % nameless_lines.size], case)}\n").join("")
  for ending in endings {
    for (plain, name) in plain_signatures.filter(((_, name)) => name is not none) {
      text = ending.replace("|", lines).replace("NAME", plain)
      expect (text, signer(text), find(text)?.has_rival) == (text, name, false)
    }
  }
}

test "nor does such a line make a signer of what wasn't one" {
  line = in_case(nameless_lines[each(0..nameless_lines.size)], each(Case.all))
  expect signer("Sincerely,\n{line}{each("", "\nDr. Smith\nMarine Biology")}") is none
  expect signer("Hello.\n{line}\nJane Smith") is none
  expect read_raw_line(line) is none
}

test "a line that says how it was signed may have the name too" {
  form = each(
    "NAME (signed)",
    "NAME [Signature On File]",
    "NAME, signed electronically",
    "NAME Electronically Signed",
    "Digitally signed by NAME",
    "DIGITALLY SIGNED BY NAME Date: 2026.11.02",
    "Electronically signed by: NAME on 3 May 2026",
    "[Signed by NAME]",
    "THIS LETTER WAS SIGNED BY NAME",
    "Signed Electronically NAME",
    "Signature of NAME",
    "Referee's signature: NAME",
    "Signature On File - NAME",
    "Warmest Personal Regards, NAME",
  )
  for (plain, name) in plain_signatures.filter(((_, name)) => name is not none) {
    for lead in ["Sincerely,\n", "Referee: "] {
      text = "{lead}{form.replace("NAME", plain)}\nMarine Biology"
      expect (text, signer(text), find(text)?.has_rival) == (text, name, false)
    }
  }
}

test "a mark is a whole word, with or without accents" {
  expect signer("Sincerely,\nSígned as designed\nJane Smith") == "Jane Smith"
  expect signer("Sincerely,\nSigne Beauregards") == "Signe Beauregards"
}
