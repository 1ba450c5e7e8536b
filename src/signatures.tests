import ./sample_signatures { Case, Choices, plain_signatures, signer }

test "finds the name under a closing" {
  closing = each(
    "Sincerely,\n",
    "With best regards\n\n\n",
    "Yours truly, ",
    "Best,\n[signed on paper]\n",
    "Thank you,\nJane\n",
  )
  name = each(
    "Jane Smith",
    "/s/ Prof. Dr. Jane Smith, Chair",
    "Jane Smith Ph.D. (she/her)",
    "Smith, Jane",
    "Jane Smith - Professor of Geology",
  )
  expect signer("Dear all,\nHello.\n{closing}{name}\nNorth University\n") == "Jane Smith"
}

test "keeps the name's words, and only the addresses below the closing" {
  expect find("jobs@here.edu\nSincerely,\nJosé A. van Dam\nEmail:JVD@north.edu.") == Signature {
    written: "José A. van Dam",
    name: ["jose", "a", "van", "dam"],
    unspaced_name: "joseavandam",
    emails: ["jvd@north.edu"],
    line: "José A. van Dam",
    closing_line: 1,
  }
}

test "uses a header only if nobody signed" {
  header = "From: \"Smith, Jane\" <js@north.edu>\nHello.\n"
  expect signer(header) == "Jane Smith"
  expect signer("{header}Sincerely,\nTom Lee") == "Tom Lee"
}

test "doesn't take a post, an office or a sentence for a name" {
  below = each(
    "",
    "Jane",
    "Prof. Smith",
    "Associate Professor\nComputer Science",
    "North University",
    "Jane\nSenior Research Scientist",
    "P.S. She is superb",
    "Cc: Tom Lee",
    "4 March 2026",
  )
  expect signer("Sincerely,\n{below}") is none
  expect signer("Best Paper Award\nJane Smith") is none
}

test "any text can be searched" (text: Str) { _ = find("{text}\nSincerely,\n{text}") }

test "a file full of closings is read in time" { expect signer("Best\n".repeat(50_000)) is none }

test "a surname and its particles aren't a full name" {
  surname = each("van Dam", "de la Cruz", "le")
  expect signer("From: {surname}, Dr. Eva") == "Eva {surname}"
  expect signer("Sincerely,\nDr. {surname}\nEva {surname}") == "Eva {surname}"
  expect signer("Sincerely,\nDr. {surname}") is none
  expect signer("Sincerely,\nVan Morrison, Arts") == "Van Morrison"
}

test "a verdict isn't a name, though a name may have a word of one" {
  verdict = each("Outstanding! Outstanding", "Strong Hire", "DO NOT HIRE", "Excellent Physicist")
  expect signer("{each("best\n", "Sincerely,\n", "Referee: ")}{verdict}") is none
  name = each("Anna Strong", "Larry Brilliant", "Do Van Minh")
  expect signer("Sincerely,\n{name}") == name
}

test "a second closing isn't the signer under the first" {
  expect signer("Thank you for your consideration.\n\nYours Sincerely,\nProf. Smith") is none
}

const closings: List<Text> = [
  "Thank you for your consideration.",
  "Many Thanks",
  "Yours Sincerely,",
  "BEST REGARDS",
  "With Warm Wishes,",
  "Very Truly Yours",
  "Respectfully Submitted,",
  "Cordially,",
]

test "more closings before the last never change who signed" (chosen: Choices) {
  lead = chosen.map(n => "{closings[Int(n) % closings.size]}\n").join("")
  for (plain, name) in plain_signatures {
    expect (lead, plain, signer(lead + plain)) == (lead, plain, name)
  }
}

test "a mark or an aside is no part of the name" {
  line = each("(Dr.) Jane Smith", "[signed] Jane Smith", "/s/Jane Smith", "Jane (Jenny) Smith")
  expect signer("Sincerely,\n{line}\nVice Provost") == "Jane Smith"
  expect signer("Sincerely,\nDr. Smith (Chair)\tDr. Rao") is none
}

test "nor is it, wherever it stands before the name is full" {
  aside = each("(Dr.)", "(Mrs)", "[signed]", "(Signed Electronically)", "(Jenny)", "/s/", "/S/")
  lead = each("Sincerely,\n", "Referee: ")
  for (plain, name) in plain_signatures.filter(((_, name)) => name is not none) {
    parts = ["Prof."] + plain.words().map(word => "{word}")
    for at in 0..=2 {
      line = "{parts[..at].join(" ")} {aside} {parts[at..].join(" ")}".trim()
      expect (line, signer("{lead}{line}\nVice Provost")) == (line, name)
    }
  }
}

test "an ordinary ending gives the signer no rival" {
  ending = each(
    "Sincerely,\nBen",
    "Sincerely,\nDr. Okafor",
    "Sincerely,\n[Signature Image]",
    "Sincerely,\n(Signed Electronically)",
    "Thank you.\n\nSincerely,",
    "Overall:\nBest\nBrilliant\nSincerely,",
    "Thank you for your time.\nPlease call me if I can help.\nSincerely,",
    "Thanks, Ben\n\nThe letter follows.\nSincerely,",
    "Best,\nB. Okafor\n\nThe letter follows.\nSincerely,",
  )
  expect find("{ending}\nBenjamin Okafor, Vice Provost\nMarine Biology")?.has_rival == false
}

// Lines that say how a letter was signed, or take leave, and name nobody.
const nameless_lines: List<Text> = [
  "Electronically Signed",
  "Digitally signed by",
  "E-Signed Original",
  "Signature On File",
  "Signature Not Verified",
  "Signature Available Upon Request",
  "Signature Intentionally Left Blank",
  "Regards From Boston",
  "Gratitude Always,",
  "Original Signature Redacted",
  "Signed With Adobe Acrobat",
  "Signed electronically on 3 May 2026",
  "Electronic Signature: 2026-05-03",
  "(Signed Electronically)",
  "This letter is valid without a signature.",
  "A signature is not required",
  "With Deep Gratitude,",
  "In Sincere Appreciation",
  "With Great Respect and Appreciation,",
  "Warmest Personal Regards,",
]

// Each ending has a bar wherever such a line could stand.
const endings: List<Text> = [
  "Sincerely,\n|NAME\nMarine Biology",
  "With gratitude,\n|NAME",
  "Thank you.\n|With appreciation\n\n|NAME\njs@north.edu",
  "Sincerely,\n|[ink]\n|NAME\n|Vice Provost",
  "Sincerely,{"\n".repeat(20)}|NAME",
  "Hello.\n|Referee: NAME",
]

fn in_case(line: Str, case: Case) -> Text {
  match case {
    :usual => line
    :upper => line.upper_ascii()
    :lower => line.lower_ascii()
  }
}

test "no lines that name nobody change who signed, or put it in doubt" (
  chosen: Choices,
  case: Case,
) {
  set_time_limit(120s)
  lines =
    chosen.map(n => "{in_case(nameless_lines[Int(n) % nameless_lines.size], case)}\n").join("")
  for ending in endings {
    for (plain, name) in plain_signatures.filter(((_, name)) => name is not none) {
      text = ending.replace("|", lines).replace("NAME", plain)
      expect (text, signer(text), find(text)?.has_rival) == (text, name, false)
    }
  }
}

test "nor does such a line make a signer of what wasn't one" {
  line = in_case(nameless_lines[each(0..nameless_lines.size)], each(Case.all))
  expect signer("Sincerely,\n{line}{each("", "\nDr. Smith\nMarine Biology")}") is none
  expect signer("Hello.\n{line}\nJane Smith") is none
  expect read_typed(line) is none
}

test "a line that says how it was signed may have the name too" {
  form = each(
    "NAME (signed)",
    "NAME [Signature On File]",
    "NAME, signed electronically",
    "NAME Electronically Signed",
    "Digitally signed by NAME",
    "DIGITALLY SIGNED BY NAME Date: 2026.11.02",
    "Electronically signed by: NAME on 3 May 2026",
    "[Signed by NAME]",
    "THIS LETTER WAS SIGNED BY NAME",
    "Signed Electronically NAME",
    "Signature of NAME",
    "Referee's signature: NAME",
    "Signature On File - NAME",
    "Warmest Personal Regards, NAME",
  )
  for (plain, name) in plain_signatures.filter(((_, name)) => name is not none) {
    for lead in ["Sincerely,\n", "Referee: "] {
      text = "{lead}{form.replace("NAME", plain)}\nMarine Biology"
      expect (text, signer(text), find(text)?.has_rival) == (text, name, false)
    }
  }
}

test "an unknown particle can be typed with a capital" {
  expect signer("Sincerely,\nDafydd ap Gwilym") is none
  expect read_typed("Dafydd Ap Gwilym")?.written == "Dafydd Ap Gwilym"
}

test "a mark is a whole word, with or without accents" {
  expect signer("Sincerely,\nSígned as designed\nJane Smith") == "Jane Smith"
  expect signer("Sincerely,\nSigne Beauregards") == "Signe Beauregards"
}

const scraps: List<Text> = [
  "Signed", "signature", "Regards", " on behalf of ", "(for ", " by ", " for ", " of ", " and ",
  " With ", "Jane Smith", "Dr.", " ", ",", ":", "(", ")", "[", "]", "\t", "—", "\n", "From:", "é",
  "'t",
]

test "any jumble of such wording can be read" (chosen: List<u8>) {
  text = "Sincerely,\n{chosen.map(n => scraps[Int(n) % scraps.size]).join("")}"
  for found in [find(text), find_principal(text)].filter_map(found => found)
      + names_under_closing(text) {
    expect not found.name.any(key => key is "signed" | "signature" | "regards")
  }
}
