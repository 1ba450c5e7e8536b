import ./sample_signatures { Choices, plain_signatures, signer }

test "finds the name under a closing" {
  closing = each(
    "Sincerely,\n",
    "With best regards\n\n\n",
    "Yours truly, ",
    "Best,\n[signed on paper]\n",
    "Thank you,\nJane\n",
  )
  name = each(
    "Jane Smith",
    "/s/ Prof. Dr. Jane Smith, Chair",
    "Jane Smith Ph.D. (she/her)",
    "Smith, Jane",
    "Jane Smith - Professor of Geology",
  )
  expect signer("Dear all,\nHello.\n{closing}{name}\nNorth University\n") == "Jane Smith"
}

test "keeps the name's words, and only the addresses below the closing" {
  expect find("jobs@here.edu\nSincerely,\nJosé A. van Dam\nEmail:JVD@north.edu.") == Signature {
    written: "José A. van Dam",
    name: ["jose", "a", "van", "dam"],
    unspaced_name: "joseavandam",
    emails: ["jvd@north.edu"],
    line: "José A. van Dam",
    closing_line: 1,
  }
}

test "doesn't take a post, an office or a sentence for a name" {
  below = each(
    "",
    "Jane",
    "Prof. Smith",
    "Associate Professor\nComputer Science",
    "North University",
    "Jane\nSenior Research Scientist",
    "P.S. She is superb",
    "Cc: Tom Lee",
    "4 March 2026",
  )
  expect signer("Sincerely,\n{below}") is none
  expect signer("Best Paper Award\nJane Smith") is none
}

test "any text can be searched" (text: Str) { _ = find("{text}\nSincerely,\n{text}") }

test "a file full of closings is read in time" { expect signer("Best\n".repeat(50_000)) is none }

test "a verdict isn't a name, though a name may have a word of one" {
  verdict = each("Outstanding! Outstanding", "Strong Hire", "DO NOT HIRE", "Excellent Physicist")
  expect signer("{each("best\n", "Sincerely,\n", "Referee: ")}{verdict}") is none
  name = each("Anna Strong", "Larry Brilliant", "Do Van Minh")
  expect signer("Sincerely,\n{name}") == name
}

test "a second closing isn't the signer under the first" {
  expect signer("Thank you for your consideration.\n\nYours Sincerely,\nProf. Smith") is none
}

const closings: List<Text> = [
  "Thank you for your consideration.",
  "Many Thanks",
  "Yours Sincerely,",
  "BEST REGARDS",
  "With Warm Wishes,",
  "Very Truly Yours",
  "Respectfully Submitted,",
  "Cordially,",
]

test "more closings before the last never change who signed" (chosen: Choices) {
  lead = chosen.map(n => "{closings[Int(n) % closings.size]}\n").join("")
  for (plain, name) in plain_signatures {
    expect (lead, plain, signer(lead + plain)) == (lead, plain, name)
  }
}

const scraps: List<Text> = [
  "Signed", "signature", "Regards", " on behalf of ", "(for ", " by ", " for ", " of ", " and ",
  " With ", "Jane Smith", "Dr.", " ", ",", ":", "(", ")", "[", "]", "\t", "—", "\n", "From:", "é",
  "'t",
]

test "any jumble of such wording can be read" (chosen: List<u8>) {
  text = "Sincerely,\n{chosen.map(n => scraps[Int(n) % scraps.size]).join("")}"
  for found in [find(text), find_principal(text)].filter_map(found => found)
      + names_under_closing(text) {
    expect not found.name.any(key => key is "signed" | "signature" | "regards")
  }
}
