fn signer(text: Str) -> Text? { find(text).map(signature => signature.written) }

test "finds the name under a closing" {
  closing = each(
    "Sincerely,\n",
    "With best regards\n\n\n",
    "Yours truly, ",
    "Best,\n[signed on paper]\n",
    "Thank you,\nJane\n",
  )
  name = each(
    "Jane Smith",
    "/s/ Prof. Dr. Jane Smith, Chair",
    "Jane Smith Ph.D. (she/her)",
    "Smith, Jane",
    "Jane Smith - Professor of Geology",
  )
  expect signer("Dear all,\nHello.\n{closing}{name}\nNorth University\n") == "Jane Smith"
}

test "keeps the name's words, and only the addresses below the closing" {
  expect find("jobs@here.edu\nSincerely,\nJosé A. van Dam\nEmail:JVD@north.edu.") == Signature {
    written: "José A. van Dam",
    name: ["jose", "a", "van", "dam"],
    unspaced_name: "joseavandam",
    emails: ["jvd@north.edu"],
    closing_line: 1,
  }
}

test "uses a header only if nobody signed" {
  header = "From: \"Smith, Jane\" <js@north.edu>\nHello.\n"
  expect signer(header) == "Jane Smith"
  expect signer("{header}Sincerely,\nTom Lee") == "Tom Lee"
}

test "doesn't take a post, an office or a sentence for a name" {
  below = each(
    "",
    "Jane",
    "Prof. Smith",
    "Associate Professor\nComputer Science",
    "North University",
    "Jane\nSenior Research Scientist",
    "P.S. She is superb",
    "Cc: Tom Lee",
    "4 March 2026",
  )
  expect signer("Sincerely,\n{below}") is none
  expect signer("Best Paper Award\nJane Smith") is none
}

test "any text can be searched" (text: Str) { _ = find("{text}\nSincerely,\n{text}") }

test "a file full of closings is read in time" { expect signer("Best\n".repeat(50_000)) is none }
