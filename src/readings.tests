import server/scenarios
import ./checks { doubts_of, reading_of }
import ./runs { Run, Stored, note }
import ./samples { cover, cover_kind, cv, cv_kind, letter, small_search }

fn objection_to(text: Str, kind: Kind) -> Objection? {
  reading_of(text, "a.txt").objection(small_search(), kind)
}

test "length limits include their ends" {
  expect objection_to("word ".repeat(each(3, 8)), cv_kind) is none
  expect objection_to("word ".repeat(2), cv_kind) == :too_short(3)
  expect objection_to("word ".repeat(9), cv_kind) == :too_long(8)
  expect objection_to(" \n---\n", cover_kind) == :empty
}

test "a letter needs the signature of somebody other than the applicant" {
  expect objection_to(letter("Jane Smith"), :letter) is none
  expect objection_to(letter(""), :letter) == :unsigned
  expect objection_to(letter("Ana M. Pérez"), :letter) == :self_signed
}

test "another applicant's file counts as nothing" {
  expect objection_to(letter("Jane Smith", "Ben Okafor"), :letter) == :misfiled
  expect objection_to(cv("Ben Okafor"), cv_kind) == :misfiled
  expect objection_to(cover("Ben Okafor"), cover_kind) == :misfiled
}

test "a reference can't stand in for a cover letter" {
  expect objection_to("Dear Committee,\nfor the post " + letter("Jane Smith"), cover_kind)
    == :is_reference
}

test "plain files raise no doubt" {
  expect doubts_of(each(cv(), cover(), letter("Jane Smith"))).is_empty()
}

test "each doubt" {
  expect doubts_of("Some plain words.", "cv.txt") == [:little_evidence]
  expect doubts_of("Education\nDear Committee") is [:resembles(Score { kind: :document(1), .. })]
  expect doubts_of(cover("Jane Smith")) == [:signed_by_outsider]
  expect doubts_of(letter("Annie Perez")) == [:signed_by_namesake]
  expect doubts_of(letter("Jane Smith", "Tom Lee")) == [:unnamed]
  expect doubts_of(letter("Jane Smith", "Ana Perez and Ben Okafor")) == [:also_names([1])]
}

test "a reference that greets the committee never passes for a sure cover letter" {
  signer = each("Eva Perez", "Tom Lee", "Tom")
  reading = reading_of("Dear Committee,\nI recommend Ana Perez.\nSincerely,\n{signer}", "a.txt")
  expect reading.score_as(:letter) is not none
}

test "a reference needn't say recommend" {
  text =
    "Dear Committee,\nI write on behalf of Ana Perez.\nSincerely,\n{each("Eva Perez", "Tom Lee")}"
  expect reading_of(text, "a.txt").scores[0].kind == :letter
}

test "a titled document may be signed by somebody else" {
  expect objection_to("Cover letter\nSent on behalf of Ana Perez.\nBest,\nTom Lee", cover_kind)
    is none
}

test "a possessive in capitals still names its applicant" {
  text = "RE: BEN OKAFOR{each("'", "’")}S APPLICATION\nI recommend him.\nSincerely,\nJane Smith"
  expect objection_to(text, :letter) == :misfiled
}

test "the report shows a short statement, a namesake and a letter with no full name"
    with scenarios {
  wanted =
    `{"documents": [{"name": "Research statement", "min_words": 8}], "letters": {"count": 2}}`
  files: List<Stored> = [
    ("perez_ana/a.txt", note("Luis Perez", remark: "She maps faults.")),
    ("perez_ana/b.txt", note("Jane Smith", "Ana", "She teaches well.")),
    ("perez_ana/r.txt", "Research statement\nAna Perez\n\nI study faults.\n"),
  ]
  Run { search: wanted, files }.expect_report(1, """
    perez_ana: incomplete
      Missing: Research statement
      Not counted: r.txt as Research statement: it has 7 words, and the minimum is 8
      Uncertain: a.txt as Reference letter from Luis Perez
        evidence: phrase "recommend", phrase "I recommend", signature "Luis Perez"
        doubt: the signer shares a name with the applicant
      Uncertain: b.txt as Reference letter from Jane Smith
        evidence: phrase "recommend", phrase "I recommend", signature "Jane Smith"
        doubt: it doesn't give this applicant's full name

    1 packet: 0 complete, 0 to look at, 1 incomplete
    """)
}

test "a spare reference doesn't fill a missing cover letter" with scenarios {
  wanted = `{"documents": [{"name": "Cover letter", "headings": ["Dear Search Committee"], "phrases": ["the post", "your department"]}], "letters": {"count": 1}}`
  files: List<Stored> = [
    ("perez_ana/a.txt", note("Jane Smith", remark: "She maps faults.")),
    (
      "perez_ana/b.txt",
      "Dear Search Committee,\n\nI recommend Ana Perez for the post in your department.\n\nSincerely,\nRaj Rao\n",
    ),
  ]
  Run { search: wanted, files, all: true }.expect_report(1, """
    perez_ana: incomplete
      Missing: Cover letter
      Not counted: b.txt as Cover letter: it's a reference, signed by somebody else
      Spare: b.txt (Raj Rao) is a letter beyond those needed
      Filled: a.txt as Reference letter from Jane Smith
        evidence: phrase "recommend", phrase "I recommend", signature "Jane Smith"

    1 packet: 0 complete, 0 to look at, 1 incomplete
    """)
}
