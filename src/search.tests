fn complaint(documents: Str, letters: Str = `{"count": 3}`) -> Text {
  _ = parse("\{\"documents\": [{documents}], \"letters\": {letters}}") catch e { return "{e}" }
  ""
}

test "describes each document, and then the letters" {
  search = parse(
    `{"documents": [{"name": "CV", "max_words": 9}], "letters": {"count": 2, "phrases": ["vouch"]}}`
  )
  expect search.kinds() == [:document(0), :letter]
  expect search.describe(:document(0)) == Document { name: "CV", max_words: 9 }
  expect search.describe(:letter).phrases.has(each("vouch", "recommend"))
}

test "refuses a description that can't be what was meant" {
  expect complaint(`{"name": "CV"}`) == ""
  expect complaint(`{"name": "CV"}, {"name": "cv"}`).contains("two documents have the same name")
  expect complaint(`{"name": "CV", "min_words": 2, "max_words": 1}`).contains("is above max_words")
  expect complaint(`{"name": "CV", "min_words": -1}`).contains("can't be negative")
  expect complaint(`{"name": "CV", "headings": ["--"]}`).contains("needs at least one word")
  expect complaint(`{"name": "CV", "max_word": 1}`).contains("max_word")
  expect complaint("", letters: each(`{"count": -1}`, `{}`)).contains("count")
  expect complaint("", letters: `{"count": 1, "named": true}`).contains("isn't allowed here")
}

test "only a document can be optional, and only by true or false" {
  for value in ["true", "false"] {
    expect complaint("\{\"name\": \"CV\", \"optional\": {value}}") == ""
    expect complaint("", letters: "\{\"count\": 1, \"optional\": {value}}")
      .contains("isn't allowed here")
  }

  for value in ["null", "0", "1", `"true"`, `"yes"`, "[]", `{}`] {
    expect complaint("\{\"name\": \"CV\", \"optional\": {value}}").contains("optional")
  }
}
