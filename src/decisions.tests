import ./samples { small_search }

const empty_hash = "e3b0c44298fc1c149afbf4c8996fb92427ae41e4649b934ca495991b7852b855"

// A line about an empty file.
fn line_with(fields: Str) -> Text { "\{\"file\":\"ana/a\",\"sha256\":\"{empty_hash}\",{fields}}" }

const good_line = line_with(`"as":"CV"`)

fn complaint(source: [u8]) -> Text {
  wanted = small_search()
  _ = parse(wanted, source) catch e { return e.message }
  ""
}

test "the last line for a path counts, in a file that any editor saved" {
  end = each("\n", "\r\n")
  source = [each("", "\u{feff}"), line_with(`"ignore":true`), " \t", good_line].join(end)
  decided = parse(small_search(), source + each("", end))
  expect decided.standing("ana/a", "")
    == :decided(Decision { line_number: 4, verdict: :document(0) })
  expect decided.standing("ana/a", " ") == :changed
  expect decided.standing("ben/a", "") == :undecided
}

test "a bad line is refused by its number, even if a later one replaces it" {
  bad = each(
    "{good_line}{good_line}",
    good_line[..30],
    "[]",
    `{"file":"ana/a","as":"CV"}`,
    good_line.replace(`"file":"ana/a",`, ""),
    good_line.replace(`,"as":"CV"`, ""),
    good_line.replace(empty_hash, empty_hash.upper_ascii()),
    good_line.replace(empty_hash, empty_hash[1..]),
    line_with(`"as":"cv"`),
    line_with(`"as":"CV","as":"Cover letter"`),
    line_with(`"as":"CV","from":"Raj Rao"`),
    line_with(`"as":"CV","from":null`),
    line_with(`"as":"CV","ignore":true`),
    line_with(`"as":"CV","note":"seen"`),
    line_with(`"as":"CV","my note":"seen"`),
    line_with(`"from":"Prof. Rao"`),
    line_with(`"ignore":false`),
    line_with(`"ignore":"true"`),
  )
  message = complaint("{good_line}\n\n{bad}\n{good_line}\n")
  expect message.starts_with("line 3: ") and message.count("line ") == 1
}

expect complaint(concat([good_line, "\n", [0xff]])).starts_with("line 2: ")
expect complaint("") == ""
