import unicode

test "reads the encodings and line endings that text editors save" {
  expect decode("\u{feff}Pérez\r\nCV\rend") == "Pérez\nCV\nend"
  expect decode([0xff, 0xfe, 'P', 0, 0xe9, 0]) == "Pé"
  expect decode([0xfe, 0xff, 0, 'P', 0, 0xe9]) == "Pé"
  expect decode([0x80, 0xe9, 0x92, 's', 0x9f]) == "€é’sŸ"
}

test "other formats aren't text" {
  expect decode(each("%PDF-1.7", "PK\u{3}\u{4}\0", `{\rtf1`)) is none
}

test "any bytes can be tried" (bytes: List<u8>) {
  _ = decode(bytes)
  _ = decode(concat([[0xff, 0xfe], bytes]))
}

test "copies become one upload" {
  files = [
    File { name: "a", text: "One two." },
    File { name: "b", text: "One three." },
    File { name: "c", text: "one\n  two" },
  ]
  expect gather_copies(files, _ => 0)
    == [Upload { names: ["a", "c"], text: "One two." }, Upload { names: ["b"], text: "One three." }]
}

test "a copy in capitals, or with its punctuation gone, is still a copy" {
  other = each("THE LAB'S WELL-KNOWN AIM", "The labs wellknown aim", "The lab s well known aim")
  files = [File { name: "a", text: "The lab's well-known aim" }, File { name: "b", text: other }]
  expect gather_copies(files, _ => 0) == [Upload { names: ["a", "b"], text: files[0].text }]
}

// No two are copies, though each is close to the first.
table Original | text: Str {
  whole        | "The lab's well-known aim: Pérez, Ph.D., 2021."
  other_word   | "The lab's well-known arm: Pérez, Ph.D., 2021."
  other_year   | "The lab's well-known aim: Pérez, Ph.D., 2022."
  other_order  | "The well-known lab's aim: Pérez, Ph.D., 2021."
  said_twice   | "The lab's well-known aim: Pérez, Pérez, Ph.D., 2021."
  cut_short    | "The lab's well-known aim: Pérez, Ph.D."
  greek        | "Η οδός μας"
  other_greek  | "Η οδός σας"
}

// What saving or converting a file may do to it.
type Change = upper | lower | reflowed | padded | curly_quotes | no_punctuation | split_accents

const punctuation = ascii_set("'-:,.")

fn Change.apply(self, text: Str) -> Text {
  match self {
    :upper => unicode.upper(text)
    :lower => unicode.lower(text)
    :reflowed => text.replace(" ", "\n").replace("-", "-\n")
    :padded => "\n\t{text.replace(" ", " \u{a0}")}\n\n"
    :curly_quotes => "“{text.replace("'", "’")}”"
    :no_punctuation => text.replace("’", "").split_in(punctuation).list().join("")
    :split_accents => text.replace("é", "e\u{301}")
  }
}

type Changes = List<Change> where it.size <= 4
data Saved { original: Original, changes: Changes }

test "files are gathered by the text that they were saved from" (saved: List<Saved>) {
  var files = List<File>(), expected = Map<Original, Upload>()
  for at, one in saved {
    var text = "{one.original.text}"
    for change in one.changes { text = change.apply(text) }
    files.push(File { name: "{at}", text })
    if edit expected.get(one.original) is some(upload) {
      upload.names.push("{at}")
    } else {
      expected[one.original] = Upload { names: ["{at}"], text }
    }
  }

  expect gather_copies(files, _ => 0) == expected.values()
}

test "one bad byte doesn't garble a UTF-8 file's names" {
  expect decode(concat(["Hans Müller, Dean", [0x92], "s Office"])) == "Hans Müller, Dean’s Office"
  expect decode(concat(["Hans Müller, Universit", [0xc3]])) == "Hans Müller, UniversitÃ"
}

test "damage beside a name in UTF-8 leaves the name alone" (before: List<u8>, after: List<u8>) {
  for name in ["Müller", "Pe\u{301}rez", "Łukasz", "Nguyễn", "Иванов", "Νίκος", "O’Neil"] {
    damage = [before, after].map(side => side.filter(byte => byte != 0))
    text = decode(concat(["To ", damage[0], " {name} ", damage[1]])) else panic("it's text")
    expect (name, text.contains(name)) == (name, true)
  }
}

test "but Windows-1252 isn't taken for UTF-8 where it happens to be valid" {
  expect decode(concat(["JOS", [0xc9, 0x92], "S caf", [0xe9, 0xa0, 0xbb], " P", [0xe9], "rez"]))
    == "JOSÉ’S café\u{a0}» Pérez"
}

test "a word processor's soft line break ends a line" {
  expect decode("Jane Smith\u{b}Professor") == "Jane Smith\nProfessor"
  expect decode("Jane Smith\u{2028}Vice Provost") == "Jane Smith\nVice Provost"
}

test "and so does every other break that Unicode defines, in any encoding" {
  // These are the mandatory breaks of UAX #14.
  end = each("\n", "\r", "\r\n", "\u{b}", "\u{c}", "\u{85}", "\u{2028}", "\u{2029}")
  text = "one{end}{end}two{end}"
  utf16 = text.char_list().flat_map(c => copy u16(Int(c)).le_bytes()[..])
  expect decode(text) == "one\n\ntwo\n" and decode(concat([[0xff, 0xfe], utf16])) == decode(text)
}
