test "reads the encodings and line endings that text editors save" {
  expect decode("\u{feff}Pérez\r\nCV\rend") == "Pérez\nCV\nend"
  expect decode([0xff, 0xfe, 'P', 0, 0xe9, 0]) == "Pé"
  expect decode([0xfe, 0xff, 0, 'P', 0, 0xe9]) == "Pé"
  expect decode([0x80, 0xe9, 0x92, 's', 0x9f]) == "€é’sŸ"
}

test "other formats aren't text" {
  expect decode(each("%PDF-1.7", "PK\u{3}\u{4}\0", `{\rtf1`)) is none
}

test "any bytes can be tried" (bytes: List<u8>) {
  _ = decode(bytes)
  _ = decode(concat([[0xff, 0xfe], bytes]))
}

test "copies become one upload" {
  files = [
    File { name: "a", text: "One two." },
    File { name: "b", text: "One three." },
    File { name: "c", text: "one\n  two" },
  ]
  expect gather_copies(files)
    == [Upload { names: ["a", "c"], text: "One two." }, Upload { names: ["b"], text: "One three." }]
}
