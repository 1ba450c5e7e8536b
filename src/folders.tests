import system { FakeDisk }

with Fs, Disk, FileInfo, FileControl = FakeDisk.new()

test "a packet that can't be opened is listed as unreadable" {
  Fs.write_file("in/ana/a.txt", "Words.")
  applications = io.Folder.open_to_read("in")
  Fs.denied = ["in/ana"]
  expect read_packet(applications, "ana", Decisions()) == Contents {
    unreadable: [Unreadable { name: "the whole folder", reason: "access is denied" }],
  }
}

test "every file is read, however deep, unless it's hidden" {
  for name in ["a.b.txt", "x/y/z/b", "x/.git/c", "__MACOSX/d", ".e"] {
    Fs.write_file("in/ana/{name}", name)
  }

  expect read_packet(io.Folder.open_to_read("in"), "ana", Decisions())
    == Contents { files: ["a.b.txt", "x/y/z/b"].map(name => File { name, text: name }) }
}
