// Reads the folders that applications were uploaded to. It follows no link.
import io
import ./decisions { Decision, Decisions, Standing }
import ./report { Contents, Unreadable }
import ./uploads { File }

// Both are sorted by name.
pub data Listing { packets: List<Text>, loose_files: List<Text> }

pub fn list(applications: io.Folder) -> Listing {
  var listing = Listing { packets: [], loose_files: [] }
  for name in applications.list_names().filter(name => not is_hidden(name)) {
    // What can't be looked up may be somebody's packet, and `read_packet` will say what's wrong.
    is_packet = (applications.stat(name)?.kind == :folder) catch _ { true }
    if is_packet { listing.packets.push(name) } else { listing.loose_files.push(name) }
  }

  listing
}

// One bad upload shouldn't hold up hundreds of packets, so what can't be read is only listed.
pub fn read_packet(applications: io.Folder, folder: Str, decided: Decisions) -> Contents {
  var contents = Contents {}
  var pending = Deque<Text>()
  names = applications.list_names(folder) catch e {
    return Contents { unreadable: [Unreadable { name: "the whole folder", reason: "{e.reason}" }] }
  }

  for name in names { pending.push_back(name) }

  while pending.pop_front() is some(name) {
    if is_hidden(name) { continue }
    read_entry(applications, folder, name, decided, edit contents, edit pending) catch e {
      contents.unreadable.push(Unreadable { name, reason: "{e.reason}" })
    }
  }

  contents
}

// Adds a file to `contents`, or the names in a subfolder to `pending`.
fn read_entry(
  applications: io.Folder,
  folder: Str,
  name: Str,
  decided: Decisions,
  edit contents: Contents,
  edit pending: Deque<Text>,
) {
  path = "{folder}/{name}"
  if applications.stat(path)?.kind == :folder {
    for inner in applications.list_names(path) { pending.push_back("{name}/{inner}") }
  } else {
    bytes = applications.read(path)
    add_file(edit contents, name, bytes, decided.standing(path, bytes))
  }
}

fn add_file(edit contents: Contents, name: Str, bytes: [u8], standing: Standing) {
  // A file that has changed is named, and is checked with no decision.
  claim if standing is :changed {
    contents.changed.has(name)
      and contents.ignored == old contents.ignored
      and every file in contents.files[(old contents.files).size..] { file.decision is none }
  }

  if standing is :changed { contents.changed.push(name) }

  if standing is :ignored {
    contents.ignored.push(name)
  } else if uploads.decode(bytes) is some(text) {
    decision: Decision? = if standing is :decided(decided) { decided } else { none }
    contents.files.push(File { name, text, decision })
  } else {
    contents.unreadable.push(Unreadable { name, reason: "not plain text" })
  }
}

// Returns none unless `read_packet` would come to a file by this path. Each name is looked for in
// its folder's list, since some disks would also open it by another spelling.
pub fn read_file(applications: io.Folder, path: Str) -> List<u8>? {
  if is_hidden(path) or not path.has('/') { return none }

  var reached = ""
  for name in path.split('/') {
    if applications.stat(reached)?.kind != :folder { return none }
    if not applications.list_names(reached).has(name) { return none }
    reached = if reached.is_empty() { "{name}" } else { "{reached}/{name}" }
  }

  if applications.stat(path)?.kind == :file { applications.read(path) } else { none }
}

// What file managers and archives leave behind, such as .DS_Store.
fn is_hidden(path: Str) -> Bool {
  path.split('/').any(name => name.starts_with(".") or name == "__MACOSX")
}
