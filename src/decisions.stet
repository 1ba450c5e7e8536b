// What the coordinator decided about a file after opening it.
import codec
import json { Json }
import sha256
import ./search { Kind, Search }
import ./signatures { Signature }

pub type Hash = Text
  where it.size == 64 and it.bytes.all(byte => byte is '0'..='9' | 'a'..='f'),
    "has to be 64 digits of lower-case hex"

// One line of a file of decisions. `file` starts inside the folder of applications.
pub data Line {
  file: Text,
  sha256: Hash,
  document: Text? = none,
  referee: Text? = none,
  ignore: Bool? = none,
}

pub Line is Json {
  document as "as"
  referee as "from"
  null_is_none = false
}

// What a file really is. A document is known by its position in the search.
pub type Verdict = document(Size) | letter(referee: Signature)

pub fn Verdict.kind(self) -> Kind {
  match self {
    :document(at) => :document(at)
    :letter(_) => :letter
  }
}

pub data BadDecision { message: Text }

pub fn hash(bytes: [u8]) -> Hash { codec.hex(sha256.sha256(bytes)) }

// Returns none for a file that's to be ignored.
fn Line.verdict(self, search: Search) -> Verdict? {
  match (@document, @referee, @ignore) {
    (some(name), none, none) => :document(
      search.documents.find_where(document => document.name == name)
        else fail BadDecision { message: "the search has no document named \"{name}\"" }
    )
    (none, some(name), none) => :letter(signatures.read_raw_line(name)
      else fail BadDecision { message: "\"{name}\" isn't a full name" })
    (none, none, some(true)) => none
    else => fail BadDecision { message: `it needs exactly one of "as", "from" and "ignore":true` }
  }
}

// Returns the line as it's written, unless it couldn't be applied to its file.
pub fn Line.record(self, search: Search, is_plain_text: Bool) -> Text {
  if @verdict(search) is not none and not is_plain_text {
    fail BadDecision { message: "\"{@file}\" isn't plain text, so it can only be ignored" }
  }

  "{json.encode(self)}\n"
}

pub data Decision { line_number: Size, verdict: Verdict }

// The last line for each path. A decision only leaves this module for the bytes that it was made
// on.
pub type Decisions { by_path: Map<Text, Recorded> }

data Recorded { sha256: Hash, line_number: Size, verdict: Verdict? }

pub fn Decisions.new() -> Decisions { Decisions { by_path: Map() } }

pub fn parse(search: Search, source: [u8]) -> Decisions {
  var by_path = Map<Text, Recorded>(), line_number: Size = 0
  for written in (source.strip_prefix("\u{feff}") else source).split('\n') {
    line_number += 1
    if written.trim().is_empty() { continue }

    // The parser sees one line at a time, so any number that it gives is 1.
    line = json.decode_strict<Line>(written) catch e {
      fail bad_line(line_number, "{e}".trim_prefix("line 1: "))
    }

    verdict = line.verdict(search) catch e { fail bad_line(line_number, e.message) }
    by_path[line.file] = Recorded { sha256: line.sha256, line_number, verdict }
  }

  Decisions { by_path }
}

fn bad_line(number: Size, reason: Str) -> BadDecision {
  BadDecision { message: "line {number}: {reason}" }
}

pub type Standing = undecided | changed | ignored | decided(Decision)

// Only a file that has a line is hashed.
pub fn Decisions.standing(self, path: Str, bytes: [u8]) -> Standing {
  claim (result is :undecided) == not @by_path.has(path)

  // A line applies just if it's for this path, and these are the bytes that it was made on.
  claim (result is :ignored | :decided(_))
    == (@by_path.get(path) is some(line) and line.sha256 == codec.hex(sha256.sha256(bytes)))

  recorded = @by_path.get(path) else return :undecided
  if recorded.sha256 != hash(bytes) { return :changed }

  verdict = recorded.verdict else return :ignored
  :decided(Decision { line_number: recorded.line_number, verdict })
}
