// What the coordinator decided about a file after opening it.
import codec
import json { Json }
import sha256
import ./search { Search }
import ./signatures { Signature }

// One line of a file of decisions. `file` starts inside the folder of applications.
pub data Line {
  file: Text,
  sha256: Text,
  document: Text? = none,
  referee: Text? = none,
  ignore: Bool? = none,
}

pub Line is Json {
  document as "as"
  referee as "from"
  null_is_none = false
}

// A document is known by its position in the search.
pub type Verdict = document(Size) | letter(referee: Signature) | ignored

pub data BadDecision { message: Text }

pub fn hash(bytes: [u8]) -> Text { codec.hex(sha256.sha256(bytes)) }

fn Line.verdict(self, search: Search) -> Verdict {
  match (@document, @referee, @ignore) {
    (some(name), none, none) => :document(
      search.documents.find_where(document => document.name == name)
        else fail BadDecision { message: "the search has no document named \"{name}\"" }
    )
    (none, some(name), none) => :letter(signatures.read_typed(name)
      else fail BadDecision { message: "\"{name}\" isn't a full name" })
    (none, none, some(true)) => :ignored
    else => fail BadDecision { message: `it needs exactly one of "as", "from" and "ignore":true` }
  }
}

// Returns the line as it's written, unless it couldn't be applied to its file.
pub fn Line.record(self, search: Search, is_plain_text: Bool) -> Text {
  if @verdict(search) is not :ignored and not is_plain_text {
    fail BadDecision { message: "\"{@file}\" isn't plain text, so it can only be ignored" }
  }

  "{json.encode(self)}\n"
}
