// Turns a packet's files into texts, and gathers the copies of each text.
import ./decisions { Decision }
import ./words { fingerprint }

pub data File { name: Text, text: Text, decision: Decision? = none }

// One text, with the name of every file that holds it. The text and any decision are the first's.
pub data Upload { names: List<Text>, text: Text, decision: Decision? = none }
  where not names.is_empty()

pub fn Upload.name(self) -> Str { @names[0] }

// Files are copies if they have the same words, whatever their spacing, punctuation and case.
// Those can change how a text reads, so one copy stands for the rest. It's the one that was decided
// last, or else the first that's of the most `use`.
pub fn gather_copies<Use: Ordered>(files: [File], use: fn(Upload) -> Use) -> List<Upload> {
  claim result.all_distinct(upload => fingerprint(upload.text))
  claim every file in files {
    any upload in result {
      upload.names.has(file.name) and fingerprint(upload.text) == fingerprint(file.text)
    }
  }

  claim every upload in result {
    any file in files {
      file.name == upload.names[0] and file.text == upload.text and file.decision == upload.decision
    }
  }

  claim every upload in result {
    every name in upload.names {
      any file in files {
        file.name == name and fingerprint(file.text) == fingerprint(upload.text)
      }
    }
  }

  groups = files.group_by(file => fingerprint(file.text))
  prove every key, copies in groups {
    every file in copies { files.has(file) and fingerprint(file.text) == key }
  }

  groups.map((_, copies) => led_by(copies, find_most_useful(copies, use)))
}

fn find_most_useful<Use: Ordered>(copies: [File], use: fn(Upload) -> Use) -> Size {
  if find_last_decided(copies) is some(latest) { return latest }

  var best = 0
  for at, file in copies {
    if file.text != copies[best].text and use(led_by(copies, at)) > use(led_by(copies, best)) {
      best = at
    }
  }

  best
}

fn find_last_decided(copies: [File]) -> Size? {
  claim if result is some(latest) {
    latest < copies.size
      and every file in copies { file.line_number() <= copies[latest].line_number() }
  } else {
    every file in copies { file.decision is none }
  }

  latest = try copies.find_max_by(file => file.line_number())
  if copies[latest].decision is none { none } else { latest }
}

// An undecided file comes before every line.
fn File.line_number(self) -> Int { @decision?.line_number else -1 }

fn led_by(copies: [File], leader: Size) -> Upload {
  claim leader < copies.size
    and result.names[0] == copies[leader].name
    and result.text == copies[leader].text
    and result.decision == copies[leader].decision
  claim every file in copies { result.names.has(file.name) }
  claim every name in result.names {
    any file in copies { file.name == name }
  }

  var names = copies.map(file => file.name)
  names.swap(0, leader)
  Upload { names, text: copies[leader].text, decision: copies[leader].decision }
}

// Reads UTF-8, UTF-16 with a byte-order mark, or else Windows-1252. Returns none for a file that
// isn't plain text, such as a PDF.
pub fn decode(bytes: [u8]) -> Text? {
  text = match bytes {
    [0xff, 0xfe, ..] => Text.from_utf16(bytes.chunks(2).filter_map(unit => unit.le16(0)))
    [0xfe, 0xff, ..] => Text.from_utf16(bytes.chunks(2).filter_map(unit => unit.be16(0)))
    _ if bytes.has(0) => return none
    else => if bytes.utf8() is some(valid) { "{valid}" } else { from_invalid_utf8(bytes) }
  }

  if text.has('\0') or text.starts_with("%PDF-") or text.starts_with(`{\rtf`) { return none }

  var plain: Text = text.trim_prefix("\u{feff}")
  for line_break in line_breaks { plain = plain.replace(line_break, "\n") }
  plain
}

const line_breaks: List<Text> = ["\r\n", "\r", "\u{b}", "\u{c}", "\u{85}", "\u{2028}", "\u{2029}"]

// The bytes 0x80 to 0x9f, which are all that differ from Latin-1.
const windows_1252_extras: List<Char> = "€?‚ƒ„…†‡ˆ‰Š‹Œ?Ž??‘’“”•–—˜™š›œ?žŸ".char_list()

// A UTF-8 file may be cut short, or have Windows-1252 pasted into it, and keeps what's valid.
fn from_invalid_utf8(bytes: [u8]) -> Text {
  keeps_utf8 = shows_utf8(bytes)
  var text = "", at = 0
  while at < bytes.size {
    if keeps_utf8 and bytes.decode_char(at) is some((c, size)) {
      text.push_char(c)
      at += size
    } else {
      text.push_char(from_windows_1252(bytes[at]))
      at += 1
    }
  }

  text
}

// Windows-1252 can be valid UTF-8 by chance, as "É’" is. But it would be nonsense such as "Ã©" for
// these: accented Latin, Greek and Cyrillic letters, punctuation and the byte-order mark.
fn shows_utf8(bytes: [u8]) -> Bool {
  for at in 0..bytes.size {
    if bytes.decode_char(at) is some((c, _))
        and c is '\u{c0}'..='\u{17f}' | '\u{300}'..='\u{33f}' | '\u{386}'..='\u{45f}'
          | '\u{1e00}'..='\u{20ff}' | '\u{feff}' {
      return true
    }
  }

  false
}

fn from_windows_1252(byte: u8) -> Char {
  if byte is 0x80..=0x9f { windows_1252_extras[byte - 0x80] } else { Char(byte) }
}
