// Turns a packet's files into texts, and gathers the copies of each text.
import ./words { fingerprint }

pub data File { name: Text, text: Text }

// One text, with the name of every file that holds it.
pub data Upload { names: List<Text>, text: Text } where not names.is_empty()

pub fn Upload.name(self) -> Str { @names[0] }

// Files are copies if they have the same words, whatever their spacing, punctuation and case.
pub fn gather_copies(files: [File]) -> List<Upload> {
  claim result.all_distinct(upload => fingerprint(upload.text))
  claim every file in files {
    any upload in result {
      upload.names.has(file.name) and fingerprint(upload.text) == fingerprint(file.text)
    }
  }

  claim every upload in result {
    any file in files { file.name == upload.names[0] and file.text == upload.text }
  }

  claim every upload in result {
    every name in upload.names {
      any file in files {
        file.name == name and fingerprint(file.text) == fingerprint(upload.text)
      }
    }
  }

  files
    .group_by(file => fingerprint(file.text))
    .map((_, copies) => Upload { names: copies.map(file => file.name), text: copies[0].text })
}

// Reads UTF-8, UTF-16 with a byte-order mark, or else Windows-1252. Returns none for a file that
// isn't plain text, such as a PDF.
pub fn decode(bytes: [u8]) -> Text? {
  text = match bytes {
    [0xff, 0xfe, ..] => Text.from_utf16(bytes.chunks(2).filter_map(unit => unit.le16(0)))
    [0xfe, 0xff, ..] => Text.from_utf16(bytes.chunks(2).filter_map(unit => unit.be16(0)))
    else => if bytes.utf8() is some(valid) { "{valid}" } else { from_windows_1252(bytes) }
  }

  if text.has('\0') or text.starts_with("%PDF-") or text.starts_with(`{\rtf`) { return none }

  text.trim_prefix("\u{feff}").replace("\r\n", "\n").replace("\r", "\n")
}

// The bytes 0x80 to 0x9f, which are all that differ from Latin-1.
const windows_1252_extras: List<Char> = "€?‚ƒ„…†‡ˆ‰Š‹Œ?Ž??‘’“”•–—˜™š›œ?žŸ".char_list()

fn from_windows_1252(bytes: [u8]) -> Text {
  var text = ""
  for byte in bytes {
    text.push_char(if byte is 0x80..=0x9f { windows_1252_extras[byte - 0x80] } else { Char(byte) })
  }

  text
}
