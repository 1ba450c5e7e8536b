// Finds a letter's principal, who is the person that somebody else signed it for.
part of signatures

pub const behalf = "on behalf of"

// Whom to read a line as, if it has both.
pub type Party = signer | principal

// A principal's signature keeps the whole line, so its signer can still be found there.
pub fn find_principal(text: Str) -> Signature? {
  lower = text.lower_ascii()
  if not [behalf, "(for ", "signed for "].any(opener => lower.contains(opener)) { return none }

  found = try likeliest_signature(text.lines(), :anywhere, :principal)
  if principal_on(found.line) is none { none } else { found }
}

// Reads "Mary Jones, on behalf of Jane Smith" or "Mary Jones (for Jane Smith)" as Jane Smith's.
pub fn principal_on(line: Str, emails: List<Text> = []) -> Signature? {
  (before, after) = try cut_at_principal(line)
  signer = read_first_signer(line, [])
  last_field = before.split_in(around_mark).last() else ""
  if signer is none and prose.rules_out_principal(without_titles(last_field)) { return none }

  named = try read_first_signer(name_in_passing(after), emails)
  if named.first_name() == "the" { return none }

  // Some of the addresses may be the signer's.
  signers = if signer is some(signed) { signed.cosigners + [signed.name] } else { [] }
  cosigners = (named.cosigners + signers).filter(name => name != named.name)
  Signature { ..named, line, cosigners, is_on_behalf: true }
}

// Returns what stands before the words that bring in a principal, and what follows them.
fn cut_at_principal(line: Str) -> (Str, Str)? {
  lower = line.lower_ascii()
  for opener in [behalf, "(for "] {
    start = lower.bytes.find_bytes(opener) else continue
    (before, after) = (line[..start], line[start + opener.size..])
    is_bracketed = opener != behalf or before.count("(") > before.count(")")
    return (before, if is_bracketed { after.cut(')').0 } else { after })
  }

  none
}

// The line names a principal, and starts with the words that bring them in.
fn is_only_principal(line: Str) -> Bool {
  cut_at_principal(line) is some((before, _))
    and words.keys(before).all(key => key is "for" | "and")
    and principal_on(line) is not none
}

// Puts a principal who has a line of their own on the signer's, so that both are read together.
fn with_principal_line(signer_line: Str, principal_line: Str) -> Text {
  with_name_ended("{signer_line} ", principal_line)
}

// Ends the signer's name in "Mary Jones on behalf of Jane Smith".
fn end_name_before_principal(line: Str) -> Text {
  start = line.lower_ascii().bytes.find_bytes(behalf) else return line
  ended = with_name_ended(line[..start], line[start..])
  if read_first_signer(ended, []) is none or principal_on(ended) is none { line } else { ended }
}

// Joins a line that ends in "on behalf of" to the name below it.
fn join_principals(lines: [Text]) -> List<Text> {
  var joined = List<Text>()
  for line in lines {
    if joined.last() is some(above)
        and cut_at_principal(above) is some((_, after))
        and not words.has_word(after)
        and principal_on("{above} {line}") is not none {
      joined[joined.size - 1].add(" {line}")
    } else {
      joined.push(line)
    }
  }

  joined
}

// The text has "on behalf of", but only under the signature's closing, or else only in headers.
pub fn has_behalf_only_in_signature(text: Str, signature: Signature) -> Bool {
  if not text.lower_ascii().contains(behalf) { return false }

  lines = text.lines()
  body = if signature.closing_line is some(end) {
    copy lines[..end]
  } else {
    lines.filter(line => headers_in([line]).is_empty())
  }

  not words.Phrase(body.join("\n")).contains(words.Phrase(behalf))
}
