// Lists everybody who signed, so that an applicant's name can be looked for among them.
part of signatures

// All that may be a signer's name on the signature's line, and on the line under the last closing
// if no signature could be read there. The name that's looked for is known, so it does no harm
// that a post is listed too.
pub fn signers(text: Str, signature: Signature?) -> List<Text> {
  var found = signers_on(signature?.line else "")
  if signature?.closing_line is none and last_signed_line(text.lines()) is some(line) {
    found += signers_on(line)
  }

  found
}

// All that may be a signer's name on a line such as "Referee: Dr. Hale and Ana Perez".
pub fn header_signers(text: Str) -> List<Text> {
  headers_in(text.lines()).flat_map(header => signers_on(without_marks(header.field) else ""))
}

// The ways that a name may stand under the last closing, and not be read as a signature. It may be
// run together, as in "AnaPerez", or be spread over a few lines.
pub fn unread_signers(text: Str) -> List<Text> {
  block = find_from_last_closing(text.lines(), (_, marked) => {
    bare = unmarked(marked).map(line => without_titles(line))
    if bare.is_empty() { none } else { some(bare) }
  }) else return []

  var found = List<Text>()
  for first, line in block {
    for end in first + 1..=min(first + max_name_lines, block.size) {
      name = block[first..end].join(" ")
      found += [words.space_capitals(name), name]
    }

    if not is_placeholder(line) { break }
  }

  found
}

const max_name_lines = 3

fn last_signed_line(lines: [Str]) -> Text? {
  line = try find_from_last_closing(lines, (_, block) => {
    copy unmarked(block).first_where(each => not is_placeholder(each))
  })

  if prose.rules_out_signers(without_titles(line)) { none } else { line }
}

pub fn signers_on(line: Str) -> List<Text> {
  var found = List<Text>()
  for part in split_at_conjunctions(without_brackets(line)) {
    for at, list in comma_lists(part) {
      var names = List<Text>()
      for field in list.split(',') {
        if labels_subject(field) { return found + paired(names) }
        name = name_in(field, follows_conjunction: at == 0 and names.is_empty())
        if not name.is_empty() { names.push(name) }
      }

      found += paired(names)
    }
  }

  found
}

// A comma may part two signers, or be that of "Rao, Raj". So one word alone is joined to each of
// its neighbours in turn.
fn paired(names: [Text]) -> List<Text> {
  var found = List<Text>(), is_in_pair = false
  for at, name in names {
    if names.get(at + 1) is some(next) and (is_one_name(name) or is_one_name(next)) {
      found.push("{name}, {next}")

      // A full name after "Smith, Jane" is listed by itself too.
      is_in_pair = not is_in_pair or is_one_name(next)
    } else {
      if not is_in_pair { found.push(name) }
      is_in_pair = false
    }
  }

  found
}

// After such a label, a form goes on to say whom the letter is about or for.
fn labels_subject(field: Str) -> Bool {
  (label, some(_)) = field.cut(':') else return false
  words.keys(label).any(key => key is "applicant" | "candidate" | "re" | "subject" | "cc")
}

// Keeps only what adds a signer, as "(and Ana Perez)" does.
fn without_brackets(line: Str) -> Text {
  var kept = "", rest = line
  while rest.find_in(opening_brackets) is some(start)
      and rest[start..].find_in(closing_brackets) is some(length) {
    kept.add(rest[..start].trim_suffix(" "))
    (first, after) = rest[start + 1..start + length].trim().cut(' ')
    if first.lower_ascii() is "and" | "&" | "with" { kept.add(" and {after else ""}") }
    rest = rest[start + length + 1..]
  }

  kept + rest
}

const between_signers = ascii_set("|;")

// Cuts wherever a name has surely ended. A gap may be inside one, as in "Ida    Berg", so it
// becomes a comma, except after "Berg, Ida".
fn comma_lists(text: Str) -> List<Text> {
  var lists = List<Text>()
  for stretch in words.dashes_to_bars(text).replace(" / ", "|").split_in(between_signers) {
    var list = ""
    for column in columns_of(stretch) {
      list.add("{column},")
      if column.split(',').list() is [family, given]
          and is_one_name(family)
          and not given.is_blank() {
        lists.push(replace(edit list, ""))
      }
    }

    lists.push(list)
  }

  lists
}

// Leaves out whoever is only spoken of, as in "Adviser to Ana Perez", "who taught Ana Perez", "Ana
// Perez's Adviser" and "Ana Perez Lab".
fn name_in(field: Str, follows_conjunction: Bool) -> Text {
  bare = without_titles(field)
  all = bare.words().list()
  [first, ..] = all else return ""
  if prose.is_plain_word(first) and first is not "with" | "by" and not follows_conjunction {
    return ""
  }

  end = all.find_where(word => word == "to" or words.key(word.trim_suffix(":")) is "of" | "for")
    else all.size
  if all[..end].any(word => marks_owner(word)) { "" } else { all[..end].join(" ") }
}

fn marks_owner(word: Str) -> Bool {
  words.is_possessive(word) or words.key(word) is "lab" | "laboratory" | "group"
}
