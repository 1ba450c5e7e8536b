// Reads one line, which may have several signers, as the signature of the first.
part of signatures

// Reads a line just as it stands in a file, or was typed after --from, with any marks and
// addresses.
pub fn read_raw_line(line: Str, party: Party = :signer) -> Signature? {
  read_signer_or_principal(try without_marks(line), emails_in(line), party)
}

// Takes a line without marks. It's read as its signer's if it has no principal, whatever the
// `party`.
fn read_signer_or_principal(line: Str, emails: List<Text>, party: Party) -> Signature? {
  ended = end_name_before_principal(line)
  if party is :principal and principal_on(ended, emails) is some(principal) { return principal }
  read_first_signer(ended, emails)
}

// Some forms have a bar after a name, as in "Jane Smith | Geology", so every reader of a line takes
// a bar to end one. Code that finds a name's end in some other way puts a bar there for them. It
// doesn't cut the line, since the rest may still name a principal, or the applicant as a signer.
// `words.dashes_to_bars` does the same for a dash.
fn with_name_ended(name: Str, rest: Str) -> Text { "{name}|{rest}" }

const column_gap = "   "

// Any others on the line are kept as co-signers.
fn read_first_signer(line: Str, emails: List<Text>) -> Signature? {
  parts = split_at_conjunctions(without_aside(line))
  first = try read_first_columns(parts[0], emails)
  if parts.size > 1 and without_titles(parts[0]) == first.written and lacks_surname(parts[0]) {
    return none
  }

  // A comma may part two signers, or be that of "Rao, Raj".
  names = parts
    .flat_map(part => part.split_text(column_gap))
    .flat_map(column => column.split_text(",") + [column])
    .filter_map(each => read_one_person(each, [])?.name)
  Signature { ..first, line, cosigners: names.filter(name => name != first.name) }
}

const opening_brackets = ascii_set("([")
const closing_brackets = ascii_set(")]")

// Leaves out the brackets of "(Dr.) Jane Smith" or "Robert (Bob) Hale". After a full name they
// stay, to mark its end.
fn without_aside(line: Str) -> Text {
  start = line.find_in(opening_brackets) else return line
  length = line[start..].find_in(closing_brackets) else return line
  if read_one_person(line[..start], []) is not none { return line }
  line[..start] + line[start + length + 1..]
}

// A gap between columns ends the name only once it's whole, since "Ida    Berg" is one person.
fn read_first_columns(text: Str, emails: List<Text>) -> Signature? {
  var so_far = "", has_half_a_name = false
  for column in columns_of(text) {
    // "Dr. Smith    Dr. Rao" is two people, and "Smith,    Dr. Jane" is one.
    if has_half_a_name and titles.is_titled_name(column) and not so_far.trim().ends_with(",") {
      return none
    }

    so_far.add(" {column}")
    if without_titles(column).is_empty() { continue }
    signature = read_one_person(so_far, emails)
    if signature is not none or has_half_a_name { return signature }
    has_half_a_name = true
  }

  none
}

// Keeps "Jane Q.    Smith" in one column.
fn columns_of(text: Str) -> List<Text> {
  var columns = List<Text>(), awaits_surname = false
  for column in text.split_text(column_gap).filter(column => not column.is_blank()) {
    if awaits_surname
        and words.count(without_titles(column)) == 1
        and not titles.is_titled_name(column) {
      columns[columns.size - 1].add(" {column}")
    } else {
      columns.push(column)
    }

    awaits_surname = lacks_surname(column)
  }

  columns
}

// "Jane Q." and "Ludwig van" do, and "Smith, J." doesn't.
fn lacks_surname(text: Str) -> Bool {
  not text.has(',')
    and words.split(without_titles(text)).last() is some(word)
    and (words.is_initial(word) or particles.needs_no_capital(word))
}

// Cuts at each "and" or "&". In the parts, every space is a plain one, and a tab is a `column_gap`.
fn split_at_conjunctions(line: Str) -> List<Text> {
  var parts = List<Text>(), part = ""
  for word in unicode.split_where(line.replace("\t", column_gap), c => c.is_space()) {
    for at, side in around_conjunctions(word) {
      if at > 0 { parts.push(replace(edit part, "")) }
      part.add(side)
    }

    part.push(' ')
  }

  parts + [part]
}

// The "&" of "Texas A&M University" or "Senior R&D Scientist" doesn't join two people.
fn around_conjunctions(word: Str) -> List<Str> {
  if word.equals_no_case_ascii("and") { return ["", ""] }
  if words.is_initial(word.cut('&').0) { [word] } else { word.split_text("&") }
}

const around_email = ascii_set(" \t<>()[],;:|\"")

fn emails_in(line: Str) -> List<Text> {
  line.split_in(around_email)
    .filter(word => word.has('@'))
    .map(word => word.trim_chars(".").lower_ascii())
}
