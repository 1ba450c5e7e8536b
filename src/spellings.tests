// The ways that referees and applicants may write their names, which several modules' tests share.
import unicode

// Jane and John are the only two whom initials can't tell apart.
pub table Referee | given: Str | middle: Str | family: Str {
  jane            | "Jane"     | "Quinn"     | "Smith"
  john            | "John"     | "Quinn"     | "Smith"
  tom             | "Tom"      | "Quinn"     | "Smith"
  other_jane      | "Jane"     | "Quinn"     | "Smithson"
  hans            | "Hans"     | "Otto"      | "Müller"
}

// G, M and F stand for the given, middle and family names, and g and m for initials.
pub table Layout       | pattern: Str | has_given_name: Bool {
  plain                | "G F"        | true
  in_full              | "G M F"      | true
  middle_initial       | "G m F"      | true
  comma                | "F, G"       | true
  comma_middle         | "F, G m"     | true
  surname_first        | "F G"        | true
  surname_first_middle | "F G m"      | true
  initial              | "g F"        | false
  initials             | "g m F"      | false
  initial_then_middle  | "g M F"      | false
  comma_initial        | "F, g"       | false
  last_initial         | "F g"        | false
  last_initials        | "F g m"      | false
}

pub table Style | before: Str     | after: Str {
  bare          | ""              | ""
  capitals      | ""              | ""
  doctor        | "Dr. "          | ""
  honoured      | "Assoc. Prof. " | ", PhD FRS"
  joint         | ""              | " and Raj Rao"
}

pub data Spelling { referee: Referee, layout: Layout = :plain, style: Style = :bare }

pub fn Spelling.line(self) -> Text {
  name = @filled_in(@layout.pattern)

  // "Smith J. and" would be unsigned, as "Jane Q. and" is, so these signers stand in columns.
  if @style is :joint and name.ends_with(".") and not name.has(',') { return "{name}\tRaj Rao" }
  "{@style.before}{name}{@style.after}"
}

// As the report gives it, which is with the surname last if a comma marked it.
pub fn Spelling.name(self) -> Text {
  rest = @layout.pattern.strip_prefix("F, ") else return @filled_in(@layout.pattern)
  @filled_in("{rest} F")
}

fn Spelling.filled_in(self, pattern: Str) -> Text {
  parts = pattern.words().map(part => match part {
    "G" => "{@referee.given}"
    "M" => "{@referee.middle}"
    "F" => "{@referee.family}"
    "F," => "{@referee.family},"
    "g" => "{@referee.given[..1]}."
    "m" => "{@referee.middle[..1]}."
    else => panic("a pattern has no other parts")
  })

  if @style is :capitals { unicode.upper(parts.join(" ")) } else { parts.join(" ") }
}

// How many people a careful reader could be sure of. Initials that fit somebody else add nobody.
pub fn head_count(signed: [Spelling]) -> Size {
  named = Set.of(signed.filter(one => one.layout.has_given_name).map(one => one.referee)).keys()
  initialed = Set.of(signed.map(one => initials_of(one.referee))).keys()
  named.size + initialed.count(short => not named.any(referee => initials_of(referee) == short))
}

fn initials_of(referee: Referee) -> Text { "{referee.given[..1]} {referee.family}" }

// A bar stands between the given names and the surname.
pub const full_names: List<Text> = [
  "Min Jun | Kim",
  "Li Na | Li",
  "Wei Bin | Zhang",
  "Min A | Park",
  "Jörg | Müller Lüdenscheidt",
  "Ann | Rüegg",
  "Eva | de la Cruz",
  "Eva | Van Der Berg",
  "Juan | de los Santos",
  "Maria | Garcia Lopez",
]

// Every way to join neighbouring words, with their umlauts as they are and spelled out.
fn respellings(name: Str) -> List<Text> {
  (first, some(rest)) =
    name.cut(' ') else return Set.of(["{name}", name.replace("ö", "oe").replace("ü", "ue")]).keys()

  respellings(first).flat_map(start => respellings(rest).flat_map(end => [
    "{start} {end}",
    "{start}-{end}",
    if start == start.lower_ascii() {
      start + end
    } else {
      start + end[..1].lower_ascii() + end[1..]
    },
  ]))
}

// The given names and the surname.
pub fn ways_to_write(full_name: Str) -> List<(Text, Text)> {
  (given, family) = full_name.cut('|')
  respellings(given.trim()).flat_map(start => {
    respellings((family else "").trim()).map(end => (start, end))
  })
}
