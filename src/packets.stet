// Puts one applicant's readings together, to find what fills each requirement and what's left.
import ./applicants { Roster }
import ./copies
import ./identity { are_chained, could_shorten, is_initialed, is_one_referee, is_unclear }
import ./kinds { Score }
import ./matching { Match, Role, is_assignment }
import ./readings { Doubt, Objection, Reading }
import ./referees
import ./search { Kind, Search }
import ./signatures { Signature }
import ./uploads { File }
import ./words { fingerprint }

// A file is known by its position in `files`.
pub type Packet {
  pub readonly files: List<Reading>,
  pub readonly eligible: List<Match>,
  pub readonly matches: List<Match>,
}

// Checks the files in the folder of the applicant at `filed_under`.
pub fn of_files(search: Search, roster: Roster, filed_under: Size, files: [File]) -> Packet {
  claim result == check(search, result.files)

  // No file is overlooked.
  claim every file in files {
    any reading in result.files {
      reading.file_name == file.name or reading.copies.has(file.name)
    }
  }

  // No text fills two requirements, under any of its names.
  claim if files.all_distinct(file => file.name) {
    every i, one in result.matches {
      every j, other in result.matches {
        if i != j {
          are_different_texts(
            result.files[one.file].file_name,
            result.files[other.file].file_name,
            files,
          )
        }
      }
    }
  }

  uploaded =
    uploads.gather_copies(files, upload => copies.usefulness(search, roster, filed_under, upload))
  var examined =
    uploaded.map(upload => readings.examine(search, roster, filed_under, upload, files))
  mark_go_betweens(search, edit examined)

  // Each reading is still that of its own text.
  prove every at, reading in examined { reading.file_name == uploaded[at].names[0] }
  check(search, examined)
}

fn mark_go_betweens(search: Search, edit files: List<Reading>) {
  claim differ_only_in_marks(files, old files)

  var positions = List<Size>(), signed = List<Signature>()
  for file, reading in files {
    if unopposed_signature(search, reading) is some(signature) {
      positions.push(file)
      signed.push(signature)
    }
  }

  for at, is_go_between in referees.find_go_betweens(signed) {
    files[positions[at]].is_go_between = is_go_between
  }
}

// Its signature, if it resembles a letter and nothing in the file itself keeps it from counting.
fn unopposed_signature(search: Search, reading: Reading) -> Signature? {
  if reading.score_as(:letter) is none or reading.objection(search, :letter) is not none {
    return none
  }

  reading.signature
}

spec fn differ_only_in_marks(after: [Reading], before: [Reading]) -> Bool {
  after.size == before.size and every at, reading in after {
    identical(reading, Reading { ..before[at], is_go_between: reading.is_go_between })
  }
}

spec fn are_different_texts(name: Str, other_name: Str, files: [File]) -> Bool {
  every a in files {
    every b in files {
      if a.name == name and b.name == other_name { fingerprint(a.text) != fingerprint(b.text) }
    }
  }
}

pub fn check(search: Search, take files: List<Reading>) -> Packet {
  claim identical(result.files, old files)
  claim is_assignment(result.matches, result.eligible, search.letters.count)
  claim every other: List<Match> {
    if is_assignment(other, result.eligible, search.letters.count) {
      other.size <= result.matches.size
    }
  }

  // No optional document is filled at the cost of a requirement.
  claim every other: List<Match> {
    if is_assignment(other, result.eligible, search.letters.count) {
      requirements_filled(other, search) <= requirements_filled(result.matches, search)
    }
  }

  // That largest assignment is chosen from all the eligible files, and from no others.
  claim are_eligible(result.eligible, result.files, search)
  claim offers_every_document(result.eligible, result.files, search)
  claim offers_every_letter(result.eligible, result.files, search)
  claim keeps_referees_apart(result.eligible, result.files, search)

  claim are_eligible(result.matches, result.files, search)
  claim every i, one in result.matches {
    every j, other in result.matches {
      if have_same_referee(one, other, result.files) { i == j }
    }
  }

  claim keeps_initials_from_counting_twice(result.matches, result.files, search)

  // Nobody is asked for something that's lying unused in their folder.
  claim every file, reading in result.files {
    if not result.matches.any(one => one.file == file) { is_of_no_use(reading, result, search) }
  }

  eligible = document_matches(search, files) + letter_matches(search, files)
  matches = matching.assign(eligible, search.letters.count, optional_roles(search))
  Packet { matches, files, eligible }
}

spec fn requirements_filled(matches: [Match], search: Search) -> Int {
  matches.count(one => not is_optional_role(one.role, search))
}

spec fn is_optional_role(role: Role, search: Search) -> Bool {
  role is :document(at) and search.documents.get(at) is some(document) and document.optional
}

fn optional_roles(search: Search) -> List<Role> {
  claim every role: Role { result.has(role) == is_optional_role(role, search) }

  List
    .filled_by(search.documents.size, at => Role.document(at))
    .filter(role => search.is_optional(kind_of(role)))
}

spec fn are_eligible(matches: [Match], files: [Reading], search: Search) -> Bool {
  every one in matches {
    one.file < files.size and files[one.file].is_eligible(search, kind_of(one.role))
  }
}

spec fn offers_every_document(eligible: [Match], files: [Reading], search: Search) -> Bool {
  every file, reading in files {
    every at in 0..search.documents.size {
      if reading.is_eligible(search, :document(at)) {
        any one in eligible { one.file == file and one.role == :document(at) }
      }
    }
  }
}

spec fn offers_every_letter(eligible: [Match], files: [Reading], search: Search) -> Bool {
  every file, reading in files {
    if reading.is_eligible(search, :letter) and reading.signature is some(signature) {
      is_unclear(signature, eligible_signatures(files, search))
        or any one in eligible { one.file == file and one.is_letter() }
    }
  }
}

// Two letters compete for one referee's place only if their signatures give a reason.
spec fn keeps_referees_apart(eligible: [Match], files: [Reading], search: Search) -> Bool {
  every one in eligible {
    every other in eligible {
      if one.role == other.role
          and letter_signature(one, files) is some(a)
          and letter_signature(other, files) is some(b) {
        are_chained(
          a,
          b,
          eligible_signatures(files, search),
          is_initialed(a.name) or is_initialed(b.name),
        )
      }
    }
  }
}

// "J. Smith" counts beside "Jane Smith" only as another named referee, such as one with that
// address.
spec fn keeps_initials_from_counting_twice(
  matches: [Match],
  files: [Reading],
  search: Search,
) -> Bool {
  every one in matches {
    every other in matches {
      if one.role != other.role
          and letter_signature(one, files) is some(short)
          and letter_signature(other, files) is some(full)
          and could_shorten(short, full) {
        any named in eligible_signatures(files, search) {
          not is_initialed(named.name)
            and not is_one_referee(named, full)
            and are_chained(short, named, eligible_signatures(files, search), false)
        }
      }
    }
  }
}

// Every document that it could be is filled. As a letter it's spare, unclear or a repeat.
spec fn is_of_no_use(reading: Reading, packet: Packet, search: Search) -> Bool {
  signed = eligible_signatures(packet.files, search)
  (every at in 0..search.documents.size {
    if reading.is_eligible(search, :document(at)) {
      any one in packet.matches { one.role == :document(at) }
    }
  })
    and if reading.is_eligible(search, :letter) and reading.signature is some(signature) {
      packet.matches.count(one => one.is_letter()) == search.letters.count
        or is_unclear(signature, signed)
        or any one in packet.matches {
          letter_signature(one, packet.files) is some(counted)
            and are_chained(
              signature,
              counted,
              signed,
              is_initialed(signature.name) or is_initialed(counted.name),
            )
        }
    } else {
      true
    }
}

// One for each eligible letter, in order.
spec fn eligible_signatures(files: [Reading], search: Search) -> [Signature] {
  files.filter_map(reading => if reading.is_eligible(search, :letter) {
    reading.signature
  } else {
    none
  })
}

spec fn letter_signature(one: Match, files: [Reading]) -> Signature? {
  if one.is_letter() { files.get(one.file)?.signature } else { none }
}

// Both count as letters, and are one person's.
spec fn have_same_referee(one: Match, other: Match, files: [Reading]) -> Bool {
  letter_signature(one, files) is some(a)
    and letter_signature(other, files) is some(b)
    and (a.name == b.name or is_one_referee(a, b))
}

pub fn kind_of(role: Role) -> Kind {
  match role {
    :document(at) => :document(at)
    :referee(_) => :letter
  }
}

fn document_matches(search: Search, files: [Reading]) -> List<Match> {
  claim are_eligible(result, files, search)
  claim offers_every_document(result, files, search)
  claim every one in result { not one.is_letter() }

  var eligible = List<Match>()
  for file, reading in files {
    for done, score in reading.scores {
      invariant every earlier in reading.scores[..done] {
        if earlier.kind is :document(at) and reading.is_eligible(search, earlier.kind) {
          any one in eligible { one.file == file and one.role == :document(at) }
        }
      }

      if score.kind is :document(at) and reading.objection(search, score.kind) is none {
        eligible.push(Match {
          file,
          role: :document(at),
          strength: strength(reading, score.points()),
        })
      }
    }
  }

  eligible
}

// This is far above any score. A decided file is of one kind only, so it can always take the place
// of a weaker file without moving any other.
const decided_strength = 1 << 31

// Decided files are chosen first, and later lines before earlier.
fn strength(reading: Reading, points: Int) -> u32 {
  u32(if reading.decision_line is some(line) { decided_strength + line } else { points })
}

data Letter { file: Size, signature: Signature, strength: u32 }

fn letter_matches(search: Search, files: [Reading]) -> List<Match> {
  claim are_eligible(result, files, search)
  claim offers_every_letter(result, files, search)
  claim keeps_referees_apart(result, files, search)
  claim keeps_initials_from_counting_twice(result, files, search)
  claim every one in result {
    every other in result {
      if have_same_referee(one, other, files) { one.role == other.role }
    }
  }

  letters = eligible_letters(search, files)
  authors = referees.identify(letters.map(letter => letter.signature))
  var eligible = List<Match>()
  for at, letter in letters {
    invariant every one in eligible {
      any k in 0..at {
        one.file == letters[k].file and one.role is :referee(n) and authors[k] == n
      }
    }

    invariant every k in 0..at {
      if authors[k] is some(n) {
        any one in eligible { one.file == letters[k].file and one.role == :referee(n) }
      }
    }

    if authors[at] is some(author) {
      eligible.push(Match { file: letter.file, role: :referee(author), strength: letter.strength })
    }
  }

  eligible
}

fn eligible_letters(search: Search, files: [Reading]) -> List<Letter> {
  claim every letter in result {
    letter.file < files.size
      and files[letter.file].is_eligible(search, :letter)
      and files[letter.file].signature == letter.signature
  }

  claim every file, reading in files {
    if reading.is_eligible(search, :letter) {
      any letter in result { letter.file == file }
    }
  }

  claim result.map(letter => letter.signature) == eligible_signatures(files, search)

  var letters = List<Letter>()
  for file, reading in files {
    invariant letters.map(letter => letter.signature) == eligible_signatures(files[..file], search)

    score = reading.score_as(:letter) else continue
    if reading.is_go_between { continue }

    if unopposed_signature(search, reading) is some(signature) {
      // One letter is as good as another, so those that need no second look go first.
      letters.push(Letter {
        file,
        signature,
        strength: strength(reading, if reading.doubts(search, score).is_empty() { 1 } else { 0 }),
      })
    }
  }

  letters
}

pub spec fn Packet.fills(self, document: Int) -> Bool {
  any one in @matches { one.role is :document(at) and at == document }
}

pub spec fn Packet.letter_count(self) -> Int { @matches.count(one => one.role is :referee(_)) }

pub spec fn Packet.is_full(self, search: Search) -> Bool {
  @letter_count() == search.letters.count
    and every at, document in search.documents { document.optional or @fills(at) }
}

// How many more of this kind are needed.
pub fn Packet.shortfall(self, search: Search, kind: Kind) -> Size {
  claim match kind {
    :document(at) => (result == 0) == (search.documents[at].optional or @fills(at))
    :letter => result == search.letters.count - @letter_count()
  }

  if search.is_optional(kind) { return 0 }

  needed = if kind is :letter { search.letters.count } else { 1 }
  needed - @matches.count(one => kind_of(one.role) == kind)
}

pub fn Packet.match_of(self, file: Size) -> Match? { @matches.first_where(one => one.file == file) }

pub fn Packet.score_of(self, one: Match) -> Score {
  @files[one.file].score_as(kind_of(one.role))
    else panic("a file only fills a kind that it resembles")
}

pub fn Packet.doubts(self, search: Search, one: Match) -> List<Doubt> {
  claim if @may_be_anothers(one) { result.has(:rival_signer) }

  var doubts = @files[one.file].doubts(search, @score_of(one), @has_referee_below(one))
  for other in @matches {
    if other.file < one.file
        and @referee_of(one) is some(a)
        and @referee_of(other) is some(b)
        and referees.are_confusable(a, b) {
      doubts.push(:may_repeat(other.file))
    }
  }

  doubts
}

// The letter is undecided, and a name that was read under its closing is another counted referee's.
pub spec fn Packet.may_be_anothers(self, one: Match) -> Bool {
  one.is_letter()
    and @files.get(one.file) is some(reading)
    and reading.decision_line is none
    and any other in @matches {
      other.role != one.role
        and letter_signature(other, @files) is some(referee)
        and any name in reading.other_names {
          name.name == referee.name or is_one_referee(name, referee)
        }
    }
}

// A counted referee may have signed a second letter, which doesn't count, in another way.
fn Packet.has_referee_below(self, one: Match) -> Bool {
  (@matches + @eligible).any(other => {
    other.role != one.role
      and @referee_of(other) is some(referee)
      and @files[one.file].other_names.any(name => referees.may_be_same_person(name, referee))
      and @matches.any(counted => counted.role == other.role)
  })
}

pub fn Packet.referee_of(self, one: Match) -> Signature? {
  if one.is_letter() { @files[one.file].signature } else { none }
}

// Why a file that fills nothing doesn't count as a kind that it resembles.
pub type Exclusion =
  | objection(Objection)
  | unclear_referee  // Its signature could be that of two different referees.
  | repeats(file: Size)
  | not_needed

pub fn Packet.exclusion(self, search: Search, file: Size, kind: Kind) -> Exclusion {
  if @files[file].objection(search, kind) is some(objection) { return :objection(objection) }
  if kind is not :letter { return :not_needed }

  letter =
    @eligible.first_where(one => one.file == file and one.is_letter()) else return :unclear_referee

  // If none of a referee's letters is needed, the first of them is the spare one.
  first = @matches.first_where(one => one.role == letter.role)
    else @eligible.first_where(one => one.role == letter.role)
    else letter
  if first.file == file { :not_needed } else { :repeats(first.file) }
}
