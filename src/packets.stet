// Puts one applicant's readings together, to find what fills each requirement and what's left.
part packet_doubts

import ./applicants { Roster }
import ./copies
import ./eligibility
import ./identity { is_one_referee }
import ./kinds { Score }
import ./matching { Match, Role, is_assignment }
import ./packet_rules {
  are_different_texts, are_eligible, have_same_referee, is_of_no_use, is_optional_role,
  keeps_initials_from_counting_twice, keeps_referees_apart, letter_signature, offers_every_document,
  offers_every_letter, requirements_filled,
}
import ./readings { Doubt, Objection, Reading }
import ./referees
import ./search { Kind, Search }
import ./signatures { Signature }
import ./uploads { File }

// A file is known by its position in `files`.
pub type Packet {
  pub readonly files: List<Reading>,
  pub readonly eligible: List<Match>,
  pub readonly matches: List<Match>,
}

// Checks the files in the folder of the applicant at `filed_under`.
pub fn of_files(search: Search, roster: Roster, filed_under: Size, files: [File]) -> Packet {
  claim result == check(search, result.files)

  // No file is overlooked.
  claim every file in files {
    any reading in result.files {
      reading.file_name == file.name or reading.copies.has(file.name)
    }
  }

  // No text fills two requirements, under any of its names.
  claim if files.all_distinct(file => file.name) {
    every i, one in result.matches {
      every j, other in result.matches {
        if i != j {
          are_different_texts(
            result.files[one.file].file_name,
            result.files[other.file].file_name,
            files,
          )
        }
      }
    }
  }

  uploaded =
    uploads.gather_copies(files, upload => copies.usefulness(search, roster, filed_under, upload))
  var examined =
    uploaded.map(upload => readings.examine(search, roster, filed_under, upload, files))
  eligibility.mark_go_betweens(search, edit examined)

  // Each reading is still that of its own text.
  prove every at, reading in examined { reading.file_name == uploaded[at].names[0] }
  check(search, examined)
}

pub fn check(search: Search, take files: List<Reading>) -> Packet {
  claim identical(result.files, old files)
  claim is_assignment(result.matches, result.eligible, search.letters.count)
  claim every other: List<Match> {
    if is_assignment(other, result.eligible, search.letters.count) {
      other.size <= result.matches.size
    }
  }

  // No optional document is filled at the cost of a requirement.
  claim every other: List<Match> {
    if is_assignment(other, result.eligible, search.letters.count) {
      requirements_filled(other, search) <= requirements_filled(result.matches, search)
    }
  }

  // That largest assignment is chosen from all the eligible files, and from no others.
  claim are_eligible(result.eligible, result.files, search)
  claim offers_every_document(result.eligible, result.files, search)
  claim offers_every_letter(result.eligible, result.files, search)
  claim keeps_referees_apart(result.eligible, result.files, search)

  claim are_eligible(result.matches, result.files, search)
  claim every i, one in result.matches {
    every j, other in result.matches {
      if have_same_referee(one, other, result.files) { i == j }
    }
  }

  claim keeps_initials_from_counting_twice(result.matches, result.files, search)

  // Nobody is asked for something that's lying unused in their folder.
  claim every file, reading in result.files {
    if not result.matches.any(one => one.file == file) { is_of_no_use(reading, result, search) }
  }

  eligible = eligibility.document_matches(search, files) + eligibility.letter_matches(search, files)
  matches = matching.assign(eligible, search.letters.count, optional_roles(search))
  Packet { matches, files, eligible }
}

fn optional_roles(search: Search) -> List<Role> {
  claim every role: Role { result.has(role) == is_optional_role(role, search) }

  List
    .filled_by(search.documents.size, at => Role.document(at))
    .filter(role => search.is_optional(kind_of(role)))
}

pub fn kind_of(role: Role) -> Kind {
  match role {
    :document(at) => :document(at)
    :referee(_) => :letter
  }
}

pub spec fn Packet.fills(self, document: Int) -> Bool {
  any one in @matches { one.role is :document(at) and at == document }
}

pub spec fn Packet.letter_count(self) -> Int { @matches.count(one => one.role is :referee(_)) }

pub spec fn Packet.is_full(self, search: Search) -> Bool {
  @letter_count() == search.letters.count
    and every at, document in search.documents { document.optional or @fills(at) }
}

// How many more of this kind are needed.
pub fn Packet.shortfall(self, search: Search, kind: Kind) -> Size {
  claim match kind {
    :document(at) => (result == 0) == (search.documents[at].optional or @fills(at))
    :letter => result == search.letters.count - @letter_count()
  }

  if search.is_optional(kind) { return 0 }

  needed = if kind is :letter { search.letters.count } else { 1 }
  needed - @matches.count(one => kind_of(one.role) == kind)
}

pub fn Packet.match_of(self, file: Size) -> Match? { @matches.first_where(one => one.file == file) }

pub fn Packet.score_of(self, one: Match) -> Score {
  @files[one.file].score_as(kind_of(one.role))
    else panic("a file only fills a kind that it resembles")
}

pub fn Packet.referee_of(self, one: Match) -> Signature? {
  if one.is_letter() { @files[one.file].signature } else { none }
}
