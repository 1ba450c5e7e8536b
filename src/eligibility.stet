// Lists every use that a packet's files are eligible for, from which matching.stet then chooses.
import ./matching { Match }
import ./packet_rules {
  are_eligible, eligible_signatures, have_same_referee, keeps_initials_from_counting_twice,
  keeps_referees_apart, offers_every_document, offers_every_letter,
}
import ./readings { Reading }
import ./referees
import ./search { Search }
import ./signatures { Signature }

pub fn document_matches(search: Search, files: [Reading]) -> List<Match> {
  claim are_eligible(result, files, search)
  claim offers_every_document(result, files, search)
  claim every one in result { not one.is_letter() }

  var eligible = List<Match>()
  for file, reading in files {
    for done, score in reading.scores {
      invariant every earlier in reading.scores[..done] {
        if earlier.kind is :document(at) and reading.is_eligible(search, earlier.kind) {
          any one in eligible { one.file == file and one.role == :document(at) }
        }
      }

      if score.kind is :document(at) and reading.objection(search, score.kind) is none {
        eligible.push(Match {
          file,
          role: :document(at),
          strength: strength(reading, score.points()),
        })
      }
    }
  }

  eligible
}

// This is far above any score. A decided file is of one kind only, so it can always take the place
// of a weaker file without moving any other.
const decided_strength = 1 << 31

// Decided files are chosen first, and later lines before earlier.
fn strength(reading: Reading, points: Int) -> u32 {
  u32(if reading.decision_line is some(line) { decided_strength + line } else { points })
}

data Letter { file: Size, signature: Signature, strength: u32 }

// Each eligible letter is offered for its referee's place, unless that could be either of two.
pub fn letter_matches(search: Search, files: [Reading]) -> List<Match> {
  claim are_eligible(result, files, search)
  claim offers_every_letter(result, files, search)
  claim keeps_referees_apart(result, files, search)
  claim keeps_initials_from_counting_twice(result, files, search)
  claim every one in result {
    every other in result {
      if have_same_referee(one, other, files) { one.role == other.role }
    }
  }

  letters = eligible_letters(search, files)
  authors = referees.identify(letters.map(letter => letter.signature))
  var eligible = List<Match>()
  for at, letter in letters {
    invariant every one in eligible {
      any k in 0..at {
        one.file == letters[k].file and one.role is :referee(n) and authors[k] == n
      }
    }

    invariant every k in 0..at {
      if authors[k] is some(n) {
        any one in eligible { one.file == letters[k].file and one.role == :referee(n) }
      }
    }

    if authors[at] is some(author) {
      eligible.push(Match { file: letter.file, role: :referee(author), strength: letter.strength })
    }
  }

  eligible
}

fn eligible_letters(search: Search, files: [Reading]) -> List<Letter> {
  claim every letter in result {
    letter.file < files.size
      and files[letter.file].is_eligible(search, :letter)
      and files[letter.file].signature == letter.signature
  }

  claim every file, reading in files {
    if reading.is_eligible(search, :letter) {
      any letter in result { letter.file == file }
    }
  }

  claim result.map(letter => letter.signature) == eligible_signatures(files, search)

  var letters = List<Letter>()
  for file, reading in files {
    invariant letters.map(letter => letter.signature) == eligible_signatures(files[..file], search)

    score = reading.score_as(:letter) else continue
    if reading.is_go_between { continue }

    if unopposed_signature(search, reading) is some(signature) {
      // One letter is as good as another, so those that need no second look go first.
      letters.push(Letter {
        file,
        signature,
        strength: strength(reading, if reading.doubts(search, score).is_empty() { 1 } else { 0 }),
      })
    }
  }

  letters
}

// Marks the letters that would tie two decided referees together, which makes them ineligible.
pub fn mark_go_betweens(search: Search, edit files: List<Reading>) {
  claim differ_only_in_marks(files, old files)

  var positions = List<Size>(), signed = List<Signature>()
  for file, reading in files {
    if unopposed_signature(search, reading) is some(signature) {
      positions.push(file)
      signed.push(signature)
    }
  }

  for at, is_go_between in referees.find_go_betweens(signed) {
    files[positions[at]].is_go_between = is_go_between
  }
}

// Its signature, if it resembles a letter and nothing in the file itself keeps it from counting.
fn unopposed_signature(search: Search, reading: Reading) -> Signature? {
  if reading.score_as(:letter) is none or reading.objection(search, :letter) is not none {
    return none
  }

  reading.signature
}

spec fn differ_only_in_marks(after: [Reading], before: [Reading]) -> Bool {
  after.size == before.size and every at, reading in after {
    identical(reading, Reading { ..before[at], is_go_between: reading.is_go_between })
  }
}
