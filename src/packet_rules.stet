// What's claimed of a packet's matches. Like identity.stet, this is for claims alone, and is kept
// apart from the code that it checks.
import ./identity { are_chained, could_shorten, is_initialed, is_one_referee, is_unclear }
import ./matching { Match, Role }
import ./packets { Packet, kind_of }
import ./readings { Reading }
import ./search { Search }
import ./signatures { Signature }
import ./uploads { File }
import ./words { fingerprint }

pub spec fn are_different_texts(name: Str, other_name: Str, files: [File]) -> Bool {
  every a in files {
    every b in files {
      if a.name == name and b.name == other_name { fingerprint(a.text) != fingerprint(b.text) }
    }
  }
}

pub spec fn requirements_filled(matches: [Match], search: Search) -> Int {
  matches.count(one => not is_optional_role(one.role, search))
}

pub spec fn is_optional_role(role: Role, search: Search) -> Bool {
  role is :document(at) and search.documents.get(at) is some(document) and document.optional
}

pub spec fn are_eligible(matches: [Match], files: [Reading], search: Search) -> Bool {
  every one in matches {
    one.file < files.size and files[one.file].is_eligible(search, kind_of(one.role))
  }
}

pub spec fn offers_every_document(eligible: [Match], files: [Reading], search: Search) -> Bool {
  every file, reading in files {
    every at in 0..search.documents.size {
      if reading.is_eligible(search, :document(at)) {
        any one in eligible { one.file == file and one.role == :document(at) }
      }
    }
  }
}

pub spec fn offers_every_letter(eligible: [Match], files: [Reading], search: Search) -> Bool {
  every file, reading in files {
    if reading.is_eligible(search, :letter) and reading.signature is some(signature) {
      is_unclear(signature, eligible_signatures(files, search))
        or any one in eligible { one.file == file and one.is_letter() }
    }
  }
}

// Two letters compete for one referee's place only if their signatures give a reason.
pub spec fn keeps_referees_apart(eligible: [Match], files: [Reading], search: Search) -> Bool {
  every one in eligible {
    every other in eligible {
      if one.role == other.role
          and letter_signature(one, files) is some(a)
          and letter_signature(other, files) is some(b) {
        are_chained(
          a,
          b,
          eligible_signatures(files, search),
          is_initialed(a.name) or is_initialed(b.name),
        )
      }
    }
  }
}

// "J. Smith" counts beside "Jane Smith" only as another named referee, such as one with that
// address.
pub spec fn keeps_initials_from_counting_twice(
  matches: [Match],
  files: [Reading],
  search: Search,
) -> Bool {
  every one in matches {
    every other in matches {
      if one.role != other.role
          and letter_signature(one, files) is some(short)
          and letter_signature(other, files) is some(full)
          and could_shorten(short, full) {
        any named in eligible_signatures(files, search) {
          not is_initialed(named.name)
            and not is_one_referee(named, full)
            and are_chained(short, named, eligible_signatures(files, search), false)
        }
      }
    }
  }
}

// Every document that it could be is filled. As a letter it's spare, unclear or a repeat.
pub spec fn is_of_no_use(reading: Reading, packet: Packet, search: Search) -> Bool {
  signed = eligible_signatures(packet.files, search)
  (every at in 0..search.documents.size {
    if reading.is_eligible(search, :document(at)) {
      any one in packet.matches { one.role == :document(at) }
    }
  })
    and if reading.is_eligible(search, :letter) and reading.signature is some(signature) {
      packet.matches.count(one => one.is_letter()) == search.letters.count
        or is_unclear(signature, signed)
        or any one in packet.matches {
          letter_signature(one, packet.files) is some(counted)
            and are_chained(
              signature,
              counted,
              signed,
              is_initialed(signature.name) or is_initialed(counted.name),
            )
        }
    } else {
      true
    }
}

// One for each eligible letter, in order.
pub spec fn eligible_signatures(files: [Reading], search: Search) -> [Signature] {
  files.filter_map(reading => if reading.is_eligible(search, :letter) {
    reading.signature
  } else {
    none
  })
}

pub spec fn letter_signature(one: Match, files: [Reading]) -> Signature? {
  if one.is_letter() { files.get(one.file)?.signature } else { none }
}

// Both count as letters, and are one person's.
pub spec fn have_same_referee(one: Match, other: Match, files: [Reading]) -> Bool {
  letter_signature(one, files) is some(a)
    and letter_signature(other, files) is some(b)
    and (a.name == b.name or is_one_referee(a, b))
}
