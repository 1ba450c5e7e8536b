// Says when two signatures are one referee's, for claims alone. It shares no code with
// referees.stet, so that a slip there can't change what's claimed.
import ./signatures { Signature }
import ./words

// They differ only in word order, hyphens or middle names, or they share an address and a name. Two
// decided letters are compared by name alone.
pub spec fn is_one_referee(a: Signature, b: Signature) -> Bool {
  opaque
  has_same_words(a.name, b.name)
    or has_same_letters(a, b)
    or has_same_letters(b, a)
    or differ_in_middle(a, b)
    or (not (a.is_decided and b.is_decided)
      and share_address_and_name(a, b)
      and not is_cosigner(a.name, b)
      and not is_cosigner(b.name, a))
}

// As "J. Smith" could "Jane Smith".
pub spec fn could_shorten(short: Signature, full: Signature) -> Bool {
  opaque
  is_initialed(short.name)
    and not is_initialed(full.name)
    and fit_either_way(short.name, full.name, true)
}

// It has only initials, and they or those of a letter chained to it could shorten two referees.
pub spec fn is_unclear(short: Signature, signed: [Signature]) -> Bool {
  is_initialed(short.name) and any a in signed {
    any b in signed {
      not is_one_referee(a, b) and could_mean(short, a, signed) and could_mean(short, b, signed)
    }
  }
}

pub spec fn could_mean(short: Signature, full: Signature, signed: [Signature]) -> Bool {
  any same in signed {
    are_chained(short, same, signed, false) and could_shorten(same, full)
  }
}

// A chain of `is_one_referee` leads from `a` to `b`, and may pass through a `could_shorten` if
// initials are allowed. That is, `signed` can't be divided between them without cutting a link.
pub spec fn are_chained(
  a: Signature,
  b: Signature,
  signed: [Signature],
  allows_initials: Bool,
) -> Bool {
  every side: List<Signature> {
    if cuts_no_link(side, signed, allows_initials) { side.has(a) == side.has(b) }
  }
}

spec fn cuts_no_link(side: [Signature], signed: [Signature], allows_initials: Bool) -> Bool {
  every a in signed {
    every b in signed {
      if is_one_referee(a, b) or (allows_initials and could_shorten(a, b)) {
        side.has(a) == side.has(b)
      }
    }
  }
}

// An initial stands for the given name, as in "J. Smith" and "Smith J.".
pub spec fn is_initialed(name: [Text]) -> Bool {
  name.size >= 2 and (is_letter(name[0]) or (is_letter(name[1]) and ends_in_letter(name)))
}

spec fn has_same_words(a: [Text], b: [Text]) -> Bool {
  (every word in a { b.has(word) }) and every word in b { a.has(word) }
}

// Only hyphens and spaces differ, once any surname at the start of `a` is moved to its end.
spec fn has_same_letters(a: Signature, b: Signature) -> Bool {
  a.unspaced_name == b.unspaced_name
    or (a.name[0] == b.name[b.name.size - 1]
      and a.name[1..].join("") + a.name[0] == b.unspaced_name)
}

pub spec fn differ_in_middle(a: Signature, b: Signature) -> Bool {
  is_initialed(a.name) == is_initialed(b.name) and fit_either_way(a.name, b.name, false)
}

spec fn fit_either_way(a: [Text], b: [Text], allows_initial: Bool) -> Bool {
  fit(a, b, allows_initial)
    or fit(turned(a), b, allows_initial)
    or fit(a, turned(b), allows_initial)
    or ((ends_in_letter(a) or ends_in_letter(b)) and fit(turned(a), turned(b), allows_initial))
}

// Moves the first word to the end, if it could be a surname.
spec fn turned(name: [Text]) -> [Text] {
  if name.size < 2 or is_letter(name[0]) or (is_letter(name[1]) and not ends_in_letter(name)) {
    return name
  }

  name[1..] + [name[0]]
}

// They have one surname and one given name, and the middle names of one are among the other's.
spec fn fit(a: [Text], b: [Text], allows_initial: Bool) -> Bool {
  a.size >= 2
    and b.size >= 2
    and a[a.size - 1] == b[b.size - 1]
    and (a[0] == b[0] or (allows_initial and are_alike(a[0], b[0])))
    and (are_among(a[1..a.size - 1], b[1..b.size - 1])
      or are_among(b[1..b.size - 1], a[1..a.size - 1]))
}

spec fn are_among(fewer: [Text], more: [Text]) -> Bool {
  every one in fewer {
    any other in more { are_alike(one, other) }
  }
}

spec fn share_address_and_name(a: Signature, b: Signature) -> Bool {
  (any address in a.emails { b.emails.has(address) })
    and any word in a.name { is_name_in(word, a) and is_name_in(word, b) }
}

const particles: List<Text> = [
  "al", "bin", "da", "de", "del", "della", "den", "der", "di", "dos", "du", "el", "la", "le", "ten",
  "ter", "van", "von", "y",
]

const particles_in_lower_case: List<Text> = [
  "das", "do", "los", "las", "binti", "bint", "ibn", "'t", "’t",
]

// An initial tells nobody apart. Nor does the "de" of Jan de Vries, though the "Le" of Minh Le
// does, and so does the "Das" of Anil Das Gupta.
pub spec fn is_name_in(word: Text, signed: Signature) -> Bool {
  is_particle = particles.has(word)
    or (particles_in_lower_case.has(word) and words.split(signed.written).has(word))
  signed.name.has(word)
    and not is_letter(word)
    and (not is_particle or signed.name.first() == word or signed.name.last() == word)
}

pub spec fn is_cosigner(name: [Text], letter: Signature) -> Bool {
  name.size >= 2 and any other in letter.cosigners {
    other[other.size - 1] == name[name.size - 1] and are_alike(other[0], name[0])
  }
}

// They're the same word, or one is the other's initial.
spec fn are_alike(a: Str, b: Str) -> Bool {
  a == b or (is_letter(a) and b.starts_with(a)) or (is_letter(b) and a.starts_with(b))
}

spec fn ends_in_letter(name: [Text]) -> Bool { name.last() is some(word) and is_letter(word) }

spec fn is_letter(word: Str) -> Bool { word.char_count() == 1 }
