// Works out which of a packet's letters have the same author.
import ./identity { are_chained, could_shorten, is_initialed, is_one_referee, is_unclear }
import ./particles
import ./signatures { Name, Signature }
import ./words

// Gives each signature the number of its referee. One that could be either of two referees, as
// J. Smith could be John or Jane, gets none: to join them would lose a real letter.
pub fn identify(signed: [Signature]) -> List<Size?> {
  claim result.size == signed.size
  claim every i, a in signed {
    every j, b in signed {
      if is_one_referee(a, b) { result[i] == result[j] }
    }
  }

  // Initials never count apart from a name that they could shorten, unless they're already tied to
  // another, as by an address.
  claim every i, short in signed {
    every j, full in signed {
      if could_shorten(short, full) and result[i] is not none and result[i] != result[j] {
        any k, named in signed {
          not is_initialed(named.name)
            and result[k] == result[i]
            and are_chained(short, named, signed, false)
        }
      }
    }
  }

  claim every i, short in signed {
    if result[i] is none { is_unclear(short, signed) }
  }

  // Nobody is taken for somebody else without a reason, and initials never join two full names.
  claim every i, a in signed {
    every j, b in signed {
      if result[i] is not none and result[i] == result[j] {
        are_chained(a, b, signed, is_initialed(a.name) or is_initialed(b.name))
      }
    }
  }

  groups = group_same(signed)
  prove every i, a in signed {
    every j, b in signed {
      if groups[i] == groups[j] { are_chained(a, b, signed, false) }
    }
  }

  prove every i, short in signed {
    every other in groups {
      if could_join(groups[i], other, groups, signed) {
        any k, full in signed {
          groups[k] == other
            and not is_initialed(full.name)
            and identity.could_mean(short, full, signed)
            and are_chained(short, full, signed, true)
        }
      }
    }
  } by {
    joins_by_a_chain(i, other, groups, signed)
  }

  groups.map(group => resolve_initials(group, groups, signed))
}

// Two decided letters are compared by name alone, but `identify` would still join them if each
// shared an address with a third. This marks the undecided letters of such a chain.
pub fn find_go_betweens(signed: [Signature]) -> List<Bool> {
  claim result.size == signed.size

  // Only an undecided letter is marked, and only if it could repeat a decided one.
  claim every at, signature in signed {
    if result[at] {
      not signature.is_decided and any other in signed {
        other.is_decided
          and are_chained(
            signature,
            other,
            signed,
            is_initialed(signature.name) or is_initialed(other.name),
          )
      }
    }
  }

  if signed.count(signature => signature.is_decided) < 2 { return List.filled(signed.size, false) }

  authors = identify(signed)
  by_name = identify(signed.map(signature => Signature { ..signature, emails: [] }))
  List.filled_by(signed.size, at => {
    not signed[at].is_decided and has_two_names(authors[at], signed, authors, by_name)
  })
}

// Some decided letters are this author's, but their names alone would make them different people's.
fn has_two_names(author: Size?, signed: [Signature], authors: [Size?], by_name: [Size?]) -> Bool {
  claim if result {
    author is not none
      and any at, other in signed { other.is_decided and authors.get(at) == some(author) }
  }

  if author is none { return false }

  var first: Size? = none
  for at, signature in signed {
    if signature.is_decided and authors[at] == author and by_name[at] is some(name) {
      if first is some(earlier) and earlier != name { return true }
      first = name
    }
  }

  false
}

// Labels the signatures, so that any which a chain of `is_same_person` links share a label.
fn group_same(signed: [Signature]) -> List<Size> {
  claim result.size == signed.size
  claim every i, a in signed {
    every j, b in signed {
      if is_one_referee(a, b) { result[i] == result[j] }
    }
  }

  claim joins_only_chains(result, signed)

  var groups: List<Size> = List.filled_by(signed.size, at => at)
  for i, a in signed {
    for j, b in signed {
      invariant joins_only_chains(groups, signed)

      // A merge never parts two signatures, so the pairs that have been seen stay together.
      invariant every done in 0..i {
        every k in 0..signed.size {
          if is_one_referee(signed[done], signed[k]) { groups[done] == groups[k] }
        }
      }

      if is_same_person(a, b) { merge(edit groups, groups[i], groups[j]) }
    }
  }

  groups
}

spec fn joins_only_chains(groups: [Size], signed: [Signature]) -> Bool {
  groups.size == signed.size and every k, group in groups {
    group < signed.size and are_chained(signed[k], signed[group], signed, false)
  }
}

fn merge(edit groups: List<Size>, kept: Size, absorbed: Size) {
  if kept != absorbed {
    groups = groups.map(group => if group == absorbed { kept } else { group })
  }
}

// An office's address may serve several people, so an address also needs a name in common.
pub fn is_same_person(a: Signature, b: Signature) -> Bool {
  claim if a.name == b.name { result }
  claim result == is_one_referee(a, b)

  a.unspaced_name == b.unspaced_name
    or (a.name.all(word => b.name.has(word)) and b.name.all(word => a.name.has(word)))
    or is_turned_round(a, b)
    or is_turned_round(b, a)
    or differ_in_middle(a, b)
    or (not are_both_decided(a, b)
      and a.emails.any(email => b.emails.has(email))
      and a.name.any(word => goes_by(a, word) and goes_by(b, word))
      and not has_cosigned(a, b)
      and not has_cosigned(b, a))
}

pub fn may_be_same_person(a: Signature, b: Signature) -> Bool {
  is_same_person(a, b) or may_be_short_for(a, b) or may_be_short_for(b, a)
}

fn are_both_decided(a: Signature, b: Signature) -> Bool { a.is_decided and b.is_decided }

// Jan de Vries doesn't go by "de", but Minh Le goes by "Le".
fn goes_by(signed: Signature, word: Text) -> Bool {
  claim result == identity.is_name_in(word, signed)

  if words.is_initial(word) { return false }
  if particles.is_particle(word, signed.written) {
    return word == signed.first_name() or word == signed.family_name()
  }

  signed.name.has(word)
}

// A joint letter may give a co-signer's address, which doesn't make it their letter.
fn has_cosigned(person: Signature, letter: Signature) -> Bool {
  claim result == identity.is_cosigner(person.name, letter)

  letter.cosigners.any(name => could_be_named(person, name))
}

fn could_be_named(person: Signature, name: Name) -> Bool {
  name[name.size - 1] == person.family_name() and words_agree(name[0], person.first_name())
}

// Puts the name that the coordinator gave in place of the one that was `found` in the text. The
// letter keeps its addresses, and the other signers whose addresses those may be.
pub fn attribute(text: Str, found: Signature?, referee: Signature) -> Signature {
  var cosigners = copy referee.cosigners
  if found is some(signed) {
    cosigners += signed.cosigners.filter(name => not could_be_named(referee, name))

    // Otherwise the name that was found is taken for the referee's own, in another form.
    if has_cosigned(referee, signed) and not could_be_named(referee, signed.name) {
      cosigners.push(copy signed.name)
    }
  }

  emails = referee.emails
    + if found is some(signed) { copy signed.emails } else { signatures.unsigned_emails(text) }
  Signature { ..referee, emails, cosigners, is_decided: true }
}

// As "Kim Min-jun" is to "Minjun Kim".
fn is_turned_round(a: Signature, b: Signature) -> Bool {
  a.first_name() == b.family_name() and a.name[1..].join("") + a.name[0] == b.unspaced_name
}

// An initial for a given name is left to `resolve_initials`, or "Smith J. Q." would chain "Smith
// Jane Q." to "Smith John Q.".
fn differ_in_middle(a: Signature, b: Signature) -> Bool {
  claim result == identity.differ_in_middle(a, b)

  lacks_given_name(a) == lacks_given_name(b)
    and in_some_order(a, b, (one, other) => one.given == other.given and names_agree(one, other))
}

// One way to read a name.
data Parts { given: Str, middle: [Text], family: Str }

fn given_first(signed: Signature) -> Parts {
  Parts { given: signed.first_name(), middle: signed.middle_names(), family: signed.family_name() }
}

// The initials of "J. Smith" and "Jane Q. Smith" show their order, so those are left as they are.
fn family_first(signed: Signature) -> Parts {
  name = signed.name
  if words.is_initial(name[0]) or (words.is_initial(name[1]) and not ends_in_initial(signed)) {
    return given_first(signed)
  }

  Parts { given: name[1], middle: name[2..], family: name[0] }
}

fn ends_in_initial(signed: Signature) -> Bool { words.is_initial(signed.family_name()) }

// A surname may come first with no comma to say so. It takes a last initial to read both names that
// way, or Maria Garcia would be Maria Garcia Lopez.
fn in_some_order(a: Signature, b: Signature, agree: fn(Parts, Parts) -> Bool) -> Bool {
  agree(given_first(a), given_first(b))
    or agree(family_first(a), given_first(b))
    or agree(given_first(a), family_first(b))
    or ((ends_in_initial(a) or ends_in_initial(b)) and agree(family_first(a), family_first(b)))
}

// Either name may use initials, or leave out its middle names.
fn names_agree(a: Parts, b: Parts) -> Bool {
  a.family == b.family
    and words_agree(a.given, b.given)
    and (all_appear(a.middle, b.middle) or all_appear(b.middle, a.middle))
}

fn all_appear(fewer: [Text], more: [Text]) -> Bool {
  fewer.all(one => more.any(other => words_agree(one, other)))
}

fn words_agree(a: Str, b: Str) -> Bool {
  a == b or (words.is_initial(a) and b.starts_with(a)) or (words.is_initial(b) and a.starts_with(b))
}

// A group that only ever signs with an initial joins the one group whose name it could shorten.
fn resolve_initials(group: Size, groups: [Size], signed: [Signature]) -> Size? {
  require groups.size == signed.size
  claim if has_given_name(group, groups, signed) {
    result == group
  } else if result is some(joined) {
    (joined == group or could_join(group, joined, groups, signed)) and every other in groups {
      if could_join(group, other, groups, signed) { other == joined }
    }
  }

  claim if result is none {
    any j in 0..signed.size {
      any k in 0..signed.size {
        groups[j] != groups[k]
          and could_join(group, groups[j], groups, signed)
          and could_join(group, groups[k], groups, signed)
      }
    }
  }

  var members = List<Signature>()
  for at, signature in signed {
    invariant every one in members {
      any k in 0..at { groups[k] == group and signed[k] == one }
    }

    invariant every k in 0..at {
      if groups[k] == group { members.has(signed[k]) }
    }

    if groups[at] == group { members.push(signature) }
  }

  if not members.all(member => lacks_given_name(member)) { return group }

  var fuller = List<Size>()
  for at, signature in signed {
    invariant fuller.all_distinct(each => each)
    invariant every each in fuller { could_join(group, each, groups, signed) }
    invariant every k in 0..at {
      every m in 0..signed.size {
        if groups[m] == group and could_shorten(signed[m], signed[k]) { fuller.has(groups[k]) }
      }
    }

    if members.any(member => may_be_short_for(member, signature)) { fuller.push_unique(groups[at]) }
  }

  match fuller {
    [] => group
    [only] => only
    else => none
  }
}

spec fn has_given_name(group: Int, groups: [Size], signed: [Signature]) -> Bool {
  any k, member in signed { groups.get(k) == group and not is_initialed(member.name) }
}

spec fn could_join(group: Int, other: Int, groups: [Size], signed: [Signature]) -> Bool {
  any i, short in signed {
    any j, full in signed {
      groups.get(i) == group and groups.get(j) == other and could_shorten(short, full)
    }
  }
}

proof fn joins_by_a_chain(i: Int, other: Int, groups: [Size], signed: [Signature]) {
  require groups.size == signed.size, 0 <= i < signed.size
  require every m, b in signed {
    if groups[i] == groups[m] { are_chained(signed[i], b, signed, false) }
  }

  require could_join(groups[i], other, groups, signed)
  claim any k, full in signed {
    groups[k] == other
      and not is_initialed(full.name)
      and identity.could_mean(signed[i], full, signed)
      and are_chained(signed[i], full, signed, true)
  }
}

// "J. Smith" and "Smith J." do.
fn lacks_given_name(signed: Signature) -> Bool {
  claim result == is_initialed(signed.name)

  words.is_initial(family_first(signed).given)
}

fn may_be_short_for(short: Signature, full: Signature) -> Bool {
  claim result == could_shorten(short, full)

  lacks_given_name(short) and not lacks_given_name(full) and in_some_order(short, full, names_agree)
}

// Referees who count separately, but whom a nickname or a second surname could be hiding.
pub fn are_confusable(a: Signature, b: Signature) -> Bool {
  if are_both_decided(a, b) { return false }

  has_surname_of(a, b) or has_surname_of(b, a) or a.emails.any(email => b.emails.has(email))
}

fn has_surname_of(a: Signature, b: Signature) -> Bool {
  surnames = b.possible_surnames().filter(key => not particles.is_lookalike(key, a.written))
  (a.name[1..].has(b.family_name()) and not particles.is_lookalike(b.family_name(), a.written))
    or a.spellings().any(name => name.any(key => surnames.has(key)))
}
