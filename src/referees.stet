// Works out which of a packet's letters have the same author.
import ./signatures { Signature }
import ./words

// Gives each signature the number of its referee. One that could be either of two referees, as
// J. Smith could be John or Jane, gets none: to join them would lose a real letter.
pub fn identify(signed: [Signature]) -> List<Size?> {
  claim result.size == signed.size
  claim every i, a in signed {
    every j, b in signed {
      if is_same_person(a, b) { result[i] == result[j] }
    }
  }

  groups = group_same(signed)
  groups.map(group => resolve_initials(group, groups, signed))
}

// Labels the signatures, so that any which a chain of `is_same_person` links share a label.
fn group_same(signed: [Signature]) -> List<Size> {
  claim result.size == signed.size
  claim every i, a in signed {
    every j, b in signed {
      if is_same_person(a, b) { result[i] == result[j] }
    }
  }

  var groups: List<Size> = List.filled_by(signed.size, at => at)
  for i, a in signed {
    for j, b in signed {
      invariant groups.size == signed.size
      invariant every done in 0..i {
        every k in 0..signed.size {
          if is_same_person(signed[done], signed[k]) { groups[done] == groups[k] }
        }
      }

      invariant every k in 0..j {
        if is_same_person(a, signed[k]) { groups[i] == groups[k] }
      }

      if is_same_person(a, b) { merge(edit groups, groups[i], groups[j]) }
    }
  }

  groups
}

fn merge(edit groups: List<Size>, kept: Size, absorbed: Size) {
  if kept != absorbed {
    groups = groups.map(group => if group == absorbed { kept } else { group })
  }
}

// An office's address may serve several people, so an address also needs a name in common.
pub fn is_same_person(a: Signature, b: Signature) -> Bool {
  claim if a.name == b.name { result }

  a.unspaced_name == b.unspaced_name
    or (a.name.all(word => b.name.has(word)) and b.name.all(word => a.name.has(word)))
    or is_turned_round(a, b)
    or is_turned_round(b, a)
    or differ_in_middle(a, b)
    or (a.emails.any(email => b.emails.has(email))
      and a.name.any(word => not words.is_initial(word) and b.name.has(word))
      and not has_cosigned(a, b)
      and not has_cosigned(b, a))
}

// A joint letter may give a co-signer's address, which doesn't make it their letter.
fn has_cosigned(person: Signature, letter: Signature) -> Bool {
  letter.cosigners.any(name => {
    name[name.size - 1] == person.family_name() and words_agree(name[0], person.first_name())
  })
}

// As "Kim Min-jun" is to "Minjun Kim".
fn is_turned_round(a: Signature, b: Signature) -> Bool {
  a.first_name() == b.family_name() and a.name[1..].join("") + a.name[0] == b.unspaced_name
}

// An initial for a given name is left to `resolve_initials`, or "Smith J. Q." would chain "Smith
// Jane Q." to "Smith John Q.".
fn differ_in_middle(a: Signature, b: Signature) -> Bool {
  lacks_given_name(a) == lacks_given_name(b)
    and in_some_order(a, b, (one, other) => one.given == other.given and names_agree(one, other))
}

// One way to read a name.
data Parts { given: Str, middle: [Text], family: Str }

fn given_first(signed: Signature) -> Parts {
  Parts { given: signed.first_name(), middle: signed.middle_names(), family: signed.family_name() }
}

// The initials of "J. Smith" and "Jane Q. Smith" show their order, so those are left as they are.
fn family_first(signed: Signature) -> Parts {
  name = signed.name
  if words.is_initial(name[0]) or (words.is_initial(name[1]) and not ends_in_initial(signed)) {
    return given_first(signed)
  }

  Parts { given: name[1], middle: name[2..], family: name[0] }
}

fn ends_in_initial(signed: Signature) -> Bool { words.is_initial(signed.family_name()) }

// A surname may come first with no comma to say so. It takes a last initial to read both names that
// way, or Maria Garcia would be Maria Garcia Lopez.
fn in_some_order(a: Signature, b: Signature, agree: fn(Parts, Parts) -> Bool) -> Bool {
  agree(given_first(a), given_first(b))
    or agree(family_first(a), given_first(b))
    or agree(given_first(a), family_first(b))
    or ((ends_in_initial(a) or ends_in_initial(b)) and agree(family_first(a), family_first(b)))
}

// Either name may use initials, or leave out its middle names.
fn names_agree(a: Parts, b: Parts) -> Bool {
  a.family == b.family
    and words_agree(a.given, b.given)
    and (all_appear(a.middle, b.middle) or all_appear(b.middle, a.middle))
}

fn all_appear(fewer: [Text], more: [Text]) -> Bool {
  fewer.all(one => more.any(other => words_agree(one, other)))
}

fn words_agree(a: Str, b: Str) -> Bool {
  a == b or (words.is_initial(a) and b.starts_with(a)) or (words.is_initial(b) and a.starts_with(b))
}

// A group that only ever signs with an initial joins the one group whose name it could shorten.
fn resolve_initials(group: Size, groups: [Size], signed: [Signature]) -> Size? {
  var members = List<Signature>()
  for at, signature in signed {
    if groups[at] == group { members.push(signature) }
  }

  if not members.all(member => lacks_given_name(member)) { return group }

  var fuller = List<Size>()
  for at, signature in signed {
    if lacks_given_name(signature) { continue }
    if members.any(member => in_some_order(member, signature, names_agree)) {
      fuller.push_unique(groups[at])
    }
  }

  match fuller {
    [] => group
    [only] => only
    else => none
  }
}

// "J. Smith" and "Smith J." do.
fn lacks_given_name(signed: Signature) -> Bool { words.is_initial(family_first(signed).given) }

// Referees who count separately, but whom a nickname or a second surname could be hiding.
pub fn are_confusable(a: Signature, b: Signature) -> Bool {
  b.name[1..].has(a.family_name())
    or a.name[1..].has(b.family_name())
    or a.emails.any(email => b.emails.has(email))
}
