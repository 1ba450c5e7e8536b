import random

fn document(file: Size, number: Size, strength: u32 = 1) -> Match {
  Match { file, role: :document(number), strength }
}

fn letter(file: Size, referee: Size, strength: u32 = 1) -> Match {
  Match { file, role: :referee(referee), strength }
}

test "a file gives up its strongest match if that fills more" {
  expect assign([document(0, 0, 99), document(0, 1), document(1, 0)], 0)
    == [document(0, 1), document(1, 0)]
}

test "a referee counts once, and their other file is free for a document" {
  expect assign([letter(0, 7), letter(1, 7, 2)], 3) == [letter(1, 7, 2)]
  expect assign([letter(0, 7), letter(1, 7, 2), document(1, 0)], 3)
    == [letter(0, 7), document(1, 0)]
}

test "no files, no letters needed, and more letters needed than could exist" {
  expect assign([], 3).is_empty()
  expect assign([letter(0, 0)], 0).is_empty()
  expect assign([letter(0, 0)], 1 << 40) == [letter(0, 0)]
}

test "a requirement comes before an optional role, however well the file fits that" {
  optional: List<Role> = [:document(0)]
  needed = each(document(0, 1), letter(0, 7))
  expect assign([document(0, 0, 1 << 30), needed], 1, optional) == [needed]
}

test "even if other files have to move over" {
  eligible = [document(0, 0, 99), document(0, 1), document(1, 1, 99), document(1, 2)]
  expect assign(eligible, 0, [:document(0)]) == [document(0, 1), document(1, 2)]
}

test "but a weaker file takes the requirement, if that fills the optional role too" {
  expect assign([document(0, 0), document(0, 1, 99), document(1, 1)], 0, [:document(0)])
    == [document(0, 0), document(1, 1)]
}

// Tries every subset, and returns the best count of requirements, size and total strength.
fn best_by_search(eligible: [Match], letters_left: Int, optional: [Role]) -> (Int, Int, Int) {
  first = eligible.first() else return (0, 0, 0)
  without = best_by_search(eligible[1..], letters_left, optional)
  letters_after = if first.role is :referee(_) { letters_left - 1 } else { letters_left }
  if letters_after < 0 { return without }

  rest = eligible.filter(other => other.file != first.file and other.role != first.role)
  (required, size, strength) = best_by_search(rest, letters_after, optional)
  including = (
    if optional.has(first.role) { required } else { required + 1 },
    size + 1,
    strength + first.strength,
  )
  if including > without { including } else { without }
}

test "is as large and as strong as the best that a full search finds" {
  optional = List.filled_by(each(0..=4), number => Role.document(number))
  var rng = random.new(1)
  for _ in 0..3000 {
    eligible = List.filled_by(rng.below(16), _ => {
      (file, number, strength) = (rng.below(7), rng.below(4), u32(rng.below(5)))
      if rng.below(2) == 0 {
        document(file, number, strength)
      } else {
        letter(file, number, strength)
      }
    })

    letters_needed = rng.below(5)
    chosen = assign(eligible, letters_needed, optional)
    required = chosen.count(one => not optional.has(one.role))
    expect (required, chosen.size, chosen.sum(one => Int(one.strength)))
      == best_by_search(eligible, letters_needed, optional)
  }
}
