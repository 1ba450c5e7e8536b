// Why a file that counts needs a look, and why one that's left over doesn't count, where that
// depends on the packet's other files. What one file shows by itself is in readings.stet.
part of packets

pub fn Packet.doubts(self, search: Search, one: Match) -> List<Doubt> {
  claim if @may_be_anothers(one) { result.has(:rival_signer) }

  var doubts = @files[one.file].doubts(search, @score_of(one), @has_referee_below(one))
  for other in @matches {
    if other.file < one.file
        and @referee_of(one) is some(a)
        and @referee_of(other) is some(b)
        and referees.are_confusable(a, b) {
      doubts.push(:may_repeat(other.file))
    }
  }

  doubts
}

// The letter is undecided, and a name that was read under its closing is another counted referee's.
pub spec fn Packet.may_be_anothers(self, one: Match) -> Bool {
  one.is_letter()
    and @files.get(one.file) is some(reading)
    and reading.decision_line is none
    and any other in @matches {
      other.role != one.role
        and letter_signature(other, @files) is some(referee)
        and any name in reading.other_names {
          name.name == referee.name or is_one_referee(name, referee)
        }
    }
}

// A counted referee may have signed a second letter, which doesn't count, in another way.
fn Packet.has_referee_below(self, one: Match) -> Bool {
  (@matches + @eligible).any(other => {
    other.role != one.role
      and @referee_of(other) is some(referee)
      and @files[one.file].other_names.any(name => referees.may_be_same_person(name, referee))
      and @matches.any(counted => counted.role == other.role)
  })
}

// Why a file that fills nothing doesn't count as a kind that it resembles.
pub type Exclusion =
  | objection(Objection)
  | unclear_referee  // Its signature could be that of two different referees.
  | repeats(file: Size)
  | not_needed

pub fn Packet.exclusion(self, search: Search, file: Size, kind: Kind) -> Exclusion {
  if @files[file].objection(search, kind) is some(objection) { return :objection(objection) }
  if kind is not :letter { return :not_needed }

  letter =
    @eligible.first_where(one => one.file == file and one.is_letter()) else return :unclear_referee

  // If none of a referee's letters is needed, the first of them is the spare one.
  first = @matches.first_where(one => one.role == letter.role)
    else @eligible.first_where(one => one.role == letter.role)
    else letter
  if first.file == file { :not_needed } else { :repeats(first.file) }
}
