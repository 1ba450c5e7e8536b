// Chooses which of a text's copies to read, where they don't all read alike.
import ./applicants { Roster }
import ./readings
import ./search { Search }
import ./uploads { Upload }

// Each field outweighs all those after it.
pub data Usefulness {
  shows_other_owner: Bool = false,   // It shows that the text is another applicant's.
  shows_self_signing: Bool = false,  // It shows that the applicant signed a reference.
  required_kinds: Size = 0,          // How many kinds of requirement it could fill.
  optional_kinds: Size = 0,
}

pub Usefulness is Ordered

// Copies that show the same fault are equally useful, whatever else they could fill.
pub fn usefulness(search: Search, roster: Roster, filed_under: Size, upload: Upload) -> Usefulness {
  reading = readings.examine(search, roster, filed_under, upload)
  if reading.owner is :misfiled(_) { return Usefulness { shows_other_owner: true } }
  if reading.is_self_signed() and reading.scores.first()?.kind == :letter {
    return Usefulness { shows_self_signing: true }
  }

  fillable = reading.scores.filter(score => reading.objection(search, score.kind) is none)
  Usefulness {
    required_kinds: fillable.count(score => not search.is_optional(score.kind)),
    optional_kinds: fillable.count(score => search.is_optional(score.kind)),
  }
}
