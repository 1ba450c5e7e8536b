// Looks for the applicant among a file's signers. There are three questions, which differ in the
// names that they take, and in what follows from the answer:
// - `first_signer` takes just the author that the text shows. That tells a reference from the
//   applicant's own document, and so helps to settle a file's kind and owner.
// - `among` takes everybody who may have signed. Only this keeps a letter from counting, and only
//   this heeds a decision.
// - `is_on_line` takes some other line under a letter's closing, and only raises a doubt.
import unicode
import ./applicants { Applicant }
import ./prose
import ./referees
import ./signatures { Signature }
import ./words { Phrase }

// A namesake has the applicant's surname, and may be them under a nickname or an initial.
pub type Signer = unknown | applicant | namesake | outsider

// `signers` are the names on the signature's line.
pub fn first_signer(signature: Signature?, signers: [Text], applicant: Applicant) -> Signer {
  claim if result is :applicant {
    signature is some(signed)
      and (applicant.signs_as(signed.written) or any name in signers { applicant.signs_as(name) })
  }

  signed = signature else return :unknown
  if applicant.names.is_empty() { return :unknown }

  // Only the surname is read from "Garcia Lopez, Maria".
  readings = [signed.written] + signers.filter(
    name => name.starts_with("{signed.written} ") or name.starts_with("{signed.written}, ")
  )
  if readings.any(name => applicant.signs_as(name)) { return :applicant }

  shared = applicant.shared_keys(signed.written)
  if signed.possible_surnames().any(key => shared.has(key)) { :namesake } else { :outsider }
}

// "Wei-Ming Wang" may be Wei Wang, and the text can't show whether he is.
pub type SelfSigned = no | perhaps | surely

// `referee` is whom the coordinator decided the letter to be from.
pub fn among(signers: [Text], applicant: Applicant, referee: Signature?) -> SelfSigned {
  claim (result is :surely) == any name in signers { is_just(name, applicant) }
  claim (result is :no) == every name in signers { is_cleared(name, applicant, referee) }

  if signers.any(name => is_just(name, applicant)) { return :surely }
  if signers.any(
    name => applicant.signs_as(name) and not is_decided_signer(name, applicant, referee)
  ) {
    return :perhaps
  }

  :no
}

// The letter is barred unless this signer is cleared, and surely so if that's just the applicant's
// name.
pub spec fn SelfSigned.heeds(self, signer: Str, applicant: Applicant, referee: Signature?) -> Bool {
  (self is not :no or is_cleared(signer, applicant, referee))
    and (self is :surely or not is_just(signer, applicant))
}

// It isn't taken for the applicant's name, or else it has more than that and was decided on.
pub spec fn is_cleared(name: Str, applicant: Applicant, referee: Signature?) -> Bool {
  not applicant.signs_as(name)
    or (not is_just(name, applicant) and is_decided_signer(name, applicant, referee))
}

// A signer may come with words that are no part of a name, as in "with Ana Perez, Geology".
pub fn is_just(signer: Str, applicant: Applicant) -> Bool {
  applicant.signs_as(signer) and [copy signer, from_first_capital(signer)].any(name => {
    applicant.is_named_exactly(name) or applicant.is_named_exactly(name.cut(',').0)
  })
}

fn from_first_capital(text: Str) -> Text {
  all = unicode.words(text)
  all[all.find_where(word => not prose.is_plain_word(word)) else 0..].join(" ")
}

fn is_decided_signer(signer: Str, applicant: Applicant, referee: Signature?) -> Bool {
  decided = referee else return false
  if signatures.read_raw_line(signer) is some(signed) and referees.is_same_person(signed, decided) {
    return true
  }

  // The name may have an unknown title or a post beside it, but mustn't be another signer's.
  Phrase(signer).contains(Phrase(decided.written)) and applicant.signs_as(decided.written)
}

pub fn is_on_line(applicant: Applicant, line: Str) -> Bool {
  (signatures.read_raw_line(line) is some(signed) and applicant.signs_as(signed.written))
    or signatures.signers_on(line).any(name => applicant.signs_as(name))
}
