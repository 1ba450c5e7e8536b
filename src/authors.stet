// Works out whom a file is from, by its signature and by any decision on it.
import ./applicants { Applicant }
import ./kinds { Clue, Score }
import ./referees
import ./self_signing { SelfSigned, Signer }
import ./signatures { Signature }
import ./uploads { File, Upload }

// What a text shows. The author is the signer, unless it was signed for somebody else.
pub data Authorship {
  signature: Signature?,
  author: Signature?,
  signers: List<Text>,  // All that may be a name on the author's line.
  first_signer: Signer,
}

// `by_wording` is how the upload scores without its signature.
pub fn find(upload: Upload, applicant: Applicant, by_wording: [Score]) -> Authorship {
  claim result.signature == find_signature(upload, applicant, by_wording)
  claim result.author
    == author_of(result.signature, signatures.find_principal(upload.text), applicant)
  claim result.signers == signatures.signers(upload.text, result.author)
  claim result.first_signer == self_signing.first_signer(result.author, result.signers, applicant)

  Authorship(upload.text, find_signature(upload, applicant, by_wording), applicant)
}

fn Authorship.new(text: Str, take signature: Signature?, applicant: Applicant) -> Authorship {
  author = author_of(signature, signatures.find_principal(text), applicant)
  signers = signatures.signers(text, author)
  first_signer = self_signing.first_signer(author, signers, applicant)
  Authorship { signature, author, signers, first_signer }
}

// Only a letter's headers count however far down they are, since a CV may list its referees.
fn find_signature(upload: Upload, applicant: Applicant, by_wording: [Score]) -> Signature? {
  found = try signatures.find(upload.text)
  if found.closing_line is not none or upload.decision?.verdict is some(:letter(_)) { return found }

  at_top = signatures.find(upload.text, :top)
  signer = self_signing.first_signer(at_top, signatures.signers(upload.text, at_top), applicant)
  scores = kinds.likeliest(by_wording, signature_clue(at_top, signer))
  if scores.any(score => score.kind is :letter) { found } else { at_top }
}

// A letter is its principal's, unless the applicant is that person or signed it for them.
fn author_of(signature: Signature?, principal: Signature?, applicant: Applicant) -> Signature? {
  named = principal else return signature
  if applicant.signs_as(named.written) {
    return signature.map(signed => Signature { ..signed, is_on_behalf: true })
  }

  if signature is some(signed)
      and signed.line == named.line
      and applicant.signs_as(signed.written) {
    return signed
  }

  named
}

// Whom the coordinator decided a letter to be from. A name is typed as a signature is written, so
// it may have a principal too.
pub fn decided_referee(upload: Upload, applicant: Applicant) -> Signature? {
  claim (result is not none) == (upload.decision?.verdict is some(:letter(_)))

  :letter(typed) = try upload.decision?.verdict else return none
  author_of(typed, signatures.principal_on(typed.line, typed.emails), applicant)
}

// Whom it would count for, as a letter.
pub fn Authorship.referee(self, upload: Upload, applicant: Applicant) -> Signature? {
  decided = decided_referee(upload, applicant) else return @author
  referees.attribute(upload.text, @author, decided)
}

pub fn Authorship.self_signed(
  self,
  upload: Upload,
  applicant: Applicant,
  files: [File],
) -> SelfSigned {
  spec decided = decided_referee(upload, applicant)
  claim every name in @signers { result.heeds(name, applicant, decided) }
  claim if @author is some(signed) { result.heeds(signed.written, applicant, decided) }
  claim if upload.decision?.verdict is some(:letter(typed)) {
    result.heeds(typed.written, applicant, decided)
  }

  signers = @possible_signers(upload, applicant, files)
  self_signing.among(signers, applicant, decided_referee(upload, applicant))
}

// Every name that keeps it from counting as a letter, if that's the applicant's. A decided letter
// is read in place of its copies among `files`, but any of them may show who signed it.
fn Authorship.possible_signers(
  self,
  upload: Upload,
  applicant: Applicant,
  files: [File],
) -> List<Text> {
  claim every name in @signers { result.has(name) }
  claim if @author is some(signed) { result.has(signed.written) }
  claim if upload.decision?.verdict is some(:letter(typed)) { result.has(typed.written) }

  some(:letter(typed)) = upload.decision?.verdict else return @names_read()
  in_copies = files.filter(file => upload.names[1..].has(file.name)).flat_map(file => {
    other = Authorship(file.text, signatures.find(file.text), applicant)
    other.names_read() + other.names_unread(file.text, applicant)
  })

  [typed.written]
    + signatures.signers_on(typed.line)
    + @names_read()
    + @names_unread(upload.text, applicant)
    + in_copies
}

// `signers` may have the author's name only with the next word, as in "Ana Perez, Geology".
fn Authorship.names_read(self) -> List<Text> {
  claim every name in @signers { result.has(name) }
  claim if @author is some(signed) { result.has(signed.written) }

  var all = copy @signers
  if @author is some(signed) { all.push(signed.written) }
  all
}

// These don't matter until a letter is decided, since it's unsigned.
fn Authorship.names_unread(self, text: Str, applicant: Applicant) -> List<Text> {
  if @author is not none { return [] }

  signatures.header_signers(text)
    + signatures.unread_signers(text).filter(name => applicant.is_named_exactly(name))
}

// Any of these may be the real signer, if the author that was read is only a post.
pub fn Authorship.other_names(self, text: Str) -> List<Signature> {
  author = @author else return []
  signatures.names_under_closing(text).filter(other => other.line != author.line)
}

// The kinds that the file is likely to be, by its wording and its author together.
pub fn Authorship.likely_kinds(self, text: Str, by_wording: [Score]) -> List<Score> {
  claim kinds.adds_only(signature_clue(@author, @first_signer), result, by_wording)

  author = @author else return kinds.likeliest(by_wording, none)
  signed_by = signature_clue(author, @first_signer)

  // "On behalf of" is a sign of a reference, but in a signature it only says who held the pen. So
  // there it gives way to the signature, unless the wording has no other sign of a letter.
  var scores = copy by_wording
  if signed_by is not none
      and signatures.has_behalf_only_in_signature(text, author)
      and edit scores.first_where(score => score.kind is :letter) is some(letter)
      and letter.clues.size > 1 {
    letter.clues.retain(clue => clue != Clue { sign: :phrase, wording: signatures.behalf })
  }

  kinds.likeliest(scores, signed_by)
}

fn signature_clue(signature: Signature?, signer: Signer) -> Clue? {
  wording = try signature?.written
  match signer {
    :outsider => Clue { sign: :signature, wording }
    :namesake => Clue { sign: :namesake, wording }
    :applicant | :unknown => none
  }
}
