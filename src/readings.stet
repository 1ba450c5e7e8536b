// All that's known of one upload, and whether that lets it fill a requirement.
import ./applicants { Applicant, Roster }
import ./decisions { Decision }
import ./kinds { Clue, Score }
import ./ownership { Byline, Ownership }
import ./referees
import ./search { Kind, Search }
import ./self_signing { SelfSigned, Signer, is_cleared, is_just }
import ./signatures { Signature }
import ./uploads { Upload }
import ./words

pub data Reading {
  file_name: Text,
  copies: List<Text>,
  word_count: Size,
  signature: Signature?,
  signer: Signer,                // This is the first, if there are several.
  self_signed: SelfSigned,       // Whether the applicant is among the signers.
  other_names: List<Signature>,  // These have lines of their own under a letter's closing.
  has_applicant_below: Bool,     // So has the applicant.
  byline: Byline,
  owner: Ownership,
  scores: List<Score>,          // The likeliest kind comes first.
  decision_line: Size? = none,  // Where the coordinator said what it is.
  is_go_between: Bool = false,  // As a letter, it would tie two decided referees together.
}

pub fn Reading.is_decided(self) -> Bool { @decision_line is not none }

pub fn Reading.is_self_signed(self) -> Bool { @self_signed is not :no }

pub fn examine(search: Search, roster: Roster, filed_under: Size, upload: Upload) -> Reading {
  claim [result.file_name] + result.copies == upload.names
  claim result.word_count == words.count(upload.text)
  spec own = roster.applicants[filed_under]
  spec found = author(
    signature_in(upload, own, kinds.score_wording(search, upload)),
    signatures.find_principal(upload.text),
    own,
  )
  claim if upload.decision?.verdict is some(:letter(referee)) {
    result.signature?.name == typed_author(referee, own).name
  } else {
    result.signature == found
  }

  // A signer who's taken for the applicant bars the letter, unless it's decided from that signer.
  // Nothing lifts the bar for just the applicant's name.
  spec decided = decided_referee(upload.decision, own)
  claim if result.signer is :applicant and decided is none { result.is_self_signed() }
  claim every name in with_name_read(signatures.signers(upload.text, found), found) {
    (result.is_self_signed() or is_cleared(name, own, decided))
      and (result.self_signed is :surely or not is_just(name, own))
  }

  // A decided file is this applicant's, and can be what it was said to be and nothing else.
  claim result.decision_line == upload.decision?.line_number
  claim if upload.decision is some(decision) {
    result.owner is :own and result.scores.size == 1 and match decision.verdict {
      :document(at) => result.scores[0].kind == :document(at)
      :letter(referee) => result.scores[0].kind is :letter
        and (result.is_self_signed() or is_cleared(referee.written, own, decided))
    }
  }

  // The evidence quotes nothing from the file but its signer's name.
  claim every score in result.scores {
    every clue in score.clues {
      kinds.is_wording_of(search.describe(score.kind), clue)
        or result.signature?.written == clue.wording
    }
  }

  applicant = roster.applicants[filed_under]
  by_wording = kinds.score_wording(search, upload)
  hand = signature_in(upload, applicant, by_wording)
  signature = author(hand, signatures.find_principal(upload.text), applicant)
  signers = signatures.signers(upload.text, signature)
  signer = self_signing.first_signer(signature, signers, applicant)
  scores = likely_kinds(by_wording, upload.text, signature, signer)
  byline = ownership.byline(search, roster, filed_under, upload.text, signers)
  may_be_letter = signer is not :applicant and scores.any(score => score.kind is :letter)
  owner = if may_be_letter {
    // Another applicant's letter may be signed on their behalf, and is still about them.
    ownership.of_letter(roster, filed_under, upload.text, hand, byline)
  } else {
    ownership.of_document(roster, filed_under, upload.text, byline)
  }

  other_names = if may_be_letter and signature is some(signed) {
    signatures.names_under_closing(upload.text).filter(other => other.line != signed.line)
  } else {
    []
  }

  reading = Reading {
    file_name: upload.name(),
    copies: upload.names[1..],
    word_count: words.count(upload.text),
    signature,
    signer,
    self_signed: self_signing.among(
      with_name_read(signers, signature),
      applicant,
      decided_referee(upload.decision, applicant),
    ),
    has_applicant_below: other_names.any(other => self_signing.is_on_line(applicant, other.line)),
    other_names,
    byline,
    owner,
    scores,
  }

  decision = upload.decision else return reading
  overruled(reading, decision, upload.text, applicant)
}

// Only a letter's headers count however far down they are, since a CV may list its referees.
fn signature_in(upload: Upload, applicant: Applicant, by_wording: [Score]) -> Signature? {
  found = try signatures.find(upload.text)
  if found.closing_line is not none or upload.decision?.verdict is some(:letter(_)) { return found }

  at_top = signatures.find(upload.text, :top)
  signer = self_signing.first_signer(at_top, signatures.signers(upload.text, at_top), applicant)
  scores = kinds.likeliest(by_wording, signature_clue(at_top, signer))
  if scores.any(score => score.kind is :letter) { found } else { at_top }
}

// A letter is its principal's, unless the applicant is that person or signed it for them.
fn author(hand: Signature?, principal: Signature?, applicant: Applicant) -> Signature? {
  named = principal else return hand
  if applicant.signs_as(named.written) {
    return hand.map(signed => Signature { ..signed, has_rival: true })
  }

  if hand is some(signed) and signed.line == named.line and applicant.signs_as(signed.written) {
    return signed
  }

  named
}

// A name is typed as a signature is written, so it may have a principal too.
fn typed_author(typed: Signature, applicant: Applicant) -> Signature {
  author(typed, signatures.principal_on(typed.line, typed.emails), applicant)
    else panic("it has a signer")
}

fn decided_referee(decision: Decision?, applicant: Applicant) -> Signature? {
  :letter(typed) = try decision?.verdict else return none
  typed_author(typed, applicant)
}

// The list may have the name that was read only with the next word, as in "Ana Perez, Geology".
fn with_name_read(signers: [Text], signature: Signature?) -> List<Text> {
  claim every name in signers { result.has(name) }
  claim if signature is some(signed) { result.has(signed.written) }

  var all = copy signers
  if signature is some(signed) { all.push(signed.written) }
  all
}

// The file is this applicant's, and of just one kind, whatever its text suggests.
fn overruled(
  take reading: Reading,
  decision: Decision,
  text: Str,
  applicant: Applicant,
) -> Reading {
  reading.owner = :own
  reading.scores = [Score { kind: decision.verdict.kind(), clues: [] }]
  reading.decision_line = decision.line_number
  if decision.verdict is :letter(typed) {
    referee = typed_author(typed, applicant)
    signers = signers_once_decided(text, reading.signature, typed, applicant)
    reading.self_signed =
      reading.self_signed.or_surer(self_signing.among(signers, applicant, referee))
    reading.signature = referees.attribute(text, reading.signature, referee)
  }

  reading
}

// The names that were typed, and any that couldn't be read, which didn't matter while the letter
// was unsigned.
fn signers_once_decided(
  text: Str,
  found: Signature?,
  typed: Signature,
  applicant: Applicant,
) -> List<Text> {
  claim result.has(typed.written)

  var signers = [typed.written] + signatures.signers_on(typed.line)
  if found is none {
    signers += signatures.header_signers(text)
    signers += signatures.unread_signers(text).filter(name => applicant.is_named_exactly(name))
  }

  signers
}

// "On behalf of" is a sign of a reference, but in a signature it only says who held the pen. So
// there it gives way to the signature, unless the wording has no other sign of a letter.
fn likely_kinds(by_wording: [Score], text: Str, author: Signature?, signer: Signer) -> List<Score> {
  signed_by = signature_clue(author, signer)
  var scores = copy by_wording
  if signed_by is not none
      and author is some(signed)
      and signatures.has_behalf_only_in_signature(text, signed)
      and edit scores.first_where(score => score.kind is :letter) is some(letter)
      and letter.clues.size > 1 {
    letter.clues.retain(clue => clue != Clue { sign: :phrase, wording: signatures.behalf })
  }

  kinds.likeliest(scores, signed_by)
}

fn signature_clue(signature: Signature?, signer: Signer) -> Clue? {
  wording = try signature?.written
  match signer {
    :outsider => Clue { sign: :signature, wording }
    :namesake => Clue { sign: :namesake, wording }
    :applicant | :unknown => none
  }
}

// Why a file can't count as a kind that it resembles.
pub type Objection =
  | empty
  | misfiled
  | too_short(limit: Int)
  | too_long(limit: Int)
  | unsigned
  | self_signed
  | perhaps_self_signed
  | is_reference

pub fn Reading.objection(self, search: Search, kind: Kind) -> Objection? {
  claim (result is none) == (@is_acceptable(search, kind) and @has_fitting_signer(kind))

  (fewest, most) = search.word_limits(kind)
  if @word_count == 0 { return :empty }
  if @owner is :misfiled(_) { return :misfiled }
  if @word_count < fewest { return :too_short(fewest) }
  if most is some(limit) and @word_count > limit { return :too_long(limit) }

  match kind {
    :letter if @self_signed is :surely => :self_signed
    :letter if @self_signed is :perhaps => :perhaps_self_signed
    :letter if @signature is none => :unsigned
    :document(_) if @is_reference_and_not(kind) => :is_reference
    else => none
  }
}

// This keeps a spare reference from being used as a missing cover letter. A title overrules it,
// since some documents, such as a transcript, are signed by other people.
fn Reading.is_reference_and_not(self, kind: Kind) -> Bool {
  has_title = @score_as(kind) is some(score) and score.clues.any(clue => clue.sign is :title)
  @signer is :outsider and @scores.first()?.kind == :letter and not has_title
}

// All that a file needs to fill a requirement of this kind.
pub spec fn Reading.is_eligible(self, search: Search, kind: Kind) -> Bool {
  @scores.any(score => score.kind == kind)
    and @is_acceptable(search, kind)
    and @has_fitting_signer(kind)
    and not (kind is :letter and @is_go_between)
}

// A letter is signed, and not by the applicant. A document isn't an outsider's reference, unless it
// has that document's title.
spec fn Reading.has_fitting_signer(self, kind: Kind) -> Bool {
  if kind is :letter { return @signature is not none and @self_signed is :no }

  is_reference = @signer is :outsider and @scores.size > 0 and @scores[0].kind is :letter
  not is_reference
    or (@scores.first_where(score => score.kind == kind) is some(score)
      and score.clues.any(clue => clue.sign is :title))
}

// It isn't another applicant's, it isn't empty, and its length is within the coordinator's limits.
pub spec fn Reading.is_acceptable(self, search: Search, kind: Kind) -> Bool {
  @owner is not :misfiled(_) and @word_count > 0 and match kind {
    :letter =>
      search.letters.min_words <= @word_count <= (search.letters.max_words else @word_count)
    :document(at) => search.documents.get(at) is some(document)
      and document.min_words <= @word_count <= (document.max_words else @word_count)
  }
}

// Why a person should look at a file that does count.
pub type Doubt =
  | little_evidence
  | resembles(Score)
  | also_names(applicants: List<Size>)
  | unnamed
  | no_byline
  | signed_by_outsider
  | signed_by_namesake
  | rival_signer
  | rival_header
  | may_repeat(file: Size)

// Only the packet knows whether one of a letter's `other_names` is a referee who counts.
pub fn Reading.doubts(
  self,
  search: Search,
  score: Score,
  has_referee_below: Bool = false,
) -> List<Doubt> {
  claim result.has(:little_evidence) == (score.points() < 5 and not @is_decided())
  claim if @lacks_needed_name(search, score.kind) { result.last() == :no_byline }
  claim if @is_decided() { result.is_empty() }
  claim if score.kind is :letter
      and not @is_decided()
      and (has_referee_below or @has_applicant_below) {
    result.has(:rival_signer)
  }

  if @is_decided() { return [] }

  var doubts = List<Doubt>()
  if score.is_weak() { doubts.push(:little_evidence) }
  for rival in @scores {
    if rival.kind != score.kind { doubts.push(:resembles(rival)) }
  }

  if @owner_doubt(score.kind) is some(doubt) { doubts.push(doubt) }
  if score.kind is :letter {
    if @signer is :namesake { doubts.push(:signed_by_namesake) }
    if @signature?.has_rival == true or @has_applicant_below or has_referee_below {
      doubts.push(:rival_signer)
    }

    if @signature?.has_rival_header == true { doubts.push(:rival_header) }
  } else if @signer is :outsider {
    doubts.push(:signed_by_outsider)
  }

  if score.kind is :document(at) and search.documents[at].named and not @byline.is_plainly_theirs {
    doubts.push(:no_byline)
  }

  doubts
}

// The search marks this kind as `named`, and neither the top nor the signature names the applicant.
// Nor has the coordinator said that it's theirs.
pub spec fn Reading.lacks_needed_name(self, search: Search, kind: Kind) -> Bool {
  kind is :document(at)
    and search.documents.get(at) is some(document)
    and document.named
    and not @byline.is_plainly_theirs
    and @decision_line is none
}

// Why it may be somebody else's. That matters even if this packet can do without it.
pub fn Reading.owner_doubt(self, kind: Kind) -> Doubt? {
  var others: List<Size> = if @owner is :also_names(named) { named } else { [] }

  // A document that could also be a letter was weighed as one, which leaves out who signed it.
  if kind is not :letter and @byline.has_applicant {
    for other in @byline.others { _ = others.push_unique(other) }
  }

  if not others.is_empty() { return :also_names(others) }
  if kind is :letter and @owner is :unnamed { :unnamed } else { none }
}

pub fn Reading.score_as(self, kind: Kind) -> Score? {
  @scores.first_where(score => score.kind == kind)
}
