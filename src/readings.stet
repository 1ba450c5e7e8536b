// All that's known of one upload, and whether that lets it fill a requirement.
import ./applicants { Applicant, Roster }
import ./authors { Authorship }
import ./kinds { Score }
import ./ownership { Byline, Ownership }
import ./search { Kind, Search }
import ./self_signing { SelfSigned, Signer }
import ./signatures { Signature }
import ./uploads { File, Upload }
import ./words

pub data Reading {
  file_name: Text,
  copies: List<Text>,
  word_count: Size,
  signature: Signature?,         // Whom it would count for, as a letter.
  signer: Signer,                // The first that the text shows, if there are several.
  self_signed: SelfSigned,       // Whether the applicant is among the signers.
  other_names: List<Signature>,  // These have lines of their own under a letter's closing.
  has_applicant_below: Bool,     // So has the applicant.
  byline: Byline,
  owner: Ownership,
  scores: List<Score>,          // The likeliest kind comes first.
  decision_line: Size?,         // Where the coordinator said what it is.
  is_go_between: Bool = false,  // As a letter, it would tie two decided referees together.
}

pub fn Reading.is_decided(self) -> Bool { @decision_line is not none }

pub fn Reading.is_self_signed(self) -> Bool { @self_signed is not :no }

// A decision says what a file is and whose, whatever its text suggests. `files` has the texts of
// the upload's copies, which only matter if it's a decided letter.
pub fn examine(
  search: Search,
  roster: Roster,
  filed_under: Size,
  upload: Upload,
  files: [File] = [],
) -> Reading {
  claim [result.file_name] + result.copies == upload.names
  claim result.word_count == words.count(upload.text)
  spec own = roster.applicants[filed_under]
  spec found = authors.find(upload, own, kinds.score_wording(search, upload)).author
  spec decided = authors.decided_referee(upload, own)
  claim if upload.decision?.verdict is some(:letter(_)) {
    decided is some(referee) and result.signature?.name == referee.name
  } else {
    result.signature == found
  }

  // A signer who's taken for the applicant bars the letter, unless it's decided from that signer.
  // Nothing lifts the bar for just the applicant's name.
  claim if result.signer is :applicant and decided is none { result.is_self_signed() }
  claim every name in signatures.signers(upload.text, found) {
    result.self_signed.heeds(name, own, decided)
  }

  claim if found is some(signed) { result.self_signed.heeds(signed.written, own, decided) }

  // A decided file is this applicant's, and can be what it was said to be and nothing else.
  claim result.decision_line == upload.decision?.line_number
  claim if upload.decision is some(decision) {
    result.owner is :own and result.scores.size == 1 and match decision.verdict {
      :document(at) => result.scores[0].kind == :document(at)
      :letter(typed) =>
        result.scores[0].kind is :letter and result.self_signed.heeds(typed.written, own, decided)
    }
  }

  // The evidence quotes nothing from the file but its signer's name.
  claim every score in result.scores {
    every clue in score.clues {
      kinds.is_wording_of(search.describe(score.kind), clue)
        or result.signature?.written == clue.wording
    }
  }

  applicant = roster.applicants[filed_under]
  by_wording = kinds.score_wording(search, upload)
  authorship = authors.find(upload, applicant, by_wording)
  byline = ownership.byline(search, roster, filed_under, upload.text, authorship.signers)
  placing = if upload.decision is some(decision) {
    Placing { scores: [Score { kind: decision.verdict.kind(), clues: [] }], owner: :own }
  } else {
    scores = authorship.likely_kinds(upload.text, by_wording)
    place_by_text(roster, filed_under, upload.text, authorship, byline, scores)
  }

  Reading {
    file_name: upload.name(),
    copies: upload.names[1..],
    word_count: words.count(upload.text),
    signature: authorship.referee(upload, applicant),
    signer: authorship.first_signer,
    self_signed: authorship.self_signed(upload, applicant, files),
    has_applicant_below: placing.other_names.any(
      other => self_signing.is_on_line(applicant, other.line)
    ),
    other_names: placing.other_names,
    byline,
    owner: placing.owner,
    scores: placing.scores,
    decision_line: upload.decision?.line_number,
  }
}

// What a file is, and whose. Only an undecided reference has its `other_names` looked for.
data Placing { scores: List<Score>, owner: Ownership, other_names: List<Signature> = [] }

// A reference belongs to whom it's about, and any other file to its author.
fn place_by_text(
  roster: Roster,
  filed_under: Size,
  text: Str,
  authorship: Authorship,
  byline: Byline,
  take scores: List<Score>,
) -> Placing {
  claim result.scores == old scores

  if authorship.first_signer is :applicant or not scores.any(score => score.kind is :letter) {
    return Placing { scores, owner: ownership.of_document(roster, filed_under, text, byline) }
  }

  // Another applicant's letter may be signed on their behalf, and is still about them. So this
  // takes the signature, and not the author.
  owner = ownership.of_letter(roster, filed_under, text, authorship.signature, byline)
  Placing { scores, owner, other_names: authorship.other_names(text) }
}

// Why a file can't count as a kind that it resembles.
pub type Objection =
  | empty
  | misfiled
  | too_short(limit: Int)
  | too_long(limit: Int)
  | unsigned
  | self_signed
  | perhaps_self_signed
  | is_reference

pub fn Reading.objection(self, search: Search, kind: Kind) -> Objection? {
  claim (result is none) == (@is_acceptable(search, kind) and @has_fitting_signer(kind))

  (fewest, most) = search.word_limits(kind)
  if @word_count == 0 { return :empty }
  if @owner is :misfiled(_) { return :misfiled }
  if @word_count < fewest { return :too_short(fewest) }
  if most is some(limit) and @word_count > limit { return :too_long(limit) }

  match kind {
    :letter if @self_signed is :surely => :self_signed
    :letter if @self_signed is :perhaps => :perhaps_self_signed
    :letter if @signature is none => :unsigned
    :document(_) if @is_reference_and_not(kind) => :is_reference
    else => none
  }
}

// This keeps a spare reference from being used as a missing cover letter. A title overrules it,
// since some documents, such as a transcript, are signed by other people.
fn Reading.is_reference_and_not(self, kind: Kind) -> Bool {
  has_title = @score_as(kind) is some(score) and score.clues.any(clue => clue.sign is :title)
  @signer is :outsider and @scores.first()?.kind == :letter and not has_title
}

// All that a file needs to fill a requirement of this kind.
pub spec fn Reading.is_eligible(self, search: Search, kind: Kind) -> Bool {
  @scores.any(score => score.kind == kind)
    and @is_acceptable(search, kind)
    and @has_fitting_signer(kind)
    and not (kind is :letter and @is_go_between)
}

// A letter is signed, and not by the applicant. A document isn't an outsider's reference, unless it
// has that document's title.
spec fn Reading.has_fitting_signer(self, kind: Kind) -> Bool {
  if kind is :letter { return @signature is not none and @self_signed is :no }

  is_reference = @signer is :outsider and @scores.size > 0 and @scores[0].kind is :letter
  not is_reference
    or (@scores.first_where(score => score.kind == kind) is some(score)
      and score.clues.any(clue => clue.sign is :title))
}

// It isn't another applicant's, it isn't empty, and its length is within the coordinator's limits.
pub spec fn Reading.is_acceptable(self, search: Search, kind: Kind) -> Bool {
  @owner is not :misfiled(_) and @word_count > 0 and match kind {
    :letter =>
      search.letters.min_words <= @word_count <= (search.letters.max_words else @word_count)
    :document(at) => search.documents.get(at) is some(document)
      and document.min_words <= @word_count <= (document.max_words else @word_count)
  }
}

// Why a person should look at a file that does count.
pub type Doubt =
  | little_evidence
  | resembles(Score)
  | also_names(applicants: List<Size>)
  | unnamed
  | no_byline
  | signed_by_outsider
  | signed_by_namesake
  | rival_signer
  | rival_header
  | may_repeat(file: Size)

// Only the packet knows whether one of a letter's `other_names` is a referee who counts.
pub fn Reading.doubts(
  self,
  search: Search,
  score: Score,
  has_referee_below: Bool = false,
) -> List<Doubt> {
  claim result.has(:little_evidence) == (score.points() < 5 and not @is_decided())
  claim if @lacks_needed_name(search, score.kind) { result.last() == :no_byline }
  claim if @is_decided() { result.is_empty() }
  claim if score.kind is :letter
      and not @is_decided()
      and (has_referee_below or @has_applicant_below) {
    result.has(:rival_signer)
  }

  if @is_decided() { return [] }

  var doubts = List<Doubt>()
  if score.is_weak() { doubts.push(:little_evidence) }
  for rival in @scores {
    if rival.kind != score.kind { doubts.push(:resembles(rival)) }
  }

  if @owner_doubt(score.kind) is some(doubt) { doubts.push(doubt) }
  if score.kind is :letter {
    if @signer is :namesake { doubts.push(:signed_by_namesake) }
    has_second_name = @signature is some(signed) and (signed.has_rival or signed.is_on_behalf)
    if has_second_name or @has_applicant_below or has_referee_below { doubts.push(:rival_signer) }
    if @signature?.has_rival_header == true { doubts.push(:rival_header) }
  } else if @signer is :outsider {
    doubts.push(:signed_by_outsider)
  }

  if score.kind is :document(at) and search.documents[at].named and not @byline.is_plainly_theirs {
    doubts.push(:no_byline)
  }

  doubts
}

// The search marks this kind as `named`, and neither the top nor the signature names the applicant.
// Nor has the coordinator said that it's theirs.
pub spec fn Reading.lacks_needed_name(self, search: Search, kind: Kind) -> Bool {
  kind is :document(at)
    and search.documents.get(at) is some(document)
    and document.named
    and not @byline.is_plainly_theirs
    and @decision_line is none
}

// Why it may be somebody else's. That matters even if this packet can do without it.
pub fn Reading.owner_doubt(self, kind: Kind) -> Doubt? {
  var others: List<Size> = if @owner is :also_names(named) { named } else { [] }

  // A document that could also be a letter was weighed as one, which leaves out who signed it.
  if kind is not :letter and @byline.has_applicant {
    for other in @byline.others { _ = others.push_unique(other) }
  }

  if not others.is_empty() { return :also_names(others) }
  if kind is :letter and @owner is :unnamed { :unnamed } else { none }
}

pub fn Reading.score_as(self, kind: Kind) -> Score? {
  @scores.first_where(score => score.kind == kind)
}
