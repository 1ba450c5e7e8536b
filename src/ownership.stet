// Decides whether a file belongs to the applicant whose folder it's in.
import ./applicants { Applicant, Mention, Roster, Run }
import ./kinds
import ./names { Fit }
import ./prose
import ./search { Search }
import ./signatures { Signature }
import ./words

// The numbers are positions in the roster. There are several owners only if they're tied.
pub type Ownership = own | unnamed | also_names(others: List<Size>) | misfiled(owners: List<Size>)

// Who is named at a file's top or in its signature. One name that fits the folder's applicant and
// somebody else adds nobody to `others`.
pub data Byline {
  has_applicant: Bool,
  // It's all of their name, or a part that stands alone. The "Garcia Lopez" of Ana Garcia Lopez is
  // no reason to trust a file as Maria Garcia Lopez's.
  is_plainly_theirs: Bool,
  others: List<Size>,
}

pub fn byline(
  search: Search,
  roster: Roster,
  filed_under: Size,
  text: Str,
  signers: [Text],
) -> Byline {
  top = kinds.title_subjects(search, text)
    + kinds.top_of(text)
      .flat_map(line => line.split_text("|").flat_map(part => part.split_text("•")))
      .filter(line => could_be_byline(line))
      .map(line => "{line}")
  names = top.flat_map(line => roster.names_in([line]))
    + signers.flat_map(signer => roster.names_in([signer.replace(",", "")]))

  own = names.flat_map(name => name).filter(mention => mention.applicant == filed_under)
  fields = top.flat_map(line => signatures.signers_on(line)) + signers
  stands_alone = fields.any(field => roster.applicants[filed_under].signs_as(field))
  others = names.filter(name => not name.any(mention => mention.applicant == filed_under))
  Byline {
    has_applicant: not own.is_empty(),
    is_plainly_theirs: own.any(mention => mention.is_whole or stands_alone),
    others: applicants_in(others.flat_map(name => name)),
  }
}

fn applicants_in(mentions: [Mention]) -> List<Size> {
  Set.of(mentions.map(mention => mention.applicant)).keys()
}

// A letter belongs to whoever it's about. Referees compare applicants, so a mention isn't enough.
pub fn of_letter(
  roster: Roster,
  filed_under: Size,
  text: Str,
  signature: Signature?,
  authors: Byline,
) -> Ownership {
  lines = text.lines()
  body = if signature?.closing_line is some(end) { lines[..end] } else { lines[..] }

  subjects = roster.mentions(body).filter(mention => {
    not (signature is some(signed) and may_mean_signer(roster, mention, signed))
  })

  if subjects.is_empty() { return of_document(roster, filed_under, text, authors) }

  others = applicants_in(subjects).filter(at => at != filed_under)
  if not others.is_empty() { return weigh(roster, filed_under, others, body) }
  if subjects.any(mention => mention.is_whole) { :own } else { :unnamed }
}

// A letterhead names the referee, who may have applied too, or have an applicant's only known name.
fn may_mean_signer(roster: Roster, mention: Mention, signature: Signature) -> Bool {
  applicant = roster.applicants[mention.applicant]
  applicant.signs_as(signature.written)
    or (mention.word_count == 1
      and applicant.shared_keys(signature.written).has(signature.family_name()))
}

// Any other document belongs to its author, whose name is at the top or in the signature. The
// names elsewhere are those of coauthors and colleagues.
pub fn of_document(roster: Roster, filed_under: Size, text: Str, authors: Byline) -> Ownership {
  if authors.others.is_empty() {
    return if authors.has_applicant { :own } else { :unnamed }
  }

  if authors.has_applicant { return :also_names(authors.others) }

  weigh(roster, filed_under, authors.others, text.lines())
}

const max_byline_words = 8

// A name with its posts and addresses may be of any length, but a line with prose has to be short.
fn could_be_byline(line: Str) -> Bool {
  fields = words.dashes_to_bars(line).replace("  ", "|")
  not fields.split_in(field_ends).any(field => prose.rules_out_byline(field))
    or (words.count(line) <= max_byline_words and not line.trim().ends_with("."))
}

const field_ends = ascii_set("|,;\t")

// Decides between the folder's applicant and some others who are named.
fn weigh(roster: Roster, filed_under: Size, others: [Size], lines: [Str]) -> Ownership {
  applicant = roster.applicants[filed_under]
  runs = roster.runs(lines)
  leads = Map.of(others, other => (other, lead(roster.applicants[other], applicant, runs)))
  greatest = leads.values().max() else panic("somebody else is named")

  // Without the applicant's own name, there's nothing to weigh the others against.
  if greatest <= 0 or applicant.names.is_empty() { return :also_names(others) }
  :misfiled(others.filter(other => leads[other] == greatest))
}

// How many more times a text refers to `one` than to `other`, by any name that they don't share.
fn lead(one: Applicant, other: Applicant, runs: [Run]) -> Int {
  runs.sum(run => {
    (ones, others) = (one.fits(run), other.fits(run))
    references(ones, others) - references(others, ones)
  })
}

// A run is one reference at most.
fn references(ones: [Fit], others: [Fit]) -> Int {
  for at, fit in ones {
    if fit is :telling and others[at] is :foreign { return 1 }
  }

  0
}
