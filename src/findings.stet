// Words what the coordinator needs to know about one packet.
import ./applicants { Roster }
import ./kinds { Score }
import ./matching { Match }
import ./packets { Exclusion, Packet, kind_of }
import ./readings { Doubt, Objection, Reading }
import ./search { Kind, Search }

// Findings are printed in this order.
pub table Topic   | label: Str        | needs_attention: Bool {
  missing         | "Missing"         | true
  filed_elsewhere | "Filed elsewhere" | true
  wrong_applicant | "Wrong applicant" | true
  same_referee    | "Same referee"    | true
  duplicate       | "Duplicate"       | true
  not_counted     | "Not counted"     | true
  unreadable      | "Unreadable"      | true
  no_name         | "No name"         | true
  changed         | "Changed"         | true
  uncertain       | "Uncertain"       | true
  spare           | "Spare"           | false
  filled          | "Filled"          | false
  ignored         | "Ignored"         | false
}

pub data Finding { topic: Topic, summary: Text, details: List<Text> = [] }

pub fn of_packet(search: Search, roster: Roster, packet: Packet) -> List<Finding> {
  claim are_gaps_of(missing(result), packet, search)

  writer = Writer { search, roster, packet }
  var found = writer.gaps()
  spec gaps = missing(found)
  for kind in search.kinds() {
    invariant missing(found) == gaps

    found += packet.matches.filter(one => kind_of(one.role) == kind).map(one => writer.filling(one))
  }

  for file, reading in packet.files {
    invariant missing(found) == gaps

    if packet.match_of(file) is none { found += writer.leftover(file) }
    for name in reading.copies {
      invariant missing(found) == gaps

      found.push(Finding {
        topic: :duplicate,
        summary: "{name} has the same text as {reading.file_name}",
      })
    }
  }

  found
}

pub spec fn missing(found: [Finding]) -> [Finding] {
  found.filter(finding => finding.topic is :missing)
}

// They name each requirement that the assignment leaves unfilled, and nothing else.
pub spec fn are_gaps_of(gaps: [Finding], packet: Packet, search: Search) -> Bool {
  opaque
  (every at, document in search.documents {
    document.optional or packet.fills(at) or any gap in gaps { gap.summary == document.name }
  })
    and (packet.letter_count() == search.letters.count
      or any gap in gaps { is_letters_gap(gap.summary, packet, search) })
    and every gap in gaps { is_gap(gap.summary, packet, search) }
}

spec fn is_gap(summary: Str, packet: Packet, search: Search) -> Bool {
  is_letters_gap(summary, packet, search) or any at, document in search.documents {
    not document.optional and not packet.fills(at) and summary == document.name
  }
}

spec fn is_letters_gap(summary: Str, packet: Packet, search: Search) -> Bool {
  needed = search.letters.count
  packet.letter_count() < needed
    and summary
      == "{needed - packet.letter_count()} of {needed.with_noun("reference letter", "reference letters")}"
}

data Writer { search: read Search, roster: read Roster, packet: read Packet }

fn Writer.gaps(self) -> List<Finding> {
  claim are_gaps_of(missing(result), @packet, @search)

  @search.kinds().filter_map(kind => @gap(kind))
}

fn Writer.gap(self, kind: Kind) -> Finding? {
  claim match kind {
    :document(at) => (result is none) == (@search.documents[at].optional or @packet.fills(at))
    :letter => (result is none) == (@packet.letter_count() == @search.letters.count)
  }

  claim if result is some(finding) {
    finding.topic is :missing and match kind {
      :document(at) =>
        @search.documents.get(at) is some(document) and finding.summary == document.name
      :letter => is_letters_gap(finding.summary, @packet, @search)
    }
  }

  shortfall = @packet.shortfall(@search, kind)
  if shortfall == 0 { return none }

  // Another assignment might fill this requirement and leave a different one, so say which.
  var details = List<Text>()
  for rival in @packet.eligible.filter(one => kind_of(one.role) == kind) {
    if @packet.match_of(rival.file) is some(used)
        and kind_of(used.role) != kind
        and not @search.is_optional(kind_of(used.role))
        and not @packet.matches.any(one => one.role == rival.role) {
      details.push(
        "{@file_name(used.file)} could fill this, but is needed for {@kind_name(kind_of(used.role))}"
      )
    }
  }

  summary = match kind {
    :letter =>
      "{shortfall} of {@search.letters.count.with_noun("reference letter", "reference letters")}"
    :document(_) => @kind_name(kind)
  }

  Finding { topic: :missing, summary, details }
}

fn Writer.filling(self, one: Match) -> Finding {
  claim result.topic is :filled | :uncertain

  // A document that's marked `named` is never a sure match without the applicant's name, or a
  // decision.
  claim if @packet.files[one.file].lacks_needed_name(@search, kind_of(one.role)) {
    result.topic is :uncertain
  }

  // Nor is a letter that another counted referee may have signed.
  claim if @packet.may_be_anothers(one) { result.topic is :uncertain }

  var summary = "{@file_name(one.file)} as {@kind_name(kind_of(one.role))}"
  if @packet.referee_of(one) is some(signature) { summary += " from {signature.written}" }

  doubts = @packet.doubts(@search, one).map(doubt => "doubt: {@doubt_text(doubt)}")
  grounds = if @packet.files[one.file].is_decided() {
    "your decision"
  } else {
    evidence(@packet.score_of(one))
  }

  Finding {
    topic: if doubts.is_empty() { :filled } else { :uncertain },
    summary,
    details: ["evidence: {grounds}"] + doubts,
  }
}

// The points are left out, so that no number in the report can be mistaken for a rating.
fn evidence(score: Score) -> Text {
  score.clues.map(clue => "{clue.sign.label} \"{clue.wording}\"").join(", ")
}

fn Writer.doubt_text(self, doubt: Doubt) -> Text {
  match doubt {
    :little_evidence => "there's little to go on"
    :resembles(rival) => "it also resembles {@kind_name(rival.kind)}, by {evidence(rival)}"
    :also_names(others) => "it names another applicant: {@folders(others).join(", ")}"
    :unnamed => "it doesn't give this applicant's full name"
    :no_byline => "it isn't headed or signed with this applicant's name"
    :signed_by_outsider => "somebody other than the applicant signed it"
    :signed_by_namesake => "the signer shares a name with the applicant"
    :rival_signer => "another name under a closing could be the signer's"
    :rival_header => "its headers name more than one person"
    :may_repeat(file) => "the signer of {@file_name(file)} shares a name or an address"
  }
}

fn Writer.leftover(self, file: Size) -> List<Finding> {
  claim every finding in result { finding.topic is not :missing }

  reading = @packet.files[file]
  if reading.owner is :misfiled(owners) {
    summary = "{described(@search, reading)} seems to belong to {@folders(owners).join(" or ")}"
    return [Finding { topic: :wrong_applicant, summary }]
  }

  if reading.scores.is_empty() {
    reason = if reading.word_count == 0 { "is empty" } else { "resembles no required document" }
    return [Finding { topic: :not_counted, summary: "{reading.file_name} {reason}" }]
  }

  reading.scores.map(
    score => @excluded(reading, score.kind, @packet.exclusion(@search, file, score.kind))
  )
}

fn Writer.excluded(self, reading: Reading, kind: Kind, exclusion: Exclusion) -> Finding {
  subject = "{reading.file_name} as {@kind_name(kind)}"
  match exclusion {
    :objection(objection) => Finding {
      topic: :not_counted,
      summary: "{subject}: {objection_text(objection, reading.word_count)}",
    }
    :unclear_referee => Finding {
      topic: :same_referee,
      summary: "{signed_file(reading)} could repeat more than one other referee",
    }
    :repeats(file) => Finding {
      topic: :same_referee,
      summary: "{signed_file(reading)} repeats {signed_file(@packet.files[file])}",
    }
    :not_needed if kind is :letter => @spare(reading)
    :not_needed => Finding {
      topic: :duplicate,
      summary: "{subject}: another file already fills that",
    }
  }
}

fn Writer.spare(self, letter: Reading) -> Finding {
  summary = "{signed_file(letter)} is a letter beyond those needed"
  doubt = letter.owner_doubt(:letter) else return Finding { topic: :spare, summary }
  Finding { topic: :uncertain, summary, details: ["doubt: {@doubt_text(doubt)}"] }
}

fn objection_text(objection: Objection, word_count: Size) -> Text {
  length = word_count.with_noun("word", "words")
  match objection {
    :empty => "it's empty"
    :misfiled => "it's another applicant's"
    :too_short(limit) => "it has {length}, and the minimum is {limit.with_commas()}"
    :too_long(limit) => "it has {length}, and the limit is {limit.with_commas()}"
    :unsigned => "no signature with a full name was found"
    :self_signed => "the applicant signed it"
    :perhaps_self_signed => "a signer may be the applicant"
    :is_reference => "it's a reference, signed by somebody else"
  }
}

fn signed_file(letter: Reading) -> Text {
  signature = letter.signature else panic("a letter with no objection is signed")
  "{letter.file_name} ({signature.written})"
}

// A file's name, and its likeliest kind if it has one.
pub fn described(search: Search, reading: Reading) -> Text {
  likeliest = reading.scores.first() else return reading.file_name
  "{reading.file_name} ({search.describe(likeliest.kind).name})"
}

fn Writer.file_name(self, file: Size) -> Str { @packet.files[file].file_name }
fn Writer.kind_name(self, kind: Kind) -> Text { @search.describe(kind).name }

fn Writer.folders(self, applicants: [Size]) -> List<Text> {
  applicants.map(at => @roster.applicants[at].folder)
}
