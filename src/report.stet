// Lays out the findings of every packet. Packets keep the order of their folders' names, since any
// other order could be read as a ranking.
import printf
import ./applicants { Applicant, Roster }
import ./findings { Finding, are_gaps_of, missing }
import ./packets { Packet }
import ./readings { Reading }
import ./search { Search }
import ./uploads { File }

pub data Unreadable { name: Text, reason: Text }

pub data Contents {
  files: List<File> = [],
  unreadable: List<Unreadable> = [],
  changed: List<Text> = [],  // These are checked as undecided, so they're also in a list above.
  ignored: List<Text> = [],
}

table Status   | label: Str {
  complete     | "complete"
  needs_a_look | "complete, but needs a look"
  incomplete   | "incomplete"
}

data Section { folder: Text, findings: List<Finding> = [] }

fn Section.status(self) -> Status {
  claim (result is :incomplete) == not missing(@findings).is_empty()
  claim (result is :complete) == @is_clean()

  if @findings.any(finding => finding.topic is :missing) { return :incomplete }
  if @findings.any(finding => finding.topic.needs_attention) { :needs_a_look } else { :complete }
}

spec fn Section.is_clean(self) -> Bool {
  every finding in @findings { finding.topic is :filled | :spare | :ignored }
}

// `loose_files` are in no applicant's folder.
pub type Report { sections: List<Section>, loose_files: List<Text> }

const no_name = Finding {
  topic: :no_name,
  summary: `list this folder under "applicants", to check whose files these are`,
}

// Asks for one folder's contents at a time, so that only one packet's texts are in memory.
pub fn make(
  search: Search,
  roster: Roster,
  take loose_files: List<Text>,
  contents_of: fn(Str) -> Contents,
) -> Report {
  claim result.loose_files == old loose_files
  claim follow_roster(result.sections, roster)
  claim every at, section in result.sections {
    any packets.of_files(_, _, filed_under, _) returned packet {
      filed_under == at
        and are_gaps_of(missing(section.findings), packet, search)
        and (section.status() is :incomplete) == not packet.is_full(search)
    }
  }

  var sections = roster.applicants.map(applicant => Section { folder: applicant.folder })
  for at, applicant in roster.applicants {
    invariant every later in at..sections.size { missing(sections[later].findings).is_empty() }
    invariant every done in 0..at {
      any packets.of_files(_, _, filed_under, _) returned packet {
        filed_under == done and are_gaps_of(missing(sections[done].findings), packet, search)
      }
    }

    contents = contents_of(applicant.folder)
    packet = packets.of_files(search, roster, at, contents.files)
    sections[at].findings += findings.of_packet(search, roster, packet)
    sections[at].findings += obstacles(applicant, contents)
    tell_owners(edit sections, search, applicant.folder, packet)
  }

  Report { sections, loose_files }
}

spec fn follow_roster(sections: [Section], roster: Roster) -> Bool {
  sections.size == roster.applicants.size
    and every at, section in sections { section.folder == roster.applicants[at].folder }
}

// What kept a folder from being checked in full, or as the coordinator decided.
fn obstacles(applicant: Applicant, contents: Contents) -> List<Finding> {
  claim missing(result).is_empty()

  var found = contents.unreadable.map(file => Finding {
    topic: :unreadable,
    summary: "{file.name}: {file.reason}",
  })

  found += contents.changed.sorted()
    .map(name => Finding { topic: :changed, summary: "{name} isn't the file that you decided on" })

  found += contents.ignored.sorted().map(name => Finding { topic: :ignored, summary: name })
  if applicant.names.is_empty() { found.push(no_name) }
  found
}

// Points to each of a packet's misfiled files from the sections of those it seems to belong to.
fn tell_owners(edit sections: List<Section>, search: Search, folder: Str, packet: Packet) {
  claim have_same_gaps(sections, old sections)
  claim are_told(sections, packet.files, search, folder)

  for done, reading in packet.files {
    :misfiled(owners) = reading.owner else continue
    pointer = pointer_to(reading, search, folder)
    for told, owner in owners {
      invariant are_told(sections, packet.files[..done], search, folder)
      invariant every earlier in owners[..told] { has_finding(sections, earlier, pointer) }

      sections[owner].findings.push(pointer)
    }
  }
}

spec fn are_told(sections: [Section], files: [Reading], search: Search, folder: Str) -> Bool {
  every reading in files {
    if reading.owner is :misfiled(owners) {
      every owner in owners {
        has_finding(sections, owner, pointer_to(reading, search, folder))
      }
    }
  }
}

spec fn has_finding(sections: [Section], at: Int, finding: Finding) -> Bool {
  0 <= at < sections.size and sections[at].findings.has(finding)
}

fn pointer_to(reading: Reading, search: Search, folder: Str) -> Finding {
  summary = "{folder}/{findings.described(search, reading)} seems to belong here"
  Finding { topic: :filed_elsewhere, summary }
}

spec fn have_same_gaps(after: [Section], before: [Section]) -> Bool {
  after.size == before.size and every at, section in after {
    section.folder == before[at].folder
      and missing(section.findings) == missing(before[at].findings)
  }
}

pub fn Report.needs_attention(self) -> Bool {
  claim result
    == not (@loose_files.is_empty() and every section in @sections { section.is_clean() })

  @count(:complete) < @sections.size or not @loose_files.is_empty()
}

fn Report.count(self, status: Status) -> Size {
  @sections.count(section => section.status() == status)
}

// `shows_all` adds the sure matches, the spare letters and the ignored files.
pub fn Report.text(self, shows_all: Bool) -> Text {
  claim result == @lines(shows_all).flat_map(line => printable(line).bytes)

  var text = ""
  for line in @lines(shows_all) { text.add(printable(line)) }

  text
}

// Strangers chose the names of the files, and wrote the signatures.
fn printable(line: Str) -> Text { "{printf.replace_control_chars(line)}\n" }

fn Report.lines(self, shows_all: Bool) -> List<Text> {
  claim @sections.flat_map(section => section.lines(shows_all) + [""]).is_prefix_of(result)

  var lines = @sections.flat_map(section => section.lines(shows_all) + [""])
  lines += @loose_files.map(name => "In no applicant's folder: {name}")
  lines + [@totals()]
}

fn Section.lines(self, shows_all: Bool) -> List<Text> {
  claim result.size > 0
    and if not missing(@findings).is_empty() {
      result[0] == "{@folder}: incomplete"
    } else if @is_clean() {
      result[0] == "{@folder}: complete"
    } else {
      result[0] == "{@folder}: complete, but needs a look"
    }

  claim every gap in missing(@findings) { result.has("  Missing: {gap.summary}") }
  claim invents_no_gap(result[1..], @findings)

  sorted = @findings.sorted_by(finding => Int(finding.topic))
  shown = sorted.filter(finding => shows_all or finding.topic.needs_attention)
  prove every gap in missing(@findings) { shown.has(gap) }
  var lines = List<Text>()
  for at, finding in shown {
    invariant invents_no_gap(lines, @findings)
    invariant every done in shown[..at] {
      if done.topic is :missing { lines.has("  Missing: {done.summary}") }
    }

    lines += lines_of(finding)
  }

  ["{@folder}: {@status().label}"] + lines
}

spec fn invents_no_gap(lines: [Text], found: [Finding]) -> Bool {
  every line in lines {
    if line.starts_with("  Missing") {
      any gap in missing(found) { line == "  Missing: {gap.summary}" }
    }
  }
}

fn lines_of(finding: Finding) -> List<Text> {
  claim if finding.topic is :missing { result.has("  Missing: {finding.summary}") }
  claim every line in result {
    if line.starts_with("  Missing") {
      finding.topic is :missing and line == "  Missing: {finding.summary}"
    }
  }

  ["  {finding.topic.label}: {finding.summary}"] + finding.details.map(detail => "    {detail}")
}

fn Report.totals(self) -> Text {
  "{@sections.size.with_noun("packet", "packets")}: {@count(:complete)} complete, "
    + "{@count(:needs_a_look)} to look at, {@count(:incomplete)} incomplete"
}
