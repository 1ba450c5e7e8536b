// Lays out the findings of every packet. Packets keep the order of their folders' names, since any
// other order could be read as a ranking.
import printf
import ./applicants { Roster }
import ./findings { Finding }
import ./packets { Packet }
import ./search { Search }
import ./uploads { File }

pub data Unreadable { name: Text, reason: Text }
pub data Contents { files: List<File> = [], unreadable: List<Unreadable> = [] }

table Status   | label: Str {
  complete     | "complete"
  needs_a_look | "complete, but needs a look"
  incomplete   | "incomplete"
}

data Section { folder: Text, findings: List<Finding> = [] }

fn Section.status(self) -> Status {
  if @findings.any(finding => finding.topic is :missing) { return :incomplete }
  if @findings.any(finding => finding.topic.needs_attention) { :needs_a_look } else { :complete }
}

// `loose_files` are in no applicant's folder.
pub type Report { sections: List<Section>, loose_files: List<Text> }

const no_name = Finding {
  topic: :no_name,
  summary: `list this folder under "applicants", to check whose files these are`,
}

// Asks for one folder's contents at a time, so that only one packet's texts are in memory.
pub fn make(
  search: Search,
  roster: Roster,
  take loose_files: List<Text>,
  contents_of: fn(Str) -> Contents,
) -> Report {
  var sections = roster.applicants.map(applicant => Section { folder: applicant.folder })
  for at, applicant in roster.applicants {
    contents = contents_of(applicant.folder)
    packet = packets.of_files(search, roster, at, contents.files)

    sections[at].findings += findings.of_packet(search, roster, packet)
    if applicant.names.is_empty() { sections[at].findings.push(no_name) }
    for file in contents.unreadable {
      sections[at].findings.push(Finding {
        topic: :unreadable,
        summary: "{file.name}: {file.reason}",
      })
    }

    for reading in packet.files {
      :misfiled(owners) = reading.owner else continue
      summary = "{applicant.folder}/{findings.described(search, reading)} seems to belong here"
      for owner in owners {
        sections[owner].findings.push(Finding { topic: :filed_elsewhere, summary })
      }
    }
  }

  Report { sections, loose_files }
}

pub fn Report.needs_attention(self) -> Bool {
  @count(:complete) < @sections.size or not @loose_files.is_empty()
}

fn Report.count(self, status: Status) -> Size {
  @sections.count(section => section.status() == status)
}

// `shows_all` adds the sure matches and the spare letters.
pub fn Report.text(self, shows_all: Bool) -> Text {
  var lines = @sections.flat_map(section => section.lines(shows_all) + [""])
  lines += @loose_files.map(name => "In no applicant's folder: {name}")
  lines.push(@totals())

  // Strangers chose the names of the files, and wrote the signatures.
  lines.map(line => "{printf.replace_control_chars(line)}\n").join("")
}

fn Section.lines(self, shows_all: Bool) -> List<Text> {
  var lines: List<Text> = ["{@folder}: {@status().label}"]
  for finding in @findings.sorted_by(finding => Int(finding.topic)) {
    if shows_all or finding.topic.needs_attention {
      lines.push("  {finding.topic.label}: {finding.summary}")
      lines += finding.details.map(detail => "    {detail}")
    }
  }

  lines
}

fn Report.totals(self) -> Text {
  "{@sections.size.with_noun("packet", "packets")}: {@count(:complete)} complete, "
    + "{@count(:needs_a_look)} to look at, {@count(:incomplete)} incomplete"
}
