// packets SEARCH FOLDER [--all] [--decisions FILE]
// packets SEARCH FOLDER --decide PATH (--as NAME | --from NAME | --ignore)
import cli
import io
import system
import ./applicants { Applicant, Roster }
import ./decisions { BadDecision, Decisions }
import ./folders
import ./report { Report }
import ./search { Search }
import ./uploads

// Names what's missing, duplicated or misfiled in faculty applications. Exits with 0 if nothing
// needs attention, with 1 if something does, and with 2 if the check couldn't be made.
data Options {
  search: cli.File,      // a JSON file that describes the required documents and letters
  folder: cli.File,      // holds a folder of text files for each applicant
  all: Bool,             // also show the sure matches, with their evidence
  decisions: cli.File?,  // apply this file of lines that --decide printed
  decide: Text?,         // print a line that records a decision about this file inside FOLDER
  document: Text?,       // with --decide: the file is this document
  referee: Text?,        // with --decide: the file is a letter from this referee
  ignore: Bool,          // with --decide: leave the file out of the check
}
  where [document is not none, referee is not none, ignore].count(is_given => is_given)
      == if decide is none { 0 } else { 1 },
    "--decide goes with exactly one of --as, --from and --ignore"

Options is cli.Cli {
  search as "SEARCH"
  folder as "FOLDER"
  all as "-a --all"
  decisions as "--decisions FILE"
  decide as "--decide PATH"
  document as "--as NAME"
  referee as "--from NAME"
}

data BadInput { message: Text }

fn read_search(file: cli.File) -> Search {
  source = io.read(file.path())
  search.parse(source) catch e { fail BadInput { message: "{file}: {e}" } }
}

fn read_decisions(wanted: Search, given: cli.File?) -> Decisions {
  file = given else return Decisions()
  source = io.read(file.path())
  decisions.parse(wanted, source) catch e { fail BadInput { message: "{file}: {e.message}" } }
}

fn roster_of(wanted: Search, packets: [Text]) -> Roster {
  if packets.is_empty() {
    fail BadInput { message: "there are no applicants' folders to check" }
  }

  if wanted.applicants.keys().first_where(folder => not packets.has(folder)) is some(unknown) {
    fail BadInput { message: "\"applicants\" lists \"{unknown}\", but there's no such folder" }
  }

  Roster(packets.map(folder => Applicant(folder, wanted.applicants.get(folder) else [])))
}

fn check(options: Options) -> Report {
  wanted = read_search(options.search)
  decided = read_decisions(wanted, options.decisions)
  applications = io.Folder.open_to_read(options.folder.path())
  listing = folders.list(applications)
  roster = roster_of(wanted, listing.packets)
  report.make(
    wanted,
    roster,
    listing.loose_files,
    folder => folders.read_packet(applications, folder, decided),
  )
}

// Returns the line that records a decision about the file at `path`.
fn decide(options: Options, path: Str) -> Text {
  wanted = read_search(options.search)
  bytes = folders.read_file(io.Folder.open_to_read(options.folder.path()), path)
    else fail BadInput { message: "\"{path}\" isn't a file in an applicant's folder" }
  line = decisions.Line {
    file: path,
    sha256: decisions.hash(bytes),
    document: options.document,
    referee: options.referee,
    ignore: if options.ignore { true } else { none },
  }

  line.record(wanted, is_plain_text: uploads.decode(bytes) is not none)
}

fn refuse(message: Str) -> u8 { io.report(2, "packets: {system.unquoted_line(message)}") }

fn print_decision(options: Options, path: Str) -> u8 {
  line = decide(options, path) catch e {
    return match e {
      BadInput(bad) => refuse(bad.message)
      BadDecision(bad) => refuse(bad.message)
      io.Error(reason) => io.report(2, "packets: {reason}")
    }
  }

  io.with_stdout(print => print(line)) catch e {
    return io.report(3, "packets: the decision's line is incomplete: {e}")
  }

  0
}

fn main() -> u8 {
  claim never uses files except [files.read]

  // Once a report has been made, it's printed whole and decides the exit code, or else that's 3.
  claim every report.make returned made {
    result == 3
      or (result == if made.needs_attention() { 1 } else { 0 }
        and (io.printed() == made.text(false) or io.printed() == made.text(true)))
  }

  // So is a decision's line.
  claim every decide returned line { result == 3 or (result == 0 and io.printed() == line) }

  claim result != 3 or io.with_stdout failed _
  claim result != 1 or report.make returned _
  claim result != 0 or report.make returned _ or decide returned _ or cli.read failed _

  options = cli.read<Options>("packets") catch e { return cli.report(e) }
  if options.decide is some(path) { return print_decision(options, path) }

  checked = check(options) catch e {
    return match e {
      BadInput(bad) => refuse(bad.message)
      io.Error(reason) => io.report(2, "packets: {reason}")
    }
  }

  io.with_stdout(print => print(checked.text(options.all))) catch e {
    return io.report(3, "packets: the report is incomplete: {e}")
  }

  if checked.needs_attention() { 1 } else { 0 }
}
