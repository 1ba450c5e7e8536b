// packets SEARCH FOLDER [--all]
import cli
import io
import system
import ./applicants { Applicant, Roster }
import ./folders
import ./report { Report }
import ./search { Search }

// Names what's missing, duplicated or misfiled in faculty applications. Exits with 0 if nothing
// needs attention, with 1 if something does, and with 2 if the check couldn't be made.
data Options {
  search: cli.File,  // a JSON file that describes the required documents and letters
  folder: cli.File,  // holds a folder of text files for each applicant
  all: Bool,         // also show the sure matches, with their evidence
}

Options is cli.Cli { search as "SEARCH", folder as "FOLDER", all as "-a --all" }

data BadInput { message: Text }

fn read_search(file: cli.File) -> Search {
  source = io.read(file.path())
  search.parse(source) catch e { fail BadInput { message: "{file}: {e}" } }
}

fn roster_of(wanted: Search, packets: [Text]) -> Roster {
  if packets.is_empty() {
    fail BadInput { message: "there are no applicants' folders to check" }
  }

  if wanted.applicants.keys().first_where(folder => not packets.has(folder)) is some(unknown) {
    fail BadInput { message: "\"applicants\" lists \"{unknown}\", but there's no such folder" }
  }

  Roster(packets.map(folder => Applicant(folder, wanted.applicants.get(folder) else [])))
}

fn check(options: Options) -> Report {
  wanted = read_search(options.search)
  applications = io.Folder.open_to_read(options.folder.path())
  listing = folders.list(applications)
  roster = roster_of(wanted, listing.packets)
  report.make(
    wanted,
    roster,
    listing.loose_files,
    folder => folders.read_packet(applications, folder),
  )
}

fn main() -> u8 {
  claim never uses files except [files.read]

  // Once a report has been made, it's printed whole and decides the exit code, or else that's 3.
  claim every report.make returned made {
    result == 3
      or (result == if made.needs_attention() { 1 } else { 0 }
        and (io.printed() == made.text(false) or io.printed() == made.text(true)))
  }

  claim result != 3 or io.with_stdout failed _
  claim result != 1 or report.make returned _
  claim result != 0 or report.make returned _ or cli.read failed _

  options = cli.read<Options>("packets") catch e { return cli.report(e) }
  checked = check(options) catch e {
    return match e {
      BadInput(bad) => io.report(2, "packets: {system.unquoted_line(bad.message)}")
      io.Error(reason) => io.report(2, "packets: {reason}")
    }
  }

  io.with_stdout(print => print(checked.text(options.all))) catch e {
    return io.report(3, "packets: the report is incomplete: {e}")
  }

  if checked.needs_attention() { 1 } else { 0 }
}
