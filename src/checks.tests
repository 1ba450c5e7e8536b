// Short ways to check one file or one packet, which the tests of several subjects share.
import ./applicants { Applicant, Roster }
import ./decisions
import ./packets { Packet }
import ./readings { Doubt, Reading }
import ./referees
import ./samples { ana_and_ben, letter, only_letters, small_search }
import ./signatures { Signature }
import ./uploads { File, Upload }

pub fn reading_of(text: Str, name: Str) -> Reading {
  readings.examine(small_search(), ana_and_ben(), 0, Upload { names: [name], text })
}

pub fn doubts_of(text: Str, name: Str = "a.txt") -> List<Doubt> {
  reading = reading_of(text, name)
  reading.doubts(small_search(), reading.scores[0])
}

pub fn examine_in(folders: [Text], filed_under: Size, text: Str) -> Reading {
  roster = Roster(folders.map(folder => Applicant(folder)))
  readings.examine(small_search(), roster, filed_under, Upload { names: ["a.txt"], text })
}

pub fn packet_of(texts: [Text]) -> Packet {
  packets.of_files(small_search(), ana_and_ben(), 0, texts.map(text => File {
    name: "a.txt",
    text,
  }))
}

// How many letters count without a second look.
pub fn sure_letters(texts: [Text]) -> Size {
  packet = packet_of(texts)
  packet.matches.count(one => one.is_letter() and packet.doubts(small_search(), one).is_empty())
}

// Length limits would hide what the signature decides.
pub fn counts_for_ana(texts: [Text]) -> Bool {
  wanted = only_letters(1)
  files = texts.map(text => File { name: "a.txt", text })
  not packets.of_files(wanted, ana_and_ben(), 0, files).matches.is_empty()
}

// The line is under a closing, with and without a header, and is in a header itself.
pub fn letters_signed(line: Str) -> List<Text> {
  [letter(line), "Referee: Jane Smith\n{letter(line)}", "Referee: {line}\nI recommend Ana Perez."]
}

// Each letter's text, and whom it was decided to be from, or "" if it wasn't decided.
pub fn packet_deciding(letters: [(Text, Text)]) -> Packet {
  files = List.filled_by(letters.size, at => File {
    name: "{at}.txt",
    text: letters[at].0,
    decision: signatures.read_raw_line(letters[at].1)
      .map(referee => decisions.Decision { line_number: at + 1, verdict: :letter(referee) }),
  })

  packets.of_files(many_letters, ana_and_ben(), 0, files)
}

pub const many_letters = only_letters(9)

// The referees whose letters count.
pub fn counted(packet: Packet) -> List<Text> {
  packet.matches.filter_map(one => packet.referee_of(one)?.written)
}

// How many CVs, cover letters and reference letters are missing.
pub fn gaps_of(packet: Packet) -> List<Size> {
  small_search().kinds().map(kind => packet.shortfall(small_search(), kind))
}

pub fn signature_of(block: Str) -> Signature {
  signatures.find("Sincerely,\n{block}") else panic("the test's letter is signed")
}

pub fn referees_of(blocks: [Str]) -> List<Size?> {
  referees.identify(blocks.map(block => signature_of(block)))
}
