// A drawn search and packet. A plan says what each file really is, and the checker has to work that
// out from its text.
import unicode
import ./spellings { Spelling }
import ./uploads { File }

// Lengths fall on both sides of every limit.
pub type Length = Int where 23 <= it <= 27

pub table Limits | fewest: Int | most: Int? {
  open           | 0           | none
  floor          | 24          | none
  ceiling        | 0           | 26
  range          | 24          | 26
  exact          | 25          | 25
}

pub table Paper | title: Str | heading: Str {
  cv            | "Vita"     | "Education"
  research      | "Research" | "Current work"
  teaching      | "Teaching" | "Mentoring"
}

pub type Papers = List<Paper> where it.size <= 3
pub type Content = paper(headings: Papers) | letter(Spelling) | unsigned | self_signed

pub data Planned { content: Content, length: Length, is_bens: Bool, is_copied: Bool }

pub type DocumentLimits = List<Limits> where it.size <= 3
pub type LetterCount = Int where 0 <= it <= 4
pub type PlannedFiles = List<Planned> where it.size <= 12

// The search asks for the first few kinds of paper. All the files are in Ana's folder.
pub data Plan {
  documents: DocumentLimits,
  optional: Papers = [],
  letter_limits: Limits,
  letters_needed: LetterCount,
  files: PlannedFiles,
}

pub fn Plan.papers(self) -> List<Paper> { Paper.all[..@documents.size] }

pub fn Plan.required(self) -> List<Paper> { @papers().filter(paper => not @optional.has(paper)) }

pub fn Plan.search_json(self) -> Text {
  documents = @papers().map(paper => {
    limits = @documents[Int(paper)].json()
    optional = if @optional.has(paper) { `, "optional": true` } else { "" }
    "\{\"name\": \"{paper.title}\", \"headings\": [\"{paper.heading}\"], {limits}{optional}}"
  })

  letters = "\{\"count\": {@letters_needed}, {@letter_limits.json()}}"
  "\{\"documents\": [{documents.join(", ")}], \"letters\": {letters}}"
}

fn Limits.json(self) -> Text {
  most = if @most is some(limit) { ", \"max_words\": {limit}" } else { "" }
  "\"min_words\": {@fewest}{most}"
}

pub fn Limits.allow(self, length: Int) -> Bool { @fewest <= length <= (@most else length) }

// A copy's name sorts after its original's.
pub fn file_name(at: Int) -> Text { "{at.zero_pad(2)}.txt" }
pub fn copy_name(at: Int) -> Text { "z/{file_name(at)}" }

// Each file is filled up to its length from `filler`, whose words may end their lines.
pub fn Plan.written(self, filler: [Text] = ["and "]) -> List<File> {
  var files = List<File>()
  for at, planned in @files {
    (start, middle, end) = planned.parts(at, filler)
    files.push(File { name: file_name(at), text: start + middle + end })

    // The filler keeps its case, since in capitals any two of its words could be a signature.
    if planned.is_copied {
      files.push(File {
        name: copy_name(at),
        text: unicode.upper(start) + middle + unicode.upper(end),
      })
    }
  }

  files
}

fn Planned.parts(self, number: Int, filler: [Text]) -> (Text, Text, Text) {
  name = if @is_bens { "Ben Okafor" } else { "Ana Perez" }
  (top, bottom) = match @content {
    :paper(headings) => ("{name}\n{headings.map(paper => paper.heading).join("\n")}", "")
    :letter(signer) => ("I recommend {name}.", "Sincerely,\n{signer.line()}")
    :unsigned => ("I recommend {name}.", "Sincerely,")
    :self_signed => ("I recommend {name}.", "Sincerely,\n{name}")
  }

  start = "{top}\nIt's note {number}.\n"
  room = @length - (start + bottom).words().count()
  (start, List.filled_by(room, at => filler[at % filler.size]).join(""), "\n{bottom}")
}

pub fn Plan.can_fill(self, planned: Planned, paper: Paper) -> Bool {
  planned.content is :paper(headings)
    and headings.has(paper)
    and not planned.is_bens
    and @documents[Int(paper)].allow(planned.length)
}

// Who signed it, if it's a letter that could count.
pub fn Plan.referee_of(self, planned: Planned) -> Spelling? {
  :letter(signer) = planned.content else return none
  if not planned.is_bens and @letter_limits.allow(planned.length) { signer } else { none }
}

// Tries every way to give these papers a file each.
pub fn Plan.most_filled(self, papers: [Paper], used: [Int] = []) -> Int {
  paper = papers.first() else return 0
  var most = @most_filled(papers[1..], used)
  for at, planned in @files {
    if not used.has(at) and @can_fill(planned, paper) {
      most = max(most, 1 + @most_filled(papers[1..], used + [at]))
    }
  }

  most
}

// What the coordinator says of one file. A stale line was made on an earlier upload.
pub type Said = paper(Paper) | letter(Spelling) | ignore | stale
pub data Ruling { file: u8, said: Said }
pub type Rulings = List<Ruling> where it.size <= 8

// Points each ruling at one of this plan's files, and leaves out those that would be refused.
pub fn Plan.usable(self, rulings: [Ruling]) -> List<Ruling> {
  if @files.is_empty() { return [] }

  rulings
    .filter(ruling => not (ruling.said is :paper(paper) and not @papers().has(paper)))
    .map(ruling => Ruling { ..ruling, file: u8(Int(ruling.file) % @files.size) })
}

// Those that are the last for their file, in order.
pub fn last_of(rulings: [Ruling]) -> List<Ruling> {
  var kept = List<Ruling>()
  for ruling in rulings {
    kept.retain(earlier => earlier.file != ruling.file)
    kept.push(ruling)
  }

  kept
}

// What each file really is, if the coordinator is right. An unsigned letter fills nothing, so it
// stands for an ignored file.
pub fn Plan.decided(self, rulings: [Ruling]) -> Plan {
  var files = copy @files
  for ruling in last_of(rulings) {
    planned = @files[ruling.file]
    content: Content = match ruling.said {
      :paper(paper) => :paper([paper])
      :letter(_) if planned.content is :self_signed and not planned.is_bens => :self_signed
      :letter(referee) => :letter(referee)
      :ignore => :unsigned
      :stale => continue
    }

    files[ruling.file] = Planned { ..planned, content, is_bens: false }
  }

  Plan { ..self, files }
}
