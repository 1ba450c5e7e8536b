// Words such as "de" and "das", in referees' names and in applicants'.
import server/scenarios
import ./applicants { Applicant, Roster }
import ./checks { referees_of }
import ./report { Contents }
import ./runs { Run, Stored, letters_search, note }
import ./sample_signatures { signer }
import ./samples { letter, only_letters }
import ./signatures
import ./uploads { File }

test "Maria das Neves can sign, and Das and Do are still names" with scenarios {
  files: List<Stored> = [
    ("das_anil/a.txt", note("João do Nascimento", "Anil Das")),
    ("das_anil/b.txt", note("Siti binti Ahmad", "Anil Das")),
    ("das_anil/c.txt", note("Lan Do", "Anil Das")),
    ("do_minh/a.txt", note("Juan de los Santos", "Minh Do")),
    ("do_minh/b.txt", note("Gerard 't Hooft", "Minh Do")),
    ("do_minh/c.txt", note("Mira Das", "Minh Do")),
    ("perez_ana/a.txt", note("Maria das Neves")),
    ("perez_ana/b.txt", "Referee: Neves, Maria das\n\nI recommend Ana Perez.\n\n"),
    ("perez_ana/c.txt", "Referee: Lucia de las Heras\n\nI recommend Ana Perez.\n\n"),
  ]
  Run { search: letters_search(3), files, all: true }.expect_report(1, """
    das_anil: complete
      Filled: a.txt as Reference letter from João do Nascimento
        evidence: phrase "recommend", phrase "I recommend", signature "João do Nascimento"
      Filled: b.txt as Reference letter from Siti binti Ahmad
        evidence: phrase "recommend", phrase "I recommend", signature "Siti binti Ahmad"
      Filled: c.txt as Reference letter from Lan Do
        evidence: phrase "recommend", phrase "I recommend", signature "Lan Do"

    do_minh: complete
      Filled: a.txt as Reference letter from Juan de los Santos
        evidence: phrase "recommend", phrase "I recommend", signature "Juan de los Santos"
      Filled: b.txt as Reference letter from Gerard 't Hooft
        evidence: phrase "recommend", phrase "I recommend", signature "Gerard 't Hooft"
      Filled: c.txt as Reference letter from Mira Das
        evidence: phrase "recommend", phrase "I recommend", signature "Mira Das"

    perez_ana: incomplete
      Missing: 1 of 3 reference letters
      Same referee: b.txt (Maria das Neves) repeats a.txt (Maria das Neves)
      Filled: a.txt as Reference letter from Maria das Neves
        evidence: phrase "recommend", phrase "I recommend", signature "Maria das Neves"
      Filled: c.txt as Reference letter from Lucia de las Heras
        evidence: phrase "recommend", phrase "I recommend", signature "Lucia de las Heras"

    3 packets: 2 complete, 0 to look at, 1 incomplete
    """)
}

test "a surname and its particles aren't a full name" {
  surname = each("van Dam", "de la Cruz", "le")
  expect signer("From: {surname}, Dr. Eva") == "Eva {surname}"
  expect signer("Sincerely,\nDr. {surname}\nEva {surname}") == "Eva {surname}"
  expect signer("Sincerely,\nDr. {surname}") is none
  expect signer("Sincerely,\nVan Morrison, Arts") == "Van Morrison"
}

test "an unknown particle can be typed with a capital" {
  expect signer("Sincerely,\nDafydd ap Gwilym") is none
  expect signatures.read_raw_line("Dafydd Ap Gwilym")?.written == "Dafydd Ap Gwilym"
}

test "two people of one office aren't one because both have a de" {
  expect referees_of(["Jan de Vries\noffice@north.edu", "Eva de Jong\noffice@north.edu"]) == [0, 1]
  expect referees_of(["Minh Le\nml@north.edu", "Mike Le\nml@north.edu"]) == [0, 0]
}

// This list is the coordinator's, and is kept apart from the program's.
const listed_particles: List<Text> = ["das", "do", "los", "las", "binti", "bint", "ibn", "'t", "’t"]

// The report on some letters in one folder, where an asterisk stands for `word`.
fn report_with(word: Str, folder: Str, letters: [Text]) -> Text {
  wanted = only_letters(letters.size)
  files = List.filled_by(letters.size, at => File {
    name: "{at}.txt",
    text: "Note {at}. {letters[at].replace("*", word)}",
  })

  roster = Roster([Applicant(folder.replace("*", word))])
  lines = report
    .make(wanted, roster, [], _ => Contents { files })
    .text(true)
    .lines()
    .map(line => "{line}")
  lines.join("\n")
    .replace_first(folder.replace("*", word), folder)
    .replace("{word} Neves", "* Neves")
    .replace("{word} Dores", "* Dores")
}

const signed_with_particle: List<Text> = [
  "Maria * Neves",
  "Neves, Maria *",
  "* Neves, Dr. Maria",
  "M. * Neves",
  "Maria Neves",
  "Dr. * Neves",
  "Dr. * Neves\nMaria * Neves",
  "Maria * and Tom Neves",
  "Maria *\tNeves\noffice@north.edu",
  "Eva * Dores\noffice@north.edu",
  "Eva * Dores",
]

test "every particle is treated as de is, in referees' names" {
  particle = listed_particles[each(0..listed_particles.size)]
  for one in signed_with_particle {
    for other in signed_with_particle {
      letters = [letter(one), letter(other)]
      expect (letters, report_with(particle, "ana_perez", letters))
        == (letters, report_with("de", "ana_perez", letters))
    }
  }
}

test "and in applicants' names" {
  particle = listed_particles[each(0..listed_particles.size)]
  folder = each("neves_maria_*", "maria_*_neves", "Maria * Neves", "neves_maria")
  letters = [
    letter("Jane Smith", "Maria * Neves"),
    letter("Eva * Dores", "Maria Neves"),
    letter("Maria * Neves", "Maria * Neves"),
  ]
  expect report_with(particle, folder, letters) == report_with("de", folder, letters)
}

test "but with a capital, Das and Do are treated as any name is" {
  name = each("Das", "Do")
  letters = [
    letter("Jane Smith", "Anil *"),
    letter("Anil *", "Anil Kumar *"),
    letter("Mira * Gupta\nmg@north.edu", "Anil Kumar *"),
    letter("Mia *\nmg@north.edu", "Anil Kumar *"),
    letter("Tom * Lee", "Anil Kumar *"),
  ]
  folder = each("*_anil", "*_anil_kumar", "anil_kumar_*")
  reports = [name, "Rao"].map(word => {
    report_with(word, folder.replace("*", word.lower_ascii()), letters)
      .cut('\n').1
      ?.replace(word, "*")
  })

  expect reports[0] == reports[1]
}

test "an unknown particle leaves a letter unsigned, and a folder's das may be a surname"
    with scenarios {
  files: List<Stored> = [
    ("das_anil_kumar/a.txt", note("João do Nascimento", "Anil Kumar Das", "He maps faults.")),
    ("das_anil_kumar/b.txt", note("Lan Do", "Anil Kumar Das", "He teaches well.")),
    ("das_anil_kumar/c.txt", note("Dafydd ap Gwilym", "Anil Kumar Das", "He led our survey.")),
    ("das_anil_kumar/d.txt", note("Anil Das", "Anil Kumar Das", "I am a geologist.")),
  ]
  Run { search: letters_search(3), files }.expect_report(1, """
    das_anil_kumar: incomplete
      Missing: 1 of 3 reference letters
      Not counted: c.txt as Reference letter: no signature with a full name was found
      Not counted: d.txt as Reference letter: the applicant signed it

    1 packet: 0 complete, 0 to look at, 1 incomplete
    """)
}
