// An applicant's name, however its words are joined or parted, and its umlauts spelled.
import server/scenarios
import ./checks { examine_in }
import ./runs { Run, Stored, cv_headed, cv_search, greeting, note }
import ./samples { cover, cv, letter, small_search }
import ./spellings { full_names, ways_to_write }

test "a CV is its author's, though the portal respelled their folder" with scenarios {
  files: List<Stored> = [
    ("delacruz_eva/cv.txt", cv_headed("Hans Müller")),
    ("kim_minjun/cv.txt", cv_headed("Min-Jun Kim", 2022)),
    ("mueller_hans/cv.txt", cv_headed("Eva de la Cruz")),
    ("perez_ana/cv.txt", cv_headed("Min-Jun Kim")),
  ]
  Run { search: cv_search, files }.expect_report(1, """
    delacruz_eva: incomplete
      Missing: Curriculum vitae
      Filed elsewhere: mueller_hans/cv.txt (Curriculum vitae) seems to belong here
      Wrong applicant: cv.txt (Curriculum vitae) seems to belong to mueller_hans

    kim_minjun: complete, but needs a look
      Filed elsewhere: perez_ana/cv.txt (Curriculum vitae) seems to belong here

    mueller_hans: incomplete
      Missing: Curriculum vitae
      Filed elsewhere: delacruz_eva/cv.txt (Curriculum vitae) seems to belong here
      Wrong applicant: cv.txt (Curriculum vitae) seems to belong to delacruz_eva

    perez_ana: incomplete
      Missing: Curriculum vitae
      Wrong applicant: cv.txt (Curriculum vitae) seems to belong to kim_minjun

    4 packets: 0 complete, 1 to look at, 3 incomplete
    """)
}

test "and so are the letters about them, and their own signature" with scenarios {
  search = `{"documents": [], "letters": {"count": 1}, "applicants": {"0417": ["Jörg Weber"]}}`
  files: List<Stored> = [
    ("0417/a.txt", greeting + note("Jane Smith", "Joerg Weber")),
    ("kim_minjun/a.txt", greeting + note("Min-Jun Kim", "Min-Jun Kim")),
    ("li_xiao-ming/a.txt", greeting + note("Raj Rao", "Xiaoming Li")),
    ("mueller_hans/a.txt", greeting + note("Ida Berg", "Hans Müller")),
  ]
  Run { search, files, all: true }.expect_report(1, """
    0417: complete
      Filled: a.txt as Reference letter from Jane Smith
        evidence: phrase "recommend", phrase "I recommend", signature "Jane Smith"

    kim_minjun: incomplete
      Missing: 1 of 1 reference letter
      Not counted: a.txt as Reference letter: the applicant signed it

    li_xiao-ming: complete
      Filled: a.txt as Reference letter from Raj Rao
        evidence: phrase "recommend", phrase "I recommend", signature "Raj Rao"

    mueller_hans: complete
      Filled: a.txt as Reference letter from Ida Berg
        evidence: phrase "recommend", phrase "I recommend", signature "Ida Berg"

    4 packets: 3 complete, 0 to look at, 1 incomplete
    """)
}

test "no spelling of a name, in its folder or in a file, changes whose file it is" {
  ways = ways_to_write(full_names[each(0..full_names.size)])
  for at, (given, family) in ways {
    // Each spelling meets the ones that are most and least joined, on both sides, and one more.
    for (other_given, other_family) in [ways[0], ways[ways.size - 1], ways[at * 7 % ways.size]] {
      expect_one_person(given, family, "{other_family}_{other_given}")
      expect_one_person(other_given, other_family, "{given} {family}")
    }
  }
}

fn expect_one_person(given: Str, family: Str, folder: Str) {
  name = "{given} {family}"
  folders: List<Text> = ["ana_perez", folder]
  authored = [name, "{family}, {given}"].flat_map(written => [cv(written), cover(written)])
  for text in authored + [letter("Jane Smith", name)] {
    expect (folder, text, examine_in(folders, 0, text).owner) == (folder, text, :misfiled([1]))
    own = examine_in(folders, 1, text)
    expect (folder, text, own.doubts(small_search(), own.scores[0])) == (folder, text, [])
  }

  // It's one mention each, so it's a tie.
  both = letter("Jane Smith", "{family}, {given} and Ana Perez")
  expect (folder, both, examine_in(folders, 0, both).owner) == (folder, both, :also_names([1]))

  for signers in [name, "{family}, {given}", "Jane Smith and {name}"] {
    objection = examine_in(folders, 1, letter(signers, name)).objection(small_search(), :letter)
    expect (folder, signers, objection) == (folder, signers, :self_signed)
  }
}

test "a spelling that fits two applicants is a name that they share" {
  ways = ways_to_write(full_names[each(0..full_names.size)])
  folders =
    [("Ana", "Perez"), ways[0], ways[ways.size - 1]].map(((given, family)) => "{family}_{given}")
  for (given, family) in ways {
    name = "{given} {family}"
    about = letter("Jane Smith", name)
    for text in [cv(name), about] {
      expect (text, examine_in(folders, 0, text).owner) == (text, :misfiled([1, 2]))
    }

    for at in 1..=2 {
      expect (name, examine_in(folders, at, cv(name)).owner) == (name, :own)
      expect (name, examine_in(folders, at, about).owner) == (name, :also_names([3 - at]))
    }
  }
}

test "a respelled surname still makes a signer the applicant's namesake" {
  (folder, signer) = each(
    ("müller_hans", "Eva Mueller"),
    ("delacruz_eva", "Tom de la Cruz"),
    ("de_la_cruz_eva", "Delacruz E."),
    ("kim_minjun", "Min-Jun K."),
  )
  expect examine_in([folder], 0, letter(signer)).signer == :namesake
}
