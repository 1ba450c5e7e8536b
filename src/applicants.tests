fn named(folders: [Str], text: Str) -> List<Text> {
  roster = Roster(folders.map(folder => Applicant(folder)))
  roster.mentions(text.lines()).map(found => roster.applicants[found.applicant].folder)
}

test "a name is found, however the folder and the text write it" {
  folder = each("perez_ana", "0042 - Ana Pérez (final)", "AnaPerez", "Perez, Ana M")
  name =
    each("Dr. Ana Pérez's work", "Re: PEREZ, ANA", "Ana M. Perez", "Ana Maria Perez", "Ana\nPerez")
  expect named([folder, "ben_okafor"], name) == [folder]
}

test "words that only happen to be near aren't a name" {
  text = each(
    "will young people",
    "I asked Will. Young said no",
    "Will\n\nYoung",
    "Dr. Young",
    "Tom Will, Young Kim",
  )
  expect named(["will_young"], text).is_empty()
  expect named(["eva_van_der_berg"], "Jan Van Der Meer").is_empty()
}

test "particles may be left out, unless they're half of the name" {
  expect named(["eva_van_der_berg"], each("Eva van der Berg", "Eva Van Der Berg")).size == 1
  expect named(["minh_le"], "Minh Le met Minh Tran") == ["minh_le"]
}

test "the closest name wins, and equal names both do" {
  folders = ["maria_garcia_lopez", "ana_garcia_lopez", "maria_garcia", "wei_li_1", "wei_li_2"]
  expect named(folders, "Ana Garcia-Lopez and Maria Garcia") == ["ana_garcia_lopez", "maria_garcia"]
  expect named(folders, "Maria Garcia Lopez") == ["maria_garcia_lopez"]
  expect named(folders, "Wei Li") == ["wei_li_1", "wei_li_2"]
}

test "a folder may give one word, or none" {
  expect named(["McDonald"], "Dr. McDonald") == ["McDonald"]
  expect Applicant("applicant_A17").names.is_empty()
}

test "knows an applicant's own signature, by any of their names" {
  applicant = Applicant("17", ["William Jones", "Bill Jones"])
  expect applicant.signs_as("Bill T. Jones")
  expect not applicant.signs_as(each("Mary Jones", "W. Jones"))
}

test "a university isn't the applicant who has its name" {
  expect named(["brown"], "Brown University").is_empty()
}

test "a long run of one name is read in time" {
  expect named(["minh_le"], "Le ".repeat(100_000)).is_empty()
}

test "both sides may join different words, and either may spell out an umlaut" {
  (folder, text) = each(
    ("mariagarcia_lopez", "Maria GarciaLopez"),
    ("jörg_mueller", "Joerg Mu\u{308}ller"),
    ("o_neil_sean", "Sean O'Neil"),
    ("oneil_sean", "Sean O Neil"),
    ("kim_minjun", "Kim Min jun"),
    ("kim_min_jun", "Min-Jun David Kim"),
    ("wei_ming_wei", "Wei Weiming"),
    ("mueller", "Dr. Müller"),
  )
  expect named([folder], text) == [folder]
}

test "but a name keeps two words, and its letters" {
  (folder, text) = each(
    ("li_na", "Lina"),
    ("li_na", "Lina Wang"),
    ("lina", "Li Na"),
    ("lena", "Le Na"),
    ("kim_min_jun", "Minjun Park"),
    ("kim_minjun", "Min-Jun Park"),
    ("li_xiao_ming", "Mingxiao Li"),
    ("li_nan", "Lin An"),
    ("jones_paula", "Paul A. Jones"),
    ("muller_hans", "Hans Mueller"),
    ("mueller_hans", "Hans Muller"),
    ("yang_yang", "Wei Yang"),
  )
  expect named([folder], text).is_empty()
  expect not Applicant(folder).signs_as("Dr. {text}")
}

test "a name may have one word twice" { expect Applicant("yang_yang").signs_as("Yang Yang") }

test "a comma is inside a name only after all of its surname" {
  expect named(["garcialopez_maria"], "Tom Garcia Lopez, Maria Smith").is_empty()
  expect named(["ana_perez"], "Ana Smith, Perez Lab").is_empty()
}

test "a spelling fits all who could write it, unless it has more of one's name" {
  folders = ["muller_hans", "mueller_hans", "cruz_eva", "delacruz_eva", "zhang_wei", "zhang_weibin"]
  expect named(folders, "Hans Müller") == ["muller_hans", "mueller_hans"]
  expect named(folders, "Eva de la Cruz") == ["cruz_eva", "delacruz_eva"]
  expect named(folders, "Wei-Bin Zhang") == ["zhang_weibin"]
}

test "a long run of particles or prose is read in time" {
  expect named(["eva_de_la_cruz", "dela_eva"], each("De La ", "de la ", "a ").repeat(10_000))
    .is_empty()
}
