import ./checks { gaps_of, packet_of }
import ./matching { Role }
import ./packets
import ./samples { ana_and_ben, cover, cv, letter }
import ./uploads { File }

test "a garbled copy doesn't hide a good one, whichever comes first" {
  good = each(cv(), cover(), letter("Tom Lee"))
  garbled = each(good.replace("\n", " "), good.replace(" ", ""), good.lower_ascii())
  texts = each([good, garbled], [garbled, good])
  expect gaps_of(packet_of(texts)) == gaps_of(packet_of([good]))
}

test "nor does a copy that fits optional documents hide one that fits a requirement" {
  wanted = search.parse("""
    \{"documents": [\{"name": "Plans"}, \{"name": "Outreach", "optional": true},
      \{"name": "Service", "optional": true}], "letters": \{"count": 0}}
    """)

  // A last dot makes a line a sentence, and so no title.
  (good, garbled, role) = each(
    ("Plans\nOutreach.\nService.", "Plans.\nOutreach\nService", Role.document(0)),
    ("Plans.\nOutreach\nService.", "Plans.\nOutreach.\nService.", Role.document(1)),
  )
  files = each([good, garbled], [garbled, good]).map(text => File { name: "a.txt", text })
  expect packets.of_files(wanted, ana_and_ben(), 0, files).matches.map(one => one.role) == [role]
}

test "nor does it pass off another applicant's file" {
  texts = [cv("Ben Okafor"), cv("ben okafor")]
  expect packet_of(each(texts, texts.reversed())).matches.is_empty()
}
