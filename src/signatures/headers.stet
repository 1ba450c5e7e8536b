// Finds who wrote a letter that nobody signed, from lines such as "From:" and "Referee:".
part of signatures

// How far down a file its headers are looked for.
pub type Reach = top | anywhere

const top_header_lines = 10

data Header { is_sender: Bool, field: Text }

fn headers_in(lines: [Str]) -> List<Header> {
  var headers = List<Header>()
  for at, line in lines {
    (label, some(rest)) = line.cut(':') else continue
    key = words.key(label.trim())
    if key is not "from" | "referee" | "recommender" { continue }

    var field = "{rest}"
    below = lines[at + 1..].first_where(each => each.has(':') or without_marks(each) is not none)
    if without_marks(below else "") is some(next) and is_only_principal(next) {
      field = with_principal_line(field, next)
    }

    headers.push(Header { is_sender: key == "from", field })
  }

  headers
}

// Whoever forwards a mail adds a sender above the rest, so the last is its author.
fn read_headers(lines: [Str], reach: Reach, party: Party) -> Signature? {
  all = headers_in(if reach is :top { lines.first_items(top_header_lines) } else { lines })
  ranked =
    all.filter(header => not header.is_sender) + all.filter(header => header.is_sender).reversed()
  for at, taken in ranked {
    signer = read_raw_line(taken.field, party) else continue

    // One that would have been taken, if it had a full name, may be somebody else's too.
    has_rival_header = ranked[..at].any(
      header => header.names_another(signer, party) or header.is_from_elsewhere(signer)
    )
      or ranked[at + 1..].any(
        header => header.is_sender == taken.is_sender and header.names_another(signer, party)
      )
    return Signature { ..signer, has_rival_header }
  }

  none
}

fn Header.names_another(self, signer: Signature, party: Party) -> Bool {
  named = read_raw_line(@field, party) else return names_another([@field], signer.name)
  not referees.may_be_same_person(named, signer)
}

fn Header.is_from_elsewhere(self, signer: Signature) -> Bool {
  @is_sender and emails_in(@field).any(email => not signer.emails.has(email))
}
