// Finds who signed a letter. Start at `find`, which goes from a whole text down to one name:
// 1. closings.stet picks the name's line under the last closing. Failing that, headers.stet picks
//    a line such as "Referee:".
// 2. lines.stet finds the first signer on that line, once marks.stet has taken out any wording such
//    as "Electronically Signed".
// 3. person.stet reads that signer's name.
//
// There are two other ways in. `find_principal`, in principals.stet, takes the same steps to find
// whom a letter was signed for. `signers`, in signers.stet, lists all that might be a signer's
// name.
part signatures/closings, signatures/headers, signatures/lines, signatures/marks
part signatures/person, signatures/principals, signatures/signers

import unicode
import ./particles
import ./prose
import ./referees
import ./titles
import ./words

// The keys of a person's names, with the family name last.
pub type Name = List<Text> where it.size >= 2

pub data Signature {
  written: Text,
  name: Name,
  unspaced_name: Text,  // This is the same for Min-Jun Kim and Minjun Kim.
  emails: List<Text>,
  cosigners: List<Name> = [],  // Some of the addresses may be theirs.
  line: Text = "",             // The whole line that the name is on, without any label.
  // The position of a line such as "Sincerely,", where the body of the letter ends.
  closing_line: Size? = none,
  has_rival: Bool = false,         // A closing has a name under it that doesn't fit this one.
  has_rival_header: Bool = false,  // The name is from a header, and another has somebody else's.
  is_on_behalf: Bool = false,      // One person signed it for another.
  is_decided: Bool = false,        // The coordinator gave the name.
}

pub fn Signature.first_name(self) -> Str { @name[0] }
pub fn Signature.middle_names(self) -> [Text] { @name[1..@name.size - 1] }
pub fn Signature.family_name(self) -> Str { @name[@name.size - 1] }

// The keys that could be the surname, for raising doubts. It may be followed by another or by an
// unknown honour, or come before initials, as in "Smith J." and "Smith JA". An umlaut may be
// spelled out.
pub fn Signature.possible_surnames(self) -> List<Text> {
  last = words.split(@written).last() else panic("a signature has words")
  ends_in_initials = last.char_count() <= 3 and not last.chars.any(c => unicode.is_lower(c))
  @spellings()
    .flat_map(name => copy name[if ends_in_initials { 0 } else { 1 }..])
    .filter(key => not words.is_initial(key))
    .filter(key => key == @family_name() or not particles.is_particle(key, @written))
}

pub fn Signature.spellings(self) -> List<List<Text>> {
  [@name, words.keys(words.spell_out_umlauts(@written))]
}

// The name that's read may be a department's, or be in a covering note or a quoted request. The
// text can't always show which, so any other name under a closing is a rival.
pub fn find(text: Str, reach: Reach = :anywhere) -> Signature? {
  lines = text.lines()
  signature = try likeliest_signature(lines, reach, :signer)
  Signature { ..signature, has_rival: is_signed_by_another(lines, signature.name) }
}

// Prefers the name under the last closing, since a mail's sender may only have passed it on.
fn likeliest_signature(lines: [Str], reach: Reach, party: Party) -> Signature? {
  under_closing = find_from_last_closing(lines, (at, block) => {
    Signature { ..try read_block(block, party), closing_line: at }
  })

  under_closing else read_headers(lines, reach, party)
}
