// Tells running text from names and posts, by its words in lower case. Each place where a name is
// looked for has other things beside it, so each has its own test, which lets those things through.
import unicode
import ./particles
import ./words

// It's all in lower case, and isn't a particle. So "d'Arcy" and "van" aren't plain.
pub fn is_plain_word(word: Str) -> Bool {
  not (word.chars.any(c => unicode.is_upper(c)) or particles.needs_no_capital(word))
    and words.starts_lower(word)
}

// The line under a closing is a sentence, and so has no signers. To miss the applicant there would
// let their letter count, so one plain word isn't enough. It may be a particle that isn't known, as
// in "Dafydd ap Gwilym".
pub fn rules_out_signers(line: Str) -> Bool {
  line.ends_with(".")
    or unicode.words(line).count(word => is_plain_word(word) and word is not "and" | "of") > 1
}

// What stands before "on behalf of" starts a sentence, as "I write" does. It has no name, so it may
// only have the words that link a post, as in "Assistant to the Dean, for and".
pub fn rules_out_principal(before: Str) -> Bool {
  unicode.words(before)
    .any(word => is_plain_word(word) and word is not "and" | "for" | "of" | "the" | "to")
}

// This field of a line at a document's top is part of a sentence. An author's name may stand beside
// institutions and addresses. The last word may be that of "Curriculum vitae" or "PhD candidate",
// unless it ends a sentence.
pub fn rules_out_byline(field: Str) -> Bool {
  all = unicode.words(field)
  all.find_where(word => is_foreign_to_byline(word)) is some(at)
    and (at < all.size - 1 or all[at].ends_with("."))
}

// These stand in the names of posts and institutions.
const linking_words: List<Text> = ["and", "at", "for", "in", "of", "the"]

// An address, or a label such as "email:", has one of these.
const address_marks = ascii_set("@/:.")

// Unlike a plain word, it may have a capital after its first letter.
fn is_foreign_to_byline(word: Str) -> Bool {
  words.starts_lower(word)
    and not (linking_words.has(word) or particles.needs_no_capital(word))
    and word.trim_suffix(".").find_in(address_marks) is none
}
