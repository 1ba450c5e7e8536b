// Particles are the small words of a name, such as the "de" of Jan de Vries. They need no capital,
// and tell nobody apart. Those two don't always go together, since "De" tells nobody apart either.
import ./words

// These tell nobody apart in the middle of a name, even with a capital.
const in_any_case: List<Text> = [
  "al", "bin", "da", "de", "del", "della", "den", "der", "di", "dos", "du", "el", "la", "le", "ten",
  "ter", "van", "von", "y",
]

// With a capital these are names like any other, as in Anil Das Gupta.
const in_lower_case: List<Text> = ["das", "do", "los", "las", "binti", "bint", "ibn", "'t", "’t"]

// Whether a word is a particle that's written in lower case, and so may be in a name though it has
// no capital. "de" and "das" are, and "De" and "Das" aren't.
pub fn needs_no_capital(word: Str) -> Bool { in_any_case.has(word) or in_lower_case.has(word) }

// Whether the word with this key is a particle in the name that's `written`, and so tells nobody
// apart. "de", "De" and "das" are, and "Das" isn't.
pub fn is_particle(key: Str, written: Str) -> Bool {
  in_any_case.has(key) or is_lookalike(key, written)
}

// It's a particle here, but has the key of a name: the "do" of João do Nascimento isn't Lan Do's
// surname. The "le" of Jan le Roux could still be Minh Le's.
pub fn is_lookalike(key: Str, written: Str) -> Bool {
  in_lower_case.has(key) and words.split(written).has(key)
}
