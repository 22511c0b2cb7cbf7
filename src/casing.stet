// Decides which letters are the same apart from their case, one letter for one.
import unicode

pub type Case = matters | ignored

// Unicode's folding leaves out ı and İ, whose other cases are I and i. It also takes a Greek accent
// for the letter ι, which would make two letters of one.
fn fold(letter: Char) -> Char {
  match letter {
    'ı' | 'İ' => 'i'
    '\u{345}' => letter
    else => unicode.fold_char(letter)
  }
}

pub inline fn Case.equates(self, a: Char, b: Char) -> Bool {
  a == b or (self is :ignored and are_paired(a, b))
}

// In Turkish, a dot makes another letter, so ı is only I, and İ is only i.
fn are_paired(a: Char, b: Char) -> Bool {
  fold(a) == fold(b) and (min(a, b), max(a, b)) is not ('i', 'ı') | ('I', 'İ') | ('İ', 'ı')
}

pub fn Case.are_same(self, a: Str, b: Str) -> Bool {
  tested claim if result { @key(a) == @key(b) }

  if a == b { return true }
  if self is :matters { return false }
  var others = b.chars
  for letter in a.chars {
    if not @equates(letter, others.next() else return false) { return false }
  }

  others.next() is none
}

// Returns every letter that's the same as this one, itself included.
pub fn Case.equals_of(self, letter: Char) -> List<Char> {
  folded = fold(letter)
  ([folded] + (unfolded.get(folded) else [])).filter(other => @equates(letter, other))
}

// The other letters that fold to each.
const unfolded: Map<Char, List<Char>> = letters_by_fold()

fn letters_by_fold() -> Map<Char, List<Char>> {
  paired = unicode.case_pairs().map(code => Char.of(u32(code)) else panic("it's a letter"))
  Set.of(paired + ['ı', 'İ'])
    .keys()
    .filter(letter => fold(letter) != letter)
    .group_by(letter => fold(letter))
}

// Names can only be the same if their keys are equal.
pub fn Case.key(self, name: Str) -> Text {
  if self is :matters { return name }
  var key = ""
  for letter in name.chars { key.push_char(fold(letter)) }
  key
}

// Returns the letter in its other case, or itself if it has none or case matters.
pub inline fn Case.other(self, letter: Char) -> Char {
  if self is :matters { return letter }
  lower = unicode.lower_char(letter)
  if lower == letter { unicode.upper_char(letter) } else { lower }
}

// Returns the key of an ASCII character, unless it may be the same as one outside ASCII, such as ı,
// ſ or the Kelvin sign.
pub fn Case.ascii_key(self, letter: Char) -> Char? {
  if self is :matters { return letter }
  lower = letter.lower_ascii()
  if lower is 'i' | 'k' | 's' { none } else { lower }
}
