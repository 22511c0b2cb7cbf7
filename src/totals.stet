// The lines that add up a folder's blocks, such as "total 8".
import unicode
import ./sizes

const total_words: List<Text> = [
  "total", "totale", "totaal", "totalt", "insgesamt", "gesamt", "razem", "celkem", "итого", "合計",
  "总用量", "总计", "összesen", "yhteensä",
]

// Returns true if the line is just a word for "total" and a size.
pub fn is_total(line: Str) -> Bool {
  line.trim().words_n(3) is [word, size]
    and total_words.has(unicode.lower(word))
    and sizes.parse(size) is not none
}

// Only the word counts, since ls itself puts capitals in a size, as in "total 8.0K".
pub fn has_capital(total: Str) -> Bool {
  word = total.words().first() else panic("a total has a word and a size")
  word != unicode.lower(word)
}

pub fn is_zero(total: Str) -> Bool {
  size = total.words().last() else panic("a total has a word and a size")
  sizes.parse(size)?.steps == 0
}
