// The names of members and accounts. They're the only text of a user's that the server keeps.
import unicode

pub const max_name_size = 64

pub type Name = Text where 1 <= it.size <= max_name_size

// Folds case, so that Ana and ana are one person. A name can't hold the signs that separate names,
// or anything that would act on another maintainer's terminal.
pub fn parse(word: Str) -> Name? {
  key = unicode.name_key(word)
  for letter in key.chars {
    if letter is '+' | ',' or letter.is_space() or letter.is_unsafe_to_print() { return none }

    // This replaces any byte that isn't UTF-8, so two different names could become one.
    if letter == '\u{fffd}' { return none }
  }

  Name.of(key)
}

expect parse("Ana") == "ana" and parse("JOSÉ") == "josé"
expect parse("board@chess.example") == "board@chess.example"
expect parse("a".repeat(64)) is not none
expect parse(each("", "a+b", "ana,", "a b", "jos\u{fffd}", "a\u{1b}[2J", "a".repeat(65))) is none
