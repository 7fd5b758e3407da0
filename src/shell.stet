// Writes words for a shell to read.
import shlex

const special =
  ascii_set_where(c => not c.is_letter() and not c.is_digit() and not "%+,-./:=@_#~".has(c))

// Quotes a word only if it needs it. shlex.quote alone would also quote zoë, or ours.txt~.
pub fn quote(word: Str) -> Text {
  is_expanded = word.starts_with("~") or word.contains("=~") or word.contains(":~")
  is_plain = word.find_in(special) is none and not is_expanded and not word.starts_with("#")
  if is_plain and not word.is_empty() { word } else { shlex.quote(word) }
}

test "a word is quoted only if a shell would take it for something else" {
  plain = each("zoë", "d’arcy", "mary-ann", "../a_b/v=1,2.txt", "ours#2.txt~")
  expect quote(plain) == plain
  expect quote("o'neil") == `'o'\''neil'`
  expect quote(`a\b`) == `'a'\\'b'`
  other = each("", "our family", "~x", "a=~", "#x", "$x", "*", "a;b", "a\"b", "a(1)", "a!")
  expect quote(other) == "'{other}'"
}

test "a quoted word reads back as itself" (word: Text) {
  expect shlex.split(quote(word), skip_comments: true) == [word]
}
