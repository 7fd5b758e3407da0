// What can be a person's name, and when two names are the same one.
import unicode

const max_name_chars = 15

// The keyboard's form of a hyphen or an apostrophe, however a word processor has set it.
fn plain_joiner(c: Char) -> Char? {
  match c {
    '-' | '\u{2010}' | '\u{2011}' => '-'
    '\'' | '’' => '\''
    else => none
  }
}

fn is_joiner(c: Char) -> Bool { plain_joiner(c) is not none }

// An accent that's typed after its letter, or a vowel sign, as in Devanagari.
fn is_mark(c: Char) -> Bool { unicode.category(c) is :nonspacing_mark | :spacing_mark }

pub fn is_name(word: Str) -> Bool {
  var follows_letter = false
  for c in word.chars {
    if not unicode.is_letter(c) and not (follows_letter and (is_mark(c) or is_joiner(c))) {
      return false
    }

    follows_letter = not is_joiner(c)
  }

  follows_letter and unicode.nfc(word).char_count() <= max_name_chars
}

// Two names are one if they have the same key. unicode.name_key won't do, since it tells the
// Turkish Sıla from SILA, and İpek from ipek.
pub fn key(name: Str) -> Text {
  var plain = ""
  for c in name.chars { plain.push_char(plain_joiner(c) else c) }
  unicode.fold_full(unicode.upper(unicode.nfd(plain))).replace("i\u{307}", "i")
}

test "a name is letters of any alphabet, with hyphens or apostrophes between them" {
  expect is_name(each("J", "Zoë", "Zoe\u{308}", "o'Neil", "D’Arcy-Ng", "Дуня", "美咲", "प्रिया"))
  expect not is_name(
    each("", "Mary Ann", "R2", "Jo.", "-Jo", "Jo'", "A--B", "\u{308}a", "A%", "🙂")
  )
}

test "a name has at most fifteen characters, however many bytes they take" {
  letter = each("a", "é", "e\u{301}", "美")
  expect is_name(letter.repeat(15)) and not is_name(letter.repeat(16))
}

test "a name is the same in either case, but not without its accents" {
  expect key("Zoë") == key("ZOE\u{308}") and key("Zoë") != key("Zoe")
  expect key("Strauß") == key("STRAUSS") and key("Νίκος") == key("ΝΊΚΟΣ")
  expect key("Sıla") == key("SILA") and key("İpek") == key("ipek")
}

// The last line of the output gives the names in lower case, and has to find the same people.
test "no letter makes a name into another when its case is changed" {
  for code in unicode.case_pairs() {
    name = "A{Char.of(u32(code)) else panic("it's a character")}"
    expect key(unicode.lower(name)) == key(name) and key(unicode.upper(name)) == key(name)
  }
}
