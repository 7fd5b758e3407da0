// Lays out a letter as plain text, and keeps its writer from repeating herself.
import random
import unicode/wrapping
import ./family { Family, usual }
import ./luck { Stream }

pub const width = 76

pub type Pen {
  pub readonly family: Family,  // what she calls everybody
  rng: random.Rng,
  uses: Map<Text, Int> = Map(),
  pub readonly page: Text = "",
}

pub fn Pen.new(seed: Int, family: Family) -> Pen { Pen { family, rng: Stream.phrasing.rng(seed) } }

// Picks one of the phrases that have been used least, and puts `blank` in place of its %.
pub fn Pen.vary(edit self, phrases: [Str], blank: Str = "") -> Text {
  var shuffled = copy phrases
  @rng.shuffle(edit shuffled)
  phrase = shuffled.min_by(each => @uses.get(each) else 0) else panic("there are phrases")
  @uses.increment(phrase)
  phrase.replace("%", blank)
}

// Fills lines with the words of `text`, however it was broken before.
pub fn Pen.lines(edit self, text: Str, indent: Size = 0) {
  flowing = text.words().list().join(" ")
  for row in wrapping.at_spaces(flowing, F64(width - indent), part => F64(part.char_count())) {
    @page.add("{" ".repeat(indent)}{row}\n")
  }
}

// Leaves one blank line, unless there already is one.
pub fn Pen.gap(edit self) {
  if not @page.is_empty() and not @page.ends_with("\n\n") { @page.add("\n") }
}

pub fn Pen.paragraph(edit self, text: Str) {
  @gap()
  @lines(text)
}

pub fn Pen.heading(edit self, title: Str) {
  @gap()
  @page.add("\n")
  @lines(title.upper_ascii(), (width - title.size) / 2)
}

// Joins names as in "Otto, Pip and Ida".
pub fn listed(names: [Text]) -> Text {
  require not names.is_empty()

  last = names.size - 1
  if last == 0 { names[0] } else { "{names[..last].join(", ")} and {names[last]}" }
}

expect listed(["Pip"]) == "Pip"
expect listed(["Otto", "Pip", "Ida"]) == "Otto, Pip and Ida"

test "no phrase comes again until all have been used" (seed: Int) {
  var pen = Pen.new(seed, usual)
  for _ in 0..2 {
    round = List.filled_by(3, _ => pen.vary(["a %", "b %", "c %"], "!"))
    expect round.sorted() == ["a !", "b !", "c !"]
  }
}

test "paragraphs are filled and kept apart" {
  var pen = Pen.new(0, usual)
  pen.paragraph("one\ntwo")
  pen.gap()
  pen.paragraph("word ".repeat(16))
  expect pen.page == "one two\n\n{"word ".repeat(14)}word\nword\n"
}

test "lines are filled by characters, and not by bytes" {
  var pen = Pen.new(0, usual)
  pen.paragraph("Zoë ".repeat(20))
  expect pen.page == "{"Zoë ".repeat(18)}Zoë\nZoë\n"
}
