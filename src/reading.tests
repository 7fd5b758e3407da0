// Ways for other tests to read what the chronicler wrote.
import ./cast { Guest, Sister }
import ./family { usual }
import ./pen { Pen }

// The paragraphs of a page, each on one line.
pub fn paragraphs(page: Str) -> List<Text> {
  page.split_text("\n\n").map(block => block.words().list().join(" ")).filter(text => text != "")
}

pub const punctuation = ascii_set(" \n,.;:!?'\"()")

// Every mention of a guest, in order.
pub fn guests_named(text: Str) -> List<Guest> {
  text.split_in(punctuation)
    .filter_map(word => Guest.all.first_where(each => each.first_name == word))
}

pub fn sisters_named(text: Str) -> List<Sister> {
  text.split_in(punctuation)
    .filter_map(word => Sister.all.first_where(each => each.first_name == word))
}

// Every way that she has of putting one thing. A pen repeats no phrase until it has used them all.
pub fn phrasings(write: fn(edit Pen) -> Text) -> List<Text> {
  var pen = Pen.new(0, usual), found = List<Text>()
  loop {
    phrase = write(edit pen)
    if found.has(phrase) { return found }
    found.push(phrase)
  }
}
