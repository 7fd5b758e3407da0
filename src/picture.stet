// A sheet to go with the letter, with a sketch of the table during each course.
import markup
import unicode/wrapping
import ./evening { Delivery, Evening, Exchange }
import ./family { Family }
import ./finale { Outcome }
import ./seating { Seating }
import ./sketch {
  above_names, arrows, aunt_face, color_of, direct_line, extra_width, smile_of, table_and_guests,
}

const usual_panel_width = 480
const panel_top = 205  // from a panel's top edge to the middle of its table
const top_margin = 120

// Places in a panel are measured from the middle of its table, and y grows downwards. A line of
// text is placed by its baseline. The usual names reach about 160 above and below the middle.
const usual_title_y = -180.0  // above the names, unless a long one pushes it higher
const first_caption_y = 186   // below the names, even a long one that has moved out
const subject_y = 200         // The last panel has these two lines in place of captions.
const verdict_y = 244
const finale_depth = verdict_y + 26  // leaves a margin under its large letters

// A caption of this many characters is about twice as wide as its bar is from the middle, so a full
// one looks centered.
const caption_columns = 68.0
const caption_bar_x = -206
const caption_text_x = caption_bar_x + 11
const caption_line_height = 16

// `depth` is how far the drawing reaches below the middle of its table.
type Panel { drawing: Html, depth: Int }

pub fn picture(evening: Evening, family: Family) -> Text uses nothing {
  var panels = evening.exchanges.map(exchange => course_panel(exchange, evening, family))
  panels.push(finale_panel(evening, family))

  deepest = panels.map(panel => panel.depth).max() else panic("there's always a finale")
  panel_width = usual_panel_width + 2 * extra_width(evening.seating, family)
  panel_height = panel_top + deepest + 10
  columns = if panels.size is 3 | 5 | 6 { 3 } else { 2 }
  width = columns * panel_width
  height = top_margin + panels.size.ceil_div(columns) * panel_height
  var placed = List<Html>()
  for at, panel in panels {
    in_row = min(columns, panels.size - at / columns * columns)
    x = width / 2 + (2 * (at % columns) + 1 - in_row) * panel_width / 2
    y = top_margin + at / columns * panel_height + panel_top
    placed.push("<g transform='translate({x} {y})'>{panel.drawing}</g>\n")
  }

  sheet: Html = """
    <svg xmlns="http://www.w3.org/2000/svg" viewBox="0 0 {width} {height}" width="{width}" height="{height}" font-family="Georgia, 'Times New Roman', serif" fill="#3b3229">
    <rect width="{width}" height="{height}" fill="#faf5ea"/>
    <text x="{width / 2}" y="58" text-anchor="middle" font-size="36" font-style="italic">Kindly Tell My Sister</text>
    <text x="{width / 2}" y="90" text-anchor="middle" font-size="15">Table Nine from above. Each remark takes the outer arrows, and its reply the inner. <tspan fill="{sketch.red}">Red stings</tspan> and <tspan fill="{sketch.green}">green soothes.</tspan></text>
    {placed}</svg>
    """
  sheet.xml() + "\n"
}

fn title(text: Str, seating: Seating, family: Family) -> Html {
  y = min(usual_title_y, above_names(seating, family))
  "<text y='{y}' text-anchor='middle' font-size='18' letter-spacing='3'>{text.upper_ascii()}</text>"
}

fn course_panel(exchange: Exchange, evening: Evening, family: Family) -> Panel {
  seating = evening.seating
  var parts: List<Html> = [
    title("The {exchange.course.name}", seating, family),
    table_and_guests(seating, exchange.seated.clockwise(), family),
  ]
  var y = first_caption_y
  for (delivery, radius) in [
    (exchange.remark, sketch.remark_radius),
    (exchange.reply, sketch.reply_radius),
  ] {
    warmths = evening.warmths_along(delivery)
    parts.push(aunt_face(delivery.sender.other(), smile_of(delivery.reaction.warmth), seating))
    parts.push(arrows(delivery, warmths, exchange.side, seating, radius))
    parts.push(said_and_heard(delivery, warmths[0], family, edit y))
  }

  Panel { drawing: "{parts}", depth: y }
}

fn said_and_heard(delivery: Delivery, warmth_as_said: Int, family: Family, edit y: Int) -> Html {
  remark = delivery.journey.scene.remark
  heard = delivery.journey.delivered()
  (sender, listener) =
    (family.aunt_name(delivery.sender), family.aunt_name(delivery.sender.other()))
  said = caption("{sender} said: “{remark.words()}”", warmth_as_said, edit y)
  arrived = caption("{listener} heard: “{heard.words()}”", delivery.reaction.warmth, edit y)
  y += 8
  "{said}{arrived}"
}

// Writes a few lines from `y` down, beside a bar of their color, and moves `y` past them.
fn caption(text: Str, warmth: Int, edit y: Int) -> Html {
  rows = wrapping.at_spaces(text, caption_columns, part => F64(part.char_count()))
  var parts: List<Html> = [
    "<rect x='{caption_bar_x}' y='{y - 12}' width='4' height='{rows.size * caption_line_height}' fill='{color_of(warmth)}'/>",
  ]

  for row in rows {
    parts.push("<text x='{caption_text_x}' y='{y}' font-size='13'>{row}</text>")
    y += caption_line_height
  }

  y += 4
  "{parts}"
}

// The words under the last panel, the color of the line between the sisters, and their smile.
table verdict(outcome: Outcome) -> (Str, Str, Int) {
  :peace => ("Peace.", sketch.green, sketch.broad_smile)
  :truce => ("A truce.", sketch.grey, sketch.faint_smile)
  :feud  => ("The feud goes on.", sketch.red, sketch.deep_frown)
}

fn finale_panel(evening: Evening, family: Family) -> Panel {
  seating = evening.seating
  (words, color, smile) = verdict(evening.finale.answer.outcome)
  drawing: Html = """
    {title("The coffee", seating, family)}{table_and_guests(seating, [:aunt(:augusta), :aunt(:vivienne)], family)}
    {direct_line(seating, color)}
    {aunt_face(:augusta, smile, seating)}{aunt_face(:vivienne, smile, seating)}
    <text y="{subject_y}" text-anchor="middle" font-size="15">With nobody left to ask, they spoke of {evening.finale.topic.subject}.</text>
    <text y="{verdict_y}" text-anchor="middle" font-size="28" font-style="italic">{words}</text>
    """
  Panel { drawing, depth: finale_depth }
}
