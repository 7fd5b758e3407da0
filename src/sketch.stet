// Draws the table from above, with its people and the paths of their messages, as SVG.
import markup
import math { pi, tau }
import unicode
import ./cast { Person, Sister }
import ./evening { Delivery }
import ./family { Family }
import ./seating { Seating, Side }

// Distances from the middle of the table.
const table_radius = 104.0
const chair_radius = 124.0
const aunt_radius = 126.0
const name_radius = 150.0

// The arrows lie on the cloth, far enough from its edge and from each other for their heads.
pub const remark_radius = table_radius - 14.0
pub const reply_radius = remark_radius - 20.0

const feather_height = 36.0  // from the middle of Vivienne's face

const usual_name_width = 87  // the widest of the usual names, which every panel has room for
const name_height = 16.0

type Point { x: F64, y: F64 }

fn Point.text(self) -> Text { "{@x.to_fixed(1)} {@y.to_fixed(1)}" }

// Chairs are counted clockwise from Augusta's, which is on the left.
fn angle_of(chair: Int, chair_count: Int) -> F64 { pi + tau * F64(chair) / F64(chair_count) }

fn polar(angle: F64, radius: F64) -> Point {
  Point { x: radius * angle.cos(), y: radius * angle.sin() }
}

fn chair_of(person: Person, circle: [Person]) -> Int {
  circle.find(person) else panic("only those who were seated are drawn")
}

pub const red = "#b3261e"
const orange = "#e08a5c"
pub const grey = "#a9a294"
const pale_green = "#7fae7a"
pub const green = "#2e7d4f"

pub table color_of(warmth: Int) -> Str {
  ..=-3   => red
  -2..=-1 => orange
  0..=1   => grey
  2..=3   => pale_green
  else    => green
}

// A smile is how far the curve of a mouth is pulled down in the middle. Below zero, it's a frown.
pub const faint_smile = 2
pub const broad_smile = 8  // as much as her face has room for
pub const deep_frown = -broad_smile

pub fn smile_of(warmth: Int) -> Int { (warmth * faint_smile).clamp(deep_frown, broad_smile) }

// The table, with a chair for everyone in `seating`. Those who aren't `present` have left theirs.
pub fn table_and_guests(seating: Seating, present: [Person], family: Family) -> Html {
  circle = seating.clockwise()
  var parts: List<Html> = [
    "<circle r='{table_radius}' fill='#fff' stroke='#d9cfbb' stroke-width='2'/>",
  ]
  tags = name_tags(seating, family)
  for chair, person in circle {
    angle = angle_of(chair, circle.size)
    is_present = present.has(person)
    parts.push(tags[chair].drawn(is_present))
    if person is :guest(_) {
      figure: Html = if is_present { guest_face } else { empty_chair }
      parts.push("<g transform='translate({polar(angle, chair_radius).text()})'>{figure}</g>")
    }
  }

  "{parts}"
}

const guest_face: Html = """
  <circle r="13" fill="#f3dfc4" stroke="#8a7a62"/>
  <path d="M-4.5 -2.5v.1M4.5 -2.5v.1" stroke="#3b3229" stroke-width="2.6" stroke-linecap="round"/>
  <ellipse cy="5" rx="2.4" ry="2" fill="#8a5a4a"/>
  """

const empty_chair: Html = """
  <rect class="empty" x="-11" y="-11" width="22" height="22" rx="6" fill="none" stroke="#b9ae99" stroke-dasharray="3 3"/>
  """

// The reader's font isn't known, so this allows for a wide one. Only a to z are taken to be narrow,
// with or without accents, and not even m and w.
fn width_of(name: Str) -> Int {
  letters = unicode.nfd(name).char_list().filter(c => unicode.char_width(c) > 0)
  letters.sum(c => if c is 'a'..='z' and c is not ('m' | 'w') { 10 } else { 17 })
}

// `baseline` is measured down from `place`.
type NameTag { name: Text, weight: Text, place: Point, anchor: Text, baseline: F64 }

fn NameTag.y(self) -> F64 { @place.y + @baseline }

fn name_tag(person: Person, name: Str, angle: F64) -> NameTag {
  (weight, radius) = match person {
    :aunt(_) => ("bold", name_radius + 3.0)
    :guest(_) => ("normal", name_radius - 6.0)
  }

  anchor = if angle.cos() < -0.2 { "end" } else if angle.cos() > 0.2 { "start" } else { "middle" }

  // At the top of the table, Vivienne's name has to go above her feather.
  baseline = if person == :aunt(:vivienne) and angle.sin() < -0.7 {
    ((aunt_radius - radius) * angle.sin() - feather_height - 2.0).round()
  } else {
    5.0
  }

  NameTag { name, weight, place: polar(angle, radius), anchor, baseline }
}

// Everyone's name, clockwise from Augusta's.
fn name_tags(seating: Seating, family: Family) -> List<NameTag> {
  circle = seating.clockwise()
  var tags = List.filled_by(circle.size, chair => {
    name_tag(circle[chair], family.name_of(circle[chair]), angle_of(chair, circle.size))
  })

  // A long name at the top or the bottom spreads both ways, so it moves out past its neighbors'.
  for chair in 0..tags.size {
    if tags[chair].anchor != "middle" or width_of(tags[chair].name) <= usual_name_width { continue }
    outward = if tags[chair].place.y < 0.0 { -1.0 } else { 1.0 }
    for neighbor in [chair - 1, (chair + 1) % tags.size] {
      gap = outward * (tags[chair].y() - tags[neighbor].y())
      if gap < name_height { tags[chair].baseline += outward * (name_height - gap).ceil() }
    }
  }

  tags
}

fn NameTag.drawn(self, is_present: Bool) -> Html {
  color = if is_present { "#3b3229" } else { "#b9ae99" }
  """
    <text transform="translate({@place.text()})" y="{@baseline}" text-anchor="{@anchor}" font-size="14" font-weight="{@weight}" fill="{color}">{@name}</text>
    """
}

// How much more room than usual the names need on each side of the table.
pub fn extra_width(seating: Seating, family: Family) -> Int {
  widths = seating.clockwise().map(person => width_of(family.name_of(person)))
  max(0, (widths.max() else panic("the aunts are seated")) - usual_name_width)
}

// The lowest baseline at which a title is clear of all the names.
pub fn above_names(seating: Seating, family: Family) -> F64 {
  highest = name_tags(seating, family).min_by(tag => tag.y()) else panic("the aunts are seated")
  (highest.y() - name_height).round()
}

// An aunt in her chair.
pub fn aunt_face(sister: Sister, smile: Int, seating: Seating) -> Html {
  circle = seating.clockwise()
  place = polar(angle_of(chair_of(:aunt(sister), circle), circle.size), aunt_radius)
  dress: Html = match sister {
    :augusta => """
      <circle cy="-22" r="7" fill="#9b9ba3"/><path d="M-18 -3a18 18 0 0 1 36 0q-18 -15 -36 0" fill="#9b9ba3"/>
      <g fill="none" stroke="#27365c" stroke-width="1.3"><circle cx="-6.5" cy="-1" r="5"/><circle cx="6.5" cy="-1" r="5"/></g>
      """
    :vivienne => """
      <path d="M3 -15q-3 -17 15 -21q1 16 -15 21" fill="#8e4a9e"/><path d="M-19 2a19 20 0 0 1 38 0q-5 -13 -14 -12q-15 0 -24 12" fill="#c1592c"/>
      <circle cx="-18" cy="9" r="2.6" fill="#d4a017"/><circle cx="18" cy="9" r="2.6" fill="#d4a017"/>
      """
  }

  """
    <g transform="translate({place.text()})"><circle r="18" fill="#f3dfc4" stroke="#8a7a62"/>{dress}
    <path d="M-6.5 -1v.1M6.5 -1v.1" stroke="#3b3229" stroke-width="3" stroke-linecap="round"/>
    <path d="M-6 {10 - smile / 4}q6 {smile} 12 0" fill="none" stroke="#a03030" stroke-width="1.8" stroke-linecap="round"/></g>
    """
}

// One arrow for each time that the message was spoken, colored by its entry in `warmths`.
pub fn arrows(
  delivery: Delivery,
  warmths: [Int],
  side: Side,
  seating: Seating,
  radius: F64,
) -> Html {
  circle = seating.clockwise()
  is_clockwise = (side == :window) == (delivery.sender == :augusta)
  var stops: List<Person> = [:aunt(delivery.sender)]
  for hop in delivery.journey.hops { stops.push(:guest(hop.guest)) }
  stops.push(:aunt(delivery.sender.other()))

  var parts = List<Html>()
  for at in 0..stops.size - 1 {
    from = chair_of(stops[at], circle)
    ahead = (chair_of(stops[at + 1], circle) - from).floor_mod(circle.size)
    to = from + if is_clockwise { ahead } else { ahead - circle.size }
    color = color_of(warmths[at])
    parts.push(arrow(angle_of(from, circle.size), angle_of(to, circle.size), radius, color))
  }

  "{parts}"
}

fn arrow(from: F64, to: F64, radius: F64, color: Str) -> Html {
  pixel = (if to > from { 1.0 } else { -1.0 }) / radius  // the angle of one pixel's travel
  start = from + 2.0 * pixel
  neck = to - 12.0 * pixel
  flags = "{if (neck - start).abs() > pi { 1 } else { 0 }} {if to > from { 1 } else { 0 }}"
  head = [polar(neck, radius - 6.5), polar(to - pixel, radius), polar(neck, radius + 6.5)]
  """
    <path class="arrow" d="M{polar(start, radius).text()}A{radius} {radius} 0 {flags} {polar(neck, radius).text()}" fill="none" stroke="{color}" stroke-width="5"/>
    <path d="M{head.map(point => point.text()).join("L")}Z" fill="{color}"/>
    """
}

// A straight line from one sister to the other.
pub fn direct_line(seating: Seating, color: Str) -> Html {
  circle = seating.clockwise()
  ends = Sister.all.map(sister => {
    polar(angle_of(chair_of(:aunt(sister), circle), circle.size), table_radius - 10.0).text()
  })

  "<path d='M{ends.join("L")}' stroke='{color}' stroke-width='5' stroke-linecap='round'/>"
}
