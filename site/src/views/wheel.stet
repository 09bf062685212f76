// One year of a calendar as a wheel, with a hand that points to a day.
import unicode
import ../play
import ../question
import ../rules/calendar { Calendar, Date, YearNumber }
import ../rules/names { Names }
import ../rules/year { Month, Year }
import ../words

const inner_radius = 67.0
const name_radius = 85

// An inventor's names may be many and long, so they run outward like spokes, across a wider rim.
table Lettering | outer_radius: F64 {
  along_rim     | 103.0
  spokes        | 160.0
}

const spoke_length = 85

// A stretch of the rim, measured in days.
data Arc { month: Month, start: Int, length: Int, is_leap: Bool = false }

fn Arc.color(self) -> HtmlName {
  match @month {
    _ if @is_leap => "extra_days"
    :ordinary(index) => "month-{index}"
    :extra => "extra_month"
  }
}

fn arcs(calendar: Calendar, shown: Year) -> List<Arc> {
  var found = List<Arc>(), start = 0
  for month in shown.months() {
    length = shown.length_of(month)
    usual = if month is :ordinary(index) { calendar.months[index] } else { length }
    found.push(Arc { month, start, length: usual })
    if length > usual {
      found.push(Arc { month, start: start + usual, length: length - usual, is_leap: true })
    }

    start += length
  }

  found
}

// Gives the angle from the top to the middle of some days, in degrees.
fn angle(shown: Year, start: Int, length: Int = 1) -> F64 {
  F64(2 * start + length) * 180.0 / F64(shown.size())
}

fn angle_of(shown: Year, date: Date) -> F64 {
  angle(shown, shown.offset_of(date.month, date.day) else panic("the date is from this year"))
}

fn point(radius: F64, degrees: F64) -> Text {
  radians = degrees.to_radians()
  "{(radius * radians.sin()).to_fixed(1)} {(-radius * radians.cos()).to_fixed(1)}"
}

fn outline(shown: Year, arc: Arc, outer_radius: F64) -> Text {
  from = angle(shown, arc.start, length: 0)
  to = angle(shown, arc.start + arc.length, length: 0)
  is_large = if to - from > 180.0 { 1 } else { 0 }
  outer = "A{outer_radius} {outer_radius} 0 {is_large} 1 {point(outer_radius, to)}"
  inner = "A{inner_radius} {inner_radius} 0 {is_large} 0 {point(inner_radius, from)}"
  "M{point(outer_radius, from)}{outer}L{point(inner_radius, to)}{inner}Z"
}

// The player's calendar, turned to the day in question.
pub view SheetWheel() {
  // A click is a shortcut for the select under the question, which the keyboard can reach.
  <Wheel
    calendar={play.guess}
    names={play.names}
    number={question.aim.year}
    hand={question.aim}
    has_spokes={play.wolf == :stranger}
    on.pick={question.aim_at_month(value)}
  />
}

pub view Wheel(
  calendar: Calendar,
  names: Names,
  number: YearNumber,
  hand: Date?,
  has_spokes: Bool,
  on.pick: Month,
) {
  live shown = calendar.year(number)
  live lettering: Lettering = if has_spokes { :spokes } else { :along_rim }
  live reach = @lettering.outer_radius + 9.0

  <svg
    class={@lettering.name}
    viewBox="{-@reach} {-@reach} {2.0 * @reach} {2.0 * @reach}"
    role="img"
    aria-label="Year {number} of your calendar"
  >
    for arc in arcs(calendar, @shown) key (arc.month, arc.is_leap) {
      <g role="presentation" on.click={on.pick(arc.month)}>
        <path class="rim {arc.color()}" d={outline(@shown, arc, @lettering.outer_radius)}/>
        if not arc.is_leap and has_spokes {
          <Spoke arc={arc} shown={@shown} name={names.name_of(arc.month)}/>
        } else if not arc.is_leap {
          <RimName arc={arc} shown={@shown} name={names.name_of(arc.month)}/>
        }
      </g>
    }
    <circle class="face" r="64"/>
    if hand is some(date) {
      <path class="hand" d="M0-72 6-56H-6Z" style.rotate="{angle_of(@shown, date)}deg"/>
    }
    <text y="-20" class="caption">"Year"</text>
    <text y="7" class="number" class.long={number > 999_999}>{number.with_commas()}</text>
    <text y="28" class="caption size">{words.days(@shown.size())}</text>
  </svg>
}

view RimName(arc: Arc, shown: Year, name: Str) {
  middle = angle(shown, arc.start, length: arc.length)

  // A name needs about a 75th of the rim for each letter, and is turned over on the lower half.
  if arc.length * 75 >= name.size * shown.size() {
    <text
      class="name"
      y="4"
      transform="rotate({middle}) translate(0 {-name_radius}) rotate({if 90.0 < middle < 270.0 { 180 } else { 0 }})"
    >
      {name}
    </text>
  }
}

view Spoke(arc: Arc, shown: Year, name: Str) {
  middle = angle(shown, arc.start, length: arc.length)

  // A name needs about a 45th of the rim, and is turned over on the left half.
  if arc.length * 45 >= shown.size() {
    <text
      class="name"
      y="4"
      transform="rotate({middle - 90.0}) translate(113 0) rotate({if middle > 180.0 { 180 } else { 0 }})"
      textLength={if width_of(name) > spoke_length { spoke_length } else { none }}
      lengthAdjust="spacingAndGlyphs"
    >
      {name}
    </text>
  }
}

// Guesses generously how wide a name is, so that one which wouldn't fit can be squeezed.
fn width_of(name: Str) -> Int {
  var width = 0
  for letter in name.chars {
    width += match letter {
      'M' | 'W' | 'm' | 'w' | '@' | '%' => 12
      'A'..='Z' => 9
      else => 7 * unicode.char_width(letter)
    }
  }

  width
}
