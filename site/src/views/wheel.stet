// One year of the player's calendar as a wheel, with a hand that points to the day in question.
import ../play
import ../question
import ../rules/calendar { Calendar, Date }
import ../rules/year { Month, Year }
import ../words

const inner_radius = 67.0
const outer_radius = 103.0
const name_radius = 85

// A stretch of the rim, measured in days.
data Arc { month: Month, start: Int, length: Int, is_leap: Bool = false }

fn Arc.color(self) -> HtmlName {
  match @month {
    _ if @is_leap => "extra_days"
    :ordinary(index) => "month-{index}"
    :extra => "extra_month"
  }
}

fn arcs(guess: Calendar, shown: Year) -> List<Arc> {
  var found = List<Arc>(), start = 0
  for month in shown.months() {
    length = shown.length_of(month)
    usual = if month is :ordinary(index) { guess.months[index] } else { length }
    found.push(Arc { month, start, length: usual })
    if length > usual {
      found.push(Arc { month, start: start + usual, length: length - usual, is_leap: true })
    }

    start += length
  }

  found
}

// Gives the angle from the top to the middle of some days, in degrees.
fn angle(shown: Year, start: Int, length: Int = 1) -> F64 {
  F64(2 * start + length) * 180.0 / F64(shown.size())
}

fn angle_of(shown: Year, date: Date) -> F64 {
  angle(shown, shown.offset_of(date.month, date.day) else panic("the date is from this year"))
}

fn point(radius: F64, degrees: F64) -> Text {
  radians = degrees.to_radians()
  "{(radius * radians.sin()).to_fixed(1)} {(-radius * radians.cos()).to_fixed(1)}"
}

fn outline(shown: Year, arc: Arc) -> Text {
  from = angle(shown, arc.start, length: 0)
  to = angle(shown, arc.start + arc.length, length: 0)
  is_large = if to - from > 180.0 { 1 } else { 0 }
  outer = "A{outer_radius} {outer_radius} 0 {is_large} 1 {point(outer_radius, to)}"
  inner = "A{inner_radius} {inner_radius} 0 {is_large} 0 {point(inner_radius, from)}"
  "M{point(outer_radius, from)}{outer}L{point(inner_radius, to)}{inner}Z"
}

pub view Wheel() {
  live date = question.aim
  live shown = play.guess.year(@date.year)

  <svg viewBox="-112 -112 224 224" role="img" aria-label="Year {@date.year} of your calendar">
    for arc in arcs(play.guess, @shown) key (arc.month, arc.is_leap) {
      <Rim arc={arc} shown={@shown}/>
    }
    <circle class="face" r="64"/>
    <path class="hand" d="M0-72 6-56H-6Z" style.rotate="{angle_of(@shown, @date)}deg"/>
    <text y="-20" class="caption">"Year"</text>
    <text y="7" class="number" class.long={@date.year > 999_999}>{@date.year.with_commas()}</text>
    <text y="28" class="caption size">{words.days(@shown.size())}</text>
  </svg>
}

view Rim(arc: Arc, shown: Year) {
  middle = angle(shown, arc.start, length: arc.length)
  name = play.names.name_of(arc.month)

  // A click is a shortcut for the select under the question, which the keyboard can reach.
  <g role="presentation" on.click={question.aim_at_month(arc.month)}>
    <path class="rim {arc.color()}" d={outline(shown, arc)}/>
    // A name needs about a 75th of the rim for each letter, and is turned over on the lower half.
    if not arc.is_leap and arc.length * 75 >= name.size * shown.size() {
      <text
        class="name"
        y="4"
        transform="rotate({middle}) translate(0 {-name_radius}) rotate({if 90.0 < middle < 270.0 { 180 } else { 0 }})"
      >
        {name}
      </text>
    }
  </g>
}
