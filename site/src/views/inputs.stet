// What the sheet and the workshop have in common. Their shared styles are under `.fields` in
// style.css.
import ../calendar_field { CalendarField }
import ../rules/sheet { RuleKind }
import ../rules/wolf { Depth }
import ../words

pub table rule_title(kind: RuleKind) -> Str {
  :extra_days  => "Extra days"
  :extra_month => "Extra month"
}

pub fn period_fields(kind: RuleKind, depth: Depth) -> List<(CalendarField, Text)> {
  var fields: List<(CalendarField, Text)> = [(:period(kind), "every")]
  if depth is :with_skip | :with_keep { fields.push((:skip(kind), "except every")) }
  if depth == :with_keep { fields.push((:keep(kind), "unless every")) }
  fields
}

// This holds text, since a browser's number field drops some keys, and calls "4-" a blank. It's
// marked if it's given the id of a mistake's explanation.
pub view NumberInput(
  text: Str,
  label: Str,
  limits: (Int, Int),
  mistake: HtmlName?,
  placeholder: Str?,
  on.type: Text,
) {
  fn step(by: Int) {
    (least, most) = limits
    number = if words.read_days(text) is some(typed) { typed + by } else { least }
    on.type("{number.clamp(least, most)}")
  }

  <input
    inputmode="numeric"
    autocomplete="off"
    placeholder={placeholder}
    aria-label={label}
    aria-invalid={mistake is not none}
    aria-describedby={mistake}
    value={text}
    on.input={on.type(value)}
    on.keydown.up.prevent={step(1)}
    on.keydown.down.prevent={step(-1)}
  />
}
