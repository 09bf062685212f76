// The fields of the sheet and the workshop, and how their mistakes are explained. Their styles are
// under `.fields` in style.css.
import ../calendar_field { CalendarField }
import ../draft { DraftField, Problem }
import ../inventing
import ../play
import ../rules/names { longest_name }
import ../rules/year { Month }
import ../words

pub type Form = sheet | workshop
pub type FormField = on_sheet(CalendarField) | in_draft(DraftField)

pub fn Form.field(self, field: CalendarField) -> FormField {
  if self == :sheet { :on_sheet(field) } else { :in_draft(:calendar(field)) }
}

fn FormField.text(self) -> Text {
  match self {
    :on_sheet(field) => play.typing.text(play.current.sheet, field)
    :in_draft(field) => inventing.draft.text(field)
  }
}

fn FormField.type_in(self, text: Str) {
  match self {
    :on_sheet(field) => play.type_in(field, text)
    :in_draft(field) => inventing.type_in(field, text)
  }
}

fn FormField.limits(self) -> (Int, Int) {
  match self {
    :on_sheet(field) => field.limits()
    :in_draft(field) => field.limits()
  }
}

// The sheet only marks a typo. The workshop also marks an exception that doesn't fit.
pub fn FormField.problem(self) -> Problem? {
  match self {
    :on_sheet(field) if play.typing.is_marked(play.current.sheet, field) => :out_of_limits
    :on_sheet(_) => none
    :in_draft(field) => inventing.draft.problem(field)
  }
}

// A feast that doesn't exist has one explanation, for all three of its fields.
pub const feast_mistake: HtmlName = "mistake-feast"

// Gives the id of what explains a field's mistake, just if the field is marked.
fn FormField.explained_by(self) -> HtmlName? {
  if self is :in_draft(:feast_day | :feast_year) and inventing.draft.missing_feast() is not none {
    return feast_mistake
  }

  if @problem() is none { return none }
  match self {
    :on_sheet(field) => "limits-{field.id()}"
    :in_draft(:name(:ordinary(index))) => "mistake-name-{index}"
    :in_draft(:name(:extra)) => "mistake-name"
    :in_draft(:calendar(field)) => "mistake-{field.id()}"
    :in_draft(:feast_day) => "mistake-day"
    :in_draft(:feast_year) => "mistake-year"
    :in_draft(:par) => "mistake-par"
  }
}

pub view Mistake(field: FormField, subject: Str) {
  problem = field.problem() else return

  <p class="reading danger" id={field.explained_by()}>
    match problem {
      :name(:repeated) => {
        "Another month has that name. Capitals make no difference. "
        "Nor do extra spaces or invisible characters."
      }
      :name(_) => "{subject} needs 1 to {longest_name} characters."
      :out_of_limits => "{words.needs(subject, field.limits())}"
      :misfit(misfit) => "{words.misfit_in_draft(misfit)}"
    }
  </p>
}

// This holds text, since a browser's number field drops some keys, and calls "4-" a blank.
pub view NumberField(field: FormField, label: Str, placeholder: Str? = none) {
  live mistake = field.explained_by()

  fn step(by: Int) {
    (least, most) = field.limits()
    number = if words.read_days(field.text()) is some(typed) { typed + by } else { least }
    field.type_in("{number.clamp(least, most)}")
  }

  <input
    inputmode="numeric"
    autocomplete="off"
    placeholder={placeholder}
    aria-label={label}
    aria-invalid={@mistake is not none}
    aria-describedby={@mistake}
    value={field.text()}
    on.input={field.type_in(value)}
    on.keydown.up.prevent={step(1)}
    on.keydown.down.prevent={step(-1)}
  />
}

pub view NameField(month: Month, label: Str) {
  live field = FormField.in_draft(:name(month))
  live mistake = @field.explained_by()

  <input
    autocomplete="off"
    aria-label={label}
    aria-invalid={@mistake is not none}
    aria-describedby={@mistake}
    value={@field.text()}
    on.input={@field.type_in(value)}
  />
}

pub view MonthSelect(
  label: Str,
  names: [Text],
  chosen: Size?,
  mistake: HtmlName?,
  on.choose: Size,
) {
  <select
    aria-label={label}
    aria-invalid={mistake is not none}
    aria-describedby={mistake}
    value={chosen}
    on.change={if value is some(index) { on.choose(index) }}
  >
    if chosen is none { <option value="">"a month…"</option> }
    for index, name in names key index { <option value={index}>{name}</option> }
  </select>
}

pub const month_is_gone = "Its month has been removed. Choose another."
