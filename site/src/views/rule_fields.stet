// A leap rule's fields, on the sheet or in the workshop. What the two forms do differently comes
// first, and then the view that they share.
import ../calendar_field { CalendarField }
import ../inventing
import ../play
import ../rules/cycle { Cycle }
import ../rules/sheet { Misfit, RuleKind }
import ../rules/wolf { Depth }
import ../words
import ./inputs { Form, Mistake, MonthSelect, NameField, NumberField, month_is_gone }

// The line below a rule's periods, which says what they mean.
type Reading = in_use(Cycle) | not_in_use | left_out(Misfit)

data ShownRule {
  legend: Text,
  can_name_month: Bool,
  depth: Depth,
  period_placeholder: Text?,
  is_frozen: Bool,
  days: Int?,
  months: List<Text>,
  after: Size?,
  lacks_place: Bool,
  reading: Reading?,
}

// The sheet always has a rule, which is made of its fields' last good values.
fn on_sheet(kind: RuleKind) -> ShownRule {
  rule = play.current.sheet.rule(kind)
  depth = if kind == :extra_days { play.wolf.extra_days } else { play.wolf.extra_month }
  has_bad_period =
    period_fields(kind, depth).any(((field, _)) => Form.sheet.field(field).problem() is not none)
  ShownRule {
    legend: if kind == :extra_days {
      rule_title(kind)
    } else {
      "{rule_title(kind)}: {play.names.extra}"
    },
    can_name_month: false,
    depth,
    period_placeholder: "?",
    is_frozen: play.current.is_over(),
    days: rule.days,
    months: play.names.months,
    after: rule.after,
    lacks_place: false,
    reading: if has_bad_period {
      none
    } else if rule.misfit() is some(misfit) {
      Reading.left_out(misfit)
    } else if rule.leap() is some(leap) {
      Reading.in_use(leap.cycle)
    } else {
      Reading.not_in_use
    },
  }
}

// The workshop has just what's typed, and has no rule to read out while any of that is a mistake.
fn in_workshop(kind: RuleKind) -> ShownRule {
  rule = inventing.draft.rule(kind)
  ShownRule {
    legend: rule_title(kind),
    can_name_month: kind == :extra_month,
    depth: :with_keep,
    period_placeholder: none,
    is_frozen: false,
    days: words.read_days(rule.days),
    months: inventing.called.months,
    after: rule.after,
    lacks_place: rule.lacks_place(),
    reading: match rule.leap() {
      some(some(leap)) => Reading.in_use(leap.cycle)
      some(none) => Reading.not_in_use
      none => none
    },
  }
}

fn place_rule(form: Form, kind: RuleKind, after: Size) {
  if form == :sheet { play.place_rule(kind, after) } else { inventing.place_rule(kind, after) }
}

pub view RuleFields(form: Form, kind: RuleKind) {
  live rule = if form == :sheet { on_sheet(kind) } else { in_workshop(kind) }
  live title = rule_title(kind)
  live periods = period_fields(kind, @rule.depth)
  live place_mistake: HtmlName? = if @rule.lacks_place { "mistake-{kind.name}-place" } else { none }

  <fieldset class="rule {kind.name}" disabled={@rule.is_frozen}>
    <legend>{@rule.legend}</legend>
    if @rule.can_name_month {
      <p class="clause naming">
        <span>"Called"</span><NameField month={:extra} label="{@title}: name"/>
      </p>
      <Mistake field={:in_draft(:name(:extra))} subject="The name"/>
    }
    <p class="clause">
      <NumberField field={form.field(:length(kind))} label="{@title}: how many days"/>
      <span>
        if @rule.days == 1 { "day " } else { "days " }
        if kind == :extra_days { "at the end of" } else { "long, after" }
      </span>
      <MonthSelect
        label="{@title}: which month"
        names={@rule.months}
        chosen={@rule.after}
        mistake={@place_mistake}
        on.choose={place_rule(form, kind, value)}
      />
    </p>
    <Mistake field={form.field(:length(kind))} subject="The length"/>
    if @rule.lacks_place {
      <p class="reading danger" id={@place_mistake}>{month_is_gone}</p>
    }
    <div class="periods">
      for (field, lead) in @periods key field {
        <label>
          <span>{lead}</span>
          <span class="clause">
            <NumberField
              field={form.field(field)}
              label="{@title}: {lead}"
              placeholder={@rule.period_placeholder}
            />
            "years"
          </span>
        </label>
      }
    </div>
    for (field, lead) in @periods key field {
      <Mistake field={form.field(field)} subject="“{lead}”"/>
    }
    match @rule.reading {
      some(:in_use(cycle)) => <p class="reading">{words.leap_years(cycle)}</p>
      some(:not_in_use) => <p class="reading">"Not in use until you say how often."</p>
      some(:left_out(misfit)) => <p class="reading danger">{words.misfit_on_sheet(misfit)}</p>
      none => {}
    }
  </fieldset>
}

table rule_title(kind: RuleKind) -> Str {
  :extra_days  => "Extra days"
  :extra_month => "Extra month"
}

fn period_fields(kind: RuleKind, depth: Depth) -> List<(CalendarField, Text)> {
  var fields: List<(CalendarField, Text)> = [(:period(kind), "every")]
  if depth is :with_skip | :with_keep { fields.push((:skip(kind), "except every")) }
  if depth == :with_keep { fields.push((:keep(kind), "unless every")) }
  fields
}
