// The sheet on which the player builds a calendar.
import ../play
import ../rules/sheet { RuleKind }
import ../rules/wolf { Depth }
import ../words
import ./inputs { FormField, Mistake, NumberField, period_fields, rule_title }
import ./showing { ShowButton }
import ./wheel { SheetWheel }

pub view Editor() {
  <section class="parchment" id="sheet" aria-labelledby="calendar-title">
    <h2 id="calendar-title">"Your calendar"</h2>
    <SheetWheel/>
    <div class="fields" class.roomy={play.wolf == :stranger}>
      <Months/>
      if play.wolf.extra_days != :absent {
        <RuleFields kind={:extra_days} depth={play.wolf.extra_days}/>
      }
      if play.wolf.extra_month != :absent {
        <RuleFields kind={:extra_month} depth={play.wolf.extra_month}/>
      }
    </div>
    if play.current.stage == :asking { <ShowButton/> }
  </section>
}

view Months() {
  <fieldset class="months" id="months" disabled={play.current.is_over()}>
    <legend>"Days in each month"</legend>
    for index, name in play.names.months key index {
      <label>
        <span class="month-{index}">{name}</span>
        <NumberField field={:on_sheet(:month(index))} label="Days in {name}"/>
      </label>
    }
    for index, name in play.names.months key index {
      <Mistake field={:on_sheet(:month(index))} subject={name}/>
    }
  </fieldset>
}

view RuleFields(kind: RuleKind, depth: Depth) {
  live rule = play.current.sheet.rule(kind)
  live title = rule_title(kind)
  live periods = period_fields(kind, depth)

  <fieldset class="rule {kind.name}" disabled={play.current.is_over()}>
    <legend>
      if kind == :extra_days { {@title} } else { "{@title}: {play.names.name_of(:extra)}" }
    </legend>
    <p class="clause">
      <NumberField field={:on_sheet(:length(kind))} label="{@title}: how many days"/>
      <span>
        if @rule.days == 1 { "day " } else { "days " }
        if kind == :extra_days { "at the end of" } else { "long, after" }
      </span>
      <select
        aria-label="{@title}: which month"
        value={@rule.after}
        on.change={play.place_rule(kind, value)}
      >
        for index, name in play.names.months key index {
          <option value={index}>{name}</option>
        }
      </select>
    </p>
    <Mistake field={:on_sheet(:length(kind))} subject="The length"/>
    <div class="periods">
      for (field, lead) in @periods key field {
        <label>
          <span>{lead}</span>
          <span class="clause">
            <NumberField field={:on_sheet(field)} label="{@title}: {lead}" placeholder="?"/>
            "years"
          </span>
        </label>
      }
    </div>
    if @periods.any(((field, _)) => FormField.on_sheet(field).problem() is not none) {
      for (field, lead) in @periods key field {
        <Mistake field={:on_sheet(field)} subject="“{lead}”"/>
      }
    } else if @rule.misfit() is some(misfit) {
      <p class="reading danger">{words.misfit_on_sheet(misfit)}</p>
    } else if @rule.leap() is some(leap) {
      <p class="reading">{words.leap_years(leap.cycle)}</p>
    } else {
      <p class="reading">"Not in use until you say how often."</p>
    }
  </fieldset>
}
