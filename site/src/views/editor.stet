// The sheet on which the player builds a calendar.
import ../play
import ./inputs { Mistake, NumberField }
import ./rule_fields { RuleFields }
import ./showing { ShowButton }
import ./wheel { SheetWheel }

pub view Editor() {
  <section class="parchment" id="sheet" aria-labelledby="calendar-title">
    <h2 id="calendar-title">"Your calendar"</h2>
    <SheetWheel/>
    <div class="fields" class.roomy={play.wolf == :stranger}>
      <Months/>
      if play.wolf.extra_days != :absent { <RuleFields form={:sheet} kind={:extra_days}/> }
      if play.wolf.extra_month != :absent { <RuleFields form={:sheet} kind={:extra_month}/> }
    </div>
    if play.current.stage == :asking { <ShowButton/> }
  </section>
}

view Months() {
  <fieldset class="months" id="months" disabled={play.current.is_over()}>
    <legend>"Days in each month"</legend>
    for index, name in play.names.months key index {
      <label>
        <span class="month-{index}">{name}</span>
        <NumberField field={:on_sheet(:month(index))} label="Days in {name}"/>
      </label>
    }
    for index, name in play.names.months key index {
      <Mistake field={:on_sheet(:month(index))} subject={name}/>
    }
  </fieldset>
}
