// The sheet on which the player builds a calendar.
import ../play
import ../rules/cycle { Period }
import ../rules/sheet { Rule, RuleKind }
import ../rules/wolf { Depth }
import ../words
import ./showing { ShowButton }
import ./wheel { Wheel }

pub view Editor() {
  <section class="parchment" aria-labelledby="calendar-title">
    <h2 id="calendar-title">"Your calendar"</h2>
    <Wheel/>
    <div class="fields">
      <Months/>
      if play.wolf.extra_days != :absent {
        <RuleFields kind={:extra_days} depth={play.wolf.extra_days}/>
      }
      if play.wolf.extra_month != :absent {
        <RuleFields kind={:extra_month} depth={play.wolf.extra_month}/>
      }
    </div>
    if play.current.stage == :asking { <ShowButton/> }
  </section>
}

view Months() {
  <fieldset class="months" disabled={play.current.is_over()}>
    <legend>"Days in each month"</legend>
    for index, days in play.current.sheet.months key index {
      <label>
        <span class="month-{index}">{play.wolf.name_of(:ordinary(index))}</span>
        // allow(form-timing): a whole number that's half typed is still a whole number.
        <input
          type="number"
          min="1"
          max="99"
          aria-label="Days in {play.wolf.name_of(:ordinary(index))}"
          value={days}
          on.input={play.change_sheet(:month(index, value))}
        />
      </label>
    }
  </fieldset>
}

view RuleFields(kind: RuleKind, depth: Depth) {
  live rule = play.current.sheet.rule(kind)
  live title = if kind == :extra_days { "Extra days" } else { "Extra month" }

  fn save(changed: Rule) { play.change_sheet(:rule(kind, changed)) }

  <fieldset class="rule {kind.name}" disabled={play.current.is_over()}>
    <legend>
      if kind == :extra_days { {@title} } else { "{@title}: {play.wolf.name_of(:extra)}" }
    </legend>
    <p class="clause">
      // allow(form-timing): a whole number that's half typed is still a whole number.
      <input
        type="number"
        min="1"
        max="99"
        aria-label="{@title}: how many days"
        value={@rule.days}
        on.input={save(Rule { ..@rule, days: value })}
      />
      <span>
        if @rule.days == 1 { "day " } else { "days " }
        if kind == :extra_days { "at the end of" } else { "long, after" }
      </span>
      <select
        aria-label="{@title}: which month"
        value={@rule.after}
        on.change={save(Rule { ..@rule, after: value })}
      >
        for index, name in play.wolf.month_names() key index {
          <option value={index}>{name}</option>
        }
      </select>
    </p>
    <div class="periods">
      <PeriodField
        rule={@title}
        lead="every"
        years={@rule.period}
        on.fill={save(Rule { ..@rule, period: value })}
      />
      if depth is :with_skip | :with_keep {
        <PeriodField
          rule={@title}
          lead="except every"
          years={@rule.skip}
          on.fill={save(Rule { ..@rule, skip: value })}
        />
      }
      if depth == :with_keep {
        <PeriodField
          rule={@title}
          lead="unless every"
          years={@rule.keep}
          on.fill={save(Rule { ..@rule, keep: value })}
        />
      }
    </div>
    if @rule.misfit() is some(misfit) {
      <p class="reading danger">{words.misfit(misfit)}</p>
    } else if @rule.leap() is some(leap) {
      <p class="reading">{words.leap_years(leap.cycle)}</p>
    } else {
      <p class="reading">"Not in use until you say how often."</p>
    }
  </fieldset>
}

view PeriodField(rule: Str, lead: Str, years: Period?, on.fill: Period?) {
  <label>
    <span>{lead}</span>
    <span class="clause">
      // allow(form-timing): a whole number that's half typed is still a whole number.
      <input
        type="number"
        min="2"
        max="9999"
        placeholder="?"
        aria-label="{rule}: {lead}"
        value={years}
        on.input={on.fill(value)}
      />
      "years"
    </span>
  </label>
}
