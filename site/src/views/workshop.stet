// The workshop, where a player invents a puzzle for a friend.
import icons { Icon }
import widgets/dialog
import ../inventing
import ../play
import ../rules/calendar { Date }
import ../rules/invention { fewest_months }
import ../rules/year { max_months }
import ../words
import ./inputs { Mistake, MonthSelect, NameField, NumberField, feast_mistake, month_is_gone }
import ./rule_fields { RuleFields }
import ./wheel { Wheel }

pub view Workshop() {
  <dialog.Dialog class="workshop" aria-labelledby="workshop-title" on.close={inventing.close()}>
    <div class="parchment">
      <header>
        <h2 id="workshop-title">"Be the wolf"</h2>
        <button on.click={inventing.close()}>"Close"</button>
      </header>
      <p>"Invent a calendar and a feast, and send them to a friend. Your games will wait."</p>
      <CopyButton/>
      if inventing.is_draft_lost {
        <p class="danger">"Your last draft couldn't be read, so this is a fresh one."</p>
      }
      <div class="bench">
        <div class="fields"><Months/></div>
        <div class="fields roomy">
          <RuleFields form={:workshop} kind={:extra_days}/>
          <RuleFields form={:workshop} kind={:extra_month}/>
          <Feast/>
          <Par/>
        </div>
        <Outcome/>
      </div>
    </div>
  </dialog.Dialog>
}

view CopyButton() {
  <p class="copying">
    <button
      disabled={not play.current.is_over()}
      aria-describedby="copy-hint"
      on.click={inventing.copy_table()}
    >
      "Copy from the table"
    </button>
    <span class="reading" id="copy-hint">
      if play.current.is_over() {
        "Start from the puzzle that you've answered."
      } else {
        "Give your answer at the table first, since a copy would give the puzzle away."
      }
    </span>
  </p>
}

view Months() {
  live count = inventing.draft.months.size

  <fieldset class="months">
    <legend>"Months, and their days"</legend>
    for index in 0..@count {
      <div class="month">
        <span class="month-{index}">"{index + 1}"</span>
        <NameField month={:ordinary(index)} label="Name of month {index + 1}"/>
        <NumberField field={:in_draft(:calendar(:month(index)))} label="Days in month {index + 1}"/>
        <button
          class="icon ghost"
          aria-label="Remove month {index + 1}"
          disabled={@count == fewest_months}
          on.click={inventing.remove_month(index)}
        >
          <Icon name={icons.x}/>
        </button>
      </div>
      <Mistake field={:in_draft(:name(:ordinary(index)))} subject="The name"/>
      <Mistake field={:in_draft(:calendar(:month(index)))} subject="The length"/>
    }
    <p class="clause">
      <button class="small" disabled={@count == max_months} on.click={inventing.add_month()}>
        "Add a month"
      </button>
      <span class="reading">"From {fewest_months} to {max_months} in all"</span>
    </p>
  </fieldset>
}

view Feast() {
  live count = inventing.draft.months.size
  live month = inventing.draft.feast_month
  live is_astray = @month is none or inventing.draft.missing_feast() is not none

  // The extra month comes last in the list.
  <fieldset class="feast">
    <legend>"The feast"</legend>
    <p class="clause">
      <span>"Day"</span>
      <NumberField field={:in_draft(:feast_day)} label="Feast: day"/>
      <span>"of"</span>
      <MonthSelect
        label="Feast: month"
        names={inventing.called.all()}
        chosen={@month.map(it => if it is :ordinary(index) { index } else { @count })}
        mistake={if @is_astray { feast_mistake } else { none }}
        on.choose={inventing.place_feast(if value < @count { :ordinary(value) } else { :extra })}
      />
    </p>
    <p class="clause">
      <span>"in Year"</span><NumberField field={:in_draft(:feast_year)} label="Feast: year"/>
    </p>
    <Mistake field={:in_draft(:feast_day)} subject="The day"/>
    <Mistake field={:in_draft(:feast_year)} subject="The year"/>
    if @is_astray {
      <p class="reading danger" id={feast_mistake}>
        if inventing.draft.missing_feast() is some(date) {
          {why_missing(date)}
        } else {
          {month_is_gone}
        }
      </p>
    }
  </fieldset>
}

fn why_missing(date: Date) -> Text {
  invented = inventing.draft.calendar() else panic("a feast is only missing from a sound calendar")
  (name, length) =
    (inventing.called.name_of(date.month), invented.year(date.year).length_of(date.month))
  reason = if length == 0 { "There's no {name}" } else { "{name} has {words.days(length)}" }
  "The {words.date(inventing.called, date)} doesn't exist. {reason} that year."
}

view Par() {
  <fieldset>
    <legend>"Par"</legend>
    <p class="clause">
      <NumberField field={:in_draft(:par)} label="Par"/><span>"questions, for three bells"</span>
    </p>
    <Mistake field={:in_draft(:par)} subject="Par"/>
  </fieldset>
}

fn make_link() {
  inventing.make_link()

  // On a narrow page, the button is the last thing in sight.
  Window.scroll_into_view("link")
}

view Outcome() {
  <div class="outcome">
    if inventing.draft.calendar() is some(invented) and inventing.draft.year() is some(number) {
      <Wheel
        calendar={invented}
        names={inventing.called}
        number={number}
        hand={if inventing.draft.missing_feast() is none { inventing.draft.feast() } else { none }}
        has_spokes={true}
      />
    } else {
      <p class="no-wheel">"The feast's year will be drawn here."</p>
    }
    <p class="total" class.danger={inventing.days_left is none} role="status">
      if inventing.days_left is some(days) {
        "The feast is in {words.days(days)}."
      } else {
        "There's no count and no link until you mend what's marked in red."
      }
    </p>
    <button class="primary" disabled={inventing.invention is none} on.click={make_link()}>
      "Make the link"
    </button>
    if inventing.link is some(link) {
      <div class="made" id="link">
        <textarea aria-label="The link" readonly value={link.address}></textarea>
        <p role="status">
          match link.is_copied {
            some(true) => "Copied. Send it to a friend."
            some(false) => "This browser wouldn't copy it, so copy it from here."
            none => "Copying…"
          }
        </p>
      </div>
    }
    <small>"Once you've made a link, playing that calendar yourself is only practice."</small>
  </div>
}
