// The sealed invitation to the great dinner, and the one answer that the player gives to it.
import widgets/dialog
import ../play
import ../words

action open_invitation() {
  skip if running

  shown = play.progress.on_table()
  is_sure = await dialog.confirm(
    "Break the seal?",
    detail: "You'll learn the date of the dinner, but the wolf will take no more questions.",
    accept: "Break it",
    decline: "Not yet",
  )

  // Another tab may have changed the game meanwhile, or put a different one on the table.
  if is_sure and play.progress.on_table() == shown {
    play.break_seal()
    Window.focus("answer")
  }
}

pub view Envelope() {
  <div class="envelope">
    <svg viewBox="0 0 64 46" aria-hidden="true">
      <rect x="1" y="1" width="62" height="44" rx="4" fill="#fffcf4" stroke="#b9a67c"/>
      <path d="M2 3L32 27 62 3M2 43L24 21M62 43L40 21" fill="none" stroke="#b9a67c"/>
      <circle cx="32" cy="26" r="11" fill="#b23a2e"/>
      <g fill="#f3c9b8">
        <ellipse cx="32" cy="29" rx="4" ry="3.2"/>
        <circle cx="26.5" cy="25" r="1.7"/>
        <circle cx="30" cy="21.8" r="1.7"/>
        <circle cx="34" cy="21.8" r="1.7"/>
        <circle cx="37.5" cy="25" r="1.7"/>
      </g>
    </svg>
    <p>"Sure of your calendar? The date of the dinner is inside."</p>
    <button on.click={open_invitation()}>"Break the seal"</button>
  </div>
}

pub view AnswerForm() {
  var typed = ""
  var is_from_count = false
  var problem: Text? = none

  fn retype(text: Str) {
    @typed = text
    @is_from_count = false
    @problem = none
  }

  fn use_count(days: Int) {
    retype(days.with_commas())
    @is_from_count = true
  }

  // An old count would pass for the new calendar's. A number of the player's own is left alone.
  task drop_old_count {
    restart on play.count

    if @is_from_count { retype("") }
  }

  fn submit() {
    if words.read_days(@typed) is some(days) {
      play.answer(days)
      Window.focus("verdict")
    } else {
      @problem = words.days_problem(@typed)
    }
  }

  <form on.submit={submit()}>
    <label for="answer">"How many days until the dinner?"</label>
    match play.count {
      some(:days(days)) => <p class="count">
        <span>"By your calendar, it's {words.days(days)}."</span>
        <button type="button" class="small" on.click={use_count(days)}>"Use that"</button>
      </p>
      some(:flawed(:typo)) => <p class="count danger">
        "Your calendar can't count the days until you mend what's marked in red."
      </p>
      some(:flawed(:misfit)) => <p class="count danger">
        "Your calendar can't count the days until you mend the exception that's left out."
      </p>
      some(:no_such_date) => <p class="count danger">
        "Your calendar has no such date, and the wolf's does."
      </p>
      none => {}
    }
    <div class="entry">
      <input
        id="answer"
        inputmode="numeric"
        autocomplete="off"
        value={@typed}
        on.input={retype(value)}
      />
      <button class="primary">"Tell the sheep"</button>
    </div>
    if @problem is some(message) { <p class="danger" role="alert">{message}</p> }
    <small>"You have one answer. You can still change your calendar first."</small>
  </form>
}
