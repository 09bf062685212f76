// The title, the choice of wolf, and the dialogs that open from beside them.
import widgets/dialog
import widgets/tabs
import ../inventing
import ../play
import ../rules/game
import ../rules/puzzle { PuzzleNumber }
import ./verdict { Bells }

pub view Masthead() {
  var is_choosing = false
  var is_helping = false

  // A link may seat the Stranger at any time, and he has no numbered calendars.
  task drop_choice {
    run while play.wolf == :stranger

    @is_choosing = false
  }

  <header>
    <hgroup>
      <h1>"What Day Is It, Wolf"</h1>
      <p>"Learn the wolf's calendar. Save the sheep."</p>
    </hgroup>
    <tabs.Tabs
      id="wolves"
      class="wolves"
      aria-label="Wolves"
      items={play.progress.wolves()}
      selected={play.wolf}
      on.select={play.visit(value)}
    >
      view label(wolf) {
        {wolf.title}
        if wolf != :stranger { <Bells count={play.progress.bells(wolf)}/> }
      }
    </tabs.Tabs>
    <div class="tools">
      if play.wolf != :stranger {
        <button on.click={@is_choosing = true}>"New calendar"</button>
      }
      <button on.click={inventing.open()}>"Be the wolf"</button>
      <button on.click={@is_helping = true}>"How to play"</button>
    </div>
  </header>
  if @is_choosing and play.number is some(current) {
    <NewCalendar current={current} on.close={@is_choosing = false}/>
  }
  if @is_helping { <Help on.close={@is_helping = false}/> }
}

view NewCalendar(current: PuzzleNumber, on.close) {
  var chosen: PuzzleNumber? = play.fresh_number()

  fn start() {
    play.start(@chosen else return)
    on.close()
  }

  <dialog.Dialog aria-label="New calendar" on.close={on.close()}>
    <form on.submit={start()}>
      <h2>"A new calendar for {play.wolf.title}"</h2>
      <label>
        "Calendar number"
        <input inputmode="numeric" required value={edit @chosen}/>
        <small>"A friend who picks the same wolf and number gets the same calendar."</small>
      </label>
      if @chosen is some(number) and play.progress.would_be_practice(number) {
        <p class="danger" role="alert">
          "You've met No. {number} before, so it would be practice, and earn no bells."
        </p>
      }
      if not play.current.is_over() {
        <p>"Your notes on No. {current} will be thrown away."</p>
      }
      <footer>
        <button type="button" on.click={on.close()}>"Cancel"</button>
        <button class="primary">"Start"</button>
      </footer>
    </form>
  </dialog.Dialog>
}

view Help(on.close) {
  <dialog.Dialog aria-label="How to play" on.close={on.close()}>
    <div class="help">
      // A dialog scrolls to what has the focus, which would otherwise be the button at its end.
      <h2 tabindex="-1" autofocus>"How to play"</h2>
      <p>
        "The wolf has invented a calendar, and is planning a great dinner centuries from now. Say exactly how many days remain, and the sheep can arrange to be elsewhere. Today is day 0, and the first day of Year 1."
      </p>
      <p>
        <strong>"Ask near to measure the months. "</strong>
        "If day 40 is the 13th of the second month, then the first has 28 days."
      </p>
      <p>
        <strong>"Ask far to find the leaps. "</strong>
        "Once your months are right, a drift of 1 day in 4 years points to an extra day in years 4, 8, 12 and so on. What's left over after that points to an exception."
      </p>
      <p>
        <strong>"Exceptions work like ours. "</strong>
        "February gains a day every 4 years, except every 100, unless it's every 400. Each number is a multiple of the one before."
      </p>
      <p>
        <strong>"Break the seal when you're sure. "</strong>
        "You learn the dinner's date, the questions end, and you have one answer."
      </p>
      <p>
        "Ask as much as you like. A win within par earns three bells, and within twice the par, two. Showing the wolf your calendar counts as {game.showing_cost} questions, and repeating yourself is free. Only your first try at a calendar earns bells, and any other is practice."
      </p>
      <p>
        <strong>"Be the wolf. "</strong>
        "In the workshop, invent your own months, leaps, feast and par, and make a link for a friend. It seats the Stranger, who may use any leaps or none. He holds one game at a time, and keeps no record of bells. Making a link counts as meeting its calendar. Once you've answered a puzzle, “Copy from the table” fills the workshop with it, to change or to pass on."
      </p>
      <button class="primary" on.click={on.close()}>"Got it"</button>
    </div>
  </dialog.Dialog>
}
