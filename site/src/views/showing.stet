// Showing the wolf a calendar, and the day on which it parts from the wolf's own.
import ../play
import ../rules/calendar { Calendar }
import ../rules/game
import ../rules/notebook { Heard }
import ../words

fn show() {
  play.show_calendar()

  // On a narrow page, the wolf is a long way above the button.
  Window.scroll_into_view("speech")
}

pub view ShowButton() {
  <div class="offer">
    <button disabled={play.flaw is not none} on.click={show()}>"Show it to the wolf"</button>
    <small>
      match play.flaw {
        some(:typo) => "Mend what's marked in red first."
        some(:misfit) => "Mend the exception that's left out first."
        none => "Counts as {game.showing_cost} questions. You'll hear the first day that's wrong."
      }
    </small>
  </div>
}

// Draws the two calendars as tracks, which run together up to the day before and then fork.
pub view Parting(shown: Calendar, heard: Heard) {
  day = heard.day
  theirs = words.date(play.names, heard.date)
  ours = words.date(play.names, shown.date_of(day))

  // Every calendar starts on the same date, so there's always a day before.
  before = words.date(play.names, shown.date_of(day - 1))

  <figure class="parting">
    <figcaption>"The calendars part in " <strong>{words.days(day)}</strong></figcaption>
    <p class="both"><small>"The day before, in both"</small> <span>{before}</span></p>
    <svg viewBox="0 0 40 80" aria-hidden="true">
      <path d="M0 40H8C24 40 18 19 34 19" stroke="#2f7d4f"/>
      <path d="M0 40H8C24 40 18 61 34 61" stroke="#b23a2e"/>
      <circle cx="6" cy="40" r="5" fill="#2c2418"/>
      <circle cx="34" cy="19" r="5" fill="#2f7d4f"/>
      <circle cx="34" cy="61" r="5" fill="#b23a2e"/>
    </svg>
    <p class="theirs"><small>"The wolf's"</small> <span>{theirs}</span></p>
    <p class="ours"><small>"Yours"</small> <span>{ours}</span></p>
  </figure>
}
