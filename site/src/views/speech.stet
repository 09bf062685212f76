// What the wolf is saying.
import ../play
import ../words

pub view Speech() {
  live said = remark()

  <div class="speech" id="speech" role="status">
    <p>{@said.0}</p>
    <p class="headline">{@said.1}</p>
  </div>
}

// Gives the words that lead up to a headline, and the headline.
fn remark() -> (Text, Text) {
  date = play.feast else return last_reply()
  feast = words.date(play.names, date)
  if play.current.is_won() {
    ("It's the {feast}, and…", "Where is everybody?")
  } else if play.current.is_over() {
    ("It's the {feast}, and that means…", "Dinner time!")
  } else {
    ("No more questions, I've a sauce to make. Do bring the sheep on the", feast)
  }
}

fn last_reply() -> (Text, Text) {
  heard = play.latest_reply else {
    if play.is_sheet_judged {
      return ("Grr. I can't find a day wrong with that.", "It's my calendar exactly!")
    }

    if play.latest_move is not none {
      return ("The one you showed me was just like mine, but…", "You've changed it since!")
    }

    // Every calendar starts on the same date.
    today = words.date(play.names, play.guess.date_of(0))
    return ("I made up a calendar this morning! Ask me about any day to come. Today is the", today)
  }

  lead = match play.latest_move {
    _ if play.is_sheet_judged => "Ha! That first goes wrong in {words.days(heard.day)}, on the"
    some(:showed(_)) => "The one you showed me went wrong in {words.days(heard.day)}, on the"
    _ if heard.day == 0 => "Today? Why, it's the"
    else => "In {words.days(heard.day)}? That will be the"
  }

  (lead, words.date(play.names, heard.date))
}
