// The old ewe, who offers a next step to anyone who wants one.
import ../play
import ../rules/advice { Advice }
import ../rules/calendar { Date }
import ../rules/wolf { Wolf }
import ../words
import ./scene { Sheep }

table warning(wolf: Wolf) -> Str {
  :cub         => "The Cub adds a single day every few years."
  :grizzle     => "Old Grizzle adds up to three days every few years, but sometimes forgets."
  :countess    => "The Countess adds a whole month every few years, but sometimes forgets."
  :grandmother => "Grandmother adds both days and a month, and has exceptions to her exceptions."
  :stranger    => "The Stranger may add days, a month, both or neither, and he isn't telling."
}

pub view Ewe() {
  // A newcomer gets her help unasked, and after that it's a spoiler.
  var is_listening = play.wolf == :cub

  <aside class="parchment" aria-label="The old ewe" tabindex="-1">
    <svg viewBox="-20 -32 52 36" aria-hidden="true"><g transform="scale(-1 1)"><Sheep/></g></svg>
    if @is_listening {
      <Hint on.close={@is_listening = false}/>
    } else {
      <p>{warning(play.wolf)}</p>
      <div><button class="small" on.click={@is_listening = true}>"Ask the old ewe"</button></div>
    }
  </aside>
}

view Hint(on.close) {
  live next = advice.advise(play.wolf, play.heard, play.guess)

  <p class="hint" aria-live="polite">{say(@next)}</p>
  <div>
    if @next.question() is some(day) {
      <button class="small" on.click={play.ask(day)}>"Ask about day {day.with_commas()}"</button>
    }
    <button class="small ghost" on.click={on.close()}>"Hush, ewe"</button>
  </div>
}

fn say(next: Advice) -> Text {
  names = play.names
  match next {
    :measure(index, _) =>
      "Any date in {name(index)} of Year 1 will tell you how long {name(index - 1)} is, dear."
    :measure_regulars_year(_) => "Now a date in Year 2, to measure the last month."
    :measure_strangers_year(_) => "Now a date in {name(0)} of Year 2, to measure the last month."
    :lengthen(date) =>
      "Your {names.name_of(date.month)} is too short. The wolf's has at least {date.day} days."
    :resize(first, last, drift) if first == last => "Your {name(first)} needs {amount(drift)}."
    :resize(first, last, drift) =>
      "Between them, your months from {name(first)} to {name(last)} need {amount(drift)}."
    :look_far(_) =>
      "It all fits so far, but small errors take centuries to show. Ask about a distant day."
    :look_nearer(_) => "Too many months have gone by to say which is wrong. Ask about a nearer day."
    :narrow(right, wrong, _) => "You're right in {month_and_year(right)}, and wrong by {month_and_year(wrong)}. The drift's pace hints at how often leaps come, or you can ask in between."
    :slipped(after, drift) => "At the end of {month_and_year(after)}, the wolf has {amount(drift)} than you. Are your leaps in the right years, and the right month?"
    :gap(right, wrong, drift) => "Between {month_and_year(right)} and {names.name_of(wrong.month)}, the wolf has {amount(drift)} than you. Are your leaps in the right place, and of the right length?"
    :missing(date) =>
      "The wolf has a {words.date(names, date)}, and you don't. What's special about that year?"
    :misplaced(date) => "The wolf has moved on by your {words.date(names, date)}. Is that leap in the right month, and the right year?"
    :try_leap(date, _) => "The years add up, but is the leap in the right month? See if there's really a {words.date(names, date)}."
    :all_fit => "I can't find a hole in it, though only the wolf can say for sure."
  }
}

fn name(index: Size) -> Text { play.names.name_of(:ordinary(index)) }

fn month_and_year(date: Date) -> Text {
  "{play.names.name_of(date.month)} of Year {date.year.with_commas()}"
}

fn amount(drift: Int) -> Text {
  words.counted(drift.abs(), if drift > 0 { "more day" } else { "fewer day" })
}
