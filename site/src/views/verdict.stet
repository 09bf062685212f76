// How the game ended, with the wolf's calendar laid open.
import icons { Icon }
import ../inventing
import ../play
import ../rules/calendar { Calendar, Day, Leap }
import ../rules/game
import ../rules/notebook
import ../words
import ./showing { Parting }

pub view Verdict(answer: Day) {
  truth = play.solution?.days_left else return

  <div class="verdict" id="verdict" tabindex="-1">
    if play.current.is_won() {
      <h2>"The sheep are elsewhere!"</h2>
      <p>"The dinner is in {words.days(truth)}, just as you said."</p>
      <p class="score">
        if not play.is_practice {
          <Bells count={game.bells(play.par, play.current.questions())}/>
        }
        "{words.counted(play.current.questions(), "question")}, against a par of {play.par}"
      </p>
      if play.is_practice {
        <p>
          "This was practice, since you'd met this calendar before. Only a first try earns bells."
        </p>
      }
    } else {
      <h2>"Run, sheep, run!"</h2>
      <p>
        "The dinner is in {words.days(truth)}. You said {answer.with_commas()}, which is "
        "{words.days((answer - truth).abs())} too {if answer < truth { "early" } else { "late" }}."
      </p>
    }
    <Onward/>
  </div>
}

view Onward() {
  live next = if play.current.is_won() { play.wolf.next() } else { none }

  <div class="onward">
    if @next is some(wolf) {
      <button class="primary" on.click={play.visit(wolf)}>"Meet {wolf.title}"</button>
    }
    if play.wolf == :stranger {
      <button class="primary" on.click={inventing.open()}>"Be the wolf"</button>
    } else {
      <button class.primary={@next is none} on.click={play.start(play.fresh_number())}>
        "Play another calendar"
      </button>
    }
  </div>
}

pub view Bells(count: Int) {
  <span class="bells" role="img" aria-label="{count} of 3 bells">
    for bell in 0..3 {
      <span class.earned={bell < count}><Icon name={icons.bell}/></span>
    }
  </span>
}

pub view Reveal(secret: Calendar) {
  live lengths =
    List.filled_by(secret.months.size, i => "{play.names.name_of(:ordinary(i))} {secret.months[i]}")

  <section class="parchment reveal" aria-labelledby="reveal-title">
    <h2 id="reveal-title">"The wolf's calendar"</h2>
    <ul>
      <li>"{@lengths.join(", ")}."</li>
      if secret.extra_days is some(leap) {
        <li>"{month_before(leap)} gains {words.days(leap.days)} {words.how_often(leap.cycle)}."</li>
      }
      if secret.extra_month is some(leap) {
        <li>
          "{play.names.name_of(:extra)}, of {words.days(leap.days)}, follows {month_before(leap)} "
          "{words.how_often(leap.cycle)}."
        </li>
      }
      if secret.extra_days is none and secret.extra_month is none { <li>"There are no leaps."</li> }
    </ul>
    if notebook.reply(secret, :showed(play.guess)) is some(heard) {
      <Parting shown={play.guess} heard={heard}/>
    } else {
      <p class="success">"Yours is the same, on every day for ever."</p>
    }
  </section>
}

fn month_before(leap: Leap) -> Text { play.names.name_of(:ordinary(leap.after)) }
