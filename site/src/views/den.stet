// The wolf at his table, what he's saying, and the way to speak to him.
import ../play
import ../question
import ../words
import ./invitation { AnswerForm, Envelope }
import ./portrait { Mood }
import ./scene { Scene }
import ./speech { Speech }
import ./verdict { Verdict }

pub view Den() {
  live mood: Mood = if play.current.is_won() {
    :foiled
  } else if play.current.is_over() {
    :delighted
  } else {
    :cheerful
  }

  <section class="den" aria-label="The wolf">
    <div class="clearing">
      <p class="score">
        <span>
          if play.number is some(number) { "Calendar No. {number}" } else { "An invented calendar" }
          if play.is_practice { " " <strong class="practice">"Practice"</strong> }
        </span>
        <span>"{words.counted(play.current.questions(), "question")} · par {play.par}"</span>
      </p>
      <Speech/>
      // A new key starts the jaw moving again.
      <Scene key={play.latest_reply?.day} wolf={play.wolf} mood={@mood}/>
    </div>
    <div class="parchment">
      match play.current.stage {
        :asking => {
          <AskForm/>
          <Envelope/>
        }
        :invited => <AnswerForm/>
        :answered(days) => <Verdict answer={days}/>
      }
    </div>
  </section>
}

view AskForm() {
  <form on.submit={question.submit()}>
    <label for="question">"What day is it, Wolf, in…"</label>
    <div class="entry">
      <input
        id="question"
        inputmode="numeric"
        autocomplete="off"
        placeholder="say, 40"
        value={question.typed}
        on.input={question.retype(value)}
      />
      <span>"days?"</span>
      <button class="primary">"Ask"</button>
    </div>
    if question.problem is some(problem) { <p class="danger" role="alert">{problem}</p> }
  </form>
  <Aim/>
}

// Saves the player from counting the days to a month that they want to ask about.
view Aim() {
  live date = question.aim
  live months = play.guess.year(@date.year).months()

  // With no question, no month is chosen, so that choosing any of them is a change.
  live chosen: Size? = if question.day is none {
    none
  } else {
    @months.find(@date.month) else panic("the date is from this year")
  }

  <div class="aim">
    <p>
      if question.day is none {
        "Or aim by your calendar, at"
      } else {
        "By your calendar, that's the {words.ordinal(@date.day)} of"
      }
    </p>
    <div class="entry">
      <select
        aria-label="Month to ask about"
        value={@chosen}
        on.change={if value is some(index) { question.aim_at_month(@months[index]) }}
      >
        if @chosen is none { <option value="">"a month…"</option> }
        for index, month in @months key index {
          <option value={index}>{play.names.name_of(month)}</option>
        }
      </select>
      "in Year"
      // allow(form-timing): a half-typed year only moves the aim, which keeps its month.
      <input
        type="number"
        min="1"
        aria-label="Year to ask about"
        value={@date.year}
        on.input={question.aim_at_year(value)}
        on.keydown.enter={if value.to_int() == @date.year { question.submit() }}
      />
    </div>
  </div>
}
