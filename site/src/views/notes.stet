// The notebook, which sets each of the wolf's answers beside the player's calendar.
import fields
import extra/data_table
import ../play
import ../rules/names { Names }
import ../rules/notebook { Note }
import ../words
import ./chart { DriftChart }
import ./showing { Parting }

pub view Notebook() {
  <section class="parchment" id="notebook" aria-labelledby="notebook-title">
    <header>
      <h2 id="notebook-title">"The drift"</h2>
      if not play.notes.is_empty() {
        <p class="tally" class.success={play.notes.all(note => note.agrees())}>
          "Your calendar fits {play.notes.count(note => note.agrees())} of {words.counted(play.notes.size, "answer")}"
        </p>
      }
    </header>
    if not play.current.is_over() and play.is_sheet_judged and play.latest_reply is some(heard) {
      <Parting shown={play.guess} heard={heard}/>
    }
    if play.notes.first_where(note => note.day == play.latest_reply?.day) is some(note) {
      <p class="newest">
        "Last answer: {words.drift(note).lower_ascii()}"
        if note.pace() is some(pace) { ", which is {words.pace(pace)}" }
      </p>
    }
    <DriftChart notes={play.notes} latest={play.latest_reply?.day}/>
    if play.notes.is_empty() {
      <ol class="steps">
        <li>"Ask the wolf the date, near and far. Each answer is a dot."</li>
        <li>"Change your calendar until every dot lies on the green line."</li>
        <li>
          "Open the invitation to a dinner centuries away, and tell the sheep exactly how many days they have."
        </li>
      </ol>
    } else {
      <NoteTable/>
    }
  </section>
}

data Line { day: Int, theirs: Text, ours: Text, drift: Int?, verdict: Text, pace: Text? }
Line is fields.Fields

fn line(names: Names, note: Note) -> Line {
  Line {
    day: note.day,
    theirs: words.date(names, note.theirs),
    ours: words.date(names, note.ours),
    drift: note.drift,
    verdict: words.drift(note),
    pace: note.pace().map(pace => words.pace(pace)),
  }
}

view NoteTable() {
  var query = data_table.Query { page_size: 100 }
  live columns = [
    data_table.column("day", "In days"),
    data_table.column("theirs", "The wolf says", sortable: false, cell_class: "wrap"),
    data_table.column("drift", "Drift"),
  ]
  live lines = play.notes.map(note => line(play.names, note))
  live table = data_table.table(
    @lines,
    row => "{row.day}",
    @columns,
    @query,
    default_sort: "day",
    on.query: @query = value,
  )

  <data_table.Table table={@table} label="The wolf's answers" cards={false} class="answers">
    view cell(row, field) {
      match field {
        "day" => <span class="day" class.latest={row.day == play.latest_reply?.day}>
          <Grouped text={row.day.with_commas()}/>
        </span>
        "theirs" => {
          <span class="theirs"><Grouped text={row.theirs}/></span>
          if row.drift != 0 {
            <small class="ours"><Grouped text="Yours: {row.ours}"/></small>
          }
        }
        else => {
          <span class="drift" class.success={row.drift == 0} class.danger={row.drift != 0}>
            <Grouped text={row.verdict}/>
          </span>
          if row.pace is some(pace) { <small class="pace"><Grouped text={pace}/></small> }
        }
      }
    }
  </data_table.Table>
  if @table.page_count > 1 { <data_table.Footer table={@table}/> }
}

// Draws text that may break after any comma, so that a long number never has to break anywhere
// else.
view Grouped(text: Str) {
  parts = text.split(',').list()

  for index, part in parts key index {
    <span>"{part}{if index < parts.size - 1 { "," } else { "" }}"</span><wbr/>
  }
}
