// The drift of each answer, against how far ahead it is. Both axes go up in powers of ten, so that
// next month and the next million years can be seen together.
import ../rules/notebook { Note }
import ../words

const left = 44.0
const width = 376.0
const zero = 86.0
const half_height = 72.0

// Dates that the player's calendar lacks have no drift, so they get a lane of their own.
const missing_lane = 178.0

// An axis reaches to a power of ten, and is nearly linear below `knee`. However far it reaches, the
// first `near_powers` keep `near_share` of it.
data Axis { powers: Int, knee: F64, near_powers: Int, near_share: F64 }

const day_axis = Axis { powers: 5, knee: 20.0, near_powers: 6, near_share: 0.75 }
const drift_axis = Axis { powers: 2, knee: 0.5, near_powers: 2, near_share: 0.4 }

fn Axis.covering(self, amounts: [Int]) -> Axis {
  largest = amounts.map(amount => amount.abs()).max() else 0
  var powers = @powers
  while 10.pow(powers) < largest { powers += 1 }
  Axis { ..self, powers }
}

fn Axis.near_part(self) -> Axis { Axis { ..self, powers: @near_powers } }

fn Axis.even_share(self, amount: Int) -> F64 {
  (1.0 + F64(amount) / @knee).ln() / (1.0 + F64(10.pow(@powers)) / @knee).ln()
}

// Whether the far part has to be squeezed, to leave the near part its share.
fn Axis.is_squeezed(self) -> Bool { @even_share(10.pow(@near_powers)) < @near_share }

// Gives a place from -1 to 1.
fn Axis.place(self, amount: Int) -> F64 {
  size = amount.abs()
  share = if not @is_squeezed() {
    @even_share(size)
  } else if size <= 10.pow(@near_powers) {
    @near_share * @near_part().even_share(size)
  } else {
    beyond = (F64(size).log10() - F64(@near_powers)) / F64(@powers - @near_powers)
    @near_share + (1.0 - @near_share) * beyond
  }

  if amount < 0 { -share } else { share }
}

// Picks at most `limit` powers to label, counting down from the largest.
fn Axis.ticks(self, lowest: Int, limit: Int) -> List<Int> {
  step = (@powers - lowest + 1).ceil_div(limit)
  List.filled_by((@powers - lowest) / step + 1, i => @powers - i * step)
}

// Picks at most `limit` of the powers beyond the near part.
fn Axis.far_ticks(self, limit: Int) -> List<Int> {
  far_powers = @powers - @near_powers
  step = far_powers.ceil_div(limit)
  List.filled_by(far_powers / step, i => @powers - i * step)
}

fn power_label(power: Int) -> Text {
  if power < 15 { "{10.pow(power % 3)}{["", "k", "M", "B", "T"][power / 3]}" } else { "1e{power}" }
}

fn x_of(across: Axis, day: Int) -> F64 { (left + width * across.place(day)).round() }

// Labels each power up to a million days, and at most three in the narrow part beyond.
fn day_ticks(across: Axis) -> List<Int> {
  if across.powers <= across.near_powers { return across.ticks(2, 7) }
  across.far_ticks(3) + across.near_part().ticks(2, 7)
}

fn drift_ticks(up: Axis) -> List<Int> {
  if up.is_squeezed() { up.far_ticks(2) + up.near_part().ticks(1, 2) } else { up.ticks(1, 3) }
}

fn y_of(up: Axis, drift: Int?) -> F64 {
  if drift is some(days) { (zero - half_height * up.place(days)).round() } else { missing_lane }
}

pub view DriftChart(notes: [Note], latest: Int?) {
  live across = day_axis.covering(notes.map(note => note.day))
  live up = drift_axis.covering(notes.filter_map(note => note.drift))
  live trail = notes
    .filter(note => note.drift is not none)
    .map(note => "{x_of(@across, note.day)},{y_of(@up, note.drift)}")

  <svg
    viewBox="0 0 440 236"
    role="img"
    aria-label="A chart of the drift, whose figures are in the table below"
  >
    <Grid across={@across} up={@up}/>
    <polyline class="trail" points={@trail.join(" ")}/>
    for note in notes key note.day {
      <g
        class="dot"
        class.agrees={note.agrees()}
        class.missing={note.drift is none}
        style.translate="{x_of(@across, note.day)}px {y_of(@up, note.drift)}px"
      >
        <title>"In {words.days(note.day)}: {words.drift(note)}"</title>
        if note.day == latest { <circle class="halo" r="10"/> }
        <circle class="mark" r="5"/>
      </g>
    }
  </svg>
}

view Grid(across: Axis, up: Axis) {
  <rect class="short" x={left} y="6" width={width + 12.0} height={zero - 6.0}/>
  <rect class="over" x={left} y={zero} width={width + 12.0} height={zero - 6.0}/>
  for power in day_ticks(across) {
    x = x_of(across, 10.pow(power))
    <line class="grid" x1={x} x2={x} y1="6" y2="202"/>
    <text class="across" x={x} y="216">{power_label(power)}</text>
  }
  for power in drift_ticks(up) {
    for sign in [1, -1] {
      y = y_of(up, sign * 10.pow(power))
      <line class="grid" x1={left} x2={left + width + 12.0} y1={y} y2={y}/>
      <text class="up" x={left - 8.0} y={y + 4.0}>{power_label(power)}</text>
    }
  }
  <line class="zero" x1={left} x2={left + width + 12.0} y1={zero} y2={zero}/>
  <text class="up" x={left - 8.0} y={zero + 4.0}>"0"</text>
  <text class="across" x={left} y="216">"today"</text>
  <text class="across" x={left + width / 2.0} y="232">"days from now"</text>
  <text class="region" x={left + 6.0} y="27">"days short"</text>
  <text class="region" x={left + 6.0} y="153">"days over"</text>
  <text class="region lane" x={left + 6.0} y={missing_lane + 19.0}>"not in your calendar"</text>
}
