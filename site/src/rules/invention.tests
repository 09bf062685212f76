import unicode
import ./calendar { Days, Leap }
import ./cycle { Cycle, Period }
import ./names { AnyName }
import ./year { Month }

pub const fen_names = Names { months: ["Mud", "Reed", "Frost"], extra: "Eel" }

pub const fen_calendar = Calendar {
  months: [20, 61, 9],
  extra_days: Leap { cycle: Cycle { period: 2, skip: 10, keep: 50 }, after: 1, days: 2 },
  extra_month: Leap { cycle: Cycle { period: 3, skip: 12 }, after: 0, days: 7 },
}

pub const fen_feast = Date { year: 501, month: :extra, day: 5 }

pub fn invented(names: Names, par: Par, calendar: Calendar, feast: Date) -> Invention {
  invent(names, par, calendar, feast) else panic("a test's puzzle is sound")
}

pub fn fen() -> Invention { invented(fen_names, 12, fen_calendar, fen_feast) }

// The Fen's calendar, with other names, another par and another feast.
pub fn fen_in_disguise() -> Invention {
  names = Names { months: ["Bog", "Rush", "Rime"], extra: "Newt" }
  invented(names, 30, fen_calendar, Date { year: 500, month: :ordinary(1), day: 63 })
}

pub fn tick_tock() -> Invention {
  names = Names { months: ["Tick", "Tock"], extra: "Chime" }
  invented(names, 12, Calendar { months: [1, 1] }, Date { year: 400, month: :ordinary(1), day: 1 })
}

type Factor = Int where 1 <= it <= 5

// A factor of 1 leaves an exception out, and so does one that would pass the longest period.
pub data AnyLeap {
  period: Period,
  is_often: Bool,
  skip: Factor,
  keep: Factor,
  after: u8,
  days: Days,
}

pub fn AnyLeap.build(self, month_count: Size) -> Leap {
  period = if @is_often { 2 + @period % 3 } else { @period }
  skip = if @skip > 1 { Period.of(period * @skip) } else { none }
  keep = if @keep > 1 and skip is some(years) { Period.of(years * @keep) } else { none }
  Leap { cycle: Cycle { period, skip, keep }, after: Int(@after) % month_count, days: @days }
}

pub data AnyCalendar { months: List<Days>, extra_days: AnyLeap?, extra_month: AnyLeap? }
  where 2 <= months.size <= 12

pub fn AnyCalendar.build(self) -> Calendar {
  Calendar {
    months: @months,
    extra_days: @extra_days?.build(@months.size),
    extra_month: @extra_month?.build(@months.size),
  }
}

type FeastYear = Int where 400 <= it <= 999

pub data AnyInvention { calendar: AnyCalendar, year: FeastYear, offset: u16, par: Par, style: u8 }

pub fn AnyInvention.build(self) -> Invention {
  calendar = @calendar.build()
  stem = ["", "Month ", "Été \"&#%/", "🐺🐺🐺🐺🐺🐺🐺🐺🐺🐺"][@style % 4]
  months = List.filled_by(calendar.months.size, i => "{stem}{i}")
  feast_year = calendar.year(@year)
  (month, day) = feast_year.locate(Int(@offset) % feast_year.size())
  invented(Names { months, extra: "{stem}X" }, @par, calendar, Date { year: @year, month, day })
}

test "the days to an invented feast" {
  expect [fen(), fen_in_disguise(), tick_tock()].map(made => made.puzzle().days_left)
    == [46_319, 46_285, 799]
}

test "a feast that doesn't exist, or is too near or too far, is refused" {
  (number, month, day) = each(
    (504, Month.extra, 5),
    (501, Month.extra, 8),
    (510, Month.ordinary(1), 63),
    (501, Month.ordinary(3), 1),
    (501, Month.ordinary(0), 0),
    (399, Month.ordinary(0), 1),
    (1000, Month.ordinary(0), 1),
  )
  expect invent(fen_names, 12, fen_calendar, Date { year: number, month, day }) is none
}

test "there are at least two months, and each has its own name" {
  feast = Date { year: 400, month: :ordinary(0), day: 1 }
  expect invent(Names { months: ["Mud"], extra: "Eel" }, 1, Calendar { months: [9] }, feast) is none
  expect invent(fen_names, 1, Calendar { months: [9, 9] }, feast) is none
  expect invent(Names { ..fen_names, extra: "reed" }, 1, fen_calendar, feast) is none
}

test "a saved invention is checked as it's read" {
  saved = json.encode(fen())
  expect json.try_decode<Invention>(saved) == fen()
  (was, now) =
    each(("501", "504"), ("Frost", "Thirteen long"), (`,"Frost"`, ""), (`"par":12`, `"par":0`))
  expect json.try_decode<Invention>(saved.replace(was, now)) is none
}

fn read_fen_as(names: Names) -> Invention? {
  json.try_decode<Invention>(json.encode(SavedInvention {
    names,
    par: 12,
    calendar: fen_calendar,
    feast: fen_feast,
  }))
}

test "a saved invention loses nothing but its blank and repeated names" (drawn: [AnyName; 4]) {
  typed = drawn.map(name => Text(unicode.trim(name.typed())))
  expected = List.filled_by(4, i => {
    is_repeat = drawn[..i].any(earlier => earlier.plain() == drawn[i].plain())
    if drawn[i].is_blank() or is_repeat { "Month {i + 1}" } else { typed[i] }
  })

  expect read_fen_as(Names { months: typed[..3], extra: typed[3] })
    == invented(Names { months: expected[..3], extra: expected[3] }, 12, fen_calendar, fen_feast)
}

test "a saved month isn't renamed to what another is called" {
  saved = Names { months: ["\u{200b}", "Month  1", "MONTH 1"], extra: "month 3" }
  expect read_fen_as(saved)?.names
    == Names { months: ["Month 2", "Month  1", "Month 4"], extra: "month 3" }
}

// Twelve months whose names are as long and as wide as names can be.
pub fn long_winded() -> Invention {
  months: List<Text> = [
    "Snowdropping",
    "Thundersleet",
    "Meadowsweets",
    "Willowwarble",
    "WWWWWWWWWWWW",
    "Honeysuckled",
    "一二三四五六七八九十百千",
    "Mushroomtime",
    "Applegathers",
    "MOONLIGHTING",
    "Candle mummy",
    "Wintermurmur",
  ]
  calendar = Calendar { ..fen_calendar, months: [31, 28, 31, 30, 31, 30, 31, 31, 30, 31, 30, 31] }
  invented(Names { months, extra: "MMMMMMMMMMMM" }, 99, calendar, fen_feast)
}
