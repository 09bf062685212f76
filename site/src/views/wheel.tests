import codec
import test_tabs { BrowserTab, css, open_tab, role }
import ../rules/game { Game }
import ../rules/invention
import ../rules/sheet { Rule }
import ../testing/forms { fill_months }
import ../testing/player { ask, break_seal, tell_the_sheep, visit }
import ../testing/saves { open_game }
import ../testing/screens { mouse_window, narrow_window, open_game_on }

with test_tabs

// Reads the days at which an arc starts and ends back from its outer corners.
fn rim(tab: BrowserTab, class: Str, year_length: F64) -> List<F64> {
  path = tab.attribute(css(".rim.{class}"), "d") else panic("an arc is a path")
  numbers = path.replace("M", "").replace("A", " ").replace("L", " ").words().list()
  [0, 7].map(at => {
    (x, y) = (numbers[at].to_float() else 0.0, numbers[at + 1].to_float() else 0.0)
    ((180.0 + (-x).atan2(y).to_degrees()) / 360.0 * year_length).round()
  })
}

test "the wheel shows the year that the question falls in, with its extra days" {
  tab = open_tab("/")
  tab.type("Days in Yip", "20")
  tab.type("Extra days: every", "3")
  tab.type("Extra days: how many days", "2")
  tab.type("Extra days: which month", "Nibble")
  expect tab.texts(css("svg .number")) == ["1"] and tab.texts(css("svg .size")) == ["110 days"]
  expect tab.count(css(".rim.extra_days")) == 0

  tab.type(css("#question"), "272")
  expect tab.texts(css("svg .number")) == ["3"] and tab.texts(css("svg .size")) == ["112 days"]
  expect rim(tab, "month-1", 112.0) == [20.0, 50.0]
  expect rim(tab, "extra_days", 112.0) == [50.0, 52.0]
  expect rim(tab, "month-2", 112.0) == [52.0, 82.0]

  // Day 272 is the 53rd of its year, and the middle of that is 52.5 / 112 of a turn.
  expect tab.attribute(css(".hand"), "style")?.contains("168.75deg") == true
  expect tab.texts(css(".aim p")) == ["By your calendar, that's the 1st of"]
}

test "aiming counts the days to the middle of a month" {
  tab = open_tab("/")
  tab.type("Month to ask about", "Pounce")
  expect tab.value(css("#question")) == "74"
  tab.type("Year to ask about", "101")
  expect tab.value(css("#question")) == "12,074"
  tab.click(css("svg .name", text: "Yip"))
  expect tab.value(css("#question")) == "12,014"
}

test "an extra month is on the wheel and in the list in its own years only" {
  tab = open_tab("/")
  visit(tab, 3)
  tab.type("Extra month: every", "3")
  tab.type("Extra month: which month", "Parsley")
  tab.type("Year to ask about", "3")
  expect rim(tab, "extra_month", 190.0) == [60.0, 70.0]
  tab.type("Month to ask about", "Pudding")
  expect tab.value(css("#question")) == "424"

  tab.type("Year to ask about", "4")
  expect tab.count(css(".rim.extra_month")) == 0 and tab.value(css("#question")) == "564"
}

// On the way to 12, the year is 1, which has no extra month.
test "the aim stays on an extra month while its year is typed" {
  tab = open_tab("/")
  visit(tab, 3)
  tab.type("Extra month: every", "6")
  tab.type("Year to ask about", "6")
  tab.type("Month to ask about", "Pudding")
  tab.type("Year to ask about", "12")

  // That's 11 years of 180 days, one Pudding of 10, Sorrel's 30, and 4 days more.
  expect tab.value(css("#question")) == "2,024"
}

test "typing a number of days lets go of the month that was aimed at" {
  tab = open_tab("/")
  tab.type("Month to ask about", "Snooze")
  tab.type(css("#question"), "40")
  tab.type("Year to ask about", "2")
  expect tab.value(css("#question")) == "164"
}

type ShortPeriod = Int where 2 <= it <= 9

test "the question is about the month and the year that were entered" (
  period: ShortPeriod,
  leaps: u8,
  is_extra: Bool,
) {
  var played = Game(:countess, 1)
  played.change_sheet(:rule(:extra_month, Rule { days: 10, after: 1, period }))
  (month, number) =
    (if is_extra { Month.extra } else { Month.ordinary(4) }, period * (Int(leaps) + 1))

  tab = open_game(played)
  tab.type("Year to ask about", "{period}")
  tab.type("Month to ask about", played.names().name_of(month))
  tab.type("Year to ask about", "{number}")
  day = words.read_days(tab.value(css("#question"))) else panic("aiming fills in the question")
  asked = played.sheet.calendar().date_of(day)
  expect asked.year == number and asked.month == month
}

test "Enter on a year that doesn't exist doesn't ask about the one before it" {
  tab = open_tab("/")
  tab.type("Year to ask about", "5")
  tab.type("Year to ask about", each("0", ""))
  tab.press("enter")
  expect tab.is_visible("0 questions · par 10")
}

test "a year that's too far to ask about isn't cut short without a word" {
  tab = open_tab("/")
  tab.type("Year to ask about", "9000000000000")
  expect tab.texts(role(:alert)) == ["Even a wolf runs out of sun. Aim at a nearer year."]
}

test "the wheel turns to the feast once its date is known" {
  tab = open_tab("/")
  break_seal(tab)
  expect tab.texts(css("svg .number")) == ["959"]
}

test "the wheel stays on the feast's year when the player's calendar lacks its date" {
  tab = open_tab("/")
  break_seal(tab)
  tab.type("Days in Snooze", "24")
  expect tab.texts(css("svg .number")) == ["959"]
}

test "the aim follows what's typed, stays on the last answer, and asks on Enter" {
  tab = open_tab("/")
  tab.type(css("#question"), "311")
  expect tab.texts(css(".aim p")) == ["By your calendar, that's the 12th of"]
  expect tab.value("Month to ask about") == "2" and tab.value("Year to ask about") == "3"

  tab.press_in("Year to ask about", "enter")
  expect tab.texts(css(".day")) == ["311"] and tab.value(css("#question")) == ""
  expect tab.value("Month to ask about") == "" and tab.value("Year to ask about") == "3"
  expect tab.texts(css("svg .number")) == ["3"]
}

test "no month is chosen while the question is empty, so even the first fills in its day" {
  tab = open_tab("/")
  expect tab.value("Month to ask about") == ""
  tab.type("Month to ask about", "Yip")
  expect tab.value(css("#question")) == "14" and tab.value("Month to ask about") == "0"
  tab.type(css("#question"), "")
  expect tab.value("Month to ask about") == ""

  ask(tab, "1,000")
  expect tab.value("Month to ask about") == ""
  tab.type("Month to ask about", "Yip")
  tab.type("Year to ask about", "1")
  expect tab.value(css("#question")) == "14"
}

test "a month of over half the year goes the long way round, with its name in the middle" {
  tab = open_tab("/")
  fill_months(tab, [("Nibble", 6), ("Pounce", 6), ("Snooze", 6)])

  // Yip has 30 days of 48, so it takes 225 degrees. The fourth number of an arc picks the long way.
  expect tab.attribute(css(".rim.month-0"), "d")?.contains("A103 103 0 1 1") == true
  expect tab.attribute(css(".rim.month-1"), "d")?.contains("A103 103 0 0 1") == true
  expect tab.attribute(css("svg .name", text: "Yip"), "transform")?.starts_with("rotate(112.5)")
    == true
}

test "twelve long names can be read on the wheel and the sheet" {
  set_time_limit(120s)
  made = invention.long_winded()
  tab = open_game_on(each(narrow_window, mouse_window(1280, 800)), game.with_stranger(made))
  expect tab.texts(css("svg .name")) == made.names.months
  expect tab.texts(css(".months label span")) == made.names.months

  // Each name stays on its own month's part of the rim, and within its own label.
  (rims, spokes) = (tab.bounding_boxes(css(".rim")), tab.bounding_boxes(css("svg .name")))
  for index, box in spokes {
    rim_box = rims[index]
    expect box.x >= rim_box.x - 3.0 and box.x + box.width <= rim_box.x + rim_box.width + 3.0
    expect box.y >= rim_box.y - 3.0 and box.y + box.height <= rim_box.y + rim_box.height + 3.0
    expect not tab.overflows_horizontally(css(".months label:nth-of-type({index + 1})"))
  }

  for index in 0..12 {
    expect tab.count(css(".rim.month-{index}, .months .month-{index}")) == 2
  }
}

const styles: [u8] = embed "../../style.css"

test "no two parts of a year have nearly the same color" {
  classes = List.filled_by(12, index => "month-{index}") + ["extra_days", "extra_month"]
  colors = classes.map(class => {
    rest = styles.cut_bytes(".{class} \{ --month-color: #").1 else panic("{class} has a color")
    codec.from_hex(rest[..6]) else panic("a color has six digits")
  })

  for index, one in colors {
    for other in colors[..index] {
      expect [0, 1, 2].sum(part => (Int(one[part]) - Int(other[part])).abs()) >= 45
    }
  }
}

test "the Stranger's game fits a narrow window, even with the widest names and the longest answer" {
  set_time_limit(120s)
  tab = open_game_on(narrow_window, game.with_stranger(invention.long_winded()))
  for days in ["130", "999,999,999,999,999"] { ask(tab, days) }
  fill_months(tab, [("Snowdropping", 31), ("Thundersleet", 28), ("Meadowsweets", 31)])
  for label in ["Ask the old ewe", "Show it to the wolf"] { tab.click(label) }
  for part in ["html", ".wolves", ".answers", ".parting", "aside", "#sheet"] {
    expect not tab.overflows_horizontally(css(part))
  }

  break_seal(tab)
  tell_the_sheep(tab, "5")
  for part in ["html", ".reveal"] { expect not tab.overflows_horizontally(css(part)) }
}
