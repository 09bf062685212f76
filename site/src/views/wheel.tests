import codec
import test_tabs { BrowserTab, css, open_tab }
import ../rules/invention
import ../testing/forms { fill_months }
import ../testing/player { break_seal, visit }
import ../testing/screens { mouse_window, narrow_window, open_game_on }
import ../rules/game

with test_tabs

// Reads the days at which an arc starts and ends back from its outer corners.
fn rim(tab: BrowserTab, class: Str, year_length: F64) -> List<F64> {
  path = tab.attribute(css(".rim.{class}"), "d") else panic("an arc is a path")
  numbers = path.replace("M", "").replace("A", " ").replace("L", " ").words().list()
  [0, 7].map(at => {
    (x, y) = (numbers[at].to_float() else 0.0, numbers[at + 1].to_float() else 0.0)
    ((180.0 + (-x).atan2(y).to_degrees()) / 360.0 * year_length).round()
  })
}

test "the wheel shows the year that the question falls in, with its extra days" {
  tab = open_tab("/")
  tab.type("Days in Yip", "20")
  tab.type("Extra days: every", "3")
  tab.type("Extra days: how many days", "2")
  tab.type("Extra days: which month", "Nibble")
  expect tab.texts(css("svg .number")) == ["1"] and tab.texts(css("svg .size")) == ["110 days"]
  expect tab.count(css(".rim.extra_days")) == 0

  tab.type(css("#question"), "272")
  expect tab.texts(css("svg .number")) == ["3"] and tab.texts(css("svg .size")) == ["112 days"]
  expect rim(tab, "month-1", 112.0) == [20.0, 50.0]
  expect rim(tab, "extra_days", 112.0) == [50.0, 52.0]
  expect rim(tab, "month-2", 112.0) == [52.0, 82.0]

  // Day 272 is the 53rd of its year, and the middle of that is 52.5 / 112 of a turn.
  expect tab.attribute(css(".hand"), "style")?.contains("168.75deg") == true
  expect tab.texts(css(".aim p")) == ["By your calendar, that's the 1st of"]
}

test "an extra month is on the wheel and in the list in its own years only" {
  tab = open_tab("/")
  visit(tab, 3)
  tab.type("Extra month: every", "3")
  tab.type("Extra month: which month", "Parsley")
  tab.type("Year to ask about", "3")
  expect rim(tab, "extra_month", 190.0) == [60.0, 70.0]
  tab.type("Month to ask about", "Pudding")
  expect tab.value(css("#question")) == "424"

  tab.type("Year to ask about", "4")
  expect tab.count(css(".rim.extra_month")) == 0 and tab.value(css("#question")) == "564"
}

test "the wheel turns to the feast once its date is known" {
  tab = open_tab("/")
  break_seal(tab)
  expect tab.texts(css("svg .number")) == ["959"]
}

test "the wheel stays on the feast's year when the player's calendar lacks its date" {
  tab = open_tab("/")
  break_seal(tab)
  tab.type("Days in Snooze", "24")
  expect tab.texts(css("svg .number")) == ["959"]
}

test "a month of over half the year goes the long way round, with its name in the middle" {
  tab = open_tab("/")
  fill_months(tab, [("Nibble", 6), ("Pounce", 6), ("Snooze", 6)])

  // Yip has 30 days of 48, so it takes 225 degrees. The fourth number of an arc picks the long way.
  expect tab.attribute(css(".rim.month-0"), "d")?.contains("A103 103 0 1 1") == true
  expect tab.attribute(css(".rim.month-1"), "d")?.contains("A103 103 0 0 1") == true
  expect tab.attribute(css("svg .name", text: "Yip"), "transform")?.starts_with("rotate(112.5)")
    == true
}

test "twelve long names can be read on the wheel and the sheet" {
  set_time_limit(120s)
  made = invention.long_winded()
  tab = open_game_on(each(narrow_window, mouse_window(1280, 800)), game.with_stranger(made))
  expect tab.texts(css("svg .name")) == made.names.months
  expect tab.texts(css(".months label span")) == made.names.months

  // Each name stays on its own month's part of the rim, and within its own label.
  (rims, spokes) = (tab.bounding_boxes(css(".rim")), tab.bounding_boxes(css("svg .name")))
  for index, box in spokes {
    rim_box = rims[index]
    expect box.x >= rim_box.x - 3.0 and box.x + box.width <= rim_box.x + rim_box.width + 3.0
    expect box.y >= rim_box.y - 3.0 and box.y + box.height <= rim_box.y + rim_box.height + 3.0
    expect not tab.overflows_horizontally(css(".months label:nth-of-type({index + 1})"))
  }

  for index in 0..12 {
    expect tab.count(css(".rim.month-{index}, .months .month-{index}")) == 2
  }
}

const styles: [u8] = embed "../../style.css"

test "no two parts of a year have nearly the same color" {
  classes = List.filled_by(12, index => "month-{index}") + ["extra_days", "extra_month"]
  colors = classes.map(class => {
    rest = styles.cut_bytes(".{class} \{ --month-color: #").1 else panic("{class} has a color")
    codec.from_hex(rest[..6]) else panic("a color has six digits")
  })

  for index, one in colors {
    for other in colors[..index] {
      expect [0, 1, 2].sum(part => (Int(one[part]) - Int(other[part])).abs()) >= 45
    }
  }
}
