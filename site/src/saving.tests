// Saves that earlier versions wrote, whose texts mustn't be changed, and saves that are damaged.
import json
import test_tabs { css, open_blank_tab, open_tab, wait }
import ./rules/calendar { Calendar, Date }
import ./rules/invention { fen, invented }
import ./rules/names { Names }
import ./rules/progress { Progress }
import ./testing/player { ask, break_seal, start_number, tell_the_sheep, visit }
import ./testing/saves { link_to, open_save }

with test_tabs

// The first version of the page wrote this, partway through a game with the Cub.
const first_save = `{"current":{"wolf":"grizzle","number":1,"sheet":{"months":[30,30,30,30,30],`
  + `"extra_days":{"days":1,"after":0},"extra_month":{"days":10,"after":0}},"moves":[],`
  + `"stage":"asking"},"waiting":[{"wolf":"cub","number":1,"sheet":{"months":[30,30,30,30],`
  + `"extra_days":{"days":1,"after":0,"period":7},"extra_month":{"days":10,"after":0}},`
  + `"moves":[{"asked":40},{"showed":{"months":[30,30,30,30],"extra_days":{"cycle":{"period":7},`
  + `"after":0,"days":1}}}],"latest":{"showed":{"months":[30,30,30,30],"extra_days":`
  + `{"cycle":{"period":7},"after":0,"days":1}}},"stage":"invited"}],`
  + `"fewest_questions":[["cub",15]]}`

test "a game that the first version saved goes on, with the same answers and the same feast" {
  tab = open_save(first_save)
  expect tab.count(css("[role=tab] .earned")) == 2
  visit(tab, 1)
  expect tab.texts(css(".answers .theirs"))
    == ["30th of Yip, Year 1", "31st of Yip, Year 1", "6th of Nibble, Year 1"]
  expect tab.value("Extra days: every") == "7"
  tell_the_sheep(tab, "122,883")
  expect tab.has_text(css(".verdict"), "4 questions, against a par of 10")
  expect tab.count(css("[role=tab] .earned")) == 3
}

// This was written before the page remembered which calendars had been met.
const save_with_record = `{"current":{"wolf":"cub","number":1,"sheet":{"months":[30,30,30,30],`
  + `"extra_days":{"days":1,"after":0},"extra_month":{"days":10,"after":0}},`
  + `"moves":[{"asked":40}],"latest":{"asked":40},"stage":"asking"},"waiting":[],`
  + `"fewest_questions":[["cub",15]]}`

test "an older save keeps its bells, and its game goes on as a first try" {
  tab = open_save(save_with_record)
  expect tab.count(css("[role=tab] .earned")) == 2 and not tab.is_visible("Practice")
  break_seal(tab)
  tell_the_sheep(tab, "122,883")
  expect tab.count(css("[role=tab] .earned")) == 3
  start_number(tab, "1")
  expect tab.count(css("[role=tab] .earned")) == 3 and tab.is_visible("Practice")
}

test "an older save's games count as met if they were begun, whether or not they were waiting" {
  tab = open_save(first_save)
  start_number(tab, "1")
  expect not tab.is_visible("Practice")
  visit(tab, 1)
  expect not tab.is_visible("Practice")
  start_number(tab, "1")
  expect tab.is_visible("Practice")
}

// This was written before there was a Stranger. The Cub's No. 1 was won, and his No. 2 is waiting.
const save_with_met = `{"current":{"wolf":"grizzle","number":1,"sheet":{"months":[30,30,30,30,30],`
  + `"extra_days":{"days":1,"after":0},"extra_month":{"days":10,"after":0}},"moves":[],`
  + `"stage":"asking"},"waiting":[{"wolf":"cub","number":2,"sheet":{"months":[30,30,30,30],`
  + `"extra_days":{"days":1,"after":0},"extra_month":{"days":10,"after":0}},`
  + `"moves":[{"asked":40}],"latest":{"asked":40},"stage":"asking"}],`
  + `"fewest_questions":[["cub",1]],"put_away":[["cub",[1]]]}`

test "an older save keeps its games, bells and met calendars, even once a link is opened" {
  tab = open_save(save_with_met)
  expect tab.count(css("[role=tab]")) == 4 and tab.is_visible("0 questions · par 16")
  tab.visit(link_to(fen()))
  tab.reload()
  visit(tab, 1)
  expect tab.count(css("[role=tab] .earned")) == 3 and tab.is_visible("Calendar No. 2")
  expect tab.texts(css(".theirs")) == ["21st of Nibble, Year 1"]
  start_number(tab, "1")
  expect tab.is_visible("Calendar No. 1 Practice")
}

// This was written while two names could differ in their spaces alone. The Cub's No. 1 was won, Old
// Grizzle was asked about day 100, and then a link was opened and asked about day 34.
const save_with_twins = `{"current":{"wolf":"stranger","invention":{"names":{"months":["Red Moon",`
  + `"Red  Moon"],"extra":"Moon"},"par":10,"calendar":{"months":[30,30]},"feast":{"year":500,`
  + `"month":{"ordinary":0},"day":5}},"sheet":{"months":[30,30],"extra_days":{"days":1,"after":0},`
  + `"extra_month":{"days":10,"after":0}},"moves":[{"asked":34}],"latest":{"asked":34},`
  + `"stage":"asking"},"waiting":[{"wolf":"cub","number":1,"sheet":{"months":[30,30,30,30],`
  + `"extra_days":{"days":1,"after":0},"extra_month":{"days":10,"after":0}},"moves":[],`
  + `"stage":{"answered":122883}},{"wolf":"grizzle","number":1,"sheet":{"months":[30,30,30,30,30],`
  + `"extra_days":{"days":1,"after":0},"extra_month":{"days":10,"after":0}},`
  + `"moves":[{"asked":100}],"latest":{"asked":100},"stage":"asking"}],`
  + `"fewest_questions":[["cub",0]],"put_away":[],"known_inventions":{"known":[]},`
  + `"is_stranger_practice":false}`

test "a save with twin names keeps its bells, its other games and the calendars that were met" {
  tab = open_save(save_with_twins)
  expect not tab.is_visible(unread_notice)
  visit(tab, 2)
  expect tab.texts(css(".theirs")) == ["39th of Prowl, Year 1"]
  visit(tab, 1)
  start_number(tab, "1")
  expect tab.is_visible("Calendar No. 1 Practice") and tab.count(css("[role=tab] .earned")) == 3

  called = Names { months: ["Tick", "Tock"], extra: "Moon" }
  date = Date { year: 400, month: :ordinary(0), day: 1 }
  tab.visit(link_to(invented(called, 10, Calendar { months: [30, 30] }, date)))
  tab.click("Replace it")
  expect tab.is_visible("An invented calendar Practice")
}

test "a save with twin names is written back as it was, but for the repeated name" {
  expect json.encode(json.decode<Progress>(save_with_twins))
    == save_with_twins.replace("Red  Moon", "Month 2")
}

test "a saved game with twin names goes on, and its days have dates of their own" {
  tab = open_save(save_with_twins)
  ask(tab, "4")
  tab.reload()
  expect tab.texts(css(".theirs")) == ["5th of Red Moon, Year 1", "5th of Month 2, Year 1"]
  break_seal(tab)
  tell_the_sheep(tab, "29,944")
  expect tab.has_text(css(".verdict"), "2 questions, against a par of 10")
}

const unread_notice = "Your saved games and bells couldn't be read, so you're starting afresh."

test "a save that can't be read gives a fresh start, and says so" {
  damaged = save_with_record.replace("[30,30,", "[30,0,")
  tab = open_save(damaged)
  expect tab.is_visible("0 questions · par 10") and tab.count(css(".earned")) == 0
  expect tab.is_visible(unread_notice)
  tab.click("Dismiss")
  expect not tab.is_visible(unread_notice)

  ask(tab, "100")
  tab.reload()
  expect tab.texts(css(".day")) == ["100"] and not tab.is_visible(unread_notice)
  expect tab.stored(:local, "wolf.unread") == damaged
}

test "a damaged save gives a fresh game" {
  tab = open_tab("/")
  ask(tab, "40")
  saved = tab.stored(:local, "wolf") else panic("the question was saved")
  tab.store(:local, "wolf", each("\{", saved.replace("[30,30,30,30]", "[30,30,30,30,30]")))
  tab.reload()
  expect tab.is_visible("0 questions · par 10")
}

test "a first visit has no notice of a lost save" {
  tab = open_blank_tab()
  tab.visit("/")
  expect tab.is_visible("0 questions · par 10") and not tab.is_visible(unread_notice)
}

type Arrival = on_opening | from_another_tab | while_asleep
type StrayDigit = Int where 2 <= it <= 3

test "however a save is damaged, the player is told just when the bells are gone" (
  at: u16,
  slip: StrayDigit?,
  arrival: Arrival,
) {
  // The save is cut short there, or has one byte changed.
  place = Int(at) % first_save.size
  damaged = first_save[..place]
    + if slip is some(digit) { "{digit}{first_save[place + 1..]}" } else { "" }
  tab = open_save(if arrival == :on_opening { damaged } else { first_save })
  if arrival != :on_opening {
    tab.store(:local, "wolf", damaged, is_heard: arrival == :from_another_tab)
  }

  // The first step may only catch up, and the notice has to outlast a save.
  for days in ["4", "5"] { ask(tab, days) }
  wait(1h)
  is_unreadable = json.try_decode<Progress>(damaged) is none
  is_lost = is_unreadable and arrival == :on_opening
  expect tab.count(css(".toast"), showing: unread_notice) == if is_lost { 1 } else { 0 }
  if is_unreadable {
    expect tab.stored(:local, "wolf.unread") == damaged
    expect tab.count(css(".earned")) == if is_lost { 0 } else { 2 }
  }
}
