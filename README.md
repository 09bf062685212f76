# What Day Is It, Wolf

A deduction game in a web page. A wolf has invented a calendar, and will name the date for any
number of days ahead. Work out its uneven months and its leap rules, then say exactly how many days
remain until the great dinner, so that the sheep can be elsewhere.

    stet run --watch    # serves it at http://127.0.0.1:8080
    stet test           # runs the tests, some of them in Chromium
    stet release        # writes the site to site/dist

It's written in Stet, whose pages are experimental. It needs Node 22.15 or later to build, and has
only been tried in Chromium.

## How to play

1. **Ask** about near days to measure the months, and far ones to find the leaps. Type a number of
   days, or aim at a month and a year of your own calendar.
2. **Build** your calendar. Each answer is a dot on the drift chart, and the dots settle on the
   line as you get it right. The old ewe suggests a next step, from your notes alone.
3. **Show it to the wolf** if you like, and hear the first day that it gets wrong.
4. **Break the seal** on the invitation, and give your one answer.

There are four wolves, from the Cub with one leap day to Grandmother, who has extra days, an extra
month and exceptions to her exceptions. Each has 9,999 numbered calendars. A win within par earns
three bells. The games and the bells are saved in the browser.

## What the brief left open

- Today is day 0, and the first day of Year 1. A leap comes in the years that its period divides,
  and each exception is a larger multiple of the period before it, as with our 4, 100 and 400.
- "Any number of days" stops at 15 digits, which is nearly three trillion of our years.
- The feast's date is sealed until the questions end. Otherwise a player could home in on it in a
  few questions, and would never need a calendar.
- Questions are unlimited. A showing counts as three, and a repeat is free. The pars are a judgment,
  and nothing stops a player from replaying a calendar that they've seen.
- A win depends on the number alone. If the calendar behind it was wrong, its parting is still shown.

## The rules that it keeps

These are proved, for every calendar that a wolf or a player can have:

- **Every day has exactly one date, and that date leads back to it.** The date exists, no other date
  leads to that day, and each year starts as the last one ends. All of this is in whole numbers, and
  none of it overflows. Only the drawings use floating point.
- **The feast is on a date that exists,** from Year 400 to 999, and the one winning answer is the day
  for which the wolf would name that date.
- **The parting that's found is the first.** The two calendars differ on that day, and agree on every
  day before it. Only an identical calendar is said to have none, and any other has a wrong year.
  That the search through that year's days then ends is only tested.
- **An answer's drift is zero exactly when the two dates are the same.**
- **A game runs one way.** Once the seal is broken a question changes nothing, and an answer can't
  be changed. A win never replaces a better score.

These are only tested:

- That the months come in their order, and leaps in the right years and places. The calendar is
  compared with a plain model that writes out every date, and with our own.
- That all 39,996 puzzles can be made, and are as their wolves describe them.
- The size and pace of a drift, the count of questions, the bells, and the ewe's advice.
- All that the page shows and saves. Page tests play whole games, and read back the dates, the
  notebook, the chart and the wheel.

## The code

| In site/src | What it has |
|-|-|
| rules/cycle, year, calendar, parting | The calendar's arithmetic, and its proofs |
| rules/wolf, puzzle | The wolves, and how a calendar is invented from its number |
| rules/sheet, game, progress | The player's calendar, one game, and all that's saved |
| rules/notebook, advice | The drift, and the ewe's reasoning |
| play, question | The page's state |
| words | Dates and drifts in English |
| views/ | Each part of the page, with its styles and its tests |

A saved game keeps just its puzzle's number, so a change to how puzzles are invented would change
the games that people have under way.

The page uses Stet's look, dialogs, tabs, icons and data table. It leaves out toasts, since the wolf
does the talking, and tooltips, since all that's in the chart is in the table too. It leaves out
undo, since a question can't be unasked and the sheet is a few plain fields.
