# What Day Is It, Wolf

A deduction game in a web page. A wolf has invented a calendar, and will name the date for any
number of days ahead. Work out its uneven months and its leap rules, then say exactly how many days
remain until the great dinner, so that the sheep can be elsewhere.

    stet run --watch    # serves it at http://127.0.0.1:8080
    stet test           # runs the tests, some of them in Chromium
    stet release        # writes the site to site/dist

It's written in Stet, whose pages are experimental. It needs Node 22.15 or later to build, and has
only been tried in Chromium.

## How to play

1. **Ask** about near days to measure the months, and far ones to find the leaps. Type a number of
   days, or aim at a month and a year of your own calendar.
2. **Build** your calendar. Each answer is a dot on the drift chart, and the dots settle on the
   line as you get it right. The old ewe suggests a next step, from your notes alone.
3. **Show it to the wolf** if you like, and hear the first day that it gets wrong.
4. **Break the seal** on the invitation, and give your one answer.

On a phone, a bar along the bottom leads to the question, the notebook and your calendar. The
narrowest screen that's supported is 360 pixels wide. From there up, each field shows any number
that it allows in full, and "How to play" opens at its title.

There are four wolves, from the Cub with one leap day to Grandmother, who has extra days, an extra
month and exceptions to her exceptions. Each has 9,999 numbered calendars. A win within par earns
three bells. The games and the bells are saved in the browser. A friend's link brings a fifth wolf.

Only a first try earns bells. A calendar, which is a wolf and a number, is *met* once you've asked
about it, made a showing or broken its seal, and the page remembers that for good. Starting it again
gives a practice game, which sets no record. The games in an older save go on as first tries, and
count as met by the same rule.

A length is from 1 to 99 days, and a period is blank or from 2 to 9,999 years. A field that holds
anything else keeps it and is marked, and until it's mended there's no showing and no count of the
days to the feast. The sheet follows each key, so all else goes by the field's last good value,
which is 10 if you typed 100. A reload, the final answer or a change of game puts that back in the
field. There's no showing and no count while an exception is left out, either. You can still type
an answer of your own.

Once the seal is broken, "Use that" puts your calendar's count in the answer field. It stays only
while it's the count on offer, and the field is emptied when the count changes or goes. A number
that you've typed or edited is never touched.

## Be the wolf

"Be the wolf" opens a workshop, where you invent a puzzle for a friend. It disturbs no game, and its
draft is saved as you type.

- **You choose** 2 to 12 months, extra days, an extra month, both or neither, a feast from Year 400
  to 999, and a par from 1 to 99. Lengths and periods have the sheet's limits, and as on the sheet,
  a rule is in use once it has a period.
- **Names** are trimmed, have 1 to 12 characters, and all differ. That includes the extra month's,
  even when it's unused. An accented letter or an emoji counts as one character.
  - To judge a name, the characters that Unicode lists as ignorable by default are left out, any run
    of spaces of any kind is taken as one, and it's trimmed. It's marked as blank if nothing is
    left, and as repeated if it's then the same as another, ignoring case. It still keeps those
    characters and spaces, in the draft and in the link, and its length is counted with them.
  - Names that look alike in any other way are allowed, such as "Moon" with a Latin M and with a
    Cyrillic one. So an inventor who tries can still make two dates hard to tell apart.
- **Nothing is corrected for you.** A bad field, an exception that doesn't fit, or a feast that
  doesn't exist is marked and explained, and until it's mended there's no count and no link. If you
  remove the month that a leap or the feast is in, you're asked for another.
- **"Copy from the table"** fills the draft with the puzzle on the table, whichever wolf is there:
  its names, lengths, leap rules, feast and par. That game has to have been answered, rightly or
  not, even if it's practice. Until then the button is off, and says why.
  - A rule that the puzzle doesn't use is as in a new player's draft. The extra month keeps its
    name even so, and the Cub's and Old Grizzle's is "Moon".
  - The whole draft is replaced, mistakes and all. The page asks first, unless every field reads as
    a new player's does, or as the copy's does. If another tab changes the draft while the question
    is up, nothing is copied.
  - The copy is an ordinary draft. Copying makes no link, and changes no game and no bells.
- **"Make the link"** shows it and copies it, and any change to the draft takes it off the screen.
  It holds the whole puzzle, scrambled, and its length depends on the names alone. One that's cut
  short, has a character changed, or holds a puzzle that the workshop would refuse changes nothing,
  and the page says so. Once a link has been dealt with, it leaves the address bar.

A link seats a fifth wolf, **the Stranger**, who plays by the same rules with the inventor's names
and par. His sheet always offers both leap rules in full, and the ewe takes nothing about his
calendar for granted. He has a tab once he has a game, and holds just one. Its own link resumes it,
even if it's finished. Another link replaces it, but asks first if it's begun and unanswered.

An older save may have a Stranger's game with names that are now blank or repeated. That game goes
on with its notes, and nothing else in the save changes. Each month whose name is blank, or repeats
an earlier one, is called by its place, as in "Month 2", or by the next number that's free. The
game's old link is refused.

A first try's win shows bells by the inventor's par, but the Stranger keeps no record. An invented
calendar is met as any other is, and also by making a link to it. Two are the same if their lengths
and leap rules are, and numbered calendars are counted apart. Whether his game is practice is
settled as its link seats him, and making a link afterward doesn't change that, even before the
first question. Otherwise, making links would be a free way to try out guesses.

## What the brief left open

- Today is day 0, and the first day of Year 1. A leap comes in the years that its period divides,
  and each exception is a larger multiple of the period before it, as with our 4, 100 and 400.
- "Any number of days" stops at 15 digits, which is nearly three trillion of our years. They may be
  grouped in threes by commas or spaces, after a first group of one to three that doesn't begin with
  0.
- The feast's date is sealed until the questions end. Otherwise a player could home in on it in a
  few questions, and would never need a calendar.
- Questions are unlimited. A showing counts as three, and a repeat is free. The pars are a judgment.
- A win depends on the number alone. If the calendar behind it was wrong, its parting is still
  shown.

## The rules that it keeps

### Proved

These hold for every calendar that a wolf or a player can have.

- **Every day has exactly one date, and that date leads back to it.** The date exists, and no other
  date leads to that day. All of this is in whole numbers, and none of it overflows.
- **The dates run in order.** Day 0 is the first of the first month of Year 1, and each day's date
  is the one after the last. Extra days lengthen their own month, and an extra month follows its
  own, in just the years that their cycles and exceptions give.
- **The feast is on a date that exists,** from Year 400 to 999, whether the puzzle came from a
  number or from a player. Working out a puzzle never panics.
- **The workshop's puzzle is the one in its fields,** with no exception left out.
- **No invented month has a blank or a repeated name,** whether it came from the workshop, a link or
  a save. Which names count as blank or as the same is only tested.
- **A game can be copied once it's answered, and not before. An unedited copy is exactly its
  puzzle,** with the same names and par. It's only tested that the workshop accepts the four regular
  wolves' names, and that it marks nothing in a copy.
- **Copying needs a yes before it gives up a draft that you've worked on.** The proof doesn't show
  that the draft which it checks is the one that it then replaces. That's only tested, as is leaving
  the games and the bells alone.
- **A link's code opens exactly the puzzle that it was made from,** and with any one byte changed,
  it opens nothing. That a code which is cut short opens nothing is only tested.
- **A game is won by one answer alone:** the day for which its wolf would name the feast's date.
- **The wolf never lies.** He answers a question with that day's date. He answers a wrong calendar
  with a day on which the two differ, and they agree on every day before it. The search for that day
  always ends, and only his own calendar is said to have none.
- **The wolf is shown the calendar on your sheet,** with its months, and each rule's length, place
  and period. An exception is left out only if the line above it isn't in use, or it isn't a larger
  multiple of that line. The sheet reports a problem exactly when one is left out.
- **The days to the feast are counted by the calendar on your sheet,** just when it has that date,
  no field has a typo and no exception is left out. Finding the typos is only tested.
- **The notebook has just what was paid for:** each day that you asked about, and for each showing,
  the first wrong day and the day before it. They come once each, and in order. A drift is how many
  days too soon your calendar reaches the wolf's date, and is zero exactly when the dates agree.
- **A game runs one way.** No question is ever struck off, there are none once the seal is broken,
  and nothing in a game changes once it's answered. A question counts as one, a showing as three,
  and a repeat as nothing. The page only breaks a seal after a yes in a dialog.
- **Only a win at a first try sets a record,** and never against the Stranger. A record is the
  fewest questions in such a win against one wolf. It earns three bells within par, two within twice
  that, and otherwise one.
- **A calendar that's been met stays met,** and a new game is practice exactly when its calendar has
  been met. Making a link meets its calendar, and no other. A first try stays one, and so does a
  practice game, while you make links or play other wolves. Numbered and invented calendars are
  counted apart, so playing a friend's copy of a numbered puzzle doesn't meet that number.
- **The Stranger's own link resumes his game, and any other starts a fresh one.** If his game is
  begun and unanswered, a link only replaces it after a yes in a dialog. That "New calendar" warns
  before it throws away another wolf's game is only tested.
- **The number that's offered for a new calendar** is never the one on the table. It's one that you
  haven't met, if that wolf has any left.
- **Each wolf's game waits unchanged** while the player visits another, starts afresh with
  another, or opens a link to the Stranger.
- **A game gives out its feast only once the seal is broken, and its solution only once it's
  answered.** The compiler also stops the page from working out a puzzle for itself, or trying out
  an answer. But the page needs the wolf's calendar for his replies, and it's only tested that it
  shows no more of that than he's said.

### Where the proofs stop

- They're about the rules, which are in rules/, draft.stet and blueprint.stet. It's only tested that
  the page reads what you type, hands the rules the right game, draft or link, shows what comes
  back, and keeps it all through a reload.
- They tell months apart by their places, and know nothing of how a name looks on the page.
- Where a step needs a yes, they show that some dialog got one. That it asked about that step, and
  about the same game or draft, is only tested.
- They take it that memory doesn't run out, and that pages behave as Stet's experimental model says.
- They don't stop a cheat. A puzzle is worked out in the browser from its number or its link, and
  a save can be read or edited by hand. Nor do they stop code that goes through JSON, to look inside
  an invention or to ask a made-up game for its solution.

### Checked as it runs

- A save is checked as the page opens, and one that breaks the limits of a calendar, a sheet or a
  game gives a fresh start, with a notice that stays until it's dismissed. Nothing is salvaged, and
  the next move puts the old text aside, under the key `wolf.unread`. A save's records, and its
  lists of questions and of calendars that were met, are taken on trust.
- A puzzle that's read from a link is written out again, and refused unless that gives the same
  code. Its names and its feast go through the workshop's own check.
- A draft that can't be read gives a fresh one, and the workshop says so.
- A showing is refused while a field is marked, and the compiler allows no other way to make one.
- Arithmetic and indexes that aren't proved safe, as in the ewe's advice and the drawings, panic
  rather than go wrong.

### Only tested

- That all 39,996 puzzles are as their wolves describe them, and that each number still gives the
  calendar and the feast that it always has. A dozen are compared with the page's own JavaScript.
- That nothing on the page gives a secret away. Pairs of puzzles that have given the same answers
  are played side by side, before and after the seal is broken, and their text, their fields and the
  main parts of their drawings have to be the same.
- That names are judged by the rule above, with every character that Unicode has, and that an older
  save loses nothing but its blank and repeated names.
- That a link's length depends only on its names, and that the Fen's link is as it always has been.
- That the workshop marks something just when there's no puzzle to be had, and nothing in a copy of
  any of the 39,996 puzzles, or of an invented one.
- That a copy's unused rules are a new player's, that it takes a link off the screen just when it
  changes the draft, and that it never replaces a draft that another tab has changed unseen.
- That a tab which still shows a game that another has changed or put away changes nothing in it,
  and catches up. The step that was tried there is dropped, and has to be taken again.
- That what the ewe says of a nearly right calendar is true of the wolf's, for numbered and invented
  calendars, and that the wolf only praises or faults the calendar on the sheet while it's the one
  that he was shown.
- That a field is marked just when it has a typo, and that the wolf is shown what the fields read.
- That a count leaves the answer field just when it's no longer on offer, whichever tab changed the
  sheet, and that a number of your own stays.
- The pace of a drift, the pars, where the aim points, and how typed numbers are read.
- That numbers fit their fields and the help opens at its title, on the tightest screen of each
  layout. The touch screens are Chromium's emulation.
- All that the page shows and saves. Page tests play whole games, go on from a save that the first
  version wrote, and read back the dates, the notebook, the chart and the wheel.

The calendar and the parting are also compared with a plain model that writes out every date, and
the calendar with our own.

## The code

| In site/src | What it has |
|-|-|
| rules/cycle, year, calendar, parting | The calendar's arithmetic, and its proofs |
| rules/wolf, puzzle | The wolves, and how a calendar is invented from its number |
| rules/names, invention, link | A player's own puzzle, and the code that carries it |
| rules/sheet, game, progress | The player's calendar, one game, and all that's saved |
| rules/notebook, advice | The wolf's replies, the drift, and the ewe's reasoning |
| play, question | The page's state |
| draft | What's typed in the sheet's fields, which of it is a typo, and the count that it gives |
| blueprint, inventing | The workshop's draft, its mistakes and a game's copy, and the workshop's state |
| sharing | A link's address, and what happens when one is opened |
| app | The page's layout, and the claims about what any part of it may call |
| words | Dates and drifts in English |
| views/ | Each part of the page, with its styles and its tests |

A saved game keeps just its puzzle's number, so a change to how puzzles are invented would change
the games that people have under way. The fingerprints in rules/puzzle.tests catch that, and mustn't
be recorded afresh. The same goes for the Fen's code in rules/link.tests, since people keep links.

The page uses Stet's look, dialogs, tabs, toasts, icons and data table. It leaves out tooltips,
since all that's in the chart is in the table too, and undo, since a question can't be unasked and
the sheet is a few plain fields. The workshop's months are a plain list, and not extra/sortable,
since nothing asks for them to be reordered.
