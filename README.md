# What Day Is It, Wolf

This is a deduction game in a web page. A wolf has invented a calendar, and will name the date for
any number of days ahead. You work out its uneven months and its leap rules, and then say exactly
how many days remain until the great dinner, so that the sheep can be elsewhere. You can also invent
a calendar of your own, and send it to a friend.

## Start it

    stet run --watch    # serves it at http://127.0.0.1:8080
    stet test           # runs the tests, some of them in Chromium
    stet release        # writes the site to site/dist

It's written in Stet, whose pages are experimental. It needs Node 22.15 or later to build, and has
only been tried in Chromium.

## A short game

You begin with the Cub's calendar No. 1. Today is day 0, the 1st of Yip, Year 1.

1. **Ask about near days to measure the months.** Ask about day 40, and he says that it's the 6th of
   Nibble. So Nibble starts on day 35, and Yip has 35 days. Three more questions give the rest. Type
   each length under "Your calendar".

   | You ask | The Cub says          | So                 |
   |---------|-----------------------|--------------------|
   | 40      | 6th of Nibble, Year 1 | Yip has 35 days    |
   | 70      | 5th of Pounce, Year 1 | Nibble has 31 days |
   | 100     | 2nd of Snooze, Year 1 | Pounce has 33 days |
   | 145     | 18th of Yip, Year 2   | Snooze has 29 days |

2. **Ask about a far day to find the leap.** Day 1,000,000 is the 4th of Snooze, Year 7,804. The
   page says that your calendar is "1,114 days short, which is 1 day in 7 years". So under "Extra
   days", type 7 for "every".
3. **Press "Show it to the wolf".** He says that it first goes wrong in 803 days, where you have a
   36th of Yip, Year 7. So the extra day belongs to another month. Ask about day 896, which ends
   that year. It's the 30th of Snooze, so choose Snooze.
4. **Break the seal** on the invitation. The dinner is on the 25th of Snooze, Year 959, and by your
   calendar that's 122,883 days away. Press "Use that", and then "Tell the sheep".

The showing counted as three questions, so you've won with nine. The Cub's par is ten, and you earn
all three bells. If you get stuck in another game, the old ewe suggests a next step.

## What's proved and what's tested

Below, the *sheet* is where you build your calendar, the *feast* is the dinner's date, and the
*count* is the days to it by your calendar. The *workshop* is where you invent a puzzle, and its
fields are your *draft*. A friend's link to a puzzle is played against *the Stranger*.

**These are proved,** for every calendar that a wolf or a player can have.

- Every day has exactly one date, and that date leads back to it, in whole numbers that never
  overflow. The dates run in order, with each leap just where its rule puts it.
- The feast is on a date that exists, from Year 400 to 999, and its day is the one answer that wins.
- The wolf never lies. He names each day's true date, and the first day that a wrong calendar gets
  wrong. The notebook has just the dates that you've paid for, and how far off your calendar is.
- A showing and a count use the calendar on your sheet. There's a count just when that has the
  feast's date, no typo is found, and no exception is left out.
- A game gives out its feast only once the seal is broken, and takes no questions after that. It
  gives out its solution only once it's answered, and then never changes.
- Questions and bells are counted as the rules below say, and only a win at a first try sets a
  record. A calendar that you've met is never forgotten, and a new game is practice exactly when
  you've met its calendar. The number that's offered is one that you haven't, if there's any left.
- Each wolf's game waits unchanged while you play another, and the Stranger's own link resumes his.
- The workshop's puzzle is the one in its fields, and no invented month has a blank or repeated
  name.
- A link's code opens exactly its own puzzle, and opens nothing if any one byte is changed.
- Only an answered game can be copied, and an unedited copy is exactly its puzzle.
- Breaking a seal, replacing the Stranger's game while it's under way, and copying over a draft that
  you've worked on each need a yes in a dialog.

**These are only tested.**

- The page reads what you type, hands the rules the right game, draft or link, shows what comes
  back, and keeps it all through a reload and across tabs.
- The page shows no more of a puzzle than the wolf has said.
- A dialog's yes is for the step that's then taken, on the same game or draft.
- The right fields are marked, and the right names count as blank or as the same. The workshop
  accepts a copy of any puzzle, including the regular wolves' names.
- All 39,996 numbered puzzles are as their wolves describe them. They're as they always have been,
  and old saves and links still open.
- A link that's cut short opens nothing, and a link's length depends only on its names.
- What the ewe says of a nearly right calendar is true.
- The drawings, the pace of a drift and the aim are right, and the page fits small screens. Some of
  those are emulated touch screens, and the others are windows with a mouse.
- The page keeps the other rules below.

**These are checked as the page runs.** A save or a draft is checked as it's read, and the sheet
before each showing. A link's puzzle goes through the workshop's own check, and has to give the same
code when it's written out again.

The proofs take it that memory doesn't run out, and that pages behave as Stet's experimental model
says. They tell months apart by their places, and not by how their names look. Arithmetic that isn't
proved safe, as in the ewe's advice and the drawings, panics rather than go wrong. **Nothing stops a
cheat,** since a puzzle is worked out in the browser, and a save can be read or edited by hand.

## The rules

### Calendars

- Today is day 0, and the first day of the first month of Year 1.
- A length is from 1 to 99 days, and a period is from 2 to 9,999 years. A leap rule is in use once
  it has a period.
- Extra days lengthen their own month, and an extra month follows its own. A leap comes in the years
  that its period divides. Each exception is a larger multiple of the period before it, as with our
  4, 100 and 400.
- There are four regular wolves, from the Cub with one leap day to Grandmother, who has extra days,
  an extra month and exceptions to her exceptions. Each has 9,999 numbered calendars, and a par
  that's our own judgment.

### A game

- You can type a number of days, or aim at a month and a year of your own calendar. A number has up
  to 15 digits. They may be grouped in threes by commas or spaces, after a first group of one to
  three that doesn't begin with 0.
- Questions are unlimited, and none is ever struck off. A question counts as one, a showing as
  three, and a repeat as nothing.
- A showing tells you the first day that your calendar gets wrong, or that there's none. The wolf
  only praises or faults the calendar on the sheet while it's the one that he was shown.
- The notebook has each day that you asked about, and for each showing, the first wrong day and the
  day before it. They come once each, and in order.
- Each answer is a dot on the chart. Its *drift* is how many days too soon your calendar reaches the
  wolf's date, which is zero exactly when the dates agree. The ewe's advice comes from your notes
  alone.
- Breaking the seal needs a yes. It tells you the feast and ends the questions, since otherwise you
  could home in on the feast without a calendar.
- You have one answer, and nothing in the game changes after it. A win depends on the number alone.
  If the calendar behind it was wrong, you're still shown where it parts from the wolf's.

### The sheet

- A period may be left blank. A field that holds anything else outside its limits has a *typo*,
  which stays there and is marked. The sheet follows each key, so all else goes by the field's last
  good value, which is 10 if you typed 100. A reload, the final answer or a change of game puts that
  back.
- An exception is left out if the line above it isn't in use, or it isn't a larger multiple of that
  line. The sheet says so.
- While there's a typo or an exception is left out, there's no showing and no count of the days to
  the feast. There's no count if your calendar lacks the feast's date, either. You can still type an
  answer of your own.
- "Use that" puts the count in the answer field, which is emptied if that count changes or goes. A
  number that you've typed or edited is never touched.

### Bells and practice

- A win earns three bells within par, two within twice that, and otherwise one. Each regular wolf
  keeps your record, which is the fewest questions in a win at a first try.
- A calendar is *met* once you've asked about it, made a showing or broken its seal, and it stays
  met for good. An invented one is also met by making a link to it, which would otherwise be a free
  way to try out guesses.
- A new game at a calendar that you've met is *practice*, which earns no bells and sets no record.
  That's settled as the game starts, and making a link afterward doesn't change it, even before the
  first question.
- A numbered calendar is a wolf and a number. Two invented ones are the same if their lengths and
  leap rules are. The two kinds are counted apart, so playing a friend's copy of a numbered puzzle
  doesn't meet that number.
- "New calendar" warns before it throws away an unanswered game. The number that's offered is never
  the one on the table, and is one that you haven't met if that wolf has any left.

### The workshop

- "Be the wolf" opens the workshop. It disturbs no game, and its draft is saved as you type.
- You choose 2 to 12 months, a feast from Year 400 to 999, and a par from 1 to 99. You can have
  extra days, an extra month, both or neither.
- Names are trimmed, have 1 to 12 characters, and all differ. That includes the extra month's, even
  when it's unused. An accented letter or an emoji counts as one character.
- To judge whether a name is blank or repeated, the workshop ignores case and the characters that
  Unicode lists as ignorable by default, takes any run of spaces of any kind as one, and trims
  what's left. The name still keeps those characters and spaces, in the draft and in the link, and
  they count toward its length.
- Names that look alike in any other way are allowed, such as "Moon" with a Latin M and with a
  Cyrillic one. So an inventor who tries can still make two dates hard to tell apart.
- Nothing is corrected for you. A bad field, an exception that doesn't fit, or a feast that doesn't
  exist is marked and explained, and there's no count and no link until it's mended. If you remove
  the feast's month, or that of a leap rule that's in use, you're asked for another.
- "Copy from the table" fills the draft with the names, lengths, leap rules, feast and par of the
  puzzle on the table, whichever wolf is there. That game has to have been answered, rightly or not,
  even if it's practice. Until then the button is off, and says why.
- A copy is an ordinary draft, and making one makes no link and changes no game and no bells. A rule
  that its puzzle doesn't use is as in a new player's draft. The extra month keeps its name even so,
  and the Cub's and Old Grizzle's is "Moon".
- A copy replaces the whole draft, mistakes and all. The page asks first, unless every field reads
  as a new player's does, or as the copy's does. If another tab changes the draft while the question
  is up, nothing is copied.

### Links and the Stranger

- "Make the link" shows a link and copies it, and any change to the draft takes it off the screen.
  It holds the whole puzzle, scrambled, and its length depends on the names alone.
- A link that's cut short, has a character changed, or holds a puzzle that the workshop would refuse
  changes nothing, and the page says so. Once a link has been dealt with, it leaves the address bar.
- A good link seats the Stranger, who plays by the same rules with the inventor's names and par. His
  sheet always offers both leap rules in full, and the ewe takes nothing about his calendar for
  granted. A win at a first try shows its bells, but he keeps no record.
- He has a tab once he has a game, and holds just one. Its own link resumes it, even if it's
  finished. Any other link starts a fresh one, but asks first if his game is begun and unanswered.

### Saving

- The games and the bells are saved in the browser. Each wolf's game waits unchanged while you play
  another, even by opening a link.
- A tab may still show a game or a draft that another tab has changed or put away. A change to it
  there is dropped, and the tab catches up so that you can make it again.
- A save that can't be read, or that breaks the limits of a calendar, a sheet or a game, gives a
  fresh start, with a notice that stays until it's dismissed. Nothing is salvaged, and the next move
  puts the old text aside, under the key `wolf.unread`. A save's records, and its lists of questions
  and of met calendars, are taken on trust.
- A draft that can't be read gives a fresh one, and the workshop says so.
- An old save may not list the calendars that were met. Its games go on as first tries, and count as
  met by the usual rule.
- An old save may have a Stranger's game with blank or repeated names. Each month whose name is
  blank, or repeats an earlier one, is then called by its place, as in "Month 2", or by the next
  number that's free. The game goes on with its notes, and nothing else in the save changes, but its
  old link is refused.

### Screens

- The narrowest screen that's supported is 360 pixels wide. From there up, each field shows any
  number that it allows in full, and "How to play" opens at its title.
- On a phone, a bar along the bottom leads to the question, the notebook and your calendar.

## The code

| In site/src | What it has |
|-|-|
| rules/cycle, year, calendar, parting | The calendar's arithmetic, and its proofs |
| rules/wolf, puzzle | The wolves, and how a calendar is invented from its number |
| rules/names, invention, link | A player's own puzzle, and the code that carries it |
| rules/sheet, game, progress | The player's calendar, one game, and all that's saved |
| rules/notebook, advice | The wolf's replies, the drift, and the ewe's reasoning |
| calendar_field | The number fields that the sheet and the workshop both have |
| typing | What's typed on the sheet, whether it's fit to use, and the count that it gives |
| draft, draft/ | The workshop's draft: editing it, reading it, its mistakes, and a game's copy |
| play, question, inventing | The state of the game, the question and the workshop |
| sharing | A link's address, and what happens when one is opened |
| app | The page's layout, and the claims about what any part of it may call |
| words | Dates, drifts and leap rules in English |
| views/ | Each part of the page, with its styles. The two forms share inputs and rule_fields |
| testing/ | The page tests' helpers, and the screens that they use |

Tests are beside the code that they test. Those that span the page are in saving.tests,
other_tabs.tests, secrets.tests and layout.tests. The calendar and the parting are also compared
with a plain model that writes out every date, and the calendar with our own.

A saved game keeps just its puzzle's number, so a change to how puzzles are invented would change
the games that people have under way. The fingerprints in rules/puzzle.tests catch that, and mustn't
be recorded afresh. The same goes for the old saves in saving.tests, and for the code in
rules/link.tests, since people keep links.

The claims in app.stet stop the page from working out a puzzle for itself, or trying out an answer.
They don't stop code that goes through JSON, to look inside an invention or to ask a made-up game
for its solution.

The page uses Stet's look, dialogs, tabs, toasts, icons and data table. It leaves out tooltips,
since all that's in the chart is in the table too, and undo, since a question can't be unasked and
the sheet is a few plain fields. The workshop's months are a plain list, and not extra/sortable,
since nothing asks for them to be reordered.
