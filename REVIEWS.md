# Reviews

## 2027-01-09, at 8c4e6e0

One small bug, and five things for the owner to decide.

### What was tried

The released site was played in Chromium, with real clicks and keys.

- 40 random inventions went from the workshop to a friend's answer, and back through a copy to the
  same link. They had 2 to 12 months, lengths of 1 and 99, periods up to 9,999, and names in several
  scripts. Every date, drift, parting and count matched a separate model, up to the last 15-digit day.
- The ticket's cases 1 and 2, and copying over a marked draft on a phone, with a no and with a yes.
- Two tabs at once, damaged saves, full storage, and damaged links. Back, Forward, a reload and a
  second link while a question was up. Double clicks at up to 15 window sizes.
- Nearly 400 questions in one game, and 60 showings that each part near Year 9,999. No step took over
  half a second, and a reload took about one.
- The ewe's advice on some 6,000 wrong calendars, however far off, with the four regular wolves.

### Bug

**1. Two months can have names that read the same, so that two days have one date.**

- **Input:** in the workshop, make two months of 30 days, `Red Moon` and `Red  Moon`, the second
  with two spaces. Put the feast on the 5th of the second, in Year 500. Make the link, open it in
  another browser, and ask 4 and then 34.
- **Right:** the workshop marks the name, or the friend can tell the two apart. SPEC.md says that
  every day maps to exactly one date and back again, and README.md that the names all differ.
- **Seen:** nothing is marked, and the wolf answers both with "5th of Red Moon, Year 1". The
  notebook, the sheet and the wheel show the names alike too. The invitation says "5th of Red Moon,
  Year 500", and 29,944, which is a day with that date, loses as "30 days too early".
- **Also let through:** `Mud` beside `Mud` with a zero-width space (U+200B) after it, and a name that
  is only U+200B, which shows as nothing. So is `Işık` beside `IŞIK`, which differ only in Turkish
  case, though a friend can at least tell those apart.

### For the owner to decide

1. **The days are counted from a sheet whose exception is left out.** At Old Grizzle's No. 1, enter
   24, 38, 40, 22 and 32, with 3 days after Howl every 8 years, except every 33 (for 32). The sheet
   says in red that 33 is left out, and a showing is refused. But once the seal is broken, the form
   says "By your calendar, it's 137,456 days", with "Use that" and no warning of its own, and that
   loses by 81 days. A typo holds the count back. Should this too?
2. **A friend's copy of a numbered puzzle gives away three saved bells.** Lose Grandmother's No. 1,
   copy it, and send the link. The friend loses to the Stranger, and is told 145,272. They visit
   Grandmother, break her seal and answer that: it's a first try, with 0 questions, and her tab keeps
   three bells. README.md does count the two kinds apart, but copying makes this easy to come upon,
   since everyone starts at No. 1.
3. **A reload turns a marked typo into an unmarked number.** Type 350 for Yip, and reload. The field
   reads 35, which the player never chose, and nothing says so. README.md describes this.
4. **A double click on a month's × removes two months,** since the next row moves under the pointer.
   In a copy of the Countess's, one on Parsley's took Mint too. There's no undo.
5. **"Copy from the table" is off until the game is answered,** which the ticket didn't ask for. That
   question is still open, at the top of README.md.

## 2027-01-09, second review, at 75492b1

Two small bugs, both in how the page looks on a small screen, and three things for the owner to
decide. No wrong date, wrong count or lost save was found. The code is as the first review saw it,
so its findings stand.

### What was tried

The released site was played in Chromium, in places that the first review doesn't list.

- The ticket's cases 3 to 6, which all hold.
- The ewe at the Stranger's table. Her advice was followed through 145 random inventions, for some
  6,300 steps, with months of 1 and 99 days and leaps in Year 2. The lengths and slips that she named
  matched a separate model, and she never suggested a question that had already been asked.
- Emulated touch screens from 320 to 412 wide and on their side, where the text and the fields are
  larger than in a narrow window with a mouse. Also short laptop windows, and a dark theme.
- Leaving the page and coming Back, with and without the browser's page cache, after a link or
  another tab had changed the game. Storage that's blocked, or cleared during a game.
- Typing through an input method, undo, the Tab order, and names that run right to left. Odd numbers
  in the question, the aim's year and "New calendar". Links with a query or an escape added, and
  links opened over the help, the workshop, "New calendar" and the seal's question.
- A drift of 18 digits, which was exact, and sorting the notebook.

### Bugs

**1. "How to play" opens at its end, on a phone or a short window.**

- **Input:** on a touch screen of 360 by 640, tap "How to play".
- **Right:** it opens at its title, and the paragraph that says what the game is. It's there for a
  newcomer, who reads it from the top.
- **Seen:** it opens scrolled to the bottom, 545 pixels down, and the first words in sight are "Break
  the seal when you're sure." The title, the goal, and all three paragraphs on finding the months and
  the leaps are above the top. What's left reads like a whole page with "Got it" under it, and only
  the scroll bar says otherwise. It also opens at the bottom at 390 by 844 and 412 by 915, and with a
  mouse at 1366 by 650 and 1280 by 600. At 1400 by 900 it all fits.

**2. On a phone, a period of four digits can't be read in its field on the sheet.**

- **Input:** on a touch screen of 360 by 640, open any link to the Stranger. Under "Extra days", type
  1111, 3333 and 9999 for the three periods.
- **Right:** each field shows its number. README.md allows periods up to 9,999, and an earlier ticket
  has the wolf shown only "the calendar that I can read in the sheet's fields".
- **Seen:** once they're left, the first two fields read "11…" and "33…". A period of 1000 is cut off
  too. The numbers in use are right, and the line below the fields gives them in full. They fit at
  375 wide, and in the workshop.

### For the owner to decide

1. **"Use that" leaves an old count in the answer when the calendar is then mended.** At the Cub's
   No. 1, enter 35, 31, 33 and 29, with 1 day after Snooze every 8 years. Break the seal, press "Use
   that", and then change 8 to 7, as "You can still change your calendar first" invites. The form says
   122,883 days, but the field still holds 122,866, and nothing points that out. "Tell the sheep" loses
   by 17 days, beside "Yours is the same, on every day for ever." Should the form warn of that?
2. **Should a touch screen 320 wide be supported?** The tickets only name 360. At 320, a regular
   wolf's page is 357 wide, with "How to play" and the bottom bar running off the edge. On
   Grandmother's sheet, 256 reads "2..", and the extra days' month reads "B…", which could be Bonnet
   or Basket.
3. **"New calendar" never gives its limits.** 0 and 10000 are refused with only "This isn't valid.",
   and the dialog doesn't say that the numbers run from 1 to 9,999.
