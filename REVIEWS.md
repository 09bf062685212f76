# Reviews

## 2027-01-09, at 8c4e6e0

One small bug, and five things for the owner to decide.

### What was tried

The released site was played in Chromium, with real clicks and keys.

- 40 random inventions went from the workshop to a friend's answer, and back through a copy to the
  same link. They had 2 to 12 months, lengths of 1 and 99, periods up to 9,999, and names in several
  scripts. Every date, drift, parting and count matched a separate model, up to the last 15-digit day.
- The ticket's cases 1 and 2, and copying over a marked draft on a phone, with a no and with a yes.
- Two tabs at once, damaged saves, full storage, and damaged links. Back, Forward, a reload and a
  second link while a question was up. Double clicks at up to 15 window sizes.
- Nearly 400 questions in one game, and 60 showings that each part near Year 9,999. No step took over
  half a second, and a reload took about one.
- The ewe's advice on some 6,000 wrong calendars, however far off, with the four regular wolves.

### Bug

**1. Two months can have names that read the same, so that two days have one date.**

- **Input:** in the workshop, make two months of 30 days, `Red Moon` and `Red  Moon`, the second
  with two spaces. Put the feast on the 5th of the second, in Year 500. Make the link, open it in
  another browser, and ask 4 and then 34.
- **Right:** the workshop marks the name, or the friend can tell the two apart. SPEC.md says that
  every day maps to exactly one date and back again, and README.md that the names all differ.
- **Seen:** nothing is marked, and the wolf answers both with "5th of Red Moon, Year 1". The
  notebook, the sheet and the wheel show the names alike too. The invitation says "5th of Red Moon,
  Year 500", and 29,944, which is a day with that date, loses as "30 days too early".
- **Also let through:** `Mud` beside `Mud` with a zero-width space (U+200B) after it, and a name that
  is only U+200B, which shows as nothing. So is `Işık` beside `IŞIK`, which differ only in Turkish
  case, though a friend can at least tell those apart.

### For the owner to decide

1. **The days are counted from a sheet whose exception is left out.** At Old Grizzle's No. 1, enter
   24, 38, 40, 22 and 32, with 3 days after Howl every 8 years, except every 33 (for 32). The sheet
   says in red that 33 is left out, and a showing is refused. But once the seal is broken, the form
   says "By your calendar, it's 137,456 days", with "Use that" and no warning of its own, and that
   loses by 81 days. A typo holds the count back. Should this too?
2. **A friend's copy of a numbered puzzle gives away three saved bells.** Lose Grandmother's No. 1,
   copy it, and send the link. The friend loses to the Stranger, and is told 145,272. They visit
   Grandmother, break her seal and answer that: it's a first try, with 0 questions, and her tab keeps
   three bells. README.md does count the two kinds apart, but copying makes this easy to come upon,
   since everyone starts at No. 1.
3. **A reload turns a marked typo into an unmarked number.** Type 350 for Yip, and reload. The field
   reads 35, which the player never chose, and nothing says so. README.md describes this.
4. **A double click on a month's × removes two months,** since the next row moves under the pointer.
   In a copy of the Countess's, one on Parsley's took Mint too. There's no undo.
5. **"Copy from the table" is off until the game is answered,** which the ticket didn't ask for. That
   question is still open, at the top of README.md.
