// A puzzle that a player has invented for a friend.
import json { Json }
import ./calendar { Calendar, Date }
import ./names { Names }
import ./puzzle { Puzzle }

pub const fewest_months = 2

pub type Par = Int where 1 <= it <= 99
pub const par_limits = (1, 99)

// The names and the par are all that the friend is told.
pub type Invention {
  pub readonly names: Names,
  pub readonly par: Par,
  calendar: Calendar,
  feast: Date,
}
  claim 2 <= @names.months.size == @calendar.months.size
  claim 400 <= @feast.year <= 999 and @calendar.day_of(@feast) is not none
  claim @names.are_allowed()

pub Invention is Json

data SavedInvention { names: Names, par: Par, calendar: Calendar, feast: Date }
pub SavedInvention is Json

// An older save may have blank or repeated names. Refusing them would cost the player every game
// and bell, so those months are renamed as it's read.
pub Invention is StandIn {
  fn stand_in(self) -> SavedInvention {
    SavedInvention { names: @names, par: @par, calendar: @calendar, feast: @feast }
  }

  fn from_stand_in(take saved: SavedInvention) -> Invention? {
    invent(saved.names.told_apart(), saved.par, saved.calendar, saved.feast)
  }
}

// The workshop and a link both come through here, so a link can't hold what the workshop refuses.
pub fn invent(names: Names, par: Par, calendar: Calendar, feast: Date) -> Invention? {
  claim (result is not none)
    == (2 <= names.months.size == calendar.months.size
      and names.are_allowed()
      and 400 <= feast.year <= 999
      and calendar.day_of(feast) is not none)
  claim if result is some(made) { made == Invention { names, par, calendar, feast } }

  if not (fewest_months <= names.months.size == calendar.months.size) { return none }
  if not names.are_allowed() or puzzle.with_feast(calendar, feast) is none { return none }
  Invention { names, par, calendar, feast }
}

pub fn Invention.puzzle(self) -> Puzzle {
  claim never panics
  claim result.calendar == @calendar and result.feast == @feast

  puzzle.with_feast(@calendar, @feast) else panic("an invention's feast exists")
}

// Some invented calendars. Two are the same if their lengths and leap rules are, whatever their
// names, feast or par. This keeps them to itself, so that it gives no secret away.
pub type Calendars { known: Set<Calendar> = Set() }

pub Calendars is Json

pub fn Calendars.new() -> Calendars {
  claim every made: Invention { not result.has(made) }

  Calendars {}
}

pub spec fn have_one_calendar(one: Invention, other: Invention) -> Bool {
  one.calendar == other.calendar
}

pub fn Calendars.has(self, made: Invention) -> Bool { @known.has(made.calendar) }

pub fn Calendars.add(edit self, made: Invention) {
  claim every other: Invention {
    @has(other) == ((old self).has(other) or have_one_calendar(other, made))
  }

  @known.add(made.calendar)
}
