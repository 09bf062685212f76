// The five wolves, and how tangled each one's calendar is.
import json { Json }
import ./names { Names }

// How many parts a leap rule has: a cycle, an exception to it, and an exception to that.
pub type Depth = absent | cycle | with_skip | with_keep

// The Stranger's row is the most that he may use, since he never tells which he does.
pub table Wolf | title: Str     | extra_days: Depth | extra_month: Depth {
  cub          | "The Cub"      | :cycle            | :absent
  grizzle      | "Old Grizzle"  | :with_skip        | :absent
  countess     | "The Countess" | :absent           | :with_skip
  grandmother  | "Grandmother"  | :with_keep        | :with_skip
  stranger     | "The Stranger" | :with_keep        | :with_keep
}

pub Wolf is Json

// A regular has numbered calendars. The Stranger's calendar, names and par come from a link.
pub type Regular = Wolf where it != :stranger

pub const regulars: List<Regular> = [:cub, :grizzle, :countess, :grandmother]

// Par is the number of questions that earns all three bells.
pub fn Regular.par(self) -> Size {
  match self {
    :cub => 10
    :grizzle => 16
    :countess => 18
    :grandmother => 36
    :stranger => panic("he isn't a regular")
  }
}

fn Regular.month_names(self) -> List<Text> {
  match self {
    :cub => ["Yip", "Nibble", "Pounce", "Snooze"]
    :grizzle => ["Sleet", "Gristle", "Prowl", "Bramble", "Howl"]
    :countess => ["Sorrel", "Parsley", "Mint", "Saffron", "Thyme", "Gravy"]
    :grandmother => ["Bonnet", "Basket", "Thicket", "Latch", "Quilt", "Whisker", "Supper"]
    :stranger => panic("he isn't a regular")
  }
}

pub fn Regular.month_count(self) -> Size { @month_names().size }

// The Cub and Old Grizzle have no extra month, so its name is only seen in a copy of their puzzles.
pub fn Regular.names(self) -> Names {
  extra = match self {
    :countess => "Pudding"
    :grandmother => "Slumber"
    else => "Moon"
  }

  Names { months: @month_names(), extra }
}

pub fn Wolf.next(self) -> Regular? { regulars.get(Int(self) + 1) }
