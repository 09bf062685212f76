// The four wolves, and how tangled each one's calendar is.
import json { Json }
import ./names { Names }

// How many parts a leap rule has: a cycle, an exception to it, and an exception to that.
pub type Depth = absent | cycle | with_skip | with_keep

// Par is the number of questions that earns all three bells.
pub table Wolf | title: Str     | extra_days: Depth | extra_month: Depth | par: Size {
  cub          | "The Cub"      | :cycle            | :absent            | 10
  grizzle      | "Old Grizzle"  | :with_skip        | :absent            | 16
  countess     | "The Countess" | :absent           | :with_skip         | 18
  grandmother  | "Grandmother"  | :with_keep        | :with_skip         | 36
}

pub Wolf is Json

fn Wolf.month_names(self) -> List<Text> {
  match self {
    :cub => ["Yip", "Nibble", "Pounce", "Snooze"]
    :grizzle => ["Sleet", "Gristle", "Prowl", "Bramble", "Howl"]
    :countess => ["Sorrel", "Parsley", "Mint", "Saffron", "Thyme", "Gravy"]
    :grandmother => ["Bonnet", "Basket", "Thicket", "Latch", "Quilt", "Whisker", "Supper"]
  }
}

pub fn Wolf.month_count(self) -> Size { @month_names().size }

pub fn Wolf.names(self) -> Names {
  Names { months: @month_names(), extra: if self == :countess { "Pudding" } else { "Slumber" } }
}

pub fn Wolf.next(self) -> Wolf? { Wolf.all.get(Int(self) + 1) }
