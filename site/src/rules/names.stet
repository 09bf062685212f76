// What a calendar's months are called, and which names an inventor may give them.
import unicode
import ./year { Month }

pub const longest_name = 12

// The extra month has a name even in a calendar that doesn't use it.
pub data Names { months: List<Text>, extra: Text }

pub fn Names.name_of(self, month: Month) -> Text {
  match month {
    :ordinary(index) => @months[index]
    :extra => @extra
  }
}

// Lists every name, with the extra month's last.
pub fn Names.all(self) -> List<Text> { @months + [@extra] }

pub type NameProblem = blank | untrimmed | too_long | repeated

// Says what's wrong with one of these names. An accented letter or an emoji is one character.
pub fn Names.problem_with(self, name: Str) -> NameProblem? {
  if name.is_empty() { return :blank }
  if unicode.trim(name) != name { return :untrimmed }
  if unicode.grapheme_count(name) > longest_name { return :too_long }
  key = unicode.name_key(name)
  if @all().count(other => unicode.name_key(other) == key) > 1 { :repeated } else { none }
}

pub fn Names.are_allowed(self) -> Bool { @all().all(name => @problem_with(name) is none) }

test "a name has 1 to 12 characters as a reader counts them, and differs in more than its case" {
  (name, problem) = each<(Text, NameProblem?)>(
    ("", :blank),
    ("Frost ", :untrimmed),
    ("\u{a0}Frost", :untrimmed),
    ("Thirteen long", :too_long),
    ("mUD", :repeated),
    ("E\u{301}TÉ", :repeated),
    ("F", none),
    ("Ete", none),
    ("Twelve, long", none),
    ("e\u{301}".repeat(12), none),
    ("🐺".repeat(12), none),
  )
  names = Names { months: ["Mud", name], extra: "Été" }
  expect names.problem_with(name) == problem and names.are_allowed() == (problem is none)
}
