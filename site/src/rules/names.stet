// What a calendar's months are called, and which names an inventor may give them.
import unicode
import ./year { Month }

pub const longest_name = 12

// The extra month has a name even in a calendar that doesn't use it.
pub data Names { months: List<Text>, extra: Text }

pub fn Names.name_of(self, month: Month) -> Text {
  match month {
    :ordinary(index) => @months[index]
    :extra => @extra
  }
}

// Lists every name, with the extra month's last.
pub fn Names.all(self) -> List<Text> { @months + [@extra] }

// Two names are the same if their keys are. A key leaves out case, the characters that Unicode
// lists as ignorable, and all spaces but one between each pair of words.
fn key_of(name: Str) -> Text {
  var visible = ""
  for character in name.chars {
    if not unicode.is_default_ignorable(character) { visible.push_char(character) }
  }

  unicode.name_key(unicode.words(visible).join(" "))
}

pub fn is_blank(name: Str) -> Bool { key_of(name).is_empty() }

fn count_same(names: [Text], name: Str) -> Int {
  key = key_of(name)
  names.count(other => key_of(other) == key)
}

pub type NameProblem = blank | untrimmed | too_long | repeated

// Says what's wrong with one of these names. An accented letter or an emoji is one character.
pub fn Names.problem_with(self, name: Str) -> NameProblem? {
  if is_blank(name) { return :blank }
  if unicode.trim(name) != name { return :untrimmed }
  if unicode.grapheme_count(name) > longest_name { return :too_long }
  if count_same(@all(), name) > 1 { :repeated } else { none }
}

pub fn Names.are_allowed(self) -> Bool {
  // No month goes unnamed, and no two share a name, so no two days share a date.
  claim if result {
    every later, name in @all() {
      key_of(name) != "" and every earlier in 0..later { key_of(@all()[earlier]) != key_of(name) }
    }
  }

  @all().all(name => @problem_with(name) is none)
}

// Gives "Month 4", say, or the first after it that isn't taken.
pub fn Names.unused_from(self, first: Int) -> Text {
  var number = first
  while count_same(@all(), "Month {number}") > 0 { number += 1 }
  "Month {number}"
}

// Renames each month whose name is blank, or is the same as an earlier one's.
pub fn Names.told_apart(self) -> Names {
  var names = copy self
  for index, name in @all() {
    if not is_blank(name) and count_same(@all()[..index], name) == 0 { continue }
    unused = names.unused_from(index + 1)
    if index < @months.size { names.months[index] = unused } else { names.extra = unused }
  }

  names
}

test "a name has 1 to 12 characters as a reader counts them, and differs in more than its case" {
  (name, problem) = each<(Text, NameProblem?)>(
    ("", :blank),
    ("Frost ", :untrimmed),
    ("\u{a0}Frost", :untrimmed),
    ("Thirteen long", :too_long),
    ("mUD", :repeated),
    ("E\u{301}TÉ", :repeated),
    ("F", none),
    ("Ete", none),
    ("Twelve, long", none),
    ("e\u{301}".repeat(12), none),
    ("🐺".repeat(12), none),
  )
  names = Names { months: ["Mud", name], extra: "Été" }
  expect names.problem_with(name) == problem and names.are_allowed() == (problem is none)
}
