// The question that's being put together, before it's asked.
import ./play
import ./words

pub var typed = ""
pub var problem: Text? = none

pub fn retype(text: Str) {
  @typed = text
  @problem = none
}

pub fn submit() {
  day = words.read_days(@typed) else {
    @problem = words.days_problem(@typed)
    return
  }

  play.ask(day)
  retype("")
}
