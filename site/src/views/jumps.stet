// On a phone, a bar that puts each part of a round one tap away.
import ../play

// Scrolls to where a part begins, and further if the window is too short to show what it's for.
fn jump(start: Str, wanted: Str) {
  Window.scroll_to(start)
  Window.scroll_into_view(wanted)
}

pub view Jumps(has_notebook: Bool) {
  <nav aria-label="Jump to">
    match play.current.stage {
      :asking => <button on.click={jump("speech", "question")}>"Question"</button>
      :invited => <button on.click={jump("speech", "answer")}>"Answer"</button>
      :answered(_) => <button on.click={jump("speech", "verdict")}>"Verdict"</button>
    }
    <button disabled={not has_notebook} on.click={Window.scroll_to("notebook")}>"Notebook"</button>
    <button on.click={jump("sheet", "months")}>"Your calendar"</button>
  </nav>
}
