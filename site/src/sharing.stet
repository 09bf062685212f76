// The links that carry an invented puzzle from one player to another.
import browser
import router
import widgets/dialog
import widgets/toasts
import ./play
import ./rules/invention { Invention }
import ./rules/link

// A browser never sends what follows the # to a server.
const lead = "wolf="

pub fn address_of(made: Invention) -> Text { "{window.origin}/#{lead}{link.code_of(made)}" }

// A link stays in the address until it's been dealt with, so a reload during the question asks it
// again, and a reload afterward doesn't.
task open_link {
  restart on router.fragment()

  fragment = router.fragment()
  if fragment.is_empty() { return }
  report_unreadable_link.stop()
  if fragment.strip_prefix(lead) is some(code) and link.read(code) is some(made) {
    await welcome(made)
  } else {
    report_unreadable_link()
  }

  router.replace("/")
}

// A toast that has a button goes when its action is stopped, so it can't be taken for the next
// link's.
action report_unreadable_link() {
  restart if running

  _ = await toasts.show_with_button(
    "That link can't be read, so nothing has changed. Ask your friend to send it again.",
    "OK",
    kind: :warning,
    duration: 0s,
  )
}

fn welcome(made: Invention) {
  // Pasting a link into an open page is a move like Back, which would decline the question at once.
  await sleep(0s)

  if play.seat(made, none) { return }

  // If another tab plays on while the question is up, it's asked again.
  loop {
    staked = play.progress.at_stake(made)
    is_sure = await dialog.confirm(
      "Replace the Stranger's puzzle?",
      detail: "This link has a different one. You haven't answered the last, and your notes on it will be thrown away.",
      accept: "Replace it",
      decline: "Keep my game",
      is_destructive: true,
    )
    if not is_sure or play.seat(made, staked) { return }
  }
}
