// The workshop's state. Its draft is saved apart from the games, so that it can't disturb them.
import router
import storage
import widgets/dialog
import ./draft { Draft, DraftField }
import ./play
import ./rules/names { Names, is_blank }
import ./rules/sheet { RuleKind }
import ./rules/year { Month }
import ./sharing

live saved = storage.slot("wolf.draft", Draft(), on.outside_change: @link = none)

pub live draft = @saved.value
pub live is_draft_lost = @saved.is_unreadable
pub live invention = @draft.invention()

pub live days_left = if @invention is not none and @draft.feast() is some(feast) {
  @draft.calendar()?.day_of(feast)
} else {
  none
}

// A month whose name is blank still has to be called something in a list or a sentence.
pub live called = with_blanks_named(@draft.names())

fn with_blanks_named(typed: Names) -> Names {
  Names {
    months: List.filled_by(typed.months.size, i => if is_blank(typed.months[i]) {
      "Month {i + 1}"
    } else {
      typed.months[i]
    }),
    extra: if is_blank(typed.extra) { "Extra month" } else { typed.extra },
  }
}

// The link to the draft as it stands. Until the browser has said, it isn't known if it was copied.
pub data Link { address: Text, is_copied: Bool? = none }

pub var link: Link? = none

pub action make_link() {
  restart if running

  made = @invention else return
  play.make_link(made)
  address = sharing.address_of(made)
  @link = Link { address }
  is_copied = await Clipboard.write(address)
  if @link is not none { @link = Link { address, is_copied } }
}

// With this in the address, the workshop outlasts a reload, and Back closes it.
pub live is_open = router.query("workshop") is not none

pub fn open() { router.step("/?workshop") }

pub fn close() { router.return_to("/") }

// As in a game, a tab that's fallen behind drops its change and catches up.
fn change_shown(change: pure fn(edit Draft)) {
  @link = none
  shown = @draft
  @saved.change(it => if it == shown { change(edit it) })
}

pub fn type_in(field: DraftField, text: Str) { change_shown(it => it.text(field) = text) }

pub fn place_rule(kind: RuleKind, after: Size) { change_shown(it => it.place_rule(kind, after)) }

pub fn place_feast(month: Month) { change_shown(it => it.feast_month = month) }

pub fn add_month() { change_shown(it => it.add_month()) }

pub fn remove_month(index: Size) { change_shown(it => it.remove_month(index)) }

pub action copy_table() {
  skip if running

  // It saves nothing but the draft, so it changes no game and no bells.
  claim never uses Storage.set except [replace_draft]

  // Whether to ask depends on the draft that would be lost, which this tab may not have seen yet.
  @saved.read_again()
  copied = draft.copy_of(play.current) else return
  before = @draft
  if before == copied { return }
  if before != Draft() {
    is_sure = await dialog.confirm(
      "Replace your draft?",
      detail: "All that's in it will be thrown away, for a copy of the puzzle on the table.",
      accept: "Replace it",
      decline: "Keep my draft",
      is_destructive: true,
    )

    if not is_sure { return }
  }

  replace_draft(before, copied)
}

// Another tab may have changed the draft while the question was up, and that one wasn't given up.
pub fn replace_draft(given_up: Draft, copied: Draft) {
  if @draft == given_up { change_shown(it => it = copy copied) }
}
