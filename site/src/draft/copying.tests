import ../rules/invention { AnyInvention, fen, invented, long_winded, tick_tock }
import ../rules/wolf { regulars }

fn copied(played: Game) -> Draft { copy_of(lost(played)) else panic("the game is over") }

test "there's no copy until the game is answered" {
  var played = each(Game(:cub, 1), Game(:grandmother, 9999), game.with_stranger(fen()))
  expect copy_of(played) is none
  played.make(:showed(played.puzzle().calendar))
  played.break_seal()
  expect copy_of(played) is none
  played.answer(each(1, played.puzzle().days_left))
  expect copy_of(played) is not none
}

test "a copy's unused rules are a new player's, and its extra month keeps its name" {
  expect copied(game.with_stranger(fen())) == fen_draft()
  expect regulars.map(wolf => copied(Game(wolf, 1)).extra_name)
    == ["Moon", "Moon", "Pudding", "Slumber"]
  plain = copied(game.with_stranger(tick_tock()))
  expect plain.extra_name == "Chime"
  expect plain.extra_days == RuleDraft { days: "1", after: 0 }
  expect plain.extra_month == RuleDraft { days: "10", after: 0 }
}

test "a copy of any numbered puzzle is that puzzle" {
  set_time_limit(120s)
  wolf = each(regulars)
  for number in 1..=9999 {
    (draft, secret) = (copied(Game(wolf, number)), puzzle.Puzzle(wolf, number))
    expect draft.invention() == invented(wolf.names(), wolf.par(), secret.calendar, secret.feast)
    expect not is_marked(draft)
  }
}

test "a copy of an invented puzzle is that puzzle, and can be saved" (drawn: AnyInvention) {
  for made in [drawn.build(), long_winded()] {
    draft = copied(game.with_stranger(made))
    expect draft.invention() == made and not is_marked(draft)
    expect json.try_decode<Draft>(json.encode(draft)) == draft
  }
}
