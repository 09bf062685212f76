import ../rules/link { fen_numbers, forged }
import ../rules/names { AnyName }

test "a mistake marks its own field, and no other" {
  (field, text, problem) = each<(DraftField, Text, Problem)>(
    (:name(:ordinary(0)), "  ", :name(:blank)),
    (:name(:extra), "Thirteen long", :name(:too_long)),
    (:calendar(:month(1)), "100", :out_of_limits),
    (:calendar(:length(:extra_month)), "", :out_of_limits),
    (:calendar(:period(:extra_days)), "1", :out_of_limits),
    (:calendar(:skip(:extra_days)), "10,000", :out_of_limits),
    (:calendar(:keep(:extra_days)), "55", :misfit(Misfit { exception: 55, rule: 10 })),
    (:calendar(:skip(:extra_month)), "3", :misfit(Misfit { exception: 3, rule: 3 })),
    (:feast_day, "0", :out_of_limits),
    (:feast_year, "399", :out_of_limits),
    (:feast_year, "1,002", :out_of_limits),
    (:par, "0", :out_of_limits),
    (:par, "100", :out_of_limits),
  )
  var draft = fen_draft()
  draft.text(field) = text
  expect marked(draft) == [field] and draft.problem(field) == problem
  expect draft.missing_feast() is none and draft.invention() is none
}

test "a number field takes just what its message says that it does" {
  field = each(fields_of(Draft()).filter(other => other is not :name(_)))
  (least, most) = field.limits()
  for number in [least - 1, least, most, most + 1] {
    var draft = Draft()
    draft.text(field) = "{number}"

    // A day that no month can have is explained as any other date that doesn't exist.
    is_taken = least <= number <= most or (field == :feast_day and number > most)
    expect (draft.problem(field) == :out_of_limits) == not is_taken
  }
}

test "the workshop and a link take names just if each reads as something of its own" (
  drawn: [AnyName; 4],
) {
  places = [Month.ordinary(0), :ordinary(1), :ordinary(2), :extra]
  var draft = fen_draft()
  for index, name in drawn { draft.text(:name(places[index])) = name.typed() }
  for index, name in drawn {
    expected: Problem? = if name.is_blank() {
      :name(:blank)
    } else if drawn.count(other => other.plain() == name.plain()) > 1 {
      :name(:repeated)
    } else {
      none
    }

    expect draft.problem(:name(places[index])) == expected
  }

  expect (draft.invention() is none) == is_marked(draft)
  expect link.read(forged(fen_numbers, draft.names())) == draft.invention()
  if draft.invention() is some(made) {
    expect made.names.all() == drawn.map(name => Text(unicode.trim(name.typed())))
  }
}

const texts: List<Text> = [
  "", " ", "0", "1", "2", "4", "12", "63", "99", "100", "500", "9,999", "10000", "x", "mud", "EEL",
]

type Edit = type_in(field: u8, text: u8) | add | remove(u8) | place(RuleKind, u8) | move_feast(u8?)

test "there's a puzzle just when nothing is marked, and any draft can be saved" (
  edits: List<Edit>,
) {
  var draft = fen_draft()
  for step in edits {
    (count, fields) = (draft.months.size, fields_of(draft))
    match step {
      :type_in(field, text) =>
        draft.text(fields[Int(field) % fields.size]) = texts[Int(text) % texts.size]
      :add => if count < 12 { draft.add_month() }
      :remove(index) => if count > 2 { draft.remove_month(Int(index) % count) }
      :place(kind, index) => draft.place_rule(kind, Int(index) % count)
      :move_feast(index) =>
        draft.feast_month = index.map(i => Month.ordinary(Int(i) % count)) else Month.extra
    }

    expect is_marked(draft) == (draft.invention() is none)
    expect json.try_decode<Draft>(json.encode(draft)) == draft
  }
}
