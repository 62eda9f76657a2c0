import ./glossaries { counter_words }
import ./glossary { Entry }

fn spelling_of(typed: Str) -> Spelling {
  var taught = counter_words()
  for (phrase, meaning) in [("thin", "1.8"), ("@", "on"), ("tap", "heel off 1"), ("note-x", "L")] {
    taught.teach(Entry(phrase, Text(meaning)))
  }

  spell_out(typed, Phrasebook(taught))
}

test "each meaning takes its phrase's place, and stays apart from the words beside it" {
  (typed, expected) = each(
    (
      "#1 Zoë\nL/R reheel\nPR Half  Sole on TOPY,",
      "#1 Zoë\nB heel off 5 on 5 rubber\nPR sole on 1.8 rubber,",
    ),
    ("B sole on topy\nheavy", "B sole on 1.8 rubber\nheavy"),
    ("B sole on 3topy+thin5", "B sole on 3 1.8 rubber+1.8 5"),
    ("note (reheel)? sole@thin.", "note (heel off 5 on 5 rubber)? sole on 1.8 ."),
    ("note -x heel on 5", "note -x heel on 5"),
    ("note no polish, topy#212", "note no polish, 1.8 rubber#212"),
  )
  expect spelling_of(typed).spelled == expected
}

test "a line of no height is left out, with or without a side and a part" {
  row = each("polish", " Polish, restitch\r", "L restitch", "polish heels", "lft half sole polish")
  expect spelling_of("#1\n{row}\nlft").spelled == "#1\n\nL"
}

test "any other line keeps its phrases of no height, and one with an odd break keeps them all" {
  row = each(
    "polish L heel 5",
    "L R polish",
    "heel sole polish",
    "keep L polish",
    "polish well",
    "polish\rL heel",
    "B half\rsole",
  )
  expect spelling_of(row).spelled == row
}

expect spelling_of("L tap polish").spelled == "L heel off 1 polish"

test "spelled-out words lead back to the typed ones, with each phrase whole" {
  spelling = spelling_of("polish\nlft reheel + 2 eva + topy é")
  (spelled, expected) = each(
    ("L", "lft"),
    ("off", "reheel"),
    ("5 rubber + 2", "reheel + 2"),
    ("eva + 1.8", "eva + topy"),
    ("é", "é"),
  )
  start = spelling.spelled.bytes.find_bytes(spelled) else panic("those words aren't there")
  span = spelling.source_of(Span { start, end: start + spelled.size }).typed
  expect spelling.typed[span.start..span.end] == expected
}
