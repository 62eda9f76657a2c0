import ./drafts { Draft, Habit, in_counter_words, line_from, shelf_for, ticket_from }
import ./glossaries { counter_words, glossary_of }
import ./glossary { Glossary }
import ./helpers { marked_up, read, unmarked }
import ./shelf { usual }
import ./side_words { side_remarks }

test "a ticket is stamped by what its phrases mean, and marked as it's typed" {
  (ready, stop, ask) = ("Ready to cut", "Don't cut", "Ask the counter")
  (expected, stamp) = each(
    ("#301 Ito\nL/R reheel\nPR Half  Sole on TOPY\npolish", ready),
    ("B half sole off 4 on topy heavy", ready),
    ("[reheel]", ask),
    ("B sole on [topys]", ask),
    ("B sole on 3 [topy]", ask),
    ("B sole on 3[topy]", ask),
    ("B reheel, [polish]", ask),
    ("[polish] L heel 5", ask),
    ("B [heal] on topy [polish] [restitch]", ask),
    ("#303\npolish", "No work yet"),
    ("polish\nlft heel off 6 on 6\nR heel [off 6 on topy heavy]\nL restitch", stop),
    ("[lft] half sole [on topy]", stop),
    ("raise lft heel 6 eva\nlft [reheel]\nR reheel", stop),
    ("B sole on topy\nnote also ([reheel])?", ask),
    ("#1 Ito—L/R-[reheel]\nB sole on topy", ask),
    ("B sole on topy\nnote likes topy, no polish", ready),
    ("B sole on topy\nnote topy[#]212", ask),
    ("B sole on topy\npolish\r[L heel]", ask),
  )
  typed = unmarked(expected)
  expect marked_up(typed, taught: counter_words()) == expected
  expect read(typed, taught: counter_words()).review.verdict.label == stamp
}

test "a missing layer is marked by itself, on a ticket that's ready to cut" {
  expected = each(
    "#401 Ito\nB heel off 7 on [7 rubber]",
    "want L heel 8\nL heel off 5 on [8 cork lift] + 5 rub",
    "B sole off 4 on [4.5 lthr]\nB heel off 9 on [9 crepe]",
    "B heel on [7mm, RUB]+1+[7 rubber] off 15",
    "B heel off 8 on [8 rubber]\nB sole off 8 on 8 crepe",
    "B heel off 7 on 7",
    "B heel off 7 rubber on 6 rubber",
    "B heel [off 4 on 9 rubber]",
    "B heel off 7 on 7 rubber\n[sole] on 1",
    "want L heel 7 rubber\nL heel on 7",
  )
  expect marked_up(unmarked(expected), taught: counter_words()) == expected
}

test "a phrase is marked whole if it has any of a missing layer" {
  taught = glossary_of([("seven", "7"), ("pack", "7 eva + 7 rubber"), ("under", "eva + 7")])
  expected = each(
    "B heel off 7 on [seven rubber]",
    "B heel off 14 on [pack]",
    "B heel off 21 on [7 under under rubber]",
    "B heel off 11 on 4 [under rubber]",
    "B heel off 21 on [pack] + [7 crepe]",
  )
  expect marked_up(unmarked(expected), taught: taught) == expected
}

expect read("B half sole off 4 on topy heavy", taught: counter_words()).review.pair.left_ball.added
  == 40

test "a phrase of no height that shares a line is doubted once, and whole" {
  (typed, taught) = ("B heel grip on 2", glossary_of([("heel grip", none)]))
  expect marked_up(typed, taught: taught) == "B [heel grip] on 2"
  expect read(typed, taught: taught).doubts()
    == [Doubt { reason: :shared_line, span: Span { start: 2, end: 11 } }]
}

test "the phrases that were read as shorthand are listed once each" {
  reading = read(
    "#1 raise\nB sole on TOPY + topy\nnote no restitch\npolish\nnote L/R (reheel)",
    taught: counter_words(),
  )
  expect reading.entries_read().map(it => it.phrase) == ["topy", "polish", "L/R", "reheel"]
}

test "a drawn ticket is judged the same, whichever of its words are made into phrases" (
  drafts: List<Draft>,
  habits: List<Habit>,
  limits: Tolerances,
) {
  text = ticket_from(drafts.first_items(5))
  (typed, book) = in_counter_words(text, habits)
  (reading, plain) = (reading_of(typed, book, limits), review_of("{text}\n", limits))
  expect reading.spelling.spelled == "{text}\n" and reading.review == plain
  expect side_remarks(reading) == side_remarks(read(text))

  stock = shelf_for(text)
  expect reading.pieces(stock).map(it => it.kind)
    == marks.cut(text, plain.marks(stock)).map(it => it.kind)
}

test "a ticket that has no taught phrase is judged and marked as ever" (drafts: List<Draft>) {
  text = "{ticket_from(drafts)}\n{each("note left toe", "L heal 5")}"
  reading = read(text, taught: each(Glossary(), counter_words()))
  plain = review_of(text, Tolerances {})
  expect reading.review == plain
    and reading.pieces(usual()) == marks.cut(text, plain.marks(usual()))
  expect side_remarks(reading) == side_remarks(read(text))
}

test "a line that has no side, or a word that isn't taught, stops a ticket in any phrases" (
  drafts: List<Draft>,
  line: Draft,
  habits: List<Habit>,
) {
  (sideless, book) =
    in_counter_words("{ticket_from(drafts.first_items(4))}\n{line_from(line)[2..]}", habits)
  expect reading_of(sideless, book, Tolerances {}).review.verdict == :unread

  (typed, own_book) = in_counter_words(line_from(line), habits)
  spoiled = each("é {typed}", typed.replace("\n", "y\n"), "{typed} x")
  expect reading_of(spoiled, own_book, Tolerances {}).review.verdict == :unread
}
