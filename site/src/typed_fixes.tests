import ./drafts { Draft, Habit, Plies, in_counter_words, like_for_like, loosest, ticket_from }
import ./glossary { Glossary }
import ./helpers { fixed_as_typed, fixes_of }
import ./sample
import ./shelf { usual }
import ./shoe { Place }
import ./ticket { split_batch }
import ./words

test "a fix spells out the phrase that it changes, and no other" {
  lead = "L/R half sole off 4 on topy heavy\nlft heel off 6 on 6 rubber\nR heel off 6 on"
  expect fixed_as_typed("{lead} topy heavy\nL restitch")
    == ["{lead} 6 rubber\nL restitch", "{lead} 2 eva + topy heavy\nL restitch"]
  expect fixed_as_typed("raise lft heel 6 eva\nlft reheel\nR reheel").first()
    == "raise lft heel 6 eva\nlft heel off 5 on 6 eva + 5 rubber\nR reheel"
}

const layer_words: List<(Text, Text)> = [
  ("vibram", "rub"),
  ("and", "+"),
  ("mil", "mm"),
  ("wedge", "6mm EVA"),
  ("six", "6 mm"),
  ("strip", "heel off 5"),
  ("retip", "heel off 6 on 6"),
]

test "a phrase among the marked words stays as typed unless its meaning changes" {
  (typed, expected) = each(
    ("B heel off 5 on 9 Vibram", "B heel off 5 on 5 Vibram"),
    ("B heel off 5mil on 9 mil rubber", "B heel off 5mil on 5 mil rubber"),
    ("B heel on 9 rubber off TOPY  heavy", "B heel on 4 rubber off TOPY  heavy"),
    ("B strip", "B strip on 5 rubber"),
    ("want L heel 6\nL strip on wedge and 6 rub", "want L heel 6\nL strip on wedge and 5 rubber"),
    ("want L heel 6\nL strip on six eva + 3 rub", "want L heel 6\nL strip on six eva + 5 rubber"),
    (
      "want L heel 4 eva\nL heel off 4 on topy heavy",
      "want L heel 4 eva\nL heel off 4 on 4 eva + topy heavy",
    ),
    ("want L heel 6 eva\nL retip", "want L heel 6 eva\nL heel off 6 on 6 eva + 6"),
    ("B heel off 4 on 4 eva + topy heavy", "B heel off 4 on topy heavy"),
    ("B reheel and wedge", "B reheel"),
    ("lft half sole on topy", "B half sole on topy"),
    (
      "polish\nraise lft heel wedge\nL/R reheel",
      "polish\nraise lft heel wedge\nL heel on 6 eva\nL/R reheel",
    ),
  )
  expect fixed_as_typed(typed, lessons: layer_words).first() == expected
}

const missing_words: List<(Text, Text)> = [
  ("pack", "7 eva + 1 rub + 7 rub"),
  ("under", "lift + 7"),
  ("swap", "mm on 7"),
  ("topped", "rub + 1 rub"),
]

test "making up a layer spells out just the phrases whose meaning it changes" {
  (typed, expected) = each(
    ("L/R strip on 7 Vibram", "L/R strip on 4 rubber + 3 Vibram"),
    ("B strip on 7 mil rub", "B strip on 4 rubber + 3 mil rubber"),
    ("B strip on 2 rub and topy heavy", "B strip on 1 rubber + 1 rubber and topy heavy"),
    ("B heel off 8 on 7 topped", "B heel off 8 on 4 rubber + 3 topped"),
    ("B heel off 7 swap rubber", "B heel off 7 mm on 4 rubber + 3 rubber"),
    ("B heel off 15 on pack", "B heel off 15 on 6 eva + 1 rub + 4 rubber + 3 rubber"),
    (
      "B heel off 21 on 7 vibram under rub under vibram",
      "B heel off 21 on 4 rubber lift + 3 vibram lift + 4 rubber lift + 3 rubber lift + 4 rubber + 3 vibram",
    ),
  )
  expect fixed_as_typed(typed, lessons: layer_words + missing_words) == [expected]
}

test "a layer isn't made up if its new words would be misread with an unmarked phrase" {
  lessons: List<(Text, Text)> = [("and", "+"), ("rubber and", "cork +")]
  typed = "B heel off 8 on 7 rub and 1"
  expect fixed_as_typed(typed, lessons: lessons[..1])
    == ["B heel off 8 on 4 rubber + 3 rubber and 1"]
  expect fixed_as_typed(typed, lessons: lessons) == []
}

test "a phrase is spelled out if a fix's words would make it part of a longer one" {
  lessons: List<(Text, Text)> = [("five", "5"), ("five rubber", "4 rubber")]
  typed = "B heel off five on five cork"
  expect fixed_as_typed(typed, lessons: lessons[..1]).first() == "B heel off five on five rubber"
  expect fixed_as_typed(typed, lessons: lessons).first() == "B heel off five on 5 rubber"
}

test "a fix isn't offered if it would be misread with an unmarked phrase" {
  lessons: List<(Text, Text)> = [("foot", "full"), ("B foot", "B")]
  expect fixed_as_typed("L foot on 6", lessons: lessons[..1])
    == ["L foot on 1 rubber", "B foot on 6"]
  expect fixed_as_typed("L foot on 6", lessons: lessons) == ["L foot on 1 rubber"]
}

test "with nothing taught, the sample and drawn tickets keep their fixes" (drafts: List<Draft>) {
  samples = split_batch(sample.batch)
  text = each(ticket_from(drafts.first_items(3)), samples[drafts.size % samples.size])
  expect typed_fixes_for(text, Phrasebook(Glossary()), Tolerances {}, usual())
    == fixes_of(text, Tolerances {}, usual())
}

// Puts "mm" after each thickness that ends in an even figure.
fn with_units(text: Str) -> Text {
  var written = Text(text)
  for figure in [2, 4, 6, 8] { written = written.replace("{figure} ", "{figure} mm ") }
  written
}

test "a drawn ticket gets the same fixes, whichever of its words are made into phrases" (
  drafts: List<Draft>,
  habits: List<Habit>,
  limits: Tolerances,
) {
  text = with_units(ticket_from(drafts.first_items(each(1, 3))))
  (typed, book) = in_counter_words(text, habits)
  (offered, plain) =
    (typed_fixes_for(typed, book, limits, usual()), fixes_of(text, limits, usual()))
  expect offered.map(fix => gist(reading_of(fix.text, book, limits).spelling.spelled))
    == plain.map(fix => gist(fix.text))

  // A fix only changes a side or what goes on, so any other phrase is still there.
  reading = reading_of(typed, book, limits)
  jobs = reading.review.ticket.jobs()
  open = jobs.map(job => job.side_span) + jobs.filter_map(job => job.added_span())
  for it in reading.spelling.replacements {
    if open.any(span => span.start < it.spelled.end and it.spelled.start < span.end) { continue }
    phrase = typed[it.typed.start..it.typed.end]
    expect offered.all(fix => "{fix.text.replace("\n", " ")} ".contains("{phrase} "))
  }
}

test "missing layers are made up alike, whichever of a ticket's words are made into phrases" (
  repairs: List<(Place, Plies)>,
  habits: List<Habit>,
) {
  text = with_units(like_for_like(repairs))
  (typed, book) = in_counter_words(text, habits)
  offered = typed_fixes_for(typed, book, loosest, usual())
  expect offered.map(fix => gist(reading_of(fix.text, book, loosest).spelling.spelled))
    == fixes_of(text, loosest, usual()).map(fix => gist(fix.text))
}

fn gist(text: Str) -> List<List<words.Meaning>> {
  text.trim().lines().map(row => words.meanings(row).filter(it => it != :unit))
}
