import ./drafts { Draft, Habit, in_counter_words, ticket_from }
import ./glossary { Entry, Glossary, counter_words }
import ./sample
import ./shelf { usual }
import ./ticket { split_batch }
import ./words

fn fixed(typed: Str, lessons: [(Text, Text)] = []) -> List<Text> {
  var taught = counter_words()
  for (phrase, meaning) in lessons { taught.teach(Entry(phrase, meaning)) }
  typed_fixes_for(typed, Phrasebook(taught), Tolerances {}, usual()).map(fix => fix.text)
}

test "a fix spells out the phrase that it changes, and no other" {
  lead = "L/R half sole off 4 on topy heavy\nlft heel off 6 on 6 rubber\nR heel off 6 on"
  expect fixed("{lead} topy heavy\nL restitch")
    == ["{lead} 6 rubber\nL restitch", "{lead} 2 eva + topy heavy\nL restitch"]
  expect fixed("raise lft heel 6 eva\nlft reheel\nR reheel").first()
    == "raise lft heel 6 eva\nlft heel off 5 on 6 eva + 5 rubber\nR reheel"
}

const layer_words: List<(Text, Text)> = [
  ("vibram", "rub"),
  ("and", "+"),
  ("mil", "mm"),
  ("wedge", "6mm EVA"),
  ("six", "6 mm"),
  ("strip", "heel off 5"),
  ("retip", "heel off 6 on 6"),
]

test "a phrase among the marked words stays as typed unless its meaning changes" {
  (typed, expected) = each(
    ("B heel off 5 on 9 Vibram", "B heel off 5 on 5 Vibram"),
    ("B heel off 5mil on 9 mil rubber", "B heel off 5mil on 5 mil rubber"),
    ("B heel on 9 rubber off TOPY  heavy", "B heel on 4 rubber off TOPY  heavy"),
    ("B strip", "B strip on 5 rubber"),
    ("want L heel 6\nL strip on wedge and 6 rub", "want L heel 6\nL strip on wedge and 5 rubber"),
    ("want L heel 6\nL strip on six eva + 3 rub", "want L heel 6\nL strip on six eva + 5 rubber"),
    (
      "want L heel 4 eva\nL heel off 4 on topy heavy",
      "want L heel 4 eva\nL heel off 4 on 4 eva + topy heavy",
    ),
    ("want L heel 6 eva\nL retip", "want L heel 6 eva\nL heel off 6 on 6 eva + 6"),
    ("B heel off 4 on 4 eva + topy heavy", "B heel off 4 on topy heavy"),
    ("B reheel and wedge", "B reheel"),
    ("lft half sole on topy", "B half sole on topy"),
    (
      "polish\nraise lft heel wedge\nL/R reheel",
      "polish\nraise lft heel wedge\nL heel on 6 eva\nL/R reheel",
    ),
  )
  expect fixed(typed, lessons: layer_words).first() == expected
}

test "the side-word rule holds back just the fixes that it would for a built-in side word" {
  remark = each("#302 Roy, lft leg is short", "note L/R differ")
  expect fixed("{remark}\nL full on 4 rubber") == []
  expect fixed("{remark}\nB heel off 5 on 9").first() == "{remark}\nB heel off 5 on 5 rubber"
  expect fixed("L polish\nL full on 4 rubber")
    == ["L polish\nL full on 1 rubber", "L polish\nB full on 4 rubber"]
}

test "a phrase is spelled out if a fix's words would make it part of a longer one" {
  lessons: List<(Text, Text)> = [("five", "5"), ("five rubber", "4 rubber")]
  typed = "B heel off five on five cork"
  expect fixed(typed, lessons: lessons[..1]).first() == "B heel off five on five rubber"
  expect fixed(typed, lessons: lessons).first() == "B heel off five on 5 rubber"
}

test "a fix isn't offered if it would be misread with an unmarked phrase" {
  lessons: List<(Text, Text)> = [("foot", "full"), ("B foot", "B")]
  expect fixed("L foot on 6", lessons: lessons[..1]) == ["L foot on 1 rubber", "B foot on 6"]
  expect fixed("L foot on 6", lessons: lessons) == ["L foot on 1 rubber"]
}

test "with nothing taught, the sample and drawn tickets keep their fixes" (drafts: List<Draft>) {
  samples = split_batch(sample.batch)
  text = each(ticket_from(drafts.first_items(3)), samples[drafts.size % samples.size])
  expect typed_fixes_for(text, Phrasebook(Glossary()), Tolerances {}, usual())
    == fixes_for(text, Tolerances {}, usual())
}

// Puts "mm" after each thickness that ends in an even figure.
fn with_units(text: Str) -> Text {
  var written = Text(text)
  for figure in [2, 4, 6, 8] { written = written.replace("{figure} ", "{figure} mm ") }
  written
}

test "a drawn ticket gets the same fixes, whichever of its words are made into phrases" (
  drafts: List<Draft>,
  habits: List<Habit>,
  limits: Tolerances,
) {
  text = with_units(ticket_from(drafts.first_items(each(1, 3))))
  (typed, book) = in_counter_words(text, habits)
  (offered, plain) =
    (typed_fixes_for(typed, book, limits, usual()), fixes_for(text, limits, usual()))
  expect offered.map(fix => gist(reading_of(fix.text, book, limits).spelling.spelled))
    == plain.map(fix => gist(fix.text))

  // A fix only changes a side or what goes on, so any other phrase is still there.
  reading = reading_of(typed, book, limits)
  jobs = reading.review.ticket.jobs()
  open = jobs.map(job => job.side_span) + jobs.filter_map(job => job.added_span())
  for it in reading.spelling.replacements {
    if open.any(span => span.start < it.spelled.end and it.spelled.start < span.end) { continue }
    phrase = typed[it.typed.start..it.typed.end]
    expect offered.all(fix => "{fix.text.replace("\n", " ")} ".contains("{phrase} "))
  }
}

fn gist(text: Str) -> List<List<words.Meaning>> {
  text.trim().lines().map(row => words.meanings(row).filter(it => it != :unit))
}
