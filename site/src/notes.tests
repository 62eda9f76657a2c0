import ./glossaries { counter_words }
import ./glossary { Glossary }
import ./helpers { read }
import ./pair { measure }
import ./shelf { usual }
import ./ticket { read_ticket }

fn said(text: Str, taught: Glossary = Glossary()) -> List<Text> {
  notes_on(read(text, taught: taught), usual()).map(note => note.text)
}

fn advice_for(text: Str) -> Advice {
  reading = read(text)
  advice_on(reading, reading.pieces(usual()))
}

expect said("R full on 2.5")
  == ["Leaves the right 2.5 mm taller at heel and ball, which nobody asked for."]

expect said("B sole on 4") == ["Tips both shoes back by 4 mm."]

expect said(each("B full off 6", "B heel off 5\nB sole off 4"))
  == ["The heel and ball of each shoe would be left bare, with nothing to walk on."]

expect said("B full off 1\nL sole on 1")
  == ["The left heel and the right heel and ball would be left bare, with nothing to walk on."]

expect said("B heel off 5 rubber on 5 cork")
  == ["The heel of each shoe would be left bare, since only cork goes on."]

expect said("B heel off 1\nL heel on 1 cork") == [
  "The left heel would be left bare, since only cork goes on.",
  "The right heel would be left bare, with nothing to walk on.",
]

expect said("L sole off 3") == [
  "The left ball would be left bare, with nothing to walk on.",
  "Leaves the right 3 mm taller at the ball, which nobody asked for.",
  "Tips the left shoe forward by 3 mm.",
]

expect said("keep R full 8\nR full off 8 lift on 5") == [
  "Strips the build-up, and leaves the right shoe 3 mm short.",
  "Asked for the right 8 mm taller at heel and ball, but gets the right 5 mm taller.",
]

expect said("want B heel 4\nB heel on 6") == [
  "The left heel ends up 2 mm higher than asked.",
  "The right heel ends up 2 mm higher than asked.",
]

expect said("drop L full 8\nR full on 8 crepe")
  == ["The build-up stays on the left heel and ball, though the customer wants it gone."]

expect said("#1 Zoë\nsole on 2\nL heal on 9")
  == ["“sole” has no side. Is it L, R or B?", "Can't read “heal”."]

test "an uneven pair's margin points to the words that may be asking for it" {
  expect said("#1 Smith, rt hip\nL full on 6 eva\nnote paid\nnote wants left 6mm higher\n") == [
    "Leaves the left 6 mm taller at heel and ball.",
    "A side is named in “#1 Smith, rt hip” and “note wants left 6mm higher”. If the customer asked for a difference, add a “want” line.",
  ]
  expect said("B sole on 4\nnote left toe scuffed") == ["Tips both shoes back by 4 mm."]
}

test "a pair that passes is only called level if it is" {
  (text, expected) = each(
    ("B full off 9 on 3", "Will stand level at heel and ball. The whole pair also sinks by 6 mm."),
    (
      "B full on 2\nB heel on 1",
      "Will stand level at heel and ball. The whole pair also rises by 2 mm.",
    ),
    ("B heel on 1", "Will stand level at heel and ball."),
    ("R full on 1", "Will stand with the right 1 mm taller at heel and ball (within tolerance)."),
    (
      "keep L heel 6",
      "Will stand with the left 6 mm taller at the heel (as asked), and level at the ball.",
    ),
  )
  expect outcome(measure(read_ticket(text))) == expected
}

test "a sum has a term for each layer at its spot" {
  ticket = read_ticket("B full off 4 on 3 + 1.5\nL heel on 2\nR sole on 9")
  expect terms_at(Spot { side: :left, zone: :heel }, ticket) == "−4 +3 +1.5 +2"
}

test "a sum has a term for each layer that comes off, lift or not" {
  ticket = read_ticket("L heel off 6 lift + 0.5 + 5 on 6 cork lift + 5.5")
  expect terms_at(Spot { side: :left, zone: :heel }, ticket) == "−6 −0.5 −5 +6 +5.5"
}

test "a queried lift's figures are each spot's totals, and spots that agree share a note" {
  expect said("keep L full 2\ndrop L full 1.5\nL full off 3 lift\nB full off 1 lift") == [
    "4 mm of lift comes off the left heel and ball, where “keep” and “drop” lines list only 3.5 mm.",
    "1 mm of lift comes off the right heel and ball, where no “keep” or “drop” line has one.",
  ]
}

test "the margin quotes phrases as they were typed" {
  expect said("polish\nReheel\nB reheel, POLISH\nnote (reheel)", taught: counter_words()) == [
    "“Reheel” has no side. Is it L, R or B?",
    "“POLISH” has no height, so it needs its own line.",
    "“reheel” looks like shorthand. Give it a line of its own, or reword it.",
  ]
}

test "only an unread word that could be a phrase is offered for teaching" {
  text = "B HEAL on 5\nB sole on 1.25\nB so#le on 2\nreheel\nB reheel polish\nB h/s on 2"
  notes = notes_on(read(text, taught: counter_words()), usual())
  expect notes.map(note => note.teachable else "-") == ["HEAL", "-", "-", "-", "-", "h/s"]
}

expect said("B heel off 7 on 7 rubber\nB sole off 9 on 7 rub lift + 2.5 eva + 1 rubber")
  == ["7 mm rubber isn't on the shelf.", "2.5 mm eva isn't on the shelf."]

test "a build-up that comes off by name is stripped, and a leather one is still a tread" {
  stripped = "keep L full 6 cork\nL full off 6 cork + 8 on 8 crepe\nR full off 8 on 2 leather"
  expect said(stripped) == ["Strips the build-up, and leaves the left shoe 6 mm short."]
  expect said("keep L heel 5 leather\nL heel off 5 leather on 5 cork")
    == ["The left heel would be left bare, since only cork goes on."]
}

test "the margin gives the first reason that there's no fix" {
  (text, opening) = each(
    ("L full on 6 eva lift\nnote left leg", "No fix is offered, since it could even out"),
    ("L full on 6 eva lift", "The customer may have asked for this lift"),
    ("B full on 8 cork lift\nnote left leg", "No fix is offered, since a lift goes on"),
    ("B heel off 5 on 9\nnote left leg", "No fix was found"),
    ("B heel off 20 on 20 leather", "No fix can be offered"),
  )
  expect advice_for(text) is :no_fix(advice) | :fixes_or(advice) and advice.starts_with(opening)
}

expect advice_for(each("B heel off 5 on 5", "B full on 6 eva lift")) == :nothing_to_do
