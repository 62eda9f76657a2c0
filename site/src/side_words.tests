import ./drafts { Draft, Stock, line_from, shelf_from }
import ./glossaries { counter_words }
import ./helpers { fixed, fixed_as_typed, fixes_of, read }
import ./pair { measure }
import ./review { review_of }
import ./shelf { usual }
import ./stance { Tolerances }
import ./ticket { read_ticket }

test "a difference isn't evened out when a note or a heading may be asking for it" {
  text = each(
    "L full on 6 eva\nnote customer wants left 6mm higher",
    "#1 Smith wants left 6mm higher\nL full on 6 eva",
  )
  expect review_of(text, Tolerances {}).verdict == :faulty
  expect fixed(text) == []
  expect review_of("{text}\nwant L full 6", Tolerances {}).verdict == :passes
}

test "a side is a whole word, and an initial in a heading isn't one" {
  remark =
    each("#2 R. Wright", "#2 L Holt", "note bright, cleft, leftover", "note Noël, Noe\u{308}l")
  expect fixed("{remark}\nL full on 6 eva").first() == "{remark}\nB full on 6 eva"
}

test "a side in a note doesn't stop a fix that keeps the difference, or that a request backs" {
  expect fixed("B heel off 5 on 9 rubber\nnote left toe scuffed").first()
    == "B heel off 5 on 5 rubber\nnote left toe scuffed"
  expect fixed("want L heel 6\nR heel on 6 eva\nnote left leg").first()
    == "want L heel 6\nL heel on 6 eva\nnote left leg"
}

type Case = lower | upper | capital

const spellings: List<Text> = ["left", "right", "lt", "rt", "l", "r"]
const word_breaks: List<Text> = [" ", "(", ")", "/", "-", ".", ",", "!", "'", "’", "—", "_", "6"]

test "however a remark names a side, no fix changes the difference between the shoes" (
  drafts: List<Draft>,
  letter_case: Case,
  breaks: (u8, u8),
  is_heading: Bool,
  limits: Tolerances,
  drawn: Stock,
) {
  stock = each(usual(), shelf_from(drawn))
  word = spellings[each(0..spellings.size)]
  typed: Text = match letter_case {
    :lower => word
    :upper => word.upper_ascii()
    :capital => "{word[..1].upper_ascii()}{word[1..]}"
  }

  opening = if is_heading and word.size > 1 { "#2 Ito" } else { "note raise" }
  (lead, tail) = (breaks.0 % word_breaks.size, breaks.1 % word_breaks.size)
  work = drafts.filter(draft => draft is not :ask(_, _, _)).first_items(3).map(line_from)
  text = "{opening} it{word_breaks[lead]}{typed}{word_breaks[tail]}up\n{work.join("\n")}"
  before = measure(read_ticket(text))
  for fix in fixes_of(text, limits, stock) {
    after = measure(read_ticket(fix.text))
    expect (after.gap(:heel), after.gap(:ball)) == (before.gap(:heel), before.gap(:ball))
  }
}

test "the side-word rule sees typed sides, and phrases that mean left or right" {
  sided = each("#302 Roy, lft leg is short", "note (LFT)", "note L/R differ", "note left topy")
  taught = counter_words()
  expect side_remarks(read("polish\n{sided}\nnote topy\nL polish", taught: taught)) == [sided]
  expect side_remarks(read("#1 L/R Holt\nlft reheel\nlft polish", taught: taught)).is_empty()
}

test "the side-word rule holds back just the fixes that it would for a built-in side word" {
  remark = each("#302 Roy, lft leg is short", "note L/R differ")
  expect fixed_as_typed("{remark}\nL full on 4 rubber") == []
  expect fixed_as_typed("{remark}\nB heel off 5 on 9").first()
    == "{remark}\nB heel off 5 on 5 rubber"
  expect fixed_as_typed("L polish\nL full on 4 rubber")
    == ["L polish\nL full on 1 rubber", "L polish\nB full on 4 rubber"]
}

test "a phrase for a side in a heading holds back a stack that changes the difference" {
  work = "R full off 4 on 4\nL full off 4 on"
  expect fixed_as_typed("#1 Roy\n{work} 4.5 leather") == ["#1 Roy\n{work} 5 leather"]
  expect fixed_as_typed("#1 Roy, lft leg is short\n{work} 4.5 leather") == []
}
