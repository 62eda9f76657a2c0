import test_tabs { css, open_tab }
import ./glossaries { counter_words, full_glossary, glossary_of }
import ./page_helpers { add_sheet, cutting_list, open_with, replace_bench }

with test_tabs

// Lifts that are queried.

test "a lift that isn't there is underlined and queried, with no fixes" {
  tab = open_tab("/")
  tab.type("Ticket 1", "#1\nkeep L heel 6 cork\nB heel off 6 lift + 5 on 5 rubber")
  expect tab.texts(css("#ticket-1 .stamp")) == ["Ask the counter"]
  expect tab.texts(css("#ticket-1 mark.kind-unread")) == ["off 6 lift + 5 on 5 rubber"]
  expect tab.texts(css("#ticket-1 .notes li"))
    == ["6 mm of lift comes off the right heel, where no “keep” or “drop” line has one."]
  expect tab.count(css("#ticket-1 .fix")) == 0 and tab.is_visible("#1: Ask the counter")
}

test "a lift that's thicker than its keep is queried with both figures, and no fixes" {
  tab = open_tab("/")
  tab.type("Ticket 1", "keep L heel 2\nL heel off 6 lift + 5 on 6 eva + 5 rubber")
  expect tab.texts(css("#ticket-1 :is(mark.kind-unread, .stamp, .notes li, .fixes)")) == [
    "off 6 lift + 5 on 6 eva + 5 rubber",
    "Ask the counter",
    "6 mm of lift comes off the left heel, where “keep” and “drop” lines list only 2 mm.",
  ]
}

test "a build-up that comes off both shoes by name is queried, in shorthand or in a phrase" {
  layer = each("3 cork", "6 cork", "wedge")
  text = "keep L heel {layer}\nB heel off {layer} + 5 on 5 rubber"
  tab = open_with(glossary_of([("wedge", "3 cork")]))
  tab.type("Ticket 1", text)
  expect tab.texts(css("#ticket-1 :is(mark, .stamp, .fixes)"))
    == ["off {layer} + 5 on 5 rubber", "Ask the counter"]
  expect tab.has_text(css("#ticket-1 .notes"), "mm of lift comes off the right heel")
  expect tab.value("Ticket 1") == text
}

// Bare spots.

test "a bare shoe is underlined, and offered a sheet" {
  tab = open_tab("/")
  tab.type("Ticket 1", "B full off 6")
  expect tab.texts(css("#ticket-1 .stamp")) == ["Don't cut"]
  expect tab.texts(css("#ticket-1 mark.kind-bare")) == ["off 6"]
  expect tab.has_text(css("#ticket-1 .notes"), "left bare")
  expect tab.texts(css("#ticket-1 .fix p")) == ["B full off 6 on 6 rubber"]
}

test "a heel of cork is underlined, and offered rubber" {
  tab = open_tab("/")
  tab.type("Ticket 1", "B heel off 5 rubber on 5 cork")
  expect tab.texts(css("#ticket-1 :is(mark.kind-bare, .stamp, .notes li)")) == [
    "off 5 rubber on 5 cork",
    "Don't cut",
    "The heel of each shoe would be left bare, since only cork goes on.",
  ]

  tab.click("Accept fix 1 for ticket 1")
  expect tab.value("Ticket 1") == "B heel off 5 rubber on 5 rubber"
  expect tab.texts(css("#ticket-1 .stamp")) == ["Ready to cut"]
}

// The fixes on offer.

test "the first fix for each of the sample's mistakes says which sheets and which words" {
  tab = open_tab("/")
  expect tab.texts(css(".fix:first-child small")) == [
    "From the shelf: 3 + 3 mm cork",
    "From the shelf: 6 mm rubber",
    "Reword it, with no new sheet",
    "Reword it, with no new sheet",
    "From the shelf: 10 mm eva",
  ]
  expect tab.texts(css(".fix:first-child del")) == ["4", "4 lthr + 5 rub", "right", "10 eva +"]
  expect tab.texts(css(".fix:first-child ins"))
    == ["3 cork + 3 cork +", "6", "5 rubber", "L", "R full on 10 eva"]
  expect tab.texts(css("#ticket-9 .fix:first-child p"))
    == ["B full off 6 on 10 eva + 6 rubber", "new line: R full on 10 eva"]
}

test "the sample's second fixes are other sheets, or other places for them" {
  expect open_tab("/").texts(css(".fix + .fix ins"))
    == ["6 eva +", "2 eva +", "leather + 1 rubber", "R full on 5 rubber + 5 rubber"]
}

test "a lift that's only put back is offered a fix, and not a want line" {
  text = "keep L heel 6\nL heel off 6 lift + 5 on 6 eva lift + 6 rubber\nR heel off 5 on 5 rubber"
  tab = open_tab("/")
  tab.type("Ticket 1", text)
  expect not tab.has_text(css("#ticket-1"), "“want” line")
  tab.click("Accept fix 1 for ticket 1")
  expect tab.value("Ticket 1") == text.replace("6 rubber", "5 rubber")
  expect tab.texts(css("#ticket-1 .stamp")) == ["Ready to cut"]
}

test "a fix's title names each of its materials" {
  tab = open_tab("/")
  tab.type("Ticket 1", "B sole off 4 on 4.5 lthr\nB heel off 9 on 9 crepe")
  expect tab.texts(css("#ticket-1 .fix small"))
    == ["From the shelf: 5 mm leather and 6 + 3 mm crepe"]
}

test "the one fix shows each line once, as it will be" {
  tab = open_tab("/")
  tab.type("Ticket 1", "B sole off 4 on 4.5 lthr\nB heel off 17 on 9 crepe + 1 + 7 rub")
  expect tab.texts(css("#ticket-1 mark")) == ["4.5 lthr", "9 crepe", "7 rub"]
  expect tab.count(css("#ticket-1 .fix")) == 1
  expect tab.texts(css("#ticket-1 .fix p")) == [
    "B sole off 4 on 4.5 lthr 5 leather",
    "B heel off 17 on 9 crepe + 1 + 7 rub 6 crepe + 3 crepe + 1 + 4 rubber + 3 rubber",
  ]
}

// Why there's no fix.

test "a ticket with no fix says why" {
  tab = open_tab("/")
  tab.type("Ticket 1", "L full on 6 eva lift")
  expect tab.has_text(css("#ticket-1"), "may have asked for this lift")
  tab.type("Ticket 1", "L full on 6 eva\nnote customer wants left 6mm higher")
  expect tab.texts(css("#ticket-1 :is(.stamp, .notes li, .aside, .fixes)")) == [
    "Don't cut",
    "Leaves the left 6 mm taller at heel and ball.",
    "A side is named in “note customer wants left 6mm higher”. If the customer asked for a difference, add a “want” line.",
    "No fix is offered, since it could even out what the customer wants.",
  ]
  tab.type("Ticket 1", "L heel off 90")
  expect tab.has_text(css("#ticket-1"), "No fix was found")
}

test "a ticket that can't be judged is told what to do next, and has no fixes" {
  (text, advice) = each(
    (
      "B heel off 5 on 5 rubber\nsole on 2",
      "The sums leave out each marked line, so this pair hasn't been checked.",
    ),
    (
      "keep L heel 6\nB heel off 6 lift + 5 on 5 rubber",
      "Ask what lifts the pair has. Then correct the marked words, or the “keep” and “drop” lines.",
    ),
    ("#1 Ito", "Add a line of work, such as “B heel off 5 on 5 rubber”."),
  )
  tab = open_tab("/")
  tab.type("Ticket 1", text)
  expect tab.texts(css("#ticket-1 :is(.aside, .fixes)")) == [advice]
}

test "a heading with a phrase for a side holds back the fixes, and is quoted as typed" {
  tab = open_with(counter_words())
  tab.type("Ticket 1", "#302 Roy, lft leg is short\nL full on 4 rubber")
  expect tab.texts(css("#ticket-1 :is(.stamp, .fixes)")) == ["Don't cut"]
  expect tab.has_text(css("#ticket-1 .notes"), "A side is named in “#302 Roy, lft leg is short”.")
}

test "a missing layer with no fix stays marked, and is left to be chosen by hand" {
  (lead, layer, reason) = each(
    ("B heel off 20 on", "20 leather", "No fix can be offered from your shelf."),
    ("B full on", "8 cork lift", "No fix is offered, since a lift goes on with no “want” line."),
  )
  tab = open_tab("/")
  tab.type("Ticket 1", "{lead} {layer}")
  expect tab.texts(css("#ticket-1 :is(mark, .stamp, .fixes)"))
    == [layer, "Ready to cut", "{reason} Choose the sheets by hand."]
}

// Wrong sides.

test "a wanted lift's wrong side is underlined, and changing it leaves one lift to cut" {
  set_time_limit(120s)
  lead = "#501 Ito\nwant L heel 6\nB heel off 5 on 5 rubber"
  tab = open_tab("/")
  replace_bench(tab, "{lead}\nB heel on 6 eva lift")
  expect tab.texts(css("mark, .stamp")) == ["B", "on 6 eva lift", "Don't cut"]
  expect tab.texts(css(".fix :is(del, ins)")) == ["B", "L"]

  tab.click("Accept fix 1 for ticket 1")
  expect tab.value("Ticket 1") == "{lead}\nL heel on 6 eva lift"
  expect tab.texts(css("mark, .stamp")) == ["Ready to cut"]
  expect cutting_list(tab) == [
    "Rubber, 5 mm", "2", "0", "0", "#501",
    "EVA, 6 mm", "1", "0", "0", "#501",
  ]

  tab.click("Undo fix on ticket 1")
  expect tab.value("Ticket 1") == "{lead}\nB heel on 6 eva lift"
}

test "a wrong side in a phrase is underlined, and its fix leaves the other phrases as typed" {
  lead = "want L heel 6\nL/R heel off 5 on 5 rubber"
  tab = open_with(glossary_of([("L/R", "B"), ("wedge", "6 eva lift")]))
  tab.type("Ticket 1", "{lead}\nL/R heel on wedge")
  expect tab.texts(css("#ticket-1 :is(mark, .stamp)")) == ["L/R", "on wedge", "Don't cut"]
  expect tab.texts(css("#ticket-1 .marks > :nth-child(3)")) == ["heel"]

  tab.click("Accept fix 1 for ticket 1")
  expect tab.value("Ticket 1") == "{lead}\nL heel on wedge"
  expect tab.texts(css("#ticket-1 .stamp")) == ["Ready to cut"]
}

test "a wrong side is changed first once its sheet is on the shelf" {
  tab = open_tab("/")
  tab.type("Ticket 1", "want B heel 7\nL heel on 7 eva")
  expect tab.texts(css("#ticket-1 .fix:first-child p"))
    == ["new line: R heel on 4 leather + 3 leather"]

  tab.click("Shelf")
  add_sheet(tab, "EVA", "7")
  expect tab.texts(css("#ticket-1 .fix p")) == ["L B heel on 7 eva", "new line: R heel on 7 eva"]
  tab.click("Accept fix 1 for ticket 1")
  expect tab.value("Ticket 1") == "want B heel 7\nB heel on 7 eva"
  expect tab.texts(css("#ticket-1 .stamp")) == ["Ready to cut"]
}

// Missing layers.

test "a missing sheet is made up for the cutting list, and Undo fix brings back its mark" {
  set_time_limit(120s)
  text = "#401 Ito\nB heel off 7 on 7 rubber"
  tab = open_tab("/")
  replace_bench(tab, text)
  expect tab.texts(css("mark, .stamp, .notes li, .fix small")) == [
    "7 rubber",
    "Ready to cut",
    "7 mm rubber isn't on the shelf.",
    "Will stand level at heel and ball.",
    "From the shelf: 4 + 3 mm rubber",
  ]

  expect cutting_list(tab) == ["Rubber, 7 mm not on the shelf", "2", "0", "0", "#401"]

  tab.click("Accept fix 1 for ticket 1")
  expect tab.value("Ticket 1") == "#401 Ito\nB heel off 7 on 4 rubber + 3 rubber"
  expect tab.texts(css("mark, .stamp, .fixes")) == ["Ready to cut"]
  expect cutting_list(tab) == [
    "Rubber, 3 mm", "2", "0", "0", "#401",
    "Rubber, 4 mm", "2", "0", "0", "#401",
  ]

  tab.click("Undo fix on ticket 1")
  expect tab.value("Ticket 1") == text and tab.texts(css("mark.kind-missing")) == ["7 rubber"]
}

test "only a named layer going on a ticket that's ready is missing" {
  tab = open_tab("/")
  tab.type("Ticket 1", each("B heel off 7 on 7", "B heel off 7 rubber on 6 rubber"))
  expect tab.texts(css("#ticket-1 :is(mark, .stamp, .fixes)")) == ["Ready to cut"]
  tab.type("Ticket 1", "B heel off 4 on 9 rubber")
  expect tab.texts(css("#ticket-1 :is(mark, .stamp, .notes li)"))
    == ["off 4 on 9 rubber", "Don't cut", "Tips both shoes forward by 5 mm."]
}

test "a phrase with a missing layer is underlined, and spelled out by the fix" {
  tab = open_with(glossary_of([("L/R", "B"), ("reheel", "heel off 8 on 8 rubber")]))
  tab.type("Ticket 1", "L/R reheel")
  expect tab.texts(css("#ticket-1 :is(mark, .stamp)")) == ["reheel", "Ready to cut"]
  tab.click("Accept fix 1 for ticket 1")
  expect tab.value("Ticket 1") == "L/R heel off 8 on 4 rubber + 4 rubber"
}

// Taught phrases.

test "words are taught from the margin, and the ticket's text is left alone" {
  tab = open_tab("/")
  text = tab.value("Ticket 8")
  for (word, meaning) in [("heal", "heel"), ("thin", "1.8")] {
    tab.click("Teach “{word}” from ticket 8")
    expect tab.value("Phrase") == word and tab.is_focused("Meaning")
    tab.type("Meaning", meaning)
    tab.press("enter")
  }

  expect tab.texts(css("#ticket-8 .stamp")) == ["Ready to cut"] and tab.value("Ticket 8") == text
  expect tab.texts(css(".phrases-read li")) == ["heal = heel", "thin = 1.8"]
  expect tab.is_visible("4 of 10 pairs ready to cut")
}

test "Teach brings the form into sight, on a phone and under a long list" {
  set_time_limit(120s)
  tab = open_with(full_glossary())
  tab.type("Ticket 1", "B heal on 2")
  for width in [340, 1400] {
    tab.resize(width, 700)
    tab.click("Words")
    tab.focus("Forget grade tj")
    tab.click("Teach “heal” from ticket 1")
    for control in ["Phrase", "Meaning", "Add phrase"] {
      box = tab.bounding_box(control)
      masthead = tab.bounding_box(css(".masthead"))
      expect box.y >= max(masthead.y + masthead.height, 0.0) and box.y + box.height <= 700.0
    }

    expect not tab.overflows_horizontally(css("html"))
  }
}

test "a fix spells out only the phrase that it changes, and Undo fix brings that back" {
  lead = "L/R half sole off 4 on topy heavy\nlft heel off 6 on 6 rubber\nR heel off 6 on"
  tab = open_with(counter_words())
  tab.type("Ticket 1", "{lead} topy heavy\nL restitch")
  expect tab.texts(css("#ticket-1 :is(mark, .stamp)")) == ["off 6 on topy heavy", "Don't cut"]
  expect tab.texts(css("#ticket-1 .fix:first-child :is(del, ins)")) == ["topy heavy", "6 rubber"]
  expect tab.texts(css("#ticket-1 .phrases-read li"))
    == ["L/R = B", "half sole = sole", "topy heavy = 4 rubber", "lft = L", "restitch = No height"]

  tab.click("Accept fix 1 for ticket 1")
  expect tab.value("Ticket 1") == "{lead} 6 rubber\nL restitch"
  tab.click("Undo fix on ticket 1")
  expect tab.value("Ticket 1") == "{lead} topy heavy\nL restitch"
}

test "a build-up that's asked for in phrases is supplied" {
  tab = open_with(counter_words())
  tab.type("Ticket 1", "raise lft heel 6 eva\nlft reheel\nR reheel")
  tab.click("Accept fix 1 for ticket 1")
  expect tab.texts(css("#ticket-1 :is(.stamp, .notes li)")) == [
    "Ready to cut",
    "Will stand with the left 6 mm taller at the heel (as asked), and level at the ball.",
  ]
}
