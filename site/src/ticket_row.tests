import test_tabs { css, open_tab }
import ./glossary { counter_words }
import ./words_panel { open_with }

with test_tabs

test "words are taught from the margin, and the ticket's text is left alone" {
  tab = open_tab("/")
  text = tab.value("Ticket 8")
  for (word, meaning) in [("heal", "heel"), ("thin", "1.8")] {
    tab.click("Teach “{word}” from ticket 8")
    expect tab.value("Phrase") == word and tab.is_focused("Meaning")
    tab.type("Meaning", meaning)
    tab.press("enter")
  }

  expect tab.texts(css("#ticket-8 .stamp")) == ["Ready to cut"] and tab.value("Ticket 8") == text
  expect tab.texts(css(".phrases-read li")) == ["heal = heel", "thin = 1.8"]
  expect tab.is_visible("4 of 10 pairs ready to cut")
}

test "Teach brings the form into sight, on a phone and under a long list" {
  set_time_limit(120s)
  tab = open_with(glossary.full_glossary())
  tab.type("Ticket 1", "B heal on 2")
  for width in [340, 1400] {
    tab.resize(width, 700)
    tab.click("Words")
    tab.focus("Forget grade tj")
    tab.click("Teach “heal” from ticket 1")
    for control in ["Phrase", "Meaning", "Add phrase"] {
      box = tab.bounding_box(control)
      masthead = tab.bounding_box(css(".masthead"))
      expect box.y >= max(masthead.y + masthead.height, 0.0) and box.y + box.height <= 700.0
    }

    expect not tab.overflows_horizontally(css("html"))
  }
}

test "a fix spells out only the phrase that it changes, and Undo fix brings that back" {
  lead = "L/R half sole off 4 on topy heavy\nlft heel off 6 on 6 rubber\nR heel off 6 on"
  tab = open_with(counter_words())
  tab.type("Ticket 1", "{lead} topy heavy\nL restitch")
  expect tab.texts(css("#ticket-1 :is(mark, .stamp)")) == ["off 6 on topy heavy", "Don't cut"]
  expect tab.texts(css("#ticket-1 .fix:first-child :is(del, ins)")) == ["topy heavy", "6 rubber"]
  expect tab.texts(css("#ticket-1 .phrases-read li"))
    == ["L/R = B", "half sole = sole", "topy heavy = 4 rubber", "lft = L", "restitch = No height"]

  tab.click("Accept fix 1 for ticket 1")
  expect tab.value("Ticket 1") == "{lead} 6 rubber\nL restitch"
  tab.click("Undo fix on ticket 1")
  expect tab.value("Ticket 1") == "{lead} topy heavy\nL restitch"
}

test "a build-up that's asked for in phrases is supplied" {
  tab = open_with(counter_words())
  tab.type("Ticket 1", "raise lft heel 6 eva\nlft reheel\nR reheel")
  tab.click("Accept fix 1 for ticket 1")
  expect tab.texts(css("#ticket-1 :is(.stamp, .notes li)")) == [
    "Ready to cut",
    "Will stand with the left 6 mm taller at the heel (as asked), and level at the ball.",
  ]
}

test "a heading with a phrase for a side holds back the fixes, and is quoted as typed" {
  tab = open_with(counter_words())
  tab.type("Ticket 1", "#302 Roy, lft leg is short\nL full on 4 rubber")
  expect tab.texts(css("#ticket-1 :is(.stamp, .fixes)")) == ["Don't cut"]
  expect tab.has_text(css("#ticket-1 .notes"), "A side is named in “#302 Roy, lft leg is short”.")
}
