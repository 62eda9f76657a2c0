import test_tabs { css, open_tab }
import ./glossaries { counter_words, full_glossary }
import ./page_helpers { add_phrase, cutting_list, open_with, replace_bench }

with test_tabs

test "phrases are added, kept, changed and forgotten, and the bench follows them" {
  text = "#301 Ito\nL/R reheel\nPR Half  Sole on TOPY\npolish"
  tab = open_tab("/")
  replace_bench(tab, text)
  expect tab.has_text(css(".legend"), "Words tab")
  tab.click("Words")
  expect tab.is_visible("Nothing is taught yet.")
  add_phrase(tab, "topy", "1.8 rubber")
  add_phrase(tab, "reheel", "heel off 5 on 5 rubber")
  add_phrase(tab, "half sole", "sole")
  add_phrase(tab, "L/R", "B")
  tab.type("Phrase", "polish")
  tab.click(css("[type=checkbox]"))
  tab.click("Add phrase")
  expect tab.texts(css(".stamp")) == ["Ready to cut"]

  tab.reload()
  expect tab.texts(css(".stamp")) == ["Ready to cut"]
  tab.click("Copy all")
  expect tab.copied() == text
  tab.click("Words")
  expect tab.texts(css(".taught li")) == [
    "half sole sole",
    "L/R B",
    "polish No height",
    "reheel heel off 5 on 5 rubber",
    "topy 1.8 rubber",
  ]

  tab.click("Change topy")
  expect tab.value("Meaning") == "1.8 rubber"
  tab.type("Meaning", "5 rubber")
  tab.click("Save change")
  expect tab.texts(css(".stamp, .notes li")) == ["Don't cut", "Tips both shoes back by 5 mm."]

  tab.click("Forget topy")
  expect tab.texts(css("mark, .stamp")) == ["TOPY", "Ask the counter"]
  expect tab.value("Ticket 1") == text
}

test "the cutting list has the pieces that phrases stand for" {
  set_time_limit(120s)
  tab = open_with(counter_words())
  replace_bench(tab, "#301 Ito\nL/R reheel\nPR Half  Sole on TOPY\npolish")
  expect cutting_list(tab) == [
    "Rubber, 1.8 mm", "0", "2", "0", "#301",
    "Rubber, 5 mm", "2", "0", "0", "#301",
  ]
}

test "a refusal gives its reason, and leaves the typing and the list as they were" {
  tab = open_with(counter_words())
  tab.click("Words")
  listed = tab.texts(css(".taught li"))
  for (phrase, meaning, reason) in [
    ("TOPY", "2 rubber", "already taught"),
    ("resole ", "B sole  off 4 on 4", "one side word alone"),
    ("grip", "topy", "“topy” isn't a built-in word"),
    ("thin", "", "Give a meaning"),
  ] {
    add_phrase(tab, phrase, meaning)
    expect tab.has_text(css("form [role=alert]"), reason)
    expect tab.value("Phrase") == phrase and tab.value("Meaning") == meaning
    expect tab.texts(css(".taught li")) == listed
  }

  add_phrase(tab, "left shoe", "L")
  expect tab.count(css("form [role=alert]")) == 0 and tab.value("Phrase") == ""
  expect tab.is_visible("10 of 200 phrases")
}

test "a 201st phrase is refused until another is forgotten" {
  tab = open_with(full_glossary())
  tab.click("Words")
  add_phrase(tab, "topy", "1.8")
  expect tab.is_visible("The list holds 200 phrases. Forget one to make room.")
  tab.click("Forget grade aa")
  tab.click("Add phrase")
  expect tab.is_visible("200 of 200 phrases") and tab.is_visible("Change topy")
}

test "two tabs that teach at once keep each other's phrases" {
  (one, other) = (open_tab("/"), open_tab("/"))
  for tab in [one, other] { tab.click("Words") }
  other.type("Phrase", "thin")
  other.type("Meaning", "1.8")
  add_phrase(one, "heal", "heel")
  other.click("Add phrase")
  for tab in [one, other] {
    expect tab.texts(css(".taught li")) == ["heal heel", "thin 1.8"]
    expect tab.is_visible("#218: Ready to cut")
  }
}
