import test_tabs { css, open_tab }
import ./page_helpers { paste_field }

with test_tabs

test "a pasted batch replaces the bench, until that's undone" {
  tab = open_tab("/")
  tab.click("Paste tickets")
  expect tab.is_disabled("Replace the bench") and tab.is_disabled("Add to the bench")
  tab.type(paste_field, "#1 Ito\nB heel off 5 on 5\n#2 Roy\nsole on 2\n")
  expect tab.has_text(css("dialog"), "Found 2 tickets.")
  tab.click("Replace the bench")
  expect tab.texts(css(".stamp")) == ["Ready to cut", "Ask the counter"]
  tab.click("Undo")
  expect tab.count(css("article")) == 10
}

test "a batch survives the dialog being closed, and is only added once" {
  tab = open_tab("/")
  tab.click("Paste tickets")
  tab.click("Use the sample batch")
  tab.press("escape")
  expect tab.count(css("article")) == 10

  tab.click("Paste tickets")
  tab.click("Add to the bench")
  expect tab.count(css("article")) == 20 and tab.value("Ticket 11").starts_with("#211")
  tab.click("Paste tickets")
  expect tab.value(paste_field) == ""
}

test "a paste on the page opens the dialog, but one in a ticket stays there" {
  tab = open_tab("/")
  tab.paste("Ticket 1", " soon")
  expect tab.count(css("dialog")) == 0
  tab.paste("Cutting list", "#1\nB heel on 1")
  expect tab.value(paste_field) == "#1\nB heel on 1"
}

test "a pasted line after a lone carriage return is checked, and not taken for the heading" {
  tab = open_tab("/")
  tab.paste("Cutting list", "#1 Ito\rwnt L heel 6\nB heel off 5 on 5")
  tab.click("Replace the bench")
  expect tab.texts(css(".stamp")) == ["Ask the counter"]
  expect tab.texts(css("mark")) == ["wnt"]
}

test "a paste on the page doesn't erase a batch that's waiting in the dialog" {
  tab = open_tab("/")
  tab.click("Paste tickets")
  tab.type(paste_field, "#1 Ito\nB heel on 1")
  tab.press("escape")
  tab.paste("Cutting list", "#2 Roy")
  expect tab.value(paste_field) == "#1 Ito\nB heel on 1\n\n#2 Roy"
}

test "whatever is pasted on the page reaches the bench once, as its own ticket" {
  pastes: List<Text> = ["#1\nL heel on 1", "#1\nL heel on 12", "R heel on 1"]
  (first, second) = (pastes[each(0..3)], pastes[each(0..3)])
  tab = open_tab("/")
  tab.paste("Cutting list", first)
  tab.press("escape")
  tab.paste("Cutting list", second)
  tab.click("Replace the bench")

  count = if first == second { 1 } else { 2 }
  expect tab.count(css("article")) == count
  expect tab.value("Ticket 1").ends_with(first) and tab.value("Ticket {count}").ends_with(second)
}
