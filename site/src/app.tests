import test_tabs { css, open_tab }
import ./page_helpers { replace_bench }

with test_tabs

test "README.md's example gets the stamp and the fix that it shows" {
  text = """
    #301 Mrs Okafor, brown brogues
    keep L heel 6 cork
    L heel off 6 lift + 5 on 5 rubber
    R heel off 5 on 5 rubber
    note collecting Friday
    """

  // README.md indents it, and it may be pasted with or without that.
  tab = open_tab("/")
  replace_bench(tab, each(text, "    " + text.replace("\n", "\n    ")))
  expect tab.texts(css("mark, .stamp, .fix:first-child small"))
    == ["off 6 lift + 5 on 5 rubber", "Don't cut", "From the shelf: 3 + 3 mm cork"]

  tab.click("Accept fix 1 for ticket 1")
  expect tab.value("Ticket 1").lines()[2].trim()
    == "L heel off 6 lift + 5 on 3 cork + 3 cork + 5 rubber"
  expect tab.texts(css("mark, .stamp")) == ["Ready to cut"]
}

test "the sample's mistakes are each underlined in their own way" {
  tab = open_tab("/")
  expect tab.texts(css("mark.kind-uneven")) == ["off 6 on 4 rubber"]
  expect tab.texts(css("mark.kind-tipped")) == ["off 4mm on 4 lthr + 5 rub"]
  expect tab.texts(css("mark.kind-unread")) == ["heel", "heal", "thin"]
  expect tab.texts(css("mark.kind-build_up")) == [
    "off 6 lift + 5 on 5 rubber",
    "wants left heel 8 cork",
    "right",
    "on 5 cork + 3 cork",
    "off 6 on 10 eva + 6 rubber",
  ]

  (ready, stop, ask) = ("Ready to cut", "Don't cut", "Ask the counter")
  expect tab.texts(css(".stamp")) == [stop, stop, ready, stop, ask, stop, ready, ask, stop, ready]
}

test "the marks, the notes and the stamp follow the text as it's corrected" {
  tab = open_tab("/")
  expect tab.texts(css("#ticket-5 .notes li")) == ["“heel” has no side. Is it L, R or B?"]

  tab.type("Ticket 5", "#215\nL heel off 5 on 7")
  expect tab.texts(css("#ticket-5 mark")) == ["L", "off 5 on 7"]
  expect tab.texts(css("#ticket-5 .notes li"))
    == ["Leaves the left 2 mm taller at the heel, which nobody asked for."]

  tab.type("Ticket 5", "#215\nB heel off 5 on 7")
  expect tab.count(css("#ticket-5 mark")) == 0
  expect tab.texts(css("#ticket-5 .notes li")) == ["Will stand level at heel and ball."]
  expect tab.texts(css("#ticket-5 .stamp")) == ["Ready to cut"]
}

test "a ticket that has run on from a note is queried until it has a line of its own" {
  text = "#211 Ito\nL full on 4 rubber\nnote paid#212 Roy\nR full on 4 rubber"
  tab = open_tab("/")
  tab.type("Ticket 1", text)
  expect tab.count(css(".stamp")) == 10
  expect tab.texts(css("#ticket-1 :is(mark.kind-unread, .stamp, .notes li, .fixes)")) == [
    "#",
    "Ask the counter",
    "“#” has no space before it. A new ticket needs its own line. If it isn't one, add a space.",
  ]

  tab.type("Ticket 1", text.replace("#212", "\n#212"))
  expect tab.count(css(".stamp")) == 11 and tab.value("Ticket 2") == "#212 Roy\nR full on 4 rubber"
  expect tab.texts(css(":is(#ticket-1, #ticket-2) .stamp")) == ["Don't cut", "Don't cut"]

  tab.type("Ticket 1", "B heel off 5 on 5 rubber\nnote flat #4")
  expect tab.texts(css("#ticket-1 .stamp")) == ["Ready to cut"]
}

test "a field's layers line up, and nothing spills, at any width" {
  set_time_limit(120s)
  tab = open_tab("/")
  tab.type("Ticket 1", "#1 {"long ".repeat(30)}\nL heel on {"1 cork + ".repeat(12)}1\n")
  for width in [340, 800, 1000, 1400] {
    tab.resize(width, 800)
    expect not tab.overflows_horizontally(css("html"))
    field = tab.bounding_box("Ticket 1")
    expect tab.bounding_box(css("#ticket-1 .marks")) == field
    expect tab.bounding_box(css("#ticket-1 .ink")) == field
  }
}

test "random use doesn't break the page" {
  set_time_limit(120s)
  open_tab("/").run_random_steps(60)
}

test "going back by keyboard never leaves the focus under the masthead" {
  set_time_limit(120s)
  tab = open_tab("/")
  tab.resize(1400, 700)
  tab.focus("New ticket")
  masthead = tab.bounding_box(css(".masthead"))
  while not tab.is_focused("Ticket 1") {
    tab.press("shift+tab")

    // Of a ticket's field, the browser only shows the last line, which has the caret.
    focused = tab.bounding_box(css(":focus"))
    expect focused.y + max(focused.height - 30.0, 0.0) >= masthead.y + masthead.height
  }

  tab.focus("New ticket")
  before = tab.bounding_box("New ticket")
  tab.press_in("Copy all", "tab")
  expect tab.bounding_box("New ticket") == before
}
