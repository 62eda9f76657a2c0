import test_tabs { BrowserTab, css, open_tab, wait }

with test_tabs

const thin_heel = "#2  Zoë \nlt HEEL off 6, on 6\nrt HEEL: off 6mm, on 4 rubber,\n\nnote 4 rubber\n"

const mended_heel =
  "#2  Zoë \nlt HEEL off 6, on 6\nrt HEEL: off 6mm, on 6 rubber,\n\nnote 4 rubber\n"

test "accepting a fix changes only the marked words, and can be undone and redone" {
  tab = open_tab("/")
  tab.type("Ticket 2", thin_heel)
  tab.click("Accept fix 1 for ticket 2")
  expect tab.value("Ticket 2") == mended_heel
  expect tab.texts(css("#ticket-2 .stamp")) == ["Ready to cut"]

  tab.click("Undo")
  expect tab.value("Ticket 2") == thin_heel
  tab.click("Redo")
  expect tab.value("Ticket 2") == mended_heel and tab.is_disabled("Redo")
  tab.press_in("Ticket 2", "ctrl+z")
  expect tab.value("Ticket 2") == thin_heel
  tab.press("ctrl+shift+z")
  expect tab.value("Ticket 2") == mended_heel
}

test "a fix may lead to one for a missing layer, and Undo takes back both" {
  text = "B sole off 7 on 7 rubber\nL heel off 6 on 6 rubber\nR heel off 6 on 4 rubber"
  levelled = text.replace("on 4 rubber", "on 6 rubber")
  tab = open_tab("/")
  tab.type("Ticket 1", text)
  tab.click("Accept fix 1 for ticket 1")
  expect tab.value("Ticket 1") == levelled
  expect tab.texts(css("#ticket-1 :is(mark, .stamp)")) == ["7 rubber", "Ready to cut"]

  tab.click("Accept fix 1 for ticket 1")
  expect tab.value("Ticket 1") == levelled.replace("7 rubber", "4 rubber + 3 rubber")
  tab.click("Undo")
  tab.click("Undo")
  expect tab.value("Ticket 1") == text
}

test "Ctrl+Z undoes a fix from its ticket but not from the Phrase field, and Ctrl+Y redoes it" {
  stamp = css("#ticket-2 .stamp")
  tab = open_tab("/")
  tab.click("Accept fix 1 for ticket 2")
  tab.click("Words")
  tab.press_in("Phrase", "ctrl+z")
  expect tab.texts(stamp) == ["Ready to cut"]
  tab.press_in("Ticket 2", "ctrl+z")
  expect tab.texts(stamp) == ["Don't cut"]
  tab.press("ctrl+y")
  expect tab.texts(stamp) == ["Ready to cut"]
}

test "a dropped lift is taken off by a new line, which Undo fix removes" {
  text = "drop L heel 4\nB heel off 6 on 6 rubber"
  tab = open_tab("/")
  tab.type("Ticket 1", text)
  expect tab.texts(css("#ticket-1 mark.kind-build_up")) == ["drop L heel 4"]
  expect tab.is_visible("The build-up stays on the left heel, though the customer wants it gone.")
  expect tab.texts(css("#ticket-1 .fix p")) == ["new line: L heel off 4 lift"]

  tab.click("Accept fix 1 for ticket 1")
  expect tab.value("Ticket 1") == "drop L heel 4\nL heel off 4 lift\nB heel off 6 on 6 rubber"
  expect tab.texts(css("#ticket-1 .stamp")) == ["Ready to cut"]
  tab.click("Undo fix on ticket 1")
  expect tab.value("Ticket 1") == text
}

test "one ticket's fix can be undone without losing a later one" {
  tab = open_tab("/")
  original = tab.value("Ticket 1")
  tab.click("Accept fix 2 for ticket 1")
  expect tab.value("Ticket 1") == original.replace("lift + 5 on", "lift + 5 on 6 eva +")
  tab.click("Accept fix 1 for ticket 2")
  tab.click("Undo fix on ticket 1")
  expect tab.value("Ticket 1") == original
  expect tab.texts(css("#ticket-2 .stamp")) == ["Ready to cut"]
}

test "typing is undone a burst at a time, and then the fix before it" {
  tab = open_tab("/")
  tab.type("Ticket 2", thin_heel)
  tab.click("Accept fix 1 for ticket 2")
  tab.type("Ticket 2", "#2 a")
  tab.type("Ticket 2", "#2 ab")
  expect not tab.is_visible("Undo fix on ticket 2")
  wait(3s)
  tab.type("Ticket 2", "#2 abc")
  for expected in ["#2 ab", mended_heel, thin_heel] {
    tab.click("Undo")
    expect tab.value("Ticket 2") == expected
  }
}

test "a heading that's typed into a ticket starts a new one, which takes the caret" {
  tab = open_tab("/")
  original = tab.value("Ticket 1")
  tab.type("Ticket 1", "{original}\n#")
  expect (tab.value("Ticket 1"), tab.value("Ticket 2")) == (original, "#")
  expect tab.is_focused("Ticket 2") and tab.value("Ticket 3").starts_with("#212")
  tab.click("Undo")
  expect tab.count(css("article")) == 10
}

test "tickets can be removed, started by hand and copied out" {
  tab = open_tab("/")
  for _ in 0..10 { tab.click("Remove ticket 1") }
  expect tab.is_visible("The bench is clear. Paste the day's tickets, or type one in.")
  tab.click("Undo")
  expect tab.value("Ticket 1").starts_with("#220")

  tab.click("New ticket")
  expect tab.is_focused("Ticket 2") and tab.is_visible("No work yet")
  tab.type("Ticket 2", "#9\nB heel on 1")
  tab.click("Copy all")
  expect tab.copied() == "{tab.value("Ticket 1")}\n\n#9\nB heel on 1"
}

test "the bench outlasts a reload, and a fix can still be undone" {
  tab = open_tab("/")
  tab.type("Ticket 2", thin_heel)
  tab.click("Accept fix 1 for ticket 2")
  tab.reload()
  expect tab.value("Ticket 2") == mended_heel
  tab.click("Undo fix on ticket 2")
  expect tab.value("Ticket 2") == thin_heel
}

test "Undo in one tab can't erase what another has done" {
  (first, second) = (open_tab("/"), open_tab("/"))
  first.type("Ticket 1", "#1 first")
  second.type("Ticket 2", "#2 second")
  expect (first.value("Ticket 1"), first.value("Ticket 2")) == ("#1 first", "#2 second")
  expect first.is_disabled("Undo")
  second.click("Undo")
  expect second.value("Ticket 1") == "#1 first"
}

test "tickets can still be checked when the browser won't save them" {
  tab = open_tab("/")
  tab.set_storage_full(true)
  tab.type("Ticket 2", thin_heel)
  tab.click("Accept fix 1 for ticket 2")
  expect tab.value("Ticket 2") == mended_heel
}

test "a line after an odd line break isn't taken for part of the heading" {
  tab = open_tab("/")
  ending = each(`\r`, `\u000b`, `\u2028`)
  text = "#1 Ito{ending}wnt L heel 6\\nB heel off 5 on 5"
  tab.store(:local, "day", `{"slips": [{"id": 1, "text": "` + text + `"}], "next_id": 2}`)
  expect tab.texts(css(".stamp")) == ["Ask the counter"]
  expect tab.texts(css("mark")) == ["wnt L heel 6"]
}

// Puts the caret on a new, empty line of the first ticket, with `row` lines above it.
fn open_line(tab: BrowserTab, row: Int) {
  // The simulated browser has no caret, and asking about layout moves the test to Chromium.
  _ = tab.bounding_box("Ticket 1")
  tab.press_in("Ticket 1", "ctrl+Home")
  keys: List<Text> = if row == 0 { ["enter", "up"] } else { ["End", "enter"] }
  for _ in 1..row { tab.press("down") }
  for key in keys { tab.press(key) }
}

test "a heading that's typed above another isn't finished in the other's" {
  set_time_limit(120s)
  tab = open_tab("/")
  original = tab.value("Ticket 1")
  open_line(tab, 0)
  tab.press("#")
  tab.press("9")
  expect (tab.value("Ticket 1"), tab.value("Ticket 2")) == ("#9", original)
}

test "wherever a ticket is split by typing, the next key follows the last" {
  set_time_limit(120s)
  rows: List<Text> = ["#1 Zoë", "keep L heel 6", "B heel off 5 on 5"]
  tab = open_tab("/")
  for (at, first_key) in [(0, "k"), (0, "#"), (1, "#"), (2, "#"), (3, "#")] {
    tab.type("Ticket 1", rows.join("\n"))
    open_line(tab, at)
    tab.press(first_key)
    tab.press("9")
    expect "{tab.value("Ticket 1")}\n{tab.value("Ticket 2")}"
      == (rows[..at].list() + ["{first_key}9"] + rows[at..].list()).join("\n")
  }
}

// Another tab corrects the second ticket while this one is frozen, and so doesn't hear of it.
fn correct_unheard(tab: BrowserTab) {
  saved = tab.stored(:local, "day") else panic("nothing has been saved yet")
  tab.store(:local, "day", saved.replace("off 6 on 4 rubber", "off 6 on 6 crepe"), is_heard: false)
}

test "a fix is dropped if another tab has corrected its ticket meanwhile" {
  tab = open_tab("/")
  tab.type("Ticket 1", "#1")
  correct_unheard(tab)
  tab.click("Accept fix 1 for ticket 2")
  expect tab.value("Ticket 2").ends_with("off 6 on 6 crepe")
}

test "nothing that's done in a tab which missed a save erases that save" {
  tab = open_tab("/")
  tab.click("Accept fix 1 for ticket 1")
  tab.click("Remove ticket 10")
  tab.click("Undo")
  correct_unheard(tab)
  buttons: List<Text> = [
    "Accept fix 1 for ticket 4",
    "Undo fix on ticket 1",
    "Remove ticket 3",
    "New ticket",
    "Undo",
    "Redo",
  ]

  match buttons.get(each(0..=buttons.size)) {
    some(button) => tab.click(button)
    none => tab.type("Ticket 1", "#1")
  }

  tab.press("ctrl+z")
  tab.press("ctrl+z")
  tab.reload()
  expect tab.value("Ticket 2").ends_with("off 6 on 6 crepe")
}

test "changes that couldn't be saved don't give way to the last that could" {
  tab = open_tab("/")
  tab.type("Ticket 1", "#1 saved")
  tab.set_storage_full(true)
  tab.type("Ticket 1", "#1 unsaved")
  tab.click("Remove ticket 3")
  tab.click("Undo")
  expect tab.value("Ticket 1") == "#1 unsaved" and tab.count(css("article")) == 10
}
