import test_tabs { BoundingBox, css, open_tab, role }
import ./page_helpers { cutting_list, replace_bench }

with test_tabs

test "the count and the chips follow the tickets, until the whole sample is ready" {
  tab = open_tab("/")
  expect tab.is_visible("3 of 10 pairs ready to cut")
  expect tab.texts(css("nav .verdict-passes")) == ["#213", "#217", "#220"]
  expect tab.texts(css("nav .verdict-unread")) == ["#215", "#218"]

  for position in [1, 2, 4, 6, 9] { tab.click("Accept fix 1 for ticket {position}") }
  expect tab.is_visible("8 of 10 pairs ready to cut")
  expect tab.texts(css("#ticket-9 .notes li"))
    == ["Will stand with the right 10 mm taller at heel and ball (as asked)."]

  tab.type("Ticket 5", tab.value("Ticket 5").replace("heel", "B heel"))
  tab.type("Ticket 8", tab.value("Ticket 8").replace("heal", "heel").replace("thin", "1"))
  expect tab.is_visible("10 of 10 pairs ready to cut") and tab.count(css("mark")) == 0
}

test "the cutting list has a piece for each shoe, from just the tickets that pass" {
  tab = open_tab("/")
  tab.type(
    "Ticket 1",
    "#1\nL heel off 6 on 6 rubber\nR sole off 7 cork on 3.5 cork + 3.5 cork\nL full on 1",
  )
  expect cutting_list(tab) == [
    "Rubber, 1.8 mm", "0", "2", "0", "#217",
    "Rubber, 6 mm", "5", "0", "0", "#1, #217, #220",
    "Crepe, 6 mm", "0", "0", "2", "#213",
    "Cork, 3.5 mm not on the shelf", "0", "2", "0", "#1",
    "Any sheet, 1 mm", "0", "0", "1", "#1",
  ]
}

test "the cutting list takes in each of the sample's tickets once its first fix is accepted" {
  set_time_limit(120s)
  tab = open_tab("/")
  for position in [1, 2, 4, 6, 9] { tab.click("Accept fix 1 for ticket {position}") }
  expect cutting_list(tab) == [
    "Rubber, 1.8 mm", "0", "2", "0", "#217",
    "Rubber, 4 mm", "0", "2", "0", "#212",
    "Rubber, 5 mm", "6", "0", "0", "#211, #214, #216",
    "Rubber, 6 mm", "6", "0", "2", "#212, #217, #219, #220",
    "Crepe, 6 mm", "0", "0", "2", "#213",
    "EVA, 10 mm", "0", "0", "1", "#219",
    "Cork, 3 mm", "3", "0", "0", "#211, #216",
    "Cork, 5 mm", "1", "0", "0", "#216",
  ]
}

test "a ticket with no heading is called “No number”, on its chip and in the cutting list" {
  set_time_limit(120s)
  tab = open_tab("/")
  replace_bench(tab, "B heel off 5 on 5 rubber\n#7\nB sole off 4 on 4 rubber")
  expect tab.texts(css("nav button")) == ["No number", "#7"]
  expect cutting_list(tab) == [
    "Rubber, 4 mm", "0", "2", "0", "#7",
    "Rubber, 5 mm", "2", "0", "0", "No number",
  ]
}

test "the cutting list shows the whole of its warning, on a desk and on a phone" {
  set_time_limit(120s)
  tab = open_tab("/")
  tab.type("Ticket 1", "B heel off 5 on 5.5 rubber")
  tab.click("Cutting list")
  for width in [1440, 390] {
    tab.resize(width, 900)
    expect tab.texts(css("td .warning")) == ["not on the shelf"]
    cell = tab.bounding_box(css("td:has(.warning)"))
    expect is_inside(tab.bounding_box(css("td .warning")), cell)
    expect is_inside(cell, tab.bounding_box(role(:dialog)))
  }
}

test "nothing in a busy day's cutting list is cut off, at any width" {
  set_time_limit(120s)
  tab = open_tab("/")
  tickets = List.filled_by(14, at => "#{1000 + at}\nB full off 99 on 88.8 leather + 10.{at % 10}")
  tab.type("Ticket 1", "")
  tab.paste("Ticket 1", tickets.join("\n"))
  tab.click("Cutting list")
  expect tab.count(css("td .warning")) == 10
  for width in [1440, 800, 660, 390, 340] {
    tab.resize(width, 900)
    expect not tab.overflows_horizontally(css("dialog, dialog .stack :has(table), td, th"))
    cells = tab.bounding_boxes(css("td:has(.warning)"))
    for at, warning in tab.bounding_boxes(css("td .warning")) {
      expect is_inside(warning, cells[at])
    }
  }
}

fn is_inside(inner: BoundingBox, outer: BoundingBox) -> Bool {
  outer.x <= inner.x
    and inner.x + inner.width <= outer.x + outer.width
    and outer.y <= inner.y
    and inner.y + inner.height <= outer.y + outer.height
}

test "a printed cutting list takes no more paper than it needs" {
  set_time_limit(120s)
  tab = open_tab("/")
  tab.resize(800, 1000)
  tab.click("Cutting list")
  tab.set_printing(true)
  expect tab.is_visible("What to cut")
  expect tab.bounding_box(css(".page")).height <= 1000.0
}
