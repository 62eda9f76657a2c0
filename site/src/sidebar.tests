import test_tabs { css, open_tab }
import ./page_helpers { add_sheet }

with test_tabs

test "each slider loosens its own check, until it's reset" {
  (slider, text) = each(
    ("Left against right", "L full on 4.5"),
    ("Tipping forward", "B heel on 4.5"),
    ("Tipping back", "B sole on 4.5"),
    ("A customer's build-up", "want L full 10\nL full on 5.5"),
  )

  tab = open_tab("/")
  tab.type("Ticket 1", text)
  tab.click("Tolerances")
  tab.type(slider, "44")
  expect tab.texts(css("#ticket-1 .stamp")) == ["Don't cut"]
  tab.type(slider, "45")
  expect tab.has_text(css("label", showing: slider), "4.5 mm")
  tab.reload()
  expect tab.texts(css("#ticket-1 .stamp")) == ["Ready to cut"]

  tab.click("Tolerances")
  tab.click("Reset tolerances")
  expect tab.texts(css("output")) == ["1 mm", "2 mm", "3 mm", "0.5 mm"]
  expect tab.texts(css("#ticket-1 .stamp")) == ["Don't cut"]
}

test "the fixes follow the shelf" {
  tab = open_tab("/")
  first_fix = css("#ticket-1 .fix:first-child small")
  tab.click("Shelf")
  add_sheet(tab, "Cork", "6 mm")
  expect tab.texts(css(".cork .chip")) == ["1.5 ×", "3 ×", "5 ×", "6 ×"]
  expect tab.texts(first_fix) == ["From the shelf: 6 mm cork"]

  tab.click(css(".cork .chip-remove[aria-label*='6']"))
  expect tab.texts(first_fix) == ["From the shelf: 3 + 3 mm cork"]
}

test "the fixes follow the tolerances" {
  tab = open_tab("/")
  tab.type("Ticket 1", "want L heel 1.2")
  expect tab.texts(css("#ticket-1 ins")) == ["L heel on 1 rubber"]
  tab.click("Tolerances")
  tab.type("A customer's build-up", "1")
  expect tab.has_text(css("#ticket-1"), "No fix was found")
}

test "a sheet that isn't a thickness is refused, with the reason" {
  tab = open_tab("/")
  tab.click("Shelf")
  add_sheet(tab, "Cork", "thick")
  expect tab.texts(css(".cork .chip")) == ["1.5 ×", "3 ×", "5 ×"]
  expect tab.is_visible("“thick” isn't a thickness from 0.1 to 99.9 mm, in tenths.")
}

test "the legend's examples make a ticket that passes" {
  tab = open_tab("/")
  tab.type("Ticket 1", tab.texts(css(".example")).join("\n"))
  expect tab.texts(css("#ticket-1 .stamp")) == ["Ready to cut"]
}

test "typing a sheet that's already on the shelf doesn't add another" {
  tab = open_tab("/")
  tab.click("Shelf")
  add_sheet(tab, "Cork", "3")
  expect tab.texts(css(".cork .chip")) == ["1.5 ×", "3 ×", "5 ×"]
}

test "the shelf has just the thicknesses that were typed, however often" {
  tab = open_tab("/")
  tab.click("Shelf")
  var expected: List<Int> = [3, 6, 8]
  for millimetres in 1..=12 {
    if not expected.has(millimetres) { expected.push(millimetres) }
    for _ in 0..2 {
      add_sheet(tab, "Crepe", "{millimetres}")
      expect tab.texts(css(".crepe .chip")) == expected.sorted().map(it => "{it} ×")
    }
  }
}

test "the marks and the fix for a missing sheet follow the shelf, and the stamp doesn't" {
  marked = css("#ticket-1 :is(mark.kind-missing, .stamp, .notes .kind-missing)")
  tab = open_tab("/")
  expect tab.texts(css(".kind-missing")) == ["Not on the shelf"]
  tab.type("Ticket 1", "B heel off 5 on 5 rubber")
  expect tab.texts(marked) == ["Ready to cut"]

  tab.click("Shelf")
  tab.click(css(".rubber .chip-remove[aria-label*='5']"))
  expect tab.texts(marked) == ["5 rubber", "Ready to cut", "5 mm rubber isn't on the shelf."]
  expect tab.texts(css("#ticket-1 .fix small")) == ["From the shelf: 4 + 1 mm rubber"]

  for _ in 0..5 { tab.click(css(".rubber .chip:first-child .chip-remove")) }
  expect tab.texts(marked) == ["5 rubber", "Ready to cut", "5 mm rubber isn't on the shelf."]
  expect tab.texts(css("#ticket-1 .fixes"))
    == ["No fix can be offered from your shelf. Choose the sheets by hand."]

  add_sheet(tab, "Rubber", "5")
  expect tab.texts(marked) == ["Ready to cut"]
}
