import ./drafts { Draft, Stock, shelf_from, ticket_from }
import ./helpers { fixed }
import ./shelf { Shelf, usual }
import ./stance { Tolerances }

test "the first choice is the one that a cobbler would make" {
  (text, expected) = each(
    ("B heel on 9 rubber off 5", "B heel on 5 rubber off 5"),
    ("L sole off 4 leather", "L sole off 4 leather on 4 leather"),
    ("L sole on 1.8 rubber", "B sole on 1.8 rubber"),
    ("L heel off 5 on 9\nR heel off 5 on 8", "L heel off 5 on 5 rubber\nR heel off 5 on 5 rubber"),
    ("B heel off 5 on 4 eva + 5 rubber", "B heel off 5 on 5 rubber"),
    ("want L heel 6\nR heel on 6 eva", "want L heel 6\nL heel on 6 eva"),
    ("want L heel 6\nB heel off 5 on 5", "want L heel 6\nL heel on 6 eva\nB heel off 5 on 5"),
    (
      "want L heel 6\nB heel off 5 on 6 eva + 5",
      "want L heel 6\nB heel off 5 on 5\nL heel on 6 eva",
    ),
  )
  expect fixed(text).first() == expected
}

test "a fix to two lines is offered once" {
  expect fixed("L heel off 5 on 9\nR heel off 5 on 8") == [
    "L heel off 5 on 5 rubber\nR heel off 5 on 5 rubber",
    "L heel off 5 on 8 crepe\nR heel off 5 on 8\nB sole on 3 rubber",
  ]
}

test "the fixes on offer all differ" (drafts: List<Draft>, drawn: Stock) {
  offered = fixed(ticket_from(drafts.first_items(3)), stock: each(usual(), shelf_from(drawn)))
  expect Set.of(offered).size == offered.size
}

test "a stack is mended within tolerance before sound soles are raised to match it exactly" {
  var stock = Shelf { sheets: [] }
  stock.restock(:rubber, [30, 50])
  stock.restock(:leather, [18])
  lead = "B heel off 9.2 on 6 eva +"
  expect fixed("{lead} 5 rubber", limits: Tolerances { forward: 5 }, stock: stock)
    == ["{lead} 3 rubber", "{lead} 5 rubber\nB sole on 1.8 leather"]
}
