import ./drafts { Gauge, Plies, Stock, like_for_like, loosest, shelf_from }
import ./helpers { fixed, fixes_of }
import ./mm { Thickness }
import ./review { review_of }
import ./shelf { usual }
import ./shoe { Layer, Material, Place, height }
import ./stance { Tolerances }

fn missing_in(text: Str, stock: Shelf = usual()) -> List<Text> {
  layers = missing_layers(review_of(text, Tolerances {}), stock)
  layers.map(layer => Text(text[layer.span.start..layer.span.end]))
}

fn with_rubber(thicknesses: [Thickness]) -> Shelf {
  var stock = usual()
  stock.restock(:rubber, thicknesses)
  stock
}

test "one fix makes up all the missing layers, and leaves the rest as typed" {
  (text, expected) = each(
    ("#401 Ito\nB heel off 7 on 7 rubber", "#401 Ito\nB heel off 7 on 4 rubber + 3 rubber"),
    (
      "want L heel 8\nL heel off 5 on 8 cork lift + 5 rub",
      "want L heel 8\nL heel off 5 on 5 cork lift + 3 cork lift + 5 rub",
    ),
    (
      "B sole off 4 on 4.5 lthr\nB heel off 9 on 9 crepe",
      "B sole off 4 on 5 leather\nB heel off 9 on 6 crepe + 3 crepe",
    ),
    (
      "PR HL ON7MM RUB+1mm+7 rub, OFF 15 rub",
      "PR HL ON4 rubber + 3 rubber+1mm+4 rubber + 3 rubber, OFF 15 rub",
    ),
    ("B heel off 17 on 17 rubber", "B heel off 17 on 6 rubber + 6 rubber + 5 rubber"),
    ("B sole on 0.1 rubber", "B sole on 1 rubber"),
  )
  expect fixed(text) == [expected] and missing_in(expected) == []
}

test "there's no fix if the ticket would fail, or if any layer can't be made up" {
  expect missing_in("B heel off 20 on 20 leather") == ["20 leather"]
  expect fixed("B heel off 20 on 20 leather") == []
  expect fixed("B heel off 20 on 20 leather", limits: loosest)
    == ["B heel off 20 on 5 leather + 5 leather + 5 leather"]

  text = "B heel off 5 on 5 rubber\nB sole off 9 on 9 crepe"
  expect missing_in(text, stock: with_rubber([])) == ["5 rubber", "9 crepe"]
  expect fixed(text, stock: with_rubber([])) == []
}

expect fixed("B heel off 5 on 5 rubber", stock: with_rubber([10, 18, 30, 40, 60]))
  == ["B heel off 5 on 4 rubber + 1 rubber"]

expect fixed(each("B heel off 7 on 7", "B heel off 7 rubber on 6 rubber")) == []
expect fixed("B heel off 4 on 9 rubber").first() == "B heel off 4 on 4 rubber"

test "a stack that would pass is still held back by the rules that every fix keeps" {
  (lead, layer, stack) = each(
    ("want L full 4.5\nL full on", "4.5 leather", "5 leather"),
    ("note left leg is short\nL full on", "0.6 rubber", "1 rubber"),
    ("note left leg is short\nR full off 4 on 4\nL full off 4 on", "4.5 leather", "5 leather"),
    ("B full on", "8 cork lift", "5 cork lift + 3 cork lift"),
  )
  expect review_of("{lead} {stack}", Tolerances {}).verdict == :passes
  expect missing_in("{lead} {layer}") == [layer] and fixed("{lead} {layer}") == []
}

test "a stack is offered if it leaves a difference as it was, or nearer to what's asked" {
  expect fixed("note left toe\nB full on 4.5 leather") == ["note left toe\nB full on 5 leather"]
  expect fixed("want L full 5\nL full on 4.5 leather") == ["want L full 5\nL full on 5 leather"]
}

// The owner's rule, by listing every stack. It gives all the stacks that would do.
fn best_stacks(sizes: [Thickness], target: Int) -> List<List<Int>> {
  var stacks = List<List<Int>>()
  for first in sizes {
    stacks.push([first])
    for second in sizes.filter(it => it <= first) {
      stacks.push([first, second])
      for third in sizes.filter(it => it <= second) { stacks.push([first, second, third]) }
    }
  }

  ranks = stacks.map(it => ((it.sum() - target).abs(), it.size, -it[it.size - 1]))
  best = ranks.min() else return []
  stacks.filter(it => ((it.sum() - target).abs(), it.size, -it[it.size - 1]) == best)
}

test "a missing layer becomes the nearest stack, then the shortest, then the thickest at its end" (
  sizes: List<Gauge>,
  gauge: Gauge,
  material: Material,
) {
  var stock = usual()
  stock.restock(material, sizes.first_items(8).map(it => it.thickness()))
  sheet = Sheet { material, thickness: gauge.thickness() }
  allowed = best_stacks(stock.thicknesses(material), sheet.thickness)
  layer = Missing { span: Span { start: 0, end: 1 }, sheet, is_typed_lift: false }
  match make_up([layer], stock) {
    some(made) => {
      expect allowed.has(made.sheets.map(it => Int(it.thickness)))
      expect made.sheets.all(it => it.material == material)
    }
    none => { expect allowed.is_empty() }
  }
}

// What a layer may become. One that's on the shelf is its own best stack.
fn stacks_for(layer: Layer, stock: Shelf) -> List<List<Layer>> {
  material = layer.material else return [[layer]]
  best_stacks(stock.thicknesses(material), layer.thickness)
    .map(stack => stack.map(it => Layer { ..layer, thickness: Thickness(it) }))
}

test "a drawn ticket's fix changes just its missing layers, and is offered if they're exact" (
  repairs: List<(Place, Plies)>,
  drawn: Stock,
) {
  (text, stock) = (like_for_like(repairs), each(usual(), shelf_from(drawn)))
  before = review_of(text, loosest)
  if before.verdict != :passes { return }

  offered = fixes_of(text, loosest, stock)
  layers = before.ticket.jobs().flat_map(job => job.added)
  absent = layers.count(layer => not stacks_for(layer, stock).has([layer]))
  expect missing_layers(before, stock).size == absent
  if layers.all(layer => stacks_for(layer, stock).any(it => height(it) == layer.thickness)) {
    expect offered.size == min(absent, 1)
  }

  for fix in offered {
    after = review_of(fix.text, loosest).ticket.jobs()
    expect after.map(it => (it.place, it.removed))
      == before.ticket.jobs().map(it => (it.place, it.removed))
    var rest = after.flat_map(job => job.added)
    for layer in layers {
      allowed = stacks_for(layer, stock)
      expect allowed.has(rest[..allowed[0].size])
      rest.remove_range(0, allowed[0].size)
    }

    expect rest.is_empty()
  }
}
