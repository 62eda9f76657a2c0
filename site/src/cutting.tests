import ./drafts { Draft, Gauge, Ply, ticket_from }
import ./review { review_of }
import ./shoe { Place }
import ./stance { Tolerances }

// Like-for-like work, which passes unless a last line spoils it.
data Renewal { place: Place, gauge: Gauge, material: Material? }

table Ending | line: Str {
  sound      | "note paid"
  unread     | "L heal on 5"
  uneven     | "L full on 5"
  queried    | "keep L heel 2\nR heel off 2 lift on 2"
}

test "the cutting list has a piece for each shoe's layer, on just the tickets that pass" (
  day: List<(List<Renewal>, Ending)>,
) {
  var tickets = List<Checked>(), needed = List<(Material?, Thickness, Part, Text)>()
  for at, (renewals, ending) in day.first_items(6) {
    var work = List<Draft>()
    for it in renewals.first_items(4) {
      ply: Ply = if it.material is some(material) {
        :named(it.gauge, material)
      } else {
        :plain(it.gauge)
      }

      work.push(:swap(it.place, [ply], [ply], false))
      if ending != :sound { continue }

      piece = (it.material, it.gauge.thickness(), it.place.part, "#{at}")
      if it.place.shoes != :right { needed.push(piece) }
      if it.place.shoes != :left { needed.push(piece) }
    }

    review = review_of("{ticket_from(work)}\n{ending.line}", Tolerances {})
    tickets.push(Checked { name: "#{at}", review })
  }

  cuts = cuts_for(tickets)
  expect cuts.sum(cut => cut.pieces.size) == needed.size
  for cut in cuts {
    pieces = needed.filter(piece => piece.0 == cut.material and piece.1 == cut.thickness)
    expect not pieces.is_empty() and cut.pieces == pieces.map(piece => piece.2)
    expect cut.tickets
      == tickets.map(it => it.name).filter(name => pieces.any(piece => piece.3 == name))
  }
}
