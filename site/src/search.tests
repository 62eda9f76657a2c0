// Most drawn tickets are past mending, and offering nothing would keep every claim about fixes. So
// these tickets are right but for one slip, and have to be mended.
import ./drafts { Draft, Gauge, Plies, Ply, Stock, shelf_from, ticket_from, with_lifts_typed }
import ./helpers { fixes_of }
import ./review { review_of }
import ./shelf { usual }
import ./shoe { Material, Place, Shoes, spots }
import ./stance { Tolerances }
import ./ticket { read_ticket }

const strictest = Tolerances { level: 0, forward: 0, back: 0, build_up: 0 }

type Repair = renew | replace_lift | raise | lower

data SoundWork { repair: Repair, place: Place, upper: Gauge, lower: Gauge, material: Material }

fn SoundWork.drafts(self) -> List<Draft> {
  (lift, packing, tread) =
    (Ply.lift(@upper, @material), Ply.named(@upper, @material), Ply.plain(@lower))
  match @repair {
    :renew => [:swap(@place, [tread, packing], [packing, tread], true)]
    :replace_lift => [
      :ask(@place, :keep, packing),
      :swap(@place, [lift, tread], [packing, tread], false),
    ]
    :raise => [:ask(@place, :want, packing), :swap(@place, [tread], [lift, tread], false)]
    :lower => [:ask(@place, :drop, packing), :peel(@place, [lift])]
  }
}

// Sound work takes off all that its requests list. So if another layer is just like one of those,
// more lift comes off than there is.
fn has_a_namesake(drafts: [Draft]) -> Bool { with_lifts_typed(drafts) != drafts }

test "a wrong sheet is caught, and is mended if the right one is on the shelf" (
  others: List<SoundWork>,
  place: Place,
  material: Material,
  right: Gauge,
  wrong: Gauge,
  drawn: Stock,
) {
  sound = others.first_items(3).flat_map(work => work.drafts())

  // Cork can't take the place of a tread.
  worn: Ply = if material == :cork { :named(right, :cork) } else { :plain(right) }
  drafts = sound + [Draft.swap(place, [worn], [:named(right, material)], false)]
  meant = ticket_from(drafts)
  typed = ticket_from(sound + [Draft.swap(place, [worn], [:named(wrong, material)], false)])
  if has_a_namesake(drafts) {
    expect review_of(meant, strictest).verdict == :queried
    return
  }

  expect review_of(meant, strictest).verdict == :passes

  // A pair that rises or sinks as a whole may pass.
  if typed == meant or place == Place { shoes: :both, part: :full } { return }

  review = review_of(typed, strictest)
  expect review.verdict == :faulty

  jobs = review.ticket.jobs()
  marked = jobs.filter(job => review.marks(usual()).any(mark => mark.span == job.work_span))
  expect marked.last() == jobs.last()

  var stock = shelf_from(drawn)
  stock.restock(material, stock.thicknesses(material) + [right.thickness()])
  expect not fixes_of(typed, strictest, stock).is_empty()
}

type Gauges = List<(Gauge, Material)> where it.size <= 2

test "a wrong sheet anywhere in a stack is mended on its own line, and no other spot is raised" (
  under: Gauges,
  over: Gauges,
  place: Place,
  material: Material,
  right: Gauge,
  wrong: Gauge,
  drawn: Stock,
  limits: Tolerances,
) {
  (before, after) = (under.map(it => Ply.named(it.0, it.1)), over.map(it => Ply.named(it.0, it.1)))
  meant = before + [Ply.named(right, material)] + after
  stack = before + [Ply.named(wrong, material)] + after
  if stack.size == 1 or stack.size > 4 { return }

  request: List<Draft> = each([], [Draft.ask(place, :keep, meant[0])])
  typed = ticket_from(request + [Draft.swap(place, meant, stack, false)])
  tolerances = each(strictest, Tolerances {}, limits)
  if not request.is_empty() and meant.count(it => it.layer() == meant[0].layer()) > 1 {
    expect review_of(typed, tolerances).verdict == :queried
    return
  }

  if review_of(typed, tolerances).verdict == :passes { return }

  var stock = each(usual(), shelf_from(drawn))
  stock.restock(material, stock.thicknesses(material) + [right.thickness()])
  offered = fixes_of(typed, tolerances, stock)
  expect not offered.is_empty()
  expect read_ticket(offered[0].text).jobs().map(job => job.place) == [place]
}

test "a wrong tread is mended beside a kept lift, however much of it is put back as lift" (
  others: List<SoundWork>,
  place: Place,
  lifts: (Gauge, Gauge),
  right: Gauge,
  wrong: Gauge,
) {
  (upper, lower) = (Ply.lift(lifts.0, :eva), Ply.lift(lifts.1, :cork))
  lower_again = each(lower, Ply.named(lifts.1, :cork))
  work: List<Draft> = [
    :ask(place, :keep, upper),
    :ask(place, :keep, lower),
    :swap(
      place,
      [upper, lower, :plain(right)],
      [upper, lower_again, :named(wrong, :rubber)],
      false,
    ),
  ]

  drafts = others.first_items(2).flat_map(it => it.drafts()) + work
  typed = ticket_from(drafts)
  if has_a_namesake(drafts) {
    expect review_of(typed, strictest).verdict == :queried
    return
  }

  stock = shelf_from([(:rubber, right)])
  expect fixes_of(typed, strictest, stock).is_empty() == (right.thickness() == wrong.thickness())
}

test "with a want, a wrong side on a line that only adds is marked, and is mended first" (
  others: List<SoundWork>,
  place: Place,
  wrong: Shoes,
  layers: Plies,
  tread: Gauge,
  drawn: Tolerances,
) {
  // The slip is in the line for the wanted layers, or in one for a tread that's taken off above.
  wants = layers.map(ply => Draft.ask(place, :want, ply))
  treads: Plies = [:named(tread, :rubber)]
  (lead, added): (List<Draft>, Plies) =
    each((wants, layers), (wants + [Draft.add(place, layers), :peel(place, treads)], treads))
  sound = others.first_items(2).flat_map(work => work.drafts()) + lead
  typed = ticket_from(sound + [Draft.add(Place { ..place, shoes: wrong }, added)])
  limits = each(strictest, drawn)
  meant = review_of(ticket_from(sound + [Draft.add(place, added)]), limits)
  before = review_of(typed, limits)
  if meant.verdict != :passes or before.verdict != :faulty { return }

  var stock = usual()
  for ply in added {
    (material, thickness) = (ply.layer().material else :rubber, ply.layer().thickness)
    stock.restock(material, stock.thicknesses(material) + [thickness])
  }

  jobs = before.ticket.jobs()
  expect before.marks(stock).any(mark => mark.span == jobs[jobs.size - 1].side_span)

  // Another line's side may do just as well.
  first = fixes_of(typed, limits, stock).first() else panic("there's no fix")
  after = read_ticket(first.text).jobs()
  expect after.map(it => (it.removed, it.added)) == jobs.map(it => (it.removed, it.added))
  var moved = 0
  for at, job in jobs {
    if after[at].place == job.place { continue }
    expect job.removed.is_empty()
    moved += 1
  }

  expect moved == 1
  expect spots.all(spot => first.pair.at(spot.side, spot.zone).drift() == 0)
}
