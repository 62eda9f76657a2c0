import ./drafts { Draft, Namesake, Ply, ticket_from, with_lifts_typed }
import ./shoe { Place }
import ./ticket { read_ticket }

test "each line counts at just the spots that it covers" {
  pair = measure(read_ticket("B full off 4 on 5\nL heel off 3 lift + 2 on 1.5\nR sole on 2"))
  expect pair.left_heel == Tally {
    had: 0,
    asked: 0,
    dropped: 0,
    added: 65,
    change: -25,
    lift_removed: 30,
    lift_added: 0,
    tread_removed: 60,
    cork_added: 0,
    typed_lift_removed: 30,
    typed_tread_removed: 60,
  }

  expect (pair.left_ball.change, pair.right_heel.change, pair.right_ball.change) == (10, 10, 30)
  expect (pair.gap(:heel), pair.gap(:ball)) == (-35, -20)
  expect (pair.tip(:left), pair.tip(:right)) == (-35, -20)
}

test "a kept build-up is there already, a wanted one is to come, and a dropped one is to go" {
  pair = measure(read_ticket("keep L full 6\nwant L heel 2\ndrop R sole 3"))
  expect (pair.left_heel.had, pair.left_heel.asked, pair.left_heel.drift()) == (60, 80, -20)
  expect (pair.right_ball.had, pair.right_ball.asked, pair.right_ball.drift()) == (30, 0, 30)
  expect (pair.left_heel.dropped, pair.right_heel.dropped, pair.right_ball.dropped) == (0, 0, 30)
  expect (pair.gap(:ball), pair.asked_gap(:ball)) == (30, 60)
}

// Works out a spot's figures from the generated values, without reading any text.
fn modelled_tally(drafts: [Draft], side: Side, zone: Zone) -> Tally {
  as_judged = tally_as_typed(with_lifts_typed(drafts), side, zone)
  Tally {
    ..tally_as_typed(drafts, side, zone),
    lift_removed: as_judged.lift_removed,
    tread_removed: as_judged.tread_removed,
  }
}

fn tally_as_typed(drafts: [Draft], side: Side, zone: Zone) -> Tally {
  var kept = 0, wanted = 0, dropped = 0, going_on = List<Ply>(), coming_off = List<Ply>()
  for draft in drafts {
    match draft {
      :swap(place, removed, added, _) if is_at(place, side, zone) => {
        coming_off += removed
        going_on += added
      }
      :add(place, added) if is_at(place, side, zone) => going_on += added
      :peel(place, removed) if is_at(place, side, zone) => coming_off += removed
      :ask(place, :keep, ply) if is_at(place, side, zone) => kept += size_of(ply)
      :ask(place, :want, ply) if is_at(place, side, zone) => wanted += size_of(ply)
      :ask(place, :drop, ply) if is_at(place, side, zone) => dropped += size_of(ply)
      else => {}
    }
  }

  lift_removed = coming_off.filter(ply => ply is :lift(_, _)).sum(size_of)
  tread_removed =
    coming_off.filter(ply => ply is :plain(_) | :named(_, :rubber | :leather | :crepe)).sum(size_of)
  Tally {
    had: kept + dropped,
    asked: kept + wanted,
    dropped,
    added: going_on.sum(size_of),
    change: going_on.sum(size_of) - coming_off.sum(size_of),
    lift_removed,
    lift_added: going_on.filter(ply => ply is :lift(_, _)).sum(size_of),
    tread_removed,
    cork_added: going_on
      .filter(ply => ply is :named(_, :cork) | :lift(_, some(:cork)))
      .sum(size_of),
    typed_lift_removed: lift_removed,
    typed_tread_removed: tread_removed,
  }
}

fn size_of(ply: Ply) -> Int { ply.layer().thickness }

fn is_at(place: Place, side: Side, zone: Zone) -> Bool {
  is_on_shoe = place.shoes == :both or place.shoes.name == side.name
  is_in_zone = place.part == :full or (place.part == :heel) == (zone == :heel)
  is_on_shoe and is_in_zone
}

test "the sums agree with a plain model" (
  others: List<Draft>,
  namesakes: List<Namesake>,
  side: Side,
  zone: Zone,
) {
  drafts = others + namesakes.flat_map(it => it.drafts())
  pair = measure(read_ticket(ticket_from(drafts)))
  expect pair.at(side, zone) == modelled_tally(drafts, side, zone)
}
