import ./drafts { Draft, ticket_from }
import ./shoe { Place }
import ./ticket { read_ticket }

test "each line counts at just the spots that it covers" {
  pair = measure(read_ticket("B full off 4 on 5\nL heel off 3 lift + 2 on 1.5\nR sole on 2"))
  expect pair.left_heel
    == Tally { had: 0, asked: 0, dropped: 0, added: 65, change: -25, lift_removed: 30 }
  expect (pair.left_ball.change, pair.right_heel.change, pair.right_ball.change) == (10, 10, 30)
  expect (pair.gap(:heel), pair.gap(:ball)) == (-35, -20)
  expect (pair.tip(:left), pair.tip(:right)) == (-35, -20)
}

test "a kept build-up is there already, a wanted one is to come, and a dropped one is to go" {
  pair = measure(read_ticket("keep L full 6\nwant L heel 2\ndrop R sole 3"))
  expect (pair.left_heel.had, pair.left_heel.asked, pair.left_heel.drift()) == (60, 80, -20)
  expect (pair.right_ball.had, pair.right_ball.asked, pair.right_ball.drift()) == (30, 0, 30)
  expect (pair.left_heel.dropped, pair.right_heel.dropped, pair.right_ball.dropped) == (0, 0, 30)
  expect (pair.gap(:ball), pair.asked_gap(:ball)) == (30, 60)
}

// Works out a spot's figures from the generated values, without reading any text.
fn modelled_tally(drafts: [Draft], side: Side, zone: Zone) -> Tally {
  var kept = 0, wanted = 0, dropped = 0, added = 0, worn = 0, lift = 0
  for draft in drafts {
    match draft {
      :swap(place, off, size, _) if is_at(place, side, zone) => {
        worn += off * 10
        added += size * 10
      }
      :add(place, size) if is_at(place, side, zone) => added += size * 10
      :peel(place, size) if is_at(place, side, zone) => worn += size * 10
      :strip(place, size) if is_at(place, side, zone) => lift += size * 10
      :ask(place, :keep, size) if is_at(place, side, zone) => kept += size * 10
      :ask(place, :want, size) if is_at(place, side, zone) => wanted += size * 10
      :ask(place, :drop, size) if is_at(place, side, zone) => dropped += size * 10
      else => {}
    }
  }

  Tally {
    had: kept + dropped,
    asked: kept + wanted,
    dropped,
    added,
    change: added - worn - lift,
    lift_removed: lift,
  }
}

fn is_at(place: Place, side: Side, zone: Zone) -> Bool {
  is_on_shoe = place.shoes == :both or place.shoes.name == side.name
  is_in_zone = place.part == :full or (place.part == :heel) == (zone == :heel)
  is_on_shoe and is_in_zone
}

test "the sums agree with a plain model" (drafts: List<Draft>, side: Side, zone: Zone) {
  pair = measure(read_ticket(ticket_from(drafts)))
  expect pair.at(side, zone) == modelled_tally(drafts, side, zone)
}
