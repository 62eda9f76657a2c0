// Adds a ticket up, at the heel and the ball of each shoe.
import ./shoe { Layer, Place, Side, Spot, Zone, height }
import ./shorthand { Line }
import ./ticket { Ticket }
import ./words { Wish }

// The figures for one spot. Heights are measured from that shoe as it would be with no build-up.
pub data Tally {
  had: Int,            // The build-up that the shoe came in with.
  asked: Int,          // The build-up that the customer wants to leave with.
  dropped: Int,        // How much of what it came in with is to go.
  added: Int,          // What goes on.
  change: Int,         // What goes on, less what comes off.
  lift_removed: Int,   // How much of what comes off counts as lift.
  lift_added: Int,     // How much of what goes on is lift, which has to be typed as that.
  tread_removed: Int,  // How much of what comes off counts as tread, and not as lift or packing.
  cork_added: Int,     // How much of what goes on is cork.

  // Whether a spot is bare goes by the words alone, since a listed layer may still be the tread.
  typed_lift_removed: Int,
  typed_tread_removed: Int,
}
  where 0 <= dropped
    and had - asked <= dropped
    and 0 <= added
    and 0 <= lift_removed
    and 0 <= typed_lift_removed
    and 0 <= cork_added

pub fn Tally.standing(self) -> Int { @had + @change }

pub fn Tally.removed(self) -> Int { @added - @change }

// Cork or EVA comes off that doesn't count as a lift, and may still be one.
pub fn Tally.loses_packing(self) -> Bool { @removed() > @lift_removed + @tread_removed }

pub fn Tally.gets_only_cork(self) -> Bool { 0 < @added <= @cork_added }

// How far above the height that was asked for this spot ends up.
pub fn Tally.drift(self) -> Int { @standing() - @asked }

// How much of a dropped build-up still has to come off. None does once half its height has gone.
pub fn Tally.left_on(self) -> Int {
  if @lift_removed >= @dropped or 2 * @drift() <= @dropped { 0 } else { @dropped - @lift_removed }
}

pub data Pair { left_heel: Tally, left_ball: Tally, right_heel: Tally, right_ball: Tally }

pub fn Pair.at(self, side: Side, zone: Zone) -> Tally {
  match (side, zone) {
    (:left, :heel) => @left_heel
    (:left, :ball) => @left_ball
    (:right, :heel) => @right_heel
    (:right, :ball) => @right_ball
  }
}

// How much taller than the right shoe the left one ends up.
pub fn Pair.gap(self, zone: Zone) -> Int {
  @at(:left, zone).standing() - @at(:right, zone).standing()
}

pub fn Pair.asked_gap(self, zone: Zone) -> Int { @at(:left, zone).asked - @at(:right, zone).asked }

// How much more the heel rises than the ball, beyond what was asked for. Above zero is forward.
pub fn Pair.tip(self, side: Side) -> Int { @at(side, :heel).drift() - @at(side, :ball).drift() }

pub fn measure(ticket: Ticket) -> Pair {
  claim every side: Side {
    every zone: Zone { result.at(side, zone) == tally(ticket, Spot { side, zone }) }
  }

  claim is_sum_of(result, ticket.lines)

  Pair {
    left_heel: tally(ticket, Spot { side: :left, zone: :heel }),
    left_ball: tally(ticket, Spot { side: :left, zone: :ball }),
    right_heel: tally(ticket, Spot { side: :right, zone: :heel }),
    right_ball: tally(ticket, Spot { side: :right, zone: :ball }),
  }
}

fn tally(ticket: Ticket, spot: Spot) -> Tally {
  claim adds_up(result, ticket.lines, spot)

  var kept = 0, wanted = 0, dropped = 0, added = 0, removed = 0, lift_removed = 0, lift_added = 0
  var tread_removed = 0, cork_added = 0, typed_lift_removed = 0, typed_tread_removed = 0
  for at, line in ticket.lines {
    invariant lift_removed == lift_taken_off(ticket.lines[..at], spot, ticket.lines)
    invariant tread_removed == tread_taken_off(ticket.lines[..at], spot, ticket.lines)

    match line {
      :job(job) if job.place.covers(spot) => {
        added += height(job.added)
        removed += height(job.removed)
        prove every layer: Layer {
          ticket.counts_as_lift(layer, job) == is_build_up(layer, job.place, ticket.lines)
        }

        lift_removed += height(job.removed.filter(layer => ticket.counts_as_lift(layer, job)))
        lift_added += height(job.added.filter(layer => layer.is_typed_lift))
        tread_removed += height(job.removed.filter(layer => ticket.counts_as_tread(layer, job)))
        cork_added += height(job.added.filter(layer => layer.material is some(:cork)))
        typed_lift_removed += height(job.removed.filter(layer => layer.is_typed_lift))
        typed_tread_removed += height(job.removed.filter(layer => layer.is_typed_tread()))
      }
      :request(request) if request.place.covers(spot) => match request.wish {
        :keep => kept += request.layer.thickness
        :want => wanted += request.layer.thickness
        :drop => dropped += request.layer.thickness
      }
      else => {}
    }
  }

  Tally {
    had: kept + dropped,
    asked: kept + wanted,
    dropped,
    added,
    change: added - removed,
    lift_removed,
    lift_added,
    tread_removed,
    cork_added,
    typed_lift_removed,
    typed_tread_removed,
  }
}

// What each figure means, in terms of a ticket's lines. The sums below call none of the code above.
pub spec fn is_sum_of(pair: Pair, lines: [Line]) -> Bool {
  opaque
  every side: Side {
    every zone: Zone {
      (spot, figures) = (Spot { side, zone }, pair.at(side, zone))
      (left, right) = (Spot { side: :left, zone }, Spot { side: :right, zone })
      (heel, ball) = (Spot { side, zone: :heel }, Spot { side, zone: :ball })
      adds_up(figures, lines, spot)
        and figures.standing() == final_height(lines, spot)
        and figures.drift() == excess(lines, spot)
        and pair.gap(zone) == final_height(lines, left) - final_height(lines, right)
        and pair.asked_gap(zone) == asked_height(lines, left) - asked_height(lines, right)
        and pair.tip(side) == excess(lines, heel) - excess(lines, ball)
    }
  }
}

spec fn adds_up(figures: Tally, lines: [Line], spot: Spot) -> Bool {
  figures.had == first_height(lines, spot)
    and figures.asked == asked_height(lines, spot)
    and figures.dropped == requested(lines, spot, :drop)
    and figures.added == put_on(lines, spot)
    and figures.change == put_on(lines, spot) - taken_off(lines, spot)
    and figures.lift_removed == lift_taken_off(lines, spot, lines)
    and figures.lift_added == lift_put_on(lines, spot)
    and figures.tread_removed == tread_taken_off(lines, spot, lines)
    and figures.cork_added == cork_put_on(lines, spot)
    and figures.typed_lift_removed == typed_lift_taken_off(lines, spot)
    and figures.typed_tread_removed == typed_tread_taken_off(lines, spot)
}

spec fn first_height(lines: [Line], spot: Spot) -> Int {
  requested(lines, spot, :keep) + requested(lines, spot, :drop)
}

spec fn asked_height(lines: [Line], spot: Spot) -> Int {
  requested(lines, spot, :keep) + requested(lines, spot, :want)
}

spec fn final_height(lines: [Line], spot: Spot) -> Int {
  first_height(lines, spot) - taken_off(lines, spot) + put_on(lines, spot)
}

spec fn excess(lines: [Line], spot: Spot) -> Int {
  final_height(lines, spot) - asked_height(lines, spot)
}

spec fn requested(lines: [Line], spot: Spot, wish: Wish) -> Int {
  lines.sum(line => match line {
    :request(request) if request.wish == wish and takes_in(request.place, spot) =>
      Int(request.layer.thickness)
    else => 0
  })
}

spec fn put_on(lines: [Line], spot: Spot) -> Int {
  lines.sum(line => match line {
    :job(job) if takes_in(job.place, spot) => job.added.sum(layer => Int(layer.thickness))
    else => 0
  })
}

spec fn taken_off(lines: [Line], spot: Spot) -> Int {
  lines.sum(line => match line {
    :job(job) if takes_in(job.place, spot) => job.removed.sum(layer => Int(layer.thickness))
    else => 0
  })
}

spec fn lift_taken_off(lines: [Line], spot: Spot, whole_ticket: [Line]) -> Int {
  lines.sum(line => match line {
    :job(job) if takes_in(job.place, spot) => job.removed
      .filter(layer => is_build_up(layer, job.place, whole_ticket))
      .sum(layer => Int(layer.thickness))
    else => 0
  })
}

spec fn lift_put_on(lines: [Line], spot: Spot) -> Int {
  lines.sum(line => match line {
    :job(job) if takes_in(job.place, spot) =>
      job.added.filter(layer => layer.is_typed_lift).sum(layer => Int(layer.thickness))
    else => 0
  })
}

spec fn tread_taken_off(lines: [Line], spot: Spot, whole_ticket: [Line]) -> Int {
  lines.sum(line => match line {
    :job(job) if takes_in(job.place, spot) => job.removed
      .filter(layer => {
        not is_build_up(layer, job.place, whole_ticket)
          and (layer.material is not some(:cork | :eva))
      })
      .sum(layer => Int(layer.thickness))
    else => 0
  })
}

spec fn cork_put_on(lines: [Line], spot: Spot) -> Int {
  lines.sum(line => match line {
    :job(job) if takes_in(job.place, spot) =>
      job.added.filter(layer => layer.material is some(:cork)).sum(layer => Int(layer.thickness))
    else => 0
  })
}

spec fn typed_lift_taken_off(lines: [Line], spot: Spot) -> Int {
  lines.sum(line => match line {
    :job(job) if takes_in(job.place, spot) =>
      job.removed.filter(layer => layer.is_typed_lift).sum(layer => Int(layer.thickness))
    else => 0
  })
}

spec fn typed_tread_taken_off(lines: [Line], spot: Spot) -> Int {
  lines.sum(line => match line {
    :job(job) if takes_in(job.place, spot) => job.removed
      .filter(layer => not layer.is_typed_lift and (layer.material is not some(:cork | :eva)))
      .sum(layer => Int(layer.thickness))
    else => 0
  })
}

// A layer coming off `place` is typed as a lift, or else a "keep" or "drop" line gives its
// thickness and material, and the two lines both cover a heel or both cover a ball.
spec fn is_build_up(layer: Layer, place: Place, lines: [Line]) -> Bool {
  layer.is_typed_lift
    or (any line in lines {
      line is :request(request)
        and (request.wish is :keep | :drop)
        and request.layer.thickness == layer.thickness
        and (layer.material is some(material) and request.layer.material == material)
        and (request.place.part == place.part or request.place.part == :full or place.part == :full)
    })
}

spec fn takes_in(place: Place, spot: Spot) -> Bool {
  (place.shoes == :both or (place.shoes == :left) == (spot.side == :left))
    and (place.part == :full or (place.part == :heel) == (spot.zone == :heel))
}
