// States the rules that every fix keeps. Nothing here runs. The checks that do are in vetting.stet,
// under the same names, and are proved to make these true.
import ./marks { changes_only_marked }
import ./missing { can_be_cut, is_all_stocked }
import ./pair { Pair }
import ./proposal { Fix }
import ./reading { Reading }
import ./review { Review, review_of }
import ./shelf { Sheet, Shelf }
import ./shoe { Layer, Side, Spot, Zone }
import ./side_words { side_remarks }
import ./stance { Tolerances, honours }
import ./ticket { Ticket }

pub spec fn is_sound(fix: Fix, reading: Reading, limits: Tolerances, shelf: Shelf) -> Bool {
  opaque
  (before, after) = (reading.review, review_of(fix.text, limits))
  after.verdict == :passes
    and keeps_requests(before.ticket, after.ticket)
    and keeps_asked_gaps(before.pair, after.pair, limits)
    and keeps_hinted_gaps(reading, after.pair)
    and takes_off_what_was_typed(before, after)
    and strips_nothing_twice(before.pair, after.pair)
    and invents_no_lift(before.pair, after.pair)
    and repeats_no_removal(before.pair, after.pair)
    and spreads_no_cork(before.pair, after.pair)
    and is_from_shelf(fix.proposal.sheets, before.ticket, after.ticket, shelf)
    and cuts_no_more_unstocked(before.ticket, after.ticket, shelf)
    and changes_only_marked(marks.cut(reading.spelling.spelled, before.marks(shelf)), fix.pieces)
    and fix.text == fix.pieces.join("")
}

pub spec fn is_made_up(fix: Fix, limits: Tolerances, shelf: Shelf) -> Bool {
  opaque
  can_be_cut(review_of(fix.text, limits), shelf)
}

// A ticket that's ready to cut gets one fix at most, and only if it has a missing layer.
pub spec fn most_fixes(review: Review, shelf: Shelf) -> Int {
  match review.verdict {
    :faulty => 2
    :passes if not is_all_stocked(review.ticket, shelf) => 1
    else => 0
  }
}

// A request's words may be marked, but no fix adds, drops or alters a request.
pub spec fn keeps_requests(before: Ticket, after: Ticket) -> Bool {
  opaque
  (were, are) = (before.requests(), after.requests())
  are.size == were.size
    and (every at, was in were {
      are[at].wish == was.wish and are[at].place == was.place and are[at].layer == was.layer
    })
}

// Each difference that the customer asked for is there afterward, and no further off than it was.
spec fn keeps_asked_gaps(before: Pair, after: Pair, limits: Tolerances) -> Bool {
  every zone: Zone {
    asked = before.asked_gap(zone)
    if asked != 0 {
      honours(after.gap(zone), asked, limits)
        and (after.gap(zone) - asked).abs() <= (before.gap(zone) - asked).abs()
    }
  }
}

// Where only a remark could say what the customer wants, the difference stays exactly as it was.
pub spec fn keeps_hinted_gaps(before: Reading, after: Pair) -> Bool {
  opaque
  (every zone: Zone { after.gap(zone) == before.review.pair.gap(zone) })
    or not before.review.ticket.requests().is_empty()
    or side_remarks(before).is_empty()
}

// Shoes that came in with a build-up may have different layers, so one can't lose what was typed
// for the other. Each removal stays where it is, and only the rest of a dropped lift is added.
pub spec fn takes_off_what_was_typed(before: Review, after: Review) -> Bool {
  opaque
  if any request in before.ticket.requests() { request.wish is :keep | :drop } {
    keeps_removals(before.ticket, after.ticket)
      and (every spot: Spot { loses_only_the_drop(before.pair, after.pair, spot) })
  }
}

pub spec fn keeps_removals(before: Ticket, after: Ticket) -> Bool {
  opaque
  (typed, fixed) = (
    before.jobs().map(job => (job.place, job.removed)),
    after.jobs().map(job => (job.place, job.removed)),
  )

  every removal in typed {
    removal.1.is_empty() or fixed.count(it => it == removal) >= typed.count(it => it == removal)
  }
}

// A spot that already loses a layer loses no more, but for the rest of a dropped lift.
pub spec fn strips_nothing_twice(before: Pair, after: Pair) -> Bool {
  opaque
  every spot: Spot {
    was = before.at(spot.side, spot.zone)
    if was.added > was.change { loses_only_the_drop(before, after, spot) }
  }
}

spec fn loses_only_the_drop(before: Pair, after: Pair, spot: Spot) -> Bool {
  (was, now) = (before.at(spot.side, spot.zone), after.at(spot.side, spot.zone))
  extra = (now.added - now.change) - (was.added - was.change)
  extra <= 0 or was.lift_removed + extra <= was.dropped
}

// More lift comes off than before only where the shoe came in with a build-up.
pub spec fn invents_no_lift(before: Pair, after: Pair) -> Bool {
  opaque
  every side: Side {
    every zone: Zone {
      if after.at(side, zone).lift_removed > before.at(side, zone).lift_removed {
        before.at(side, zone).had > 0
      }
    }
  }
}

// What's neither lift nor tread is cork or EVA, which may be the lift by another name. Where any
// comes off, no more lift, cork or EVA is taken off than was typed.
pub spec fn repeats_no_removal(before: Pair, after: Pair) -> Bool {
  opaque
  every spot: Spot {
    (was, now) = (before.at(spot.side, spot.zone), after.at(spot.side, spot.zone))
    typed = was.added - was.change - was.tread_removed
    if typed > was.lift_removed { now.added - now.change - now.tread_removed <= typed }
  }
}

// Cork is all that goes on a spot only if it was before, or if a build-up is kept or wanted there.
pub spec fn spreads_no_cork(before: Pair, after: Pair) -> Bool {
  opaque
  every spot: Spot {
    (was, now) = (before.at(spot.side, spot.zone), after.at(spot.side, spot.zone))
    if now.added > 0 and now.cork_added >= now.added {
      was.asked > 0 or (was.added > 0 and was.cork_added >= was.added)
    }
  }
}

// The sheets that a fix names are on the shelf, and each goes on. No other layer is written to go
// on more often than it was.
pub spec fn is_from_shelf(named: [Sheet], before: Ticket, after: Ticket, shelf: Shelf) -> Bool {
  opaque
  (typed, fixed) =
    (before.jobs().flat_map(job => job.added), after.jobs().flat_map(job => job.added))
  (every sheet in named {
    shelf.sheets.has(sheet) and (any layer in fixed { is_cut_from(layer, sheet) })
  })
    and (every layer in fixed {
      fixed.count(it => it == layer) <= typed.count(it => it == layer)
        or (any sheet in named { is_cut_from(layer, sheet) })
    })
}

spec fn is_cut_from(layer: Layer, sheet: Sheet) -> Bool {
  layer.thickness == sheet.thickness and layer.material == some(sheet.material)
}

// A layer that no sheet on the shelf will make goes on no more shoes than it did.
pub spec fn cuts_no_more_unstocked(before: Ticket, after: Ticket, shelf: Shelf) -> Bool {
  opaque
  every layer in after.jobs().flat_map(job => job.added) {
    after.pieces_of(layer) <= before.pieces_of(layer)
      or (any sheet in shelf.sheets {
        is_cut_from(layer, sheet) or (layer.material is none and layer.thickness == sheet.thickness)
      })
  }
}
