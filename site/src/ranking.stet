// Puts the fixes that keep every rule in order, and picks the ones that are worth showing.
import ./pair { Pair }
import ./proposal { Fix }
import ./review { Review }
import ./shoe { Side, Zone, spots }

const noticeable_height = 20

// What counts against a fix. The first field in which two differ decides, and false or less wins.
type Rank {
  is_not_exact_side: Bool,  // A change of side that makes the pair exact beats everything.
  raises_needlessly: Bool,  // It raises sound spots, though changing a layer of a stack would do.
  works_around_lift: Bool,
  moves_whole_pair: Bool,
  edits: Int,
  recuts_build_up: Bool,
  changes_material: Bool,
  slack: Slack,
  total_drift: Int,
  matches_no_old_layer: Bool,
}

Rank is Ordered

// How much of the tolerances a pair uses up. A gap between the shoes matters more than a tip.
type Slack { gaps: Int, tips: Int }
Slack is Ordered

// The best fix, and at most one other. Fixes of the same rank stay in the order that they came in.
pub fn shortlist(take fixes: List<Fix>, review: Review) -> List<Fix> {
  claim every fix in result {
    any given in old fixes { identical(fix, given) }
  }

  claim result.size <= min((old fixes).size, 2)

  can_mend_stack = fixes.any(
    fix => not fix.proposal.stack_swaps.is_empty() and not overbuilds(review.pair, fix.pair)
  )
  fixes.sort_by(fix => rank_of(fix, review, can_mend_stack))

  // A second choice is only worth reading if it's as simple as the first, or more exact.
  best = fixes.first() else return []
  worthwhile = fixes.filter(
    fix => fix.proposal.edits <= best.proposal.edits or slack(fix.pair) < slack(best.pair)
  )
  second = worthwhile.first_where(fix => fix.text != best.text) else return [best]
  [best, second]
}

fn rank_of(fix: Fix, review: Review, can_mend_stack: Bool) -> Rank {
  swaps = fix.proposal.stack_swaps
  Rank {
    is_not_exact_side: not fix.proposal.is_exact_side,
    raises_needlessly: can_mend_stack and overbuilds(review.pair, fix.pair),
    works_around_lift: works_around_lift(review, fix.pair),
    moves_whole_pair: moves_whole_pair(fix.pair),
    edits: fix.proposal.edits,
    recuts_build_up: swaps.any(swap => swap.recuts_build_up),
    changes_material: swaps.any(swap => swap.changes_material),
    slack: slack(fix.pair),
    total_drift: total_drift(fix.pair),
    matches_no_old_layer: not swaps.any(swap => swap.matches_old_layer),
  }
}

fn slack(pair: Pair) -> Slack {
  Slack {
    gaps: Zone.all.sum(zone => (pair.gap(zone) - pair.asked_gap(zone)).abs()),
    tips: Side.all.sum(side => pair.tip(side).abs()),
  }
}

// A thinner sheet can lose a dropped lift's height, but it's better to take the lift off. That's
// unless it may be coming off by another name, as packing or as a layer of its thickness.
fn works_around_lift(before: Review, after: Pair) -> Bool {
  spots.filter(spot => before.faults.has(:left_on(spot))).any(spot => {
    if before.pair.at(spot.side, spot.zone).loses_packing() { return false }
    tally = after.at(spot.side, spot.zone)
    removed =
      before.ticket.jobs().filter(job => job.place.covers(spot)).flat_map(job => job.removed)
    tally.lift_removed < tally.dropped and not removed.any(it => it.thickness == tally.dropped)
  })
}

// Some spot is raised until it's further from its asked height than it was.
fn overbuilds(before: Pair, after: Pair) -> Bool {
  spots.any(
    spot => after.at(spot.side, spot.zone).drift() > before.at(spot.side, spot.zone).drift().abs()
  )
}

// Matching every other spot to a large mistake does pass, but it's a last resort.
fn moves_whole_pair(pair: Pair) -> Bool { total_drift(pair) > noticeable_height * spots.size }

fn total_drift(pair: Pair) -> Int {
  spots.sum(spot => pair.at(spot.side, spot.zone).drift().abs())
}
