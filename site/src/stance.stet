// Decides whether a pair will stand as intended.
import json { Json }
import ./pair { Pair, Tally }
import ./shoe { Side, Spot, Zone, spots }

// From 0 to 10 mm.
pub type Tolerance = Int where 0 <= it <= 100

pub data Tolerances {
  level: Tolerance = 10,
  forward: Tolerance = 20,
  back: Tolerance = 30,
  build_up: Tolerance = 5,
}

pub Tolerances is Json

pub type Fault =
  | stripped(Spot)       // A build-up comes off, and its height doesn't go back on.
  | left_on(Spot)        // A build-up that the customer dropped stays on.
  | gap_missed(Zone)     // The shoes don't differ by what the customer asked for.
  | height_missed(Spot)  // Both shoes have a build-up, and this one ends up at the wrong height.
  | bare(Spot)           // The layer that takes the wear comes off, and nothing but cork goes on.
  | uneven(Zone)         // The shoes differ, and nobody asked for that.
  | tipped(Side)

// The most serious come first.
fn possible_faults() -> List<Fault> {
  claim every fault: Fault { result.has(fault) }

  spots.map(spot => Fault.stripped(spot))
    + spots.map(spot => Fault.left_on(spot))
    + Zone.all.map(zone => Fault.gap_missed(zone))
    + spots.map(spot => Fault.height_missed(spot))
    + spots.map(spot => Fault.bare(spot))
    + Zone.all.map(zone => Fault.uneven(zone))
    + Side.all.map(side => Fault.tipped(side))
}

pub fn faults_of(pair: Pair, limits: Tolerances) -> List<Fault> {
  claim every fault: Fault { result.has(fault) == has_fault(pair, fault, limits) }

  possible_faults().filter(fault => has_fault(pair, fault, limits))
}

fn has_fault(pair: Pair, fault: Fault, limits: Tolerances) -> Bool {
  match fault {
    :stripped(spot) => {
      tally = pair.at(spot.side, spot.zone)
      at_stake = if tally.asked > 0 {
        min(tally.asked, tally.lift_removed)
      } else {
        tally.lift_removed
      }

      at_stake > 0 and -tally.drift() > leeway(at_stake, limits)
    }
    :left_on(spot) => pair.at(spot.side, spot.zone).left_on() > 0
    :gap_missed(zone) => {
      asked = pair.asked_gap(zone)
      asked != 0 and (pair.gap(zone) - asked).abs() > leeway(asked.abs(), limits)
    }
    :height_missed(spot) => {
      // The gap between the shoes can't show a mistake that's made on both.
      smaller = min(build_up(pair, :left, spot.zone), build_up(pair, :right, spot.zone))
      smaller > 0 and pair.at(spot.side, spot.zone).drift().abs() > leeway(smaller, limits)
    }
    :bare(spot) => {
      tally = pair.at(spot.side, spot.zone)
      is_uncovered = tally.added == 0 or (tally.typed_tread_removed > 0 and tally.gets_only_cork())
      is_uncovered and tally.removed() > max(tally.typed_lift_removed, tally.dropped)
    }
    :uneven(zone) => pair.asked_gap(zone) == 0 and pair.gap(zone).abs() > limits.level
    :tipped(side) => pair.tip(side) > limits.forward or -pair.tip(side) > limits.back
  }
}

// The build-up that's to be there afterward, or else the one that's to go.
fn build_up(pair: Pair, side: Side, zone: Zone) -> Int {
  tally = pair.at(side, zone)
  if tally.asked > 0 { tally.asked } else { tally.had }
}

// However loose the tolerance is set, it can't excuse more than half of a build-up.
fn leeway(size: Int, limits: Tolerances) -> Int { min(limits.build_up, size / 2) }

// What a customer can count on when a pair passes, written without looking at `has_fault`.
pub spec fn stands_as_intended(pair: Pair, limits: Tolerances) -> Bool {
  (every zone: Zone { has_intended_gap(pair, zone, limits) })
    and (every side: Side { -limits.back <= pair.tip(side) <= limits.forward })
    and (every spot: Spot { is_sound_at(pair, spot, limits) })
}

spec fn is_sound_at(pair: Pair, spot: Spot, limits: Tolerances) -> Bool {
  tally = pair.at(spot.side, spot.zone)
  is_lift_replaced(tally, limits)
    and keeps_shared_build_up(pair, spot, limits)
    and is_drop_carried_out(tally)
    and has_tread(tally)
}

// Where a lift comes off, the spot is short by at most half of it, and half of what was asked for.
spec fn is_lift_replaced(tally: Tally, limits: Tolerances) -> Bool {
  short = tally.asked - tally.standing()
  if tally.lift_removed > 0 {
    short <= limits.build_up
      and 2 * short <= tally.lift_removed
      and (if tally.asked > 0 { 2 * tally.standing() >= tally.asked })
  }
}

// A loss on both shoes doesn't show in the gap. So where both have a build-up, or are to have one,
// each is held to its own height, and is out by no more than half of either build-up.
spec fn keeps_shared_build_up(pair: Pair, spot: Spot, limits: Tolerances) -> Bool {
  (left, right) = (pair.at(:left, spot.zone), pair.at(:right, spot.zone))
  error = pair.at(spot.side, spot.zone).drift().abs()
  if (left.had > 0 or left.asked > 0) and (right.had > 0 or right.asked > 0) {
    error <= limits.build_up and is_within_half(error, left) and is_within_half(error, right)
  }
}

spec fn is_within_half(error: Int, tally: Tally) -> Bool {
  2 * error <= tally.asked or (tally.asked <= 0 and 2 * error <= tally.had)
}

spec fn is_drop_carried_out(tally: Tally) -> Bool {
  tally.lift_removed >= tally.dropped or 2 * (tally.standing() - tally.asked) <= tally.dropped
}

// Something goes on, and more than cork if a tread came off. Or else all that comes off is typed
// as lift, or could be what was dropped.
spec fn has_tread(tally: Tally) -> Bool {
  removed = tally.had + tally.added - tally.standing()
  cover = if tally.typed_tread_removed > 0 { tally.added - tally.cork_added } else { tally.added }
  cover > 0 or removed <= tally.typed_lift_removed or removed <= tally.dropped
}

spec fn has_intended_gap(pair: Pair, zone: Zone, limits: Tolerances) -> Bool {
  (gap, asked) = (pair.gap(zone), pair.asked_gap(zone))
  if asked == 0 { -limits.level <= gap <= limits.level } else { honours(gap, asked, limits) }
}

// The shoe that should be taller is, by what was asked, to within half of that and the tolerance.
pub spec fn honours(gap: Int, asked: Int, limits: Tolerances) -> Bool {
  -limits.build_up <= gap - asked <= limits.build_up
    and (if asked > 0 { asked <= 2 * gap <= 3 * asked } else { 3 * asked <= 2 * gap <= asked })
}

pub proof fn a_faultless_pair_stands(pair: Pair, limits: Tolerances) {
  claim if faults_of(pair, limits).is_empty() { stands_as_intended(pair, limits) }

  if not faults_of(pair, limits).is_empty() { return }
  prove every zone: Zone { not has_fault(pair, :gap_missed(zone), limits) }
  prove every zone: Zone { not has_fault(pair, :uneven(zone), limits) }
  prove every side: Side { not has_fault(pair, :tipped(side), limits) }
  prove every spot: Spot { is_sound_at(pair, spot, limits) } by { faults_at(pair, spot, limits) }
}

pub proof fn a_pair_that_stands_is_faultless(pair: Pair, limits: Tolerances) {
  claim if not faults_of(pair, limits).is_empty() { not stands_as_intended(pair, limits) }

  fault = faults_of(pair, limits).first() else return
  match fault {
    :gap_missed(zone) | :uneven(zone) => { prove not has_intended_gap(pair, zone, limits) }
    :tipped(side) => { prove not (-limits.back <= pair.tip(side) <= limits.forward) }
    :stripped(spot) | :left_on(spot) | :height_missed(spot) | :bare(spot) => {
      prove not is_sound_at(pair, spot, limits) by { faults_at(pair, spot, limits) }
    }
  }
}

proof fn faults_at(pair: Pair, spot: Spot, limits: Tolerances) {
  spec tally = pair.at(spot.side, spot.zone)
  claim has_fault(pair, :stripped(spot), limits) == not is_lift_replaced(tally, limits)
  claim has_fault(pair, :height_missed(spot), limits)
    == not keeps_shared_build_up(pair, spot, limits)
  claim has_fault(pair, :left_on(spot), limits) == not is_drop_carried_out(tally)
  claim has_fault(pair, :bare(spot), limits) == not has_tread(tally)
}

// Where every height is as asked, all that can be wrong is cork in place of a tread.
pub proof fn exact_work_is_only_faulted_for_cork(pair: Pair, limits: Tolerances, fault: Fault) {
  require every side: Side {
    every zone: Zone { pair.at(side, zone).drift() == 0 }
  }

  claim if faults_of(pair, limits).has(fault) {
    fault is :bare(spot) and has_cork_for_tread(pair.at(spot.side, spot.zone))
  }
}

spec fn has_cork_for_tread(tally: Tally) -> Bool {
  tally.typed_tread_removed > 0 and tally.added > 0 and tally.cork_added >= tally.added
}
