// Decides whether a proposal may be offered. It's written into the ticket, which is then read and
// checked again from scratch, just as it will be if the cobbler accepts it.
import ./fix_rules { is_made_up, is_sound }
import ./missing { missing_layers }
import ./pair { Tally }
import ./proposal { Fix, Proposal }
import ./reading { Reading }
import ./review { Review, review_of }
import ./shelf { Sheet, Shelf }
import ./shoe { Spot, Zone, spots }
import ./side_words { may_hide_a_wish }
import ./stance { Tolerances }
import ./marks

// Each is named after its statement in fix_rules.stet, but for `passes` and `gives_a_tread`.
type Rule =
  | passes
  | is_made_up
  | keeps_requests
  | keeps_asked_gaps
  | keeps_hinted_gaps
  | takes_off_what_was_typed
  | strips_nothing_twice
  | invents_no_lift
  | repeats_no_removal
  | spreads_no_cork
  | gives_a_tread
  | is_from_shelf
  | cuts_no_more_unstocked

// A ticket before and after a proposal, which says that it uses `sheets`.
type Trial { before: read Reading, after: read Review, sheets: [Sheet], shelf: read Shelf }

pub fn vet(proposal: Proposal, before: Reading, limits: Tolerances, shelf: Shelf) -> Fix? {
  claim if result is some(fix) { is_sound(fix, before, limits, shelf) }
  claim if result is some(fix) and before.review.verdict == :passes {
    is_made_up(fix, limits, shelf)
  }

  pieces = marks.reword(before.spelled_pieces(shelf), proposal.rewordings)
  fixed = pieces.join("")
  after = review_of(fixed, limits)
  trial = Trial { before, after, sheets: proposal.sheets, shelf }
  if not Rule.all.all(rule => trial.keeps(rule)) { return none }

  Fix { proposal, text: fixed, pieces, pair: after.pair }
}

fn Trial.keeps(self, rule: Rule) -> Bool {
  match rule {
    :passes => @after.verdict == :passes
    :is_made_up => @before.review.verdict != :passes or missing_layers(@after, @shelf).is_empty()
    :keeps_requests => @keeps_requests()
    :keeps_asked_gaps => Zone.all.all(zone => @keeps_asked_gap(zone))
    :keeps_hinted_gaps => @keeps_hinted_gaps()
    :takes_off_what_was_typed => @takes_off_what_was_typed()
    :strips_nothing_twice => @strips_nothing_twice()
    :invents_no_lift => @invents_no_lift()
    :repeats_no_removal => @repeats_no_removal()
    :spreads_no_cork => @spreads_no_cork()
    :gives_a_tread => spots.all(spot => @gives_a_tread(spot))
    :is_from_shelf => @is_from_shelf()
    :cuts_no_more_unstocked => @cuts_no_more_unstocked()
  }
}

fn Trial.tallies(self, spot: Spot) -> (Tally, Tally) {
  (@before.review.pair.at(spot.side, spot.zone), @after.pair.at(spot.side, spot.zone))
}

// What the customer asked for.

fn Trial.keeps_requests(self) -> Bool {
  claim if result {
    fix_rules.keeps_requests(@before.review.ticket, @after.ticket)
  }

  @before.review.ticket.requests().map(it => (it.wish, it.place, it.layer))
    == @after.ticket.requests().map(it => (it.wish, it.place, it.layer))
}

// Passing isn't enough, since a loose tolerance would let a fix eat into an exact difference.
fn Trial.keeps_asked_gap(self, zone: Zone) -> Bool {
  asked = @before.review.pair.asked_gap(zone)
  if @after.pair.asked_gap(zone) != asked { return false }
  asked == 0
    or (@after.pair.gap(zone) - asked).abs() <= (@before.review.pair.gap(zone) - asked).abs()
}

fn Trial.keeps_hinted_gaps(self) -> Bool {
  claim if result { fix_rules.keeps_hinted_gaps(@before, @after.pair) }

  Zone.all.all(zone => @after.pair.gap(zone) == @before.review.pair.gap(zone))
    or not may_hide_a_wish(@before)
}

// What comes off. These four rules overlap, so each says what the other three would let through.

// On a ticket that lists a build-up, this alone stops a removal reaching a spot that loses nothing,
// as `B` would in "keep L full 10 / L full off 10 eva on 10 eva + 6".
fn Trial.takes_off_what_was_typed(self) -> Bool {
  claim if result { fix_rules.takes_off_what_was_typed(@before.review, @after) }

  if not @before.review.ticket.lists_a_build_up() { return true }
  @keeps_removals() and spots.all(spot => @loses_only_the_drop(spot))
}

// On any other ticket, this alone stops a tread coming off twice, as `B` for the `L` would in
// "L full off 4 on 6 / R heel off 4 on 4".
fn Trial.strips_nothing_twice(self) -> Bool {
  claim if result {
    fix_rules.strips_nothing_twice(@before.review.pair, @after.pair)
  }

  spots.all(spot => {
    (was, _) = @tallies(spot)
    was.removed() <= 0 or @loses_only_the_drop(spot)
  })
}

// Where no build-up is listed, a removal may reach a spot that loses nothing. This alone stops that
// removal being a lift, as `B` would in "L heel off 4 lift on 6".
fn Trial.invents_no_lift(self) -> Bool {
  claim if result { fix_rules.invents_no_lift(@before.review.pair, @after.pair) }

  spots.all(spot => {
    (was, now) = @tallies(spot)
    was.had > 0 or now.lift_removed <= was.lift_removed
  })
}

// The other three allow a new line for a dropped lift. This alone stops it where the lift may be
// coming off already as cork or EVA, as in "drop L heel 4 / L heel off 4 cork + 5 on 9".
fn Trial.repeats_no_removal(self) -> Bool {
  claim if result {
    fix_rules.repeats_no_removal(@before.review.pair, @after.pair)
  }

  spots.all(spot => {
    (was, now) = @tallies(spot)
    not was.loses_packing()
      or now.removed() - now.tread_removed <= was.removed() - was.tread_removed
  })
}

fn Trial.keeps_removals(self) -> Bool {
  claim if result {
    fix_rules.keeps_removals(@before.review.ticket, @after.ticket)
  }

  typed = @before.review.ticket.jobs().map(job => (job.place, job.removed))
  fixed = @after.ticket.jobs().map(job => (job.place, job.removed))
  typed.all(removal => {
    removal.1.is_empty() or fixed.count(it => it == removal) >= typed.count(it => it == removal)
  })
}

fn Trial.loses_only_the_drop(self, spot: Spot) -> Bool {
  (was, now) = @tallies(spot)
  now.removed() - was.removed() <= was.left_on()
}

// What goes on.

fn Trial.spreads_no_cork(self) -> Bool {
  claim if result { fix_rules.spreads_no_cork(@before.review.pair, @after.pair) }

  spots.all(spot => {
    (was, now) = @tallies(spot)
    was.asked > 0 or was.gets_only_cork() or not now.gets_only_cork()
  })
}

// EVA stops a spot being bare, but a fix gives it more than packing unless that's all that came
// off. As for a bare spot, a tread is one that's typed, even if it counts as a lift by name.
// This rule is only tested.
fn Trial.gives_a_tread(self, spot: Spot) -> Bool {
  if not @before.review.faults.has(:bare(spot)) { return true }

  jobs = @after.ticket.jobs().filter(job => job.place.covers(spot))
  not jobs.any(job => job.removed.any(layer => layer.is_typed_tread()))
    or jobs.any(job => job.added.any(layer => not layer.is_packing()))
}

fn Trial.is_from_shelf(self) -> Bool {
  claim if result {
    fix_rules.is_from_shelf(@sheets, @before.review.ticket, @after.ticket, @shelf)
  }

  typed = @before.review.ticket.jobs().flat_map(job => job.added)
  fixed = @after.ticket.jobs().flat_map(job => job.added)
  @sheets.all(sheet => @shelf.sheets.has(sheet) and fixed.any(layer => sheet.makes(layer)))
    and Set.of(fixed).all(layer => {
      @sheets.any(sheet => sheet.makes(layer))
        or fixed.count(it => it == layer) <= typed.count(it => it == layer)
    })
}

fn Trial.cuts_no_more_unstocked(self) -> Bool {
  claim if result {
    fix_rules.cuts_no_more_unstocked(@before.review.ticket, @after.ticket, @shelf)
  }

  Set.of(@after.ticket.jobs().flat_map(job => job.added)).all(layer => {
    @shelf.has_sheet(layer.material, layer.thickness)
      or @after.ticket.pieces_of(layer) <= @before.review.ticket.pieces_of(layer)
  })
}
