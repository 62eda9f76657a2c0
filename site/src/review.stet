// Checks a ticket from its text, and gives the verdict.
import ./blame { kind_of }
import ./marks { Mark }
import ./missing { missing_layers }
import ./pair { Pair, Tally, is_sum_of, measure }
import ./shelf { Shelf }
import ./shoe { Spot, Zone, reaches, spots }
import ./shorthand { Job }
import ./stance { Fault, Tolerances, faults_of, stands_as_intended }
import ./ticket { Ticket, has_every_row, is_all_legible, read_ticket }
import ./wrong_sides { wrong_sides }

pub table Verdict | label: Str {
  passes          | "Ready to cut"
  faulty          | "Don't cut"
  unread          | "Ask the counter"
  queried         | "Ask the counter"
  no_work         | "No work yet"
}

pub data Review { ticket: Ticket, pair: Pair, faults: List<Fault>, verdict: Verdict }

pub fn review_of(text: Str, limits: Tolerances) -> Review {
  claim result.ticket == read_ticket(text) and result.pair == measure(result.ticket)
  claim has_every_row(result.ticket, text)
  claim is_sum_of(result.pair, result.ticket.lines)

  // A line that's unreadable, or that states no side, is a doubtful one.
  claim if result.verdict == :passes {
    every line in result.ticket.lines { line is not :doubtful(_) }
  }

  claim if result.verdict != :unread { is_all_legible(text) }
  claim if result.verdict == :passes { stands_as_intended(result.pair, limits) }
  claim if result.verdict == :faulty { not stands_as_intended(result.pair, limits) }
  claim if result.verdict is :passes | :faulty { has_lifts_to_remove(result.ticket, result.pair) }
  claim (result.verdict == :unread) == (any line in result.ticket.lines { line is :doubtful(_) })
  claim if result.verdict == :queried { not has_lifts_to_remove(result.ticket, result.pair) }
  claim if result.verdict == :faulty { not faults_of(result.pair, limits).is_empty() }
  claim if result.verdict == :no_work { result.ticket.jobs().is_empty() }

  ticket = read_ticket(text)
  pair = measure(ticket)

  // Sums that leave a line out would raise false alarms, so those aren't judged.
  if ticket.lines.any(line => line is :doubtful(_)) {
    return Review { ticket, pair, faults: [], verdict: :unread }
  }

  // Nor are sums that take off a lift which may not be there.
  if not unlisted_lifts(ticket, pair).is_empty() {
    return Review { ticket, pair, faults: [], verdict: :queried }
  }

  faults = faults_of(pair, limits)
  proof stance.a_faultless_pair_stands(pair, limits)
  proof stance.a_pair_that_stands_is_faultless(pair, limits)
  verdict: Verdict = if not faults.is_empty() {
    :faulty
  } else if ticket.jobs().is_empty() {
    :no_work
  } else {
    :passes
  }

  Review { ticket, pair, faults, verdict }
}

// Where more lift comes off than the "keep" and "drop" lines list, if the ticket has any.
fn unlisted_lifts(ticket: Ticket, pair: Pair) -> List<Spot> {
  claim result.is_empty() == has_lifts_to_remove(ticket, pair)

  if not ticket.lists_a_build_up() { return [] }
  spots.filter(spot => {
    tally = pair.at(spot.side, spot.zone)
    tally.lift_removed > tally.had
  })
}

// Once a ticket lists a build-up, no more lift comes off any spot than it lists there.
spec fn has_lifts_to_remove(ticket: Ticket, pair: Pair) -> Bool {
  opaque
  if any request in ticket.requests() { request.wish is :keep | :drop } {
    every spot: Spot {
      pair.at(spot.side, spot.zone).lift_removed <= pair.at(spot.side, spot.zone).had
    }
  }
}

// A lift isn't queried until every line reads, since an unread one could be its "keep".
pub fn Review.queried_spots(self) -> List<Spot> {
  if @verdict == :queried { unlisted_lifts(@ticket, @pair) } else { [] }
}

fn Review.queried_jobs(self) -> List<Job> {
  queried = @queried_spots()
  if queried.is_empty() { return [] }
  @ticket.jobs().filter(job => {
    job.removed.any(layer => @ticket.counts_as_lift(layer, job))
      and queried.any(spot => job.place.covers(spot))
  })
}

pub fn Review.fault_marks(self) -> List<Mark> {
  @faults.flat_map(fault => blame.marks_for(fault, @ticket, @pair))
}

pub fn Review.marks(self, shelf: Shelf) -> List<Mark> {
  @ticket.doubts().map(doubt => Mark { span: doubt.span, kind: :unread })
    + @queried_jobs().map(job => Mark { span: job.work_span, kind: :unread })
    + @fault_marks()
    + wrong_sides(self).map(side => Mark { span: side.span, kind: kind_of(side.fault) })
    + missing_layers(self, shelf).map(it => Mark { span: it.span, kind: :missing })
}

// A new lift with no request behind it is more likely a forgotten "want" line than a slip, so it
// mustn't be evened out either.
pub fn Review.has_unasked_lift(self) -> Bool {
  claim result == adds_unasked_lift(@ticket, @pair)

  is_unasked_at(self, :heel) or is_unasked_at(self, :ball)
}

// A "want" line for either shoe counts, since then the lift has just been given the wrong side.
fn is_unasked_at(review: Review, zone: Zone) -> Bool {
  requests = review.ticket.requests()
  if requests.any(it => it.wish == :want and reaches(it.place.part, zone)) { return false }

  is_raised_by_lift(review, Spot { side: :left, zone }, review.pair.at(:right, zone))
    or is_raised_by_lift(review, Spot { side: :right, zone }, review.pair.at(:left, zone))
}

fn is_raised_by_lift(review: Review, spot: Spot, other_shoe: Tally) -> Bool {
  tally = review.pair.at(spot.side, spot.zone)
  is_new = tally.lift_added > tally.lift_removed
  is_kept = review.ticket.requests().any(it => it.wish == :keep and it.place.covers(spot))
  if is_kept and not is_new { return false }
  (tally.lift_added > 0 and tally.drift() > 0) or (is_new and tally.drift() > other_shoe.drift())
}

// No "want" line is about the heels, or none about the balls. Yet a lift that isn't just put back
// goes on one that ends up too high, or a new lift leaves one further above the other than was
// asked.
pub spec fn adds_unasked_lift(ticket: Ticket, pair: Pair) -> Bool {
  opaque
  any zone: Zone {
    (left, right) = (pair.at(:left, zone), pair.at(:right, zone))
    (every request in ticket.requests() {
      request.wish != :want or not reaches(request.place.part, zone)
    })
      and (ends_high_on_lift(ticket, left, Spot { side: :left, zone })
        or ends_high_on_lift(ticket, right, Spot { side: :right, zone })
        or (left.lift_added > left.lift_removed and pair.gap(zone) > pair.asked_gap(zone))
        or (right.lift_added > right.lift_removed and pair.gap(zone) < pair.asked_gap(zone)))
  }
}

spec fn ends_high_on_lift(ticket: Ticket, tally: Tally, spot: Spot) -> Bool {
  is_put_back = tally.lift_added <= tally.lift_removed
    and (any request in ticket.requests() { request.wish == :keep and request.place.covers(spot) })
  tally.lift_added > 0 and tally.standing() > tally.asked and not is_put_back
}
