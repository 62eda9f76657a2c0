// Finds the work and the requests that cause a fault. A line's side is left to wrong_sides.stet.
import ./marks { Kind, Mark }
import ./pair { Pair }
import ./shoe { Side, Spot, Zone, spots }
import ./shorthand { Job }
import ./stance { Fault }
import ./ticket { Ticket }
import ./words { Span }

pub fn kind_of(fault: Fault) -> Kind {
  match fault {
    :stripped(_) | :left_on(_) | :gap_missed(_) | :height_missed(_) => :build_up
    :bare(_) => :bare
    :uneven(_) => :uneven
    :tipped(_) => :tipped
  }
}

pub fn marks_for(fault: Fault, ticket: Ticket, pair: Pair) -> List<Mark> {
  // A typed lift isn't what leaves a spot bare, though one that comes off by name may be the tread.
  // Whatever goes on a bare spot is cork.
  if fault is :bare(spot) {
    jobs = ticket.jobs().filter(job => {
      job.place.covers(spot)
        and (job.removed.any(it => not it.is_typed_lift) or not job.added.is_empty())
    })

    return jobs.map(job => Mark { span: job.work_span, kind: :bare })
  }

  // Work at a spot that ends up at the right height is only blamed if nothing else can be.
  compared = compared_spots(fault)
  astray = compared.filter(spot => pair.at(spot.side, spot.zone).drift() != 0)
  var spans = spans_at(astray, fault, ticket, pair)
  if spans.is_empty() { spans = spans_at(compared, fault, ticket, pair) }

  spans.map(span => Mark { span, kind: kind_of(fault) })
}

fn spans_at(suspects: [Spot], fault: Fault, ticket: Ticket, pair: Pair) -> List<Span> {
  compared = compared_spots(fault)
  jobs = ticket.jobs().filter(job => suspects.any(spot => is_to_blame(job, spot, compared, pair)))
  var spans = jobs.map(job => job.work_span)

  // Where no work is to blame, the mistake is a request that nobody has acted on. The request
  // for a build-up that stays on is always marked, so that a fix can add its line there.
  neglected =
    suspects.filter(spot => (fault is :left_on(_)) or not jobs.any(job => job.place.covers(spot)))
  for request in ticket.requests() {
    if request.wish != :keep and neglected.any(spot => request.place.covers(spot)) {
      spans.push(request.span)
    }
  }

  spans
}

fn compared_spots(fault: Fault) -> List<Spot> {
  match fault {
    :stripped(spot) | :left_on(spot) | :height_missed(spot) | :bare(spot) => [spot]
    :gap_missed(zone) | :uneven(zone) => Side.all.map(side => Spot { side, zone })
    :tipped(side) => Zone.all.map(zone => Spot { side, zone })
  }
}

fn is_to_blame(job: Job, spot: Spot, compared: [Spot], pair: Pair) -> Bool {
  if not job.place.covers(spot) { return false }
  if compared.count(other => job.place.covers(other)) == 1 {
    // Like-for-like work is only wrong if all that it covers was meant to change.
    covered = spots.filter(other => job.place.covers(other))
    return job.change() != 0 or covered.all(other => asked_change(pair, other) != 0)
  }

  // Work that moves both spots alike is only wrong if they were meant to move differently.
  job.change() != 0 and compared.any(other => asked_change(pair, other) != asked_change(pair, spot))
}

fn asked_change(pair: Pair, spot: Spot) -> Int {
  tally = pair.at(spot.side, spot.zone)
  tally.asked - tally.had
}
