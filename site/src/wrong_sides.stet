// Finds the lines that may have been given the wrong side. Each such side is marked, and its
// choices are proposed.
import ./blame { marks_for }
import ./pair { Pair }
import ./review { Review }
import ./shoe { Place, Shoes, spots }
import ./shorthand { Job }
import ./stance { Fault }
import ./words { Span }

// A line's side, the fault that it's marked for, and the sides that it may have been meant to have.
pub data WrongSide { span: Span, fault: Fault, choices: List<Choice> }

// An exact choice leaves every spot just as the customer asked.
pub data Choice { shoes: Shoes, is_exact: Bool }

// A side is suspect if its line leaves a gap and has no partner on the other shoe. Where a build-up
// is wanted, it's also suspect if its line only adds, and another side would be exact.
pub fn wrong_sides(review: Review) -> List<WrongSide> {
  most_serious = review.faults.first() else return []
  jobs = review.ticket.jobs()
  gap_faults = gap_faults_of_lone_work(jobs, review)
  has_want = review.ticket.requests().any(request => request.wish == :want)

  jobs.filter_map(job => {
    gap_fault = gap_faults.get(job.work_span)
    choices = Shoes.all.filter(shoes => shoes != job.place.shoes).filter_map(shoes => {
      is_exact = has_want and job.removed.is_empty() and is_exact_on(shoes, job, review.pair)
      may_close_gap = (gap_fault is not none) and not cuts_other_shoe_down(shoes, job)
      if is_exact or may_close_gap { some(Choice { shoes, is_exact }) } else { none }
    })

    if choices.is_empty() { return none }

    // An exact choice mends every height at once, so it's marked for the most serious fault.
    WrongSide { span: job.side_span, fault: gap_fault else most_serious, choices }
  })
}

// For the work of each line that has no partner, the first gap between the shoes that it's blamed
// for.
fn gap_faults_of_lone_work(jobs: [Job], review: Review) -> Map<Span, Fault> {
  places = Set.of(jobs.map(job => job.place))
  lone = Set.of(jobs.filter(job => has_no_partner(job.place, places)).map(job => job.work_span))
  var found = Map<Span, Fault>()
  if lone.is_empty() { return found }

  for fault in review.faults.filter(fault => fault is :gap_missed(_) | :uneven(_)) {
    for mark in marks_for(fault, review.ticket, review.pair) {
      if lone.has(mark.span) and not found.has(mark.span) { found[mark.span] = fault }
    }
  }

  found
}

// Work on both shoes needs no partner, so a repair is never narrowed to leave one shoe worn.
fn has_no_partner(place: Place, places: Set<Place>) -> Bool {
  match place.shoes {
    :left => not places.has(Place { ..place, shoes: :right })
    :right => not places.has(Place { ..place, shoes: :left })
    :both => false
  }
}

// A sound shoe is never cut down to match one that's been left too low.
fn cuts_other_shoe_down(shoes: Shoes, job: Job) -> Bool { shoes == :both and job.change() < 0 }

fn is_exact_on(shoes: Shoes, job: Job, pair: Pair) -> Bool {
  moved = Place { ..job.place, shoes }
  spots.all(spot => {
    lost = if job.place.covers(spot) { job.change() } else { 0 }
    gained = if moved.covers(spot) { job.change() } else { 0 }
    pair.at(spot.side, spot.zone).drift() - lost + gained == 0
  })
}
