// Thinks of ways to reword a ticket. None of them is trusted, since vetting.stet checks each.
import ./marks { Rewording }
import ./missing { is_all_stocked, make_up, missing_layers }
import ./pair { Pair, Tally }
import ./proposal { Proposal }
import ./review { Review }
import ./sheet_plan { Method, Plan, Target }
import ./shelf { Shelf }
import ./shoe { Side, spots }
import ./shorthand { Job }
import ./words { Span }
import ./wrong_sides { WrongSide, wrong_sides }

// Each proposal costs a reading of the whole ticket, so only the closest swaps are put forward.
const swaps_to_try = 4

// Where several do equally well, the one that a cobbler would think of first comes first.
pub fn proposals_for(text: Str, review: Review, shelf: Shelf) -> List<Proposal> {
  claim if review.verdict == :passes {
    result.size <= if is_all_stocked(review.ticket, shelf) { 0 } else { 1 }
  }

  if review.verdict == :passes {
    return [make_up(missing_layers(review, shelf), shelf) else return []]
  }

  marked = review.fault_marks().map(mark => mark.span)
  var found = wrong_sides(review).flat_map(side => change_side(side))
  if review.faults.any(fault => fault is :left_on(_)) {
    found += rework_every_line(text, review, shelf, marked, removes_lifts: true)
  }

  found += rework_every_line(text, review, shelf, marked)
  found += rework_one_line(text, review, shelf, marked)
  distinct(found + swap_one_layer(text, review, shelf, marked))
}

fn change_side(side: WrongSide) -> List<Proposal> {
  side.choices.map(choice => Proposal {
    rewordings: [Rewording { span: side.span, words: choice.shoes.letter }],
    edits: 1,
    is_exact_side: choice.is_exact,
  })
}

// Reworks every marked line in turn, and then adds lines for any spots that are still too low.
fn rework_every_line(
  text: Str,
  review: Review,
  shelf: Shelf,
  marked: [Span],
  removes_lifts: Bool = false,
) -> List<Proposal> {
  var jobs = review.ticket.jobs().filter(job => marked.has(job.work_span))
  jobs.sort_by(job => spots.count(spot => job.place.covers(spot)))
  orders = distinct([jobs, jobs.reversed()])

  // The last marked words always end their line, so new lines can follow them.
  anchor = marked.max_by(span => span.end) else return []

  var found = List<Proposal>()
  for method in methods_for(review.pair, jobs) {
    for target in targets_for(review.pair) {
      for order in orders {
        var plan = Plan(text, review, shelf, method, target)
        if removes_lifts { plan.remove_lifts() }
        for job in order { plan.rework(job) }
        found.push(plan.proposal)
        plan.add_lines(anchor)
        found.push(plan.proposal)
      }
    }
  }

  found
}

// Sound lines may be marked along with a slip, so this finds the line that does best by itself.
fn rework_one_line(text: Str, review: Review, shelf: Shelf, marked: [Span]) -> List<Proposal> {
  jobs = review.ticket.jobs().filter(job => marked.has(job.work_span))
  targets_for(review.pair).filter_map(target => {
    tries = jobs.map(job => {
      var plan = Plan(text, review, shelf, :resize, target)
      plan.rework(job)
      (plan.distance_left(), plan.proposal)
    })

    best = try tries.find_min_by(((distance, _)) => distance)
    some(tries[best].1)
  })
}

// Any layer of a stack may be the slip, and its own material may not come in the right thickness.
fn swap_one_layer(text: Str, review: Review, shelf: Shelf, marked: [Span]) -> List<Proposal> {
  jobs = review.ticket.jobs().filter(job => job.has_stack() and marked.has(job.work_span))
  if jobs.is_empty() { return [] }

  var found = List<Proposal>()
  for keeps_material in [true, false] {
    for target in targets_for(review.pair) {
      start = Plan(text, review, shelf, :mend, target)
      var tries = List<(Int, Proposal)>()
      for job in jobs {
        for swap in start.swaps_in(job, keeps_material: keeps_material).first_items(swaps_to_try) {
          var plan = copy start
          plan.apply(job, swap)
          tries.push((plan.distance_left(), plan.proposal))
        }
      }

      tries.sort_by(((distance, _)) => distance)
      found += tries.first_items(swaps_to_try).map(((_, proposal)) => proposal)
    }
  }

  found
}

fn methods_for(pair: Pair, jobs: [Job]) -> List<Method> {
  tallies = spots.map(spot => pair.at(spot.side, spot.zone))
  owes_build_up = tallies.any(it => it.asked > it.had or it.lift_removed > 0)
  var methods: List<Method> = if owes_build_up {
    [:rebuild, :pack, :resize]
  } else {
    [:resize, :pack]
  }

  if jobs.any(job => job.has_stack()) { methods.push(:mend) }
  methods
}

// The pair can go to the asked heights, one shoe can follow the other, or all can follow one spot.
fn targets_for(pair: Pair) -> List<Target> {
  var targets: List<Target> = [Target { heel: 0, ball: 0 }]
  for side in Side.all {
    (heel, ball) = (drift_to_follow(pair.at(side, :heel)), drift_to_follow(pair.at(side, :ball)))
    targets += [Target { heel, ball }, Target { heel, ball: heel }, Target { heel: ball, ball }]
  }

  distinct(targets)
}

// Nothing is raised to match a lift that should go.
fn drift_to_follow(tally: Tally) -> Int { tally.drift() - tally.left_on() }

fn distinct<T: Equal + Copy>(items: [T]) -> List<T> {
  var kept = List<T>()
  for item in items {
    if not kept.has(item) { kept.push(item) }
  }

  kept
}
