// Adds a ticket up, at the heel and the ball of each shoe.
import ./shoe { Side, Spot, Zone, height }
import ./ticket { Ticket }

// The figures for one spot. Heights are measured from that shoe as it would be with no build-up.
pub data Tally {
  had: Int,           // The build-up that the shoe came in with.
  asked: Int,         // The build-up that the customer wants to leave with.
  dropped: Int,       // How much of what it came in with is to go.
  added: Int,         // What goes on.
  change: Int,        // What goes on, less what comes off.
  lift_removed: Int,  // How much of what comes off is build-up.
} where 0 <= dropped and had - asked <= dropped and 0 <= added and 0 <= lift_removed

pub fn Tally.standing(self) -> Int { @had + @change }

// How far above the height that was asked for this spot ends up.
pub fn Tally.drift(self) -> Int { @standing() - @asked }

// How much of a dropped build-up still has to come off. None does once half its height has gone.
pub fn Tally.left_on(self) -> Int {
  if @lift_removed >= @dropped or 2 * @drift() <= @dropped { 0 } else { @dropped - @lift_removed }
}

pub data Pair { left_heel: Tally, left_ball: Tally, right_heel: Tally, right_ball: Tally }

pub fn Pair.at(self, side: Side, zone: Zone) -> Tally {
  match (side, zone) {
    (:left, :heel) => @left_heel
    (:left, :ball) => @left_ball
    (:right, :heel) => @right_heel
    (:right, :ball) => @right_ball
  }
}

// How much taller than the right shoe the left one ends up.
pub fn Pair.gap(self, zone: Zone) -> Int {
  @at(:left, zone).standing() - @at(:right, zone).standing()
}

pub fn Pair.asked_gap(self, zone: Zone) -> Int { @at(:left, zone).asked - @at(:right, zone).asked }

// How much more the heel rises than the ball, beyond what was asked for. Above zero is forward.
pub fn Pair.tip(self, side: Side) -> Int { @at(side, :heel).drift() - @at(side, :ball).drift() }

pub fn measure(ticket: Ticket) -> Pair {
  claim every side: Side {
    every zone: Zone { result.at(side, zone) == tally(ticket, Spot { side, zone }) }
  }

  Pair {
    left_heel: tally(ticket, Spot { side: :left, zone: :heel }),
    left_ball: tally(ticket, Spot { side: :left, zone: :ball }),
    right_heel: tally(ticket, Spot { side: :right, zone: :heel }),
    right_ball: tally(ticket, Spot { side: :right, zone: :ball }),
  }
}

fn tally(ticket: Ticket, spot: Spot) -> Tally {
  jobs = ticket.jobs().filter(job => job.place.covers(spot))
  requests = ticket.requests().filter(request => request.place.covers(spot))
  Tally {
    had: height(requests.filter(request => request.wish != :want).map(request => request.layer)),
    asked: height(requests.filter(request => request.wish != :drop).map(request => request.layer)),
    dropped: height(
      requests.filter(request => request.wish == :drop).map(request => request.layer)
    ),
    added: jobs.sum(job => height(job.added)),
    change: jobs.sum(job => job.change()),
    lift_removed: jobs.sum(job => height(job.removed.filter(layer => layer.is_lift))),
  }
}
