// Turns a pair's heights into the distances by which its two profiles are raised and tilted.
import ./pair { Pair }
import ./shoe { Side, spots }

// A millimetre wouldn't show at life size, so it's exaggerated as far as the drawing has room.
const units_per_tenth = 0.15
const headroom = 16.0
const depth_of_heel = 11.0
const depth_of_sole = 3.0

// How far the heel and the ball are raised, in the drawing's units.
pub data Rise { heel: F64, ball: F64 }

// `build_up` is as much of the asked height as will really be there.
pub data Posture { standing: Rise, asked: Rise, build_up: Rise }

pub fn posture_of(pair: Pair, side: Side) -> Posture {
  scale = scale_for(pair)
  (heel, ball) = (pair.at(side, :heel), pair.at(side, :ball))
  Posture {
    standing: rise(heel.standing(), ball.standing(), scale),
    asked: rise(heel.asked, ball.asked, scale),
    build_up: rise(
      heel.standing().clamp(0, heel.asked),
      ball.standing().clamp(0, ball.asked),
      scale,
    ),
  }
}

fn rise(heel: Int, ball: Int, scale: F64) -> Rise {
  Rise { heel: F64(heel) * scale, ball: F64(ball) * scale }
}

// Both shoes have one scale, at which neither leaves the frame or sinks into the ground.
fn scale_for(pair: Pair) -> F64 {
  var scale = units_per_tenth
  for spot in spots {
    tally = pair.at(spot.side, spot.zone)
    highest = max(tally.standing(), tally.asked)
    depth = if spot.zone == :heel { depth_of_heel } else { depth_of_sole }
    if highest > 0 { scale = min(scale, headroom / F64(highest)) }
    if tally.standing() < 0 { scale = min(scale, depth / F64(-tally.standing())) }
  }

  scale
}
