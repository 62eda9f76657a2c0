// One shoe from the side as it will stand, and the sums that put it there.
import ./mm
import ./notes { terms_at }
import ./posture { Posture, Rise, posture_of }
import ./review { Review }
import ./shoe { Side, Spot, Zone }

const heel_x = 24.0
const ball_x = 94.0
const ground_y = 76.0

const top_line =
  "M10 59C5 48 7 34 11 25C22 32 38 32 49 23L54 21C64 33 80 43 98 48C114 50 125 54 125 64"

pub view Profile(review: Review, side: Side) {
  <figure class="profile {side.name}">
    <Drawing side={side} posture={posture_of(review.pair, side)}/>
    <dl>
      for zone in Zone.all {
        tally = review.pair.at(side, zone)
        terms = terms_at(Spot { side, zone }, review.ticket)
        <dt>{zone.name}</dt>
        <dd>
          if not terms.is_empty() { "{terms} = " }
          <b class.astray={review.verdict == :faulty and tally.drift() != 0}>
            {mm.signed(tally.change)}
          </b>
          if tally.had > 0 or tally.asked > 0 {
            <small>" had {mm.plain(tally.had)}, wants {mm.plain(tally.asked)}"</small>
          }
        </dd>
      }
    </dl>
  </figure>
}

view Drawing(side: Side, posture: Posture) {
  rise = posture.standing

  <svg viewBox="0 0 132 80" role="img" aria-label="The {side.name} shoe">
    <text x="126" y="26">
      if side == :left { "L" } else { "R" }
    </text>
    <path
      class="tread"
      d="M10 {60.0 - at(rise, 10.0)}L40 {60.0 - at(rise, 40.0)}L39 {ground_y}H12Z"
    />
    <path
      class="tread"
      d="M74 {68.0 - at(rise, 74.0)}L120 {66.0 - at(rise, 120.0)}L116 {ground_y}H77Z"
    />
    <g class="standing" transform="translate(0 {-at(rise, 0.0)}) skewY({tilt(rise)})">
      <rect class="build-up" x="10.5" y="61" width="29.5" height="{posture.build_up.heel}"/>
      <rect class="build-up" x="75" y="69" width="44" height="{posture.build_up.ball}"/>
      <path class="upper" d="{top_line}C112 68 96 68 80 68C62 68 54 60 40 59Z"/>
      <path
        class="seam"
        d="M8 40C20 41 29 48 31 58M101 49C97 54 96 61 98 67M44 28C48 42 60 48 76 41"
      />
      <path class="laces" d="M57 26l-4 4M63 32l-4 4M69 36l-3 5"/>
      <path class="welt" d="M10 60H40C54 61 62 69 80 69C96 69 112 69 125 65"/>
    </g>
    if posture.asked != rise {
      <path
        class="intended"
        d={top_line}
        transform="translate(0 {-at(posture.asked, 0.0)}) skewY({tilt(posture.asked)})"
      />
    }
    <path class="ground" d="M2 {ground_y + 0.5}H130"/>
  </svg>
}

// How far the shoe is raised at `x`, on the straight line through its heel and its ball.
fn at(rise: Rise, x: F64) -> F64 {
  rise.heel + (rise.ball - rise.heel) * (x - heel_x) / (ball_x - heel_x)
}

// In degrees, and above zero when the toe points down.
fn tilt(rise: Rise) -> F64 {
  ((rise.heel - rise.ball) / (ball_x - heel_x)).atan().to_degrees()
}
