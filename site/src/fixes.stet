// Finds a ticket's fixes. The search makes proposals, vetting drops each one that breaks a rule,
// and ranking picks the best of the rest.
import ./fix_rules { is_made_up, is_sound, most_fixes }
import ./proposal { Fix }
import ./ranking { shortlist }
import ./reading { Reading }
import ./review { adds_unasked_lift }
import ./search { proposals_for }
import ./shelf { Shelf }
import ./stance { Tolerances }
import ./vetting { vet }

// These are for the spelled-out ticket, and `limits` are the ones that it was read with.
pub fn fixes_for(reading: Reading, limits: Tolerances, shelf: Shelf) -> List<Fix> {
  claim every fix in result { is_sound(fix, reading, limits, shelf) }
  claim result.size <= most_fixes(reading.review, shelf)
  claim if reading.review.verdict == :passes {
    every fix in result { is_made_up(fix, limits, shelf) }
  }

  claim if adds_unasked_lift(reading.review.ticket, reading.review.pair) { result.is_empty() }

  review = reading.review
  if (review.verdict is not :faulty | :passes) or review.has_unasked_lift() { return [] }

  fixes = proposals_for(reading.spelling.spelled, review, shelf)
    .filter_map(proposal => vet(proposal, reading, limits, shelf))
  shortlist(fixes, review)
}
