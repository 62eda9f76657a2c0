// Finds a ticket's fixes. The search makes proposals, vetting drops each one that breaks a rule,
// and ranking picks the best of the rest.
import ./fix_rules { is_made_up, is_sound, most_fixes }
import ./pair { Pair, measure }
import ./proposals { proposals_for }
import ./ranking { shortlist }
import ./review { adds_unasked_lift, review_of }
import ./sheet_plan { Swap }
import ./shelf { Sheet, Shelf }
import ./stance { Tolerances }
import ./ticket { read_ticket }
import ./vetting { vet }

pub data Fix {
  text: Text,          // The whole ticket, as it will be.
  pieces: List<Text>,  // The same, piece for piece with the marked-up ticket.
  sheets: List<Sheet>,
  stack_swaps: List<Swap>,
  pair: Pair,
  edits: Int,
  mends_side_slip: Bool,
}

// `holds_gaps` is for a remark that names a side only as it was typed, and not as it's spelled out.
pub fn fixes_for(
  text: Str,
  limits: Tolerances,
  shelf: Shelf,
  holds_gaps: Bool = false,
) -> List<Fix> {
  claim every fix in result { is_sound(fix, text, limits, shelf, holds_gaps) }
  claim result.size <= most_fixes(review_of(text, limits), shelf)
  claim if review_of(text, limits).verdict == :passes {
    every fix in result { is_made_up(fix, limits, shelf) }
  }

  claim if adds_unasked_lift(read_ticket(text), measure(read_ticket(text))) { result.is_empty() }

  review = review_of(text, limits)
  if (review.verdict is not :faulty | :passes) or review.has_unasked_lift() { return [] }

  fixes = proposals_for(text, review, shelf)
    .filter_map(proposal => vet(proposal, text, limits, shelf, holds_gaps))
  shortlist(fixes, review)
}
