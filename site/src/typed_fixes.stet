// Writes a spelled-out ticket's fixes into the ticket as it was typed. Each is then read again,
// since new words could join a phrase beside them and make a longer one.
import ./fixes { Fix, fixes_for }
import ./marks { changes_only_marked }
import ./phrases { Phrasebook }
import ./reading { Reading, reading_of }
import ./rephrasing { Rephrasing }
import ./review { Review, review_of }
import ./shelf { Shelf }
import ./stance { Tolerances }

pub fn typed_fixes_for(
  typed: Str,
  book: Phrasebook,
  limits: Tolerances,
  shelf: Shelf,
) -> List<Fix> {
  claim every fix in result { is_within_marks(fix, reading_of(typed, book, limits)) }

  reading = reading_of(typed, book, limits)
  holds_gaps = reading.review.ticket.may_hide_a_wish()
  fixes_for(reading.spelling.spelled, limits, shelf, holds_gaps: holds_gaps)
    .filter_map(fix => as_typed(fix, reading, book, limits))
}

spec fn is_within_marks(fix: Fix, reading: Reading) -> Bool {
  changes_only_marked(reading.pieces(), fix.pieces) and fix.text == fix.pieces.join("")
}

fn as_typed(fix: Fix, reading: Reading, book: Phrasebook, limits: Tolerances) -> Fix? {
  wanted = rephrasings_for(fix, reading)
  if write(wanted, fix, reading, book, limits) is some(written) { return written }

  // Something is misread, so the marked words keep just those phrases that do no harm.
  var safe = wanted.map(it => Rephrasing { ..it, kept: [] })
  for at, rephrasing in wanted {
    for phrase in rephrasing.kept {
      safe[at].kept.push(phrase)
      if write(safe, fix, reading, book, limits) is none { _ = safe[at].kept.pop() }
    }
  }

  write(safe, fix, reading, book, limits)
}

fn rephrasings_for(fix: Fix, reading: Reading) -> List<Rephrasing> {
  var found = List<Rephrasing>()
  for at, piece in marks.cut(reading.spelling.spelled, reading.review.marks()) {
    if fix.pieces[at] == piece.text { continue }
    found.push(Rephrasing(reading.spelling, piece.span, fix.pieces[at]))
  }

  found
}

// Gives nothing unless the typed ticket would then say just what the spelled-out `fix` does.
fn write(
  rephrasings: [Rephrasing],
  fix: Fix,
  reading: Reading,
  book: Phrasebook,
  limits: Tolerances,
) -> Fix? {
  pieces = marks.reword(reading.pieces(), rephrasings.map(it => it.rewording()))
  text = pieces.join("")
  if not says_the_same(reading_of(text, book, limits).review, review_of(fix.text, limits)) {
    return none
  }

  Fix { ..fix, text, pieces }
}

fn says_the_same(review: Review, other: Review) -> Bool {
  review.verdict == other.verdict
    and review.pair == other.pair
    and review.ticket.jobs().map(it => (it.place, it.removed, it.added))
      == other.ticket.jobs().map(it => (it.place, it.removed, it.added))
    and review.ticket.requests().map(it => (it.wish, it.place, it.layer))
      == other.ticket.requests().map(it => (it.wish, it.place, it.layer))
}
