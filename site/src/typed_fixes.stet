// Writes a spelled-out ticket's fixes into the ticket as it was typed. Each is then read again,
// since new words could join a phrase beside them and make a longer one.
import ./fix_rules { is_made_up, is_sound, most_fixes }
import ./fixes { fixes_for }
import ./marks { changes_only_marked }
import ./missing { can_be_cut }
import ./phrases { Phrasebook }
import ./proposal { Fix }
import ./reading { Reading, reading_of }
import ./rephrasing { Rephrasing }
import ./review { Review, review_of }
import ./shelf { Shelf }
import ./stance { Tolerances }

pub fn typed_fixes_for(
  typed: Str,
  book: Phrasebook,
  limits: Tolerances,
  shelf: Shelf,
) -> List<Fix> {
  spec before = reading_of(typed, book, limits)
  claim every fix in result { is_sound_as_typed(fix, before, book, limits, shelf) }
  claim result.size <= most_fixes(before.review, shelf)
  claim if before.review.verdict == :passes {
    every fix in result { is_made_up_as_typed(fix, book, limits, shelf) }
  }

  reading = reading_of(typed, book, limits)
  prove identical(reading, before)
  var offered = List<Fix>()
  for model in fixes_for(reading, limits, shelf) {
    invariant every it in offered { is_sound_as_typed(it, before, book, limits, shelf) }
    invariant if reading.review.verdict == :passes {
      every it in offered { is_made_up_as_typed(it, book, limits, shelf) }
    }

    fix = as_typed(model, reading, book, limits, shelf) else continue
    prove is_within_marks(fix, before, shelf)
    prove is_sound(model, before, limits, shelf) and reads_as(fix, model, book, limits)
    prove is_sound_as_typed(fix, before, book, limits, shelf)
    offered.push(fix)
  }

  offered
}

// A fix changes only marked words, and then the ticket says just what some sound fix of
// the spelled-out ticket does.
spec fn is_sound_as_typed(
  fix: Fix,
  before: Reading,
  book: Phrasebook,
  limits: Tolerances,
  shelf: Shelf,
) -> Bool {
  opaque
  is_within_marks(fix, before, shelf)
    and (any model: Fix {
      is_sound(model, before, limits, shelf) and reads_as(fix, model, book, limits)
    })
}

// Once the fix is accepted, the ticket is ready to cut, and has no missing layer.
spec fn is_made_up_as_typed(fix: Fix, book: Phrasebook, limits: Tolerances, shelf: Shelf) -> Bool {
  opaque
  can_be_cut(reading_of(fix.text, book, limits).review, shelf)
}

spec fn is_within_marks(fix: Fix, reading: Reading, shelf: Shelf) -> Bool {
  opaque
  changes_only_marked(reading.pieces(shelf), fix.pieces) and fix.text == fix.pieces.join("")
}

spec fn reads_as(fix: Fix, model: Fix, book: Phrasebook, limits: Tolerances) -> Bool {
  opaque
  fix.proposal.sheets == model.proposal.sheets
    and says_the_same(reading_of(fix.text, book, limits).review, review_of(model.text, limits))
}

fn as_typed(
  fix: Fix,
  reading: Reading,
  book: Phrasebook,
  limits: Tolerances,
  shelf: Shelf,
) -> Fix? {
  claim if result is some(it) {
    is_within_marks(it, reading, shelf) and reads_as(it, fix, book, limits)
  }

  claim if result is some(it) and is_made_up(fix, limits, shelf) {
    is_made_up_as_typed(it, book, limits, shelf)
  }

  wanted = rephrasings_for(fix, reading, shelf)
  if write(wanted, fix, reading, book, limits, shelf) is some(written) { return written }

  // Something is misread, so the marked words keep just those phrases that do no harm.
  var safe = wanted.map(it => Rephrasing { ..it, kept: [] })
  for at, rephrasing in wanted {
    for phrase in rephrasing.kept {
      safe[at].kept.push(phrase)
      if write(safe, fix, reading, book, limits, shelf) is none { _ = safe[at].kept.pop() }
    }
  }

  write(safe, fix, reading, book, limits, shelf)
}

fn rephrasings_for(fix: Fix, reading: Reading, shelf: Shelf) -> List<Rephrasing> {
  var found = List<Rephrasing>()
  for at, piece in reading.spelled_pieces(shelf) {
    if fix.pieces[at] == piece.text { continue }
    start = reading.spelling.source_of(piece.span).typed.start
    if edit found.last() is some(last) and start < last.span.end {
      last.extend(reading.spelling, piece.span, fix.pieces[at])
    } else {
      found.push(Rephrasing(reading.spelling, piece.span, fix.pieces[at]))
    }
  }

  found
}

// Gives nothing unless the typed ticket would then say just what the spelled-out `fix` does.
fn write(
  rephrasings: [Rephrasing],
  fix: Fix,
  reading: Reading,
  book: Phrasebook,
  limits: Tolerances,
  shelf: Shelf,
) -> Fix? {
  claim if result is some(it) {
    is_within_marks(it, reading, shelf) and reads_as(it, fix, book, limits)
  }

  claim if result is some(it) and is_made_up(fix, limits, shelf) {
    is_made_up_as_typed(it, book, limits, shelf)
  }

  pieces = marks.reword(reading.pieces(shelf), rephrasings.map(it => it.rewording()))
  text = pieces.join("")
  (as_read, as_meant) = (reading_of(text, book, limits).review, review_of(fix.text, limits))
  if not says_the_same(as_read, as_meant) { return none }

  proof is_cut_alike(as_read, as_meant, shelf)
  Fix { ..fix, text, pieces }
}

fn says_the_same(review: Review, other: Review) -> Bool {
  review.verdict == other.verdict
    and review.pair == other.pair
    and review.ticket.jobs().map(it => (it.place, it.removed, it.added))
      == other.ticket.jobs().map(it => (it.place, it.removed, it.added))
    and review.ticket.requests().map(it => (it.wish, it.place, it.layer))
      == other.ticket.requests().map(it => (it.wish, it.place, it.layer))
}

proof fn is_cut_alike(review: Review, other: Review, shelf: Shelf) {
  claim if says_the_same(review, other) and can_be_cut(other, shelf) { can_be_cut(review, shelf) }
}
