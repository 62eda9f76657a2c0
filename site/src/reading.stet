// Checks a ticket as it's spelled out, and points back to the words that were typed.
import ./glossary { Entry }
import ./marks { Mark, Piece }
import ./phrases { Phrasebook }
import ./review { Review, review_of }
import ./shelf { Shelf }
import ./shorthand { Doubt }
import ./spelling { Spelling, spell_out }
import ./stance { Tolerances }
import ./words { Span }

// The review's spans are in the spelled-out text.
pub data Reading { spelling: Spelling, review: Review }

pub fn reading_of(typed: Str, book: Phrasebook, limits: Tolerances) -> Reading {
  claim result.spelling == spell_out(typed, book)
  claim result.review == review_of(result.spelling.spelled, limits)
  claim if result.review.verdict == :passes {
    every line in result.review.ticket.lines { line is not :doubtful(_) }
  }

  spelling = spell_out(typed, book)
  review = review_of(spelling.spelled, limits)
  Reading { spelling, review }
}

// The doubts, with their spans in the typed text.
pub fn Reading.doubts(self) -> List<Doubt> {
  strays = @stray_phrases()
  others = @review.ticket.doubts()
    .map(doubt => Doubt { ..doubt, span: @spelling.source_of(doubt.span).typed })
    .filter(doubt => not strays.any(span => span.holds(doubt.span)))
  (others + strays.map(span => Doubt { reason: :shared_line, span })).sorted_by(it => it.span.start)
}

// The "No height" phrases that share a line with other work.
fn Reading.stray_phrases(self) -> List<Span> {
  strays = @spelling.sightings.filter(it => it.setting == :work and it.phrase.entry.meaning is none)
  strays.map(it => it.phrase.span)
}

// The spelled-out text, cut at its marks. These are the pieces that a proposal rewords.
pub fn Reading.spelled_pieces(self, shelf: Shelf) -> List<Piece> {
  marks.cut(@spelling.spelled, @review.marks(shelf))
}

// The typed text, cut at its marks.
pub fn Reading.pieces(self, shelf: Shelf) -> List<Piece> {
  claim result.flat_map(piece => piece.text.bytes.list()) == @spelling.typed.bytes

  strays = @stray_phrases().map(span => Mark { span, kind: :unread })
  others =
    @review.marks(shelf).map(mark => Mark { ..mark, span: @spelling.source_of(mark.span).typed })
  marks.cut(@spelling.typed, strays + join_missing(others))
}

// A phrase may have the end of one missing layer and the start of the next. They then share a mark.
fn join_missing(found: [Mark]) -> List<Mark> {
  var joined = List<Mark>()
  for mark in found {
    if mark.kind == :missing
        and edit joined.last() is some(last)
        and mark.span.start < last.span.end {
      last.span.end = mark.span.end
    } else {
      joined.push(mark)
    }
  }

  joined
}

// The phrases that were read as shorthand, once each. In a remark, that's only if it's queried.
pub fn Reading.entries_read(self) -> List<Entry> {
  buried = @doubts().filter(doubt => doubt.reason == :buried_work)
  var entries = List<Entry>()
  for sighting in @spelling.sightings {
    is_read = sighting.setting != :remark or buried.any(doubt => sighting.row.holds(doubt.span))
    if is_read and not entries.has(sighting.phrase.entry) { entries.push(sighting.phrase.entry) }
  }

  entries
}
