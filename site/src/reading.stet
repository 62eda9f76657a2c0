// Checks a ticket as it's spelled out, and points back to the words that were typed.
import ./glossary { Entry }
import ./marks { Mark, Piece }
import ./phrases { Phrasebook }
import ./review { Review, review_of }
import ./shelf { Shelf }
import ./shorthand { Doubt, Line, is_remark_on_a_side }
import ./spelling { Spelling, spell_out }
import ./stance { Tolerances }
import ./words { Span }

// The review's spans are in the spelled-out text.
pub data Reading { spelling: Spelling, review: Review }

pub fn reading_of(typed: Str, book: Phrasebook, limits: Tolerances) -> Reading {
  claim result.spelling == spell_out(typed, book)
  claim is_judged_alike(result.review, review_of(result.spelling.spelled, limits))
  claim if result.review.verdict == :passes {
    every line in result.review.ticket.lines { line is not :doubtful(_) }
  }

  spelling = spell_out(typed, book)
  var review = review_of(spelling.spelled, limits)
  if not spelling.sightings.is_empty() {
    review.ticket.side_remarks = side_remarks(spelling, review.ticket.lines)
  }

  Reading { spelling, review }
}

// The stamp is the verdict, and the sums and the pieces to cut come from the rest.
spec fn is_judged_alike(review: Review, other: Review) -> Bool {
  review.verdict == other.verdict
    and review.faults == other.faults
    and review.pair == other.pair
    and review.ticket.lines == other.ticket.lines
}

// Spelling out would hide the sides in "note L/R differ", and make "lft" in a heading an initial.
fn side_remarks(spelling: Spelling, lines: [Line]) -> List<Text> {
  sided = spelling.sightings.filter(it => it.setting == :remark and means_one_shoe(it.phrase.entry))
  sided_rows = Set.of(sided.map(it => it.row.start))
  var remarks = List<Text>(), offset = 0
  for at, row in spelling.typed.split_inclusive('\n').first_items(lines.size) {
    has_sided_phrase = (lines[at] is :heading | :note) and sided_rows.has(offset)
    if has_sided_phrase or is_remark_on_a_side(lines[at], row) { remarks.push(row.trim()) }
    offset += row.size
  }

  remarks
}

fn means_one_shoe(entry: Entry) -> Bool {
  entry.meaning is some(meaning) and (words.meanings(meaning) is [:shoes(:left | :right)])
}

// The doubts, with their spans in the typed text.
pub fn Reading.doubts(self) -> List<Doubt> {
  strays = @stray_phrases()
  others = @review.ticket.doubts()
    .map(doubt => Doubt { ..doubt, span: @spelling.source_of(doubt.span).typed })
    .filter(doubt => not strays.any(span => span.holds(doubt.span)))
  (others + strays.map(span => Doubt { reason: :shared_line, span })).sorted_by(it => it.span.start)
}

// The "No height" phrases that share a line with other work.
fn Reading.stray_phrases(self) -> List<Span> {
  strays = @spelling.sightings.filter(it => it.setting == :work and it.phrase.entry.meaning is none)
  strays.map(it => it.phrase.span)
}

// The typed text, cut at its marks.
pub fn Reading.pieces(self, shelf: Shelf) -> List<Piece> {
  claim result.flat_map(piece => piece.text.bytes.list()) == @spelling.typed.bytes

  strays = @stray_phrases().map(span => Mark { span, kind: :unread })
  others =
    @review.marks(shelf).map(mark => Mark { ..mark, span: @spelling.source_of(mark.span).typed })
  marks.cut(@spelling.typed, strays + join_missing(others))
}

// A phrase may have the end of one missing layer and the start of the next. They then share a mark.
fn join_missing(found: [Mark]) -> List<Mark> {
  var joined = List<Mark>()
  for mark in found {
    if mark.kind == :missing
        and edit joined.last() is some(last)
        and mark.span.start < last.span.end {
      last.span.end = mark.span.end
    } else {
      joined.push(mark)
    }
  }

  joined
}

// The phrases that were read as shorthand, once each. In a remark, that's only if it's queried.
pub fn Reading.entries_read(self) -> List<Entry> {
  buried = @doubts().filter(doubt => doubt.reason == :buried_work)
  var entries = List<Entry>()
  for sighting in @spelling.sightings {
    is_read = sighting.setting != :remark or buried.any(doubt => sighting.row.holds(doubt.span))
    if is_read and not entries.has(sighting.phrase.entry) { entries.push(sighting.phrase.entry) }
  }

  entries
}
