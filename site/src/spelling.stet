// Spells a ticket out, and remembers where its words came from.
import unicode
import ./phrases { Phrase, Phrasebook }
import ./shorthand { hidden_line, is_remark }
import ./words { Meaning, Span }

// The sort of line that a phrase is on.
pub type Setting = work | left_out | remark

// A phrase in the typed ticket, with the row that it's on.
pub data Sighting { phrase: Phrase, row: Span, setting: Setting }

pub data Replacement { typed: Span, spelled: Span }

// The two texts are the same apart from the replacements, which are in order.
pub data Spelling {
  typed: Text,
  spelled: Text = "",
  replacements: List<Replacement> = [],
  sightings: List<Sighting> = [],
}

pub fn spell_out(typed: Str, book: Phrasebook) -> Spelling {
  claim result.typed == typed
  claim if book.is_empty() { result == Spelling { typed, spelled: typed } }

  if book.is_empty() { return Spelling { typed, spelled: typed } }

  var sightings = List<Sighting>(), offset = 0
  for row in typed.split('\n') {
    sightings += sightings_in(row, offset, book)
    offset += row.size + 1
  }

  var spelled = "", replacements = List<Replacement>(), done = 0
  for sighting in sightings {
    if sighting.phrase.span.start < done { continue }
    (span, written) = change_for(sighting, typed) else continue
    spelled.add(typed[done..span.start])
    start = spelled.size
    spelled.add(written)
    replacements.push(Replacement { typed: span, spelled: Span { start, end: spelled.size } })
    done = span.end
  }

  spelled.add(typed[done..])
  Spelling { typed, spelled, replacements, sightings }
}

fn sightings_in(row: Str, offset: Int, book: Phrasebook) -> List<Sighting> {
  // Such a row is queried as it stands, and a phrase mustn't swallow its break.
  if hidden_line(row, 0) is not none { return [] }

  (found, setting) = if is_remark(row) {
    (book.find_in_remark(row), Setting.remark)
  } else {
    in_work = book.find_in_work(row)
    (in_work, if has_no_height(row, in_work) { Setting.left_out } else { Setting.work })
  }

  found.map(it => Sighting {
    phrase: Phrase {
      ..it,
      span: Span { start: offset + it.span.start, end: offset + it.span.end },
    },
    row: Span { start: offset, end: offset + row.size },
    setting,
  })
}

// The row has "No height" phrases, and besides them at most a side and a part, which may be taught.
fn has_no_height(row: Str, found: [Phrase]) -> Bool {
  if found.all(phrase => phrase.entry.meaning is not none) { return false }

  var others = List<Meaning>(), done = 0
  for phrase in found {
    others += words.meanings("{row[done..phrase.span.start]} {phrase.entry.meaning else ""}")
    done = phrase.span.end
  }

  others += words.meanings(row[done..])
  (sides, parts) = (others.count(it => it is :shoes(_)), others.count(it => it is :part(_)))
  sides <= 1 and parts <= 1 and sides + parts == others.size
}

// A row that's left out keeps its line break, so the rows of the two texts still match. A "No
// height" phrase on any other row stays as it's typed, and so can't be read as work.
fn change_for(sighting: Sighting, typed: Str) -> (Span, Text)? {
  if sighting.setting == :left_out { return (sighting.row, "") }

  (span, meaning) = (sighting.phrase.span, try sighting.phrase.entry.meaning)
  (span, "{spacer(typed[..span.start], meaning)}{meaning}{spacer(meaning, typed[span.end..])}")
}

// Keeps two words apart, so that "3topy" doesn't become "31.8 rubber".
fn spacer(before: Str, after: Str) -> Text {
  var head = before, tail = after
  (some(last), some(first)) = (head.next_back(), tail.next_char()) else return ""
  would_join = [last, first].all(it => it is '0'..='9' | '.')
    or [last, first].all(it => it == '+')
    or [last, first].all(it => unicode.is_word_char(it) and not it.is_digit())
  if would_join { " " } else { "" }
}

// The typed words behind some spelled-out ones. Any part of a meaning stands for its whole phrase.
pub fn Spelling.source_of(self, spelled: Span) -> Replacement {
  (first, last) = (@source_of_byte(spelled.start), @source_of_byte(spelled.end - 1))
  Replacement {
    typed: Span { start: first.typed.start, end: last.typed.end },
    spelled: Span { start: first.spelled.start, end: last.spelled.end },
  }
}

fn Spelling.source_of_byte(self, at: Int) -> Replacement {
  passed = @replacements.partition_point(it => it.spelled.start <= at)
  var start = at
  if @replacements[..passed].last() is some(latest) {
    if at < latest.spelled.end { return latest }
    start += latest.typed.end - latest.spelled.end
  }

  Replacement { typed: Span { start, end: start + 1 }, spelled: Span { start: at, end: at + 1 } }
}
