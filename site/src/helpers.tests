// Runs a ticket through the checker, for the tests to share.
import ./fixes { fixes_for }
import ./glossaries { counter_words }
import ./glossary { Entry, Glossary }
import ./phrases { Phrasebook }
import ./proposal { Fix }
import ./reading { Reading, reading_of }
import ./shelf { Shelf, usual }
import ./stance { Tolerances }
import ./typed_fixes { typed_fixes_for }

pub fn read(
  typed: Str,
  taught: Glossary = Glossary(),
  limits: Tolerances = Tolerances {},
) -> Reading {
  reading_of(typed, Phrasebook(taught), limits)
}

// The fixes for a ticket, with nothing taught.
pub fn fixes_of(text: Str, limits: Tolerances, stock: Shelf) -> List<Fix> {
  fixes_for(read(text, limits: limits), limits, stock)
}

// The ticket as each of its fixes would leave it.
pub fn fixed(text: Str, limits: Tolerances = Tolerances {}, stock: Shelf = usual()) -> List<Text> {
  fixes_of(text, limits, stock).map(fix => fix.text)
}

// The same as `fixed`, with the counter's words taught, and any other `lessons`.
pub fn fixed_as_typed(typed: Str, lessons: [(Text, Text)] = []) -> List<Text> {
  var taught = counter_words()
  for (phrase, meaning) in lessons { taught.teach(Entry(phrase, meaning)) }
  typed_fixes_for(typed, Phrasebook(taught), Tolerances {}, usual()).map(fix => fix.text)
}

// The ticket, with each marked piece in brackets.
pub fn marked_up(typed: Str, taught: Glossary = Glossary()) -> Text {
  pieces = read(typed, taught: taught).pieces(usual())
  pieces.map(piece => if piece.kind is none { piece.text } else { "[{piece.text}]" }).join("")
}

// The ticket that a marked-up case is about.
pub fn unmarked(marked: Str) -> Text { marked.replace("[", "").replace("]", "") }
