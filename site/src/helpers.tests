// Runs a ticket through the checker, for the tests to share.
import ./fixes { fixes_for }
import ./glossary { Glossary }
import ./phrases { Phrasebook }
import ./reading { Reading, reading_of }
import ./shelf { Shelf, usual }
import ./stance { Tolerances }

pub fn read(
  typed: Str,
  taught: Glossary = Glossary(),
  limits: Tolerances = Tolerances {},
) -> Reading {
  reading_of(typed, Phrasebook(taught), limits)
}

// The ticket as each of its fixes would leave it.
pub fn fixed(text: Str, limits: Tolerances = Tolerances {}, stock: Shelf = usual()) -> List<Text> {
  fixes_for(text, limits, stock).map(fix => fix.text)
}

// The ticket, with each marked piece in brackets.
pub fn marked_up(typed: Str, taught: Glossary = Glossary()) -> Text {
  pieces = read(typed, taught: taught).pieces(usual())
  pieces.map(piece => if piece.kind is none { piece.text } else { "[{piece.text}]" }).join("")
}

// The ticket that a marked-up case is about.
pub fn unmarked(marked: Str) -> Text { marked.replace("[", "").replace("]", "") }
