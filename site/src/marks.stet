// Cuts a ticket's text into pieces at its marks. The page draws these pieces, and a fix rewords
// the same ones, so the two can't disagree about which words are marked.
import ./words { Span }

pub type Kind = missing | unread | build_up | bare | uneven | tipped

pub data Mark { span: Span, kind: Kind }

// A piece that has no kind isn't marked.
pub data Piece { span: Span, text: Text, kind: Kind? }

// Where several marks are on the same words, the first of them is the one that shows.
pub fn cut(text: Str, marks: [Mark]) -> List<Piece> {
  claim result.flat_map(piece => piece.text.bytes.list()) == text.bytes
  claim every piece in result {
    if piece.kind is some(kind) { marks.has(Mark { span: piece.span, kind }) }
  }

  var pieces = List<Piece>(), done = 0
  for mark in marks.sorted_by(mark => mark.span.start) {
    if mark.span.start < done { continue }
    pieces.push(piece_of(text, Span { start: done, end: mark.span.start }, none))
    pieces.push(piece_of(text, mark.span, mark.kind))
    done = mark.span.end
  }

  pieces.push(piece_of(text, Span { start: done, end: text.size }, none))
  pieces
}

fn piece_of(text: Str, span: Span, kind: Kind?) -> Piece {
  Piece { span, text: text[span.start..span.end], kind }
}

// New words for the piece at `span`.
pub data Rewording { span: Span, words: Text }

pub fn reword(pieces: [Piece], rewordings: [Rewording]) -> List<Text> {
  claim changes_only_marked(pieces, result)

  pieces.map(piece => match rewordings.first_where(it => it.span == piece.span) {
    some(rewording) if piece.kind is not none => rewording.words
    else => piece.text
  })
}

pub spec fn changes_only_marked(pieces: [Piece], reworded: [Text]) -> Bool {
  reworded.size == pieces.size
    and (every at in 0..pieces.size {
      if pieces[at].kind is none { reworded[at] == pieces[at].text }
    })
}
