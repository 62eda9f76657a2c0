// A field whose words can be underlined. It's a real textarea with clear text, laid over two copies
// of that text which wrap just as it does. One copy has the marks, and the other has the ink.
import ./marks { Piece }
import ./shorthand { Line }

pub view MarkedField(text: Str, lines: [Line], pieces: [Piece], on.type: Text, ...textarea) {
  <div class="marked-field">
    <div class="marks" aria-hidden="true">
      for at, piece in pieces key at {
        if piece.kind is some(kind) {
          <mark class="underlined kind-{kind.name}">{piece.text}</mark>
        } else {
          <span>{piece.text}</span>
        }
      }
    </div>
    <div class="ink" aria-hidden="true">
      for at, row in text.split_inclusive('\n') key at {
        <span class={ink_for(lines.get(at))}>{row}</span>
      }
      // Without this, an empty last line would have no height.
      <br/>
    </div>
    <textarea spellcheck="false" autocapitalize="off" value={text} on.input={on.type(value)} .../>
  </div>
}

fn ink_for(line: read Line?) -> Literal {
  match line {
    some(:heading) => "ink-heading"
    some(:note) => "ink-note"
    some(:request(_)) => "ink-request"
    else => "ink-work"
  }
}
