// One ticket, with its margin beside it.
import icons { Icon }
import ./bench
import ./day { Slip }
import ./fix_list { FixList }
import ./glossary { Entry }
import ./marked_field { MarkedField }
import ./marks { Piece }
import ./notes { Note, advice_on, notes_on, outcome }
import ./profile { Profile }
import ./reading { Reading, reading_of }
import ./review { Review }
import ./shoe { Side }
import ./sidebar
import ./workshop

pub view TicketRow(slip: Slip, position: Int) {
  live reading = reading_of(slip.text, workshop.phrasebook, workshop.tolerances)
  live review = @reading.review
  live pieces = @reading.pieces(workshop.stock)

  <article id="ticket-{position}" class="ticket-row verdict-{@review.verdict.name}" tabindex="-1">
    <Tag slip={slip} position={position} review={@review} pieces={@pieces}/>
    <Margin slip={slip} position={position} reading={@reading} pieces={@pieces}/>
  </article>
}

view Tag(slip: Slip, position: Int, review: Review, pieces: [Piece]) {
  <div class="tag">
    <div class="stub"></div>
    <div class="tag-body">
      <MarkedField
        id="field-{slip.id}"
        aria-label="Ticket {position}"
        text={slip.text}
        lines={review.ticket.lines}
        pieces={pieces}
        on.type={bench.retype(slip.id, value)}
      />
      <footer>
        <button
          class="ghost small icon muted"
          title="Remove this ticket"
          aria-label="Remove ticket {position}"
          on.click={bench.remove(slip.id)}
        >
          <Icon name={icons.trash}/>
        </button>
        if slip.before_fix is not none {
          <button
            class="ghost small"
            aria-label="Undo fix on ticket {position}"
            on.click={bench.undo_fix(slip.id)}
          >
            <Icon name={icons.undo_2}/>"Undo fix"
          </button>
        }
        <span class="stamp" role="status">{review.verdict.label}</span>
      </footer>
    </div>
  </div>
}

view Margin(slip: Slip, position: Int, reading: Reading, pieces: [Piece]) {
  review = reading.review

  <div class="margin">
    <div class="profiles">
      for side in Side.all { <Profile review={review} side={side}/> }
    </div>
    <ul class="notes">
      for at, note in notes_on(reading, workshop.stock) key at {
        <MarginNote note={note} position={position}/>
      }
      if review.verdict == :passes { <li>{outcome(review.pair)}</li> }
    </ul>
    <PhrasesRead entries={reading.entries_read()}/>
    match advice_on(reading, pieces) {
      :nothing_to_do => {}
      :no_fix(advice) => <p class="aside">{advice}</p>
      :fixes_or(advice) => <FixList
        text={slip.text}
        pieces={pieces}
        position={position}
        advice={advice}
        on.accept={bench.accept(slip, value)}
      />
    }
  </div>
}

view MarginNote(note: Note, position: Int) {
  <li class="kind-{note.kind.name}">
    {note.text}
    if note.teachable is some(word) {
      " "
      <button
        class="small"
        aria-label="Teach “{word}” from ticket {position}"
        on.click={sidebar.open_to_teach(word)}
      >
        "Teach"
      </button>
    }
  </li>
}

view PhrasesRead(entries: [Entry]) {
  if not entries.is_empty() {
    <ul class="phrases-read aside" aria-label="Phrases that were read">
      for entry in entries key entry.phrase {
        <li><b>{entry.phrase}</b>" = {entry.meaning_label()}"</li>
      }
    </ul>
  }
}
