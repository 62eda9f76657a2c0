// One ticket, with its margin beside it.
import ./marked_field { MarkedField }
import ./marks
import ./notes { notes_on }
import ./profile { Profile }
import ./review { review_of }
import ./shoe { Side }
import ./stance { Tolerances }

pub view TicketRow(text: Str, position: Int, on.type: Text) {
  live review = review_of(text, Tolerances {})
  live pieces = marks.cut(text, @review.marks())

  <article id="ticket-{position}" class="ticket-row verdict-{@review.verdict.name}">
    <div class="tag">
      <div class="stub"></div>
      <div class="tag-body">
        <MarkedField
          aria-label="Ticket {position}"
          text={text}
          lines={@review.ticket.lines}
          pieces={@pieces}
          on.type={on.type(value)}
        />
        <footer><span class="stamp">{@review.verdict.label}</span></footer>
      </div>
    </div>
    <div class="margin">
      <div class="profiles">
        for side in Side.all { <Profile review={@review} side={side}/> }
      </div>
      <ul class="notes">
        for at, note in notes_on(text, @review) key at {
          <li class="kind-{note.kind.name}">{note.text}</li>
        }
        if @review.verdict == :passes { <li>{notes.outcome(@review.pair)}</li> }
      </ul>
      if @review.verdict == :unread {
        <p class="aside">
          "The sums leave out each marked line, so this pair hasn't been checked."
        </p>
      }
    </div>
  </article>
}
