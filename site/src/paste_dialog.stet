// Takes in a batch of tickets. The caller keeps the text, so a stray click outside doesn't lose it.
import widgets/dialog
import ./bench
import ./sample
import ./ticket { split_batch }

pub view PasteDialog(edit pasted: Text, on.close) {
  live tickets = split_batch(@pasted)

  fn bring_in(replaces: Bool) {
    first = if replaces { 1 } else { bench.slips.size + 1 }
    if replaces { bench.replace_all(@tickets) } else { bench.add(@tickets) }
    @pasted = ""
    on.close()
    Window.scroll_into_view("ticket-{first}")
  }

  <dialog.Dialog class="paste" aria-label="Paste the day's tickets" on.close={on.close()}>
    <div class="stack">
      <h2>"Paste the day's tickets"</h2>
      <label>
        "Tickets, as the counter typed them"
        <textarea
          autofocus
          spellcheck="false"
          placeholder="#301 Name, shoes\nB heel off 5 on 5 rubber"
          value={edit @pasted}
        />
      </label>
      <p class="muted">
        "Each starts at a line that begins with #. Found {@tickets.size.with_noun("ticket", "tickets")}."
      </p>
      <div class="row">
        <button class="ghost" disabled={not @pasted.is_blank()} on.click={@pasted = sample.batch}>
          "Use the sample batch"
        </button>
        <button class="end" disabled={@tickets.is_empty()} on.click={bring_in(false)}>
          "Add to the bench"
        </button>
        <button class="primary" disabled={@tickets.is_empty()} on.click={bring_in(true)}>
          "Replace the bench"
        </button>
      </div>
    </div>
  </dialog.Dialog>
}
