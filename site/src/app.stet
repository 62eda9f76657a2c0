import icons { Icon }
import widgets/toasts
import ./bench
import ./masthead { Masthead }
import ./overview { Overview }
import ./paste_dialog { PasteDialog }
import ./sidebar { Sidebar }
import ./ticket { join_batch }
import ./ticket_row { TicketRow }

view Page() {
  var is_pasting = false
  var pasted = ""

  fn paste_on_page(paste: TextEvent) {
    if paste.in_text_field or @is_pasting or paste.text.is_blank() { return }
    paste.prevent_default()
    has_other_batch = not @pasted.is_blank() and @pasted != paste.text
    @pasted = if has_other_batch { join_batch([@pasted, paste.text]) } else { paste.text }
    @is_pasting = true
  }

  <div class="page" on.keydown={undo_by_key(event)} on.paste={paste_on_page(event)}>
    <Masthead on.paste_tickets={@is_pasting = true}/>
    <main tabindex="-1">
      if not bench.slips.is_empty() { <Overview/> }
      for at, slip in bench.slips { <TicketRow slip={slip} position={at + 1}/> }
      if bench.slips.is_empty() {
        <p class="empty">"The bench is clear. Paste the day's tickets, or type one in."</p>
      }
      <button class="new-ticket" on.click={bench.start_ticket()}>
        <Icon name={icons.plus}/>"New ticket"
      </button>
    </main>
    <Sidebar/>
    if @is_pasting {
      <PasteDialog pasted={edit @pasted} on.close={@is_pasting = false}/>
    }
    <toasts.ToastList/>
  </div>
}

// This takes over from a ticket's own undo, which would know nothing of an accepted fix.
fn undo_by_key(key: KeyEvent) {
  if key.alt or not (key.ctrl or key.meta) { return }
  match key.key {
    "z" | "Z" if not key.shift => bench.step_back()
    "z" | "Z" | "y" | "Y" => bench.step_forward()
    else => return
  }

  key.prevent_default()
}
