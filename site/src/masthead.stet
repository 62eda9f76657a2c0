// The page's name, and the buttons that act on the whole bench.
import icons { Icon }
import widgets/toasts
import ./bench
import ./ticket { join_batch }

pub view Masthead(on.paste_tickets) {
  <header class="masthead dark">
    <hgroup><h1>"Stand True"</h1><p>"The cobbler's ticket checker"</p></hgroup>
    <div class="tools">
      <Tool label="Undo" disabled={not bench.can_undo} on.click={bench.step_back()}>
        <Icon name={icons.undo_2}/>
      </Tool>
      <Tool label="Redo" disabled={not bench.can_redo} on.click={bench.step_forward()}>
        <Icon name={icons.redo_2}/>
      </Tool>
      <Tool label="Copy all" disabled={bench.slips.is_empty()} on.click={copy_all()}>
        <Icon name={icons.files}/>
      </Tool>
      <button class="primary" on.click={on.paste_tickets()}>"Paste tickets"</button>
    </div>
  </header>
}

// A button that shrinks to its icon on a phone.
view Tool(label: Str, children: view(), ...button) {
  <button class="ghost" aria-label={label} ...>children()<span>{label}</span></button>
}

action copy_all() {
  skip if running

  if await Clipboard.write(join_batch(bench.slips.map(slip => slip.text))) {
    toasts.show("Copied the tickets as they now read.", kind: :success)
  } else {
    toasts.show("This browser wouldn't copy the tickets.", kind: :error)
  }
}
