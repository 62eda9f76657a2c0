import ./sample
import ./ticket { split_batch }
import ./ticket_row { TicketRow }

var tickets = split_batch(sample.batch)

view Page() {
  <div class="page">
    <header class="masthead">
      <hgroup><h1>"Stand True"</h1><p>"The cobbler's ticket checker"</p></hgroup>
    </header>
    <main>
      for at, text in @tickets key at {
        <TicketRow text={text} position={at + 1} on.type={@tickets[at] = value}/>
      }
    </main>
  </div>
}
