// How the day stands, with a way to jump to each ticket.
import icons { Icon }
import ./bench
import ./cutting { Checked }
import ./cutting_dialog { CuttingDialog }
import ./reading { reading_of }
import ./ticket { number_of }
import ./workshop

pub view Overview() {
  var shows_cutting_list = false
  live tickets = bench.slips.map(slip => Checked {
    name: number_of(slip.text) else "No number",
    review: reading_of(slip.text, workshop.phrasebook, workshop.tolerances).review,
  })

  live ready = @tickets.count(ticket => ticket.review.verdict == :passes)

  <section class="overview">
    <div class="row">
      <div class="lead">
        <h2>"{@ready} of {@tickets.size.with_noun("pair", "pairs")} ready to cut"</h2>
        <p class="muted">"Type on a ticket to correct it, or accept a fix from its margin."</p>
      </div>
      <button class="to-sidebar" on.click={Window.scroll_to("sidebar")}>
        "Legend and settings"
      </button>
      <button on.click={@shows_cutting_list = true}>
        <Icon name={icons.scissors}/>"Cutting list"
      </button>
    </div>
    <nav aria-label="Tickets">
      for at, ticket in @tickets key at { <Chip ticket={ticket} position={at + 1}/> }
    </nav>
    if @shows_cutting_list {
      <CuttingDialog tickets={@tickets} on.close={@shows_cutting_list = false}/>
    }
  </section>
}

view Chip(ticket: Checked, position: Int) {
  verdict = ticket.review.verdict

  <button
    class="small verdict-{verdict.name}"
    aria-label="{ticket.name}: {verdict.label}"
    on.click={Window.scroll_to("ticket-{position}")}
  >
    match verdict {
      :passes => <Icon name={icons.check}/>
      :faulty => <Icon name={icons.triangle_alert}/>
      :unread | :queried => <Icon name={icons.circle_question_mark}/>
      :no_work => <Icon name={icons.minus}/>
    }
    {ticket.name}
  </button>
}
