// Explains the shorthand, the marks and the profiles.
import ./marks { Kind }

table meaning(kind: Kind) -> Str {
  :uneven   => "One shoe taller by accident"
  :tipped   => "Tipped forward or back"
  :bare     => "A heel or ball left bare, or on cork"
  :build_up => "A build-up stripped or missed"
  :unread   => "Unreadable, no side, or a lift in doubt"
  :missing  => "Not on the shelf"
}

pub view Legend() {
  <div class="legend">
    <p>"Each line has a side, a part, and what comes off or goes on, in mm."</p>
    <p class="example">"L heel off 5 on 2 eva + 3 rubber"</p>
    <dl>
      <Entry word="L R B">"Left, right, both (lt, rt, pr)"</Entry>
      <Entry word="heel">"Under the heel (hl)"</Entry>
      <Entry word="sole">"Half sole, under the ball"</Entry>
      <Entry word="full">"Heel and ball (thru)"</Entry>
      <Entry word="off on">
        "Layers, joined by +. Each may name rubber (rub), leather (lthr), crepe, eva or cork"
      </Entry>
      <Entry word="6 lift">"A layer that's a build-up"</Entry>
      <Entry word="#211">"Starts a ticket"</Entry>
      <Entry word="note">"A remark, left out of the sums"</Entry>
    </dl>
    <p>"If the counter has words of its own, such as “topy”, teach them in the Words tab."</p>

    <h2>"What the customer asked for"</h2>
    <p class="example request">"keep L heel 6 cork"</p>
    <dl>
      <Entry word="keep">"It has this build-up, to stay"</Entry>
      <Entry word="want">"Raise it by this much more"</Entry>
      <Entry word="drop">"It has this build-up, to go"</Entry>
    </dl>
    <p>
      "A layer coming off counts as a lift if it has the thickness and material of a keep or drop."
    </p>

    <h2>"Marks"</h2>
    <ul>
      for kind in Kind.all.reversed() {
        <li><span class="underlined kind-{kind.name}">{meaning(kind)}</span></li>
      }
    </ul>
    <p class="muted">
      "In a profile, a build-up is blue, and dashes show the intended height. Heights are exaggerated."
    </p>
  </div>
}

view Entry(word: Str, children: view()) {
  <dt>{word}</dt>
  <dd>children()</dd>
}
