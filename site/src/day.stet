// The day's tickets, as they're typed.
import json { Json }
import ./ticket { split_batch }

// `before_fix` lasts until the ticket is next typed in, so undoing a fix never loses any typing.
pub data Slip { key id: Int, text: Text, before_fix: Text? = none }
pub Slip is Json

pub fn Slip.accept(edit self, fixed: Str) {
  @before_fix = @text
  @text = fixed
}

pub fn Slip.undo_fix(edit self) {
  if @before_fix.take() is some(text) { @text = text }
}

pub proof fn undoing_a_fix_restores_the_text(slip: Slip, fixed: Str) {
  claim accepted_and_undone(slip, fixed) == (Text(fixed), slip.text)
}

spec fn accepted_and_undone(slip: Slip, fixed: Str) -> (Text, Text) {
  var changed = slip
  changed.accept(fixed)
  accepted = changed.text
  changed.undo_fix()
  (accepted, changed.text)
}

pub data Day { slips: List<Slip> = [], next_id: Int = 1 }
pub Day is Json

pub fn Day.new(tickets: [Text]) -> Day {
  var day = Day {}
  day.insert(0, tickets)
  day
}

pub fn Day.insert(edit self, at: Int, tickets: [Text]) {
  for offset, text in tickets {
    @slips.insert(at + offset, Slip { id: @next_id, text })
    @next_id += 1
  }
}

pub fn Day.find(self, id: Int) -> Int? { @slips.find_where(slip => slip.id == id) }

pub data Caret { slip_id: Int, text_before: Text }

// A second heading starts a ticket of its own at once, so that two pairs are never added together.
// Returns where the typing carries on, if the ticket was split.
pub fn Day.retype(edit self, at: Int, text: Str) -> Caret? {
  tickets = split_batch(text)
  if tickets.size <= 1 {
    @slips[at] = Slip { id: @slips[at].id, text }
    return none
  }

  passed = split_batch(through_change(@slips[at].text, text))
  @slips[at] = Slip { id: @slips[at].id, text: tickets[0] }
  @insert(at + 1, tickets[1..])
  Caret { slip_id: @slips[at + max(passed.size - 1, 0)].id, text_before: passed.last() else "" }
}

// The new text, as far as the end of what was typed or pasted.
fn through_change(before: Str, after: Str) -> Text {
  start = before.common_prefix(after).size
  after[..after.size - before[start..].common_suffix(after[start..]).size]
}
