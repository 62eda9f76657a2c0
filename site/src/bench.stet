// The tickets on the bench. Every change to them goes through here, is saved, and can be undone.
import storage
import extra/undo { History }
import ./day { Caret, Day, Slip }
import ./sample
import ./ticket { split_batch }

// Typing in one ticket is a single step to undo, until it pauses for this long.
const typing_pause = 2s

var history = History<Day>.new(max_steps: 200)
var last_typed: (Int, Moment)? = none

live today =
  storage.slot("day", Day(split_batch(sample.batch)), on.outside_change: forget_history())

pub live slips = @today.value.slips
pub live can_undo = @history.can_undo()
pub live can_redo = @history.can_redo()

pub fn retype(id: Int, text: Str) {
  var day = newest_day()
  at = day.find(id) else return
  if not is_still_typing_in(id) { @history.record(day) }
  @last_typed = (id, Clock.now())

  if day.retype(at, text) is some(caret) { go_to(caret) }
  @today.set(day)
}

fn is_still_typing_in(id: Int) -> Bool {
  @last_typed is some((last_id, time)) and last_id == id and Clock.now() - time < typing_pause
}

fn go_to(caret: Caret) {
  Window.focus("field-{caret.slip_id}")
  Window.place_caret("field-{caret.slip_id}", caret.text_before)
}

// A fix was made for the text that `seen` has, so it's dropped if the ticket has changed since.
pub fn accept(seen: Slip, fixed: Str) {
  at = newest_day().slips.find(seen) else return
  step((edit day) => day.slips[at].accept(fixed))
}

pub fn undo_fix(id: Int) {
  at = newest_day().find(id) else return
  step((edit day) => day.slips[at].undo_fix())
}

pub fn add(tickets: [Text]) { step((edit day) => day.insert(day.slips.size, tickets)) }

pub fn start_ticket() {
  add(["#"])
  if @slips.last() is some(slip) { go_to(Caret { slip_id: slip.id, text_before: slip.text }) }
}

pub fn replace_all(tickets: [Text]) {
  step((edit day) => {
    day.slips.clear()
    day.insert(0, tickets)
  })
}

pub fn remove(id: Int) { step((edit day) => day.slips.retain(slip => slip.id != id)) }

pub fn step_back() {
  var day = newest_day()
  if @history.undo(edit day) { finish_step(day) }
}

pub fn step_forward() {
  var day = newest_day()
  if @history.redo(edit day) { finish_step(day) }
}

fn step(change: fn(edit Day)) {
  var day = newest_day()
  @history.change(edit day, change)
  finish_step(day)
}

// A tab that was frozen may not have heard of another's save, and mustn't write over it.
fn newest_day() -> Day {
  @today.read_again()
  @today.value
}

fn finish_step(day: Day) {
  @today.set(day)
  @last_typed = none
}

// Otherwise Undo would erase what another tab has done.
fn forget_history() {
  @history.clear()
  @last_typed = none
}
