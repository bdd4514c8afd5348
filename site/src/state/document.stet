// The plan that's open and the one that it replaced, which the browser keeps, and what the check
// makes of the open one.
import storage
import extra/undo
import ../rules/desk { Desk }
import ../rules/inspection
import ../rules/plan { Plan }
import ../rules/samples

// A step has both floors, or undoing a swap would lose the one that was brought back.
var history = undo.History<Desk>.new(200)

// Undo would erase what another tab has done, so a change from there clears the history.
live saved = storage.slot("plan", samples.community_hall(), on.outside_change: @history.clear())
live kept = storage.slot<Plan?>("previous_plan", none, on.outside_change: @history.clear())

pub live current = @saved.value
pub live previous = @kept.value
pub live is_unreadable = @saved.is_unreadable
pub live report = inspection.inspect(@current)
pub live can_undo = @history.can_undo()
pub live can_redo = @history.can_redo()

// Makes a change that one press of Undo takes back.
pub fn change(make_change: fn(edit Plan)) { change_desk(it => make_change(edit it.current)) }

pub fn change_desk(make_change: fn(edit Desk)) {
  var next = Desk { current: @current, previous: @previous }
  @history.change(edit next, make_change)
  save(next)
}

pub fn go_back() {
  var next = Desk { current: @current, previous: @previous }
  if @history.undo(edit next) { save(next) }
}

pub fn go_forward() {
  var next = Desk { current: @current, previous: @previous }
  if @history.redo(edit next) { save(next) }
}

fn save(next: Desk) {
  if next.previous != @previous { @kept.set(next.previous) }
  @saved.set(next.current)
}
