// The plan that's open, which the browser keeps, and what the check makes of it.
import storage
import extra/undo
import ../rules/inspection
import ../rules/plan { Plan }
import ../rules/samples

var history = undo.History<Plan>.new(200)

// Undo would erase what another tab has done, so a change from there clears the history.
live saved = storage.slot("plan", samples.community_hall(), on.outside_change: @history.clear())

pub live current = @saved.value
pub live is_unreadable = @saved.is_unreadable
pub live report = inspection.inspect(@current)
pub live can_undo = @history.can_undo()
pub live can_redo = @history.can_redo()

// Makes a change that one press of Undo takes back.
pub fn change(make_change: fn(edit Plan)) {
  var next = copy @current
  @history.change(edit next, make_change)
  @saved.set(next)
}

pub fn go_back() {
  var next = copy @current
  if @history.undo(edit next) { @saved.set(next) }
}

pub fn go_forward() {
  var next = copy @current
  if @history.redo(edit next) { @saved.set(next) }
}
