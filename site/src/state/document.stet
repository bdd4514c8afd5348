// The plan that's open, and what the check makes of it.
import extra/undo
import ../rules/inspection
import ../rules/plan { Plan }
import ../rules/samples

pub var current = samples.community_hall()
var history = undo.History<Plan>.new(200)

pub live report = inspection.inspect(@current)
pub live can_undo = @history.can_undo()
pub live can_redo = @history.can_redo()

// Makes a change that one press of Undo takes back.
pub fn change(make_change: fn(edit Plan)) { @history.change(edit @current, make_change) }

pub fn go_back() { @history.undo(edit @current) }

pub fn go_forward() { @history.redo(edit @current) }
