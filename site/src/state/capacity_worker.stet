// The open plan's capacity. It's worked out on another core, so that painting doesn't wait for it.
import worker
import ../rules/capacity { Capacity }
import ../rules/inspection
import ../rules/plan { Plan }
import ./document

// The latest answer, and the plan that it's for.
var latest: (Plan, Capacity)? = none

// It's none from the moment that the plan changes until its own answer has come.
pub live current: Capacity? = if @latest is some((source, found)) and source == document.current {
  found
} else {
  none
}

task follow_the_plan {
  restart on document.current

  // A burst of changes, as when Undo is held down, starts no worker until it's over.
  await sleep(100ms)
  source = copy document.current
  match await worker.run(() => capacity.work_out(inspection.inspect(source))) {
    some(found) => @latest = (source, found)
    none => catch_up()
  }
}

// The browser's Print command doesn't wait for a worker.
task be_ready_to_print {
  loop {
    await Window.wait_for(["beforeprint"])
    catch_up()
  }
}

// Works it out on this thread, if the answer hasn't come.
pub fn catch_up() {
  if @current is none {
    @latest = (document.current, capacity.work_out(document.report))
  }
}
