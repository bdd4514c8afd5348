// Shows the sheet on screen, in place of the workbench.
import icons { Icon }
import ../state/capacity_worker

pub var is_open = false

pub fn close() { @is_open = false }

fn print() {
  capacity_worker.catch_up()
  Window.print()
}

pub view Buttons() {
  if @is_open {
    <button on.click={close()}>
      <Icon name={icons.arrow_left}/><span class="action-name">"Back to the plan"</span>
    </button>
  }
  <button class="primary" on.click={if @is_open { print() } else { @is_open = true }}>
    <Icon name={icons.printer}/>
    if @is_open { "Print" } else { "Printed sheet" }
  </button>
}
