import widgets/dialog
import widgets/shortcuts
import ../commands

pub var is_open = false

pub fn open() { @is_open = true }

pub view HelpDialog() {
  if @is_open {
    <dialog.Dialog class="help" aria-label="How it works" on.close={@is_open = false}>
      <h2 tabindex="-1" autofocus>"How it works"</h2>
      <ol>
        <li>
          <b>"Paint the floor. "</b>
          "Drag out rooms, and then put doors between them and exits in the outside walls."
        </li>
        <li>
          <b>"Enter your limits, "</b>"and the floor area for each person, from your local code. "
          "If it gives walks in feet, choose Feet for “Walks in”. The rest stays metric."
        </li>
        <li>
          <b>"Enter any head counts "</b>
          "under Rooms, such as fixed seats. A count replaces the area's figure until you blank it, or a stroke splits, joins or replaces its room."
        </li>
        <li>
          <b>"Read the findings. "</b>
          "Everyone takes the shortest walk to an exit, and then again with each exit blocked."
        </li>
        <li>
          <b>"See how many it may hold "</b>
          "under Capacity. Rooms with counts fill first, and the rest fill evenly, each until one more person would break a limit. Long walks change no figure. "
          "Choose a room that's cut to see what holds it back. “Use these figures” enters them as counts."
        </li>
        <li><b>"Print the sheet, "</b>"and take it on your visit."</li>
      </ol>
      <p class="muted">
        "Loads are checked at doors, at exits, and at gaps of up to 3 m from wall to wall. A wider corridor's load isn't judged. "
        "Furniture, queues and smoke are left out. Your plan stays in this browser."
      </p>
      <h3>"Keys"</h3>
      <p class="muted">
        "On the drawing, the arrow keys move, and Space starts and ends a stroke."
      </p>
      <shortcuts.Sheet commands={commands.all()}/>
      <footer><button class="primary" on.click={@is_open = false}>"Close"</button></footer>
    </dialog.Dialog>
  }
}
