import widgets/tabs
import ./capacity_panel { CapacityPanel }
import ./findings { FindingsPanel }
import ./limits_form { LimitsForm }
import ./tables { DoorsPanel, RoomsPanel }

table Section | label: Str {
  findings    | "Findings"
  rooms       | "Rooms"
  doors       | "Doors"
  capacity    | "Capacity"
  limits      | "Limits"
}

pub view SidePanel() {
  var section = Section.findings

  <aside class="side-panel">
    <tabs.Tabs
      id="sections"
      aria-label="Results and limits"
      items={Section.all}
      selected={@section}
      on.select={@section = value}
    >
      view label(item) { {item.label} }
    </tabs.Tabs>
    <tabs.Panel id="sections" class="side-body" key={@section}>
      match @section {
        :findings => <FindingsPanel/>
        :rooms => <RoomsPanel/>
        :doors => <DoorsPanel/>
        :capacity => <CapacityPanel/>
        :limits => <LimitsForm/>
      }
    </tabs.Panel>
  </aside>
}
