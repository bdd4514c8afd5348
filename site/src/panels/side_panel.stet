import widgets/tabs
import ./findings { FindingsPanel }
import ./limits_form { LimitsForm }

table Section | label: Str {
  findings    | "Findings"
  limits      | "Limits"
}

pub view SidePanel() {
  var section = Section.findings

  <aside class="side-panel">
    <tabs.Tabs
      id="sections"
      aria-label="Results and limits"
      items={Section.all}
      selected={@section}
      on.select={@section = value}
    >
      view label(item) { {item.label} }
    </tabs.Tabs>
    <tabs.Panel id="sections" class="side-body" key={@section}>
      match @section {
        :findings => <FindingsPanel/>
        :limits => <LimitsForm/>
      }
    </tabs.Panel>
  </aside>
}
