// Says what the marks on the drawing mean.

pub view Legend() {
  <ul class="legend" aria-label="Key to the drawing">
    <Entry label="People and their routes, colored by exit">
      <path class="stream exit-color-0" stroke-width="2" d="M3 7H23"/>
      <path class="people exit-color-0" d="M3 7h0"/>
    </Entry>
    <Entry label="Door"><rect class="doors" x="2" y="3" width="20" height="8"/></Entry>
    <Entry label="Too far from an exit">
      <path class="too-far" d="M1 2l10 10m-4 -10l10 10m-4 -10l10 10"/>
    </Entry>
    <Entry label="A room's longest walk"><path class="long-walk" d="M1 7H23"/></Entry>
    <Entry label="Overloaded, or the only way out">
      <rect class="ring" x="2" y="3" width="20" height="8"/>
    </Entry>
    <Entry label="Trapped">
      <rect class="sealed" width="24" height="14"/><path class="people trapped" d="M12 7h0"/>
    </Entry>
  </ul>
}

view Entry(label: Str, children: view()) {
  <li><svg viewBox="0 0 24 14" aria-hidden="true">children()</svg>{label}</li>
}
