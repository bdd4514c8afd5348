// The local limits, the floor area for each person, and the paper's scale.
import widgets/toasts
import ../rules/floor { Use }
import ../rules/grid { Scale }
import ../rules/limits
import ../rules/lines
import ../rules/occupants { Allowance, SquareMeters }
import ../rules/wording
import ../state/document
import ./toolbar { Swatch }

pub view LimitsForm() {
  live local = document.current.limits

  <p class="muted">"The starting values are only examples. Enter those from your local code."</p>
  <fieldset class="settings">
    <legend>"Limits"</legend>
    <Setting label={limits.label(:walk)} unit="m">
      <input
        aria-label={limits.label(:walk)}
        inputmode="decimal"
        value={@local.walk}
        on.change={document.change(it => it.limits.walk = value)}
      />
    </Setting>
    <Setting label={limits.label(:blocked_walk)} unit="m">
      <input
        aria-label={limits.label(:blocked_walk)}
        inputmode="decimal"
        value={@local.blocked_walk}
        on.change={document.change(it => it.limits.blocked_walk = value)}
      />
    </Setting>
    <Setting label={limits.label(:crowding)} unit="per m" hint={crowding_hint(@local.crowding)}>
      <input
        aria-label={limits.label(:crowding)}
        inputmode="numeric"
        value={@local.crowding}
        on.change={document.change(it => it.limits.crowding = value)}
      />
    </Setting>
    <Setting
      label={limits.label(:blocked_crowding)}
      unit="per m"
      hint={crowding_hint(@local.blocked_crowding)}
    >
      <input
        aria-label={limits.label(:blocked_crowding)}
        inputmode="numeric"
        value={@local.blocked_crowding}
        on.change={document.change(it => it.limits.blocked_crowding = value)}
      />
    </Setting>
    <Setting
      label={limits.label(:dependence)}
      unit="people"
      hint="A door, an exit, or a gap up to {wording.meters(lines.widest_gap)} wide"
    >
      <input
        aria-label={limits.label(:dependence)}
        inputmode="numeric"
        value={@local.dependence}
        on.change={document.change(it => it.limits.dependence = value)}
      />
    </Setting>
  </fieldset>
  <Allowances/>
  <ScaleChoice/>
}

// Many codes give this limit the other way up, as a width for each person.
fn crowding_hint(limit: Int) -> Text {
  if limit == 0 { return "People per meter" }
  "People per meter, or {(1000.0 / F64(limit)).to_fixed(1)} mm each"
}

// The field takes any area, since its own notice can't say which are allowed.
fn set_allowance(use: Use, area: SquareMeters) {
  if Allowance.of(area) is some(allowance) {
    document.change(it => it.allowances[use] = allowance)
  } else {
    toasts.show("Area for each person: {use.label}: {occupants.allowed_areas}", kind: :error)
  }
}

view Allowances() {
  <fieldset class="settings">
    <legend>"Floor area for each person"</legend>
    for use in Use.all {
      area: SquareMeters = document.current.allowance(use) else continue
      <label class="setting">
        <span><Swatch use={use}/>{use.label}</span>
        <span class="input">
          <input
            aria-label="Area for each person: {use.label}"
            inputmode="decimal"
            value={area}
            on.change={set_allowance(use, value)}
          />
          <span>"m²"</span>
        </span>
      </label>
    }
    <small class="muted">
      "{occupants.allowed_areas} A corridor holds nobody. People only pass through it."
    </small>
  </fieldset>
}

view ScaleChoice() {
  <label>
    "Size of a square"
    <select value={document.current.scale} on.change={document.change(it => it.scale = value)}>
      for scale in Scale.all {
        side = scale.millimeters
        <option value={scale.name}>
          "{wording.meters(side)}, for floors up to {wording.meters(side * grid.columns)} × {wording.meters(side * grid.rows)}"
        </option>
      }
    </select>
  </label>
}

view Setting(label: Str, unit: Str, hint: Str = "", children: view()) {
  <label class="setting">
    <span>
      {label} if hint != "" { <small>{hint}</small> }
    </span>
    <span class="input">children() <span>{unit}</span></span>
  </label>
}
