// The local limits, the floor area for each person, and the paper's scale.
import ../rules/floor { Use }
import ../rules/gaps
import ../rules/grid { Scale }
import ../rules/limits { PeopleLimit, Rule }
import ../rules/occupants
import ../rules/walks { WalkLimit, WalkUnit }
import ../rules/wording
import ../state/document
import ./number_field { NumberField }
import ./toolbar { Swatch }

pub view LimitsForm() {
  live local = document.current.limits

  <p class="muted">"The starting values are only examples. Enter those from your local code."</p>
  <fieldset class="settings">
    <legend>"Limits"</legend>
    <UnitChoice/>
    <WalkSetting
      rule={:walk}
      limit={@local.walk}
      on.enter={document.change(it => it.limits.walk = value)}
    />
    <WalkSetting
      rule={:blocked_walk}
      limit={@local.blocked_walk}
      on.enter={document.change(it => it.limits.blocked_walk = value)}
    />
    <PeopleSetting
      rule={:crowding}
      unit="per m"
      hint={crowding_hint(@local.crowding)}
      on.enter={document.change(it => it.limits.crowding = value)}
    />
    <PeopleSetting
      rule={:blocked_crowding}
      unit="per m"
      hint={crowding_hint(@local.blocked_crowding)}
      on.enter={document.change(it => it.limits.blocked_crowding = value)}
    />
    <PeopleSetting
      rule={:dependence}
      unit="people"
      hint="A door, an exit, or a gap up to {wording.meters(gaps.widest_gap)} wide"
      on.enter={document.change(it => it.limits.dependence = value)}
    />
  </fieldset>
  <Allowances/>
  <ScaleChoice/>
}

view UnitChoice() {
  <label class="setting">
    <span>"Walks in"</span>
    <select
      value={document.current.limits.walks_in}
      on.change={document.change(it => it.limits.walks_in = value)}
    >
      for unit in WalkUnit.all { <option value={unit.name}>{unit.label}</option> }
    </select>
  </label>
}

view WalkSetting(rule: Rule, limit: WalkLimit, on.enter: WalkLimit) {
  live unit = document.current.limits.walks_in

  <Setting label={limits.label(rule)} unit={@unit.step.symbol}>
    <NumberField
      key={@unit}
      label={limits.label(rule)}
      inputmode={if @unit == :feet { "numeric" } else { "decimal" }}
      shown={@unit.limit(walks.micrometers_in(limit)).number()}
      read={WalkUnit.read(@unit, _)}
      allowed={@unit.allowed}
      on.enter={on.enter(value)}
    />
  </Setting>
}

view PeopleSetting(rule: Rule, unit: Str, hint: Str, on.enter: PeopleLimit) {
  <Setting label={limits.label(rule)} unit={unit} hint={hint}>
    <NumberField
      label={limits.label(rule)}
      inputmode="numeric"
      shown="{document.current.limits.of(rule)}"
      read={limits.read_people}
      allowed={limits.allowed_people}
      on.enter={on.enter(value)}
    />
  </Setting>
}

// Many codes give this limit the other way up, as a width for each person.
fn crowding_hint(limit: Int) -> Text {
  if limit == 0 { return "People per meter" }
  "People per meter, or {(1000.0 / F64(limit)).to_fixed(1)} mm each"
}

view Allowances() {
  <fieldset class="settings">
    <legend>"Floor area for each person"</legend>
    for use in Use.all {
      area = document.current.allowance(use) else continue
      <label class="setting">
        <span><Swatch use={use}/>{use.label}</span>
        <span class="input">
          <NumberField
            label="Area for each person: {use.label}"
            inputmode="decimal"
            shown="{area}"
            read={occupants.read_allowance}
            allowed={occupants.allowed_areas}
            on.enter={document.change(it => it.allowances[use] = value)}
          />
          <span>"m²"</span>
        </span>
      </label>
    }
    <small class="muted">
      "{occupants.allowed_areas} A corridor holds nobody. People only pass through it."
    </small>
  </fieldset>
}

view ScaleChoice() {
  <label>
    "Size of a square"
    <select value={document.current.scale} on.change={document.change(it => it.scale = value)}>
      for scale in Scale.all {
        side = scale.millimeters
        <option value={scale.name}>
          "{wording.meters(side)}, for floors up to {wording.meters(side * grid.columns)} × {wording.meters(side * grid.rows)}"
        </option>
      }
    </select>
  </label>
}

view Setting(label: Str, unit: Str, hint: Str = "", children: view()) {
  <label class="setting">
    <span>
      {label} if hint != "" { <small>{hint}</small> }
    </span>
    <span class="input">children() <span>{unit}</span></span>
  </label>
}
