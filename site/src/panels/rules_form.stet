// The board's ratios and slopes, and each area's levels.
import ../rules/plan { Levels, Plan, Rules, Shape }
import ../state/document
import ../state/editor
import ./cross_section { CrossSection }

pub view RulesForm() {
  live rules = document.saved.rules

  fn set(changed: Rules) { document.commit(Plan { ..document.saved, rules: changed }) }

  <div class="group">
    <h2>"Open water owed"</h2>
    <p>"As a share of the surface that's added or filled."</p>
    <div class="fields three">
      <label>
        "Roofs (%)"
        <input
          inputmode="decimal"
          value={@rules.roof_ratio}
          on.change={set(Rules { ..@rules, roof_ratio: value })}
        />
      </label>
      <label>
        "Paving (%)"
        <input
          inputmode="decimal"
          value={@rules.paving_ratio}
          on.change={set(Rules { ..@rules, paving_ratio: value })}
        />
      </label>
      <label>
        "Filling (%)"
        <input
          inputmode="decimal"
          value={@rules.fill_ratio}
          on.change={set(Rules { ..@rules, fill_ratio: value })}
        />
      </label>
    </div>
  </div>
  <div class="group">
    <h2>"Banks and mowing"</h2>
    <p>"A slope of 3 climbs 1 m over 3 m. The mowing strip starts at the top of the bank."</p>
    <div class="fields three">
      <label>
        "Old slope"
        <input
          inputmode="decimal"
          value={@rules.existing_slope}
          on.change={set(Rules { ..@rules, existing_slope: value })}
        />
      </label>
      <label>
        "New slope"
        <input
          inputmode="decimal"
          value={@rules.new_slope}
          on.change={set(Rules { ..@rules, new_slope: value })}
        />
      </label>
      <label>
        "Strip (m)"
        <input
          inputmode="decimal"
          value={@rules.strip_width}
          on.change={set(Rules { ..@rules, strip_width: value })}
        />
      </label>
    </div>
  </div>
  for area in document.saved.areas() {
    <div class="group" role="group" aria-label={area.name}>
      <h2>{area.name}</h2>
      <LevelFields area={area}/>
      <CrossSection rules={@rules} levels={area.levels}/>
    </div>
  }
}

pub view LevelFields(area: Shape) {
  fn set(levels: Levels) { editor.change(Shape { ..area, levels }) }

  <div class="fields three">
    <label>
      "Water level (m NAP)"
      <input value={area.levels.level} on.change={set(Levels { ..area.levels, level: value })}/>
    </label>
    <label>
      "Bank height (m)"
      <input
        inputmode="decimal"
        value={area.levels.bank_height}
        on.change={set(Levels { ..area.levels, bank_height: value })}
      />
    </label>
    <label>
      "Allowed rise (m)"
      <input
        inputmode="decimal"
        value={area.levels.rise}
        on.change={set(Levels { ..area.levels, rise: value })}
      />
    </label>
  </div>
  if area.levels.usable_rise() < area.levels.rise {
    <p class="warning">
      "The water would top its banks, so only {area.levels.usable_rise()} m of the rise counts."
    </p>
  }
}
