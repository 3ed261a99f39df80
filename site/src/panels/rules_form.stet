// The board's ratios and slopes, and each area's levels.
import ../rules/plan { Levels, Plan, Rules, Shape }
import ../state/document
import ../state/editor
import ./cross_section { CrossSection }
import ./number_field { NumberField }

pub view RulesForm() {
  live rules = document.saved.rules

  fn set(changed: Rules) { document.commit(Plan { ..document.saved, rules: changed }) }

  <div class="group">
    <h2>"Open water owed"</h2>
    <p>"As a share of the surface that's added or filled."</p>
    <div class="fields three">
      <NumberField
        field={:roof_ratio}
        number={@rules.roof_ratio}
        on.change={set(Rules { ..@rules, roof_ratio: value })}
      />
      <NumberField
        field={:paving_ratio}
        number={@rules.paving_ratio}
        on.change={set(Rules { ..@rules, paving_ratio: value })}
      />
      <NumberField
        field={:fill_ratio}
        number={@rules.fill_ratio}
        on.change={set(Rules { ..@rules, fill_ratio: value })}
      />
    </div>
    <div class="fields">
      <NumberField
        field={:green_roof_ratio}
        number={@rules.green_roof_ratio}
        on.change={set(Rules { ..@rules, green_roof_ratio: value })}
      />
      <NumberField
        field={:permeable_ratio}
        number={@rules.permeable_ratio}
        on.change={set(Rules { ..@rules, permeable_ratio: value })}
      />
    </div>
  </div>
  <div class="group">
    <h2>"Banks and mowing"</h2>
    <p>"A slope of 3 climbs 1 m over 3 m. The mowing strip starts at the top of the bank."</p>
    <div class="fields three">
      <NumberField
        field={:existing_slope}
        number={@rules.existing_slope}
        on.change={set(Rules { ..@rules, existing_slope: value })}
      />
      <NumberField
        field={:new_slope}
        number={@rules.new_slope}
        on.change={set(Rules { ..@rules, new_slope: value })}
      />
      <NumberField
        field={:strip_width}
        number={@rules.strip_width}
        on.change={set(Rules { ..@rules, strip_width: value })}
      />
    </div>
  </div>
  for area in document.saved.areas() {
    <div class="group" role="group" aria-label={area.name}>
      <h2>{area.name}</h2>
      <LevelFields area={area}/>
      <CrossSection rules={@rules} levels={area.levels}/>
    </div>
  }
}

pub view LevelFields(area: Shape) {
  fn set(levels: Levels) { editor.change(Shape { ..area, levels }) }

  <div class="fields three">
    <NumberField
      field={:level}
      number={area.levels.level}
      on.change={set(Levels { ..area.levels, level: value })}
    />
    <NumberField
      field={:bank_height}
      number={area.levels.bank_height}
      on.change={set(Levels { ..area.levels, bank_height: value })}
    />
    <NumberField
      field={:rise}
      number={area.levels.rise}
      on.change={set(Levels { ..area.levels, rise: value })}
    />
  </div>
  if area.levels.usable_rise() < area.levels.rise {
    <p class="warning">
      "The water would top its banks, so only {area.levels.usable_rise()} m of the rise counts."
    </p>
  }
}
