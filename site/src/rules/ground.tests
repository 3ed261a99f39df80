fn effects(kinds: [Kind], is_connected: Bool = true, is_small: Bool = false) -> List<Effect> {
  ground = Ground.under(kinds.map(kind => Layer { id: 1, kind }))
  Effect.all.filter(effect => ground.has(effect, is_connected, is_small))
}

test "hard surface is new only where the ground was soft" {
  expect effects([:paving]) == [:new_paving]
  expect effects([:paving, :paving, :building]) == [:new_roof]
  expect effects([:existing_paving, :paving]) == [:already_hard]
  expect effects([:building, :existing_paving]) == [:already_hard]
  expect effects([:existing_roof]) == []
}

test "paving over a ditch both fills it and paves it" {
  expect effects([:existing_ditch, :paving]) == [:new_paving, :filled]
}

test "a fill only affects the water beneath it" {
  expect effects([:existing_ditch, :fill]) == [:filled]
  expect effects([:building, :fill]) == [:new_roof]
  expect effects([:pond, :fill]) == []
  expect effects([:existing_ditch, :fill, :pond]) == []
}

test "a pond is new water only where there was none" {
  expect effects([:existing_paving, :pond]) == [:dug]
  expect effects([:pond], is_connected: false) == [:isolated]
  expect effects([:existing_ditch, :pond]) == []
  expect effects([:existing_ditch], is_connected: false) == [:cut_off]
  expect effects([:existing_ditch], is_connected: false, is_small: true) == []
}

test "the top area has the ground where two overlap" {
  expect Ground.under([Layer { id: 4, kind: :area }, Layer { id: 2, kind: :area }]).area == 2
  expect Ground.under([Layer { id: 4, kind: :pond }]).area is none
}

test "nothing replaces a proposed building, but paving or water replaces an existing one" {
  expect effects([:building, each(:paving, :pond, :ditch)]) == [:new_roof]
  expect effects([:existing_ditch, :building, :pond]) == [:new_roof, :filled]
  expect effects([:existing_roof, :paving]) == [:already_hard]
  expect effects([:existing_roof, :pond]) == [:dug]
}
