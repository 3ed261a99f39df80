fn effects(kinds: [Kind], is_connected: Bool = true, is_small: Bool = false) -> List<Effect> {
  effects_of(kinds.map(plain), is_connected: is_connected, is_small: is_small)
}

fn effects_of(layers: [Layer], is_connected: Bool = true, is_small: Bool = false) -> List<Effect> {
  ground = Ground.under(layers)
  Effect.all.filter(effect => ground.has(effect, is_connected, is_small))
}

test "hard surface is new only where the ground was soft" {
  expect effects([:paving]) == [:new_paving]
  expect effects([:paving, :paving, :building]) == [:new_roof]
  expect effects([:existing_paving, :paving]) == [:already_hard]
  expect effects([:building, :existing_paving]) == [:already_hard]
  expect effects([:existing_roof]) == []
}

fn plain(kind: Kind) -> Layer { Layer { id: 1, kind } }
fn ticked(kind: Kind) -> Layer { Layer { id: 2, kind, is_ticked: true } }

test "the top building's tick decides, or else the top paving's" {
  expect effects_of([plain(:building), ticked(:building)]) == [:green_roof]
  expect effects_of([ticked(:building), plain(:building)]) == [:new_roof]
  expect effects_of([plain(:paving), ticked(:paving), plain(:fill)]) == [:permeable_paving]
  expect effects_of([ticked(:paving), plain(:paving)]) == [:new_paving]
  expect effects_of([plain(:building), ticked(:paving)]) == [:new_roof]
  expect effects_of([ticked(:building), plain(:paving)]) == [:green_roof]
}

test "a ticked shape adds no demand on hard ground, and still fills water" {
  expect effects_of([plain(:existing_paving), ticked(each(:building, :paving))]) == [:already_hard]
  expect effects_of([plain(:existing_ditch), ticked(:building)]) == [:green_roof, :filled]
  expect effects_of([ticked(:paving), plain(:pond)]) == [:dug]
}

test "paving over a ditch both fills it and paves it" {
  expect effects([:existing_ditch, :paving]) == [:new_paving, :filled]
}

test "a fill only affects the water beneath it" {
  expect effects([:existing_ditch, :fill]) == [:filled]
  expect effects([:building, :fill]) == [:new_roof]
  expect effects([:pond, :fill]) == []
  expect effects([:existing_ditch, :fill, :pond]) == []
}

test "a pond is new water only where there was none" {
  expect effects([:existing_paving, :pond]) == [:dug]
  expect effects([:pond], is_connected: false) == [:isolated]
  expect effects([:existing_ditch, :pond]) == []
  expect effects([:existing_ditch], is_connected: false) == [:cut_off]
  expect effects([:existing_ditch], is_connected: false, is_small: true) == []
}

test "the top area has the ground where two overlap" {
  expect Ground.under([Layer { id: 4, kind: :area }, Layer { id: 2, kind: :area }]).area == 2
  expect Ground.under([Layer { id: 4, kind: :pond }]).area is none
}

test "nothing replaces a proposed building, but paving or water replaces an existing one" {
  expect effects([:building, each(:paving, :pond, :ditch)]) == [:new_roof]
  expect effects([:existing_ditch, :building, :pond]) == [:new_roof, :filled]
  expect effects([:existing_roof, :paving]) == [:already_hard]
  expect effects([:existing_roof, :pond]) == [:dug]
}
