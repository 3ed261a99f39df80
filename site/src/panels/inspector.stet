// The selected shape: how it's split between the areas, and fields to place it exactly.
import icons
import unicode
import widgets/toasts
import ../controls { IconButton }
import ../report
import ../rules/edits
import ../rules/geometry { Bounds, Point }
import ../rules/plan { Shape, Tenths }
import ../rules/sizing
import ../rules/split
import ../state/document
import ../state/editor
import ../words
import ./number_field { NumberField }
import ./rules_form { LevelFields }

type Position = Tenths where -2000 <= it <= 2000
type Extent = Tenths where 0.1 <= it <= 4000

pub view Inspector(shape: Shape) {
  fn rename(typed: Str) {
    name = unicode.trim(typed)
    if not name.is_empty() { editor.change(Shape { ..shape, name }) }
  }

  <div class="inspector">
    <header>
      <span class="swatch" data-kind={shape.kind}></span>
      <h2>{shape.kind.label}</h2>
      <IconButton label="Deselect" icon={icons.x} on.click={editor.select(none)}/>
    </header>
    <input aria-label="Name" value={shape.name} on.change={rename(value)}/>
    if shape.kind.can_be_ticked() {
      <label>
        <input
          type="checkbox"
          checked={shape.is_ticked}
          on.change={editor.change(Shape { ..shape, is_ticked: checked })}
        />
        if shape.kind == :building { "Green roof" } else { "Permeable" }
      </label>
    }
    if not shape.kind.is_culvert() { <Split shape={shape}/> }
    if sizing.area_to_help(shape, document.review) is some(account) {
      <button on.click={grow(shape, account.area.id)}>"Grow to meet the shortfall"</button>
    }
    if shape.kind == :area { <LevelFields area={shape}/> }
    <Placing shape={shape}/>
    <Corners shape={shape}/>
    <Actions shape={shape}/>
  </div>
}

fn grow(pond: Shape, area: Int) {
  if sizing.grown_to_balance(document.saved, pond, area) is some(grown) {
    editor.change(grown)
  } else {
    toasts.show(
      "There's no room for a large enough pond here. Move it, or add another.",
      kind: :warning,
    )
  }
}

view Split(shape: Shape) {
  live whole = split.shares(document.review.survey.patches, shape.id).sum(share => share.size)

  <dl class="working split-parts">
    for part in report.parts(shape, document.plan, document.review) {
      <div><dt>{part.area}<small>{part.counts_as}</small></dt><dd>{part.size}</dd></div>
    }
    <div class="total"><dt>"Whole shape"</dt><dd>{words.square_meters(@whole)}</dd></div>
  </dl>
}

view Placing(shape: Shape) {
  bounds = Bounds.around(shape.corners)
  (west, north) = (position(bounds.left), position(bounds.top))
  (width, depth) = (extent(bounds.width()), extent(bounds.height()))

  <div class="fields">
    <NumberField
      field={:east}
      number={west}
      on.change={editor.change(edits.moved(shape, millimeters(value) - bounds.left, 0))}
    />
    <NumberField
      field={:south}
      number={north}
      on.change={editor.change(edits.moved(shape, 0, millimeters(value) - bounds.top))}
    />
    if not shape.kind.is_culvert() {
      <NumberField
        field={:width}
        number={width}
        on.change={editor.change(edits.resized(shape, millimeters(value), bounds.height()))}
      />
      <NumberField
        field={:depth}
        number={depth}
        on.change={editor.change(edits.resized(shape, bounds.width(), millimeters(value)))}
      />
    }
  </div>
}

// All that the handles on the map do, for the keyboard.
view Corners(shape: Shape) {
  live index = editor.chosen_corner?.index_in(shape) else 0
  live corner = shape.corners[@index]

  fn add_next() {
    side = Size(@index)
    middle = geometry.sides(shape.corners)[side].point_at(0.5)
    editor.change(edits.with_corner_added(shape, side, middle))
    editor.choose_corner(side + 1)
  }

  <div class="fields three">
    <label>
      "Corner"
      <select value={@index} on.change={editor.choose_corner(value)}>
        for i in 0..shape.corners.size { <option value={i}>"{i + 1}"</option> }
      </select>
    </label>
    <NumberField
      field={:corner_east}
      number={position(@corner.x)}
      on.change={editor.type_corner(Point { ..@corner, x: millimeters(value) })}
    />
    <NumberField
      field={:corner_south}
      number={position(@corner.y)}
      on.change={editor.type_corner(Point { ..@corner, y: millimeters(value) })}
    />
  </div>
  if document.plan.origin is some(origin) {
    <p class="in-rd muted">"This corner is at {words.position(origin.position_of(@corner))}."</p>
  }
  if not shape.kind.is_culvert() {
    <div class="fields">
      <button class="small" aria-label="Add a corner after this one" on.click={add_next()}>
        "Add a corner"
      </button>
      <button
        class="small"
        aria-label="Remove this corner"
        disabled={shape.corners.size <= 3}
        on.click={editor.change(edits.without_nth_corner(shape, @index))}
      >
        "Remove"
      </button>
    </div>
  }
}

fn position(length: Int) -> Position { Tenths.units((length + 50).floor_div(100)) }
fn extent(length: Int) -> Extent { Tenths.units(max(1, (length + 50) / 100)) }
fn millimeters(length: Tenths) -> Int { length.units * 100 }

view Actions(shape: Shape) {
  <div class="actions">
    <IconButton label="Turn left" icon={icons.rotate_ccw} on.click={editor.turn(shape, -5)}/>
    <IconButton label="Turn right" icon={icons.rotate_cw} on.click={editor.turn(shape, 5)}/>
    <IconButton
      label="Bring to front"
      icon={icons.bring_to_front}
      on.click={document.commit(edits.on_top(document.saved, shape))}
    />
    <IconButton
      label="Send to back"
      icon={icons.send_to_back}
      on.click={document.commit(edits.at_bottom(document.saved, shape))}
    />
    <IconButton label="Duplicate" icon={icons.copy_plus} on.click={editor.duplicate()}/>
    <IconButton label="Delete" icon={icons.trash_2} on.click={editor.delete()}/>
  </div>
}
