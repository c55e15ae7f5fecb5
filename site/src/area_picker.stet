// Two ways to say where a plot lies: by tapping the map, or by typing.
import editing { Draft }
import ../../share/land
import ../../share/land { Area, Crop }
import ../../src/plots { Patch }
import ./layout { Field }
import ./patchwork { Bush, Land, LandName }
import ./sketch
import ./sketch { whole_village }

pub view AreaPicker(area: Area?, crop: Crop, others: List<Patch>, on.pick: Area) {
  var first_corner: Area? = none
  live in_the_way = others.first_where(other => area?.overlaps(other.area) == true)

  fn tap(square: Area) {
    on.pick(spanning(@first_corner else square, square))
    @first_corner = if @first_corner is none { square } else { none }
  }

  <div class="stack">
    <svg class="map" viewBox={whole_village.view_box()} role="img" aria-label="Where the plot lies">
      <g opacity=".7">
        <Bush frame={whole_village}/>
        for other in others {
          <Land crop={other.crop} area={other.area}/> <LandName patch={other}/>
        }
      </g>
      if area is some(chosen) {
        <polygon
          class="chosen crop-{crop.name}"
          class.clashing={@in_the_way is not none}
          points={sketch.outline(chosen)}
        />
      }
      for i, square in sketch.squares() key i {
        // EdgeFields does the same from the keyboard.
        <polygon
          class="square"
          role="presentation"
          points={sketch.outline(square)}
          on.click={tap(square)}
        />
      }
    </svg>
    <p role="status" class.danger={@in_the_way is not none}>
      if @in_the_way is some(other) {
        "That land is part of {other.name}."
      } else if @first_corner is none {
        "Tap a square at one corner of the plot."
      } else {
        "Now tap the square at the opposite corner."
      }
    </p>
  </div>
}

fn spanning(a: Area, b: Area) -> Area {
  Area {
    left: min(a.left, b.left),
    top: min(a.top, b.top),
    right: max(a.right, b.right),
    bottom: max(a.bottom, b.bottom),
  }
}

pub view EdgeFields(edit area: Draft<Area>) {
  <fieldset class="pairs">
    <legend>"Its edges, in squares from the north-west"</legend>
    <Field label="West" type="number" min="0" max={land.columns} value={edit @area.left} required/>
    <Field label="East" type="number" min="0" max={land.columns} value={edit @area.right} required/>
    <Field label="North" type="number" min="0" max={land.rows} value={edit @area.top} required/>
    <Field label="South" type="number" min="0" max={land.rows} value={edit @area.bottom} required/>
  </fieldset>
}
