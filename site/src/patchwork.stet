// The pieces that every map is made of.
import ../../share/land { Area, Crop }
import ../../src/plots { Patch }
import ./sketch
import ./sketch { Frame }

// The crops' fills, which style.css refers to by their ids. They're drawn once, for all the maps.
pub view CropPatterns() {
  <svg class="patterns" aria-hidden="true">
    <defs>
      <pattern
        id="maize"
        width="9"
        height="9"
        patternUnits="userSpaceOnUse"
        patternTransform="rotate(8)"
      >
        <rect width="9" height="9" fill="#f8d664"/>
        <path d="M4.5 0v9" stroke="#e9ba3c" stroke-width="2"/>
      </pattern>
      <pattern
        id="sunflowers"
        width="14"
        height="14"
        patternUnits="userSpaceOnUse"
        patternTransform="rotate(35)"
      >
        <rect width="14" height="14" fill="#fdbf4e"/>
        <circle cx="7" cy="7" r="2.4" fill="#c47f22" stroke="#ffe27a" stroke-width="2.2"/>
      </pattern>
      <pattern
        id="beans"
        width="10"
        height="10"
        patternUnits="userSpaceOnUse"
        patternTransform="rotate(-6)"
      >
        <rect width="10" height="10" fill="#eeb087"/>
        <path d="M2 5h6" stroke="#d98f61" stroke-width="2.2" stroke-linecap="round"/>
      </pattern>
      <pattern
        id="millet"
        width="8"
        height="8"
        patternUnits="userSpaceOnUse"
        patternTransform="rotate(50)"
      >
        <rect width="8" height="8" fill="#f1d89c"/>
        <path d="M4 0v8" stroke="#dfbc6e" stroke-width="1.6"/>
      </pattern>
      <pattern
        id="orchard"
        width="17"
        height="17"
        patternUnits="userSpaceOnUse"
        patternTransform="rotate(15)"
      >
        <rect width="17" height="17" fill="#e2dc8c"/>
        <circle cx="8" cy="8" r="4" fill="#c5c46a"/>
        <circle cx="9.4" cy="7" r="1.2" fill="#f09a3e"/>
      </pattern>
      <pattern id="homestead" width="28" height="28" patternUnits="userSpaceOnUse">
        <rect width="28" height="28" fill="#f8d9c0"/>
        <path d="M4 11v-4l4-3.5 4 3.5v4zM18 25v-4l4-3.5 4 3.5v4z" fill="#e8b394"/>
      </pattern>
    </defs>
  </svg>
}

// The bush that the plots are cut from. Its trees are under them, so only open land has any.
pub view Bush(frame: Frame) {
  live trees = sketch.squares()
    .filter(square => frame.shows(square) and sketch.noise(square.left + 3, square.top) > 0.45)

  <rect class="bush" x={frame.left} y={frame.top} width={frame.width} height={frame.height}/>
  for i, square in @trees key i { <Tree square={square}/> }
}

view Tree(square: Area) {
  live at = sketch.center(square)
  live size = 1.0 + 0.25 * sketch.noise(square.top, square.left)

  <g transform="translate({@at.x} {@at.y}) scale({@size})">
    <path d="M0 9V0" stroke="#a67c48" stroke-width="2" stroke-linecap="round"/>
    <ellipse cy="-2" rx="10" ry="5.5" fill="#c2c47c"/>
  </g>
}

pub view Land(crop: Crop, area: Area) {
  <polygon class="land crop-{crop.name}" points={sketch.outline(area)}/>
}

// It shines in the north-east corner, and is the same size on the screen whatever the scale.
pub view Sun(frame: Frame) {
  live scale = frame.width / 100.0

  <g class="sun" transform="translate({frame.left + frame.width} {frame.top}) scale({@scale})">
    <circle r="13" fill="#fff6cf" opacity=".85"/>
    <circle r="9.5" fill="none" stroke="#ffb81f" stroke-width="3" stroke-dasharray=".9 2.83"/>
    <circle r="6.8" fill="#ffc933"/>
  </g>
}

// A plot's name, with a line for each word.
pub view LandName(patch: Patch) {
  live at = sketch.center(patch.area)
  live words = patch.name.words().list().map(word => Text(word))

  for i, word in @words key i {
    <text class="land-name" x={@at.x} y={@at.y} dy="{F64(i) - F64(@words.size - 1) / 2.0}em">
      {word}
    </text>
  }
}
