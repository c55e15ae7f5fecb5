// How a plot's or a side's standing is shown. Each has a sign of its own, and not just a color.
import icons { Icon }
import ../../share/land { Area }
import ../../src/settlement { Ruling, Status }
import ./sketch

pub table label(status: Status) -> Str {
  :open     => "Open"
  :settled  => "Settled"
  :disputed => "Disputed"
}

pub table side_label(ruling: Ruling) -> Str {
  :open        => "Open"
  :agreed(_)   => "Agreed"
  :disputed(_) => "Disputed"
}

pub view StatusBadge(status: Status) {
  <Badge text={label(status)} is_good={status is :settled} is_bad={status is :disputed}/>
}

pub view RulingBadge(ruling: Ruling) {
  <Badge text={side_label(ruling)} is_good={ruling is :agreed(_)} is_bad={ruling is :disputed(_)}/>
}

pub view Badge(text: Str, is_good: Bool = false, is_bad: Bool = false) {
  <span class="badge" class.success={is_good} class.danger={is_bad}>
    if is_good { <Icon name={icons.check}/> }
    if is_bad { <Icon name={icons.triangle_alert}/> }
    {text}
  </span>
}

// It's in the plot's north-west corner, and is smaller on a thin plot, to leave its name clear.
pub view MapSign(area: Area, status: Status) {
  live at = sketch.corner(area.left, area.top)
  live size = if min(area.right - area.left, area.bottom - area.top) == 1 { 0.5 } else { 1.0 }

  <g transform="translate({@at.x} {@at.y}) scale({@size}) translate(17 17)">
    <Sign status={status}/>
  </g>
}

pub view SignLegend() {
  <p class="row muted signs">
    for status in [Status.settled, :disputed, :open] {
      <span>
        <svg viewBox="-15 -15 30 30" aria-hidden="true"><Sign status={status}/></svg>
        {label(status)}
      </span>
    }
  </p>
}

// A tick in a disc, a warning triangle, or an empty ring.
view Sign(status: Status) {
  <g class="sign {status.name}">
    match status {
      :settled => {
        <circle r="12"/>
        <path d="M-5.5 0l4 4.5 7-8.5"/>
      }
      :disputed => {
        <polygon points="0,-13 13.5,11 -13.5,11"/>
        <path d="M0-4v6M0 7v.1"/>
      }
      :open => <circle r="7"/>
    }
  </g>
}
