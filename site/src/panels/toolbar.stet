// The choice of tool, and the line that the chosen one is drawing.
import icons { Icon }
import ../hand { Tool }
import ../rules/weather

pub view Toolbar() {
  if hand.cursor is not none {
    <p class="hint keys">"Arrows move, Enter starts and ends a line, + and − zoom."</p>
  }
  <div class="tools">
    <p class="hint">
      match hand.season_underfoot {
        some(season) => "This ridge was the beach in the {weather.date(season)}."
        none => "{hand.tool.hint}"
      }
    </p>
    <div class="panel buttons" role="group" aria-label="Tool">
      for tool in Tool.all {
        <button class="ghost" aria-pressed={hand.tool == tool} on.click={hand.choose(tool)}>
          <Icon name={icon(tool)}/>
          {tool.label}
        </button>
      }
    </div>
  </div>
}

// This lies over the whole map, and is measured in its cells.
pub view Sketch() {
  (corner, size) = (hand.shown.top_left(), hand.shown.size())

  <svg
    class="sketch {hand.tool.name}"
    viewBox="{corner.x} {corner.y} {size.x} {size.y}"
    aria-hidden="true"
  >
    for k in 1..hand.line.size {
      (from, to) = (hand.line[k - 1], hand.line[k])
      <line x1={from.x} y1={from.y} x2={to.x} y2={to.y}/>
    }
    if hand.cursor is some(at) {
      <path class="cursor" d="M-2 0H2M0 -2V2" transform="translate({at.x} {at.y})"/>
    }
    if hand.walker is some(feet) { <Walker x={feet.x} y={feet.y}/> }
  </svg>
}

view Walker(x: F64, y: F64) {
  <g class="walker" transform="translate({x} {y}) scale(0.2)">
    <ellipse cx="2" rx="5" ry="1.6" fill="#0005"/>
    <path d="M-2 0L0 -7L2 0M5 0L4 -10" stroke="#26323d" stroke-width="1.3" fill="none"/>
    <path d="M-3.2 -5.5L-1.6 -13H1.6L3.2 -5.5Z" fill="#e23d28"/>
    <circle cy="-14.6" r="2" fill="#ffe3c2"/>
  </g>
}

table icon(tool: Tool) -> icons.Drawing {
  :swell    => icons.waves
  :headland => icons.mountain
  :jetty    => icons.brick_wall
  :river    => icons.spline
  :barge    => icons.ship
  :walk     => icons.footprints
}
