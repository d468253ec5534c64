// The choice of tool, and the line that the chosen one is drawing.
import icons { Icon }
import ../hand { Tool }

pub view Toolbar() {
  <div class="tools">
    <p class="hint">{hand.tool.hint}</p>
    <div class="panel buttons" role="group" aria-label="Tool">
      for tool in Tool.all {
        <button class="ghost" aria-pressed={hand.tool == tool} on.click={hand.choose(tool)}>
          <Icon name={icon(tool)}/>
          {tool.label}
        </button>
      }
    </div>
  </div>
}

// This lies over the whole map, and is measured in its cells.
pub view Sketch() {
  (corner, size) = (hand.shown.top_left(), hand.shown.size())

  <svg
    class="sketch {hand.tool.name}"
    viewBox="{corner.x} {corner.y} {size.x} {size.y}"
    aria-hidden="true"
  >
    for k in 1..hand.line.size {
      (from, to) = (hand.line[k - 1], hand.line[k])
      <line x1={from.x} y1={from.y} x2={to.x} y2={to.y}/>
    }
  </svg>
}

table icon(tool: Tool) -> icons.Drawing {
  :swell    => icons.waves
  :headland => icons.mountain
  :jetty    => icons.brick_wall
  :river    => icons.spline
}
