// The controls for time, and for starting again.
import icons { Icon }
import widgets/menus { Menu, MenuItem }
import ../hand
import ../play { Speed }
import ../rules/coasts { Coast }

pub view Pace() {
  <div class="panel buttons pace" role="group" aria-label="Time">
    for speed in Speed.all {
      <button
        class="ghost icon"
        aria-label={speed.label}
        aria-pressed={play.speed == speed}
        data-tip={speed.label}
        on.click={play.set_speed(speed)}
      >
        <Icon name={icon(speed)}/>
      </button>
    }
    <Menu class="ghost">
      view label() { <Icon name={icons.map}/>"New coast" }
      for coast in Coast.all {
        <MenuItem on.click={hand.start_coast(coast)}>{coast.title}</MenuItem>
      }
    </Menu>
  </div>
}

table icon(speed: Speed) -> icons.Drawing {
  :paused => icons.pause
  :normal => icons.play
  :fast   => icons.fast_forward
}
