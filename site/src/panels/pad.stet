// Buttons to hold, for a finger or a mouse. They light up for the keys too.
import icons { Icon }
import ../controls
import ../rules/painter { Control, Held }

pub view Pad(held: Held) {
  <div class="pad" on.contextmenu.prevent={}>
    <div class="pair">
      <Key control={:left} label="Lean left" is_down={held.left}>
        <Icon name={icons.arrow_left}/>
      </Key>
      <Key control={:right} label="Lean right" is_down={held.right}>
        <Icon name={icons.arrow_right}/>
      </Key>
      <span aria-hidden="true">"Lean"</span>
    </div>
    <div class="pair">
      <Key control={:down} label="Climb down" is_down={held.down}>
        <Icon name={icons.arrow_down}/>
      </Key>
      <Key control={:up} label="Climb up" is_down={held.up}><Icon name={icons.arrow_up}/></Key>
      <span aria-hidden="true">"Climb"</span>
    </div>
  </div>
}

// The empty pointermove handler makes the button hear a release that happens outside it. The arrow
// keys do the same job, so Tab passes it by.
view Key(control: Control, label: Str, is_down: Bool, children: view()) {
  <button
    tabindex="-1"
    aria-label={label}
    aria-pressed={is_down}
    on.pointerdown={if event.button == 0 { controls.press_button(event.id, control) }}
    on.pointermove={}
    on.pointerup={controls.release_button(event.id)}
    on.pointercancel={controls.release_button(event.id)}
  >
    children()
  </button>
}
