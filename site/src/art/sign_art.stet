// A signboard, which has only pencil lines until he paints it.
import ../rules/street { Sign }
import ./plot

pub view SignArt(sign: Sign, is_painted: Bool, is_next: Bool) {
  // A long name is squeezed to fit, and a short one is spaced out.
  live length = min(sign.words.char_count() * 42, 280)

  <g
    class="sign"
    class.painted={is_painted}
    class.next={is_next}
    transform={plot.move_to(sign.place)}
  >
    <rect class="board" x="-170" y="-42" width="340" height="84" rx="12"/>
    <rect class="border" x="-160" y="-32" width="320" height="64" rx="7"/>
    <text y="16" textLength={@length} lengthAdjust="spacingAndGlyphs">{sign.words}</text>
    if is_next {
      <path class="pointer" d="M-18 -84h36l-18 26z"/>
    }
  </g>
}
