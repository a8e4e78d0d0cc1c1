// The game's own signboard, which hangs over the first street until he sets off.
pub view Title(is_raised: Bool) {
  <div class="title" class.raised={is_raised} aria-hidden={is_raised}>
    <p class="name">"Travel " <i>"by"</i> " Ladder"</p>
    <p>"A sign painter refuses to touch the ground. Shift his weight, and take him across town."</p>
  </div>
}
