// The Share button, which shows and copies the street's link, or says why there's none.
import icons { Icon }
import widgets/dialog
import ../built/dare { Dare }
import ../game
import ../links
import ../streets
import ./header { clock }

type Answer = link(address: Text, ticks: Int) | not_yet(reason: Text)

pub view Share(...button) {
  var answer: Answer? = none
  var notice = ""

  fn share() {
    built = streets.get(game.place_id) else return
    way = built.route else {
      @answer = :not_yet(built.what_is_needed())
      return
    }

    // The route has come from storage, so it's played again to be sure.
    dare = Dare.checked(built.plan, way) else {
      @answer = :not_yet("Its stored route doesn't cross it.")
      return
    }

    address = links.link_to(dare)
    @answer = :link(address, way.ticks())
    copy_link(address)
  }

  action copy_link(address: Text) {
    restart if running

    @notice = ""
    @notice = if await Clipboard.write(address) {
      "Copied."
    } else {
      "This browser wouldn't copy it, so copy it by hand."
    }
  }

  <button on.click={share()} ...><Icon name={icons.share_2}/>"Share"</button>
  if @answer is some(shown) {
    <dialog.Dialog class="share" aria-label="Share this street" on.close={@answer = none}>
      <h2>"Share {game.place.name}"</h2>
      match shown {
        :not_yet(reason) => <p>"There's no link yet. {reason}"</p>
        :link(address, ticks) => {
          <p>"Dare a friend to beat {clock(ticks)}. The link holds the street and its route."</p>
          <input aria-label="Link" readonly value={address}/>
        }
      }
      <footer>
        if shown is :link(address, _) {
          <span role="status">{@notice}</span>
          <button on.click={copy_link(address)}>"Copy"</button>
        }
        <button class="primary" autofocus on.click={@answer = none}>"Close"</button>
      </footer>
    </dialog.Dialog>
  }
}
