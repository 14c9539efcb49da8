// Links to homemade plates. One stays in the page's address for just as long as it's being tasted.
import browser
import router
import ../rules/game { Game }
import ../rules/link { Offer, is_link, read_link, write_link }
import ./house
import ./session

// The game that was on the table when a link was refused. That's said until the game changes.
var refused_during: Game? = none

pub live is_pending = is_link(router.fragment())
pub live is_refused = @refused_during == session.game

fn address_of_page() -> Text { router.url.cut('#').0 }

pub fn address_of(offer: Offer) -> Text {
  "{window.origin}{address_of_page().cut('?').0}#{write_link(offer)}"
}

// Serves the plate that's in the address.
pub fn follow() {
  @refused_during = none
  if read_link(router.fragment()) is some(offer) and await house.taste(offer) is :served(made) {
    house.put_on_table(made)
  } else {
    @refused_during = session.game
  }

  take_out_of_address()
}

// The player has gone on to something else.
pub fn dismiss() {
  @refused_during = none
  if @is_pending { take_out_of_address() }
}

// Neither a reload nor Back can then serve it again.
fn take_out_of_address() {
  router.replace(Href.on_this_site(address_of_page()) else "/")
}

task forget_the_refusal {
  restart on session.game

  if not @is_refused { @refused_during = none }
}
