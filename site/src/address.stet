// The page's own address: the link that's made from it, and the link that it was opened by.
import browser
import router
import ./charters { Booking }
import ./controls
import ./game
import ./links { booking_named, link_to }
import ./panels
import ./warning { warn }

pub fn link_for(booking: Booking) -> Text {
  link_to(booking, window.location.origin + window.location.pathname)
}

// Any saved game has to be taken up first, so that the link can't start a voyage over it.
pub fn follow_link() {
  name = router.query(links.parameter) else return
  booking = booking_named(name) else {
    warn("That link doesn't name a voyage.")
    return forget_link()
  }

  // This may be a reload, so even a surprise goes back to its own game.
  is_resumed = game.is_under_way and booking.is_same_even_if_surprise(game.booking)
  if not is_resumed { controls.start_asking_first(booking.charter()) }

  await until panels.current is not some(:give_up(_))
  await until not booking.is_same_even_if_surprise(game.booking)
  forget_link()
}

// After this, a reload doesn't follow the link again.
fn forget_link() {
  if Href.on_this_site(window.location.pathname) is some(path) { router.replace(path) }
}
