// The page's own address, which a link to a voyage is made from.
import browser
import ./charters { Booking }
import ./links { link_to }

pub fn link_for(booking: Booking) -> Text {
  link_to(booking, window.location.origin + window.location.pathname)
}
