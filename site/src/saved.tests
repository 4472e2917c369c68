import test_tabs { BrowserTab }
import ./player { open_game, records, voyage_name, warnings }

with test_tabs

const some_were_lost = "A record in your logbook couldn't be read. All that could be read are kept."

fn open_with_logbook(text: Str) -> BrowserTab {
  tab = open_game()
  tab.store(:local, "logbook", text)
  tab.reload()
  tab
}

test "a damaged record costs no other, and the player is told once" {
  text = `{"best":{"maiden":{"total":0,"stars":3},"bridges":{"total":"x","stars":2}}}`
  tab = open_with_logbook(text)
  expect voyage_name(tab) == "Building Bridges" and warnings(tab) == [some_were_lost]
  expect records(tab) is (["Best $0", "Not sailed yet", ..], ["3 of 3 stars"])

  tab.reload()
  expect records(tab) is (["Best $0", "Not sailed yet", ..], ["3 of 3 stars"])
  expect warnings(tab) == [] and tab.stored(:local, "logbook.unread") == text
}
