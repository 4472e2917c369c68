import random
import test_tabs { BrowserTab, css, role, wait }
import ./charters { Route }
import ./player {
  aboard, aim_at, choose, costly_stow, drop_at, fees, fees_by_port, give_up, on_crane, open_game,
  position, resume, screens, status,
}

with test_tabs

test "the queue lists what comes after the container on the crane" {
  tab = open_game()
  expect tab.texts(css(".queue li")) == ["4", "1", "4", "3", "3", "2", "1", "5", "2"]
  expect tab.texts(css(".queue .length-2")) == ["4", "2", "1", "2"]
  drop_at(tab, [0])
  expect tab.texts(css(".queue li")) == ["1", "4", "3", "3", "2", "1", "5", "2"]
  expect tab.name_of(css(".queue li:first-child")) == "1 cell for port 1"
}

test "the Drop button drops once, however long it's held, and works by Enter too" {
  tab = open_game()
  tab.hover("Drop")
  tab.pointer_down()
  wait(2s)
  tab.pointer_up()
  wait(2s)
  expect aboard(tab) == 1 and fees(tab) == "$0"

  aim_at(tab, 0)
  tab.press_in("Drop", "enter")
  wait(1s)
  expect aboard(tab) == 2
}

test "each drop's cost is told, tagged and charged to the right port" {
  tab = open_game()
  drop_at(tab, [0, 1, 3])
  expect status(tab) == "A clean stow." and fees(tab) == "$0"

  // A 4 goes on the 1, and then a 3 on the 4.
  drop_at(tab, [3])
  expect status(tab) == "That one will be in the way at 1 port: $100."
  drop_at(tab, [3])
  expect tab.texts(css(".tag")) == ["$100", "$100"]
  expect fees_by_port(tab) == ["$200", "$0", "$0", "$0", "$0"] and fees(tab) == "$200"
}

test "a bad drop costs $50" {
  tab = open_game()
  drop_at(tab, [2, 2])
  expect status(tab) == "Both ends need support. Taking it back costs $50."
  expect fees(tab) == "$50"
}

test "containers that have no place are left ashore at $400 each" {
  tab = open_game()

  // This leaves the columns 0, 2, 1, 2, 0 and 2 high, where nothing of two cells can stand.
  drop_at(tab, [3, 1, 3, 5, 5, 1])
  expect status(tab) == "That leaves 2 containers ashore with no place: $800."
  expect on_crane(tab) == "1 cell for port 5" and tab.texts(css(".queue li")) == ["2"]
  expect fees(tab) == "$800"
}

test "a drop that's in the way and strands others is told with both fees" {
  tab = open_game()

  // The 3 goes on the 1, and leaves no place for the next two.
  drop_at(tab, [3, 1, 1, 3, 5, 1])
  expect fees(tab) == "$900"
  expect status(tab) == "In the way at 1 port: $100. It leaves 2 containers ashore: $800."
}

test "a container that will be lifted twice is tagged with both fees" {
  tab = open_game()
  drop_at(tab, costly_stow)
  expect tab.texts(css(".tag")) == ["$100", "$200"]

  // A tag is at its container's top right corner.
  expect position(tab, css(".tag", text: "$100")) == (300.0, -88.0)
  expect position(tab, css(".tag", text: "$200")) == (240.0, -176.0)
}

test "a drop that will be in the way at two ports is told with both fees" {
  tab = open_game()
  drop_at(tab, costly_stow[..9])
  expect status(tab) == "That one will be in the way at 2 ports: $200."
}

test "a drop over the top of the hold costs $50 each time, and isn't stowed" {
  tab = open_game()
  drop_at(tab, [0, 2, 0, 0, 0])
  expect fees(tab) == "$200"
  drop_at(tab, [0, 0])
  expect status(tab) == "That's over the top of the hold. Taking it back costs $50."
  expect fees(tab) == "$300" and aboard(tab) == 5
}

test "a click that's made without a pointer, as by a screen reader, drops a container" {
  tab = open_game()

  // A click's detail is how many times the pointer was pressed.
  tab.fire_event("Drop", "click", detail: "0")
  wait(1s)
  expect aboard(tab) == 1
}

// What a screen reader calls each container in this list.
fn listed(tab: BrowserTab, list: Str) -> List<Text> {
  List.filled_by(
    tab.count(css("{list} li")),
    at => tab.name_of(css("{list} li:nth-child({at + 1})")),
  )
}

test "containers that were left ashore are shown in order, until she sails" {
  tab = open_game()
  drop_at(tab, [3, 1, 1, 3, 5, 1])
  expect listed(tab, ".ashore") == ["2 cells for port 2", "2 cells for port 1"]
  expect tab.is_visible(role(:list, "Left ashore")) and fees(tab) == "$900"

  drop_at(tab, [0])
  for _ in 0..2 {
    expect tab.texts(css(".ashore .length-2")) == ["2", "1", "2"] and fees(tab) == "$1,300"
    expect tab.count(css(".ashore li")) == 3 and not tab.screen().contains("clear")
    tab.reload()
  }

  tab.click("Set sail")
  expect tab.count(css(".ashore")) == 0
}

// Each container is in the hold, or else it's ashore, on the crane or in the queue, in the order
// that it came.
fn expect_each_shown_once(tab: BrowserTab, cargo: [Container]) {
  elsewhere = cargo.filter(it => tab.count(css(".stowed[data-id='{it.id}']")) == 0)
  expect aboard(tab) + elsewhere.size == cargo.size

  (ashore, queue) = (listed(tab, ".ashore"), listed(tab, ".queue"))
  carried: List<Text> = if on_crane(tab) is some(name) { [name] } else { [] }
  expect ashore + carried + queue
    == elsewhere.map(it => "{it.length.with_noun("cell")} for port {it.port.number()}")
  expect tab.has_text(css("footer"), "The quay is clear") == (ashore + queue).is_empty()
}

test "until she sails, every container is shown in just one place" {
  set_time_limit(120s)
  tab = open_game()
  (route, seed) = each((Route.maiden, 0), (:maiden, 1), (:bridges, 2), (:night_shift, 3))
  choose(tab, route.title)
  var rng = random.new(seed)
  while on_crane(tab) is not none {
    wait(100ms * rng.below(30))
    tab.press("space")

    // It's falling, then it has landed, and then it may be on its way back to the crane.
    for _ in 0..3 {
      wait(350ms)
      expect_each_shown_once(tab, route.charter().cargo())
    }
  }
}

test "the quay is clear once the last container has left it, if none is ashore" {
  tab = open_game()
  drop_at(tab, costly_stow[..8])
  for column in costly_stow[8..] {
    expect_each_shown_once(tab, Route.maiden.charter().cargo())
    drop_at(tab, [column])
    expect tab.is_visible("The quay is clear")
  }
}

test "all that's ashore is in sight on any screen, apart from the queue" {
  set_time_limit(120s)

  // Of 60,000 random stows of Gale Warning, this one left the most ashore.
  tab = resume("gale", [1, 3, 6, 2, 6, 9, 2, 6, 7, 7, 10, 10][..each(10, 12)])
  for (width, height) in screens {
    tab.resize(width, height)
    others =
      tab.bounding_boxes(css(".game > header, .stage, [role=status], .queue ol, #main-button"))
    for box in tab.bounding_boxes(css(".ashore li")) {
      expect box.x + box.width <= F64(width) and box.y + box.height <= F64(height)
      expect others.all(other => not other.overlaps(box))
    }

    button = tab.bounding_box(css("#main-button"))
    expect button.y + button.height <= F64(height) and not tab.overflows_horizontally(css("html"))
  }
}

const queue_front = css(".queue li:first-child")

fn is_front_in_view(tab: BrowserTab) -> Bool {
  (front, list) = (tab.bounding_box(queue_front), tab.bounding_box(css(".queue ol")))
  list.x <= front.x
    and front.x + front.width <= list.x + list.width
    and list.y <= front.y
    and front.y + front.height <= list.y + list.height
}

fn scroll_queue_to_end(tab: BrowserTab) {
  tab.scroll_by(css(".queue ol"), 2000.0, 2000.0)
  wait(500ms)
  expect not is_front_in_view(tab)
}

test "a queue that's been scrolled shows its front after R, and after a drop" {
  set_time_limit(120s)
  tab = open_game()
  tab.resize(390, 780)
  choose(tab, "Gale Warning")
  scroll_queue_to_end(tab)
  tab.press("r")
  expect is_front_in_view(tab) and tab.name_of(queue_front) == "1 cell for port 4"

  scroll_queue_to_end(tab)
  drop_at(tab, [0])
  expect is_front_in_view(tab) and tab.name_of(queue_front) == "2 cells for port 3"
}

test "the queue's front comes into view at every new start or new queue, and only then" {
  set_time_limit(120s)
  tab = open_game()

  // It scrolls down on a phone, either way up, and sideways on a tablet.
  (width, height) = each((320, 568), (844, 390), (768, 1024))
  tab.resize(width, height)
  choose(tab, "Gale Warning")
  scroll_queue_to_end(tab)
  choose(tab, "Gale Warning")
  expect is_front_in_view(tab)

  for column in [1, 5] {
    scroll_queue_to_end(tab)
    drop_at(tab, [column])
    expect is_front_in_view(tab)
  }

  // This one overhangs the first, so the queue is as it was.
  scroll_queue_to_end(tab)
  drop_at(tab, [0])
  tab.press("r")
  tab.click("Keep playing")
  expect fees(tab) == "$50" and not is_front_in_view(tab)

  give_up(tab)
  expect is_front_in_view(tab)

  scroll_queue_to_end(tab)
  choose(tab, "Surprise Cargo")
  expect is_front_in_view(tab)
}

fn queue_count(tab: BrowserTab) -> List<Text> { tab.texts(css("#queue-title small")) }

test "the queue's count leaves out the crane's container and those ashore" {
  tab = open_game()
  expect queue_count(tab) == ["9 in the queue"]
  drop_at(tab, [3, 1, 1, 3, 5, 1])
  expect queue_count(tab) == ["1 in the queue"]
  tab.press("u")
  expect queue_count(tab) == ["4 in the queue"]
  drop_at(tab, [1, 0])
  expect queue_count(tab) == [] and tab.is_visible("No more to come")
}

test "a small phone shows the queue's count, the whole hold and all three buttons" {
  set_time_limit(120s)
  tab = open_game()
  tab.resize(320, 568)
  choose(tab, "Gale Warning")
  expect queue_count(tab) == ["23 in the queue"]
  boxes = tab.bounding_boxes(css("#queue-title small, .backdrop, .buttons button"))
  expect boxes.size == 5
  for box in boxes {
    expect box.x >= 0.0 and box.x + box.width <= 320.0 and box.y + box.height <= 568.0
  }

  tab.tap("Ask the bosun, $25")
  wait(1s)
  expect aboard(tab) == 0 and fees(tab) == "$25"
  tab.press("space")
  wait(1s)
  expect aboard(tab) == 1 and queue_count(tab) == ["22 in the queue"]
}
