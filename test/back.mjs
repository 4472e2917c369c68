#!/usr/bin/env node
// The browser's own Back and Forward, which may return to a page that it has kept as it was left.
import { deepEqual, equal, ok } from "node:assert/strict"
import { setTimeout as sleep } from "node:timers/promises"
import { run_tests, test, while_server_stalls } from "./chromium.mjs"

async function shown(tab) {
  const [voyage] = await tab.texts("header hgroup p"), [fees] = await tab.texts(".fees")
  const aboard = (await tab.texts(".stowed")).length
  const has_mark = (await tab.texts(".bosuns-mark")).length === 1
  return { voyage, aboard, fees, has_mark, dialogs: await tab.texts("dialog h2") }
}

function game(voyage, aboard, rest = {}) {
  return { voyage, aboard, fees: "$0", has_mark: false, dialogs: [], ...rest }
}

test("Back and Forward find a game that was started after a link", async tab => {
  await tab.visit("/")
  await tab.visit("/?voyage=gale")
  await tab.drop_at(0, 4, 8)
  await tab.back()
  deepEqual(await shown(tab), game("Gale Warning", 3))

  await tab.drop_at(0)
  const four_aboard = await shown(tab)
  equal(four_aboard.aboard, 4)
  await tab.forward()
  deepEqual(await shown(tab), four_aboard)

  await tab.close()
  await tab.open()
  await tab.visit("/")
  deepEqual(await shown(tab), four_aboard)
})

test("Back doesn't revive a game that was given up", async tab => {
  await tab.visit("/")
  await tab.drop_at(0, 1)
  await tab.visit("/?voyage=gale")
  await tab.choose("Give up")
  await tab.back()
  deepEqual(await shown(tab), game("Maiden Voyage", 0))

  await tab.forward()
  await tab.drop_at(0, 4, 8)
  await tab.back()
  deepEqual(await shown(tab), game("Gale Warning", 3))
})

test("Back doesn't revive an earlier state of the game", async tab => {
  await tab.visit("/")
  await tab.drop_at(0, 1)
  await tab.visit("/?voyage=maiden")
  await tab.drop_at(3, 1)
  await tab.press("b")
  await tab.back()
  deepEqual(await shown(tab), game("Maiden Voyage", 4, { fees: "$25", has_mark: true }))
})

test("Back keeps the page as it was if the saved game is as it was", async tab => {
  await tab.visit("/")
  await tab.press("v")
  await tab.choose("Night Shift")
  await tab.visit("/?voyage=gale")
  await tab.back()
  deepEqual(await shown(tab), game("Night Shift", 0))

  // The saved game isn't this page's own, but another tab's, and it was so before this one left.
  await tab.drop_at(0)
  const others = JSON.stringify({ booking: { route: "gale" }, drops: [0, 4], stamp: "" })
  await tab.run(text => localStorage.setItem("game", text), others)
  await tab.visit("/?voyage=gale")
  deepEqual(await shown(tab), game("Gale Warning", 2))
  await tab.back()
  deepEqual(await shown(tab), game("Night Shift", 1))
})

test("nothing acts on a page that's out of date, however slow the server is", async tab => {
  await tab.visit("/")
  await tab.drop_at(0, 1)

  // These come straight after the game has heard that it's back, before any person could act.
  await tab.run(() => addEventListener("pageshow", () => {
    for (const key of ["b", "u", " "]) {
      document.activeElement.dispatchEvent(new KeyboardEvent("keydown", { key, bubbles: true }))
    }
    document.querySelector(".stage")?.dispatchEvent(new PointerEvent("pointerdown"))
  }))
  await tab.visit("/?voyage=maiden")
  await tab.drop_at(3)
  await while_server_stalls(async () => {
    await tab.send("Page.navigateToHistoryEntry", await tab.entry_at(-1))
    await sleep(500)
    for (const key of ["b", "u", " "]) await tab.press(key)
  })
  await tab.settle()
  deepEqual(await shown(tab), game("Maiden Voyage", 3))
})

const addresses = ["/", "/?voyage=maiden", "/?voyage=gale", "/?voyage=surprise-1", "/?voyage=none"]

// Takes steps at random, and knows only what the player does: the game that they last played in,
// unless they've since agreed to give it up.
async function wander(tab, seed) {
  const pick = choices => choices[(seed = seed * 48271 % 2147483647) % choices.length]
  let under_way = null, kept_pages = 0

  async function play(move) {
    await move()
    const now = await shown(tab)
    if (now.aboard > 0 || now.fees !== "$0") under_way = now
  }

  async function travel(steps) {
    if (await tab.entry_at(steps)) await (steps < 0 ? tab.back() : tab.forward())
    if (await tab.run(() => was_kept)) kept_pages++
  }

  const travels = {
    link: () => tab.visit(pick(addresses)),
    reload: () => tab.reload(),
    back: () => travel(-1),
    back_twice: () => travel(-1).then(() => travel(-1)),
    forward: () => travel(1),
  }
  const moves = {
    drop: () => play(() => tab.drop()),
    ask: () => play(() => tab.press("b")),
    undo: () => play(() => tab.press("u")),
    start_over: () => tab.press("r"),
  }
  const answers = {
    give_up: () => tab.choose("Give up").then(() => under_way = null),
    keep_playing: () => tab.choose("Keep playing"),
  }

  for (const address of addresses.slice(0, 3)) await tab.visit(address)
  const taken = []
  while (taken.length < 40) {
    const is_asking = (await tab.texts("dialog")).length > 0
    const [name, step] = pick(Object.entries(pick([travels, is_asking ? answers : moves])))
    taken.push(name)
    await step()

    const now = { ...await shown(tab), dialogs: [] }, expected = under_way ?? game(now.voyage, 0)
    deepEqual(now, expected, `${JSON.stringify(now)} isn't ${JSON.stringify(expected)}: ${taken}`)
  }

  ok(kept_pages > 0, "the browser kept no page, so this has tested nothing")
}

for (const seed of [1, 2, 3]) {
  test(`no run of links, reloads, Backs and Forwards loses a game or revives one (${seed})`, tab => {
    return wander(tab, seed)
  })
}

await run_tests()
