#!/usr/bin/env node
// The browser's own Back and Forward, which may return to a page that it has kept as it was left.
import { deepEqual, equal } from "node:assert/strict"
import { run_tests, test } from "./chromium.mjs"

async function shown(tab) {
  const [voyage] = await tab.texts("header hgroup p"), [fees] = await tab.texts(".fees")
  const aboard = (await tab.texts(".stowed")).length
  const has_mark = (await tab.texts(".bosuns-mark")).length === 1
  return { voyage, aboard, fees, has_mark, dialogs: await tab.texts("dialog h2") }
}

function game(voyage, aboard, rest = {}) {
  return { voyage, aboard, fees: "$0", has_mark: false, dialogs: [], ...rest }
}

test("Back and Forward find a game that was started after a link", async tab => {
  await tab.visit("/")
  await tab.visit("/?voyage=gale")
  await tab.drop_at(0, 4, 8)
  await tab.back()
  deepEqual(await shown(tab), game("Gale Warning", 3))

  await tab.drop_at(0)
  const four_aboard = await shown(tab)
  equal(four_aboard.aboard, 4)
  await tab.forward()
  deepEqual(await shown(tab), four_aboard)

  await tab.close()
  await tab.open()
  await tab.visit("/")
  deepEqual(await shown(tab), four_aboard)
})

test("Back doesn't revive a game that was given up", async tab => {
  await tab.visit("/")
  await tab.drop_at(0, 1)
  await tab.visit("/?voyage=gale")
  await tab.choose("Give up")
  await tab.back()
  deepEqual(await shown(tab), game("Maiden Voyage", 0))

  await tab.forward()
  await tab.drop_at(0, 4, 8)
  await tab.back()
  deepEqual(await shown(tab), game("Gale Warning", 3))
})

test("Back doesn't revive an earlier state of the game", async tab => {
  await tab.visit("/")
  await tab.drop_at(0, 1)
  await tab.visit("/?voyage=maiden")
  await tab.drop_at(3, 1)
  await tab.press("b")
  await tab.back()
  deepEqual(await shown(tab), game("Maiden Voyage", 4, { fees: "$25", has_mark: true }))
})

await run_tests()
