#!/usr/bin/env node
// A high contrast theme takes away every background and shadow, and leaves borders and outlines.
import { deepEqual, ok } from "node:assert/strict"
import { run_tests, test } from "./chromium.mjs"

function force_colors(tab, scheme = "light") {
  const features = [
    { name: "forced-colors", value: "active" },
    { name: "prefers-color-scheme", value: scheme },
  ]
  return tab.send("Emulation.setEmulatedMedia", { features })
}

// Each match's text and width, and how many lines can be seen all round it.
function shapes(tab, selector) {
  return tab.run(selector => [...document.querySelectorAll(selector)].map(element => {
    const style = getComputedStyle(element)
    const unseen = ["rgba(0, 0, 0, 0)", getComputedStyle(document.documentElement).backgroundColor]
    const is_seen = line => style[`${line}Style`] !== "none"
      && parseFloat(style[`${line}Width`]) >= 1
      && !unseen.includes(style[`${line}Color`])
    const has_border = ["Top", "Right", "Bottom", "Left"].every(side => is_seen(`border${side}`))
    const lines = [has_border, is_seen("outline")].filter(Boolean).length
    return { text: element.textContent, width: element.getBoundingClientRect().width, lines }
  }), selector)
}

test("outlines show the lengths of the queue and of those ashore", async tab => {
  await force_colors(tab)
  await tab.visit("/?voyage=gale")
  await tab.drop_at(1, 7, 2, 2, 10, 10, 1)
  const box = (text, cells, lines = 1) => ({ text, width: cells * 24, lines })
  const queue = await shapes(tab, ".queue li")
  deepEqual(queue.slice(0, 4), [box("3", 1, 2), box("3", 1), box("1", 3), box("2", 2)])
  deepEqual(await shapes(tab, ".ashore li"), [box("4", 3), box("4", 3), box("2", 3)])
})

// The chosen one has more lines round it than any of the others has.
async function expect_stands_out(tab, all, chosen) {
  const [one] = await shapes(tab, all + chosen), others = await shapes(tab, `${all}:not(${chosen})`)
  ok(others.every(other => other.lines < one.lines), `${all}${chosen} doesn't stand out`)
}

for (const [scheme, width, height] of [["light", 1280, 760], ["dark", 375, 553], ["dark", 546, 264]]) {
  test(`all through a game, every shape and mark is seen (${scheme}, ${width} wide)`, async tab => {
    await force_colors(tab, scheme)
    await tab.resize(width, height)
    await tab.visit("/?voyage=gale")
    const [{ width: cell }] = await shapes(tab, "footer .length-1")

    // This leaves eleven ashore, and has containers of every length.
    for (const column of [0, 7, 9, 9, 4, 5, 1, 1, 2, 9, 9, 10, 0]) {
      for (const cells of [1, 2, 3, 4]) {
        for (const box of await shapes(tab, `footer [aria-label^="${cells} cell"]`)) {
          ok(box.lines > 0 && box.width === cells * cell, `${cells} cells: ${JSON.stringify(box)}`)
        }
      }

      await expect_stands_out(tab, ".queue li", ":first-child")
      await tab.drop_at(column)
    }

    await tab.press(" ")
    await tab.run_until("header [aria-current]")
    await expect_stands_out(tab, "header li", "[aria-current]")
  })
}

await run_tests()
