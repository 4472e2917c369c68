#!/usr/bin/env node
// A high contrast theme takes away every background and shadow, and leaves borders and outlines.
import { deepEqual, ok } from "node:assert/strict"
import { run_tests, test } from "./chromium.mjs"

function force_colors(tab, scheme = "light") {
  const features = [
    { name: "forced-colors", value: "active" },
    { name: "prefers-color-scheme", value: scheme },
  ]
  return tab.send("Emulation.setEmulatedMedia", { features })
}

// Each match's text and width, and how many lines can be seen all round it.
function shapes(tab, selector) {
  return tab.run(selector => [...document.querySelectorAll(selector)].map(element => {
    const style = getComputedStyle(element)
    const unseen = ["rgba(0, 0, 0, 0)", getComputedStyle(document.documentElement).backgroundColor]
    const is_seen = line => style[`${line}Style`] !== "none"
      && parseFloat(style[`${line}Width`]) >= 1
      && !unseen.includes(style[`${line}Color`])
    const has_border = ["Top", "Right", "Bottom", "Left"].every(side => is_seen(`border${side}`))
    const lines = [has_border, is_seen("outline")].filter(Boolean).length
    return { text: element.textContent, width: element.getBoundingClientRect().width, lines }
  }), selector)
}

test("outlines show the lengths of the queue and of those ashore", async tab => {
  await force_colors(tab)
  await tab.visit("/?voyage=gale")
  await tab.drop_at(1, 7, 2, 2, 10, 10, 1)
  const box = (text, cells, lines = 1) => ({ text, width: cells * 24, lines })
  const queue = await shapes(tab, ".queue li")
  deepEqual(queue.slice(0, 4), [box("3", 1, 2), box("3", 1), box("1", 3), box("2", 2)])
  deepEqual(await shapes(tab, ".ashore li"), [box("4", 3), box("4", 3), box("2", 3)])
})

await run_tests()
