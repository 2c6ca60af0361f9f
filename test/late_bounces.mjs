#!/usr/bin/env node
// However a control was worked, no other takes a bounce that the page only hears much later.
import { equal, notEqual } from "node:assert/strict"
import { setTimeout as sleep } from "node:timers/promises"
import { withPage } from "./support/page.mjs"

// Each first press, and the control that leads to where it's made.
const cases = [
  { from: "1. Type", control: "I’m done typing", way: "click" },
  { from: "2. Check", control: "Find my settings", way: "enter" },
  { from: "3. Compare", control: "Set up my computer", way: "space" },
  { from: "4. Set up", control: "Linux", way: "click" },
  { from: "2. Check", control: "2. Check", way: "left" },
  { from: "2. Check", control: "Recording 2", way: "left" },
  { from: "4. Set up", control: "Mac", way: "screen reader" },
  { from: "2. Check", control: "Next press", way: "screen reader" },
  { from: "1. Type", control: "Start over", way: "click" },
]

await withPage(async page => {
  const screen = () => page.run(() => document.body.innerText
    + [...document.querySelectorAll("button, [role=tab]")]
      .map(it => [it.ariaSelected, it.ariaPressed, it.ariaCurrent]).join(""))

  // Every control that can be reached. Of the keycaps and the grid's cells, a few will do.
  const controls = () => page.run(() => {
    const all = [...(document.querySelector("dialog") ?? document).querySelectorAll("button, [role=tab]")]
    return all.filter((it, i) => !it.matches(".keycap, .cell") || i % 10 === 0).map(it => ({
      name: it.ariaLabel ?? it.innerText.trim(),
      ways: it.role === "tab" ? ["click", "left", "right"] : ["click", "enter", "space"],
    }))
  })

  async function work(control, way, at) {
    const point = await page.find(control, way !== "click")
    if (way === "click") return page.click(point, at)
    if (way === "screen reader") return page.run(() => document.activeElement.click())
    return page.strike(way, at)
  }

  await page.type("all week")
  await page.choose("Keep this and type another")
  await page.type("three")
  for (const { from, control, way } of cases) {
    await page.choose(from)
    await sleep(500)
    const before = await screen(), at = Date.now()
    await work(control, way, at)

    // To the page, this is just as if it had been busy.
    await sleep(600)
    const after = await screen()
    notEqual(after, before, `${way} on ${control} did nothing`)
    for (const { name, ways } of await controls()) {
      for (const bounce of ways) {
        await work(name, bounce, at + 390)
        equal(await screen(), after, `${bounce} on ${name} got through, after ${way} on ${control}`)
      }
    }
  }
})
