#!/usr/bin/env node
// A long recording makes Compare and Set up slow to open, and a click still bounces harmlessly.
import { deepEqual, equal } from "node:assert/strict"
import { setTimeout as sleep } from "node:timers/promises"
import { withPage } from "./support/page.mjs"

const sentence = "all week the bees have been buzzing in the apple trees, "
  + "so i will carry my coffee across the grass and sit a little. "

await withPage(async page => {
  const selected = () => page.texts("[aria-selected=true]")

  async function clickShakily(name) {
    await sleep(1000)
    const { x, y } = await page.find(name), at = Date.now()
    await Promise.all([
      page.click({ x, y }, at),
      sleep(150).then(() => page.click({ x: x + 10, y }, at + 150)),
    ])
    await page.drawn()
  }

  await page.type(sentence.repeat(12))
  await page.choose("I’m done typing")
  equal((await page.texts(".word .keycap")).length, 1404)
  deepEqual(await page.texts(".tally .label-bounce b"), ["0"])
  await clickShakily("Find my settings")
  deepEqual(await selected(), ["3. Compare"])

  for (const name of ["4. Set up", "Linux", "3. Compare"]) await page.choose(name)
  await clickShakily("Set up my computer")
  deepEqual(await selected(), ["4. Set up", "Linux"])

  await page.choose("Mac")
  deepEqual(await selected(), ["4. Set up", "Mac"])
})
