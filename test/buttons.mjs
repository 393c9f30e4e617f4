#!/usr/bin/env node
// A page test can only drag with the main button, so this tries two at once on the built page.
import assert from "node:assert/strict"
import { withChromium } from "./support/chromium.mjs"

// These are pixels of the standing Tripod. Stake 0 is at 4.6 m, and is dragged straight out.
const stake = { hole: [501, 602.17], at51: [514.5, 617.19], at57: [531.55, 636.13] }

async function openTripod(openTab, isWound) {
  const tab = await openTab()
  await tab.click("Tripod")
  if (isWound) {
    await tab.click("Wind it up")
    await tab.wait(12)
  }

  return tab
}

// Four places round the crank, clockwise from the top.
async function roundCrank(tab) {
  const box = await tab.run(`document.querySelector(".crank").getBoundingClientRect().toJSON()`)
  const [x, y] = [box.x + box.width / 2, box.y + box.height / 2]
  return [[x, y - 30], [x + 30, y], [x, y + 30], [x - 30, y]]
}

async function expectHardestPull(tab, newtons) {
  await tab.wait(8)
  const pull = parseFloat(await tab.text("#tightest"))
  assert(Math.abs(pull - newtons) <= 5, `the hardest pull is ${pull} N, and should be ${newtons} N`)
}

const tests = {
  async "the crank is let go with the main button, though the right one is down"(openTab) {
    const tab = await openTripod(openTab, false)
    const circle = await roundCrank(tab)
    await tab.move(circle[0])
    await tab.down("left")
    await tab.down("right")
    await tab.up("left")
    for (const place of [...circle, ...circle, circle[0]]) await tab.move(place)
    await tab.wait(3)
    assert.equal(await tab.text("#wound"), "0%")
    await tab.close()
  },

  async "a stake stays where the main button let it go, as one step to undo"(openTab) {
    const tab = await openTripod(openTab, true)
    await tab.move(stake.hole)
    await tab.down("left")
    await tab.move(stake.at51)
    await tab.down("right")
    await tab.up("left")
    await tab.move(stake.at57)
    await tab.up("right")
    await expectHardestPull(tab, 448)
    await tab.click("Undo")
    await expectHardestPull(tab, 279)
    await tab.close()
  },
}

await withChromium(async openTab => {
  for (const [title, test] of Object.entries(tests)) {
    await test(openTab).then(() => console.log(`ok: ${title}`), error => {
      console.log(`failed: ${title}\n${error.message}`)
      process.exitCode = 1
    })
  }
})
