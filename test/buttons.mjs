#!/usr/bin/env node
// A page test can only drag with the main button, so this tries two at once on the built page.
import assert from "node:assert/strict"
import { createHash } from "node:crypto"
import { withChromium } from "./support/chromium.mjs"

// These are pixels of the standing Tripod. Stake 0 is at 4.6 m, and is dragged straight out.
const stake = { hole: [501, 602.17], at51: [514.5, 617.19], at57: [531.55, 636.13] }
const [knob, otherStake, cable, sky] = [[308, 297], [150, 471], [313, 410], [400, 150]]

async function openTripod(openTab, isWound) {
  const tab = await openTab()
  await tab.click("Tripod")
  if (isWound) {
    await tab.click("Wind it up")
    await tab.wait(12)
  }

  return tab
}

// Four places round the crank, clockwise from the top.
async function roundCrank(tab) {
  const box = await tab.run(`document.querySelector(".crank").getBoundingClientRect().toJSON()`)
  const [x, y] = [box.x + box.width / 2, box.y + box.height / 2]
  return [[x, y - 30], [x + 30, y], [x, y + 30], [x - 30, y]]
}

async function expectHardestPull(tab, newtons) {
  await tab.wait(8)
  const pull = parseFloat(await tab.text("#tightest"))
  assert(Math.abs(pull - newtons) <= 5, `the hardest pull is ${pull} N, and should be ${newtons} N`)
}

// All that she can see: the words, and a digest of the scenery and the frame.
async function look(tab) {
  await tab.wait(1)
  const pixels = await tab.run(`[...document.querySelectorAll("canvas")].map(it => it.toDataURL()).join()`)
  return `${await tab.text("main")}\n${createHash("sha256").update(pixels).digest("hex")}`
}

// She drags from the first place to the second, lets go, and moves on through the rest.
async function drag(openTab, tool, findPlaces, otherButton) {
  const tab = await openTripod(openTab, true)
  await tab.click(tool)
  const [from, to, ...onward] = await findPlaces(tab)
  await tab.move(from)
  await tab.down("left")
  await tab.move(to)
  if (otherButton) await tab.down(otherButton)
  await tab.up("left")
  const sights = [await look(tab)]
  for (const place of onward) await tab.move(place)
  sights.push(await look(tab))
  if (otherButton) await tab.up(otherButton)
  sights.push(await look(tab))
  await tab.close()
  return sights
}

const holds = [
  ["the crank", "Pull", async tab => (await roundCrank(tab)).reverse()],
  ["a knob", "Pull", () => [knob, sky, cable]],
  ["a stake", "Pull", () => [stake.hole, stake.at51, stake.at57]],
  ["the ring", "Pull", () => [sky, knob, cable]],
  ["a strum", "Strum", () => [sky, otherStake, stake.hole, sky]],
  ["a tie", "Tie", () => [knob, otherStake, stake.hole]],
  ["a snip", "Snip", () => [cable, cable, sky]],
  ["a choice of cable", "Tune", () => [cable, cable, sky]],
]

const tests = {
  async "the crank is let go with the main button, though the right one is down"(openTab) {
    const tab = await openTripod(openTab, false)
    const circle = await roundCrank(tab)
    await tab.move(circle[0])
    await tab.down("left")
    await tab.down("right")
    await tab.up("left")
    for (const place of [...circle, ...circle, circle[0]]) await tab.move(place)
    await tab.wait(3)
    assert.equal(await tab.text("#wound"), "0%")
    await tab.close()
  },

  async "a stake stays where the main button let it go, as one step to undo"(openTab) {
    const tab = await openTripod(openTab, true)
    await tab.move(stake.hole)
    await tab.down("left")
    await tab.move(stake.at51)
    await tab.down("right")
    await tab.up("left")
    await tab.move(stake.at57)
    await tab.up("right")
    await expectHardestPull(tab, 448)
    await tab.click("Undo")
    await expectHardestPull(tab, 279)
    await tab.close()
  },

  async "the right button goes on turning the ring through a click of the main one"(openTab) {
    const tab = await openTripod(openTab, false)
    const scenery = () => tab.wait(0.1).then(() => tab.run(`document.querySelector(".scenery").toDataURL()`))
    await tab.move(sky)
    await tab.down("right")
    await tab.down("left")
    await tab.up("left")
    const before = await scenery()
    await tab.move(knob)
    assert(await scenery() !== before, "it didn't turn")
    await tab.close()
  },
}

for (const [name, tool, findPlaces] of holds) {
  tests[`${name} ends in just the same way while another button is down`] = async openTab => {
    const alone = await drag(openTab, tool, findPlaces, null)
    for (const button of ["right", "middle"]) {
      assert.deepEqual(await drag(openTab, tool, findPlaces, button), alone)
    }
  }
}

await withChromium(async openTab => {
  for (const [title, test] of Object.entries(tests)) {
    await test(openTab).then(() => console.log(`ok: ${title}`), error => {
      console.log(`failed: ${title}\n${error.message}`)
      process.exitCode = 1
    })
  }
})
