#!/usr/bin/env node
// Clicks the built page with each of a mouse's buttons. A page test has no middle one.
import assert from "node:assert/strict"
import { test } from "node:test"
import { withSong } from "./support/browser.mjs"

const music = ".pile, .knob, .cable"
const ctrl = 2

// In the kick's picture, which is 1,000 wide: its knob on step 7, and its wall and carpet on step 4.
const points = [[416, 42.5], [248, 40], [248, 85]]

async function clickEach(page, how) {
  const lane = await page.box("#lane-kick")
  const seen = []
  for (const point of points) {
    const [x, y] = point.map(length => length * lane.width / 1_000)
    for (const type of ["mousePressed", "mouseReleased"]) {
      await page.send("Input.dispatchMouseEvent", { type, x: lane.x + x, y: lane.y + y, clickCount: 1, ...how })
    }
    seen.push(await page.text(music))
  }

  return seen
}

test("only the left button, without Ctrl, changes a knob, a wall or a carpet", async () => {
  await withSong("", async page => {
    const before = await page.text(music)
    for (const how of [{ button: "right" }, { button: "middle" }, { button: "left", modifiers: ctrl }]) {
      assert.deepEqual(await clickEach(page, how), [before, before, before])
      assert.equal(await page.run(() => localStorage.length), 0)
    }

    await clickEach(page, { button: "left" })
    assert.equal(await page.text("#lane-kick .knob"), ["8", "12", "11", "20"].join(""))
    assert.equal(await page.text("#lane-kick .pile"), "8317234431001234")
  })
})
