#!/usr/bin/env node
// Listens to the built page as it goes from room to room, while a stroke is under way.
import assert from "node:assert/strict"
import { test } from "node:test"
import { song, withRooms, withSong } from "./support/browser.mjs"
import { assertHeardAs } from "./support/checks.mjs"

// Room A has a snare, and saves up the charge for room B's kick. The hat has no knobs in either, so
// painting it changes nothing that's heard.
const rooms = withRooms(
  [song(100, 0, { kick: "8080", snare: "88" }), song(100, 0, { kick: "0g" })],
  [[0, 1], [1, 1]],
)

test("a stroke that goes on through a door stays in its room, and the next is heard on time", async () => {
  await withSong(rooms, async page => {
    await page.click("[aria-label='Download as WAV']")
    const file = await page.run(() => ear.downloaded())
    assert.equal(file.length, 32 * 6_615)
    assert.ok(file.slice(16 * 6_615).some(sample => sample > 0.3), "room B has no kick")

    const { x, y, width, height } = await page.box("#lane-hat")
    const mouse = (type, across) => page.send("Input.dispatchMouseEvent", {
      type, x: x + across * width, y: y + 0.8 * height, button: "left", clickCount: 1,
    })
    const shown = () => page.text(".ruler .room, #lane-hat .pile")

    await page.click(".play")
    await mouse("mousePressed", 0.08)
    await page.run(() => ear.until(() => document.querySelector(".counter b").textContent === "Bar 2"))
    await mouse("mouseMoved", 0.92)
    assert.equal(await shown(), "Room A" + "3".repeat(16))
    await mouse("mouseReleased", 0.92)
    assert.equal(await shown(), "Room B" + "0".repeat(16))

    await page.run(() => ear.listen(3))
    await assertHeardAs(page, file)
  })
})
