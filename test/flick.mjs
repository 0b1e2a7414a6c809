#!/usr/bin/env node
// Flicks the built page on a phone's screen. In a page test, it doesn't glide once the finger lifts.
import assert from "node:assert/strict"
import { test } from "node:test"
import { setTimeout as sleep } from "node:timers/promises"
import { withSong } from "./support/browser.mjs"

const music = ".pile, .knob, .cable, .transport"

// The browser takes a flick's speed from these times, which don't depend on how busy the machine is.
async function flick(page, x, y, distance) {
  const start = Date.now() / 1000
  for (let move = 0; move <= 6; move++) {
    await page.send("Input.dispatchTouchEvent", {
      type: move === 0 ? "touchStart" : move < 6 ? "touchMove" : "touchEnd",
      touchPoints: move < 6 ? [{ x, y: y + distance * move / 5 }] : [],
      timestamp: start + move * 0.016,
    })
  }
}

async function tap(page, x, y) {
  await page.touch("touchStart", [1, x, y])
  await page.touch("touchEnd")
}

async function expectUnchanged(page, before) {
  assert.equal(await page.text(music), before)
  assert.equal(await page.run(() => localStorage.length), 0)
}

test("a tap that stops the page only stops it, and one a second later hangs a knob", async () => {
  await withSong("", async page => {
    await page.usePhone(740)
    const before = await page.text(music)
    const snare = await page.box("#lane-snare")
    for (const delay of [100, 200, 300]) {
      await flick(page, 210, snare.y + 30, -100)
      await sleep(delay)
      await tap(page, 195, 370)
      await expectUnchanged(page, before)
      assert.ok(await page.run(() => scrollY) > 100, "the page didn't glide")
      await page.run(() => scrollTo(0, 0))
      await sleep(1_000)
    }

    await tap(page, 205, snare.y + snare.height / 2)
    assert.equal(await page.text("#lane-snare .knob"), "1553199")
  })
})

// Only the magnified part of the window moves, and the document stays where it is.
test("a tap that stops a zoomed page only stops it", async () => {
  await withSong("", async page => {
    await page.usePhone(740)
    const before = await page.text(music)
    await page.send("Emulation.setPageScaleFactor", { pageScaleFactor: 4 })
    await flick(page, 50, 150, -50)
    await page.run(() => ear.until(() => visualViewport.offsetTop > 300))
    await tap(page, 50, 130)
    await expectUnchanged(page, before)
  })
})
