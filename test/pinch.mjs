#!/usr/bin/env node
// Pinches the built page on a phone's screen. A page test can't see how far the browser has zoomed.
import assert from "node:assert/strict"
import { test } from "node:test"
import { song, withSong } from "./support/browser.mjs"

const music = ".pile, .knob"

for (const [place, down] of [["bare wall", 0.3], ["the floor", 0.8]]) {
  test(`two fingers that land on ${place} and spread zoom the page, and change nothing`, async () => {
    await withSong(song(100, 0, { kick: "18" }), async page => {
      await page.usePhone(800)
      const before = await page.text(music)
      const lane = await page.box("#lane-snare")
      const y = lane.y + down * lane.height
      const apart = distance => [[1, 195 - distance, y], [2, 195 + distance, y]]

      await page.touch("touchStart", ...apart(30))
      for (let distance = 40; distance <= 120; distance += 10) {
        await page.touch("touchMove", ...apart(distance))
      }

      // The browser has taken both fingers over, and one of them is lifted and put down afresh.
      await page.touch("touchEnd", apart(120)[1])
      await page.touch("touchStart", apart(120)[0], [3, 250, y])
      await page.touch("touchEnd")

      assert.ok(await page.run(() => visualViewport.scale) > 2, "the page didn't zoom")
      assert.equal(await page.text(music), before)
      assert.equal(await page.run(() => localStorage.length), 0)
    })
  })
}
