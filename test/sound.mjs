#!/usr/bin/env node
// Listens to the built page. Page tests have a simulated clock and a fake speaker, so only this
// shows what really comes out of Web Audio, and when.
import assert from "node:assert/strict"
import { test } from "node:test"
import { withSong } from "./support/browser.mjs"

const sampleRate = 44_100

// A song's link. Each lane has a symbol for each step's pile and one for its gap.
function song(tempo, swing, { kick = "", snare = "", hat = "", tom = "", bell = "" }) {
  const tiles = [kick, snare, hat, tom, bell].map(lane => lane.padEnd(32, "0"))
  return `v1-${tempo}-${swing}--${tiles.join("")}`
}

// All five drums land together, which needs the limiter. The hat has three gaps, one of them on a
// swung step, and the tom's second knob fires only in bar 2. Each step is a whole number of samples.
const fullKit = song(100, 20, {
  kick: "88",
  snare: "88",
  hat: "8800110033000077",
  tom: "880000000000000000000048",
  bell: "88",
})

test("Play is heard at once, and matches the WAV file sample for sample", async () => {
  await withSong(fullKit, async page => {
    await page.click("[aria-label='Download as WAV']")
    const file = await page.run(() => ear.downloaded())
    assert.equal(file.length, 32 * 6_615)
    assert.ok(file.some(sample => sample > 0.9))

    await page.click(".play")
    await page.run(() => ear.listen(6))
    const heard = await page.run(() => ear.samples)
    const start = heard.findIndex(sample => sample !== 0)
    assert.ok(0 <= start && start < sampleRate, "nothing was heard in the first second")
    const wrong = file.findIndex((sample, at) => !(Math.abs(heard[start + at] - sample) < 0.001))
    assert.equal(wrong, -1, `sample ${wrong} is ${heard[start + wrong]}, and not ${file[wrong]}`)
  })
})
