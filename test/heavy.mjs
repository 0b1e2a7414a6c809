#!/usr/bin/env node
// Tries the built page on the song that makes the most work for it.
import assert from "node:assert/strict"
import { test } from "node:test"
import { song, withRooms, withSong } from "./support/browser.mjs"
import { playAndTimeFreezes } from "./support/checks.mjs"

// 64 bars of four seconds each, at two bytes a sample.
const largestFile = 2 * 256 * 44_100

// The slowest tempo, a wide knob on every step, and no repeat within 999 bars.
const heaviest = song(60, 0, Object.fromEntries(
  Object.entries({ kick: "j", snare: "h", hat: "d", tom: "k", bell: "b" })
    .map(([drum, gap]) => [drum, `8${gap}`.repeat(15) + `7${gap}`]),
))

test("no button at the top breaks the heaviest song's beat, on a machine half as fast", async t => {
  await withSong(heaviest, async page => {
    const press = await playAndTimeFreezes(t, page, 2)

    // These come last, since they replace the song.
    const last = ["Surprise me", "Undo"]
    const labels = await page.run(() => Array.from(
      document.querySelectorAll(".masthead button[aria-label]:enabled"),
      button => button.ariaLabel,
    ))

    // The help covers the page once it's open, so these are pressed without the mouse.
    for (const label of [...labels.filter(label => !last.includes(label)), ...last]) {
      const button = `button[aria-label='${label}']`
      await press(button, () => page.run(button => document.querySelector(button).click(), button))
    }

    assert.ok(await page.run(() => ear.download.size) >= largestFile)
  })
})

// Eight of those rooms, with eight wires in each, in 16 stops and 64 bars.
const largest = withRooms(
  Array(8).fill(heaviest),
  Array.from({ length: 16 }, (_, stop) => [stop % 8, 4]),
  "0111".repeat(4) + "2411".repeat(4),
)

test("no edit to the largest route breaks its beat, on a machine half as fast", async t => {
  await withSong(largest, async page => {
    assert.equal(await page.text(".preview h2"), "No repeat within 999 bars")
    const press = await playAndTimeFreezes(t, page, 2)

    const labels = ["Move later", "Remove this stop", "Undo", "Grounded", "Undo", "Download as WAV"]
    await press("#lane-kick")
    for (const label of labels) await press(`[aria-label='${label}']`)

    assert.ok(await page.run(() => ear.download.size) >= largestFile)
  })
})

// The same, with each of the turns four times in the bell's lane. Turns in every lane would fill them
// all to the limit, and so bring an early repeat.
const largestWithTurns = largest.replaceAll("8b".repeat(15) + "7b", "hbqbzbIb".repeat(4))

test("no turn that's set in the largest route breaks its beat, on a machine half as fast", async t => {
  await withSong(largestWithTurns, async page => {
    assert.equal(await page.text(".lane .turn"), "oddeven1st4th".repeat(4))
    assert.equal(await page.text(".preview h2"), "No repeat within 999 bars")
    await page.click("[aria-label='Previous knob']")
    const press = await playAndTimeFreezes(t, page, 2)

    await press(".turns button:first-child")
    await press("[aria-label='Download as WAV']")

    assert.equal(await page.text(".song-bar p"), "Shared groove")
    assert.ok(await page.run(() => ear.download.size) >= largestFile)
  })
})

test("a download still works if the worker that mixes it can't be loaded", async () => {
  await withSong(heaviest, async page => {
    await page.run(() => {
      window.Worker = new Proxy(Worker, { construct: (Real, [, options]) => new Real("/gone.js", options) })
    })
    await page.click("[aria-label='Download as WAV']")
    await page.run(() => ear.until(() => ear.download))
    assert.ok(await page.run(() => ear.download.size) >= largestFile)
  })
})
