#!/usr/bin/env node
// Tries the built page on the song that makes the most work for it.
import assert from "node:assert/strict"
import { test } from "node:test"
import { song, withRooms, withSong } from "./support/browser.mjs"

// 64 bars of four seconds each, at two bytes a sample.
const largestFile = 2 * 256 * 44_100

// The slowest tempo, a wide knob on every step, and no repeat within 999 bars.
const heaviest = song(60, 0, Object.fromEntries(
  Object.entries({ kick: "j", snare: "h", hat: "d", tom: "k", bell: "b" })
    .map(([drum, gap]) => [drum, `8${gap}`.repeat(15) + `7${gap}`]),
))

// Hits are sent 1.5 s ahead, so the beat has a gap if the page is held up for longer than that.
test("no button at the top breaks the heaviest song's beat, on a machine half as fast", async () => {
  await withSong(heaviest, async page => {
    await page.click(".play")
    await page.send("Emulation.setCPUThrottlingRate", { rate: 2 })
    await page.run(() => ear.timeFreezes())

    // These come last, since they replace the song.
    const last = ["Surprise me", "Undo"]
    const labels = await page.run(() => Array.from(
      document.querySelectorAll(".masthead button[aria-label]:enabled"),
      button => button.ariaLabel,
    ))
    for (const label of [...labels.filter(label => !last.includes(label)), ...last]) {
      await page.run(label => document.querySelector(`button[aria-label='${label}']`).click(), label)
      if (label === "Download as WAV") await page.run(() => ear.until(() => ear.download))
      const longest = await page.run(() => ear.longestFreeze())
      assert.ok(longest < 1_500, `${label} froze the page for ${longest} ms`)
    }

    assert.ok(await page.run(() => ear.download.size) >= largestFile)
  })
})

// Eight of those rooms, with eight wires in each, in 16 stops and 64 bars.
const largest = withRooms(
  Array(8).fill(heaviest),
  Array.from({ length: 16 }, (_, stop) => [stop % 8, 4]),
  "0111".repeat(4) + "2411".repeat(4),
)

test("no edit to the largest route breaks its beat, on a machine half as fast", async t => {
  await withSong(largest, async page => {
    assert.equal(await page.text(".preview h2"), "No repeat within 999 bars")
    await page.click(".play")
    await page.send("Emulation.setCPUThrottlingRate", { rate: 2 })
    await page.run(() => ear.timeFreezes())

    const labels = ["Move later", "Remove this stop", "Undo", "Grounded", "Undo", "Download as WAV"]
    for (const selector of ["#lane-kick", ...labels.map(label => `[aria-label='${label}']`)]) {
      await page.click(selector)
      if (selector.includes("Download")) await page.run(() => ear.until(() => ear.download))
      const longest = await page.run(() => ear.longestFreeze())
      t.diagnostic(`${selector}: ${Math.round(longest)} ms`)
      assert.ok(longest < 1_500, `${selector} froze the page for ${longest} ms`)
    }

    assert.ok(await page.run(() => ear.download.size) >= largestFile)
  })
})

// The same, with each of the turns four times in the bell's lane. Turns in every lane would fill them
// all to the limit, and so bring an early repeat.
const largestWithTurns = largest.replaceAll("8b".repeat(15) + "7b", "hbqbzbIb".repeat(4))

test("no turn that's set in the largest route breaks its beat, on a machine half as fast", async t => {
  await withSong(largestWithTurns, async page => {
    assert.equal(await page.text(".lane .turn"), "oddeven1st4th".repeat(4))
    assert.equal(await page.text(".preview h2"), "No repeat within 999 bars")
    await page.click("[aria-label='Previous knob']")
    await page.click(".play")
    await page.send("Emulation.setCPUThrottlingRate", { rate: 2 })
    await page.run(() => ear.timeFreezes())

    for (const selector of [".turns button:first-child", "[aria-label='Download as WAV']"]) {
      await page.click(selector)
      if (selector.includes("Download")) await page.run(() => ear.until(() => ear.download))
      const longest = await page.run(() => ear.longestFreeze())
      t.diagnostic(`${selector}: ${Math.round(longest)} ms`)
      assert.ok(longest < 1_500, `${selector} froze the page for ${longest} ms`)
    }

    assert.equal(await page.text(".song-bar p"), "Shared groove")
    assert.ok(await page.run(() => ear.download.size) >= largestFile)
  })
})

test("a download still works if the worker that mixes it can't be loaded", async () => {
  await withSong(heaviest, async page => {
    await page.run(() => {
      window.Worker = new Proxy(Worker, { construct: (Real, [, options]) => new Real("/gone.js", options) })
    })
    await page.click("[aria-label='Download as WAV']")
    await page.run(() => ear.until(() => ear.download))
    assert.ok(await page.run(() => ear.download.size) >= largestFile)
  })
})
