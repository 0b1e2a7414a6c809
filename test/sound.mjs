#!/usr/bin/env node
// Listens to the built page. Page tests have a simulated clock and a fake speaker, so only this
// shows what really comes out of Web Audio, and when.
import assert from "node:assert/strict"
import { test } from "node:test"
import { song, withSong } from "./support/browser.mjs"
import { assertHeardAs } from "./support/checks.mjs"

const sampleRate = 44_100

// All five drums land together, which needs the limiter. The hat has three gaps, one of them on a
// swung step, and the tom's second knob fires only in bar 2. Each step is a whole number of samples.
const fullKit = song(100, 20, {
  kick: "88",
  snare: "88",
  hat: "8800110033000077",
  tom: "880000000000000000000048",
  bell: "88",
})

// Each sound takes 20 ms longer to make, as it might on a phone.
function slowDownSynthesis() {
  const { copyToChannel } = AudioBuffer.prototype
  AudioBuffer.prototype.copyToChannel = function (...args) {
    ear.freeze(20)
    copyToChannel.apply(this, args)
  }
}

test("Play is heard at once, and matches the WAV file sample for sample", async () => {
  await withSong(fullKit, async page => {
    await page.click("[aria-label='Download as WAV']")
    const file = await page.run(() => ear.downloaded())
    assert.equal(file.length, 32 * 6_615)
    assert.ok(file.some(sample => sample > 0.9))

    await page.run(slowDownSynthesis)
    await page.click(".play")
    await page.run(() => ear.listen(6))
    const silence = await assertHeardAs(page, file)
    assert.ok(silence < sampleRate, "nothing was heard in the first second")
  })
})

// The hat ticks on every step, which lasts 125 ms, and falls silent in between. The kick and the
// snare have no carpet yet, and no knobs, so painting them changes the loop but not the sound.
const ticking = song(120, 0, { hat: "11".repeat(16) })

// A tick starts where sound follows silence.
function tickStarts(samples) {
  const starts = []
  let lastSound = -Infinity
  for (const [at, sample] of samples.entries()) {
    if (Math.abs(sample) < 0.001) continue
    if (at - lastSound > sampleRate / 100) starts.push(at)
    lastSound = at
  }

  return starts
}

// Plays the ticking song through a disturbance. Steps can't be timed in a recording that has a piece
// missing, so that one is made again.
async function recordTicking(disturb) {
  for (let take = 1; take <= 8; take++) {
    const samples = await withSong(ticking, async page => {
      await page.click(".play")
      await page.run(() => ear.listen(1))
      await disturb(page)
      await page.run(() => ear.listen(2))
      return page.run(() => ear.hasMissedSome ? null : ear.samples)
    })
    if (samples) return samples
  }

  assert.fail("every recording had a piece missing")
}

// The steps that weren't 125 ms long.
async function unevenSteps(disturb) {
  const samples = await recordTicking(disturb)
  const starts = tickStarts(samples)
  assert.ok(starts[0] < sampleRate, "the beat didn't begin")
  assert.ok(samples.length - starts.at(-1) < sampleRate / 4, "the beat didn't go on")
  return starts.slice(1)
    .map((at, index) => Math.round((at - starts[index]) * 1000 / sampleRate))
    .filter(milliseconds => milliseconds !== 125)
}

test("the beat is steady while you paint, on a machine half as fast as this", async () => {
  const zigzag = Array.from({ length: 16 }, (_, step) => [0.08 + 0.056 * step, step % 2 ? 0.65 : 0.8])
  assert.deepEqual(await unevenSteps(async page => {
    await page.send("Emulation.setCPUThrottlingRate", { rate: 2 })
    for (const lane of ["#lane-kick", "#lane-snare"]) {
      await page.drag(lane, zigzag)
      assert.equal(await page.text(`${lane} .pile`), "38".repeat(8))
    }
    await page.send("Emulation.setCPUThrottlingRate", { rate: 1 })
  }), [])
})

test("the beat is steady while the page freezes for half a second", async () => {
  assert.deepEqual(await unevenSteps(page => page.run(() => ear.freeze(500))), [])
})

test("when the audio device pauses, the beat carries on from where it was", async () => {
  assert.deepEqual(await unevenSteps(page => page.run(() => ear.pause(300))), [])
})

test("after a long freeze, the beat picks up again without rushing", async () => {
  const uneven = await unevenSteps(page => page.run(() => ear.freeze(2_000)))
  assert.ok(uneven.length === 1 && uneven[0] > 125, `the uneven steps were ${uneven}`)
})

test("hits that were sent ahead aren't heard after Mute or Stop", async () => {
  await withSong(ticking, async page => {
    async function isHeardAfter(button) {
      await page.click(button)
      return page.run(async () => {
        await ear.listen(0.75)
        return ear.samples.slice(-0.25 * 44_100).some(sample => sample !== 0)
      })
    }

    const heard = []
    const mute = "[aria-label='Mute Hat']"
    for (const button of [".play", mute, mute, ".play", ".play"]) heard.push(await isHeardAfter(button))
    assert.deepEqual(heard, [true, false, true, false, true])
  })
})

test("a drummer is zapped as the hit is heard, even after the clocks pause or drift", async () => {
  await withSong(song(120, 0, { hat: "1100000000000000".repeat(2) }), async page => {
    await page.click(".play")
    const zaps = await page.run(async () => {
      async function nextZap() {
        await ear.until(() => !document.querySelector(".zapped"))
        await ear.until(() => document.querySelector(".zapped"))
        return ear.context.currentTime
      }

      const first = await nextZap()
      await ear.pause(500)
      const afterPause = await nextZap()
      const trueNow = performance.now.bind(performance)
      performance.now = () => trueNow() + 500
      const afterDrift = await nextZap()
      await ear.listen(0.5)
      return [first, afterPause, afterDrift]
    })

    // A zap shows for 125 ms, and the clocks may be 50 ms apart.
    const hits = tickStarts(await page.run(() => ear.samples)).map(at => at / sampleRate)
    for (const zap of zaps) {
      assert.ok(hits.some(hit => hit - 0.1 < zap && zap < hit + 0.3), `seen at ${zap}, heard at ${hits}`)
    }
  })
})

test("a browser that refuses sound gets a warning, and drummers who still walk", async () => {
  await withSong(ticking, async page => {
    await page.run(() => {
      AudioContext.prototype.resume = () => Promise.reject(new DOMException("No sound"))
    })
    await page.click(".play")
    await page.run(async () => {
      await ear.until(() => document.body.textContent.includes("This browser won't play sound"))
      await ear.until(() => document.querySelector(".hat .flare")?.getAttribute("cx") > 500)
    })
  })
})
