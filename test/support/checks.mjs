// What several scripts ask of the built page.
import assert from "node:assert/strict"

// Hits are sent this many milliseconds ahead, so the beat has a gap if the page is held up for longer.
const lookahead = 1_500

// Starts the song, on a machine that's `slowdown` times slower than this. It returns a function that
// presses something, by the mouse unless it's given another way, and checks that the beat was kept.
export async function playAndTimeFreezes(t, page, slowdown = 1) {
  await page.click(".play")
  await page.send("Emulation.setCPUThrottlingRate", { rate: slowdown })
  await page.run(() => ear.timeFreezes())

  return async (selector, click = () => page.click(selector)) => {
    await click()
    if (selector.includes("Download")) await page.run(() => ear.until(() => ear.download))
    const longest = await page.run(() => ear.longestFreeze())
    t.diagnostic(`${selector}: ${Math.round(longest)} ms`)
    assert.ok(longest < lookahead, `${selector} froze the page for ${longest} ms`)
  }
}

// Checks that what has been heard since the first sound is a WAV file's samples, one for one. It
// returns how many samples of silence came before them.
export async function assertHeardAs(page, file) {
  const heard = await page.run(() => ear.samples)
  const start = heard.findIndex(sample => sample !== 0)
  assert.notEqual(start, -1, "nothing was heard")
  const wrong = file.findIndex((sample, at) => !(Math.abs(heard[start + at] - sample) < 0.001))
  assert.equal(wrong, -1, `sample ${wrong} is ${heard[start + wrong]}, and not ${file[wrong]}`)
  return start
}
