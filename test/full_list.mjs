#!/usr/bin/env node
// Tries the built page with as many songs as the browser has room for.
import assert from "node:assert/strict"
import { test } from "node:test"
import { song, withSong } from "./support/browser.mjs"
import { playAndTimeFreezes } from "./support/checks.mjs"

const music = song(100, 0, { kick: "18" })

// Returns how many songs fit. They all began as copies of one, so a free name is slow to find.
function fillStorage(music) {
  for (let place = 1; ; place++) {
    const name = place === 1 ? "Shared groove" : `Shared groove ${place}`
    try {
      localStorage.setItem(`songs/${crypto.randomUUID()}`, JSON.stringify({ name, place, music }))
    } catch {
      return place - 1
    }
  }
}

test("a full list refuses a song until one is deleted, and nothing on it breaks the beat", async t => {
  await withSong(music, async page => {
    const count = await page.run(fillStorage, music)
    await page.run(() => { window.isStale = true })
    const start = performance.now()
    await page.send("Page.reload")
    while (await page.run(() => window.isStale).catch(() => true));
    await page.box("#keep")
    t.diagnostic(`${count} songs load in ${Math.round(performance.now() - start)} ms`)

    await page.run(() => ear.open())
    const press = await playAndTimeFreezes(t, page)

    await press("#keep")
    assert.match(await page.text(".toast"), /refused to save/)
    await press(".song-bar button")
    for (const place of [count, count - 1]) {
      await press(`[aria-label='Delete Shared groove ${place}']`)
      await press(".confirm .danger")
    }

    await press(".song-list header button")
    await press("#lane-kick")
    assert.equal(await page.text(".song-bar p"), `Shared groove ${count - 1}`)
    await press("#lane-snare")
    await press("[aria-label='Undo']")
  })
})
