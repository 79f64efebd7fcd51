#!/usr/bin/env node
// Plays at random while wandering through the browser's history. Each time that it comes back, the
// page has to be what a reload would give, and to go on from there.
import assert from "node:assert/strict"
import { another_site, close_chromium, game_address, open_blank_tab } from "./support/chromium.mjs"
import { open_game, skip_second, stop_clock } from "./support/playing.mjs"

// These functions run in the page.

// Presses a button or lets a second pass. It mostly moves the game on, so that games get finished.
function play(luck) {
  const all = selector => [...document.querySelectorAll(selector)]
  const wanted = [
    all("dialog button"),
    luck < 0.04 ? all("main button:enabled").filter(it => !it.closest(".setup")) : [],
    luck > 0.99 ? all(".top-bar button").filter(it => !it.innerText.includes("Sound")) : [],
    luck < 0.3 ? all(".private [aria-pressed]") : [],
    all(".primary:enabled"),
  ].find(buttons => buttons.length > 0)

  if (wanted) wanted[Math.floor(luck * 1e6) % wanted.length].click(); else skip_second()
}

const storage = () => ({ game: sessionStorage.game, scores: sessionStorage.scores })

const fill_storage = stored => Object.assign(sessionStorage, stored)

function screen() {
  const app = document.querySelector(".app")
  return { text: app.innerText, pointer: app.dataset.pointer }
}

// Leaving pauses a game, which is all that it may do to what's saved.
const progress = () => [sessionStorage.game?.replace(/"is_paused":\w+/, ""), sessionStorage.scores]

function watch_for_secrets() {
  addEventListener("pageshow", () => { window.woke_uncovered = !!document.querySelector(".private") })
}

async function observe(tab) {
  const shown = await tab.run(screen)
  await skip_second(tab)
  return { shown, saved: await tab.run(progress) }
}

async function after_a_reload(stored) {
  const tab = await open_blank_tab()
  await tab.prepare(stop_clock)
  await tab.prepare(fill_storage, stored)
  await tab.visit(game_address)
  const seen = await observe(tab)
  await tab.close()
  return seen
}

async function wander(seed) {
  const luck = () => (seed = seed * 48271 % 2147483647) / 2147483647
  const tab = await open_game()
  await tab.prepare(watch_for_secrets)
  await tab.reload()

  // What was saved as each visit in the history was left. Another site lies between each two.
  const visits = []
  let at = 0, woken_behind = 0

  for (let round = 0; round < 30; round++) {
    for (let steps = luck() * 50; steps > 1; steps--) await tab.run(play, luck())
    const stored = await tab.run(storage)
    const latest = visits[at] = `${await tab.run(progress)}`

    const way = luck()
    if (way < 0.45 && at > 0) {
      for (const _ of [1, 2]) await tab.back()
      at -= 1
    } else if (way < 0.8 && at < visits.length - 1) {
      for (const _ of [1, 2]) await tab.forward()
      at += 1
    } else {
      await tab.visit(another_site)
      visits.length = at + 1
      if (way > 0.9) {
        await tab.back()
      } else {
        await tab.visit(game_address)
        at += 1
      }
    }

    assert(!await tab.run(() => woke_uncovered))
    const was_kept = await tab.run(() => was_kept)
    const [seen, expected] = [await observe(tab), await after_a_reload(stored)]
    assert.deepEqual(seen.saved, expected.saved)

    // If nothing has been played since, a visit keeps its pointer, its dialog and its page.
    if (was_kept && visits[at] === latest) continue
    assert.deepEqual(seen.shown, expected.shown)
    if (was_kept) woken_behind += 1
  }

  assert(woken_behind >= 5, "the browser kept too few visits for this to test them")
  await tab.close()
}

try {
  await wander(20270109)
} finally {
  await close_chromium()
}
