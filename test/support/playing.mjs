// Steps that play a game in Chromium, on a clock that the test moves.
import assert from "node:assert/strict"
import { game_address, open_blank_tab } from "./chromium.mjs"

export const names = ["Ada", "Ben", "Cy"]

const cast = ["raccoon", "owl", "mouse", "rooster"]

// This runs in the page. Its clock then moves only when `skip_second` is called.
export function stop_clock() {
  const [set, clear] = [setTimeout, clearTimeout]
  const timers = new Map()
  let now = 0

  performance.now = () => now
  window.clearTimeout = id => { timers.delete(id); clear(id) }
  window.setTimeout = (ring, delay = 0) => {
    if (delay <= 0) return set(ring)
    const id = set(() => {})
    timers.set(id, { ring, due: now + delay })
    return id
  }

  window.skip_second = () => {
    now += 1000
    for (const [id, { ring, due }] of [...timers]) if (due <= now && timers.delete(id)) ring()
  }
}

// This runs in the page, and saves only ahead of the tab's first visit.
function save_once(game, setup) {
  if (sessionStorage.is_prepared) return
  sessionStorage.is_prepared = true
  sessionStorage.game = JSON.stringify(game)
  localStorage.setup = JSON.stringify(setup)
}

// Ada is the Raccoon, Ben the Owl and Cy the Mouse. Turns are 15 seconds, and ballots 6. The game
// is at its opening, unless `narrator` and `round` have saved fields that say how far it has got.
export async function open_game({ narrator, round, has_real_clock } = {}) {
  const hands = names.map((_, seat) => (
    { role: cast[seat], wanders_to: "pink", tracks: (seat + 1) % 3, smudge: 2 }
  ))

  const nothing = names.map(() => null)
  const clocks = { pace: "brisk", talk_minutes: 2, talk_seconds_left: 120 }
  const game = {
    table: { names, cast, narrator: { player_count: 3, ...clocks, ...narrator }, stories: [{}, {}, {}] },
    round: { deal: { hands, cover: "rooster" }, picks: nothing, votes: nothing, ...round },
  }

  const tab = await open_blank_tab()
  if (!has_real_clock) await tab.prepare(stop_clock)
  await tab.prepare(save_once, game, { names, chosen_cast: cast })
  await tab.visit(game_address)
  return tab
}

export const texts = (tab, selector) => (
  tab.run(it => [...document.querySelectorAll(it)].map(element => element.innerText), selector)
)

export async function expect_heading(tab, heading) {
  assert.deepEqual(await texts(tab, "h1"), [heading])
}

export const skip_second = tab => tab.run(() => skip_second())

// Presses each button, once time has gone by until it can be pressed.
export async function press(tab, ...labels) {
  for (const label of labels) {
    await tab.until(label => {
      const button = [...document.querySelectorAll("button:enabled")]
        .find(it => (it.ariaLabel ?? it.innerText.trim()) === label)
      if (button) button.click(); else skip_second()
      return !!button
    }, label)
  }
}

export async function take_turn(tab, name, choice) {
  await press(tab, `I’m ${name}`)
  await skip_second(tab)
  if (choice) await press(tab, choice)
  while ((await texts(tab, ".private")).length > 0) await skip_second(tab)
}
