#!/usr/bin/env node
// A mouse that's left where a player chose mustn't show the next player where that was.
import assert from "node:assert/strict"
import { setTimeout as sleep } from "node:timers/promises"
import { close_chromium } from "./support/chromium.mjs"
import { open_game, press } from "./support/playing.mjs"

// How far a game has got at this stage. If that's a turn, it's Ada's, and opens paused. Once the
// votes are in, Cy is offered another go.
const progress_at = (stage, seconds_left) => ({
  narrator: {
    pace: "gentle", stage, seconds_left,
    waiting: typeof stage === "string" ? [] : [0, 1, 2],
    offered_to: stage === "ballots_in" ? 2 : null,
  },
  round: { picks: ["red", null, null], votes: [1, null, null] },
})

// These functions run in the page.

const is_showing = selector => !!document.querySelector(selector)

function middle_of(selector) {
  const box = document.querySelector(selector).getBoundingClientRect()
  return { x: box.x + box.width / 2, y: box.y + box.height / 2 }
}

const cursor_at = ({ x, y }) => getComputedStyle(document.elementFromPoint(x, y)).cursor

const looks_of = selector => [...document.querySelectorAll(selector)]
  .map(it => getComputedStyle(it))
  .map(style => `${style.boxShadow} ${style.backgroundColor}`)

// Lists every element that would have a cursor, or look different, with the pointer over it.
function signs_of_pointer() {
  const elements = [...document.querySelectorAll(".app, .app *")]
  const styles = () => elements.map(element => [null, "::before", "::after"].flatMap(part => {
    const style = getComputedStyle(element, part)
    return [...style].map(name => `${name}: ${style.getPropertyValue(name)}`)
  }))

  const within = parent => [...parent.cssRules ?? []].flatMap(rule => [rule, ...within(rule)])
  const rules = [...document.styleSheets].flatMap(within).filter(rule => rule.selectorText)
  const reword = (from, to) => {
    for (const rule of rules) rule.selectorText = rule.selectorText.replaceAll(from, to)
  }

  // These have the weight of `:hover`, and match nothing and everything.
  const [nowhere, everywhere] = [":not(*, .hovered)", ":is(*, .hovered)"]
  reword(":hover", nowhere)
  const resting = styles()
  reword(nowhere, everywhere)
  const hovered = styles()
  reword(everywhere, ":hover")

  return elements.flatMap((element, at) => {
    const sign = hovered[at].find((it, n) => it !== resting[at][n] || /^cursor: (?!none)/.test(it))
    return sign ? [`${element.cloneNode().outerHTML} has ${sign}`] : []
  })
}

async function open_turn_with_enter(tab) {
  await tab.until(is_showing, ".announcement .primary:focus")
  await tab.press_enter()
  await sleep(600)
}

// Ada clicks a choice and lets go of the mouse, and Ben opens his turn with Enter.
async function expect_no_trace_of(pass, choice) {
  const tab = await open_game({ ...progress_at({ turn: pass }, 8), has_real_clock: true })
  await open_turn_with_enter(tab)
  const point = await tab.run(middle_of, choice)
  await tab.move_mouse(point)
  await tab.click(point)
  await tab.until(is_showing, `${choice}[aria-pressed=true]`)

  await tab.until(is_showing, ".announcement")
  const cursors = [await tab.run(cursor_at, point)]
  await open_turn_with_enter(tab)
  cursors.push(await tab.run(cursor_at, point))
  const looks = new Set(await tab.run(looks_of, ".private [aria-pressed]"))
  assert.equal(looks.size, 1, `one of Ben's choices stands out: ${[...looks].join(", or ")}`)
  assert.deepEqual(cursors, ["none", "none"])

  const nearby = { x: point.x + 1, y: point.y }
  await tab.move_mouse(nearby)
  assert.notEqual(await tab.run(cursor_at, nearby), "none")
  await tab.click(nearby)
  await tab.until(is_showing, `${choice}[aria-pressed=true]`)
}

// Each screen and dialog, as a saved stage and the buttons that lead on from it.
const screens = [
  [{ handoff: "roles" }],
  [{ turn: "roles" }],
  ...["roles", "clues", "ballots"].map(turn => [{ turn }, "I’m Ada. Carry on"]),
  ["morning", "How to play"],
  ["morning", "End game"],
  ["morning", "End game", "End it"],
  ["discussion"],
  ["discussion", "Vote now"],
  ["ballots_in"],
  ["revealed", "What really happened?"],
  ["revealed", "What really happened?", "And then?", "And then?", "So who won?"],
]

// Wherever a still mouse was left, the screen is the same. Once it moves, it shows as usual.
async function expect_no_sign_on([stage, ...buttons]) {
  const tab = await open_game(progress_at(stage, stage.turn || stage.handoff ? 45 : 0))
  await press(tab, ...buttons)
  await sleep(100)
  assert.deepEqual(await tab.run(signs_of_pointer), [])
  for (const x of [600, 601]) await tab.move_mouse({ x, y: 300 })
  assert((await tab.run(signs_of_pointer)).some(sign => !sign.includes("has cursor")))
}

try {
  for (const screen of screens) await expect_no_sign_on(screen)
  await expect_no_trace_of("roles", "[aria-label='Green cupboard']")
  await expect_no_trace_of("ballots", ".ballot button:last-child")
} finally {
  await close_chromium()
}
