#!/usr/bin/env node
// A browser keeps an earlier visit alive, and Back or Forward brings it back just as it was left.
import assert from "node:assert/strict"
import { another_site, close_chromium, game_address, neighbor } from "./support/chromium.mjs"
import { expect_heading, names, open_game, press, take_turn, texts } from "./support/playing.mjs"

const saved = (tab, key) => tab.run(it => JSON.parse(sessionStorage.getItem(it)), key)

async function leave_and_return_by_address(tab) {
  await tab.visit(another_site)
  await tab.visit(game_address)
}

async function go_twice(tab, direction) {
  await tab[direction]()
  await tab[direction]()
  assert(await tab.run(() => was_kept), "the browser loaded the page afresh, which tests nothing")
}

async function play_to_cys_pick() {
  const tab = await open_game()
  await press(tab, "Begin the night")
  await take_turn(tab, "Ada", "Purple cupboard")
  await take_turn(tab, "Ben", "Green cupboard")
  await expect_heading(tab, "Pass to Cy")
  return tab
}

async function play_on_to_discussion(tab) {
  await take_turn(tab, "Cy", "Red cupboard")
  for (const name of names) await take_turn(tab, name)
  await press(tab, "Start talking")
}

async function vote(tab) {
  await press(tab, "Vote now", "Start the vote")
  for (const name of names) await take_turn(tab, name, name === "Ada" ? "Ben" : "Ada")
}

async function finish(tab) {
  await press(tab, "Count the votes", "What really happened?", "And then?", "And then?", "So who won?")
}

async function expect_paused_discussion(tab) {
  await expect_heading(tab, "Who raided the pantry?")
  assert.equal((await texts(tab, ".time.paused")).length, 1)
}

async function back_and_forward_keep_picks_and_votes() {
  const tab = await play_to_cys_pick()
  await leave_and_return_by_address(tab)
  await play_on_to_discussion(tab)
  await go_twice(tab, "back")
  await expect_paused_discussion(tab)
  await tab.reload()
  await expect_paused_discussion(tab)

  await press(tab, "Resume")
  await vote(tab)
  await go_twice(tab, "forward")
  await expect_heading(tab, "The votes are in")
  const { picks, votes } = (await saved(tab, "game")).round
  assert.deepEqual([picks, votes], [["purple", "green", "red"], [1, 0, 0]])
}

async function back_keeps_a_new_deal_and_counts_wins_once(is_ended) {
  const tab = await play_to_cys_pick()
  await play_on_to_discussion(tab)
  await vote(tab)
  await leave_and_return_by_address(tab)
  await finish(tab)
  await press(tab, "Play again")
  if (is_ended) await press(tab, "End game", "End it")
  const latest = await saved(tab, "game")

  await go_twice(tab, "back")
  await expect_heading(tab, is_ended ? "Who Raided the Pantry?" : "The house is going to bed")
  assert.deepEqual(await saved(tab, "game"), latest)
  assert.deepEqual(await saved(tab, "scores"), { wins: { Ben: 1, Cy: 1 } })
}

async function a_jump_covers_a_turn_and_drops_an_old_question() {
  const tab = await play_to_cys_pick()
  await press(tab, "End game")
  await leave_and_return_by_address(tab)
  await press(tab, "I’m Cy")
  await tab.go(-2)
  await expect_heading(tab, "Cy’s turn is paused")
  assert.deepEqual(await texts(tab, "dialog"), [])

  await press(tab, "I’m Cy. Carry on")
  await tab.go(2)
  await expect_heading(tab, "Cy’s turn is paused")
}

// A page of the same site keeps the earlier visit's process alive, with the storage that it last saw.
async function a_visit_that_is_loaded_again_is_up_to_date() {
  const tab = await play_to_cys_pick()
  await tab.run(() => addEventListener("unload", () => {}))
  await tab.visit(neighbor)
  await leave_and_return_by_address(tab)
  await play_on_to_discussion(tab)
  await tab.go(-3)
  assert(!await tab.run(() => was_kept))
  await expect_paused_discussion(tab)
}

try {
  await back_and_forward_keep_picks_and_votes()
  for (const is_ended of [false, true]) await back_keeps_a_new_deal_and_counts_wins_once(is_ended)
  await a_jump_covers_a_turn_and_drops_an_old_question()
  await a_visit_that_is_loaded_again_is_up_to_date()
} finally {
  await close_chromium()
}
