#!/usr/bin/env node
// The site plays wherever a plain static host has it.
import assert from "node:assert/strict"
import { close_chromium, open_blank_tab, serve_in } from "./support/chromium.mjs"
import { expect_heading, names, press, stop_clock, take_turn } from "./support/playing.mjs"

async function expect_to_play_in(folder, file = "") {
  const tab = await open_blank_tab()
  await tab.prepare(stop_clock)
  await tab.prepare(setup => { localStorage.setup = JSON.stringify(setup) }, { names })
  await tab.visit(serve_in(folder) + file)
  await expect_heading(tab, "Who Raided the Pantry?")
  await press(tab, "Deal the roles", "Begin the night")
  await take_turn(tab, "Ada", "Purple cupboard")
  await tab.reload()
  await expect_heading(tab, "Pass to Ben")
  assert.equal(await tab.run(() => location.pathname), folder + file)
  await tab.close()
}

try {
  for (const folder of ["/", "/games/pantry/", "/game%20night/v1.2/"]) {
    for (const file of ["", "index.html"]) await expect_to_play_in(folder, file)
  }
} finally {
  await close_chromium()
}
