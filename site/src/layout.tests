import test_tabs { BrowserTab, css, open_tab, wait }
import ./playing {
  QuietSpeaker, choose, open_at, open_game, open_turn, play_night, skip_to_ending, vote_early,
}
import ./rules/alibi { alibi_for }
import ./rules/clues { clues_for }
import ./rules/helpers { deal_of, random_round }
import ./rules/narrator { Pass, Stage }
import ./rules/night { Night }
import ./rules/pantry { Cupboard }
import ./rules/roles { Role, Seat }
import ./rules/round { Round }
import ./words/clue_words { sentence }
import ./voice { Speaker }

with test_tabs, Speaker = QuietSpeaker {}

// This is about what a small phone has left once the browser has drawn its own bars.
const phone_width = 360
const phone_height = 560

fn is_narrow_enough(tab: BrowserTab) -> Bool { not tab.overflows_horizontally(css("html")) }

test "the setup fits a phone's width" {
  tab = open_tab("/")
  tab.resize(phone_width, phone_height)
  tab.type("Player’s name", "WWWWWWWWWWWWWW")
  tab.click("Add")
  expect is_narrow_enough(tab)
}

test "the reason that a name was refused is in sight, clear of the Deal the roles bar" {
  set_time_limit(2m)
  screen = each((375, 667), (320, 480), (640, 280), (1280, 720))
  tab = open_tab("/")
  tab.resize(screen.0, screen.1)
  for name in ["Ada", "Ben", "Cy"] {
    tab.type("Player’s name", name)
    tab.press("enter")
  }

  tab.type("Player’s name", " i ")
  if each(true, false) { tab.press("enter") } else { tab.click("Deal the roles") }
  reason = tab.bounding_box(css(".players form + [role=alert]"))
  expect tab.bounding_box("Player’s name").y >= 0.0
  expect reason.y + reason.height <= min(tab.bounding_box(css(".setup > footer")).y, F64(screen.1))
}

test "with eight long names, no private turn scrolls on a phone, and no screen is too wide" {
  set_time_limit(3m)
  names = List.filled_by(8, seat => "Grandma Mabel{seat}")
  tab = open_game(
    [:owl, :fox, :raccoon, :tortoise, :hound, :mouse, :squirrel, :badger],
    names: names,
  )
  tab.resize(phone_width, phone_height)
  tab.click("Begin the night")
  for pass in ["roles", "clues", "ballots"] {
    for name in names {
      expect is_narrow_enough(tab)
      open_turn(tab, name)
      if pass == "roles" { choose(tab, "Purple cupboard") } else { wait(1s) }
      expect tab.bounding_box(css(".app")).height <= F64(phone_height)
      wait(if pass == "ballots" { 5s } else { 14s })
    }

    wait(10s)
    if pass == "clues" {
      tab.click("Start talking")
      expect is_narrow_enough(tab)
      vote_early(tab)
    }
  }

  tab.click("Count the votes")
  while tab.is_visible(css("nav .primary")) {
    tab.click(css("nav .primary"))
    expect is_narrow_enough(tab)
  }
}

// In the game above, the Tortoise's lock cuts most of the clues short. Here nothing is in the way.
test "a swap or a full peek doesn't scroll on a phone either, which would give its role away" {
  set_time_limit(3m)
  names = List.filled_by(7, seat => "Grandma Mabel{seat}")
  tab = open_game([:fox, :owl, :raccoon, :bear, :hound, :mouse, :rooster], names: names)
  tab.resize(phone_width, phone_height)
  tab.click("Begin the night")
  for pass in ["roles", "clues"] {
    for name in names {
      open_turn(tab, name)
      if pass == "roles" { choose(tab, "Yellow cupboard") } else { wait(1s) }
      expect tab.bounding_box(css(".app")).height <= F64(phone_height)
      wait(14s)
    }

    wait(10s)
  }
}

test "on a phone that's held sideways, the Raccoon doesn't have to scroll where the Rooster doesn't" {
  tab = open_game([:rooster, :raccoon, :tortoise])
  tab.resize(667, 331)
  play_night(tab, ["Red", "Red", "Red"])
  for name in ["Ada", "Ben"] {
    open_turn(tab, name)
    expect tab.bounding_box(css(".app")).height <= 331.0
    wait(15s)
  }
}

// The smallest screens that are catered for, and the smallest that get each layout.
const screens: List<(Int, Int)> = [
  (320, 480), (320, 608), (320, 704), (320, 768), (360, 552), (360, 704), (640, 280), (640, 448),
  (1280, 704),
]

const widest_names: List<Text> = List.filled_by(8, seat => "WWWWWWWWWWWWW{seat}")

fn round_of_eight() -> Round { Round(deal_of(Role.all[..8])) }

fn expect_turn_to_fit(round: Round, pass: Pass, seat: Seat) {
  tab = open_at(:turn(pass), holder: seat, round: round, names: widest_names)
  tab.click("I’m {widest_names[seat]}. Carry on")
  expect_to_fit(tab)
}

fn expect_script_to_fit(round: Round, seat: Seat) {
  tab = open_at(:turn(:clues), holder: seat, round: round, names: widest_names, has_scripts: true)
  tab.click("I’m {widest_names[seat]}. Carry on")
  wait(15s)
  expect tab.is_visible("What to say")
  expect_to_fit(tab)
}

fn expect_to_fit(tab: BrowserTab) {
  for screen in screens {
    tab.resize(screen.0, screen.1)
    page = tab.bounding_box(css(".app"))
    expect (page.width, page.height) == (F64(screen.0), F64(screen.1))
    expect is_narrow_enough(tab)
  }

  tab.close()
}

// Of many drawn nights, the one in which this role has the most to read, and its seat.
fn wordiest_night(role: Role) -> (Night, Seat) {
  nights = List.filled_by(300, seed => Night(random_round(seed)))
  held = nights.filter_map(night => (night, try night.round.deal.holder_of(role)))
  held.max_by(
    ((night, seat)) => clues_for(night, seat)
      .sum(clue => sentence(clue.fact, "You", widest_names).size)
  ) else panic("the role was never dealt")
}

test "no role has to scroll on any screen, with the widest names and its longest clues" {
  set_time_limit(5m)
  (night, seat) = wordiest_night(Role.all[each(0..Role.all.size)])
  for pass in [Pass.roles, :clues] { expect_turn_to_fit(night.round, pass, seat) }
  expect_script_to_fit(night.round, seat)
}

// Of many drawn nights with a Fox and this spare role, the one that has the longest alibi.
fn wordiest_alibi(spare: Role) -> Round {
  rounds = List
    .filled_by(1000, seed => random_round(seed))
    .filter(round => round.deal.cover == spare and round.deal.holder_of(:fox) is not none)
  rounds.max_by(
    round => alibi_for(Night(round)).lines
      .sum(line => sentence(line.fact, widest_names[0], widest_names).size)
  ) else panic("the role was never spare")
}

test "nor does any alibi, even the Fox's copy, which has the Raccoon's name in most of its lines" {
  set_time_limit(5m)
  spares = Role.all.filter(role => not role.is_crook())
  round = wordiest_alibi(spares[each(0..spares.size)])
  expect_script_to_fit(round, round.deal.holder_of(:fox) else panic("there's no Fox"))
}

test "nor does a full ballot, where scrolling would hint at the vote" {
  set_time_limit(2m)
  var round = round_of_eight()
  round.choose(0, :accuse(7))
  expect_turn_to_fit(round, :ballots, 0)
}

// The screens that have an offer. Its button and the main one wait two seconds.
fn each_stage_with_an_offer() -> Stage {
  each<Stage>(:handoff(:roles), :nightfall, :handoff(:ballots), :ballots_in)
}

fn expect_buttons_in_sight(tab: BrowserTab, width: Int, height: Int) {
  tab.resize(width, height)
  expect tab.bounding_box(css(".app")).y == 0.0 and is_narrow_enough(tab)
  boxes = tab.bounding_boxes(css(".another-go, main .primary"))
  expect boxes.size == if tab.is_visible("The night passes") { 1 } else { 2 }
  for box in boxes {
    expect box.x >= 0.0 and box.x + box.width <= F64(width)
    expect box.y >= 0.0 and box.y + box.height <= F64(height)
  }
}

test "the offer and the main button are in sight on a small or sideways phone" {
  set_time_limit(2m)
  tab = open_at(each_stage_with_an_offer(), holder: 1, round: round_of_eight(), names: widest_names)
  wait(2s)
  for (width, height) in [(375, 667), (667, 375), (844, 390), (640, 280), (320, 480)] {
    expect_buttons_in_sight(tab, width, height)
  }
}

// Each width is tried from its least promised height up, in steps of 2rem. The style sheet changes
// the layout at such heights, and each layout is tightest where it starts.
test "so are they at every size from 320 by 480 upright and 640 by 280 sideways" {
  set_time_limit(5m)
  names = each(widest_names, List.filled_by(8, seat => "{"🦄".repeat(13)}{seat}"))
  tab = open_at(each_stage_with_an_offer(), holder: 1, round: round_of_eight(), names: names)
  wait(2s)
  for width in [320, 360, 480, 639, 640, 844, 1280] {
    least = if width < 640 { 480 } else { 280 }
    expect_buttons_in_sight(tab, width, least)
    for height in 288..=800 by 32 {
      if height > least { expect_buttons_in_sight(tab, width, height) }
    }
  }
}

test "the last screen fits the narrowest phone, with an alibi and the widest names" {
  tab = open_at(:revealed, round: wordiest_alibi(:hound), names: widest_names, has_scripts: true)
  tab.resize(320, 480)
  skip_to_ending(tab)
  expect is_narrow_enough(tab) and not tab.overflows_horizontally(css(".alibi"))
}

const long_names: List<Text> = [
  "Grandma", "Grandpa", "Charlotte", "Alexander", "Uncle Bob", "Auntie Meg", "Josephine",
  "Benjamin",
]

fn open_full_discussion() -> BrowserTab {
  open_at(:discussion, round: round_of_eight(), names: long_names)
}

fn expect_tags_on(tab: BrowserTab, cupboard: Cupboard) {
  shelf = tab.bounding_box(css(".cupboard.paint-{cupboard.name}"))
  for tag in tab.bounding_boxes(css("[aria-label='At the {cupboard.name} cupboard'] li")) {
    expect shelf.y <= tag.y and tag.y + tag.height <= shelf.y + shelf.height
    expect shelf.x <= tag.x and tag.x + tag.width <= shelf.x + shelf.width
  }
}

test "five players who say purple aren't drawn at the yellow cupboard" {
  tab = open_full_discussion()
  tab.set_reduced_motion(true)
  tab.resize(phone_width, phone_height)
  for name in long_names[..5] { tab.type("{name}’s cupboard", "Purple") }
  expect_tags_on(tab, :purple)
}

test "however many players name a cupboard, their tags stay on it, on any screen" {
  set_time_limit(2m)
  tab = open_full_discussion()
  tab.set_reduced_motion(true)
  cupboard = each(Cupboard.red, Cupboard.purple)
  for name in long_names {
    tab.type("{name}’s cupboard", cupboard.label)
    for screen in screens {
      tab.resize(screen.0, screen.1)
      expect_tags_on(tab, cupboard)
    }
  }
}

test "with eight players on a laptop, the pantry is just under its heading, and all in sight" {
  tab = open_full_discussion()
  tab.resize(1280, 720)
  title = tab.bounding_box(css("h2", text: "The pantry at bedtime"))
  pantry = tab.bounding_box(css(".cabinet"))
  expect 0.0 <= pantry.y - (title.y + title.height) <= 16.0
  expect pantry.y + pantry.height <= 720.0
}
