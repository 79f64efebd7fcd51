// The proofs stop at the rules. These games check that the page feeds the rules what the players
// did, and draws what the rules answer, at every size of table and in any order of passing.
import random
import test_tabs { BrowserTab, css, wait }
import ./playing {
  QuietSpeaker, ask_to_reread, call_up, choose, drawn_pantry, heading, open_deal, open_turn,
  skip_discussion,
}
import ./rules/alibi { alibi_for }
import ./rules/clues { Clue, clues_for, whisper_to }
import ./rules/deal { Deal }
import ./rules/helpers { everyone }
import ./rules/night { Night }
import ./rules/pantry { Cupboard, Pantry }
import ./rules/roles { Role, Seat, dawn, max_players, min_players, min_players_for_fox }
import ./rules/round { Round }
import ./rules/verdict { has_won }
import ./voice { Speaker }
import ./words/clue_words { sentence }
import ./words/role_words { goal, hour_name, power }

with test_tabs, Speaker = QuietSpeaker {}

// What everyone means to do. Ben never taps a cupboard, and Cy never votes.
fn planned_round(count: Size, edit rng: random.Rng) -> Round {
  cast = Role.all.filter(role => role != :fox or count >= min_players_for_fox)
  var round = Round(Deal.shuffled(cast, count, edit rng) else panic("the cast was refused"))
  for seat in 0..count {
    if seat != 1 { round.choose(seat, :visit(Cupboard.all[rng.below(6)])) }

    // With an even number of players, the innocent ones know whom to vote for.
    suspect = if count % 2 == 0 { round.deal.raider() } else { rng.below(count) }
    if seat != 2 { round.choose(seat, :accuse(suspect)) }
  }

  round
}

fn shuffled_seats(night: Night, edit rng: random.Rng) -> List<Seat> {
  var seats = night.seats()
  rng.shuffle(edit seats)
  seats
}

fn expect_role_card(tab: BrowserTab, night: Night, seat: Seat) {
  role = night.round.deal.hands[seat].role
  expect tab.texts(css(".role-card > *")) == [
    role.emoji,
    "You’re the {role.title}",
    power(role),
    goal(whisper_to(night.round.deal, seat), everyone),
  ]
}

// Each clue that's drawn, with the hour that it comes under.
fn drawn_clues(tab: BrowserTab, within: Str) -> List<Text> {
  var hour = "", lines = List<Text>()
  clues = tab.texts(css("{within} .clues p"))
  for at, item in tab.texts(css("{within} .clues li")) {
    if item != clues[at] { hour = item.replace(" {clues[at]}", "") }
    lines.push("{hour}: {clues[at]}")
  }

  lines
}

fn clues_owed(night: Night, seat: Seat, who: Str) -> List<Text> {
  worded(clues_for(night, seat), who)
}

fn worded(clues: [Clue], who: Str) -> List<Text> {
  clues.map(clue => "{hour_name(clue.hour)}: {sentence(clue.fact, who, everyone)}")
}

// Reads a turn for clues to its end.
fn expect_notebook(tab: BrowserTab, night: Night, seat: Seat, has_scripts: Bool) {
  expect_role_card(tab, night, seat)
  expect drawn_clues(tab, ".notebook") == clues_owed(night, seat, "You")
  wait(15s)
  if has_scripts {
    expect_script(tab, night, seat)
    wait(15s)
  }
}

fn expect_script(tab: BrowserTab, night: Night, seat: Seat) {
  alibi = alibi_for(night)
  (who, role, clues) = match night.role_of(seat) {
    :raccoon => (Text("I"), alibi.role, alibi.lines)
    :fox => (everyone[night.round.deal.raider()], alibi.role, alibi.lines)
    own => (Text("I"), own, clues_for(night, seat))
  }

  expect tab.texts(css(".introduction")) == ["{who} was the {role.title}."]
  expect drawn_clues(tab, ".notebook") == worded(clues, who)
  is_crook = night.role_of(seat).is_crook()
  expect tab.has_text(css(".power"), if is_crook { "This is a fib." } else { "This is true." })
  expect tab.is_visible("Blame {everyone[alibi.scapegoat]}.") == is_crook
}

fn as_drawn(pantry: Pantry) -> Text {
  [Cupboard.red, :yellow, :green, :pink, :purple, :blue]
    .map(
      it => "{pantry.snack_in(it)?.emoji else "-"}{if pantry.is_locked(it) { "🔒" } else { "" }}"
    )
    .join(" ")
}

fn play_picks(tab: BrowserTab, night: Night, order: [Seat]) {
  tab.click("Begin the night")
  for seat in order {
    call_up(tab, everyone[seat])
    open_turn(tab, everyone[seat])
    expect_role_card(tab, night, seat)

    // Nothing that an earlier player did shows.
    expect drawn_pantry(tab) == "🍓 🧀 🍐 🍩 🍭 🧁"
      and tab.count(css("[aria-pressed=true], .dim")) == 0
    if night.round.picks[seat] is some(pick) {
      choose(tab, "{pick.label} cupboard")
    } else {
      wait(1s)
    }

    wait(14s)
  }

  wait(10s)
}

fn play_clues(tab: BrowserTab, night: Night, order: [Seat], has_scripts: Bool) {
  for seat in order {
    call_up(tab, everyone[seat])
    open_turn(tab, everyone[seat])
    expect_notebook(tab, night, seat, has_scripts)
  }

  tab.reload()
  for seat in order {
    ask_to_reread(tab, everyone[seat])
    open_turn(tab, everyone[seat])
    expect_notebook(tab, night, seat, has_scripts)
  }

  wait(2s)
  skip_discussion(tab)
}

fn play_ballots(tab: BrowserTab, night: Night, order: [Seat]) {
  for seat in order {
    call_up(tab, everyone[seat])
    open_turn(tab, everyone[seat])
    expect tab.count(css("[aria-pressed=true]")) == 0
    if night.round.votes[seat] is some(suspect) { choose(tab, everyone[suspect]) } else { wait(1s) }
    wait(5s)
  }

  wait(2s)
  tab.click("Count the votes")
}

fn expect_reveal(tab: BrowserTab, night: Night) {
  for seat in night.seats() {
    count = night.round.votes.count(vote => vote == seat)
    expect tab.texts(css(".votes li")).any(row => row.starts_with("{everyone[seat]} {count} vote"))
  }

  woken = night.seats().sorted_by(seat => night.hour_of(seat))
  for seat in woken {
    tab.click(css("nav .primary"))
    hour = night.hour_of(seat)
    expect heading(tab) == "{hour_name(hour)}: {everyone[seat]} was the {night.role_of(seat).title}"
    expect drawn_pantry(tab) == as_drawn(night.pantry_at(hour))
    wait(1s)
    expect drawn_pantry(tab) == as_drawn(night.pantry_at(hour + 1))
  }

  tab.click("So who won?")
  expect drawn_pantry(tab) == as_drawn(night.pantry_at(dawn))
  expect drawn_clues(tab, ".player >")
    == woken.flat_map(seat => clues_owed(night, seat, everyone[seat]))
  expect tab.texts(css(".wins")) == woken.map(seat => {
    Text(
      if has_won(night.round, seat) { "⭐ Won · 1 win tonight" } else { "Lost · 0 wins tonight" }
    )
  })
}

// The same deal, picks and votes are played with "Tell us what to say" off and on.
test "the page shows what the rules work out, however the device is passed" {
  set_time_limit(5m)
  count = each(min_players..=max_players)
  var rng = random.new(count)
  night = Night(planned_round(count, edit rng))
  has_scripts = each(false, true)
  tab = open_deal(night.round.deal, has_scripts: has_scripts)
  play_picks(tab, night, shuffled_seats(night, edit rng))
  play_clues(tab, night, shuffled_seats(night, edit rng), has_scripts)
  play_ballots(tab, night, shuffled_seats(night, edit rng))
  expect_reveal(tab, night)
  expect drawn_clues(tab, ".alibi")
    == if has_scripts { worded(alibi_for(night).lines, "I") } else { [] }
}
