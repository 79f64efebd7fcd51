// A game joins the public narrator to the secret round, and decides when a secret may be shown.
import json { Json }
import ./clues { Clue, Whisper, clues_for, whisper_to }
import ./narrator { Cue, Narrator, chapter }
import ./night { Night }
import ./pantry { Cupboard }
import ./passing_order { Move, with_move }
import ./roles { Role, Seat }
import ./round { Choice, Round }
import ./script { Script, script_for }
import ./secrecy { with_public_event }
import ./stories { Story }
import ./truth { is_true }

// All that the public screens are given. The cast includes the roles that weren't dealt.
pub data Table { names: List<Text>, cast: List<Role>, narrator: Narrator, stories: List<Story> }

pub fn Table.new(take names: List<Text>, take cast: List<Role>, take narrator: Narrator) -> Table {
  stories = List.filled(names.size, Story {})
  Table { names, cast, narrator, stories }
}

fn Table.seats(self, count: Int) -> Bool {
  @names.size == count and @narrator.player_count == count and @stories.size == count
}

// `round` is private, so the page can only learn about it from `secret` and `revealed`.
pub type Game { pub readonly table: Table, round: Round }
  claim @table.seats(@round.player_count())

pub Game is Json { is_saved = true }

// A choice is made in private, and the other events happen in public.
pub type Event = cue(Cue) | note(Seat, Story) | choice(Choice)

// What the player with the device is shown.
pub type Secret =
  | briefing(role: Role, whisper: Whisper?, pick: Cupboard?)
  | notebook(role: Role, whisper: Whisper?, clues: List<Clue>)
  | script(Script)
  | ballot(vote: Seat?)

pub fn Game.new(take table: Table, take round: Round) -> Game {
  require table.seats(round.player_count())

  Game { table, round }
}

// This lets another file's claims speak of the round. No code can call it.
pub spec fn Game.hidden_round(self) -> Round { @round }

pub fn Game.apply(edit self, event: Event) {
  claim never panics

  // A private choice never reaches the table, and nor does the lack of one.
  claim @table == with_public_event(old @table, event)

  // Once the night has been played, nothing changes it, so a clue that was true stays true.
  claim @round.deal == old @round.deal
  claim if old @table.narrator.stage != :turn(:roles) { @round.picks == old @round.picks }
  claim if old @table.narrator.stage != :turn(:ballots) { @round.votes == old @round.votes }

  // A player's choice is kept, and they can only choose for themselves.
  claim if old @reader() is some(seat) and old @table.narrator.stage == :turn(:roles) {
    if event is :choice(:visit(cupboard)) { @round.destination(seat) == cupboard }
  }

  claim if old @reader() is some(seat) and old @table.narrator.stage == :turn(:ballots) {
    if event is :choice(:accuse(suspect)) and suspect < @round.player_count() and suspect != seat {
      @round.votes[seat] == suspect
    }
  }

  claim every seat in 0..@round.player_count() {
    seat == old @reader()
      or (@round.picks[seat] == old @round.picks[seat]
        and @round.votes[seat] == old @round.votes[seat])
  }

  // Nothing but a player's own move changes the round, and a move counts the same whoever has gone
  // before. That's what lets passing_order.stet speak for a whole game.
  claim @round == match move_made(old @table.narrator, event) {
    some(move) => with_move(old @round, move)
    none => old @round
  }

  match event {
    :cue(cue) => @table.narrator.hear(cue)
    :note(seat, story) => if seat < @table.stories.size { @table.stories[seat] = story }
    :choice(choice) => {
      seat = @reader() else return
      pass = if choice is :visit(_) { narrator.Pass.roles } else { :ballots }
      if @table.narrator.stage == :turn(pass) { @round.choose(seat, choice) }
    }
  }
}

spec fn move_made(now: Narrator, event: Event) -> Move? {
  if now.is_paused { return none }
  match (now.stage, event) {
    (:turn(:roles), :choice(:visit(cupboard))) => Move {
      seat: now.waiting[0],
      choice: :visit(cupboard),
    }
    (:turn(:ballots), :choice(:accuse(suspect))) => Move {
      seat: now.waiting[0],
      choice: :accuse(suspect),
    }
    else => none
  }
}

// The player whose private turn is on the screen.
fn Game.reader(self) -> Seat? {
  is_private = @table.narrator.stage is :turn(_) and not @table.narrator.is_paused
  if is_private { @table.narrator.holder() } else { none }
}

pub fn Game.secret(self) -> Secret? {
  claim never panics
  spec now = @table.narrator
  claim (result is not none) == (now.stage is :turn(_) and not now.is_paused)

  // A player sees only their own role, clues, script and choices. No clue is given until every pick
  // is in.
  claim if result is some(shown) {
    holder = now.waiting[0]
    own_role = @round.deal.hands[holder].role
    own_whisper = whisper_to(@round.deal, holder)
    match shown {
      :briefing(..) => now.stage == :turn(:roles)
        and shown == :briefing(own_role, own_whisper, @round.picks[holder])
      :notebook(told_role, told_whisper, clues) => now.stage is :turn(:clues | :reread)
        and not now.is_on_second_page()
        and (told_role, told_whisper) == (own_role, own_whisper)
        and clues.size >= 4
        and clues == clues_for(Night(@round), holder)
        and every clue in clues { is_true(Night(@round), holder, clue) }
      :script(script) => now.is_on_second_page() and script == script_for(Night(@round), holder)
      :ballot(vote) => now.stage == :turn(:ballots) and vote == @round.votes[holder]
    }
  }

  seat = try @reader()
  role = @round.deal.hands[seat].role
  whisper = whisper_to(@round.deal, seat)
  match @table.narrator.stage {
    :turn(:roles) => :briefing(role, whisper, @round.picks[seat])
    :turn(:ballots) => :ballot(@round.votes[seat])
    _ if @table.narrator.is_on_second_page() => :script(script_for(Night(@round), seat))
    else => :notebook(role, whisper, clues_for(Night(@round), seat))
  }
}

// What really happened, which is kept back until the votes are in.
pub fn Game.revealed(self) -> Night? {
  claim never panics
  claim result == if @table.narrator.stage == :revealed { some(Night(@round)) } else { none }

  if @table.narrator.stage == :revealed { Night(@round) } else { none }
}
