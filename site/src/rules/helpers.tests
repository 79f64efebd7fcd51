// Deals, rounds and games that the tests share.
import random
import ./deal { Deal, Hand }
import ./game { Game, Table }
import ./narrator { Cue, Narrator, Stage }
import ./pantry { Cupboard, Pantry }
import ./roles { Role, Seat, max_players, min_players, min_players_for_fox }
import ./round { Round }

pub const everyone: List<Text> = ["Ada", "Ben", "Cy", "Di", "Eve", "Flo", "Gus", "Hal"]

// A deal in which each player tracks the next, and wanders to the pink cupboard.
pub fn deal_of(roles: [Role]) -> Deal {
  hands = List.filled_by(roles.size, seat => Hand {
    role: roles[seat],
    wanders_to: :pink,
    tracks: (seat + 1) % roles.size,
    smudge: 2,
  })

  cover = Role.all.last_where(role => not roles.has(role)) else panic("no role is spare")
  Deal.of(hands, cover) else panic("the deal isn't fair")
}

pub fn round_of(plans: [(Role, Cupboard)]) -> Round {
  round_with_spare(plans, deal_of(plans.map(plan => plan.0)).cover)
}

pub fn round_with_spare(plans: [(Role, Cupboard)], spare: Role, luck: u32 = 0) -> Round {
  deal = Deal.of(deal_of(plans.map(plan => plan.0)).hands, spare, alibi_luck: luck)
  var round = Round(deal else panic("that role isn't spare"))
  for seat, plan in plans { round.choose(seat, :visit(plan.1)) }
  round
}

// A round of any size, in which most of the players have picked a cupboard.
pub fn random_round(seed: Int) -> Round {
  var rng = random.new(seed)
  count = min_players + rng.below(max_players - min_players + 1)
  cast = Role.all.filter(role => role != :fox or count >= min_players_for_fox)
  var round = Round(Deal.shuffled(cast, count, edit rng) else panic("the cast was refused"))
  for seat in 0..count {
    if rng.chance(0.9) { round.choose(seat, :visit(Cupboard.all[rng.below(6)])) }
  }

  round
}

// A game at its opening, with 15-second turns and a two-minute discussion.
pub fn game_of(
  round: Round,
  cast: [Role] = Role.all,
  names: [Text] = everyone,
  has_scripts: Bool = false,
) -> Game {
  count = round.player_count()
  Game(Table(names[..count], cast, Narrator(count, :brisk, 2, has_scripts: has_scripts)), round)
}

// Waits if there's anything to wait for, and otherwise presses the main button.
pub fn next_cue(narrator: Narrator) -> Cue {
  if narrator.seconds_left > 0 { :tick } else { :proceed }
}

// Plays on to this stage. If it's one in which a player has the device, that's `holder`.
pub fn run_until(edit game: Game, stage: Stage, holder: Seat = 0) {
  while game.table.narrator.stage != stage
      or (game.table.narrator.holder() is some(seat) and seat != holder) {
    game.apply(:cue(next_cue(game.table.narrator)))
  }
}

// The snacks clockwise from the red cupboard.
pub fn layout(pantry: Pantry) -> Text {
  Cupboard.all.map(cupboard => pantry.snack_in(cupboard)?.emoji else "-").join("")
}
