// Who holds which role. All of a game's luck is drawn here, before the device is first passed.
import json { Json }
import random
import ./pantry { Cupboard }
import ./roles { Role, Seat, cast_problem, max_players, min_players }

pub type Steps = Int where 1 <= it <= 5

pub data Hand {
  role: Role,
  // Where this player ends up if their turn runs out before they pick a cupboard.
  wanders_to: Cupboard,
  // The player whose footprints this one finds at dawn.
  tracks: Seat,
  // How many cupboards clockwise of the real footprints the smudged ones lead.
  smudge: Steps,
}

// `cover` is a role that nobody holds, which the Raccoon can safely pretend to be.
pub type Deal { pub readonly hands: List<Hand>, pub readonly cover: Role }
  claim is_fair(@hands, @cover)

pub Deal is Json

fn is_fair(hands: [Hand], cover: Role) -> Bool {
  seats = hands.size
  min_players <= seats <= max_players
    and hands.any(hand => hand.role == :raccoon)
    and hands.all(hand => hand.role != cover and hand.tracks < seats)
    and has_no_role_twice(hands)
}

fn has_no_role_twice(hands: [Hand]) -> Bool {
  claim result == every a in 0..hands.size {
    every b in 0..a { hands[a].role != hands[b].role }
  }

  for a in 0..hands.size {
    for b in 0..a {
      if hands[a].role == hands[b].role { return false }
    }
  }

  true
}

pub fn Deal.of(take hands: List<Hand>, cover: Role) -> Deal? {
  if is_fair(hands, cover) { Deal { hands, cover } } else { none }
}

// The crooks in the cast are always dealt. Returns none if the cast doesn't suit this many players.
pub fn Deal.shuffled(cast: [Role], player_count: Size, edit rng: random.Rng) -> Deal? {
  if player_count < min_players or cast_problem(cast, player_count) is not none { return none }

  var deck = Role.all.filter(role => cast.has(role))
  rng.shuffle(edit deck)
  deck.sort_by(role => not role.is_crook())
  cover = deck[player_count]
  deck.truncate(player_count)
  rng.shuffle(edit deck)

  tracked = tracking_ring(player_count, edit rng)
  var hands = List<Hand>()
  for seat, role in deck {
    wanders_to = Cupboard.all[rng.below(Cupboard.all.size)]
    hands.push(Hand { role, wanders_to, tracks: tracked[seat], smudge: 1 + rng.below(5) })
  }

  Deal.of(hands, cover)
}

// Puts the seats in a random ring, so that everyone is tracked by exactly one other player.
fn tracking_ring(player_count: Size, edit rng: random.Rng) -> List<Seat> {
  var ring: List<Seat> = List.filled_by(player_count, seat => seat)
  rng.shuffle(edit ring)
  var tracked: List<Seat> = List.filled(player_count, 0)
  for at, seat in ring { tracked[seat] = ring[(at + 1) % player_count] }
  tracked
}

pub fn Deal.holder_of(self, role: Role) -> Seat? {
  claim every seat, hand in @hands { (result == seat) == (hand.role == role) }

  @hands.find_where(hand => hand.role == role)
}

pub fn Deal.raider(self) -> Seat {
  claim result < @hands.size and @hands[result].role == :raccoon

  @holder_of(:raccoon) else panic("every deal has a Raccoon")
}
