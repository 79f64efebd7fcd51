// What each role's card says that it does, and the proof that the night goes that way. The hours,
// the deeds and the neighbors are spelled out again here, so that a slip in the code's own tables
// can't change both sides.
import ./night { Night }
import ./pantry { Cupboard, Pantry, after_swap }
import ./roles { Hour, Role }

pub const midnight = 4

table hour_on_card(role: Role) -> Hour {
  :tortoise => 0
  :squirrel => 1
  :fox      => 2
  :owl      => 3
  :raccoon  => 4
  :badger   => 5
  :bear     => 6
  :mouse    => 7
  :hound    => 8
  :rooster  => 9
}

pub spec fn role_at(night: Night, seat: Int) -> Role { night.round.deal.hands[seat].role }

pub spec fn woke_at(night: Night, seat: Int) -> Hour { hour_on_card(role_at(night, seat)) }

pub spec fn set_out_for(night: Night, seat: Int) -> Cupboard {
  night.round.picks[seat] else night.round.deal.hands[seat].wanders_to
}

pub spec fn next_clockwise(cupboard: Cupboard) -> Cupboard { Cupboard.all[(Int(cupboard) + 1) % 6] }

// The bottom shelf is listed from right to left.
pub spec fn above_or_below(cupboard: Cupboard) -> Cupboard { Cupboard.all[5 - Int(cupboard)] }

// Nothing changes in a player's hour but what their card says.
pub proof fn each_player_follows_their_card(night: Night, seat: Int, cupboard: Cupboard) {
  require 0 <= seat < night.round.deal.hands.size

  spec role = role_at(night, seat)
  spec picked = set_out_for(night, seat)
  spec before = night.pantry_at(woke_at(night, seat))
  spec after = night.pantry_at(woke_at(night, seat) + 1)
  claim after.is_locked(cupboard)
    == (before.is_locked(cupboard) or (role is :tortoise | :badger and cupboard == picked))

  claim after.snack_in(cupboard) == match role {
    :squirrel => after_swap(before, picked, next_clockwise(picked), cupboard)
    :fox | :bear => after_swap(before, picked, above_or_below(picked), cupboard)
    :raccoon if cupboard == raided(before, picked) => none
    else => before.snack_in(cupboard)
  }
}

pub proof fn a_spare_role_does_nothing(night: Night, role: Role) {
  require night.round.deal.hands.all(hand => hand.role != role)
  claim night.pantry_at(hour_on_card(role) + 1) == night.pantry_at(hour_on_card(role))
}

pub spec fn raided(before: Pantry, picked: Cupboard) -> Cupboard {
  if before.is_locked(picked) { next_clockwise(picked) } else { picked }
}

// Whoever locks a snack away can count on its being there, under lock, in the next hour. Hour after
// hour, that takes it to dawn.
pub proof fn a_lock_keeps_its_snack(night: Night, role: Role, cupboard: Cupboard) {
  spec before = night.pantry_at(hour_on_card(role))
  spec after = night.pantry_at(hour_on_card(role) + 1)

  require before.is_locked(cupboard)

  claim after.is_locked(cupboard) and after.snack_in(cupboard) == before.snack_in(cupboard)
}
