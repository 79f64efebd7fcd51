// Plays out a round, hour by hour.
import ./pantry { Cupboard, Pantry, Snack, across_from, clockwise_from, shelf_of }
import ./roles { Hour, Role, Seat, dawn }
import ./round { Round }

// The cupboards that a role deals with, if it goes to this one.
pub fn reach(role: Role, cupboard: Cupboard) -> List<Cupboard> {
  match role {
    :squirrel | :fox | :bear => [cupboard, swap_partner(role, cupboard)]
    :owl => shelf_of(cupboard)
    else => [cupboard]
  }
}

pub fn swap_partner(role: Role, cupboard: Cupboard) -> Cupboard {
  if role == :squirrel { clockwise_from(cupboard) } else { across_from(cupboard) }
}

// Everyone stays at the cupboard that they set out for, except a Raccoon who finds it locked.
fn stopping_place(pantry: Pantry, role: Role, destination: Cupboard) -> Cupboard {
  is_turned_away = role == :raccoon and pantry.is_locked(destination)
  if is_turned_away { clockwise_from(destination) } else { destination }
}

// What the pantry is like once this role's hour is over.
fn after_hour(take pantry: Pantry, round: Round, role: Role) -> Pantry {
  seat = round.deal.holder_of(role) else return pantry
  cupboard = stopping_place(pantry, role, round.destination(seat))
  match role.deed {
    :locks => pantry.lock(cupboard)
    :moves => pantry.swap(cupboard, swap_partner(role, cupboard))
    :raids => pantry.steal_from(cupboard)
    :peeks => {}
  }

  pantry
}

// `pantries` has the pantry as each hour begins, and then at dawn.
pub type Night { pub readonly round: Round, pantries: List<Pantry> }
  claim @pantries.size == dawn + 1 and @pantries[0] == Pantry.at_dusk()
  // Each hour starts from where the one before left off.
  claim every role: Role {
    @pantries[role.hour() + 1] == after_hour(@pantries[role.hour()], @round, role)
  }
  // Nothing is missing until midnight, and from then on exactly one snack is.
  claim every hour, pantry in @pantries {
    pantry.stolen.size == if hour <= Role.raccoon.hour() { 0 } else { 1 }
  }

pub fn Night.new(take round: Round) -> Night {
  claim result.round == round

  var pantries: List<Pantry> = [Pantry.at_dusk()]
  for hour, role in Role.all { pantries.push(after_hour(pantries[hour], round, role)) }
  Night { round, pantries }
}

pub fn Night.pantry_at(self, hour: Hour) -> read Pantry { @pantries[hour] }

pub fn Night.seats(self) -> List<Seat> { List.filled_by(@round.player_count(), seat => seat) }

pub fn Night.role_of(self, seat: Seat) -> Role { @round.deal.hands[seat].role }

pub fn Night.hour_of(self, seat: Seat) -> Hour { @role_of(seat).hour() }

// The cupboard where this player did their deed, and left their footprints.
pub fn Night.stood_at(self, seat: Seat) -> Cupboard {
  claim if @role_of(seat) != :raccoon { result == @round.destination(seat) }

  // The Raccoon's footprints lead to where the missing snack was at midnight, which is what the
  // players are told to work out.
  claim if @role_of(seat) == :raccoon {
    @pantry_at(Role.raccoon.hour()).snack_in(result) == @loot()
  }

  role = @role_of(seat)
  stopping_place(@pantry_at(role.hour()), role, @round.destination(seat))
}

pub fn Night.loot(self) -> Snack { @pantry_at(dawn).stolen[0] }

// The players in the order that they woke.
pub fn Night.wakers(self) -> List<Seat> { Role.all.filter_map(role => @round.deal.holder_of(role)) }

// The cupboard that this role set out for, if anyone holds it.
pub spec fn Night.visit_by(self, role: Role) -> Cupboard? {
  @round.destination(try @round.deal.holder_of(role))
}

pub proof fn only_the_evening_shapes_midnight(one: Night, another: Night) {
  require every role: Role {
    role.hour() >= Role.raccoon.hour() or one.visit_by(role) == another.visit_by(role)
  }

  claim one.pantry_at(Role.raccoon.hour()) == another.pantry_at(Role.raccoon.hour())

  hour_goes_the_same(one, another, :tortoise)
  hour_goes_the_same(one, another, :squirrel)
  hour_goes_the_same(one, another, :fox)
  hour_goes_the_same(one, another, :owl)
}

proof fn hour_goes_the_same(one: Night, another: Night, role: Role) {
  require one.pantry_at(role.hour()) == another.pantry_at(role.hour())
  require one.visit_by(role) == another.visit_by(role)
  claim one.pantry_at(role.hour() + 1) == another.pantry_at(role.hour() + 1)
}

// At midnight, the only lock is the Tortoise's, and it's on the snack that started there.
pub proof fn locked_at_midnight(night: Night, cupboard: Cupboard) {
  spec pantry = night.pantry_at(Role.raccoon.hour())
  claim pantry.is_locked(cupboard) == (night.visit_by(:tortoise) == cupboard)
  claim if pantry.is_locked(cupboard) {
    pantry.snack_in(cupboard) == Pantry.at_dusk().snack_in(cupboard)
  }
}
