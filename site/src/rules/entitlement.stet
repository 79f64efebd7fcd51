// Which clues each role's card entitles it to. truth.stet says that a clue is true, and this says
// that a player gets all of theirs and no others, since one true clue too many could solve the
// case.
import ./cards { above_or_below, next_clockwise, raided, role_at, set_out_for, woke_at }
import ./clues { Clue }
import ./night { Night }
import ./pantry { Cupboard, Pantry }
import ./roles { Seat }

// What a clue is about, leaving out what was found.
pub type Topic =
  | route
  | lock_on(Cupboard)
  | inside(Cupboard)
  | locking(Cupboard)
  | swap(Cupboard, Cupboard)
  | theft(Cupboard)
  | how_many_before(Cupboard)
  | who_before(Cupboard)
  | how_many_after(Cupboard)
  | loot
  | clear_trail(Seat)
  | smudged_trail(Seat)

pub spec fn topic_of(clue: Clue) -> Topic {
  match clue.fact {
    :went_to(_) => :route
    :found_locked(cupboard) => :lock_on(cupboard)
    :saw(cupboard, _) => :inside(cupboard)
    :locked_away(cupboard, _) => :locking(cupboard)
    :swapped(a, _, b, _) => :swap(a, b)
    :stole(cupboard, _) => :theft(cupboard)
    :earlier_visitors(cupboard, _) => :how_many_before(cupboard)
    :last_visitor(cupboard, _) => :who_before(cupboard)
    :later_visitors(cupboard, _) => :how_many_after(cupboard)
    :missing(_) => :loot
    :clear_trail(seat, _) => :clear_trail(seat)
    :smudged_trail(seat, _, _) => :smudged_trail(seat)
  }
}

// The topics of a player's clues, in the order that they're read.
pub spec fn topics_owed(night: Night, seat: Int) -> [Topic] {
  [Topic.route] + owed_for_deed(night, seat) + owed_at_dawn(night, seat)
}

pub spec fn owed_for_deed(night: Night, seat: Int) -> [Topic] {
  pantry = night.pantry_at(woke_at(night, seat))
  picked = set_out_for(night, seat)
  match role_at(night, seat) {
    :owl if picked is :red | :yellow | :green => [
      peek(pantry, :red),
      peek(pantry, :yellow),
      peek(pantry, :green),
    ]
    :owl => [peek(pantry, :pink), peek(pantry, :purple), peek(pantry, :blue)]
    :raccoon if pantry.is_locked(picked) => [:lock_on(picked), :theft(raided(pantry, picked))]
    _ if pantry.is_locked(picked) => [:lock_on(picked)]
    :raccoon => [:theft(picked)]
    :tortoise | :badger => [:locking(picked)]
    :squirrel => [swap(pantry, picked, next_clockwise(picked))]
    :fox | :bear => [swap(pantry, picked, above_or_below(picked))]
    :mouse => [:inside(picked), :how_many_before(picked)]
    :hound => [:inside(picked), :who_before(picked)]
    :rooster => [:inside(picked)]
  }
}

spec fn owed_at_dawn(night: Night, seat: Int) -> [Topic] {
  tracked = night.round.deal.hands[seat].tracks
  picked = set_out_for(night, seat)
  was_open = not night.pantry_at(woke_at(night, seat)).is_locked(picked)
  match role_at(night, seat) {
    :rooster => [:loot, :clear_trail(tracked)]
    :tortoise | :badger if was_open => [:loot, :smudged_trail(tracked), :how_many_after(picked)]
    else => [:loot, :smudged_trail(tracked)]
  }
}

spec fn peek(pantry: Pantry, cupboard: Cupboard) -> Topic {
  if pantry.is_locked(cupboard) { :lock_on(cupboard) } else { :inside(cupboard) }
}

spec fn swap(pantry: Pantry, picked: Cupboard, partner: Cupboard) -> Topic {
  if pantry.is_locked(partner) { :lock_on(partner) } else { :swap(picked, partner) }
}
