// The roles, the hours at which they wake, and which casts make a fair game.

pub const min_players = 3
pub const max_players = 8

// With fewer players than this, the Raccoon and the Fox could never be outvoted.
pub const min_players_for_fox = 5

// A player's position in the list of players. It doesn't say when they get the device.
pub type Seat = Size

// The night's hours count from 0, which is 8 pm, and the last of them is dawn.
pub const dawn = 10
pub type Hour = Int where 0 <= it <= dawn

pub type Deed = locks | moves | peeks | raids

// One role wakes in each hour, in this order.
pub table Role | title: Str | emoji: Str | deed: Deed {
  tortoise     | "Tortoise" | "🐢"       | :locks
  squirrel     | "Squirrel" | "🐿️"       | :moves
  fox          | "Fox"      | "🦊"       | :moves
  owl          | "Owl"      | "🦉"       | :peeks
  raccoon      | "Raccoon"  | "🦝"       | :raids
  badger       | "Badger"   | "🦡"       | :locks
  bear         | "Bear"     | "🐻"       | :moves
  mouse        | "Mouse"    | "🐭"       | :peeks
  hound        | "Hound"    | "🐶"       | :peeks
  rooster      | "Rooster"  | "🐓"       | :peeks
}

pub fn Role.hour(self) -> Hour { Int(self) }

// The crooks win if the Raccoon gets away, and everyone else wins if it's caught.
pub fn Role.is_crook(self) -> Bool { self is :raccoon | :fox }

pub type CastProblem = no_raccoon | fox_needs_more_players | needs_more_roles(Int)

// A cast has more roles than players, so that the Raccoon always has a spare one to hide behind.
pub fn cast_problem(cast: [Role], player_count: Int) -> CastProblem? {
  claim (result is none)
    == (cast.has(:raccoon)
      and (player_count >= 5 or not cast.has(:fox))
      and Role.all.count(role => cast.has(role)) > player_count)

  role_count = Role.all.count(role => cast.has(role))
  if not cast.has(:raccoon) { return :no_raccoon }
  if cast.has(:fox) and player_count < min_players_for_fox { return :fox_needs_more_players }
  if role_count <= player_count { return :needs_more_roles(player_count + 1 - role_count) }
  none
}

// The roles in the order that a growing table adds them, which keeps a mix of deeds at each size.
const suggested_order: List<Role> = [
  :raccoon, :squirrel, :tortoise, :owl, :mouse, :hound, :bear, :fox, :rooster, :badger,
]

// Suggests two more roles than there are players.
pub fn suggested_cast(player_count: Int) -> List<Role> {
  chosen = suggested_order[..player_count.clamp(min_players, max_players) + 2]
  Role.all.filter(role => chosen.has(role))
}
