// How the roles and their hours are described.
import ../rules/clues { Whisper }
import ../rules/night { swap_partner }
import ../rules/pantry { Cupboard }
import ../rules/roles { Hour, Role, dawn }

pub fn hour_name(hour: Hour) -> Text {
  match hour {
    0..=3 => "{hour + 8} pm"
    4 => "Midnight"
    else => if hour == dawn { "Dawn" } else { "{hour - 4} am" }
  }
}

pub table power(role: Role) -> Str {
  :tortoise => "Locks a cupboard before the raid, and counts who comes to it later."
  :squirrel => "Swaps a cupboard’s snack with the next one clockwise."
  :fox      => "Knows the Raccoon, and wins with it. Swaps a snack with the one above or below."
  :owl      => "Peeks along a whole shelf, just before the raid."
  :raccoon  => "Steals a snack. If the cupboard is locked, raids the next one clockwise."
  :badger   => "Locks a cupboard after the raid, and counts who comes to it later, unless it’s already locked."
  :bear     => "Sleepwalks, and swaps a snack with the one above or below."
  :mouse    => "Peeks in a cupboard, and counts who stood there earlier, unless it’s locked."
  :hound    => "Peeks in a cupboard, and smells who stood there last, unless it’s locked."
  :rooster  => "Peeks in a cupboard, and at dawn finds footprints with no smudge."
}

// Sets the scene for a role's hour when the night is retold.
pub table entrance(role: Role) -> Str {
  :tortoise => "Having set off at teatime, someone arrived with a key."
  :squirrel => "Someone couldn’t sleep until things were rearranged."
  :fox      => "Someone slunk in to muddle the evidence."
  :owl      => "Two round eyes blinked in the dark."
  :raccoon  => "The clock struck twelve, and a tummy rumbled."
  :badger   => "Someone heard a noise, and came down grumbling with a padlock."
  :bear     => "Snoring came down the stairs, one step at a time."
  :mouse    => "Somebody very small climbed a very tall stool."
  :hound    => "A wet nose came snuffling along the floor."
  :rooster  => "As usual, someone was up far too early."
}

// What a player is playing for. Everyone gets a line, so that nobody has less to read.
pub fn goal(whisper: Whisper?, names: [Text]) -> Text {
  match whisper {
    some(:nobody_is(role)) =>
      "Don’t get caught. Nobody is the {role.title} tonight, so you can say that you are."
    some(:raccoon_is(seat)) => "{names[seat]} is the Raccoon. Fib all you like to save them."
    none => "You’re innocent. Share what you find, and you win if the Raccoon is caught."
  }
}

// What a role means to do at a cupboard. A lock may yet get in its way.
pub fn plan(role: Role, cupboard: Cupboard) -> Text {
  match role.deed {
    :locks => "lock the {cupboard.name} cupboard"
    :moves => "swap the {cupboard.name} and {swap_partner(role, cupboard).name} cupboards’ snacks"
    :raids => "raid the {cupboard.name} cupboard"
    :peeks if role == :owl => "peek along the {if cupboard.row == 0 { "top" } else { "bottom" }} shelf from the {cupboard.name} cupboard"
    :peeks => "peek in the {cupboard.name} cupboard"
  }
}
