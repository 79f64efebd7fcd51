// How the roles and their hours are described.
import ../rules/roles { Hour, Role, dawn }

pub fn hour_name(hour: Hour) -> Text {
  match hour {
    0..=3 => "{hour + 8} pm"
    4 => "Midnight"
    else => if hour == dawn { "Dawn" } else { "{hour - 4} am" }
  }
}

pub table power(role: Role) -> Str {
  :tortoise => "Locks a cupboard before the raid, and counts who comes to it later."
  :squirrel => "Swaps a cupboard’s snack with the next one clockwise."
  :fox      => "Knows the Raccoon, and wins with it. Swaps a snack with the one above or below."
  :owl      => "Peeks along a whole shelf, just before the raid."
  :raccoon  => "Steals a snack. If the cupboard is locked, raids the next one clockwise."
  :badger   => "Locks a cupboard after the raid, and counts who comes to it later."
  :bear     => "Sleepwalks, and swaps a snack with the one above or below."
  :mouse    => "Peeks in a cupboard, and counts who stood there earlier."
  :hound    => "Peeks in a cupboard, and smells who stood there last."
  :rooster  => "Peeks in a cupboard, and at dawn finds footprints with no smudge."
}
