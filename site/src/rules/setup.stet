// What the host chooses before a game.
import json { Json }
import ./names { Names, with_name }
import ./narrator { Pace, TalkMinutes }
import ./roles { Role, suggested_cast }

pub data Setup {
  names: Names = [],
  // Until the host changes the cast, it follows the number of players.
  chosen_cast: List<Role>? = none,
  pace: Pace = :steady,
  talk_minutes: TalkMinutes = 4,
  // The switch "Tell us what to say".
  has_scripts: Bool = false,
}

Setup is Json

pub fn Setup.add_player(edit self, typed: Str) { @names = with_name(@names, typed) }

pub fn Setup.remove_player(edit self, name: Str) { @names = @names.filter(other => other != name) }

// The cast, in the order that it wakes.
pub fn Setup.cast(self) -> List<Role> {
  claim result.has(:raccoon) and result == Role.all.filter(role => result.has(role))

  chosen = @chosen_cast else return suggested_cast(@names.size)
  Role.all.filter(role => role == :raccoon or chosen.has(role))
}

pub fn Setup.toggle_role(edit self, toggled: Role) {
  cast = @cast()
  @chosen_cast = Role.all.filter(role => cast.has(role) != (role == toggled))
}
