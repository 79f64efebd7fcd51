// The host's choices, which the browser remembers for the next game night.
import storage
import extra/sortable
import ./rules/narrator { Pace, TalkMinutes }
import ./rules/roles { Role }
import ./rules/setup { Setup }

live saved = storage.slot("setup", Setup {})

pub live choices = @saved.value

pub fn add_player(name: Str) { @saved.change(it => it.add_player(name)) }

pub fn remove_player(name: Str) { @saved.change(it => it.remove_player(name)) }

pub fn move_player(move: sortable.Move<Text>) {
  @saved.change(it => {
    var names: List<Text> = it.names
    move.apply(edit names, name => name)
    it.names = names
  })
}

pub fn toggle_role(role: Role) { @saved.change(it => it.toggle_role(role)) }

pub fn use_suggested_cast() { @saved.change(it => it.chosen_cast = none) }

pub fn set_pace(pace: Pace) { @saved.change(it => it.pace = pace) }

pub fn set_talk_minutes(minutes: TalkMinutes) { @saved.change(it => it.talk_minutes = minutes) }

pub fn set_scripts(is_on: Bool) { @saved.change(it => it.has_scripts = is_on) }
