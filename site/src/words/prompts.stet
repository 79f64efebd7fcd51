// Everything that the narrator says to the whole table before the reveal.
import ../rules/game { Table }
import ../rules/narrator { Pass }

pub data Prompt { emoji: Text, title: Text, text: Text, button: Text = "" }

pub fn Prompt.spoken(self) -> Text {
  if @title.ends_with("?") { "{@title} {@text}" } else { "{@title}. {@text}" }
}

pub fn holder_name(table: Table) -> Text {
  seat = table.narrator.holder() else return ""
  table.names[seat]
}

pub fn prompt_for(table: Table) -> Prompt {
  match table.narrator.stage {
    :opening => Prompt {
      emoji: "🌙",
      title: "The house is going to bed",
      text: "Six snacks are safe in the pantry. But each of you will sneak down in the night, "
        + "and one of you is the Raccoon.",
      button: "Begin the night",
    }
    :handoff(pass) => handoff(table, pass)
    :turn(_) => Prompt {
      emoji: "🙈",
      title: "{holder_name(table)}’s turn is paused",
      text: "The secret is covered, and the clock has stopped.",
      button: "I’m {holder_name(table)}. Carry on",
    }
    :nightfall => Prompt {
      emoji: "💤",
      title: "The night passes",
      text: "A stair creaks. A cupboard squeaks. Somebody, somewhere, is chewing.",
    }
    :morning => Prompt {
      emoji: "🌅",
      title: "Everyone to the breakfast table",
      text: "Put the device where you can all see it. You have to find the Raccoon.",
      button: "Start talking",
    }
    :discussion => Prompt {
      emoji: "🔎",
      title: "Who raided the pantry?",
      text: "Say who you were, where you went and what you found. Somebody will be fibbing.",
    }
    :ballots_in | :revealed => Prompt {
      emoji: "🗳️",
      title: "The votes are in",
      text: "Put the device in the middle, and gather round.",
      button: "Count the votes",
    }
  }
}

fn handoff(table: Table, pass: Pass) -> Prompt {
  name = holder_name(table)
  seconds = table.narrator.turn_seconds(pass)
  Prompt {
    emoji: pass_emoji(pass),
    title: "Pass to {name}",
    text: "Everyone else, look away. {name} has {seconds} seconds to {errand(pass)}.",
    button: "I’m {name}",
  }
}

table pass_emoji(pass: Pass) -> Str {
  :roles            => "🕯️"
  :clues or :reread => "🐾"
  :ballots          => "🗳️"
}

table errand(pass: Pass) -> Str {
  :roles   => "learn a secret role and pick a cupboard"
  :clues   => "read some secret clues"
  :reread  => "read those clues again"
  :ballots => "cast a secret vote"
}
