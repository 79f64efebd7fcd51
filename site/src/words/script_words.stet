// The words around a script's clues. Every role gets as many lines.
import ../rules/roles { Role }
import ../rules/script { Script }

pub fn marking(script: Script) -> Str {
  match script {
    :truth(..) => "This is true. Tell it just as it is."
    :fib(_) => "This is a fib. Tell it with a straight face."
    :fib_to_back_up(_) => "This is a fib. Back it up, and make up your own story too."
  }
}

pub fn next_move(script: Script, names: [Text]) -> Text {
  match script {
    :truth(..) => "Then listen closely."
    :fib(alibi) | :fib_to_back_up(alibi) => "Blame {names[alibi.scapegoat]}."
  }
}

pub fn introduction(who: Str, role: Role) -> Text { "{who} was the {role.title}." }
