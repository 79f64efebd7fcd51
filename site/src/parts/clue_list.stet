import ../rules/clues { Clue }
import ../rules/pantry { Cupboard }
import ../rules/roles { Role }
import ../words/clue_words { sentence }
import ../words/role_words { hour_name }
import ../words/script_words { introduction }

// A player's clues, with each hour named once.
pub view ClueList(clues: [Clue], who: Str, names: [Text]) {
  <ol class="clues">
    for at, clue in clues key at {
      starts_hour = at == 0 or clues[at - 1].hour != clue.hour
      <li class.starts-hour={starts_hour}>
        if starts_hour { <span class="hour">"{hour_name(clue.hour)} "</span> }
        <p><Painted text={sentence(clue.fact, who, names)}/></p>
      </li>
    }
  </ol>
}

// A whole night as a player might tell it, whether or not it's true.
pub view Testimony(who: Str, role: Role, clues: [Clue], names: [Text]) {
  <p class="introduction">{introduction(who, role)}</p>
  <ClueList clues={clues} who={who} names={names}/>
}

// Shows each cupboard's name in its own color.
pub view Painted(text: Str) {
  for at, word in text.split(' ').list() key at {
    if at > 0 { " " }
    if Cupboard.from_name(word) is some(cupboard) {
      <b class="paint-{cupboard.name}">{word}</b>
    } else {
      {word}
    }
  }
}
