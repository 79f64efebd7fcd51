// The timed discussion, with a board on which the table can note what everyone says.
import icons { Icon }
import widgets/dialog
import ../parts/cabinet { Cabinet }
import ../parts/cast_list { CastList }
import ../rules/game { Table }
import ../rules/narrator { Narrator }
import ../rules/pantry { Cupboard, Pantry }
import ../rules/roles { Role, Seat }
import ../rules/stories { Story, is_disputed }
import ../session
import ../voice { Narration }
import ../words/prompts { prompt_for }

const warning_seconds = 30

pub view Discussion(table: Table) {
  live prompt = prompt_for(table)

  <Narration line={@prompt.spoken()}/>
  <main class="stage discussion" tabindex="-1" autofocus>
    <h1>{@prompt.title}</h1>
    <p class="lead">{@prompt.text}</p>
    <TalkClock narrator={table.narrator}/>
    <div class="board">
      <section class="panel">
        <h2>"Who says what?"</h2>
        for seat, _ in table.names key seat { <StoryRow table={table} seat={seat}/> }
        <p class="muted">
          <small>
            "Stuck? Work out where the missing snack was at midnight, "
            "and then whose footprints lead there."
          </small>
        </p>
      </section>
      <section class="panel">
        <h2>"The pantry at bedtime"</h2>
        <Cabinet pantry={Pantry.at_dusk()}>
          for cupboard in Cupboard.all key cupboard {
            <NameTags table={table} cupboard={cupboard}/>
          }
        </Cabinet>
      </section>
      <section class="panel wide">
        <h2>"Who wakes when"</h2>
        <CastList cast={table.cast}/>
      </section>
    </div>
  </main>
}

view TalkClock(narrator: Narrator) {
  // The question belongs to this view, so it goes away if the time runs out first.
  var is_asking = false

  live seconds = narrator.talk_seconds_left

  if @seconds == warning_seconds { <Narration line="{warning_seconds} seconds left." rings/> }
  <div class="talk-clock">
    <p
      class="time"
      class.low={@seconds <= warning_seconds}
      class.paused={narrator.is_paused}
      role="timer"
    >
      "{@seconds / 60}:{(@seconds % 60).zero_pad(2)}"
    </p>
    <button on.click={session.cue(if narrator.is_paused { :resume } else { :pause })}>
      <Icon name={if narrator.is_paused { icons.play } else { icons.pause }}/>
      if narrator.is_paused { "Resume" } else { "Pause" }
    </button>
    <button on.click={session.cue(:add_minute)}>"+1 min"</button>
    <button class="primary" on.click={@is_asking = true}>"Vote now"</button>
  </div>
  if @is_asking {
    <dialog.AlertDialog class="confirm" aria-label="Vote now" on.close={@is_asking = false}>
      <h2>"Is everyone ready to vote?"</h2>
      <p>"The Raccoon is caught only if it gets more votes than anyone else."</p>
      <div class="confirm-buttons">
        <button on.click={@is_asking = false}>"Keep talking"</button>
        <button class="primary" on.click={session.cue(:proceed)}>"Start the vote"</button>
      </div>
    </dialog.AlertDialog>
  }
}

view StoryRow(table: Table, seat: Seat) {
  live name = table.names[seat]
  live story = table.stories[seat]

  <div class="story">
    <p class="name">
      <strong>{@name}</strong>
      if is_disputed(table.stories, seat) {
        <span class="badge danger">"Same role as another"</span>
      }
    </p>
    <button
      class="link"
      aria-label="Show {@name}’s clues again"
      on.click={session.cue(:reread(seat))}
    >
      "Reread clues"
    </button>
    <select
      aria-label="{@name}’s role"
      value={@story.role}
      on.change={session.note(seat, Story { ..@story, role: value })}
    >
      <option value="">"Which role?"</option>
      for role in table.cast.filter(it => not it.is_crook()) key role {
        <option value={role.name}>"{role.emoji} {role.title}"</option>
      }
    </select>
    <select
      aria-label="{@name}’s cupboard"
      value={@story.cupboard}
      on.change={session.note(seat, Story { ..@story, cupboard: value })}
    >
      <option value="">"Where?"</option>
      for cupboard in Cupboard.all key cupboard {
        <option value={cupboard.name}>{cupboard.label}</option>
      }
    </select>
  </div>
}

// The players who say that they went to this cupboard.
view NameTags(table: Table, cupboard: Cupboard) {
  <ul
    class="on-cupboard tags"
    aria-label="At the {cupboard.name} cupboard"
    style.--row={cupboard.row}
    style.--column={cupboard.column}
  >
    for seat, story in table.stories key seat {
      if story.cupboard == cupboard { <li>{table.names[seat]}</li> }
    }
  </ul>
}
