// The public screens that have a prompt and one thing to press. These are given only the Table.
import ../parts/cabinet { Cabinet }
import ../parts/cast_list { CastList }
import ../rules/game { Table }
import ../rules/narrator { Pass }
import ../rules/pantry { Pantry }
import ../rules/roles { dawn }
import ../session
import ../voice { Narration }
import ../words/prompts { holder_name, prompt_for }
import ../words/role_words { hour_name }

pub view Announcement(table: Table) {
  // Once someone has moved the focus, the main button leaves it be, or Enter could open a secret.
  var has_focus_moved = false

  live prompt = prompt_for(table)
  live is_held = table.narrator.seconds_left > 0 and not table.narrator.is_paused

  task notice_focus {
    await Window.wait_for(["focusin"])
    @has_focus_moved = true
  }

  <Narration line={@prompt.spoken()} rings={not table.narrator.is_paused}/>
  <main class="stage announcement">
    <span class="emblem" aria-hidden="true">{@prompt.emoji}</span>
    <h1>{@prompt.title}</h1>
    <p class="lead">{@prompt.text}</p>
    match table.narrator.stage {
      :opening => <Opening table={table}/>
      :nightfall => <NightClock seconds_left={table.narrator.seconds_left}/>
      else => {}
    }
    if not @prompt.button.is_empty() {
      <button
        class="primary big"
        disabled={@is_held}
        autofocus={not @is_held and not @has_focus_moved and table.narrator.stage != :opening}
        on.click={session.cue(if table.narrator.is_paused { :resume } else { :proceed })}
      >
        {@prompt.button}
      </button>
    }
    if table.narrator.offered_to is some(seat) {
      <button
        class="another-go"
        disabled={table.narrator.is_offer_held()}
        on.click={session.cue(:another_go)}
      >
        "Another go for {table.names[seat]}"
      </button>
    }
    if table.narrator.stage is :handoff(pass) {
      <Queue table={table} pass={pass} is_held={@is_held}/>
    }
  </main>
}

view Opening(table: Table) {
  <div class="opening">
    <Cabinet pantry={Pantry.at_dusk()}/>
    <section class="panel">
      <h2>"Who wakes when"</h2>
      <CastList cast={table.cast}/>
      <p class="muted">
        "Only {table.names.size} of these {table.cast.size} roles are dealt, and you won’t be told which."
      </p>
    </section>
  </div>
}

view NightClock(seconds_left: Size) {
  live hour = (dawn - seconds_left).clamp(0, dawn)

  <div class="sky" style.--hour={@hour}>
    <span class="moon" aria-hidden="true">"🌙"</span>
    <p class="hour">{hour_name(@hour)}</p>
  </div>
}

view Queue(table: Table, pass: Pass, is_held: Bool) {
  live waiting = table.narrator.waiting

  if pass == :reread {
    <button class="ghost" on.click={session.cue(:come_back_later)}>"Never mind"</button>
    return
  }

  <ul class="queue" aria-label="Turns">
    for seat, name in table.names key seat {
      is_done = not @waiting.any(it => it == seat)
      <li class.done={is_done} aria-current={table.narrator.holder() == seat}>
        if is_done { "✓ " }
        {name}
      </li>
    }
  </ul>
  if @waiting.size > 1 {
    <button class="ghost" disabled={is_held} on.click={session.cue(:come_back_later)}>
      "Come back to {holder_name(table)} later"
    </button>
  }
}
