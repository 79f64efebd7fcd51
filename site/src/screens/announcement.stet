// The public screens between the private turns: a prompt, and the buttons that go with it. These
// are given only the Table.
import ../parts/cabinet { Cabinet }
import ../parts/cast_list { CastList }
import ../rules/game { Table }
import ../rules/narrator { Cue }
import ../rules/pantry { Pantry }
import ../rules/roles { dawn }
import ../session
import ../voice { Narration }
import ../words/prompts { holder_name, prompt_for }
import ../words/role_words { hour_name }

pub view Announcement(table: Table) {
  live prompt = prompt_for(table)
  live is_held = table.narrator.is_held()

  <Narration line={@prompt.spoken()} rings={not table.narrator.is_paused}/>
  <main class="stage announcement">
    <span class="emblem" aria-hidden="true">{@prompt.emoji}</span>
    <h1>{@prompt.title}</h1>
    <p class="lead">{@prompt.text}</p>
    match table.narrator.stage {
      :opening => {
        <Opening table={table}/>
        <MainButton label={@prompt.button} is_held={@is_held} takes_focus={false}/>
      }
      :handoff(:reread) => {
        <MainButton label={@prompt.button} is_held={@is_held}/>
        <button class="ghost" on.click={session.cue(:come_back_later)}>"Never mind"</button>
      }
      :handoff(_) => {
        <MainButton label={@prompt.button} is_held={@is_held}/>
        <Offer table={table} is_held={@is_held}/>
        <Queue table={table} is_held={@is_held}/>
      }
      // A turn is drawn here only while it's paused.
      :turn(_) => <MainButton label={@prompt.button} is_held={false} cue={:resume}/>
      :nightfall => {
        <NightClock seconds_left={table.narrator.seconds_left}/>
        <Offer table={table} is_held={@is_held}/>
      }
      :morning => <MainButton label={@prompt.button} is_held={@is_held}/>
      :ballots_in => {
        <MainButton label={@prompt.button} is_held={@is_held}/>
        <Offer table={table} is_held={@is_held}/>
      }
      // These have screens of their own.
      :discussion | :revealed => {}
    }
  </main>
}

view MainButton(label: Str, is_held: Bool, cue: Cue = :proceed, takes_focus: Bool = true) {
  // Once someone has moved the focus, this button leaves it be, or Enter could open a secret.
  var has_focus_moved = false

  task notice_focus {
    await Window.wait_for(["focusin"])
    @has_focus_moved = true
  }

  <button
    class="primary big"
    disabled={is_held}
    autofocus={takes_focus and not is_held and not @has_focus_moved}
    on.click={session.cue(cue)}
  >
    {label}
  </button>
}

view Offer(table: Table, is_held: Bool) {
  seat = table.narrator.offered_to else return

  <button class="another-go" disabled={is_held} on.click={session.cue(:another_go)}>
    "Another go for {table.names[seat]}"
  </button>
}

view Opening(table: Table) {
  <div class="opening">
    <Cabinet pantry={Pantry.at_dusk()}/>
    <section class="panel">
      <h2>"Who wakes when"</h2>
      <CastList cast={table.cast}/>
      <p class="muted">
        "Only {table.names.size} of these {table.cast.size} roles are dealt, and you won’t be told which."
      </p>
    </section>
  </div>
}

view NightClock(seconds_left: Size) {
  live hour = (dawn - seconds_left).clamp(0, dawn)

  <div class="sky" style.--hour={@hour}>
    <span class="moon" aria-hidden="true">"🌙"</span>
    <p class="hour">{hour_name(@hour)}</p>
  </div>
}

view Queue(table: Table, is_held: Bool) {
  live waiting = table.narrator.waiting

  <ul class="queue" aria-label="Turns">
    for seat, name in table.names key seat {
      is_done = not @waiting.any(it => it == seat)
      <li class.done={is_done} aria-current={table.narrator.holder() == seat}>
        if is_done { "✓ " }
        {name}
      </li>
    }
  </ul>
  if @waiting.size > 1 {
    <button class="ghost" disabled={is_held} on.click={session.cue(:come_back_later)}>
      "Come back to {holder_name(table)} later"
    </button>
  }
}
