// What one player sees while the others look away. Every role gets the same background and the same
// single tap. Only the words and the face differ, which changes the screen's brightness a little.
import icons { Icon }
import ../parts/cabinet { Cabinet }
import ../parts/clue_list { ClueList, Testimony }
import ../rules/clues { Whisper }
import ../rules/game { Table }
import ../rules/narrator { Pass }
import ../rules/pantry { Cupboard, Pantry }
import ../rules/roles { Role, Seat }
import ../rules/script { Script }
import ../session
import ../words/prompts { holder_name }
import ../words/role_words { goal, hour_name, plan, power }
import ../words/script_words { marking, next_move }

// This is the only screen that has the secret. Its `uses` list lets it time and save a choice, and
// rules out any sound or buzz, whether from here or from anything that it draws.
pub view PrivateTurn(table: Table, pass: Pass) uses Storage, Clock.monotonic, Clock.now {
  live seconds_left = table.narrator.seconds_left

  secret = session.secret else return

  <main class="stage private" tabindex="-1" autofocus>
    <header>
      <p class="eyebrow">"For {holder_name(table)} only"</p>
      <p class="seconds" role="timer">"{@seconds_left} s"</p>
      <button class="ghost icon" aria-label="Pause" on.click={session.pause()}>
        <Icon name={icons.pause}/>
      </button>
      <div
        class="fuse"
        style.--left={F64(@seconds_left) / F64(table.narrator.turn_seconds(pass))}
      ></div>
    </header>
    match secret {
      :briefing(role, whisper, pick) => {
        <RoleCard role={role} whisper={whisper} names={table.names}/>
        <CupboardPicker pick={pick}/>
        <Plan role={role} pick={pick}/>
      }
      :notebook(role, whisper, clues) => {
        <RoleCard role={role} whisper={whisper} names={table.names}/>
        <section class="panel notebook">
          <ClueList clues={clues} who="You" names={table.names}/>
        </section>
      }
      :script(script) => <WhatToSay script={script} names={table.names}/>
      :ballot(vote) => <Ballot table={table} vote={vote}/>
    }
  </main>
}

view RoleCard(role: Role, whisper: Whisper?, names: [Text]) {
  <section class="role-card">
    <span class="face" aria-hidden="true">{role.emoji}</span>
    <h1>"You’re the {role.title}"</h1>
    <p class="power">{power(role)}</p>
    <p class="goal">{goal(whisper, names)}</p>
  </section>
}

// A fib is marked in words alone, since a color of its own would show on the player's face.
view WhatToSay(script: Script, names: [Text]) {
  <section class="role-card script">
    <span class="face" aria-hidden="true">"💬"</span>
    <h1>"What to say"</h1>
    <p class="power">{marking(script)}</p>
    <p class="goal">{next_move(script, names)}</p>
  </section>
  <section class="panel notebook">
    match script {
      :truth(role, clues) => <Testimony who="I" role={role} clues={clues} names={names}/>
      :fib(alibi) => <Testimony who="I" role={alibi.role} clues={alibi.lines} names={names}/>
      :fib_to_back_up(alibi) => {
        <Testimony who={names[alibi.teller]} role={alibi.role} clues={alibi.lines} names={names}/>
      }
    }
  </section>
}

// This isn't told the role, since its glow shows on the player's face.
view CupboardPicker(pick: Cupboard?) {
  <Cabinet pantry={Pantry.at_dusk()} lit={Cupboard.all.filter(it => it == pick)}>
    for cupboard in Cupboard.all key cupboard {
      <button
        class="plain on-cupboard"
        aria-label="{cupboard.label} cupboard"
        aria-pressed={pick == cupboard}
        style.--row={cupboard.row}
        style.--column={cupboard.column}
        on.click={session.choose(:visit(cupboard))}
      ></button>
    }
  </Cabinet>
}

view Plan(role: Role, pick: Cupboard?) {
  <p class="plan" role="status">
    if pick is some(cupboard) {
      <strong>"{hour_name(role.hour())}: you’ll try to {plan(role, cupboard)}."</strong>
      <small>"Keep a straight face until the time runs out."</small>
    } else {
      <strong>"Tap a cupboard to sneak to."</strong>
      <small>"If you don’t, you’ll wander to one at random."</small>
    }
  </p>
}

view Ballot(table: Table, vote: Seat?) {
  <h1>"Who’s the Raccoon?"</h1>
  <div class="ballot">
    for seat, name in table.names key seat {
      if seat == table.narrator.holder() { continue }
      <button class="big" aria-pressed={vote == seat} on.click={session.choose(:accuse(seat))}>
        {name}
      </button>
    }
  </div>
  <p class="plan" role="status">
    if vote is some(suspect) {
      <strong>"You’re voting for {table.names[suspect]}."</strong>
      <small>"You can change your mind until the time runs out."</small>
    } else {
      <strong>"Tap a name."</strong>
      <small>"If you don’t, you won’t have a vote."</small>
    }
  </p>
}
