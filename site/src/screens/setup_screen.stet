// The first screen, where the host picks the players, the roles and the clocks.
import icons { Icon }
import extra/sortable { Sortable }
import ../host
import ../parts/cabinet { Cabinet }
import ../parts/role_summary { RoleSummary }
import ../rules/names { NameProblem, longest_name }
import ../rules/narrator { Pace, TalkMinutes }
import ../rules/pantry { Pantry }
import ../rules/roles { Role, cast_problem, max_players, min_players, min_players_for_fox }
import ../rules/setup { Setup }
import ../session

const talk_choices: List<TalkMinutes> = [2, 4, 6, 10]

pub view SetupScreen() {
  var typed_name = ""
  var name_problem: NameProblem? = none

  live obstacle = obstacle_to(host.choices)

  fn add_player() {
    @name_problem = none
    host.add_player(@typed_name) catch problem {
      @name_problem = problem
      Window.scroll_into_view("name-problem")
      return
    }

    @typed_name = ""
  }

  // Someone whose name was typed but not added still expects to play.
  fn start() {
    if not @typed_name.is_blank() { add_player() }
    if not @typed_name.is_blank() or host.choices.names.size < min_players {
      return Window.focus("new-player")
    }

    if @obstacle is none { session.start(host.choices) }
  }

  <main class="setup">
    <Welcome/>
    <section class="panel players">
      <h2>"Who’s playing?"</h2>
      <form on.submit={add_player()}>
        <input
          id="new-player"
          aria-label="Player’s name"
          placeholder="Player’s name"
          autocomplete="off"
          value={edit @typed_name}
          on.input={@name_problem = none}
        />
        <button>"Add"</button>
      </form>
      if @name_problem is some(problem) {
        <p id="name-problem" class="danger" role="alert">{explain(problem)}</p>
      }
      <Players names={host.choices.names}/>
    </section>
    <CastPicker/>
    <Clocks/>
    <ScriptSwitch/>
    <footer class.in-reach={host.choices.names.size >= min_players}>
      <p role="status" class.warning={@obstacle is not none}>
        {@obstacle else summary(host.choices)}
      </p>
      <button class="primary big" on.click={start()}>"Deal the roles"</button>
    </footer>
  </main>
}

view Welcome() {
  <div class="welcome">
    <hgroup>
      <p class="eyebrow">"A mystery for {min_players} to {max_players} players and one device"</p>
      <h1>"Who Raided the Pantry?"</h1>
      <p>
        "Tonight, everyone sneaks downstairs, and one of you steals a snack. "
        "This page is the narrator, so nobody has to sit out."
      </p>
    </hgroup>
    <div class="scene">
      <span class="lurker" aria-hidden="true">"🦝"</span>
      <Cabinet pantry={Pantry.at_dusk()}/>
    </div>
  </div>
}

view Players(names: [Text]) {
  if names.is_empty() {
    <p class="muted">"Add everyone at the table, in the order that you’re sitting."</p>
  } else {
    <Sortable
      items={names}
      id={name => name}
      name={name => name}
      label="Players"
      on.move={host.move_player(value)}
    >
      view row(name) {
        <span class="name">{name}</span>
        <button class="ghost icon" aria-label="Remove {name}" on.click={host.remove_player(name)}>
          <Icon name={icons.x}/>
        </button>
      }
    </Sortable>
    <p class="muted"><small>"The device goes round in this order. Drag to change it."</small></p>
  }
}

view CastPicker() {
  <section class="panel cast">
    <header>
      <h2>"Who’s in the house?"</h2>
      if host.choices.chosen_cast is not none {
        <button class="link" on.click={host.use_suggested_cast()}>"Use the suggested roles"</button>
      }
    </header>
    <p class="muted">"Spare roles are left out in secret, so there’s always room to bluff."</p>
    <div class="roles">
      for role in Role.all key role {
        <label class="role">
          <RoleSummary role={role}/>
          <input
            type="checkbox"
            aria-label={role.title}
            disabled={role == :raccoon}
            checked={host.choices.cast().has(role)}
            on.change={host.toggle_role(role)}
          />
        </label>
      }
    </div>
  </section>
}

view Clocks() {
  <section class="panel clocks">
    <h2>"How long?"</h2>
    <p id="pace">"Each secret turn"</p>
    <div class="segmented" role="group" aria-labelledby="pace">
      for pace in Pace.all key pace {
        <button aria-pressed={pace == host.choices.pace} on.click={host.set_pace(pace)}>
          "{pace.turn_seconds} sec"
        </button>
      }
    </div>
    <p id="talk">"The discussion"</p>
    <div class="segmented" role="group" aria-labelledby="talk">
      for minutes in talk_choices {
        <button
          aria-pressed={minutes == host.choices.talk_minutes}
          on.click={host.set_talk_minutes(minutes)}
        >
          "{minutes} min"
        </button>
      }
    </div>
    <p class="muted">
      <small>"Everyone gets the same time, so the clock gives nobody away."</small>
    </p>
  </section>
}

view ScriptSwitch() {
  <section class="panel scripts">
    <label>
      <span>"Tell us what to say"</span>
      <input
        type="checkbox"
        role="switch"
        aria-describedby="scripts-hint"
        checked={host.choices.has_scripts}
        on.change={host.set_scripts(checked)}
      />
    </label>
    <p id="scripts-hint" class="muted">
      <small>
        "Everyone gets a page of words to say, and the Raccoon gets an alibi. "
        "Reading clues takes twice as long."
      </small>
    </p>
  </section>
}

fn explain(problem: NameProblem) -> Text {
  match problem {
    :blank => "Type a name first."
    :reserved =>
      "The clues use “Nobody”, “You” and “I”, so that name would muddle them. Try another."
    :too_long => "Try a nickname of up to {longest_name} letters."
    :taken => "Someone has that name already. Add an initial, perhaps."
    :table_is_full => "There’s only room for {max_players} players."
  }
}

// Why the game can't start yet.
fn obstacle_to(choices: Setup) -> Text? {
  count = choices.names.size
  if count < min_players {
    return "Add {(min_players - count).with_noun("more player", "more players")}."
  }

  match try cast_problem(choices.cast(), count) {
    :no_raccoon => "There’s no mystery without the Raccoon."
    :fox_needs_more_players => "The Fox needs at least {min_players_for_fox} players."
    :needs_more_roles(more) =>
      "Pick {more.with_noun("more role", "more roles")}, so that one is spare."
  }
}

fn summary(choices: Setup) -> Text {
  (players, role_count) = (choices.names.size, choices.cast().size)
  "{players} players and {role_count} roles, with {role_count - players} spare."
}
