// One hour of the night, acted out in the pantry.
import ../parts/cabinet { Cabinet }
import ../parts/clue_list { Painted }
import ../rules/game { Table }
import ../rules/night { Night, reach }
import ../voice { Narration }
import ../words/reveal_words { deeds, unmasking }
import ../words/role_words { entrance, hour_name }

// `step` counts the players in the order that they woke.
pub view Retelling(table: Table, night: Night, step: Int) {
  // Each hour opens on the pantry as the player found it, and their deed follows a moment later.
  var acted_step: Int? = none

  live seat = night.wakers()[step]
  live role = night.role_of(@seat)
  live cupboard = night.stood_at(@seat)
  live title = unmasking(night, @seat, table.names)
  live lines = deeds(night, @seat, table.names)
  live has_acted = @acted_step == step
  live pantry = night.pantry_at(@role.hour() + (if @has_acted { 1 } else { 0 }))

  task act {
    restart on step

    @acted_step = none
    await sleep(1s)
    @acted_step = step
  }

  <Narration line="{@title}. {entrance(@role)} {@lines.join(" ")}"/>
  <Timeline night={night} step={step}/>
  <h1 aria-live="polite">{@title}</h1>
  <div class="scene">
    <Cabinet pantry={@pantry} lit={reach(@role, @cupboard)}>
      <span
        class="on-cupboard actor"
        key={step}
        aria-hidden="true"
        style.--row={@cupboard.row}
        style.--column={@cupboard.column}
      >
        {@role.emoji}
      </span>
    </Cabinet>
    <div class="panel deeds" key={step}>
      <em>{entrance(@role)}</em>
      for at, line in @lines key at { <p><Painted text={line}/></p> }
    </div>
  </div>
}

view Timeline(night: Night, step: Int) {
  <ol class="timeline" aria-label="The night so far">
    for at, seat in night.wakers() key at {
      <li aria-current={at == step}>
        if at <= step {
          <span class="face">{night.role_of(seat).emoji}</span>
          <small>{hour_name(night.hour_of(seat))}</small>
        } else {
          <span class="face">"?"</span>
        }
      </li>
    }
  </ol>
}
