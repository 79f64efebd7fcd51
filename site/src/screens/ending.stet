// Who won, and everything that each player did, learned and said.
import ../parts/cabinet { Cabinet }
import ../parts/clue_list { ClueList, Testimony }
import ../rules/alibi { Alibi, alibi_for }
import ../rules/clues { clues_for }
import ../rules/game { Table }
import ../rules/night { Night }
import ../rules/roles { Seat, dawn }
import ../rules/stories { Story, is_fib }
import ../rules/verdict { has_won, is_caught }
import ../session
import ../voice { Narration }
import ../words/reveal_words { listed, outcome, winners }

pub view Ending(table: Table, night: Night, children: view()) {
  live spares = table.cast.filter(role => night.round.deal.holder_of(role) is none)

  <Narration line="{outcome(night, table.names)} {winners(night, table.names)}" rings/>
  <div class="finale" class.caught={is_caught(night.round)} aria-hidden="true">
    <span>"🦝"</span>
    <span class="loot">{night.loot().emoji}</span>
  </div>
  <h1 tabindex="-1" autofocus>{outcome(night, table.names)}</h1>
  <p class="lead winners">{winners(night, table.names)}</p>
  children()
  <div class="recap">
    for seat in night.wakers() { <PlayerRecap table={table} night={night} seat={seat}/> }
    <section class="panel">
      <h2>"The pantry at dawn"</h2>
      <Cabinet pantry={night.pantry_at(dawn)}/>
      <p class="muted spares">
        "Nobody was {listed(@spares.map(role => "the {role.emoji} {role.title}"), last: "or")}."
      </p>
    </section>
  </div>
}

view PlayerRecap(table: Table, night: Night, seat: Seat) {
  live name = table.names[seat]
  live role = night.role_of(seat)
  live story = table.stories[seat]

  <section class="panel player" class.winner={has_won(night.round, seat)}>
    <header>
      <span class="face" aria-hidden="true">{@role.emoji}</span>
      <h2>"{@name}, the {@role.title}"</h2>
      <p class="wins">
        if has_won(night.round, seat) { "⭐ Won" } else { "Lost" }
        " · {(session.wins.get(@name) else 0).with_noun("win", "wins")} tonight"
      </p>
    </header>
    if @story != Story {} {
      <p class="said">
        if is_fib(@story, night, seat) {
          <span class="badge danger">"Fibbed"</span>
        } else {
          <span class="badge success">"Told the truth"</span>
        }
        " Said: {retold(@story)}"
      </p>
    }
    <ClueList clues={clues_for(night, seat)} who={@name} names={table.names}/>
    if @role == :raccoon and table.narrator.has_scripts {
      <AlibiRecap alibi={alibi_for(night)} names={table.names}/>
    }
  </section>
}

view AlibiRecap(alibi: Alibi, names: [Text]) {
  <section class="alibi">
    <h3>
      <span class="badge danger">"Made up"</span>
      " {names[alibi.teller]}’s alibi, with {names[alibi.scapegoat]} as the scapegoat"
    </h3>
    <Testimony who="I" role={alibi.role} clues={alibi.lines} names={names}/>
  </section>
}

fn retold(story: Story) -> Text {
  parts = [story.role.map(it => Text(it.title)), story.cupboard.map(it => "{it.name} cupboard")]
  parts.filter_map(part => part).join(", ")
}
