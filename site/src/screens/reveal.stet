// The end of a game, told a page at a time: the votes, each hour of the night, and the outcome.
import ../host
import ../rules/game { Table }
import ../rules/night { Night }
import ../rules/verdict { accused, voters_for, votes_for }
import ../session
import ../voice { Narration }
import ../words/reveal_words { accusation, listed }
import ./ending { Ending }
import ./retelling { Retelling }

pub view Reveal(table: Table, night: Night) {
  // Page 0 has the votes. Each player's hour follows, and then the ending.
  var page = 0

  live last_hour = table.names.size

  <main class="stage reveal">
    if @page > @last_hour {
      <Ending table={table} night={night}>
        <div class="again">
          <button class="primary big" on.click={session.play_again(host.choices.talk_minutes)}>
            "Play again"
          </button>
          <button on.click={@page = 1}>"Watch the night again"</button>
          <button on.click={session.leave()}>"Change players or roles"</button>
        </div>
      </Ending>
    } else {
      if @page == 0 {
        <Votes night={night} names={table.names}/>
      } else {
        <Retelling table={table} night={night} step={@page - 1}/>
      }
      <nav aria-label="The reveal">
        if @page > 0 { <button class="big" on.click={@page -= 1}>"Back"</button> }
        <button class="primary big" autofocus on.click={@page += 1}>
          {next_label(@page, @last_hour)}
        </button>
      </nav>
    }
  </main>
}

fn next_label(page: Int, last_hour: Int) -> Str {
  if page == 0 {
    "What really happened?"
  } else if page < last_hour {
    "And then?"
  } else {
    "So who won?"
  }
}

view Votes(night: Night, names: [Text]) {
  live ranked = night.seats().sorted_by(seat => -votes_for(night.round, seat))
  live abstainers = night.seats().filter(seat => night.round.votes[seat] is none)

  <Narration line={accusation(night, names)}/>
  <span class="emblem" aria-hidden="true">"⚖️"</span>
  <h1>{accusation(night, names)}</h1>
  <ol class="panel votes">
    for seat in @ranked {
      voters = voters_for(night.round, seat).map(voter => names[voter])
      <li class.accused={accused(night.round) == seat}>
        <strong>{names[seat]}</strong>
        <span>
          " {voters.size.with_noun("vote", "votes")}"
          if not voters.is_empty() { ", from {listed(voters)}" }
        </span>
        <div class="bar" style.width="{voters.size * 100 / names.size}%"></div>
      </li>
    }
  </ol>
  if not @abstainers.is_empty() {
    <p class="muted">"{listed(@abstainers.map(seat => names[seat]))} didn’t vote."</p>
  }
}
