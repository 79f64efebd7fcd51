import widgets/dialog

pub view HowToPlay(on.close) {
  <dialog.Dialog aria-label="How to play" on.close={on.close()}>
    <h2 tabindex="-1" autofocus>"How to play"</h2>
    <ol>
      <Step emoji="🕯️" title="Sneak">
        "Pass the device round. Each of you learns a secret role and picks one cupboard. "
        "Roles act by the clock, so it doesn’t matter who picks first."
      </Step>
      <Step emoji="🐾" title="Read your clues">
        "Pass it round again. You learn what you found, which snack is missing, and where one "
        "other player’s footprints lead. Clues never lie, but snacks move."
      </Step>
      <Step emoji="🔎" title="Talk">
        "Work out where the missing snack was at midnight, and who stood there. "
        "The Raccoon will pretend to have a role that nobody was dealt."
      </Step>
      <Step emoji="🗳️" title="Vote">
        "If the Raccoon gets more votes than anyone else, the innocent players win. "
        "Otherwise the Raccoon wins, and so does the Fox if there is one."
      </Step>
    </ol>
    <p class="another-go-rule">
      "After your turn to pick a cupboard or vote, the next screen offers you another go, whether or "
      "not you tapped. You get one extra go at your pick, and one at your vote. It opens with your "
      "earlier choice marked, and keeps that unless you change it."
    </p>
    <p class="muted">
      <small>
        "A lock lasts until dawn. It stops any peek, any swap from either side, and the raid. "
        "A Badger, Mouse or Hound who finds the cupboard locked learns nothing of its visitors. "
        "Footprints lead to the cupboard that a player picked, but the Raccoon’s always lead to "
        "the one that it raided."
      </small>
    </p>
    <section class="scripts">
      <h3>"Tell us what to say"</h3>
      <p>
        "With this switched on, reading your clues takes twice as long, and halfway through, the page "
        "turns by itself to show what to say. Innocent players get the truth. The Raccoon gets a "
        "fib, called an alibi, and someone to blame. The Fox gets the same alibi to back up, but "
        "makes up its own story."
      </p>
      <p>
        "The alibi comes from a pretend night, in which the Raccoon’s player has the spare role, and "
        "the one who’s blamed steals the same snack. It fits as many of the other innocent players’ "
        "clues as it can, but it can’t always fit every witness, and nobody is told whether it does. "
        "It isn’t a clue, and stays the same all game. Everyone sees it on the last screen."
      </p>
    </section>
    <footer><button class="primary" on.click={on.close()}>"Got it"</button></footer>
  </dialog.Dialog>
}

view Step(emoji: Str, title: Str, children: view()) {
  <li>
    <span class="face" aria-hidden="true">{emoji}</span>
    <p><strong>{title}</strong>children()</p>
  </li>
}
