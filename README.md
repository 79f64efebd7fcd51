# Who Raided the Pantry?

This is a family mystery game for 3 to 8 players who share one phone, tablet or laptop. Everyone sneaks down to the pantry in the night, and one of you, the Raccoon, steals a snack. The others use their clues to work out who. The page is the narrator, so nobody has to sit out. It reads its prompts aloud, and needs no server of its own.

## Run it

    stet run --watch

Then open http://127.0.0.1:8080. You need Stet, and Node 22.15 or later.

To publish it, run `stet release` and copy site/dist to any folder of any static host. It doesn't open straight from a file.

## Play a first game

You can try this alone, by playing all three parts. Some buttons wake two seconds after they appear.

1. **Set up.** Add Ada, Ben and Cy. Press "15 sec", "Deal the roles" and "Begin the night".
2. **Sneak.** At "Pass to Ada", the others look away. Ada presses "I’m Ada", learns her secret role, taps the purple cupboard, and waits for her time to run out. Ben and Cy each do the same, with any cupboard.
3. **Read your clues.** After the night, the device goes round again, and each player reads what they found.
4. **Talk.** Press "Start talking", and work out where the missing snack was at midnight, and who stood there. Then press "Vote now" and "Start the vote".
5. **Vote.** In their secret turns, Ada taps Ben, and Ben and Cy tap Ada. Press "Count the votes", and the page says "The house accuses Ada".
6. **Find out.** Press "What really happened?", "And then?" twice, and "So who won?". The page retells the night hour by hour, and shows who won and who fibbed. Ben and Cy win if Ada was the Raccoon.

## The rules

### The setup and the deal

- The host seats the players, and can change the suggested roles and clocks. The browser remembers this setup.
- A name has up to fourteen letters. Two names can't differ only in case, extra spaces or unseen characters. "Nobody", "No body", "You" and "I" are refused however those are varied, even with "Tell us what to say" off. "Limits" has two gaps in these rules. Colors, snacks and roles are allowed. The reason for a refusal is kept in sight, and a setup that's already saved keeps its names.
- The cast has more roles than there are players, and the table is shown all of it. Each game has a fresh, random deal from that cast, with no role twice. The Raccoon is always dealt, and is told a spare, innocent role to hide behind. The Fox needs five players, and is always dealt if it's in the cast.
- "Play again" keeps the finished game's players, seating, cast, clocks and "Tell us what to say", even after a reload, and leaves the remembered setup alone.

### The night

Each player picks one of six cupboards, which stand on two shelves. One who doesn't tap wanders to a random one. The roles act by the hour, so the order of passing the device never changes the outcome.

| Hour | Role | At the cupboard that they pick |
|-|-|-|
| 8 pm | 🐢 Tortoise | Locks it, and counts who comes to it later |
| 9 pm | 🐿️ Squirrel | Swaps its snack with the next one clockwise |
| 10 pm | 🦊 Fox | Swaps its snack with the one above or below, and knows who the Raccoon is |
| 11 pm | 🦉 Owl | Peeks along its whole shelf |
| Midnight | 🦝 Raccoon | Steals its snack, or the next one clockwise if it's locked |
| 1 am | 🦡 Badger | Locks it, and counts who comes to it later |
| 2 am | 🐻 Bear | Swaps its snack with the one above or below |
| 3 am | 🐭 Mouse | Peeks, and counts who stood there earlier |
| 4 am | 🐶 Hound | Peeks, and learns who stood there last |
| 5 am | 🐓 Rooster | Peeks, and finds footprints that lead to just one cupboard |

- Each snack is always in exactly one place, and just one is stolen.
- A lock lasts until dawn, and stops peeks, swaps and the raid. A Badger, Mouse or Hound who finds the cupboard locked learns nothing of its visitors, as their cards and "How to play" say.
- Every clue is true of the moment it describes. Each player gets at least four: where they went, what they found, which snack is missing, and one other player's footprints. Everyone's footprints are found by one other player.
- Footprints lead to the cupboard that a player set out for, but the Raccoon's lead to the one that it raided. Except for the Rooster, a smudge adds a random false cupboard, with no hint as to which is real.
- Once anyone has seen a clue, no pick can change.

### Talking and voting

- The discussion ends when its time is up, or the table asks to vote. It can be paused, or lengthened up to 59:59. A board keeps track of who says what.
- Anyone can reread their clues, and the clock waits. Calling off a reread leaves the discussion paused if it was.
- Each player votes in secret for someone else. A vote can be changed during the turn, but not withdrawn. A player who doesn't tap casts none.
- A player is accused only with more votes than anyone else, so a tie accuses nobody. The innocent players win if the Raccoon is accused. Otherwise the Raccoon and the Fox do.

### Turns

- The device goes round three times, for picks, clues and votes, and everyone has a turn in each pass. A player who's put off goes last.
- Every turn of a pass lasts the same time, and can't be ended early. Pausing covers it, and wins no time.
- A new prompt's buttons wait two seconds, so that a late tap can't open someone else's secret. A turn takes no choice in the first half second after it opens or is uncovered. That's part of its usual time, and Pause works at once.
- After every turn to pick or vote, whether or not the player tapped, the next screen offers "Another go for Ada", unless that was her extra go. So each player can have one at their pick and one at their vote.
- The offer waits its two seconds again if the next player is put off. It stands until the next turn opens, the ten-second night ends, or someone presses "Count the votes".
- An extra go is a whole turn, ahead of those who were waiting, and counts like the first. It opens with any earlier choice marked, and keeps that unless it's changed. A night that it interrupts starts again.

### Tell us what to say

This switch in the setup is for players who find it hard to make up a story, and starts off. With it on, every clue turn and reread lasts twice as long, and its prompt gives that total. Halfway through, the page turns by itself to "What to say". A pause or a reload comes back to the same page.

- An innocent player gets "I was the Owl." and their own clues with "I" for "You", marked as true.
- The Raccoon gets an alibi in the same form, marked as a fib, and a scapegoat: "Blame Ben."
- The Fox gets that alibi under the Raccoon's name, marked as a fib to back up, and the same scapegoat. It still makes up its own story.

The alibi is exactly the clues that the Raccoon's player would get in a pretend night, with the same player's footprints and the same smudge. In that night, they hold the spare role that they were told of, and one innocent player, the scapegoat, is the Raccoon. Those two pick any cupboards, and nobody holds the scapegoat's real role. Everyone else keeps their role and cupboard, and the same snack is stolen.

The other innocent players are witnesses, and the night that's used loses the fewest of their real clues. A clue is lost if its witness wouldn't get it in that night, but smudged footprints are kept while either cupboard is still right. So an alibi can't always fit every witness, and nobody is told whether it does. Nights that tie are equally likely. That luck is drawn with the deal, so the alibi stays the same all game.

An alibi never appears among the true clues, and changes no clue, pantry or verdict. The last screen shows it and the scapegoat on the Raccoon's card, marked as made up.

### Keeping secrets

- Public prompts and their timing never depend on anyone's role, or on what or whether they chose. Private turns are silent, and even the missing snack is named only in private.
- Until the votes are counted, nothing shows a player another's pick or vote, but for their own clues and the hints in the Raccoon's and the Fox's alibi.
- For every role, a pick lights only the cupboard that was picked, and a sentence gives the role's reach.
- On screens down to 320 by 480 upright and 640 by 280 sideways, no role's turn scrolls, except as "Limits" says. The offer and the main button are in sight there too.
- After a private turn ends or is covered, or a game is reloaded, the pointer is hidden and lights nothing until it moves. Taps, clicks and keys still work.
- Once someone moves the keyboard's focus on a public screen, it stays there while that screen lasts. Otherwise a prompt's main button takes it when its wait is over, except for "Begin the night".

### Leaving and coming back

- The screen is kept awake during a game, and "End game" always asks first.
- The game and the count of wins last as long as the tab, and each game's wins count once. A duplicated tab has its own game from then on. If the browser stops saving, the game lasts until a reload.
- Reloading or leaving the page covers and pauses a private turn, or pauses the discussion. A reload starts the current second again, and keeps the offer and who has had an extra go.
- Coming back by Back, Forward or the address shows what a reload would: the tab's latest game, or the setup if that was ended, with the latest wins. An earlier visit never overwrites those, or shows a turn uncovered. If nothing has been played since a visit was left, it carries on as it was, even if the browser has stopped saving.
- Each save is backed up in local storage, under a key that only its tab knows. A backup that's a day old is removed when the page is next opened, which ends no game.
- A saved game that breaks the rules is dropped, and older saves still open. One from before "Tell us what to say" has it off. One that lacks the discussion's length takes the remembered setup's for "Play again". An older game keeps the offer that it had, if any, until the next turn ends.

## What's proved, and what's only tested

The proofs are about the rules in site/src/rules. What the page passes to those, and what it draws, says and saves, is only tested. The one proof about the page is that "End game" ends a game only once that's confirmed (app.stet).

These are proved, with time counted in ticks of the game's clock:

- **Prompts.** Who's called, for what and for how long, and who's offered another go, never depend on the deal or on anyone's choices (secrecy.stet).
- **Secrets.** The game gives out only a player's own role, clues, choices and words to say, and only in their unpaused turn. It gives out the whole night only after the last ballot (game.stet).
- **Turns.** No pass is skipped, repeated or mixed with another, and nobody is left out. Turns, their second pages and the discussion last their time, a pause covers a turn, and a new prompt can't open one for two ticks. Extra goes are offered and given as the rules say (narrator.stet). Nobody gets a third go, or a pick after a clue (extra_goes.stet).
- **The deal.** A game is dealt exactly when the players and the cast allow it. Its roles and the Raccoon's spare one come from the cast that's shown, with the Raccoon, any Fox, and no role twice (deal.stet, new_game.stet). A finished game gives back the setup that it began with (playing_again.stet).
- **The night.** Each snack is in one place, and one goes missing at midnight (pantry.stet, night.stet). Each hour changes the pantry just as that role's card says (cards.stet).
- **Clues.** Each player gets the clues that their card promises and no others, in a reread too. Each is true, as is what the Raccoon and the Fox are told. If smudges are drawn evenly, they give no hint (clues.stet).
- **The order of passing.** A choice is kept until its player replaces it, and any order of turns gives the same picks and votes (game.stet, passing_order.stet). The clues, the alibi and the verdict come from those and the deal alone.
- **The alibi.** Every night has one, it's exactly a pretend night's clues, and no other pretend night loses fewer. It never blames a crook, confesses, or takes a role that someone holds (alibi.stet). Only the Raccoon and the Fox are given it (script.stet).
- **The verdict.** The right player is accused, and the right side wins (verdict.stet).

The proofs of the night and the clues spell out the hours, neighbors and footprints for themselves. They share with the code only the list of cupboards, the hour of dawn, and looking things up in a pantry. A pretend night is played by the same code as a real one. A saved game is checked, each time it's read, against the rules that the proofs rely on.

The compiler checks that only the private turn's screen reads the secret, and that no screen reads the saved game. That screen can make no sound or buzz, and can only pause the game or make a choice (package.stet, and `PrivateTurn`'s `uses` list). This doesn't limit session.stet and tab_storage.stet, or when that screen pauses, or how it looks.

The rest is only tested:

- The table sees and hears the same, second by second, in games of three and six with different deals and choices (onlookers.tests). The tests compare text, controls and some styles, but not pixels.
- The page shows what the rules work out at every size of table, in shuffled orders of passing (whole_games.tests). A game can always be finished (narrator.tests).
- A tick is a second, whenever someone taps or pauses (clock.tests).
- The draws are even, though the tests would miss a slight bias (luck.tests). Everyone's footprints are found, and each game gets a new deal. A slow model confirms which of several best alibis is taken (alibi.tests).
- Turns fit nine sizes of screen, and the offer is in sight at about 100 (layout.tests).
- Saving, older saves, the browser's history and playing from a folder are tested, partly in Chromium (test/).
- So are names, wording, where the snacks start, early taps, the glow, the pointer, the focus, the count of wins and keeping the screen awake.

The search for an alibi runs on every player's second page, so that it slows them all alike. Measured by hand with eight players, it adds about a millisecond to each second.

## Limits

- A player who sets out to cheat can. Anyone can press another player's "I’m Ada", and the browser's developer tools show the roles.
- A nudge of the mouse shows where the last player left it. A role's words and face change the screen's brightness a little.
- The Braille blank, U+2800, gets past the rules on names.
- A name's fourteen letters count vowel signs and joiners, so some Indian names are refused.
- The voice drops a snack's emoji from a player's name, so "🍓 Sam" is called as "Sam".
- A Raccoon named with fourteen emoji can make only the Fox's second page scroll. On smaller screens than those above, or with enlarged text, some roles scroll and others don't.
- With the widest names, the count of votes is too wide at 320 pixels.
- The night runs on behind "How to play", so the last picker's offer can run out there.
- If the browser won't save to local storage, Chromium's Back can bring back an earlier visit's game. A tab that's duplicated while it's on another site shares its game with the copy.
- Stet's pages are experimental, and this one has been tried only in Chromium, with one set of fonts. Nobody has listened to the voice or the bell, and the browser's wake lock has only been tried by hand.
- No family has played it yet, so how often the Raccoon gets away isn't known.

## The code

    stet test --scripts   # needs Chromium
    stet prove

In site/src, rules/ has the game, with no page in it, and words/ has the narrator's sentences. session.stet holds the game, clock.stet runs its clock, host.stet holds the setup, and screens/ and parts/ draw them. tab_storage.stet says what's stored, and where. In the code, what a player is told to say is a *script*. The tests share their steps in playing.tests, rules/helpers.tests and test/support/.

The page uses Stet's look, icons, dialogs and sortable list. It leaves out extra/data_table, since the votes and the recap have nothing to sort or filter, and toasts, since each message belongs beside its field or button.
