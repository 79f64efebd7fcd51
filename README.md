# Who Raided the Pantry?

A family mystery for 3 to 8 players and one phone, tablet or laptop. Everyone sneaks down to the pantry in the night, and one of you steals a snack. The page is the narrator, so nobody has to sit out. It needs no server, and reads its prompts aloud in the browser's own voice.

    stet run --watch    # serves it at http://127.0.0.1:8080
    stet test           # needs Node 22.15 or later, and Chromium
    stet prove
    stet release        # writes the site to site/dist

It's written in Stet, whose pages are experimental. It has been tried only in Chromium.

## How to play

1. **Set up.** The host adds the players, and can change the suggested roles and clocks.
2. **Sneak.** The device goes round. Each player learns a secret role, and taps one of six cupboards.
3. **Read your clues.** It goes round again. Each player learns what they found, which snack is missing, and two cupboards that one other player's footprints might lead to.
4. **Talk,** against the clock. A board keeps track of who says what, and anyone can reread their clues.
5. **Vote** in secret. The page then retells the night hour by hour, and shows who won and who fibbed.

| Hour | Role | At the cupboard that they pick |
|-|-|-|
| 8 pm | 🐢 Tortoise | Locks it, and counts who comes to it later |
| 9 pm | 🐿️ Squirrel | Swaps its snack with the next one clockwise |
| 10 pm | 🦊 Fox | Swaps its snack with the one above or below. Knows the Raccoon, and wins with it |
| 11 pm | 🦉 Owl | Peeks along its whole shelf |
| Midnight | 🦝 Raccoon | Steals its snack, or the next one clockwise if it's locked |
| 1 am | 🦡 Badger | Locks it, and counts who comes to it later |
| 2 am | 🐻 Bear | Swaps its snack with the one above or below |
| 3 am | 🐭 Mouse | Peeks, and counts who stood there earlier |
| 4 am | 🐶 Hound | Peeks, and learns who stood there last |
| 5 am | 🐓 Rooster | Peeks, and finds footprints that lead to just one cupboard |

- There's always at least one more role than players, and the Raccoon is told a spare one to hide behind. The Raccoon is always dealt. So is the Fox if it's picked, which takes five players.
- A lock lasts until dawn, and stops peeks, swaps and the raid.
- The Raccoon is caught only with more votes than anyone else, so a tie lets it go.
- Every turn of a pass lasts the same time, and can't be ended early. A player who doesn't tap wanders to a random cupboard, or casts no vote. The next prompt's buttons wait two seconds, so that a late tap can't open someone else's secret.
- Reloading or leaving the page covers a private turn, and pauses it or the discussion. The game and the count of wins last as long as the tab, and the browser remembers the setup.

## The rules that it keeps

The proofs are about the code in site/src/rules. What the screens draw and say from it is only tested.

**Public prompts and their timing never depend on who holds which role.**
- Proved: two games with the same setup and the same public events have the same stage, queue and clocks, however the roles were dealt and whatever was chosen in private (secrecy.stet). Every turn of a pass starts with the same time, and only the clock ends it (narrator.stet). The game gives out a secret only during an unpaused private turn, and only the holder's own, and gives out the whole night only at the reveal (game.stet).
- Tested: what the table sees and hears is the same, second by second, in three games with different deals. That's why even the missing snack is named in private, and never announced.

**Every private clue is true of the moment it describes.**
- Proved: every player gets at least four clues, and each is true of its hour, by the meanings in truth.stet. What the Raccoon and the Fox are told with their roles is true too. No pick can change once the first pass is over.
- Tested: that each role does what its card says and gets the clues that it promises, and the sentences that clues are put into.

**Each snack is in exactly one place.**
- Proved: in every pantry, each snack is in one cupboard or has been stolen, and never both (pantry.stet). Nothing is missing until midnight, and after it exactly one snack is (night.stet).
- Tested: that the picture puts each snack and lock in the right cupboard.

**The order of passing the device never changes the outcome.**
- Proved: if each player makes the same choices, any order of turns gives the same record of picks and votes (passing_order.stet). The night, the clues and the verdict are worked out from that record alone. Going late in the first pass shows nobody else's pick.
- Tested: the clues and the last screen are the same when a game is passed in three different orders.

It's also proved that a player is accused exactly when they have more votes than anyone else, and that the Raccoon wins exactly when it isn't accused. That a deal has one Raccoon, no role twice and a spare role is checked on every deal. The evenness of the shuffle, who else wins, saving, and fitting a small phone are tested.

## What isn't covered

- The secrets are in the tab's storage, so someone who opens the browser's developer tools, or presses another player's button, can cheat.
- The tests check which lines are sent to the browser's voice, but nobody has listened to it or to the bell. Keeping the screen awake isn't tested.
- No family has played it yet, so how often the Raccoon gets away isn't known.

## The code

In site/src, rules/ has the game, with no page in it, and words/ has the narrator's sentences. session.stet holds the game and runs its clock, host.stet holds the setup, and screens/ and parts/ draw them. promises.tests plays whole games to try the rules on prompts and on passing order.

It uses Stet's look, icons, dialogs and sortable list. It leaves out extra/data_table, since the votes are bars and the recap is a card for each player, with nothing to sort or filter. It leaves out toasts too, since each message belongs beside the field or button that it's about.
