# Who Raided the Pantry?

A family mystery for 3 to 8 players and one phone, tablet or laptop. Everyone sneaks down to the pantry in the night, and one of you steals a snack. The page is the narrator, so nobody has to sit out. It needs no server of its own, and reads its prompts aloud in the browser's own voice.

    stet run --watch    # serves it at http://127.0.0.1:8080
    stet test           # needs Node 22.15 or later, and Chromium. Add --scripts for test/
    stet prove
    stet release        # writes the site to site/dist

Any static host will do. Copy site/dist to the top of a site or to any folder, such as /games/pantry/ (test/any_folder.mjs tries both). It doesn't open straight from a file.

It's written in Stet, whose pages are experimental. It has been tried only in Chromium.

## Rules and limits at the table

- **The pointer.** Once a private turn ends or is covered, the pointer is hidden, and nothing lights up under it, until it next moves. The same goes after a reload during a game. Taps, clicks and keys work meanwhile. A page can't move the pointer, so it comes back where the last player left it, and someone who nudges the mouse can see where that was.
- **The glow.** A pick lights only the cupboard that was picked, for every role, and the sentence below gives the role's reach. A role's own words and face still change the screen's brightness a little.
- **Early taps.** For the first half second after a turn opens or is uncovered, cupboards and names take no choice, by touch, mouse or key. That's part of the turn's usual time, and Pause works at once. A vote can be changed, but not withdrawn.
- **The offer of another go** is the same whether or not the player tapped. It waits its two seconds again when the next player is put off. A reload keeps it, and who has had theirs. A game that an older version saved keeps the offer that it had, if any, and follows today's rule once the next turn ends.
- **The focus.** Once someone has moved the keyboard's focus on a public screen, it stays where they put it while that screen lasts. If nobody has, the main button takes it when its wait is over.
- **Coming back** by Back, Forward or the address shows what a reload would: this tab's latest game, or the setup if that was ended, with the latest count of wins. An earlier visit never overwrites those, or shows a private turn uncovered. If nothing has been played since a visit was left, it carries on as it was, even if the browser has stopped saving. A duplicated tab has its own game from then on.
- **What's saved.** The game and the count of wins are in the tab's own storage. Chromium can give an earlier visit an old copy of that, so each save is backed up in local storage, under a key that only the tab knows. A backup that's a day old is removed when the page is next opened, which ends no game.
- **Locks.** A Badger, Mouse or Hound who finds the cupboard locked learns nothing of its visitors. Their cards and "How to play" say so.
- **"Play again"** deals afresh to the finished game's players, seating, cast, clocks and "Tell us what to say", as they were set, even after a reload. It leaves the remembered setup alone. A game that an older version saved takes the discussion's length from that setup.
- **Names.** Two names can't differ only in case, extra spaces or unseen characters. "Nobody", "You" and "I" are refused, whatever their case, spacing or unseen characters, and so is "No body". That's so even with "Tell us what to say" off, since it can be switched on later. The reason for a refusal is kept in sight. Colors, snacks and roles are allowed. A setup that's already saved keeps its names.
- **Looking away is enough.** There are no PINs, so anyone can press another player's "I'm Ada", and the browser's developer tools can show the roles.

## How to play

1. **Set up.** The host adds the players, and can change the suggested roles and clocks.
2. **Sneak.** The device goes round. Each player learns a secret role, and taps one of six cupboards.
3. **Read your clues.** It goes round again. Each player learns what they found, which snack is missing, and two cupboards that one other player's footprints might lead to. With "Tell us what to say" on, a second page follows.
4. **Talk,** against the clock. A board keeps track of who says what, and anyone can reread their clues.
5. **Vote** in secret. The page then retells the night hour by hour, and shows who won and who fibbed.

| Hour | Role | At the cupboard that they pick |
|-|-|-|
| 8 pm | 🐢 Tortoise | Locks it, and counts who comes to it later |
| 9 pm | 🐿️ Squirrel | Swaps its snack with the next one clockwise |
| 10 pm | 🦊 Fox | Swaps its snack with the one above or below. Knows the Raccoon, and wins with it |
| 11 pm | 🦉 Owl | Peeks along its whole shelf |
| Midnight | 🦝 Raccoon | Steals its snack, or the next one clockwise if it's locked |
| 1 am | 🦡 Badger | Locks it, and counts who comes to it later, unless it's already locked |
| 2 am | 🐻 Bear | Swaps its snack with the one above or below |
| 3 am | 🐭 Mouse | Peeks, and counts who stood there earlier, unless it's locked |
| 4 am | 🐶 Hound | Peeks, and learns who stood there last, unless it's locked |
| 5 am | 🐓 Rooster | Peeks, and finds footprints that lead to just one cupboard |

- There's always at least one more role than players, and the Raccoon is told a spare one to hide behind. The Raccoon is always dealt. So is the Fox if it's picked, which takes five players.
- A lock lasts until dawn, and stops peeks, swaps and the raid.
- The Raccoon is caught only with more votes than anyone else, so a tie lets it go.
- Every turn of a pass lasts the same time, and can't be ended early. A player who never taps wanders to a random cupboard, or casts no vote. The next prompt's buttons wait two seconds, so that a late tap can't open someone else's secret.
- **Another go.** After every turn to pick or vote, whether or not the player tapped, the next screen offers "Another go for Ada", unless that was her extra go. It can be taken from two seconds after each prompt appears until the next turn opens, the night ends or the votes are counted. Each player can have one at their pick and one at their vote: it's a whole turn, ahead of those who were waiting, and a night that it interrupts starts again. It opens with the earlier choice marked, if there was one, and keeps it unless it's changed.
- Reloading or leaving the page covers a private turn, and pauses it or the discussion. A pause wins no time, though a reload starts its second again. Calling off a reread leaves the discussion paused if it was.
- The game and the count of wins last as long as the tab, and the browser remembers the setup. If the browser stops saving, the game lasts until a reload. "End game" always asks first.
- The screen is kept awake during a game.

### Tell us what to say

This switch in the setup is for players who find it hard to make up a story. It starts off, is off in older saves, and is remembered.

With it on, every clue turn and reread lasts twice the turn time, and its prompt gives that total. The first half shows the clues, and the second shows "What to say". The page turns by itself, silently, at the same moment for every role. A pause or a reload comes back to the same page.

- **An innocent player** gets "I was the Owl." and their own clues with "I" for "You", marked as true.
- **The Raccoon** gets an alibi in the same form, marked as a fib, and a scapegoat: "Blame Ben."
- **The Fox** gets that alibi under the Raccoon's name, marked as a fib to back up, and the same scapegoat. It still makes up its own story.

The alibi comes from a pretend night, played by the usual rules. The Raccoon's player holds the spare role that they were told of, and picks any cupboard. One innocent player, the scapegoat, is the Raccoon instead, and picks any cupboard. Nobody holds the scapegoat's real role. Everyone else keeps their role and cupboard, and the same snack is stolen. The alibi is exactly the clues that the Raccoon's player would get in that night, with the same player's footprints and the same smudge.

The witnesses are the other innocent players, and the night that's used loses the fewest of their real clues. A clue is lost if its witness wouldn't get it in that night, but smudged footprints are kept while either cupboard is still right. So **an alibi can't always fit every witness,** and nobody is told whether it does. If several pretend nights tie, each is as likely. That luck is drawn with the deal, so rereads, reloads and the order of passing never change the alibi.

An alibi isn't a clue. It never appears among the true ones, and changes no clue, pantry or verdict. It may hint at others' picks, but only to the Raccoon and the Fox. On the last screen, the Raccoon's card shows the alibi and the scapegoat, marked as made up.

## The rules that it keeps

The proofs are about the game's rules, in site/src/rules. What the page passes to the rules, and what it draws and says from their answers, is only tested. So is that the game's clock ticks once a second. Just one proof is about the page: "End game" ends a game only once that's confirmed (app.stet).

The proofs don't cover saving a game and bringing it back.

**Public prompts and their timing never depend on anyone's role, or on what or whether they chose.**
- Proved: who's called next, for what and for how long, and who's offered another go, never depend on the deal, or on what or whether anyone chose (secrecy.stet).
- Proved: each time the device goes round, everyone gets one turn, apart from an extra go. Those turns all start with the same time, and only the clock ends them. "Tell us what to say" doubles only clue turns and rereads, and the second page gets the second half. A pause always covers a turn. A new "Pass to Ada" can't open her turn for two ticks of the clock (narrator.stet).
- Proved: the game gives out a secret only during an unpaused private turn, and only that player's own. It gives out the whole night only after the last ballot (game.stet).
- Checked by the compiler: only the private turn's screen may read the secret from session.stet, so the clock and the public screens can't. None of them can read the saved game either. That screen can't speak, ring, buzz or switch the sound, and can do nothing to the game but pause it or make a choice (package.stet, and the `uses` list on `PrivateTurn`). This doesn't limit session.stet and tab_storage.stet themselves, or when that screen pauses, or how it looks.
- Tested: what the table sees and hears is the same, second by second, in two six-player deals that have all ten roles between them, and in one from the page's own shuffle. Each is played calmly, and again with every turn put off, paused, reloaded and left, and everyone rereads their clues, with "Tell us what to say" off and on, and once more with an extra go at every pick and vote. Nobody taps in the shuffled one, and the offers are part of what's compared. Every turn has to be silent, and last its time to the millisecond (onlookers.tests). That's why even the missing snack is named in private, and never announced.
- Tested: a turn and the discussion last their time whenever someone taps or pauses (clock.tests). No role's turn scrolls, on either page, on screens of nine sizes, down to 320 by 480 upright and 640 by 280 sideways, with the widest names in letters and long clues or alibis (layout.tests). The page turns halfway, to the millisecond and in silence (scripts.tests).
- Measured by hand: the search for an alibi is run on every player's second page, so that it slows nobody more than the others. With eight players it adds about a millisecond to each second in Chromium.
- Tested: each pick's pantry is drawn the same for all ten roles, and a turn takes a choice after half a second and no sooner (private_turn.tests).

**Nothing before the reveal shows one player another's pick or vote, but for their own clues and the crooks' alibi.**
- Proved: a private turn is given only its holder's role, clues, choices and words to say (game.stet).
- Proved: the public screens are told nothing of a pick or a vote, not even whether there was one (game.stet). A mouse can still give a choice away, as "The pointer" says above.
- Tested: a focus that's been moved stays put on eleven public screens, so it can't jump to "I'm Ben" just before Enter is pressed (focus.tests).
- Tested: the pointer is hidden however a turn ends or is covered (pointer.tests). While it is, no element on thirteen screens and dialogs has a cursor or a hover style in Chromium (test/hidden_pointer.mjs).

**Every private clue is true of the moment it describes.**
- Proved: each clue is true of its hour, by the meanings in truth.stet. Each player gets the clues that their card promises, at least four, and no others (entitlement.stet). A reread shows the same ones. The Raccoon's footprints lead to the cupboard that was emptied at midnight, and everyone else's to the one that they set out for. The Raccoon is told its cover and the Fox is told who the Raccoon is, and both are true. No pick can change once the first pass is over.
- Proved: in each hour, the pantry changes just as that role's card says, and not at all if nobody holds it. A locked snack stays put (cards.stet).
- Those proofs spell out the hours, the neighboring cupboards and the footprints for themselves, so they'd catch a slip in the code's. They share with the code only the list of cupboards, the hour of dawn, and looking up a pantry and a snack or a lock in it.
- Tested: the sentences that clues and cards are put into, and that each player's screen shows their own, in a game at each size of table (whole_games.tests). A card makes an exception just where a lock can withhold the visitors that it promises (role_words.tests). Which names are refused is only tested too.

**An alibi is the whole story of a night that could have happened, and none loses fewer of the witnesses' clues.**
- Proved: every night has an alibi. It's exactly the clues that the Raccoon's player would get in a pretend night, and no other scapegoat or pair of picks that has the same snack stolen loses fewer clues (alibi.stet, by the meanings in pretence.stet). It never blames a crook, confesses to the theft, or takes a role that someone holds. These proofs play a pretend night with the same code as a real one, which the proofs above cover.
- Proved: of the private turns, only the Raccoon's and the Fox's are given the alibi, and it's the same one. Everyone else is given their own role and true clues to say (script.stet, game.stet). The alibi, the true clues and the winners are worked out from the deal, the picks and the votes alone, and the switch is no part of those.
- Tested: which of several best nights luck takes. Each gets one number in turn, as a slow model confirms on 150 drawn games (alibi.tests), and the scapegoat's seat and a three-way tie come up evenly (luck.tests).
- Tested: the words on the second page, which of them are marked as true or as a fib, and the alibi on the last screen (scripts.tests). A game at each size of table shows the same clues and winners with the switch off and on (whole_games.tests).

**Each snack is in exactly one place.**
- Proved: in every pantry, each snack is in one cupboard or has been stolen, and never both (pantry.stet). Nothing is missing until midnight, and after it exactly one snack is (night.stet).
- Tested: where the snacks start, and that the picture puts each snack and lock in the right cupboard.

**The order of passing the device never changes the outcome.**
- Proved: if each player makes the same choices, any order of turns gives the same record of picks and votes (passing_order.stet). A pick or a vote that's made in a player's own turn is kept, and nothing else changes that record (game.stet). The night, the clues and the verdict are worked out from it alone. Going late in the first pass shows nobody else's pick.
- Tested: the clues and the last screen are the same when the first pass goes in three different orders, and are what the rules work out when all three passes are shuffled.

**The game goes in order, and the discussion is timed.**
- Proved: a game starts at its opening, and no pass is skipped, repeated or mixed with another. Only an extra go leads back from the night or "The votes are in", and only into the pass that has just ended. The discussion loses a second for each tick while it's running, and none in a pause or a reread. The vote starts only when that time is up or the table asks (narrator.stet).
- Tested: that a game can always be finished, and that the page asks to keep the screen awake from the deal until the game is ended.

**Each player can have one extra go at their pick and one at their vote, and it counts like the first.**
- Proved: it's offered exactly when a turn to pick or vote ends and its player hasn't had an extra go in that pass. The offer can't be taken for two ticks of the clock, and stands until the next turn opens, the night ends or the votes are counted. Taking it puts that player ahead of the others, who keep their order, and a night that it interrupts starts again from its first hour (narrator.stet, game.stet).
- Proved: a pick or a vote is filed the same way in any turn, and the record that decides the game doesn't say who had an extra go. A turn is given its player's earlier choice, and only a new one replaces it (game.stet).
- Proved: whichever of the game's buttons are pressed, nobody has more than two turns to pick or two to vote. Once anyone has been shown a clue, nobody is called to pick, and no pick changes (extra_goes.stet).
- Tested: that the last player has time to take the offer, since the night lasts ten seconds and the votes wait for "Count the votes". The button, the marked choice, what a reload keeps, and older saves are tested too (another_go.tests).
- Tested: the offer and the screen's main button are wholly in sight without scrolling, at about 100 sizes down to 320 by 480 upright and 640 by 280 sideways, with eight of the widest names (layout.tests).

**Moving through the browser's history never undoes a pick, a vote or a deal, and each game's wins count once.**
- Tested in Chromium: Back and Forward in the middle of a game and after it, whether the browser wakes the earlier visit or loads it again (test/history.mjs). In games that are played at random, each of 30 returns is compared with a fresh tab (test/any_history.mjs).
- Tested: a visit that's behind never writes over a later one's save, whichever of nine stages it's at (session.tests). A duplicated tab and an old backup are tested too (tab_storage.tests).

**"Play again" keeps the table.**
- Proved: whatever happened in a game, the setup that's read back from it gives the players, seating, cast, clocks and switch that it began with (setup.stet).
- Tested: that the button deals from that setup, after a reload too, and leaves the remembered one alone, and what an older save does (ending.tests).

**The right side wins.**
- Proved: a player is accused exactly when they have more votes than anyone else. The innocent players win exactly when that's the Raccoon, and otherwise the Raccoon and the Fox do (verdict.stet).
- Tested: the count of votes, the winners and the tally of wins on the screen.

**The deal is fair, and its luck gives nothing away.**
- Proved: a game is dealt exactly when there are 3 to 8 players, more roles than players, and no Fox with fewer than five. A deal has one Raccoon, no role twice, only roles from the cast, and the Fox if it was picked. The Raccoon's cover is a spare, innocent role from the cast (deal.stet). That cast is the one that the table is shown (setup.stet). A player who doesn't tap goes to the cupboard that was drawn for them. Smudged footprints name the real cupboard and a false one that was drawn with the deal. If that draw is even, the pair is no hint as to which is real (clues.stet).
- Tested: that the draws are even, over 6,000 five-player deals. That covers the seats, the cover, where players wander, the false cupboard, and whose footprints each player finds (luck.tests). The Raccoon's own luck is tested at every size of table. Those tests would miss a slight bias. It's also tested that everyone is tracked by one other player, and that each game gets a new deal.

A saved game is checked at run time, as it's read back, against the rules that the proofs rely on. One that breaks them is dropped. Saving, and covering a turn that's restored, are tested.

## What isn't covered

- A player who sets out to cheat can.
- If the browser won't save to local storage, Chromium's Back can still bring back an earlier visit's game. A tab that's duplicated while it's on another site shares its game with the copy.
- On a screen below 320 by 480 upright or 640 by 280 sideways, or with enlarged text, some roles have to scroll and others don't.
- A Raccoon whose name is fourteen emoji can make the Fox's second page scroll, and the Braille blank gets past the rules on names. REVIEWS.md has those and the other open findings.
- The tests compare the public screens' text and controls, and the classes and styles on a private turn's frame. They don't compare pixels.
- The tests check which lines are sent to the browser's voice, but nobody has listened to it or to the bell. Likewise, they check when the page asks to keep the screen awake, but the browser's own wake lock has only been tried by hand in Chromium.
- The pages' fit was tested with one set of fonts, and a phone's own may wrap differently.
- No family has played it yet, so how often the Raccoon gets away isn't known.

## The code

In site/src, rules/ has the game, with no page in it, and words/ has the narrator's sentences. session.stet holds the game, tab_storage.stet saves it, clock.stet runs its clock, host.stet holds the setup, pointer.stet hides the pointer, and screens/ and parts/ draw them. In the code, what a player is told to say is a *script*. promises.tests, onlookers.tests, scripts.tests, another_go.tests and whole_games.tests play whole games through the page.

It uses Stet's look, icons, dialogs and sortable list. It leaves out extra/data_table, since the votes are bars and the recap is a card for each player, with nothing to sort or filter. It leaves out toasts too, since each message belongs beside the field or button that it's about.
