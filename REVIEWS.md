# Reviews

Since these reviews, Back no longer rewinds a game, the focus stays where it's put, the site plays in any folder, and the offer of another go is in sight and gives nothing away. Their other findings still stand.

## 2027-01-09, at 9713585

All of this was tried on the released site in Chromium, with Ada the Raccoon, Ben the Owl and Cy the Mouse unless it says otherwise.

### Bugs, worst first

**1. The browser's Back button can rewind a game, and the old state then replaces the saved one.**
- Input: Ada picks purple and Ben green. At "Pass to Cy", go to another site in the same tab, and return by the game's address, as a bookmark would. The game carries on. Cy picks red, everyone reads their clues, and the discussion starts. Press Back twice, to the earlier visit.
- Right answer: the discussion, paused. README.md says that the game lasts as long as the tab, and the ticket that nobody gets a go at their pick once anyone has seen a clue.
- What it did: showed "Pass to Cy" in the first pass, with no warning. Cy, who had read that Ada's footprints led to red or purple, picked purple. The night ran again, and Ben's clue about Cy changed from "the red or the green" to "the red or the purple".
- The same steps lose votes. Leave and return during the discussion, cast all three votes, and go Back twice: it's the discussion again. After "Resume" and a reload, the votes are gone.
- They also count a win twice. Leave and return at "The votes are in", finish, press "Play again", go Back twice and press "Count the votes". Ben and Cy have two wins each from one game, and after a reload the new deal is gone.
- Leaving and coming straight back with Back is fine.

**2. A pasted blank character gets past the rules on names.** This is minor, since it takes a prank.
- Input: add "Ben" and "Ada". Then add "Ada" followed by U+2800, the Braille blank, then U+2800 alone, and then "Nobody" followed by it.
- Right answer: the last three are refused, as they are with other unseen characters. README.md says that names can't differ only in those, and that "Nobody" is refused whatever it has of them.
- What it did: took all five. With those names, Ben's ballot has two buttons that read "Ada", an empty one, and "Nobody".

### Known gaps, for the owner to decide

- **A nudge of the mouse shows the last vote.** Ada clicks Cy and lets go. At "Pass to Ben", a move of one pixel brings the pointer back where Cy's button was. Ben can hardly use the mouse without seeing that.
- **Enlarged text makes only some roles scroll,** which the table could see. In an eight-player game at 375 by 553, with the browser's text at 20 pixels, the Raccoon's and the Owl's clues overflowed, and the other six didn't. At 568 by 232 with ordinary text, five of the eight did.
- **The offer tells the table who didn't pick or vote,** even if they meant not to. The ticket needs that.
- **The last picker's offer can run out unseen.** The night goes on behind "How to play". Open that while "Cy needs another go" is showing, read for ten seconds, and the offer has gone. The ticket allows it.

### What else was tried, with nothing found

- 96 whole games of 3 to 8 players, on a fast clock, against a separate model. They had random casts, missed turns, extra goes, putting off, pauses, reloads and "Play again". Every prompt's player, offer, hold, turn length, clue, Raccoon's alibi, winner and count of wins matched. Names included `__proto__`, markup, quotes, Hebrew, Chinese and emoji.
- In real time: extra goes by touch, the night's ten seconds after one, a held Enter key, and double taps on "Remove" and "So who won?".
- Every role's private pages at 37 sizes from 320 by 480 and 640 by 280 up, with eight long names. None scrolled.
- The Raccoon's, the Fox's and the Owl's two-page turns with the processor slowed six times. They were within 60 ms of each other.
- Two tabs changing the setup, storage that's blocked, and a name of 100,000 letters.

No other browser, real phone or sound was tried.

## 2027-01-09, a second review, at 4da609c

This looked where the review above didn't, again on the released site in Chromium. The code hasn't changed since, so that review's two bugs stand.

### Bugs, worst first

**1. From the keyboard, calling off a reread can show the table that player's role.**
- Input: play to the discussion, and press Ben's "Reread clues". Within two seconds of "Pass to Ben" appearing, press Tab, which puts the focus on "Never mind". Press Enter once those two seconds are up. I pressed Tab at 1 second, and Enter at 2.2.
- Right answer: the discussion comes back, since "Never mind" was the button chosen. The device is in the middle of the table, and nobody has said that they're Ben.
- What it did: at two seconds, the focus jumped by itself from "Never mind" to "I'm Ben". Enter then showed "You're the Raccoon", with his cover and all his clues.
- An ordinary "Pass to Ada" takes the focus from "Sound on" in the same way.

**2. The voice drops a snack's emoji from a player's name.** This is minor, since the screen is right.
- Input: players 🍓, 🍩 and Cy, as children who can't yet spell might choose. 🍓 is the Raccoon, 🍩 the Owl, and 🍓 is caught. README.md allows snacks as names.
- Right answer: the spoken lines name the players, as "The house accuses 🍓" does.
- What it did: sent the voice "Midnight: was the Raccoon." and "was caught with the lollipop! and Cy win." With "🍓 Sam" and "🍩 Sam", both are called as "Sam", and it ends with "Sam was caught with the lollipop! Sam and Cy win."

**3. The widest names don't fit everywhere.** This is minor too, since it takes a silly name.
- Input: five players, with "Tell us what to say" on, at 360 by 560. The Raccoon is named with fourteen 🦄, picks yellow, and has the Owl as its cover. Ben the Fox picks green, Cy the Mouse blue, Di the Tortoise red, and Eve the Hound purple.
- Right answer: no turn scrolls. README.md says so for the widest names, down to 320 by 480.
- What it did: the Fox's "What to say" overflowed by 21 pixels, and nobody else's did, so scrolling gives the Fox away. Twelve emoji fit. With eight names of fourteen emoji, it overflowed by 48 at 360 by 552.
- With eight names like "WWWWWWWWWWWWWA", the count of votes is 152 pixels too wide at 320 by 667, and the voters' names run off the side.

### For the owner to decide

- **On a phone that's held sideways, the last picker's offer is out of sight.** At 667 by 375, "Cy needs another go" is 112 pixels below the bottom of "The night passes", and goes when the night ends. It's off the screen at 844 by 390, 640 by 280 and 320 by 480 too. The ticket asks only for 375 by 667, where it's in sight.
- **The site doesn't open from a file.** site/dist/index.html says "Put it on a web server", though SPEC.md and README.md say that there's no server. Any static host would do, but the release is blank if it's served from a subfolder.
- **The 14 "letters" of a name count each vowel sign and joiner.** So लक्ष्मीनारायणन् is refused as too long, though a reader would count seven.

### What else was tried, with nothing found

- A whole five-player game on each of three older builds (fa09a1b, 67efc27 and 351189d). All 108 of their saves, one from each prompt and turn, opened in today's with the same heading and clues.
- What lies under a second tap, for 18 presses at 15 sizes. "Keep playing" can lie over "I'm Ada", and "Vote now" under "Start the vote", but a double tap or click on either is rightly ignored.
- All ten roles' private pages at 129 sizes, many at the edges of the style sheet's layouts, with eight long names in letters. None scrolled.
- Picking and reading clues by keyboard, reordering players by keys and by dragging, and a typed name that leaves the cast too small.
- The board's menus while the clock ticks, clearing an entry, and each dialog being open when the discussion runs out.
- Switching tabs during a turn, storage that fills during the last ballot, and an unreadable setup.
- High contrast, a light theme, and names that differ in case or in how an accent is encoded.
- The lines that are sent to the voice, and that the bell's audio starts after a tap on a restored game.

Nobody listened to the sound, and no other browser or real phone was tried.
