# Reviews

## 2027-01-09, at 9713585

All of this was tried on the released site in Chromium, with Ada the Raccoon, Ben the Owl and Cy the Mouse unless it says otherwise.

### Bugs, worst first

**1. The browser's Back button can rewind a game, and the old state then replaces the saved one.**
- Input: Ada picks purple and Ben green. At "Pass to Cy", go to another site in the same tab, and return by the game's address, as a bookmark would. The game carries on. Cy picks red, everyone reads their clues, and the discussion starts. Press Back twice, to the earlier visit.
- Right answer: the discussion, paused. README.md says that the game lasts as long as the tab, and the ticket that nobody gets a go at their pick once anyone has seen a clue.
- What it did: showed "Pass to Cy" in the first pass, with no warning. Cy, who had read that Ada's footprints led to red or purple, picked purple. The night ran again, and Ben's clue about Cy changed from "the red or the green" to "the red or the purple".
- The same steps lose votes. Leave and return during the discussion, cast all three votes, and go Back twice: it's the discussion again. After "Resume" and a reload, the votes are gone.
- They also count a win twice. Leave and return at "The votes are in", finish, press "Play again", go Back twice and press "Count the votes". Ben and Cy have two wins each from one game, and after a reload the new deal is gone.
- Leaving and coming straight back with Back is fine.

**2. A pasted blank character gets past the rules on names.** This is minor, since it takes a prank.
- Input: add "Ben" and "Ada". Then add "Ada" followed by U+2800, the Braille blank, then U+2800 alone, and then "Nobody" followed by it.
- Right answer: the last three are refused, as they are with other unseen characters. README.md says that names can't differ only in those, and that "Nobody" is refused whatever it has of them.
- What it did: took all five. With those names, Ben's ballot has two buttons that read "Ada", an empty one, and "Nobody".

### Known gaps, for the owner to decide

- **A nudge of the mouse shows the last vote.** Ada clicks Cy and lets go. At "Pass to Ben", a move of one pixel brings the pointer back where Cy's button was. Ben can hardly use the mouse without seeing that.
- **Enlarged text makes only some roles scroll,** which the table could see. In an eight-player game at 375 by 553, with the browser's text at 20 pixels, the Raccoon's and the Owl's clues overflowed, and the other six didn't. At 568 by 232 with ordinary text, five of the eight did.
- **The offer tells the table who didn't pick or vote,** even if they meant not to. The ticket needs that.
- **The last picker's offer can run out unseen.** The night goes on behind "How to play". Open that while "Cy needs another go" is showing, read for ten seconds, and the offer has gone. The ticket allows it.

### What else was tried, with nothing found

- 96 whole games of 3 to 8 players, on a fast clock, against a separate model. They had random casts, missed turns, extra goes, putting off, pauses, reloads and "Play again". Every prompt's player, offer, hold, turn length, clue, Raccoon's alibi, winner and count of wins matched. Names included `__proto__`, markup, quotes, Hebrew, Chinese and emoji.
- In real time: extra goes by touch, the night's ten seconds after one, a held Enter key, and double taps on "Remove" and "So who won?".
- Every role's private pages at 37 sizes from 320 by 480 and 640 by 280 up, with eight long names. None scrolled.
- The Raccoon's, the Fox's and the Owl's two-page turns with the processor slowed six times. They were within 60 ms of each other.
- Two tabs changing the setup, storage that's blocked, and a name of 100,000 letters.

No other browser, real phone or sound was tried.
