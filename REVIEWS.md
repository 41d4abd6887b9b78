# Reviews

## 2027-01-08, of 8ac6aad

One small bug, which loses nothing. Below, game T is two friends on Calm, after mi 1, re 8 and sol 5.

### Bug: a tab that has missed a save refuses a legal note, and stays out of date

- **Input.** A tab shows T. It misses a save that moves T to Breezy. To stage that, run `localStorage.game = '{"your_side":"sun","game":"breezy-a3h2e5"}'` in the tab's own console. Choose re, and press beat 13.
- **Right answer.** The tab shows T on Breezy, and places and refuses nothing. README.md says that in such a tab a move "only brings it up to date". Re 13 is legal on Breezy, by the ticket's first case.
- **What it did.** It said "Those two clash", for re 13 and mi 1, and went on showing Calm. A second press did the same. It caught up only on a note that's legal in the old game. With `calm-` saved instead, it refused re 1 "because of “mi” on beat 1", a note that had gone, and Hint advised on the old game too.
- **How likely.** I saw it only with a staged save. In Chromium, a tab that was really frozen, and one that came back by the Back button, both caught up by themselves.

### For the owner to decide

1. **Try from here drops the last game, even if you add nothing.** With a finished game showing and sol 4 on Breezy as the last game, press Look back, Try from here and Last game. The finished game is back, and the Breezy one is gone for good. That follows the rules, but README.md's list of what's proved read as if an untouched try cost nothing.
2. **A change of water can lose the game unasked, and Undo doesn't restore the position.** Play the ticket's fifth case as Moon against Heron, and choose Choppy. Heron wins. Undo takes away your la 6 and Heron's mi 16, and stays on Choppy. The ticket asks for both, but the menu gives no sign of which waters would lose, or be refused. Of 92 random choices of water, 41 were refused, which bears on README.md's open question.
3. **A win that Look back calls forced can be escaped by changing the water.** On Calm, after sol 8, fa 1, do 11 and la 3, it says "Moon can force a win". Try from there, and Sun can choose Breezy at no cost, where Look back says of the same notes that Sun can. The ticket keeps Look back as it was, but nothing on the page says that a verdict holds for one water only.
4. **Two presses at the same instant lose one, silently,** as README.md warns. With fa 10 in one tab and Breezy in another, timed by a script, the note was lost 12 times out of 12. The tabs always ended up agreeing. A person could hardly do this.
5. **On an upright tablet, the words of a refusal are off the screen.** At 768 by 1024, press re 13 in T. The pair is marked and played, but its names are below the fold, as are the prompt and part of the note buttons. The prompt doesn't fit at 375 by 553 or 320 by 568 either. Nothing promises those sizes.

### What I tried, and found sound

All of it was on the built page in Chromium, mostly with real mouse, touch and key events. Nothing was judged by ear.

- 770 random actions across two tabs, against a model written apart from the program: notes, refusals, changes of water, Undo, reloads, New game, Play again, Last game and Try from here. The ring, the petal counts and the save always matched. Heron's moves were the best by its measure, and so were Loon's and the hints wherever fewer than 22 moves were open.
- Look back on 60 games of 7 to 16 notes, on all three waters, against a separate solver. All 789 verdicts and sets of marks matched, as did the slips and turning points. The slowest took half a second.
- The pitch and time of every tone that's scheduled for nine finished rounds, and a rival waiting for Listen while a second tab opens.
- Storage that's full, freed again, denied or cleared. Links that are damaged, unfinished, very long or have other parameters.
- Double presses on nine buttons at five sizes, a held Enter, shortcuts in the open menu, dismissing it on a lily, and Escape in a dialog over Look back. A refused water at fifteen sizes.
- In a copy, I added a save to leaving Look back, and one that skips the check for a newer save. The compiler refused both.
