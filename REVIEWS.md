# Reviews

## 8 January 2027, of 760bf7c

I found no wrong move, par, hint, result or streak. There are two small bugs, both in rule 9.

### What I tried

It was all in Chromium, with real key, mouse and touch events, and against a model that I wrote from the rules.

- 127 matches played at random, some 2,000 steps, at 360 by 640 and 800 by 360 by touch, and at 1366 by 650. They had both evenings, keys, taps, drags, Nan, take-backs and reloads. The page always agreed with the model, and Nan took a quarter of a second at most.
- All 2,064 pars and the 630 days' words, against the model. Every par can be made by typing alone.
- Midnight, a clock that jumps over it, and four odd time zones.
- Two tabs, the Back button, double clicks, a held Enter, keys in each dialog, and a link followed while "Start again" is asking.
- Damaged links, odd text for a friendly, and damaged saves. Storage that's full or blocked, a 1 MB save, and older builds of the page.
- The longest results on both small phones, 16 other sizes, and most of the rare words, by eye.

### Bugs

1. **On a touch screen at 360 by 640, every goal pushes "Next match" over the edge.**
   - Input: with touch on, play HEART as HE & ART, OTHER, OR & THE, EARTH.
   - Right: rule 9 has the buttons all in view without scrolling.
   - Seen: the button runs from x = 227 to 363, so its right end is cut off, and the page becomes 363 wide. It can still be pressed. Cups, days and friendlies all do this. Without touch it ends at 348.
2. **At 360 by 640, the message that a save has failed covers the move's buttons.**
   - Input: fill the site's local storage, and play HE & ART.
   - Right: rule 9 keeps the buttons in view, and lets a message cover the menu.
   - Seen: "Your changes couldn't be saved on this device" lies over "Ask Nan", "Take back" and "Play on" until it's dismissed. At 800 by 360 it hides about half of the crowd.

### For the owner to decide

Each of these is a gap that README.md names, or a choice that it leaves to judgement.

- **Some doubtful words still count.** HEATER, HEAT & ER, HERETO, HERE & TO, HOOTER, HOOT & ER runs on as HOOKER, and PARTING can paint SHAG & PIN or SPUNK & TI. Each has an innocent meaning, though perhaps not a common one. POPISH and LIMEY are in the list, though PAPIST and POPERY were taken out as slurs. So are scraps such as DDING, IOCTL and FTPING.
- **Some common words are marked rare:** DOING, though DO and DOES are everyday, and DOUGH, FIST, COMIC and RAZOR. Moving any one of these changes no par.
- **One damaged letter in a save costs the whole season.** After one bad shirt in HEART's moves, every win and every other match had gone. The page says so, and keeps the old text, but a player has no way to get it back.
- **A rollback loses data without a word.** After one move in the build from before there were days, the streak was 0 and the list of friendlies was empty. That build and the one from before winter both turned winter off. An old tab that had been left open lost none of this: it saved nothing, and said so.
- **Two tabs that save at the same instant lose one move,** silently, and even in different matches. That happened 6 times in 6, and never at 20 ms apart, so a person is unlikely to meet it.
- **A reload can change a tab's match.** A tab on HEART reloads into GROAN if another tab opened GROAN later. No move is lost.
- **The word list's licence is still unchecked.**

## 8 January 2027, a second look, of b9535f4

I looked where the review above didn't, and found two more bugs. One loses moves, but only after the word list has changed. The other gives the wrong reason for a foul. The code hasn't changed since that review, so its bugs stand too.

### What I tried

It was all in Chromium, on the released site, with real key, mouse and touch events.

- This build in one tab, and a build with a changed word list in another.
- Teams that have the ball's letter twice: the reasons for fouls, and typing the word that Nan hints at. A model of my own found the positions.
- Two fingers, a tap that wobbles, and typing or turning the phone during a drag. Winning by Tab, Space and Enter alone.
- Whether anything covers a control or the newest sign, in six cup matches on both small phones, with Nan and without.
- Dark mode, forced colours, reduced motion, large text, a window as small as at 200% zoom, and that every control has a name.
- Links with a query, a full stop or an escaped slash, the real clipboard, and serving the site from a folder.
- Leaving the page and coming back, clearing storage in another tab, restarting the browser, and crossing the date line.
- 45 matches in one tab, which leaked no elements or listeners. With the processor slowed six times, Nan took 3 seconds from dusk in PARTING.

### Bugs

1. **After a word is added to the list, a tab that was left open erases fair moves made in a newer tab.**
   - Input: open #MEANT in this build, and leave it. Add RAMEN to other_words.txt, and serve that build at the same address. In a second tab, open #MEANT and play ME & ANT, RAMEN.
   - Right: RAMEN stands. Rule 5 says that any move that fits the list counts, and README.md only drops moves for a word that has left it.
   - Seen: the old tab, untouched, takes the move out of the save at once. The new tab jumps back to before RAMEN with no message, and does so again if it's replayed. Only the old tab speaks, and it says that the word is "no longer in the list".
   - If the old tab has another match open, the moves go when it opens MEANT. That cut a finished MEANT → RAMEN → CREAM back to its first parting, though the best result was kept.
   - Winter goes the same way. With TA made an everyday word and TEARING's par lowered to 3, the new tab's switch turns itself off again, and the old tab says "its par is now 4".
2. **A typed word can be refused for swapping the ball's child, when the player did no such thing.**
   - Input: by the keys, play PARTING as PAT & RING, RAPPING, RAP & PING, CAPPING, CAP & PING. Then type PACKING.
   - Right: "PACKING is a word, but the ball can only move two places for each car", which is what tapping it out with the ball's P gives. The word has a P, and a typist doesn't choose which child wears it.
   - Seen: the other P runs on, and the advice is "P has the ball, and can't be swapped."
   - It hides a word that isn't listed too. After EAR & DRUM, DREAMER, DEER & RAM, REREADS, RED & ERAS, typing BARDERS gives "E has the ball, and can't be swapped", though its E is in reach.
   - In each case the ball was with the second of two children with its letter. The model reaches such a team within two cars in five cup matches, by everyday words. No fair word was refused.

### For the owner to decide

- **Typing moves the ball on, even against Nan's clue or the player's own placing.** README.md says that a typed word has the ball as far forward as it may go. In PAINING, after A & PINING, NIPPING, NIP & PING, Nan says to try R _ P _ _ _ _. Typing RIPPING puts the ball in place 4, not 3, and from there she says that a rare word is needed. That's the only such position that the model found in the first three cars of the cups and days. A ball's child who was dragged to a place is moved too, once the rest of the word is typed.
- **Flying west over the date line can cost a streak without warning.** Win Monday's match in Auckland, open Tuesday's there, and finish it in Los Angeles, where it's still Monday. On Tuesday it's listed as won and Matches isn't marked, but the streak stays at 1. That keeps rule 12, but nothing tells the player to win it again.
- **The site only works at the top of its address.** From a folder it shows just "This page did not load fully." README.md doesn't say so under "Before you publish".
