# Reviews

## 8 January 2027, of 760bf7c

I found no wrong move, par, hint, result or streak. There are two small bugs, both in rule 9.

### What I tried

It was all in Chromium, with real key, mouse and touch events, and against a model that I wrote from the rules.

- 127 matches played at random, some 2,000 steps, at 360 by 640 and 800 by 360 by touch, and at 1366 by 650. They had both evenings, keys, taps, drags, Nan, take-backs and reloads. The page always agreed with the model, and Nan took a quarter of a second at most.
- All 2,064 pars and the 630 days' words, against the model. Every par can be made by typing alone.
- Midnight, a clock that jumps over it, and four odd time zones.
- Two tabs, the Back button, double clicks, a held Enter, keys in each dialog, and a link followed while "Start again" is asking.
- Damaged links, odd text for a friendly, and damaged saves. Storage that's full or blocked, a 1 MB save, and older builds of the page.
- The longest results on both small phones, 16 other sizes, and most of the rare words, by eye.

### Bugs

1. **On a touch screen at 360 by 640, every goal pushes "Next match" over the edge.**
   - Input: with touch on, play HEART as HE & ART, OTHER, OR & THE, EARTH.
   - Right: rule 9 has the buttons all in view without scrolling.
   - Seen: the button runs from x = 227 to 363, so its right end is cut off, and the page becomes 363 wide. It can still be pressed. Cups, days and friendlies all do this. Without touch it ends at 348.
2. **At 360 by 640, the message that a save has failed covers the move's buttons.**
   - Input: fill the site's local storage, and play HE & ART.
   - Right: rule 9 keeps the buttons in view, and lets a message cover the menu.
   - Seen: "Your changes couldn't be saved on this device" lies over "Ask Nan", "Take back" and "Play on" until it's dismissed. At 800 by 360 it hides about half of the crowd.

### For the owner to decide

Each of these is a gap that README.md names, or a choice that it leaves to judgement.

- **Some doubtful words still count.** HEATER, HEAT & ER, HERETO, HERE & TO, HOOTER, HOOT & ER runs on as HOOKER, and PARTING can paint SHAG & PIN or SPUNK & TI. Each has an innocent meaning, though perhaps not a common one. POPISH and LIMEY are in the list, though PAPIST and POPERY were taken out as slurs. So are scraps such as DDING, IOCTL and FTPING.
- **Some common words are marked rare:** DOING, though DO and DOES are everyday, and DOUGH, FIST, COMIC and RAZOR. Moving any one of these changes no par.
- **One damaged letter in a save costs the whole season.** After one bad shirt in HEART's moves, every win and every other match had gone. The page says so, and keeps the old text, but a player has no way to get it back.
- **A rollback loses data without a word.** After one move in the build from before there were days, the streak was 0 and the list of friendlies was empty. That build and the one from before winter both turned winter off. An old tab that had been left open lost none of this: it saved nothing, and said so.
- **Two tabs that save at the same instant lose one move,** silently, and even in different matches. That happened 6 times in 6, and never at 20 ms apart, so a person is unlikely to meet it.
- **A reload can change a tab's match.** A tab on HEART reloads into GROAN if another tab opened GROAN later. No move is lost.
- **The word list's licence is still unchecked.**
