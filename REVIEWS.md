# Reviews

## 2027-01-08, at 17a93a8
I found one small bug, on the map, and none in the rules. Keys start at the title page. ⏎ is Enter, and ⇥ is Tab.

### Bug: a Speaker's arrows hide that a door on the thread is shut
- **Input.** Palace 1031, `⏎ a w 2 b w d s ⏎ ⇥ ⇥ ⇥ ⏎ ⏎`. Her motion has shut the door between the Lily Pool and the Treasury on her thread, and on day 2 the Macaques give notice to open it again.
- **Right answer.** The door still has its `▒`. README.md says that the map shows `▒·▒`, and NOTES.md that the `·` is "between two `▒`". The rules page gives `▒` as the sign of a shut door, and other shut doors keep it when they're marked.
- **What it did.** It drew no `▒`, so the characters are those of an open door, and only the gold behind the dot differs. `b` was refused, because that door is shut.

      │Lily Pool▼Treasury │
         ≈7 ▲3  ·   ▲9    │
      │M @o.o@  ▲L  YOU   │

  It's rare, and a refused move costs her nothing.

### For the owner to decide
README.md or NOTES.md allows each of these.
- **A Speaker can stop `b` from working.** In palace 8, `⏎ w ⏎ n ⏎ ⏎ ⏎ n b` is refused with 10 hours, one room from the Courtyard, though she has made no motion. The ticket has no such refusal. This is the open question in NOTES.md, and it isn't rare: in my long random games, a shut door stopped `b` 978 times, against 5,703 times that it moved her.
- **With too few hours and a shut door, she's told only of the hours.** In palace 304, `⏎ a w ⏎ ⇥ ⇥ ⏎ ⏎ d d s b` says that it takes 5 hours. If she passes the night to get them (`⏎ n b`), she's refused again, for the door. That night counts against her record, and the Courtyard was one open door away.
- **The banner announces a motion that would lapse.** In palace 203, after `⏎ ⏎ n d`, it says "The Macaques will bring a motion at dusk". Only `⏎` tells her that it lapses, so she may find out too late to walk back.
- **Ctrl-C loses a game without asking,** as README.md says, and no game is saved.

### What I tried, and found right
- 339 random games of up to 45 days (198,000 keys) on the built program in a terminal, against a separate model of my own. I compared the hours, the thread's dots, what `b` says, the notebook, notices, lapses, forecasts, minutes and news of promises. After each of the 320 games that weren't won, I read all the old minutes again.
- The ticket's six cases, and threads too long for a whole day.
- Palaces 0 to 100,000, which include every random one. Each is made, has a way to all 20 rooms, and is at least five votes deep. Palace 4294967295 plays too.
- Winning palace 1, restarting it and winning again with the same keys, and then going on to the next palace.
- Esc with another key straight after it, the keypad's Enter, a paste, control keys and letters outside ASCII.
- Resizing from 1×1 to 500×200 and back in a game, and SIGTERM.

## 2027-01-08, at 08a2f33
A second look at the same code, mostly at the wording, the layout and the terminal. I found one small bug, in a hint, and none in the rules.

### Bug: the hint for `p` reads as an offer from the wrong family
- **Input.** Palace 1, `⏎ d ⏎ n`, and then `p`. She wakes in the Howlers' Library, on the day that the Macaques send the Speaker.
- **Right answer.** The hint makes plain that her promise would go to the Howlers, as the other hints name their family. A promise can't be taken back.
- **What it did.** The message and the banner name only the Macaques, so "them" reads as the Macaques:

      Dawn. Today's Speaker is one of the Macaques.


      Press p for 5 favors on every vote, if you'll win them a ♥ room by night 4.

  `p` then binds her to the Howlers, and the Macaques refuse to pledge (`a p`) while that promise is waiting.

  It's more misleading after `f`. With `⏎ d f`, the map has the Langurs' hearts, and the same hint comes under "The Langurs forage in the bright rooms… They want the Aqueduct or the Stepwell (♥)." But `p` promises the Howlers "the Orangery or the Stepwell". Both times, the only sign of who is offering is her room's `H` and its color.

### For the owner to decide
- **That hint also says "5 favors on every vote".** A pledge counts 0 on a Speaker's motion if she's silent, as in palace 8 after `⏎ ⏎ n p ⏎ ⏎`. The rules pages have it right, and so does the message after `p`.

### What I tried, and found right
- 400 random games of up to 300 nights, in palaces from the whole range of numbers, of which 32 were won. I drew the screens in a scratch copy with a larger page, so that nothing was clipped. None ran past 80×24, and no message needed more than its 4 rows.
- The 16,984 minutes of those games, read off the screen. The totals, votes and verdicts add up, and each family's remark fits its numbers.
- Making 240,000 random palaces from 0 to 4294967295, since the first review stopped at 100,000. The Surveyor always finishes.
- Terminals with 256 colors, 16 or none, and `LANG=C`. With `NO_COLOR`, `f` still shows a family's reach, in bold.
- Ctrl-Z and `fg` in a game, Ctrl-\\, closing the terminal, redirected input and output, and bad arguments.
- Reading the three rules pages against the code.
