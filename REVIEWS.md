# Reviews

## 2027-01-08, at 17a93a8
I found one small bug, on the map, and none in the rules. Keys start at the title page. ⏎ is Enter, and ⇥ is Tab.

### Bug: a Speaker's arrows hide that a door on the thread is shut
- **Input.** Palace 1031, `⏎ a w 2 b w d s ⏎ ⇥ ⇥ ⇥ ⏎ ⏎`. Her motion has shut the door between the Lily Pool and the Treasury on her thread, and on day 2 the Macaques give notice to open it again.
- **Right answer.** The door still has its `▒`. README.md says that the map shows `▒·▒`, and NOTES.md that the `·` is "between two `▒`". The rules page gives `▒` as the sign of a shut door, and other shut doors keep it when they're marked.
- **What it did.** It drew no `▒`, so the characters are those of an open door, and only the gold behind the dot differs. `b` was refused, because that door is shut.

      │Lily Pool▼Treasury │
         ≈7 ▲3  ·   ▲9    │
      │M @o.o@  ▲L  YOU   │

  It's rare, and a refused move costs her nothing.

### For the owner to decide
README.md or NOTES.md allows each of these.
- **A Speaker can stop `b` from working.** In palace 8, `⏎ w ⏎ n ⏎ ⏎ ⏎ n b` is refused with 10 hours, one room from the Courtyard, though she has made no motion. The ticket has no such refusal. This is the open question in NOTES.md, and it isn't rare: in my long random games, a shut door stopped `b` 978 times, against 5,703 times that it moved her.
- **With too few hours and a shut door, she's told only of the hours.** In palace 304, `⏎ a w ⏎ ⇥ ⇥ ⏎ ⏎ d d s b` says that it takes 5 hours. If she passes the night to get them (`⏎ n b`), she's refused again, for the door. That night counts against her record, and the Courtyard was one open door away.
- **The banner announces a motion that would lapse.** In palace 203, after `⏎ ⏎ n d`, it says "The Macaques will bring a motion at dusk". Only `⏎` tells her that it lapses, so she may find out too late to walk back.
- **Ctrl-C loses a game without asking,** as README.md says, and no game is saved.

### What I tried, and found right
- 339 random games of up to 45 days (198,000 keys) on the built program in a terminal, against a separate model of my own. I compared the hours, the thread's dots, what `b` says, the notebook, notices, lapses, forecasts, minutes and news of promises. After each of the 320 games that weren't won, I read all the old minutes again.
- The ticket's six cases, and threads too long for a whole day.
- Palaces 0 to 100,000, which include every random one. Each is made, has a way to all 20 rooms, and is at least five votes deep. Palace 4294967295 plays too.
- Winning palace 1, restarting it and winning again with the same keys, and then going on to the next palace.
- Esc with another key straight after it, the keypad's Enter, a paste, control keys and letters outside ASCII.
- Resizing from 1×1 to 500×200 and back in a game, and SIGTERM.
