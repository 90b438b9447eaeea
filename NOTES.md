# Notes

## Rules that must always hold
1. No decision shuts me away from the council courtyard.
2. A family votes for my motion exactly when the fruit, water and shade that it would gain, plus the favors that it owes me, come to more than nothing.
3. Every adult is counted once, and a motion carries exactly when it has the ayes that it needs. No family loses its last adult or its last room.
4. The palace changes only when a motion carries, and only in the one way that I proposed or that the Speaker announced that dawn.
5. I walk only through open doors, and only while there's daylight.
6. However badly I've played, and whatever the Speakers move, I can still reach the throne room.
7. What I'm told about a vote, mine or a Speaker's, before it and after it, is how it's really counted.
8. The forecast warns me exactly when my motion, if carried, would leave a promise that I had kept waiting or broken, and it says truly which.
9. A pledge is offered on its true terms. A hint names the family that `p` would bind me to, any night that it gives is that promise's deadline, and nothing in the game says that a pledge counts on every vote.
10. The minutes are only a record: they always say what they said on their night, and reading them changes nothing in my game.
11. The Speakers bring each door or room to a vote at most once in a game.
12. The banner says that a motion will be brought exactly when Enter would open it.
13. My thread always runs from the Courtyard to my room, and through no room twice.
14. Whenever `b` moves me, I end in the Courtyard, having spent exactly one hour for each room that I entered. When it refuses, it blames the daylight only if more hours are all that I lack.
15. By day, every shut door on my map shows a `▒`, and no open door does, whatever else is drawn there.

## Other rules
### Her motions
- She can propose only a door of a room that she has been in, or a room that she has seen or been told of.
- A motion is out of order if it changes nothing, would cut her camp off from the courtyard, or gives away the courtyard, the throne room or a family's last room. The forecast says why, and it doesn't use up the night.
- A forecast shows only the families that she has met, even if a stranger moves the motion. The minutes show all five.
- An adult changes family only if one family really lost and another really gained, leaving favors aside. A tie goes to the family that's listed first. If the loser has only one adult, nobody moves.

### Promises
- A family pledges only once, and her three nights include that day's.
- If she takes back a room that she has delivered, the promise is waiting again until its first deadline, and is broken after that. So several can be waiting, and the screen then reminds her of the one that's due first.
- A promise that breaks on a passed night is announced at dawn, and is in no minutes.
- A family's favors and its broken promise are added together to decide whether it slows her down.

### The Speakers
- A Speaker chooses among the motions that would be in order for her at dawn. It opens or shuts a door, other than the throne room's, or gives its own family a room, other than a ♥ room of the holder. The motion has to bring a gain, favors and pledges aside, to families with 13 or more adults, including the Speaker's. If none qualifies, there's no notice.
- It prefers any door to any room, then the greatest gain for its family, and then reading order on the map, with a room's east door before its south door.
- A Speaker's vote on a door uses up that door, for opening and shutting alike, and neither of its rooms. Her own votes use up nothing.
- The hearing opens with her silent, and `o` switches either way. Until the vote, Esc goes back to the day, so looking is free.
- If she opposes the motion, a broken promise adds 5 for it. Favors are spent only if it's defeated, by each family that they kept from voting aye.
- A ♥ room that a Speaker wins keeps her promise.
- If a Speaker's motion gives the room that she camps in to a stranger, she meets that family at dawn, and not before her own council.
- While she stands where the motion would lapse, the banner says so and the arrows stay, and it stands again if she walks back. A lapsed motion has no minutes, and may come again on another day.

### The thread
- With `b`, she meets nobody on the way back, but meets the Speaker and picks up any gift as she arrives. "You follow your thread back." takes the place of the Courtyard's description.
- The map shows the thread only by day. A shut door that it runs through has a `·` on gold, between two `▒`. In a side wall, a notice of that door makes it `▼`, `▒`, `▲`, with no dot, and the arrow for a room beside it takes the place of the upper `▒`.

### Old minutes and other keys
- The minutes open at the latest vote, and Enter, Esc or `m` closes them. Until a game's first vote, their only page is "No vote has been held yet."
- The rules and the question on quitting can be opened over old minutes, and closing them returns to the same page.
- `m` does nothing on the minutes of the vote that has just been held, or at the ending.
- Capitals work like small letters, and the keypad's Enter works like the main one.

### The record
- Only palaces that take the Royal Surveyor 10 to 14 nights are offered. He uses gifts alone, and faces no Speakers' motions. So a change to the rules, or to how he plays, can change which palace a number gives.
