# Notes

## Open questions
- **Where is the mapmaker during a vote?** If she slept in the courtyard, no decision could ever shut her away from it, and the spec's last rule would be empty. So she camps where dusk finds her, and a motion that would cut her camp off is out of order.
- **Can she lose?** The spec gives no deadline, so there is none. Her score is the number of nights that she takes.
- **What is a pledge?** The spec doesn't say. Here it's a bargain: a family adds favors to every vote, and she promises to win it a room that it wants.
- **Should the forecast warn her that a motion would break a promise?** Here it doesn't. It shows only tonight's vote, in which a family's pledge still counts for the motion that takes its room away.
- **How does a vote change the balance of power?** Here an adult leaves the family that did worst by a decision, and joins the one that did best.

## Rules that must always hold
1. No decision shuts me away from the council courtyard.
2. A family votes for my motion exactly when the fruit, water and shade that it would gain, plus the favors that it owes me, come to more than nothing.
3. Every adult is counted once, and a motion carries exactly when it has the ayes that it needs. No family loses its last adult or its last room.
4. The palace changes only when a motion carries, and only in the one way that I proposed.
5. I walk only through open doors, and only while there's daylight.
6. What I'm told about a vote, before it and after it, is how it's really counted.
7. However badly I've played, I can still reach the throne room.

## Other rules
- An adult changes family only if one family really lost and another really gained, leaving favors aside. A tie goes to the family that's listed first. If the loser has only one adult, nobody moves.
- Nobody may hold the courtyard or the throne room.
- She can propose only a door of a room that she has been in, or a room that she has seen or been told of.
- A motion that's out of order doesn't use up the night.
- A forecast shows only the families that she has met. The explanation afterward shows all five.
- If she takes back a room that she has delivered, the promise is waiting again until its first deadline, and is broken after that. So several can be waiting, and the screen then reminds her of the one that's due first.
- A family's favors and its broken promise are added together to decide whether it slows her down.
- The game ends when she walks into the throne room, and not when its door opens.
- Only palaces that take the Royal Surveyor 10 to 14 nights are offered. So a change to the rules, or to how he plays, can change which palace a number gives.
