# Notes

## Open questions about the spec
None.

## Rules that must always hold
1. A cat changes its round only because of scents, meals and meetings that it has experienced.
2. No cat passes a locked flap.
3. Every standoff in the diary names two cats that were in the same garden in the same minute.
4. The timetable shows only what really happened in the gardens.
5. Moving a meal never makes a house skip it, or serve it twice in a day.
6. Peace can be reached, but not by shutting the cats in.
7. None of yesterday's demands still says "Who knows why?", and no explanation says more than the timetable has seen.
8. Every missed outing in the hours that the timetable shows has a `!` in its slot.
9. A walkway can stand only where some cat would use it.
10. No scent stops a cat that's going home, whether it's scared or it's time to leave.
11. If a day begins with every cat indoors and the rounds page says "No snags.", and the player then changes nothing, that day has no trouble.
12. An outing that isn't shown as still to be learned is at the hours that the cat really keeps.
13. Looking at the rounds page changes nothing on the street, and teaches no cat anything.
14. One `u` takes back one change, and alters no other flap, mealtime or walkway.
15. Once every change is undone, all flaps, mealtimes and walkways are as the game began.
16. If a meal doesn't count as still to be learned, and the player changes nothing, the cat expects it at the same hour tomorrow.
17. A day on which a cat's wait to get in reaches an hour never counts towards peace.
18. Every night prowl begins at 00:00 or 02:00.

## Other rules that a player would notice
- The street is the same in every game, and nothing in it is random. Clem's and Duchess's flaps start locked from 22:00 to 06:00.
- The player sets the flaps and meals of all six houses.
- The game has no end, and isn't saved. Peace is announced and the days go on, and `q` quits without asking.
- A cat has three outings of two hours, each to a garden of its own choosing that never changes. They begin at midnight, and an hour after each meal. It can put the night prowl off by two hours, and each of the others by one or two.
- Rounds change at midnight. One lost standoff, or about two days of frights from a scent, makes a cat look for a calmer hour. Winning never does by itself, but one fright is enough in an hour that the cat has had to fight for, or has lately smelled others in on two days.
- A fright counts against the hour in which the mark was left. So frights from a mark that's older than the outing don't move it, and are never given as the cause.
- Neither a locked flap nor a missed outing changes a round by itself. So a cat can ask at its flap, or miss the same outing, every day until the player mends that.
- A cat picks the start whose worst memory is mildest. Of equals, it prefers one bad hour to two, and then the smallest change.
- A cat remembers 14 days, and the last four more sharply. So one that's beaten at every hour tries an old one again after a few days.
- A cat learns a new mealtime by eating that meal once, and then drops any delay of the outing after it.
- A meal that's moved to an hour already past is served at once, unless it has been served that day, and the cat learns the hour at which it really came. Food is missed if it's still there at the next meal or at midnight, even if the cat gets in that very minute.
- The cats have a pecking order, and each is bolder in its own garden. One that backs off runs for home, stops for nobody, and may try again after half an hour.
- A mark fades in four hours. A cat turns back only from a bolder cat's, and only if it's fresher than 10 to 45 minutes, depending on the cat. That isn't counted as trouble.
- An outing is missed unless the cat has 15 minutes in peace at the garden that it set out for. Time doesn't count while it's scared or should be on its way home, but a standoff that it wins does.
- A cat uses only its own flap, and waits there for three minutes even if it's open. Each time Clem does, that's a demand.
- A wait to get in begins when the cat comes to its flap, and ends when it gets in or leaves for an outing, even one to its own garden. A cat that gets in just as the hour is up wasn't shut out. One that's still waiting then is one trouble, on that day, however much longer it waits. That changes no round, and puts no mark on the timetable.
- A demand is explained only by what the timetable has seen in the last seven finished days. One day that bears it out gives a guess, two give the reason, and older demands lose their explanations.
- A day bears out Clem's turn at a garden if, in that outing's two hours, the timetable has her or her own `!` there. It bears out a scare if it has the other cat in that garden at that hour. A day counts once.
- A slot with more than three signs shows its first two cats and `+`. If any sign is a `!`, it shows the first cat, `+`, and one `!` in the colour of the first cat that missed.
- With the cursor on a slot that has a `!`, the line under the timetable names every cat that missed a turn there.
- Cats on a walkway don't meet, mark or sniff. One can't be taken down under a cat, by `w` or by `u`.
- A walkway is refused at a garden that no cat crosses between its home and one of its outings' gardens. That's the sunny shed, and the ends of the row, which have a refusal of their own. Both are given even when there's no timber left.
- Every diary entry can be read whole at 80 columns, on any day. One that's too long for a row goes on under its own words, and the street page leaves out an older entry rather than show a part of it.
- The diary and Clem's demands keep their top row while they're scrolled up, and follow the newest entry while they're at their end. Once the top demand is too old to be listed, the oldest one is at the top.
- The rounds page shows no rounds or snags until day 1 is over. Its keys work all the same, and are answered.
- It shows each meal at the hour that's set, and each outing where the cat's round has it now. But while a meal is still to be learned, the outing after it is shown an hour after the meal as set, and marked so. Snags are worked out from the outings as shown.
- A meal is still to be learned while it's set for another hour than the cat expects. So is one that today was served, or is about to be, at another hour than is set, unless that food has been missed.
- The answer to `m` or `u` gives today's hour whenever it isn't the one that's set, even once the food has been missed. An overdue meal is served in the next minute, so at 08:59 the answer says 09:00.
- An outing needs the cat's own garden, the one that it's going to, and each one between them that has no walkway. A clash is listed at the first hour that two outings share, a locked flap once for an outing at its first locked hour, and a meal to learn at the hour that's set.
- Snags are listed by hour. Within an hour, clashes come first, then flaps, then meals, each in the house order of the first cat named and then of the second. Every one can be read whole at 80 by 24.
- A snag is only a warning. It isn't in the diary, and doesn't count towards troubles or peace.
- A change is a press of `f`, `m`, `w` or `o` that altered a flap, a mealtime or a walkway. One that was refused, or left things as they were, isn't a change, and neither is an undo.
- `u` moves the cursor to the change's house, and to the flap's hour or the hour that the meal returns to. For a walkway it keeps its hour. The answer is "Undone." and then what `f`, `m` or `w` says of that setting. With no change left it's "Nothing to undo.", and the cursor stays.
- A meal that `u` moves is served and learned like one that `m` moves. `u` never makes a cat forget a mealtime that it has learned.
- `u` is refused while a cat is on the walkway that it would take down, in `w`'s words and with the cursor on that house. The change stays the next to be undone, so older ones wait until the cat has gone by.
- The answer to a key stays under the timetable, or under the rounds, until the cursor moves, another answer replaces it, or the player presses space or `n`.
- Time stops for the help, for a terminal that's too small, and when peace is announced.
