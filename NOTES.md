# Notes

## Open questions about the spec
None.

## Rules that must always hold
1. A cat changes its round only because of scents, meals and meetings that it has experienced.
2. No cat passes a locked flap.
3. Every standoff in the diary names two cats that were in the same garden in the same minute.
4. The timetable shows only what really happened in the gardens.
5. Moving a meal never makes a house skip it, or serve it twice in a day.
6. Peace can be reached, but not by shutting the cats in.
7. None of yesterday's demands still says "Who knows why?", and no explanation says more than the timetable has seen.
8. Every missed outing in the hours that the timetable shows has a `!` in its slot.
9. A walkway can stand only where some cat would use it.
10. No scent stops a cat that's going home, whether it's scared or it's time to leave.
11. If a day begins with every cat indoors and the rounds page says "No snags.", and the player then changes nothing, that day has no trouble.
12. An outing that isn't shown as still to be learned is at the hours that the cat really keeps.
13. Looking at the rounds page changes nothing on the street, and teaches no cat anything.
14. One `u` takes back one change, and alters no other flap, mealtime or walkway.
15. Once every change is undone, all flaps, mealtimes and walkways are as the game began.
16. If a meal doesn't count as still to be learned, and the player changes nothing, the cat expects it at the same hour tomorrow.
17. A day on which a cat's wait to get in reaches an hour never counts towards peace.
18. Every night prowl begins at 00:00 or 02:00.

## Other rules that a player would notice
These are the ones that neither SPEC.md nor README.md gives.

The game:
- The street is the same in every game, and nothing in it is random. Clem's and Duchess's flaps start locked from 22:00 to 06:00.
- The game has no end, and `q` quits without asking. Time stops for the help, for a terminal that's too small, and when peace is announced.

The cats:
- A cat has three outings of two hours, each to a garden that never changes. One is the night prowl. The others begin an hour after each meal, and the cat can put each off by one or two hours.
- One lost standoff, or about two days of frights from a scent, makes a cat look for a calmer hour. One fright is enough in an hour that it has had to fight for, or has lately smelled others in on two days. A fright counts against the hour in which the mark was left, so a mark that's older than the outing never moves it.
- A cat picks the start whose worst memory is mildest. Of equals, it prefers one bad hour to two, and then the smallest change. It remembers 14 days, and the last four more sharply, so one that's beaten at every hour tries an old one again after a few days.
- The cats have a pecking order, and each is bolder in its own garden. A cat turns back from a bolder cat's mark if it's fresher than 10 to 45 minutes, depending on the cat, and that isn't a trouble. One that backs off runs for home, stops for nobody, and may try again after half an hour.
- A cat's time at the garden that it set out for doesn't count while it's scared or should be on its way home, but a standoff that it wins does.
- A cat waits at its flap for three minutes even if it's open. Each time Clem does, that's a demand.
- A wait to get in ends when the cat leaves for an outing, even one to its own garden. A cat that gets in just as the hour is up wasn't shut out. One that's still waiting then is one trouble, on that day, however much longer it waits, and gets no mark on the timetable.
- Cats on a walkway don't meet, mark or sniff.

Meals:
- A meal that `m` or `u` moves to an hour already past is served in the next minute, unless it has been served that day. So at 08:59 the answer says 09:00. Food is missed if it's still there at the next meal or at midnight, even if the cat gets in that very minute. The answer still gives the hour at which it was served.
- A cat that learns a new mealtime drops any delay of the outing after it.

The screens:
- A demand is explained by the last seven finished days, and older demands lose their explanations. A day bears out Clem's turn at a garden if, in that outing's two hours, the timetable has her or her own `!` there. It bears out a scare if it has the other cat in that garden at that hour. With no such day the diary says "Who knows why?". One gives a guess, and two give the reason.
- A slot with more than three signs shows its first two cats and `+`. If any sign is a `!`, it shows the first cat, `+`, and one `!` in the colour of the first cat that missed. With the cursor on a slot that has a `!`, the line under the timetable names every cat that missed a turn there.
- Every diary entry and every snag can be read whole at 80 by 24, on any day. An entry that's too long for a row goes on under its own words, and the street page leaves out an older entry rather than show a part of it.
- The diary and Clem's demands keep their top row while they're scrolled up, and follow the newest entry while they're at their end. Once the top demand is too old to be listed, the oldest one is at the top.
- On day 1 the rounds page is empty, but its keys work and are answered.
- A clash is listed at the first hour that two outings share, a locked flap once for an outing at its first locked hour, and a meal to learn at the hour that's set. Snags are listed by hour. Within an hour, clashes come first, then flaps, then meals, each in the house order of the first cat named and then of the second.

The keys:
- The answer to a key stays until the cursor moves, another answer replaces it, or the player presses space or `n`.
- `w` has one refusal for the sunny shed and another for the ends of the row, and gives them even when there's no timber left.
- `u` moves the cursor to the change's house, even if it's refused, and to the flap's hour or the hour that the meal returns to. For a walkway the cursor keeps its hour. The answer is "Undone." and then what `f`, `m` or `w` says of that setting, or else `w`'s refusal. With no change left it's "Nothing to undo.", and the cursor stays.
