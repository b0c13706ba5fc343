# Reviews

## 2027-01-07, of eead6c9
No bug found.

### What I tried
- **The built game in a real terminal:** every page, scrolling, undoing twice and with nothing to undo, `u` on the other pages, resizing from 1 by 1 to 250 by 70, Ctrl-C, no terminal at all, and a game of 3,000 days (9 s and 17 MB).
- **2,354 random games of 20 days or more,** with `f`, `m`, `w`, `o` and `u` pressed at any minute. None panicked, and the snags and the line about the cursor's slot always fitted 80 columns.
- **"No snags." after a disturbed evening.** On a peaceful street I locked flaps at random from 16:00, and undid it all between 23:00 and midnight. Of 1,999 next days that began with every cat indoors and no snags, none had trouble.
- **Undo where it meets the cats:** before and after a moved meal is eaten or learned, and with a cat on the walkway.
- **The project's own audit,** for about 20,000 more games.
- **Each rule that README.md calls proved,** against its claims, and four deliberate slips against the prover.

### For the owner to decide
NOTES.md allows each of these, so I don't count them as bugs. The first is the likeliest to hurt a player.

1. **Should `u` warn when it's too late to keep a cat's round as it was?** Once the cat has eaten the moved meal, `u` says "Undone." and the rounds page looks just as it did before the move. But at midnight the cat learns the undone hour all the same.
   - Skip three days and move Eric's breakfast to 05:00. Press `u` at 06:00. His patrol is shown at 10:00, unmarked, with "meals to learn 0". He really goes at 06:00 on day 5, and at 08:00 on day 6, when he loses two standoffs to Duchess.
   - It can cost the peace. Take the street of `nearly_at_peace` in src/app.tests, which is at peace on day 9. At 00:00 move Biscuit's supper to 18:00, and press `u` at 23:00. The page says "No snags.", and day 10 has 4 troubles. Of the 54 meal moves that can be made and undone that way, 34 bring trouble within five days.
   - The page could mark the outing as still to be learned as soon as the meal is eaten.
2. **Should `u` be able to teach a cat an hour that was never set?** Skip three days, move Eric's breakfast from 07:00 to 10:00, and press `u` at 09:00. The answer is "Undone. Eric's breakfast is now at 07:00.". It's served at once, and at midnight the diary says "Eric now expects breakfast at 09:00.".
3. **Should `u` put an outing back after the cat has learned the move?** TICKET.md says that it goes back, with no exception. Skip three days, move Eric's breakfast to 05:00, skip a day and press `u`. His patrol was at 10:00, and is now shown at 08:00, still to be learned. Putting it back would break SPEC.md's rule that a round changes only by experience. This is the first question in NOTES.md.

NOTES.md's second question, about a cat on the walkway, did no harm when I tried it. `u` was refused at 19:08 on day 1, with Admiral on the bird table's walkway, and worked five minutes later.
