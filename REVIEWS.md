# Reviews

## 2027-01-07, of eead6c9
No bug found.

### What I tried
- **The built game in a real terminal:** every page, scrolling, undoing twice and with nothing to undo, `u` on the other pages, resizing from 1 by 1 to 250 by 70, Ctrl-C, no terminal at all, and a game of 3,000 days (9 s and 17 MB).
- **2,354 random games of 20 days or more,** with `f`, `m`, `w`, `o` and `u` pressed at any minute. None panicked, and the snags and the line about the cursor's slot always fitted 80 columns.
- **"No snags." after a disturbed evening.** On a peaceful street I locked flaps at random from 16:00, and undid it all between 23:00 and midnight. Of 1,999 next days that began with every cat indoors and no snags, none had trouble.
- **Undo where it meets the cats:** before and after a moved meal is eaten or learned, and with a cat on the walkway.
- **The project's own audit,** for about 20,000 more games.
- **Each rule that README.md calls proved,** against its claims, and four deliberate slips against the prover.

### For the owner to decide
NOTES.md allows each of these, so I don't count them as bugs. The first is the likeliest to hurt a player.

1. **Should `u` warn when it's too late to keep a cat's round as it was?** Once the cat has eaten the moved meal, `u` says "Undone." and the rounds page looks just as it did before the move. But at midnight the cat learns the undone hour all the same.
   - Skip three days and move Eric's breakfast to 05:00. Press `u` at 06:00. His patrol is shown at 10:00, unmarked, with "meals to learn 0". He really goes at 06:00 on day 5, and at 08:00 on day 6, when he loses two standoffs to Duchess.
   - It can cost the peace. Take the street of `nearly_at_peace` in src/app.tests, which is at peace on day 9. At 00:00 move Biscuit's supper to 18:00, and press `u` at 23:00. The page says "No snags.", and day 10 has 4 troubles. Of the 54 meal moves that can be made and undone that way, 34 bring trouble within five days.
   - The page could mark the outing as still to be learned as soon as the meal is eaten.
2. **Should `u` be able to teach a cat an hour that was never set?** Skip three days, move Eric's breakfast from 07:00 to 10:00, and press `u` at 09:00. The answer is "Undone. Eric's breakfast is now at 07:00.". It's served at once, and at midnight the diary says "Eric now expects breakfast at 09:00.".
3. **Should `u` put an outing back after the cat has learned the move?** TICKET.md says that it goes back, with no exception. Skip three days, move Eric's breakfast to 05:00, skip a day and press `u`. His patrol was at 10:00, and is now shown at 08:00, still to be learned. Putting it back would break SPEC.md's rule that a round changes only by experience. This is the first question in NOTES.md.

NOTES.md's second question, about a cat on the walkway, did no harm when I tried it. `u` was refused at 19:08 on day 1, with Admiral on the bird table's walkway, and worked five minutes later.

## 2027-01-07, second review, of f88e9aa
No bug found. The first review was mostly about undo, so I looked at locks, peace, the lists and the terminal.

### What I tried
- **Cats shut in or out for days.** The project's audit passed 7,677 games that lock flaps in long blocks or at every other hour, and move meals to their first or last hour.
- **"No snags." for every clash-free way to time the six night prowls, morning patrols or evening strolls,** with each of the seven choices of walkways. That's 188,160 streets, with the flaps open only for the outings, but not every pairing of a morning with an evening. No day that began with no snags had trouble.
- **Whether a game can be spoiled for good.** After 3,000 random openings I set the winning street below. 2,995 were at peace within ten days, and five weren't after a hundred. See question 1.
- **The built game in a real terminal:** Ctrl-Z and `fg`, SIGSTOP, SIGTERM, closing the terminal, piped input, a stray argument, NO_COLOR, four values of TERM, the C locale, a paste, junk bytes and a held key.
- **Scrolling the diary and Clem's demands while days pass.** See question 3.
- **Running at top speed on day 15,025.** The street, the diary and the demands all keep time, in under a tenth of a core and 50 MB.

### For the owner to decide
Nothing in SPEC.md, README.md or NOTES.md rules these out, so I don't count them as bugs.

*The winning street* is that of `nearly_at_peace` in src/app.tests. Every flap is open, and the walkways are at the pond and the catmint. From Admiral to Fig, the meals are at 09 and 18, 09 and 15, 07 and 19, 05 and 18, 09 and 15, and 07 and 16.

1. **Should the game give a hint when Duchess's night prowl is stuck at 01:00?** There it overlaps every hour that Eric and Fig can choose. With the catmint's walkway up she always wins, so she never moves, and no meal moves a night prowl.
   - In a new game, open Duchess's flap at 00:00, 01:00 and 02:00, and lock Eric's at 00:00. Skip three days, open Eric's again, skip three more, and set the winning street. It has 2 troubles a day on day 27, and still does on day 1,027. Without those five presses of `f`, it's at peace by day 13.
   - There are ways out, but the rounds page points away from them. Locking her flap at 01:00 brings peace in three days, and adds a third snag to the two. Taking the catmint's walkway down until she has moved, and then putting it back, works too.
2. **Should there be peace while Clem is locked out every night?** In a new game, set the winning street, but leave Clem's flap locked from 22:00 to 06:00 as it begins. The street is at peace on day 8, and stays so. Yet she asks to come in at 22:52 and at 01:52, and isn't let in until 06:00. The lock even saves her night prowl, since she's already outside. The rounds page lists two snags, but the diary never says that she was refused. NOTES.md's rule 6 forbids only peace by shutting the cats in.
3. **Should Clem's demands keep their place at midnight?** Skip 12 days, press `c` and PgUp twice, and then `n`. The top row goes from "9 22:52" to "10 22:52", though day 9 is still in the list. So after the first week, a list that's scrolled up jumps by a day each midnight. The diary keeps its place.
