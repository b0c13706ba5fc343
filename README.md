# Out and In Again

This is a terminal game about helping a street of cats to get along. Six cats live along one row of back gardens, and yours, Clem, keeps asking to be let out and then in. Each cat leaves scent that fades, reads the others' marks and shifts its daily *round* of meals and outings to avoid trouble. They get part of the way to sharing the gardens by themselves. You do the rest, by setting the flap hours and mealtimes of all six houses and putting up fence-top walkways.

Your aim is peace, which is three days running with no trouble. A trouble is a standoff, a missed outing or meal, or a cat that's shut out, which means left waiting at its flap for an hour to get in. The top line charts each day's troubles.

## A first game
Build the game with the Stet toolchain, and run it in a terminal of at least 80 by 24:

    stet build
    tmp/main

1. The game opens on its help. Press Enter. The street appears, and time runs at about a day a minute. The first line of the diary, at the bottom, is `1 00:06 Clem wants out. Who knows why?`
2. Press space to pause while it's still day 1, and then `n` three times to skip three days. The top line now reads `Day 4  00:00 paused Troubles █▄▃ 8, settling`.
3. Press `c` for Clem's demands, which the timetable can now explain: `3 21:14 Clem wants in. She smelled Admiral, who uses the sunny shed at 20:00.`
4. Press `r` for the cats' rounds and their snags. The count is `Clashes 8, locked flaps 3, meals to learn 0.`, and one snag is `10:00 Clem and Eric both need the sunny shed and the pond.`
5. Press down twice to reach Eric, right five times to reach 05:00, and then `m`. The answer is `Eric's breakfast is now at 05:00.` The clashes fall to 6, and his morning patrol shows as `shed??`, because he has yet to learn the new hour.
6. Press `n`, and his patrol shows as `shed==`. Press Esc, and the diary says `5 00:00 Eric now expects breakfast at 05:00.`

Go on clearing snags until peace settles, or press `q` to quit.

## The keys
The arrows, `f`, `m`, `w`, `o` and `u` arrange things on the street and on the rounds page.

| Key | What it does |
|-|-|
| Enter or space | Leaves the help |
| arrows | Choose a house and an hour |
| `f` | Locks or opens that house's flap for that hour, every day |
| `m` | Moves its breakfast (05:00 to 10:00) or supper (15:00 to 19:00) to that hour |
| `w` | Puts up or takes down a walkway, by which cats pass that garden without entering it. There's timber for two, at the bird table, the pond or the catmint |
| `o` | Opens Clem's flap for the hour that it is now |
| `u` | Undoes the latest `f`, `m`, `w` or `o` that altered something. Each further `u` undoes the one before, and there's no redo |
| space | Pauses, or goes on |
| `+` or `=`, `-` | Speed time up, and slow it down |
| `n` | Skips to the next day |
| `r`, `c`, `d`, `?` | Show the rounds, Clem's demands, the diary and the help. Esc, or the same key again, goes back to the street |
| up, down, PgUp, PgDn, Home, End | Scroll the diary or Clem's demands. PgUp and PgDn also scroll the snags |
| `q` | Quits. The game isn't saved |

## Reading the screens
**The timetable** has a row for each garden and a column for each hour. A capital is a cat that stayed, a small letter one that passed, and bold one that came the day before too. Red is a standoff, `!` is a missed outing, and `+` means that there's more than fits. Clem's demands are arrows below it, up for out and down for in.

**The rounds page** gives each cat two rows, from day 2. The first has its meals as they're set, `><>`, and its outings, as in `shed==`. The second has `[x]` wherever its flap is locked.

**A snag** is a clash, a flap that's locked during an outing, or a meal that's still to be learned. Two outings clash if they need one garden in the same hour. An outing needs the cat's own garden, the one that it's going to, and each one between that has no walkway. A snag is only a warning, and isn't a trouble or in the diary. But if a day begins with every cat indoors and "No snags.", and you change nothing, that day has no trouble.

**A meal is still to be learned** while it's set for another hour than the cat expects. So is one that today was served, or is about to be, at another hour than is set, unless the food is missed. The answer to `m` or `u` then gives that hour too. The outing after such a meal is shown an hour after the meal as set, with `??`. A cat keeps its old round until midnight, when it learns the hour at which the meal that it ate was served. `u` can't make it forget that, so it has to learn the old hour again.

## What's proved
The compiler proves these for every minute that passes and every change that you make.

- No cat passes a locked flap, and each uses only its own.
- A cat remembers only what happened to it. Its round changes only at midnight, and only because of a meal that it ate, a standoff that it lost or a scent that it turned back from that day. Its night prowl begins at 00:00 or 02:00.
- A cat marks just the gardens that it's in, and a mark lasts four hours. No scent scares a cat that's going home.
- Every standoff in the diary names two cats that were in that garden in that minute. Any fright or change of round in the diary really happened.
- The diary reports each outing with under 15 minutes at its garden as missed, and just those waits to get in that reach an hour.
- The timetable has exactly the cats that were in each garden, and marks only the standoffs and missed outings that the diary has.
- There's peace exactly when no troubles were counted on the last three days.
- Flaps and mealtimes stay as they're set. Each meal is served when it's due, and not again that day.
- There are at most two walkways, each at a garden that some cat crosses, and none is taken from under a cat.
- One undo takes back your latest change, and alters no other setting, no cat's round, and neither the clock, the diary nor the timetable. It's refused only while a cat is on the walkway, and the change is then kept for the next try. Undoing every change restores the first settings.
- If a meal isn't still to be learned, and you change nothing, the cat goes on expecting it at that hour.
- There are no snags exactly when the outings as shown have no clash and no locked flap, and no meal is still to be learned. Turning to a page changes nothing on the street.

### Where the proofs stop
- They're about what the game does and records, and not its keys, words or screens.
- Most say what can't happen, and not that cats go out, quarrel and learn at all.
- They take a few definitions from the code: which hour it is, when a round's outings begin and end, where each cat lives and goes, which of two cats is bolder, how fresh a mark must be to scare each, whether today's meal may teach a cat a new hour, and that a day's timetable starts blank.
- They cover every method of Street, Mind and App, and Timetable's `observe`. New code that replaced one of those values whole would escape the rules that compare one minute with the next.
- Indexes and arithmetic that the compiler couldn't show to be safe are checked at run time.

## What's only tested
The keys, words, screens and definitions above are only tested, and so are these:

- Cats do go out at the hours shown, quarrel and learn, and a meal is never wrongly called still to be learned.
- The diary leaves out no standoff or change of round, and reports nothing as missed that wasn't. A wait begins as soon as a cat comes to its flap, and is reported once. Each day's troubles are counted rightly.
- The timetable leaves out no standoff or `!`, and explains Clem's demands just as far as it bears them out.
- The list of snags has the right lines, and a day that begins with none has no trouble.
- Peace can be won from the keyboard, and doesn't come from doing nothing or from shutting the cats in or out.

Run `stet prove` for the proofs, and `stet test --scripts` for the tests. src/audit.tests plays at random while an onlooker keeps its own account, and `stet test src/audit.tests --for 5m` searches longer.

## The code
NOTES.md has the rules that must always hold, and the game's finer rules.

| In src/ | What it has |
|-|-|
| cast, clock, round | The cats and gardens, the time, and a cat's daily round |
| mind | What a cat remembers, and how that changes its round |
| street, house, scent, diary | The simulation, a minute at a time |
| learning | When a meal is still to be learned |
| rules | What the claims on the street mean |
| timetable, demand, peace | What an onlooker makes of it |
| plan, snag | The outings as the rounds page shows them, and what may go wrong with them |
| change | A change, how it's undone, and what the claims about undoing mean |
| app, answers, view, main | The interface's state, its answers, its pages and keys, and the terminal |
| picture, chart, planner, journal, title_bar, help, palette | The parts of the screen |
| playing/ | Tests that play the game by its keys, by subject |
| testing/ | The helpers that tests share |
