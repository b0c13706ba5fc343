# Out and In Again

Six cats live along one row of back gardens, and yours, Clem, keeps asking to be let out and then in. Each cat leaves scent that fades, reads the others' marks and shifts its daily round to avoid trouble. They get part of the way to sharing the gardens by themselves. You do the rest, with flap hours, mealtimes and fence-top walkways.

Build it, and run it in a terminal of at least 80 by 24:

    stet build
    tmp/main

## Playing
Peace is three days running with no standoff, no outing or meal missed, and no cat shut out for an hour. A cat is shut out if it has come to its flap to go in, and is still waiting there an hour later. Each of these is one trouble, and the top line charts each day's.

The timetable has a row for each garden and a column for each hour. A capital is a cat that stayed, a small letter one that passed, and bold one that came the day before too. Red is a standoff, `!` a missed outing, and `+` means that there's more than fits. A crowded slot keeps one `!`, as in `c+!`. Clem's demands are arrows below it, up for out and down for in. At first the diary can only say "Who knows why?" of them. After a day it guesses, and after two it knows, even if she missed her turn on those days:

    3 21:06 Clem wants out. It's her turn at the catmint.
    3 21:14 Clem wants in. She smelled Admiral, who uses the sunny shed at 20:00.
    3 21:39 Clem wants out. She hopes that Admiral has left the sunny shed.

From day 2, `r` opens the page to plan on. Each cat has two rows, in the timetable's hours. The first has its meals, `><>`, and each outing's two hours with its garden, as in `shed==`. The second has `[x]` at each hour when its flap is locked. The walkways are named below.

    Clem    birds=               ><>      pond==                  ><>      mint==
    3 shed  [x][x][x][x][x][x]·  ·  ·  ·  ·  ·  ·  ·  ·  ·  ·  ·  ·  ·  ·  ·  [x][x]

The cursor and the keys are the street's, and the page follows each change at once. Move a meal, and the outing after it is shown where it will be once the cat has learned that, as `shed??`. Until then the cat keeps its old round.

Under the rounds are their snags, with those of the cursor's cat in bold. There are three kinds:

    05:00 Eric has yet to learn this hour for breakfast.
    20:00 Admiral and Biscuit both need the bird table and the sunny shed.
    22:00 Clem's flap is locked during the evening stroll.

An outing needs the cat's own garden, the one that it's going to, and each one between them that has no walkway. A snag is a warning, and needn't end in trouble. But if a day begins with every cat indoors and "No snags.", and you change nothing, that day has no trouble.

To try something and take it back, press `u` on the street or the rounds page. It undoes your latest change to a flap, a mealtime or a walkway, however long ago that was, and puts the cursor there. Each further `u` undoes the one before, back to the start of the game. There's no redo.

    Undone. Eric's breakfast is now at 07:00.

The clock, the diary and the timetable don't go back, and the cats forget nothing. So the outing after a meal goes back to its old hours unless the cat's round has changed since, or it's too late for today's meal. A cat that has learned the new mealtime has to learn the old one again. If a cat is on a walkway that `u` would take down, nothing is undone, and you can try again once it has gone by.

A cat learns the hour at which its meal really came. If today's was served, or is about to be, at another hour than the one that's set, the answer to `m` or `u` says so. The meal then counts as still to be learned, unless the food is missed.

    Undone. Eric's breakfast is now at 07:00, but at 09:00 on day 4.

| Key | What it does |
|-|-|
| arrows | Choose a house and an hour |
| `f` | Lock or open that house's flap for that hour, every day |
| `m` | Move its breakfast (05:00 to 10:00) or supper (15:00 to 19:00) to that hour. Once the cat has eaten at the new hour, its outing follows that from the next day |
| `w` | Put up or take down a walkway, by which cats pass that garden without entering it. There's timber for two, and they can go only where a cat crosses: the bird table, the pond or the catmint |
| `o` | Open Clem's flap for the hour that it is now |
| `u` | Undo the latest change by `f`, `m`, `w` or `o`. A press that was refused or altered nothing doesn't count |
| space, `+`, `-`, `n` | Pause, speed up, slow down, skip to the next day |
| `r`, `c`, `d`, `?`, Esc | The rounds, Clem's demands, the diary, help, back to the street |
| PgUp, PgDn | Scroll the snags |
| `q` | Quit. The game isn't saved |

## What's proved
These hold for every minute that passes, and for every change that the player makes. A cat's *round* is the hours at which it expects its meals and goes out.

The cats:
- **No cat passes a locked flap,** in or out. A cat goes in and out only by its own garden, and outdoors it steps no further than next door.
- **A cat changes its round only at midnight, because of what happened to it that day.** It learns a mealtime only by eating a meal that was served at that hour. An outing moves only to the hour after a new mealtime, or because the cat lost a standoff on it, or turned back from a scent that was left during it. Winning alone never moves it.
- **Every round has its night prowl at 00:00 or 02:00.**
- **A cat remembers only what happened to it:** meeting a cat in the same garden, smelling a mark in the garden that it's in, or eating indoors from its own bowl.
- **A cat leaves its mark in every garden that it's in, and nowhere else.** A mark lasts four hours.
- **No scent scares a cat that's going home,** whether it's time to leave or it's still running from its last scare.

The diary and the timetable:
- **Every standoff in the diary names two different cats that were in that garden in that minute,** and the winner is the bolder one there.
- **The diary only grows, and its entries are dated when they happen.** A cat that "turns back" was in that garden, where the bolder cat's mark was fresh. A round that's said to have changed did so, and the cause that's given really happened.
- **Clem asks to go out only from indoors, and to come in only from her own garden.** If she gives a scare as her reason, it was real, and was her latest.
- **An outing with under 15 minutes at its garden is reported as missed,** so shutting a cat in can't hide it.
- **The diary says that a cat has been shut out exactly when its wait to get in reaches an hour.** A wait ends only when the cat gets in or is due out on an outing. That a wait begins as soon as a cat comes home to its flap, and is reported just once, is only tested.
- **There's peace exactly when no troubles were counted on the last three days.** The counting is only tested.
- **The timetable counts each minute once, with exactly the cats that were in each garden.** It marks a standoff or a missed outing only where and when the diary has one, and keeps the last seven finished days unchanged.

What you set:
- **Flaps and mealtimes stay as they're set.** Changing one alters no other. A meal can be moved to any of its allowed hours, and to no other.
- **Each meal is served as soon as it's due, and not again that day,** however it's moved. The food stays in the bowl until it's eaten or the diary reports it as missed.
- **A walkway stands only at a garden that some cat crosses on an outing.** It can always be put up there while there's timber. There are at most two, and one is never taken from under a cat.
- **One undo takes back your latest change, and alters no other flap, mealtime or walkway.** No change is left out. It's refused only if it would take a walkway from under a cat, and then the change is kept for the next try.
- **An undo leaves the clock, the diary, the timetable and the cats' places and rounds alone.** So a cat that has already eaten a moved meal still learns that hour at midnight.
- **Once every change is undone, all flaps, mealtimes and walkways are as the game began.**

The rounds page:
- **An outing is marked as still to be learned if its meal is set for another hour than the cat expects,** and otherwise only if today's meal may teach the cat another hour. Then it's shown an hour after the meal as set. Any other has the hours of the cat's round today. That the cat is really out in those hours is only tested.
- **If a meal isn't still to be learned, and you change nothing, the cat goes on expecting it at the same hour.** That today's meal never raises a false alarm is only tested.
- **There are no snags exactly when,** in the outings as shown, no two cats need one garden in the same hour, no flap is locked during its cat's outing, and no meal is still to be learned. What the list says when there are snags is only tested, and so is the promise that a day with none has no trouble.
- **Turning to this page, or any other, changes nothing on the street.**

### Where the proofs stop
- They're about what the game does and records, and not its keys, words or screens. So it's only tested that each key does its own job, and just once for each press, and that the screen shows the records truly.
- Most say what can't happen. That cats go out, quarrel and learn at all is only tested. So is that the diary leaves out no standoff, and reports nothing as missed that wasn't.
- They take a few definitions from the code, which are only tested: which hour it is, when a round's outings begin and end, where each cat lives and goes, which of two cats is bolder, how fresh a mark must be to scare each, and that a day's timetable starts blank.
- For programmers: they cover every method of Street, Mind and App, and Timetable's `observe`. New code that replaced one of those values whole would escape the rules that compare one minute with the next.

## What's only tested
src/audit.tests plays at random while an onlooker notes where each cat is, and keeps its own account of the flaps, bowls and outings. It checks:
- That no standoff or change of round is left out of the diary, and that a change's line names its real cause.
- That an outing or a meal that's reported as missed really was.
- That each wait to get in that reaches an hour is in the diary once, and that a day's troubles are just its standoffs, its missed outings and meals, and those waits.
- That a cat does learn each mealtime at which it eats.
- That Clem asks each time before she uses her flap, and that a demand names the right outing.
- That none of yesterday's demands is still a mystery, and that each is explained just as far as the last week bears it out.
- That the timetable leaves out no standoff or `!`, and that its lookups and its counts of the week are right.

Other tests cover:
- That cats do turn back and move their outings, and which hour they choose. One that loses a standoff on the same outing four days running has moved it, unless it's beaten at the other hours too.
- That some cat does use each walkway that can be put up.
- That one arrangement brings peace whatever the flaps have taught the cats at night.
- That each day's tally has all of its troubles.
- That peace can be won from the keyboard, and doesn't come from doing nothing or from shutting the cats in or out.
- That a day has no trouble if it begins with every cat indoors and no snags, and nothing is changed. That's tried on random rounds, and in games that are played by the list.
- That the snags' lines, order and count match a plain hour-by-hour model, that every line can be read at 80 by 24, and that the rounds are drawn as they're worked out.
- Where `u` puts the cursor and what it answers, that it does nothing on the other pages, and that a meal's outing goes back with it unless it's too late. Random games also compare each undo with a snapshot from before the change.
- That the answer to `m` or `u` gives the hour at which today's meal is really served, and that the cat learns no other.
- That the same keys give the same street and the same answers on the rounds page as on the street page.
- The explanations of Clem's demands, even after midnight, and their loss after a week.
- That every entry can be read whole, on all three pages that show them.
- That the diary and Clem's demands keep their place as time passes.
- The diary's wording, the keys and the screens, and that the answer to a key is true for as long as it's shown. The timetable and the picture are read back and compared with the records, and each missed outing of the last 24 hours has to have a `!` in its slot, and its cat's name on the line below.

To search longer games, run `stet test src/audit.tests --for 5m`. Indexes and arithmetic that the compiler couldn't show to be safe are checked at run time.

## The code
| In src/ | What it has |
|-|-|
| cast, clock, round | The cats and gardens, the time, and a cat's daily round |
| mind | What a cat remembers, and how that changes its round |
| street, house, scent, diary | The simulation, a minute at a time |
| rules | What the claims on the street mean |
| timetable, demand, peace | What an onlooker makes of it |
| plan, snag | The outings as the rounds page shows them, and what may go wrong with them |
| change | A change as it's kept for undoing, and what the claims about undoing mean |
| app, view, main | The interface's state, its pages and keys, and the terminal |
| picture, chart, planner, journal, title_bar, help, palette | The parts of the screen |
