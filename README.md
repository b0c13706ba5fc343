# Out and In Again

Six cats live along one row of back gardens, and yours, Clem, keeps asking to be let out and then in. Each cat leaves scent that fades, reads the others' marks and shifts its daily round to avoid trouble. They get part of the way to sharing the gardens by themselves. You do the rest, with flap hours, mealtimes and fence-top walkways.

Build it, and run it in a terminal of at least 80 by 24:

    stet build
    tmp/main

## Playing
Peace is three days running with no standoff, and no outing or meal missed. The top line charts each day's troubles.

The timetable has a row for each garden and a column for each hour. A capital is a cat that stayed, a small letter one that passed, and bold one that came the day before too. Red is a standoff, and `!` a missed outing. Clem's demands are arrows below it, up for out and down for in. At first the diary can only say "Who knows why?" of them. After a day it guesses, and after two it knows:

    3 21:06 Clem wants out. It's her turn at the catmint.
    3 21:14 Clem wants in. She smelled Admiral, who uses the sunny shed at 20:00.
    3 21:39 Clem wants out. She hopes that Admiral has left the sunny shed.

| Key | What it does |
|-|-|
| arrows | Choose a house and an hour |
| `f` | Lock or open that house's flap for that hour, every day |
| `m` | Move its breakfast (05:00 to 10:00) or supper (15:00 to 19:00) to that hour. The cat's next outing follows the meal |
| `w` | Put up or take down a walkway, by which cats pass that garden without entering it. There's timber for two |
| `o` | Open Clem's flap for the hour that it is now |
| space, `+`, `-`, `n` | Pause, speed up, slow down, skip to the next day |
| `c`, `d`, `?`, Esc | Clem's demands, the diary, help, back to the street |
| `q` | Quit. The game isn't saved |

## What's proved
These hold for every minute that passes, and for every change that the player makes.
- **No cat passes a locked flap,** in or out.
- **Every standoff in the diary names two different cats that were in its garden in its minute.**
- **A cat changes its round only because of what it remembers of the day.** A mealtime changes only to the hour of a meal that it remembers. An outing moves only if the meal before it has moved, or if the cat remembers a scent or a meeting from the hours of that outing.
- A cat remembers a meeting only if both cats were in that garden, a scent only if it was in a garden that had that mark, and a meal only if it was indoors.

## What's only tested
- That marks are left where cats have been and then fade, and that a remembered meal is the one that was served.
- That cats do learn, and which hour they choose.
- That the timetable matches where the cats were. src/audit.tests checks this, and the first three rules above, against an onlooker's notes under random play.
- That each meal is served once a day, however it's moved.
- That peace can be won from the keyboard, and doesn't come from doing nothing or from shutting the cats in.
- The explanations of Clem's demands, the diary's wording, the screens and the keys.

Indexes and arithmetic that the compiler couldn't show to be safe are checked at run time.

## The code
| In src/ | What it has |
|-|-|
| cast, clock, round | The cats and gardens, the time, and a cat's daily round |
| mind | What a cat remembers, and how that changes its round |
| street, house, scent, diary | The simulation, a minute at a time |
| timetable, demand, peace | What an onlooker makes of it |
| app, view, main | The interface's state, its pages and keys, and the terminal |
| picture, chart, journal, title_bar, help, palette | The parts of the screen |
