# Notes

## Open questions about the spec
- **Does a locked flap change a round?** The spec lists only scents, meals and meetings, so it doesn't. A cat that's shut in keeps its round, and asks at the flap every day.
- **Whose flaps and meals may the player set?** All six houses', since the brief is to arrange them "for a street of cats".
- **Is there an end, or a saved game?** The spec has neither. Peace is announced and the days go on, and nothing is saved.

## Rules that must always hold
1. A cat changes its round only because of scents, meals and meetings that it has experienced.
2. No cat passes a locked flap.
3. Every standoff in the diary names two cats that were in the same garden in the same minute.
4. The timetable shows only what really happened in the gardens.
5. Moving a meal never makes a house skip it, or serve it twice in a day.
6. Peace can be reached, but not by shutting the cats in.
