# Notes

## Open questions
- **Can a stone of pages be compared with a stone of dollars?** The spec says that a disc's area
  follows its total. Totals in different units have no honest common scale, so each unit gets its
  own beach and its own labeled scale.
- **What is a hard stretch?** Here it's a storm or an idle spell, and any storm is cut deeper than
  any idle spell. A week of great effort counts as a tall wave, and not as hardship.
- **Is arrival final?** Here it isn't. A voyage has arrived while its total is at or above its goal,
  so a later setback, or a higher goal, puts it back to sea.

## Rules that must always hold
1. Nothing that I log is lost or counted twice, and a command that's refused changes nothing.
2. Narrowing the terminal never changes a sum.
3. Narrowing the terminal never hides my worst setback, and good days never cancel it out of the
   picture.
4. Every wave, storm and cut comes from my own entries, and is as large as its scale says.
5. A disc's area follows its total, and my hardest stretch is cut deepest.
6. What I abandoned is still counted.
7. A forecast never promises landfall sooner than the pace that it names would bring it.
