# Notes

## Open questions
- SPEC.md doesn't say what "touching" is. Here the lake is a grid, and two hulls touch if they're on
  one square or on squares that share a side. Canoes never block each other.
- It doesn't say whether a trader may be late. Here nobody can be: a canoe sets off by itself in time
  for a meeting, and the only way out is to call the meeting off.

## Rules that must always hold
1. Goods pass only along an unbroken chain of touching boats or landings.
2. No canoe is overloaded, even midway through a trade, and even if it only hands a basket on.
3. A meeting that's proposed to me is one that we can both reach without breaking our earlier
   appointments.
4. Once I've agreed to a meeting, no current, cargo or later promise makes me late for it.
5. I pay for exactly the baskets that I get, at a price that I agreed to, and a trade neither makes
   nor loses a basket or a cowrie.
6. The day's report has every trade and every missed connection.
7. Nobody else can use my canoe, and what I'm told has happened survives a crash.
