# Notes

## Open questions
- Does rule 15 cover a call to buy? The ticket's cases are all calls to sell. It's taken to, for the same
  good, so my call for fish leaves my last room to my bargain for fish. A call for another good can still
  take that room, if the bargain's baskets came aboard only in that turn.

## Rules that must always hold
1. Goods pass only along an unbroken chain of touching boats or landings.
2. No canoe is overloaded, even midway through a trade, and even if it only hands a basket on.
3. A meeting that's proposed to me is one that we can both reach without breaking our earlier
   appointments.
4. Once I've agreed to a meeting, no current, cargo or later promise makes me late for it.
5. I pay for exactly the baskets that I get, at a price that I agreed to, and a trade neither makes
   nor loses a basket or a cowrie.
6. The day's report has every trade and every missed connection.
7. Nobody else can use my canoe, and what I'm told has happened survives a crash.
8. No canoe moves farther in a turn than it could paddle with its load, even to keep a meeting or in tow.
9. When I call out to buy from anyone, I never pay one seller for a basket while a cheaper one, whose
   offer is open to me, could hand me that basket.
10. No more than four connections can act for a trader, and only someone with my key can displace one of
    mine.
11. My canoe changes only by my own refit, alongside the yard, for exactly its price less half the old
    one's.
12. No refit overloads a canoe, loses a basket, makes anyone late, or leaves a proposal that can't be
    kept.
13. I'm towed only by a rope that I tied myself.
14. Nobody slows me or changes my route by tying up to me.
15. My public call never takes a basket that a private bargain of mine could take at that moment.
16. A customer who comes over to buy never waits where my baskets can't reach them.

## Other rules that a player would notice
**Loads and paddling**
- Two hulls touch if they're on one square, or on squares that share a side. Canoes never block each
  other.
- A basket of fish weighs 10 kg, produce 15 kg and a meal 5 kg. A new trader has a dugout and 60
  cowries. Nothing spoils.
- A canoe's strokes in a turn go by its load, and the last weight in its row is its limit. A customer's
  canoe paddles as a dugout does, and carries 75 kg.

  | Canoe | Price | Light | Laden | Heavy |
  |-|-|-|-|-|
  | dugout | 0 | 6 strokes, up to 30 kg | 4, up to 70 | 3, up to 100 |
  | skiff | 300 | 8 strokes, up to 30 kg | 6, up to 60 | |
  | barge | 500 | 4 strokes, up to 150 kg | | 3, up to 300 |
  | pirogue | 1500 | 8 strokes, up to 60 kg | 6, up to 120 | 4, up to 160 |

- Entering a square takes 2 strokes, or 1 with the current, or 3 against it or into hyacinth.
- A resting canoe in the current drifts a square a turn. A raft drifts as the canoe that's tied to
  nobody does, and not at all in a turn when that one paddles, so tying up never drags the other canoe. A
  rope slips once its canoes stop touching.

**Towing**
- A trader who paddles, by `go` or by setting off for a meeting, tows each trader who is tied to them, and
  so on down the line. A customer neither tows nor is towed, so a line ends at one.
- A towed canoe ends the turn on the square of the canoe that it's tied to. If its own strokes couldn't
  take it there, it gets as near as they could, and its rope holds only if the two still touch. Of two
  squares that are as near, it takes the one to the north, or else to the west.
- A tow with at least as many strokes as the canoe that it's tied to looks ahead. If some way of paddling
  would keep the two touching for the rest of that canoe's trip, it takes the nearest square on such a
  way. It doesn't foresee a command, a trade or a meeting that would change the trip, or allow for the
  tows behind it.
- A towed trader sets off for their own meeting on the turn when the tow would make them late, and takes
  along those who are tied to them. A canoe at a meeting that has begun neither tows nor is towed.
- Being towed isn't paddling, so a towed trader's call still draws customers.

**The yard**
- A refit takes effect at once, and keeps the trader's square, cargo, course, ropes, offers and agreed
  meetings. The yard can always pay, and dossou's own cowries are untouched.
- A refused refit changes nothing, and gives the first reason that applies: there's no such canoe, it's
  the one I have, my own canoe isn't touching dossou, I'm short of cowries, my cargo wouldn't fit, or I'd
  be late for an agreed meeting. In the turn after dusk, any reason but the first gives way to the
  market's being closed.

**Trading**
- Offers trade at the end of a turn, at the seller's price. An offer to buy takes up to 3 baskets a
  turn, or 6 if it's a barge's. The canoes that sell them or hand them on make no difference to that.
- A bargain is private if the buyer names the seller, or if the seller names a customer or a landing.
  Those go first, and among them an offer that names its partner goes before one that doesn't. Then the
  cheapest seller serves the highest bidder, and of two equal offers the older goes first.
- A seller who names a trader who has called out to everyone is open only to that trader, but takes his
  place by price, and his baskets aren't kept. At one price, he goes before a seller who names nobody.
- For a trader who calls out, sellers are ranked afresh at each basket. If a sale has let a better one
  deliver since he was served, he's served again at once, for all of his buyers of that good in their
  order. One who can't deliver holds up nobody. Other buyers wait for him until the next turn, unless a
  dearer seller serves them first.
- A trader's private bargains for a good are tried afresh before each basket of it that their call would
  sell or buy, or that they'd sell by name to a caller. If one can now go through, its seller serves all
  of his private bargains for that good at once, in their order. One that can't holds up nothing.
- Any touching hull with room hands a basket on, tied or not, and isn't asked or paid.
- A new offer replaces the trader's earlier one for the same good and partner. Offers end at dusk.
- With another trader you have to name a price. With anyone else, leaving it out takes up their offer.
- A basket whose weight would make its buyer late for a meeting waits.
- Landings and customers trade only with traders. Landings want more on a day that dawns with more
  traders afloat. Their prices change each day.
- A customer heads home after four hours. They come over to a trader within 7 squares who isn't
  paddling, has the goods and asks at most 85% of what they'd pay.
- A customer who comes over ties up to the nearest canoe of the seller's raft that could hand them a
  basket from the seller. If the way is blocked later, they let go in the next turn and come nearer.
- A customer whose next meeting is more than half an hour off comes over as if they had none, but turns
  back when going on would make them late. Otherwise they head for the meeting place, and wait there.

**Meetings**
- Nobody can be late. The only way out of a meeting is to call it off.
- A meeting lasts half an hour, is in still water and is over by dusk. Travel from one meeting to the
  next is planned for that canoe's full load. Two canoes have one meeting at a time.
- A customer accepts at once, but calls it off if someone else serves them first. A proposal to a
  trader is planned with half an hour to spare, and lapses as soon as either couldn't keep it.
- Setting off for a meeting takes the place of a canoe's course or rope, and the canoe paddles on to
  that square even if the meeting is then called off. A course that brought it there just in time
  carries on after the meeting.
- `go` ends a meeting that has begun.

**Reports**
- A missed connection is a proposal that lapsed or was turned down, a meeting that was called off or
  had no trade, an offer that named a partner and expired unfinished, or a buyer who went without.
  Withdrawing an offer isn't one, and nor is calling off a meeting with someone you've traded with since
  agreeing it.
- A report has one line for each seller, buyer and good, and is kept for seven days on the lake.
- A day with refits has a last section, with a line for each, even if two are alike. Refits don't count
  in the day's sales or best gains.

**Coming and going**
- The clock stands still while nobody is connected, unless the lake is full. Then it runs until an
  absent trader's canoe leaves. Nothing can be done in the turn after dusk.
- A disconnected trader's canoe stays for an hour on the lake, or until its last meeting ends, and its
  offers stand meanwhile. It comes back where it was, with all that it had.
- A `resume` that succeeds for a trader with four connections displaces the one that signed in first.
  That one runs no further line, is told `! You've signed in elsewhere. Goodbye.`, and is closed within
  about a tenth of a second, even if it isn't reading. A line that was already running is finished and
  answered.
- A refused `resume` displaces nothing. Being displaced never makes a trader absent, and leaves their
  canoe, offers and meetings alone.
- A line that isn't a way to sign in closes the connection, until the player has signed in. So does a
  minute's silence, or 30 minutes' afterward, and a line of over 256 bytes.
- The quotas are 100 traders afloat, 100,000 names, and 200 tries at joining an hour from an address.
  A trader has 8 offers and 4 unanswered proposals, and after a burst of 40 lines is slowed to 5 a
  second.
