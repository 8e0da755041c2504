# Notes

## Rules that must always hold
1. Goods pass only along an unbroken chain of touching boats or landings.
2. No canoe is overloaded, even midway through a trade, and even if it only hands a basket on.
3. A meeting that's proposed to me is one that we can both reach without breaking our earlier
   appointments.
4. Once I've agreed to a meeting, no current, cargo or later promise makes me late for it.
5. I pay for exactly the baskets that I get, at a price that I agreed to, and a trade neither makes
   nor loses a basket or a cowrie.
6. The day's report has every trade and every missed connection.
7. Nobody else can use my canoe, and what I'm told has happened survives a crash.
8. No canoe moves farther in a turn than it could paddle with its load, even to keep a meeting or in tow.
9. When I call out to buy from anyone, I never pay one seller for a basket while a cheaper one, whose
   offer is open to me, could hand me that basket.
10. No more than four connections can act for a trader, and only someone with my key can displace one of
    mine.
11. My canoe changes only by my own refit, alongside the yard, for exactly its price less half the old
    one's.
12. No refit overloads a canoe, loses a basket, makes anyone late, or leaves a proposal that can't be
    kept.
13. I'm towed only by a rope that I tied myself.
14. Nobody slows me or changes my route by tying up to me.
15. My public call, whether to sell or to buy, never takes a basket that a private bargain of mine could
    take at that moment. That's for the same good only.
16. A customer who comes over to buy never waits where my baskets can't reach them.

## Other rules that a player would notice
**Loads and paddling**
- Two hulls touch if they're on one square, or on squares that share a side. Canoes never block each
  other.
- A basket of fish weighs 10 kg, produce 15 kg and a meal 5 kg. A new trader has 60 cowries. Nothing
  spoils.
- A canoe's strokes in a turn go by its load, and the last weight in its row is its limit. A customer's
  canoe paddles as a dugout does.

  | Canoe | Price | Light | Laden | Heavy |
  |-|-|-|-|-|
  | dugout | 0 | 6 strokes, up to 30 kg | 4, up to 70 | 3, up to 100 |
  | skiff | 300 | 8 strokes, up to 30 kg | 6, up to 60 | |
  | barge | 500 | 4 strokes, up to 150 kg | | 3, up to 300 |
  | pirogue | 1500 | 8 strokes, up to 60 kg | 6, up to 120 | 4, up to 160 |

- A canoe paddles over water, from a square to one that shares a side with it. Entering a square takes 2
  strokes, or 1 with the current, or 3 against it or into hyacinth.

**Rafts and tows**
- A resting canoe in the current drifts a square a turn. A raft drifts as the canoe that's tied to
  nobody does, and not at all in a turn when that one paddles.
- A towed canoe ends the turn on the square of the canoe that it's tied to, or as near as its own strokes
  could take it. Of two squares that are as near, it takes the one to the north, or else to the west. But
  a tow with at least as many strokes as that canoe takes the nearest square from which it could stay
  alongside for the rest of the trip, if there is one. It makes no allowance for the tows behind it.
- A towed trader sets off for their own meeting on the turn when the tow would make them late, and takes
  along those who are tied to them. A line of tows ends at a customer, or at a canoe whose meeting has
  begun, since those neither tow nor are towed.

**The yard**
- A refit takes effect at once, and the yard can always pay.
- A refused refit gives the first reason that applies: there's no such canoe, the market has closed, it's
  the one I have, my own canoe isn't touching dossou, I'm short of cowries, my cargo wouldn't fit, or I'd
  be late for an agreed meeting.

**Trading**
- Offers trade at the end of a turn, at the seller's price, and expire at dusk. An offer to buy takes up
  to 3 baskets a turn, or 6 if it's a barge's. A basket that would make its buyer late for a meeting waits.
- Private bargains go first. A bargain is private if the buyer names the seller, or if the seller names a
  customer or a landing. Among those, an offer that names its partner goes before one that doesn't.
  Otherwise the cheapest seller serves the highest bidder. At one price, an offer that names its partner
  goes first, and then the older.
- A sale that can't be made when its place comes holds up nobody, and waits for the next turn. But for
  rules 9 and 15, the earlier sales are tried afresh at each basket, and rule 15 also covers a sale by name
  to a trader who only called out. If one can now be made, its seller is served again at once, in the usual
  order: for his private bargains in that good if this is one, and otherwise for all of his buyers of it.
- Any touching hull with room hands a basket on, tied or not, and isn't asked or paid.
- With another trader you have to name a price. With anyone else, leaving it out takes up their offer.
- Landings and customers trade only with traders. Landings want more on a day that dawns with more
  traders afloat. Their prices change each day.

**Customers**
- A customer comes over to a trader within 7 squares who isn't paddling, has the goods and asks at most
  85% of what they'd pay. Being towed doesn't count as paddling.
- They tie up to the nearest canoe of the seller's raft that could hand them a basket from the seller. If
  the way is blocked later, they let go in the next turn and come nearer.
- A customer with a meeting turns back from a call when going on would make them late. With no call to
  answer, they head for the meeting place and wait there.
- A customer heads home after four hours.

**Meetings**
- A meeting lasts half an hour and is over by dusk. Two canoes have one meeting at a time. The only way
  out of one is to call it off, which `go` does too once it has begun.
- A proposal lapses as soon as either party couldn't keep it.
- Setting off for a meeting takes the place of a canoe's course or rope, and the canoe paddles on to
  that square even if the meeting is then called off. A course that brought it there just in time
  carries on after the meeting.

**Reports**
- A missed connection is a proposal that lapsed or was turned down, a meeting that was called off or
  had no trade, an offer that named a partner and expired unfinished, or a buyer who went without.
  Withdrawing an offer isn't one, and nor is calling off a meeting with someone you've traded with since
  agreeing it.
- A report has one line for each seller, buyer and good, and is kept for seven days on the lake. A day
  with refits has a last section, with a line for each, and they don't count in its sales or best gains.

**Coming and going**
- The clock stands still while nobody is connected, unless the lake is full. Then it runs until an
  absent trader's canoe leaves. Nothing can be done in the turn after dusk.
- A disconnected trader's canoe stays for an hour on the lake, or until its last meeting ends, and its
  offers stand meanwhile. It comes back where it was, with all that it had.
- A displaced connection finishes and answers any line that was running, and runs no other. It's told
  `! You've signed in elsewhere. Goodbye.`, and is closed within about a tenth of a second, even if it
  isn't reading.
- A line that isn't a way to sign in closes the connection, until the player has signed in. So does a
  minute's silence, or 30 minutes' afterward, and a line of over 256 bytes.
- The quotas are 100,000 names, and 200 tries at joining an hour from an address. A trader has 8 offers
  and 4 unanswered proposals, and after a burst of 40 lines is slowed to 5 a second.
