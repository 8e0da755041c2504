# Reviews

## 2027-01-08, at 4935f2e
Two small bugs, both with ropes. I found no panic, no way to act for another trader, and no basket or
cowrie that went astray.

**Tried,** on the built server unless it says otherwise:
- The README's first morning, odd numbers, names and text, lines of 256 and 257 bytes, a half-closed
  connection, wrong keys, a fifth connection and a 101st trader. Half an hour's silence while news
  arrives, in a simulation.
- Tows with mixed loads and canoes, with meetings, after refits, of an absent trader and through a kill.
  A model of NOTES.md's rules tried every trip that starts one square apart, with a tow that's no slower.
- 100 traders playing at random for five days. Each one's cowries and cargo matched the reports exactly.
  With 100 on one square and about 800 offers, replies still came within a tenth of a second.
- A second server on one data folder, which is refused, and a folder reached by a link. With its journal
  cut short, the server refuses to start, or logs that it dropped the torn end.

### Bugs
1. **A tow that's faster than the canoe in front can lose its rope.**
   - Input: ann is at J6 in a dugout with 8 fish (3 strokes), and bob is at K6 in one with 4 fish
     (4 strokes). Neither has a meeting. Bob types `tie ann`, and ann types `go a5`.
   - Right answer: bob reaches A5, still tied. The ticket says that the rope holds, and README.md's advice
     is to put the slowest canoe in front. Rule 8 doesn't stand in the way: by typing `go k7`, `go k8` and
     `go i9`, one a turn, he stays alongside and is on her square after the third. Tied from there, he's
     towed to A5.
   - What happened: ann went to J7, J8 and I9, and bob to J6, J7 and I7. He heard `You're no longer tied
     to ann.`, and was left there. Each move is as NOTES.md describes, so its rule falls short of the
     ticket too. In the model, equal canoes also lose ropes that their strokes could have kept.
2. **A canoe in still water drifts, and loses its rope, though nothing in its raft is drifting.**
   - Input: bob is at G2, in a meeting with di that has begun. Cy is at H2, and types `tie bob`. Ann
     paddles to G3. In the turn that she gets there, bob types `tie ann`, and she types `go c2`.
   - Right answer: cy stays at H2, tied to bob. By NOTES.md, bob neither tows nor is towed, and the raft
     drifts only as ann does. She's paddling west.
   - What happened: ann went west to F2, and bob stayed. Cy was carried east to I2, and heard `You're no
     longer tied to bob.`

### For the owner to decide
- **Should a tow always keep up?** This is NOTES.md's first open question, and it comes up in ordinary
  play. Ann is at I2 and bob at H2, both in empty dugouts. After `tie ann` and `go p10`, his rope slips
  at O6 and the current carries him off. README.md doesn't warn that an equal canoe has to start on the
  same square to be safe. In the model, 6% of trips that start a square apart lose the rope for two light
  dugouts, and 21% for two heavy ones. From one square, an empty dugout drops one with 4 fish after two
  turns of C2 to P10. An exception to rule 8 would settle all of these, and bug 1.
- **Should a tow give way to a meeting?** This is the second open question. It works as NOTES.md says:
  the towed trader lets go in time, and both are told.
- **Should a meeting that's hours away keep a customer from answering calls?** Early on day 1 bob, who has
  no fish, types `meet sika after 10:00` and `meet codjo after 8:00`. Both go to F2 and wait, and neither
  comes over for ann's `sell 6 fish at 13` from E3. Without those meetings, both buy from her. That costs
  bob nothing, and NOTES.md's rule on who comes over has no such exception.
- **Should new names be able to pay for a canoe?** Each brings 60 cowries, which was accepted before there
  was a yard. Ann sold one fish to each of 26 new names at 60, bought it back at 1, and had a pirogue by
  10:50 on day 1.

### What's called proved
README.md now names three more things that are only tested. For the first two, I put the slip into a
scratch copy, and the claims in paddling.stet were still proved.
- That a rope to or from a customer tows nobody. The claim compares the move with `next_square`, which is
  the code's own helper, and may do anything within a tied canoe's strokes.
- That a canoe keeps its course from one turn to the next, whoever is tied to it. The claim covers one
  turn's move, so a turn could stop any canoe that has a tow.
- That a proposal lapses only when it's out of reach. Dropping them all would meet the claim.

## 2027-01-08, at 06c0a30
A second look at the same code, away from towing. Two bugs, both of which cost a seller sales. I found no
panic and no lost data.

**Tried,** on the built server unless it says otherwise:
- Selling baskets in the turn that they come aboard, customers at rafts with a full canoe, proposals to
  canoes on the move, and two proposals from one host.
- CRLF, a line typed a byte at a time while news arrives, a last line with no ending, and `quit` or an
  overlong line straight after `join`.
- Writes that fail and then work again. Commands were refused and the clock stopped, then play went on,
  and a restart had all of it. SIGTERM while a client's lines were queued, and a restart.
- 600 days at `--turn 1ms`, with 40 traders leaving and resuming on two connections at once, 19,000
  resumes in all. Memory stayed near 11 MB and the data under 6 MB, and just seven days' reports were kept.
- 99 clients that flood calls and never read. They were cut off after about a minute, and the hundredth
  player's replies and the clock weren't held up.
- In scratch tests, a customer within earshot of a lone seller, from every pair of squares: all bought
  within 40 minutes. Every raft of two, side by side and led from the current, kept its rope for two laps.

### Bugs
Both inputs are on day 1 of a new town.

1. **A seller's public call goes ahead of her private bargain, for baskets that she buys in that turn.**
   - Input: ann types `go acadja`, and at 06:10 `sell 2 fish to codjo` (at his 18), `sell 4 fish at 13`
     and `meet codjo after 7:00`. At 07:05, with codjo alongside, she types `buy 6 fish from acadja`.
   - Right answer: codjo pays 36, in that turn or the next, since by NOTES.md private bargains go first.
     With the same two offers and the fish already aboard, he does pay 36.
   - What happened: at 07:10, `You sell 2 fish to codjo for 26 cowries.` The report has that sale, and
     also the missed connection `ann never got to sell 2 fish to codjo at 18.`
   - A third party can get the baskets too. Ann calls `sell 4 fish at 8` instead and buys just 3, and cy,
     also at C2, calls `buy 3 fish at 20`. Codjo should get 2 and cy 1, as they do with the fish already
     aboard. Cy got all 3, and the report has `ann met codjo, but nothing changed hands.` NOTES.md lets a
     buyer wait a turn for a seller who has just become able to deliver, but says that when such a seller
     serves a caller, he serves all of his buyers in their order.
2. **Customers tie up to a raft where no basket can reach them, and never come nearer.**
   - Input: ann, bob and cy each type `buy 6 fish from acadja` and `go acadja` at 06:00. At 06:15, cy
     types `sell 4 fish to bob at 1` and bob `buy 4 fish from cy at 1`, which fills bob's dugout. At 06:25,
     ann types `go i2`, bob `go h2` and cy `go g2`. At 06:40, bob types `tie ann`, cy `tie bob`, and ann
     `sell 6 fish at 13`.
   - Right answer: bai and sika come over to ann and buy. NOTES.md has them come over to such a seller,
     and README.md says that they "tie up and buy". The water round her is open, and with the same canoes
     untied, both have bought by 07:00.
   - What happened: bai tied up to cy at 06:50, and sika at 07:00, with bob's full canoe between them and
     ann. She had fish on offer until 09:50, but neither got any, and the report says that both went
     without. Ann wasn't told that anything was held up. In six other places that I put the raft, she sold
     out all the same, often because another customer happened to bridge the gap.

### For the owner to decide
- **Should a proposal's half hour to spare allow for drifting and paddling?** SPEC.md has meetings found
  from routes and currents, but the half hour is sure only for canoes that stay put. Ann is drifting at E3
  with 8 fish, and bob, at I2, types `meet ann` at 06:30. With nothing more typed, it lapses at 06:50. If
  she has just typed `go p10`, it lapses in two turns, which is ten seconds. From still water at E2, it
  lasts seven. Over all pairs of squares, in a scratch test, a proposal to a drifting dugout lapsed in
  under half an hour 26% of the time if it was empty, and 66% if heavy.
- **Should a host's proposals avoid each other?** At 06:00, with all three at I2, ann types `meet bob` and
  `meet cy`. Both are set for I2 at 06:30, so when bob accepts, cy's lapses and is a missed connection.
- **Should a customer who has finished buying agree to a meeting?** Just after ann sold codjo his 2 fish,
  bob's `meet codjo` got `codjo agrees to meet at B3 at 06:55.` Codjo called it off a turn later, and that
  was reported as a missed connection.
- **Should a call to sell replace a call to buy?** After `buy 3 fish at 9` and `sell 3 fish at 13`, only
  the second stands. That's NOTES.md's rule, but neither the reply nor README.md tells the player.
