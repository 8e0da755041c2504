# Reviews

## 2027-01-08, at 4935f2e
Two small bugs, both with ropes. I found no panic, no way to act for another trader, and no basket or
cowrie that went astray.

**Tried,** on the built server unless it says otherwise:
- The README's first morning, odd numbers, names and text, lines of 256 and 257 bytes, a half-closed
  connection, wrong keys, a fifth connection and a 101st trader. Half an hour's silence while news
  arrives, in a simulation.
- Tows with mixed loads and canoes, with meetings, after refits, of an absent trader and through a kill.
  A model of NOTES.md's rules tried every trip that starts one square apart, with a tow that's no slower.
- 100 traders playing at random for five days. Each one's cowries and cargo matched the reports exactly.
  With 100 on one square and about 800 offers, replies still came within a tenth of a second.
- A second server on one data folder, which is refused, and a folder reached by a link. With its journal
  cut short, the server refuses to start, or logs that it dropped the torn end.

### Bugs
1. **A tow that's faster than the canoe in front can lose its rope.**
   - Input: ann is at J6 in a dugout with 8 fish (3 strokes), and bob is at K6 in one with 4 fish
     (4 strokes). Neither has a meeting. Bob types `tie ann`, and ann types `go a5`.
   - Right answer: bob reaches A5, still tied. The ticket says that the rope holds, and README.md's advice
     is to put the slowest canoe in front. Rule 8 doesn't stand in the way: by typing `go k7`, `go k8` and
     `go i9`, one a turn, he stays alongside and is on her square after the third. Tied from there, he's
     towed to A5.
   - What happened: ann went to J7, J8 and I9, and bob to J6, J7 and I7. He heard `You're no longer tied
     to ann.`, and was left there. Each move is as NOTES.md describes, so its rule falls short of the
     ticket too. In the model, equal canoes also lose ropes that their strokes could have kept.
2. **A canoe in still water drifts, and loses its rope, though nothing in its raft is drifting.**
   - Input: bob is at G2, in a meeting with di that has begun. Cy is at H2, and types `tie bob`. Ann
     paddles to G3. In the turn that she gets there, bob types `tie ann`, and she types `go c2`.
   - Right answer: cy stays at H2, tied to bob. By NOTES.md, bob neither tows nor is towed, and the raft
     drifts only as ann does. She's paddling west.
   - What happened: ann went west to F2, and bob stayed. Cy was carried east to I2, and heard `You're no
     longer tied to bob.`

### For the owner to decide
- **Should a tow always keep up?** This is NOTES.md's first open question, and it comes up in ordinary
  play. Ann is at I2 and bob at H2, both in empty dugouts. After `tie ann` and `go p10`, his rope slips
  at O6 and the current carries him off. README.md doesn't warn that an equal canoe has to start on the
  same square to be safe. In the model, 6% of trips that start a square apart lose the rope for two light
  dugouts, and 21% for two heavy ones. From one square, an empty dugout drops one with 4 fish after two
  turns of C2 to P10. An exception to rule 8 would settle all of these, and bug 1.
- **Should a tow give way to a meeting?** This is the second open question. It works as NOTES.md says:
  the towed trader lets go in time, and both are told.
- **Should a meeting that's hours away keep a customer from answering calls?** Early on day 1 bob, who has
  no fish, types `meet sika after 10:00` and `meet codjo after 8:00`. Both go to F2 and wait, and neither
  comes over for ann's `sell 6 fish at 13` from E3. Without those meetings, both buy from her. That costs
  bob nothing, and NOTES.md's rule on who comes over has no such exception.
- **Should new names be able to pay for a canoe?** Each brings 60 cowries, which was accepted before there
  was a yard. Ann sold one fish to each of 26 new names at 60, bought it back at 1, and had a pirogue by
  10:50 on day 1.

### What's called proved
README.md now names three more things that are only tested. For the first two, I put the slip into a
scratch copy, and the claims in paddling.stet were still proved.
- That a rope to or from a customer tows nobody. The claim compares the move with `next_square`, which is
  the code's own helper, and may do anything within a tied canoe's strokes.
- That a canoe keeps its course from one turn to the next, whoever is tied to it. The claim covers one
  turn's move, so a turn could stop any canoe that has a tow.
- That a proposal lapses only when it's out of reach. Dropping them all would meet the claim.
