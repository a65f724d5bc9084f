# Reviews

## 2027-01-07, after `renew` was added (66103d3)

**No bug found.**

What I tried, all on the built server:
- About 1,300 random games of four birds, against a model written from README.md and NOTES.md: weaving, grip, previews, pulls, renewals, forecasts, verdicts and greetings, with some 5,000 kills and restarts. Finches and lovebirds moved in, but no hen or falcon did.
- 27 minutes of real time: a nest left to dry and blow away, one kept up by renewing, blades that dry in the beak, and a server that's paused until a wind is overdue.
- Odd text and numbers, each refusal of `renew`, lines of 512 and 513 bytes, and a client that hangs up in mid-line.
- A saved tree that's empty, cut short, doubled, a link, a folder or a pipe. A data folder that's in use, reached through a link, or moved or removed while the server runs. 150 kills during saves.
- The costliest lines from 80 birds at once, with 200 birds and 156 strands in the tree. All were answered in 0.2 s.

### For the owner to decide
Each of these is allowed by README.md or NOTES.md, but could hurt a player. The ring is the one that the first three lines of README.md's first nest make, woven by Ann.

1. **Should one crossing let a neighbor turn out my lodger while I'm here?** Bob sends `fetch start b11 s 4 w o done`, which crosses Ann's ring and so lines its room. Ann sings, and the finch moves in. Bob's `fetch start b7 s done` then turns it out. Nobody is shown that first, as they would be for a pull, and Ann can't pull Bob's strand from her room while he's here. Her own weaving in the room turns it out with no warning too.
2. **Should a neighbor be able to keep visitors out of my ring?** Bob sends `fetch start d7`, and just holds that blade. Ann's `sing finch` gets "Someone's still weaving in there.", and she has no way to move him.
3. **Should one address be able to fill the tree?** After 200 named connections from one address, a player from another got "The tree is full of birds." Each needs only a line every 30 minutes to keep its place.
4. **Should straw be able to renew someone else's green strand?** Ann sends `fetch start b2 s 5 e n 4 wrap`, the same from b4, and `fetch start e1 e o u o u e 11 done`. `wind` says that the next breeze would take nothing of hers, and she quits. After Bob's `fetch straw renew 3`, that breeze would snap strand 3. He could have pulled it anyway, but here he gets no preview of what would go with it, and she's greeted with "Still up" as usual.
