# Reviews

## 2027-01-07, after `renew` was added (66103d3)

**No bug found.**

What I tried, all on the built server:
- About 1,300 random games of four birds, against a model written from README.md and NOTES.md: weaving, grip, previews, pulls, renewals, forecasts, verdicts and greetings, with some 5,000 kills and restarts. Finches and lovebirds moved in, but no hen or falcon did.
- 27 minutes of real time: a nest left to dry and blow away, one kept up by renewing, blades that dry in the beak, and a server that's paused until a wind is overdue.
- Odd text and numbers, each refusal of `renew`, lines of 512 and 513 bytes, and a client that hangs up in mid-line.
- A saved tree that's empty, cut short, doubled, a link, a folder or a pipe. A data folder that's in use, reached through a link, or moved or removed while the server runs. 150 kills during saves.
- The costliest lines from 80 birds at once, with 200 birds and 156 strands in the tree. All were answered in 0.2 s.

### For the owner to decide
Each of these is allowed by README.md or NOTES.md, but could hurt a player. The ring is the one that the first three lines of README.md's first nest make, woven by Ann.

1. **Should one crossing let a neighbor turn out my lodger while I'm here?** Bob sends `fetch start b11 s 4 w o done`, which crosses Ann's ring and so lines its room. Ann sings, and the finch moves in. Bob's `fetch start b7 s done` then turns it out. Nobody is shown that first, as they would be for a pull, and Ann can't pull Bob's strand from her room while he's here. Her own weaving in the room turns it out with no warning too.
2. **Should a neighbor be able to keep visitors out of my ring?** Bob sends `fetch start d7`, and just holds that blade. Ann's `sing finch` gets "Someone's still weaving in there.", and she has no way to move him.
3. **Should one address be able to fill the tree?** After 200 named connections from one address, a player from another got "The tree is full of birds." Each needs only a line every 30 minutes to keep its place.
4. **Should straw be able to renew someone else's green strand?** Ann sends `fetch start b2 s 5 e n 4 wrap`, the same from b4, and `fetch start e1 e o u o u e 11 done`. `wind` says that the next breeze would take nothing of hers, and she quits. After Bob's `fetch straw renew 3`, that breeze would snap strand 3. He could have pulled it anyway, but here he gets no preview of what would go with it, and she's greeted with "Still up" as usual.

## 2027-01-07, a second look (20006c6)

**One bug found.** It needs a server that has been paused until a wind is overdue.

### Bug: after a pause, fresh grass can dry in 20 seconds, and the nest is lost
Input, with or without `--data`:
1. Just after the start, Ann weaves README.md's first nest, and the finch moves in.
2. Pause the server for 25 minutes, by `kill -STOP` and then `kill -CONT`.
3. Ten seconds later, Ann sends `fetch renew 1 fetch renew 2`, and then `fetch`. Both strands are "renewed: green for 20 min."
4. The overdue wind blows 20 seconds after that. She sends `strands` and `look`, and waits for the next wind.

The right answer is that both strands and the blade are still green for 20 minutes, and the nest outlasts the next wind. README.md says that a green blade "dries 20 minutes after it's plucked", and these were plucked after the pause was over.

The program said that both strands and the blade were dry, 20 seconds after they were plucked. The next wind, a gust, took both strands and turned out the finch. After a pause of 8 minutes, the strands went from 20 minutes to 16 in those 20 seconds.

The overdue wind's warning was wrong in each of these runs too. It said "A gust is 0 seconds away." 30 seconds before that gust blew, and `wind` said the same 10 seconds later.

### What else I tried, all on the built server
- 567 random double-walled nests, part green and part dry, with 3,620 verdicts checked against a model. 32 hens and 66 falcons moved in. Each nest then had a kill, a pull and another kill. I aged their grass by editing the saved tree, and also saw a falcon take a nest that had dried in real time.
- Chatter from shared and separate addresses, in IPv6, on reconnecting and as it refills. Emoji, Persian and direction marks in a `say`.
- Disk faults, by strace: a failed sync, rename or open, a full disk, a stalled one, and a stop during a slow save. Nothing that a player had been told was lost. I made no power cut, but saw that the file and its folder are synced before the reply is sent.
- 150 birds playing at random for 7 minutes, in a steady 18 MB. Replies during a flood of news on a slow disk. 3,000 connections with few file descriptors to spare, and 20 callers racing for one name.
- The limits of 1 and 30 minutes, also with a line that never ends. A client that never reads, one that closes its side early, and one that sends the server's words back to it.
- All four first nests that a newcomer is offered. One data folder inside another, and copies of `tree` beside it.

### For the owner to decide
5. **Should the wind blow while a stalled disk holds up its warning?** NOTES.md says that replies and news wait for the disk, but the wind doesn't. Ann sent `fetch start b24 s 5 done`, and I stalled the disk from 70 seconds before a breeze until 10 seconds after. Her `strands`, sent 20 seconds before the breeze, was carried out only after it. She got "A breeze is 30 seconds away." and "The breeze took your strand 1." together, when it was too late to mend anything.
