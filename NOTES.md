# Notes

## Open questions
- **Is one IPv6 address one client?** Each exact address has its own allowance of chatter, so that none uses up another's. But one IPv6 client often has a whole range of addresses, and so can get round the limit. The alternative is one allowance for each /64 or /48, which neighbors may then share.
- **Should news of play be limited too?** Only chatter is. A client that keeps reconnecting can still flood a neighbor with news, by weaving through their strands and pulling out again, or everyone, by moving a lodger in and out.

## Rules that must always hold
1. Every crossing has exactly one strand on top, and it's the one that the weaver chose.
2. Nothing hangs in midair. A strand stays up only through wraps or alternating crossings that lead back to a twig.
3. My weaving never falls without a cause, and a gust leaves nothing that lacks the grip for it.
4. A pull never brings down a strand, or turns out a lodger, that I wasn't shown first.
5. While I'm in the tree, nobody else pulls my strands, or weaves through the blade in my beak.
6. Dry grass never takes a bend or a wrap.
7. A visitor moves in only to a closed ring that suits it, and otherwise says truly what's wrong.
8. A visitor counts only crossings that are woven into the ring's own walls, and moves in only if those are enough.
9. In any stretch of T seconds, one address makes at most 30 + T pieces of chatter, however it connects.
10. Chatter never uses up another address's allowance, and running out never stops a bird from playing.
11. What's remembered about addresses doesn't grow for as long as the server runs.

## Other rules
- Decided by the owner: a grip of 2 is enough, which is one wrap or two changes between over and under.
- Decided by the owner, for now: the tree isn't saved, so a restart clears it.
- Decided by the owner, for now: names have no passwords, so anyone can take one that isn't in use.
- Decided by the owner, for now: anyone may pull an absent bird's grass from the moment that its connection drops, with no grace period.
- A line of steps stops at the first one that's refused, and keeps those before it. A line with a word that isn't understood does nothing.
- A bare `over` or `under` takes the crossing that the bird was just asked about, or else the one straight ahead.
- A loose tail starts on an empty square. A tip may end on a crossing.
- A blade in a beak holds nothing up, and the wind doesn't touch it. It's lost when its bird leaves.
- A blade that snaps stays in the beak, as long as it was when it broke.
- A wind judges dryness at the time that it was due. If a busy server is late with it, no grass ages until it has blown.
- A preview stops counting once what would fall has changed, so the next pull shows it afresh.
- Pulling your own strand may bring down a neighbor's, who is then told.
- The edge of the grid isn't a wall, and a wall between two closed spaces isn't thin.
- A visitor also refuses a ring that its wind would widen without opening, and says that the lining would be stripped.
- A visitor won't move in while a blade is in the room. A lodger stays until its room is opened, widened or woven into, however its walls age.
- Only the birds whose strands lined a room when its lodger moved in can weave inside it.
- A name is 1 to 16 letters, in any case. A line is at most 512 bytes, with no control characters.
- The tree holds 200 connections. One is closed after 30 minutes without a whole line, or if it has no name a minute after it arrives.
- After a burst of 100 lines, a connection's lines are taken at 10 a second, whatever they hold. A bird that's 64 KB behind with its news misses some, and is told so.
- Chatter costs a piece even if no other bird is there to hear it. A `say` that's refused costs none, but is paced like any line.
