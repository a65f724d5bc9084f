# Notes

## Open questions
- **Is a blade that's too loose to stay refused in a room where its bird may not weave?** The ticket refuses `done` there "after today's checks". Grip is taken not to be one of those, so the bird is pecked and keeps the blade, where elsewhere it would slide out. The lodger stays either way.

## Rules that must always hold
1. Every crossing has exactly one strand on top, and it's the one that the weaver chose.
2. Nothing hangs in midair. A strand stays up only through wraps or alternating crossings that lead back to a twig.
3. My weaving never falls without a cause, and a gust leaves nothing that lacks the grip for it.
4. A pull never brings down a strand, or turns out a lodger, that I wasn't shown first.
5. While I'm in the tree, nobody else pulls or renews my strands, or weaves through the blade in my beak.
6. Dry grass never takes a bend or a wrap, whether it's threaded or renews a strand.
7. A visitor moves in only to a closed ring that suits it, and otherwise says truly what's wrong.
8. A visitor counts only crossings that are woven into the ring's own walls, and moves in only if those are enough.
9. In any stretch of T seconds, one address makes at most 30 + T pieces of chatter, however it connects.
10. Chatter never uses up another address's allowance, and running out never stops a bird from playing.
11. What's remembered about addresses doesn't grow for as long as the server runs.
12. With `--data`, any strand, renewal, pull, wind or moving in that any player has been told of or shown is never undone by a stop, a kill or a power cut.
13. A restart brings back one tree just as it stood, with the same strand on top at every crossing, and nothing in midair. A pull or a wind is never kept without all that fell, and each lodger who left.
14. Time spent stopped never dries my grass or takes my nest. A crash sets the tree's time back by 30 seconds at most, and never to before the latest change that was kept.
15. With `--data`, no strand's number is ever used again.
16. A kept tree that's damaged, breaks the game's rules or is in use is never served or replaced.
17. The data folder doesn't grow for as long as the server runs, and without `--data` nothing is written.
18. Renewing changes only that strand's age and my beak. Nothing falls, every crossing keeps the same strand on top, and no lodger leaves.
19. A green blade stays green for at least 20 minutes after I pluck it, and no wind blows less than 30 seconds after its warning could be sent.
20. While I'm in the tree, nobody with a smaller share than mine turns out my lodger by weaving.
21. Nobody else's renewal makes my strand dry sooner.

## Other rules
- Decided by the owner: a grip of 2 is enough, which is one wrap or two changes between over and under.
- Decided by the owner: the tree is kept across restarts, if the server is given `--data`.
- Decided by the owner: each exact address has its own chatter allowance, in IPv6 too.
- Decided by the owner: news of play isn't limited.
- Decided by the owner: grass ages during the extra calm after a restart, so it may be dry for a wind that it would have been green for.
- Decided by the owner: a dry blade may not renew a bent or wrapped strand. It doesn't snap when it's refused.
- Decided by the owner: an empty ring is nobody's, so anyone's blade in it keeps visitors out.
- Decided by the owner: a builder who may weave inside gets no preview before turning out a lodger that way.
- Decided by the owner: the limits on connections stay, though one local address can fill the tree.
- Decided by the owner, for now: names have no passwords, so anyone can take one that isn't in use.
- Decided by the owner, for now: anyone may pull an absent bird's grass from the moment that its connection drops, with no grace period.
- A line of steps stops at the first one that's refused, and keeps those before it. A line with a word that isn't understood does nothing.
- A bare `over` or `under` takes the crossing that the bird was just asked about, or else the one straight ahead.
- A loose tail starts on an empty square. A tip may end on a crossing.
- A blade in a beak holds nothing up, and the wind doesn't touch it. It's lost when its bird leaves.
- A blade that snaps stays in the beak, as long as it was when it broke.
- `renew` reaches any strand in the tree, as `pull` does, even one that's out of the close-up.
- During a pause, grass ages as usual until a warning or a wind falls due. Visitors drop in by the clock.
- A preview stops counting once what would fall has changed, so the next pull shows it afresh. Renewing a strand that would fall isn't such a change.
- Pulling your own strand may bring down a neighbor's, who is then told.
- The edge of the grid isn't a wall, and a wall between two closed spaces isn't thin.
- A visitor also refuses a ring that its wind would widen without opening, and says that the lining would be stripped.
- A visitor won't move in while a blade is in the room. A lodger stays until its room is opened, widened or woven into, however its walls age.
- A wrap on a twig beside a room adds nothing to a share, just as it doesn't line the room.
- A name is 1 to 16 letters, in any case. A line is at most 512 bytes, with no control characters.
- The tree holds 200 connections. One is closed after 30 minutes without a whole line, or if it has no name a minute after it arrives.
- After a burst of 100 lines, a connection's lines are taken at 10 a second, whatever they hold. A bird that's 64 KB behind with its news misses some, and is told so.
- Chatter costs a piece even if no other bird is there to hear it. A `say` that's refused costs none, but is paced like any line.
- A returning bird with no strands left is greeted as a stranger, even if it may still weave in some lodger's room.
- While the disk is slow or stalled, replies and news wait for it. News that's already waiting when a line is taken comes before that line's reply. The server only gives up when a write fails.
- A data folder with no file named `tree` starts a bare tree, whatever else it holds.
- A server waits a second for another to let go of the folder, since one that was just killed may still hold it.
