# Notes

## Rules that must always hold
1. Every crossing has exactly one strand on top, and it's the one that the weaver chose.
2. Nothing hangs in midair. A strand stays up only through wraps or alternating crossings that lead back to a twig.
3. My weaving never falls without a cause, and a wind leaves nothing that lacks the grip for it.
4. A pull never brings down a strand, or turns out a lodger, that I wasn't shown first.
5. While I'm in the tree, nobody else pulls or renews my strands, or weaves through the blade in my beak.
6. While I'm in the tree, nobody with a smaller share than mine turns out my lodger by weaving.
7. Dry grass never takes a bend or a wrap, whether it's threaded or renews a strand.
8. Renewing changes only that strand's age and the renewer's beak, and nobody else's renewal makes my strand dry sooner.
9. A visitor moves in only to a closed ring that suits it, counting just the crossings in that ring's own walls. Otherwise it says truly what's wrong.
10. A green blade stays green for at least 20 minutes after I pluck it, and time that the server spends stopped never dries my grass or takes my nest.
11. No wind blows less than 30 seconds after its warning could be sent.
12. In any stretch of T seconds, one address makes at most 30 + T pieces of chatter, however it connects. It never uses up another address's allowance, and running out never stops a bird from playing.
13. With `--data`, no stop, kill or power cut undoes a strand, renewal, pull, wind or moving in that any player has been told of or shown. A restart brings back one tree just as it stood, with each change kept whole or not at all, and no strand's number is ever used again.
14. A crash sets the tree's time back by 30 seconds at most, and never to before the latest change that was kept.
15. A kept tree that's damaged, breaks the game's rules or is in use is never served or replaced.
16. Neither the data folder nor what's remembered about addresses keeps growing as the server runs. Without `--data`, nothing is written.

## Other rules

### Weaving
- A line of steps stops at the first one that's refused, and keeps those before it. A line with a word that isn't understood does nothing.
- A bare `over` or `under` takes the crossing that the bird was just asked about, or else the one straight ahead.
- A loose tail starts on an empty square. A tip may end on a crossing.
- A blade in a beak holds nothing up, and the wind doesn't touch it. It's lost when its bird leaves.
- A blade that snaps stays in the beak, as long as it was when it broke.

### Pulling and renewing
- `pull` and `renew` reach any strand in the tree, even one that's out of the close-up.
- A bird is away from the moment that its connection drops, so anyone may then pull its grass.
- A preview stops counting once what would fall has changed, so the next pull shows it afresh. Renewing a strand that would fall isn't such a change.
- Pulling your own strand may bring down a neighbor's, who is then told.
- To renew a strand, a blade needs as many squares as the strand has in the open air. It may dry sooner than a strand of your own would have.
- A renewal doesn't move the bird, and makes no news. A refused one leaves the blade as it was.

### Rings and homes
- The edge of the grid isn't a wall, and a wall between two closed spaces isn't thin.
- In the 3 squares from a room to a crossing, a diagonal step counts as one.
- A visitor refuses a ring that its wind would widen without opening, and says that the lining would be stripped.
- An empty ring is nobody's, so anyone's blade in its room keeps visitors out.
- A lodger stays until its room is opened, widened or woven into, however its walls age.
- A builder who may weave inside gets no preview before turning out a lodger that way.
- `done` or `wrap` is pecked if any of the blade lies in a room where its bird may not weave, even if it's too loose to stay. The blade stays in the beak, and `back` and `drop` work.
- Shares are counted as they are now, so a builder can raise its own by crossing the walls after the lodger has moved in.
- A wrap on a twig beside a room adds nothing to a share, just as it doesn't line the room.

### Connections
- A name is 1 to 16 letters, in any case. A line is at most 512 bytes, with no control characters.
- A returning bird hears of its lodgers in the order that they moved in, and starts where its highest-numbered strand begins. One with no strands left is greeted as a stranger, even if it may still weave in some lodger's room.
- The tree holds 200 connections, and one local address can take them all. One is closed after 30 minutes without a whole line, or if it has no name a minute after it arrives.
- After a burst of 100 lines, a connection's lines are taken at 10 a second, whatever they hold. A bird that's 64 KB behind with its news misses some, and is told so.
- News that's already waiting when a line is taken comes before that line's reply.
- Each exact address has its own chatter allowance, in IPv6 too. News of play isn't chatter.
- Chatter costs a piece even if no other bird is there to hear it. A `say` that's refused costs none, but is paced like any line.

### Late winds
- While a wind or its warning is overdue, as when the server is paused, no grass ages, and that time is never made up. Visitors, chatter and the limits on connections still go by the clock.
- A warning that's late, or waits for the disk, gives the usual 30 seconds from when it can be sent. Grass ages in them, and `wind` counts down.
- Each wind has one warning, so a bird that joins after it isn't sent it. A later pause or stall earns no more time, and nor does a bird that's slow to read.

### Restarts and the disk
- After a restart every bird is away, so blades and previews are gone, and chatter allowances are full. The first visitor drops in after 2 minutes.
- The same wind is next, after the time that it had left, or 3 minutes if that's longer. Grass ages during that extra calm, so it may be dry for a wind that it would have been green for.
- The tree is saved after each change, every 10 seconds and at a stop. While the disk is slow or stalled, replies and news wait for it. If a write fails, the server says why and exits with 1, having told no player of that change.
- A server that refuses its data folder says so on standard error, before it listens. It first waits a second for another to let go of the folder, since one that was just killed may still hold it.
- A data folder with no file named `tree` starts a bare tree, whatever else it holds.
