# Notes

## Open questions
- **Should the tree outlive the server?** SPEC.md doesn't ask for saving, so the tree is kept in memory, and a restart clears it.
- **Who may pull a neighbor's strand?** SPEC.md doesn't say, and has no passwords, so anyone can take a name that isn't in use. So a bird's grass is its own while it's in the tree, and anybody's while it's away.
- **How many crossings or wraps are "enough"?** One wrap, or two changes between over and under. The wind asks for more.

## Rules that must always hold
1. Every crossing has exactly one strand on top, and it's the one that the weaver chose.
2. Nothing hangs in midair. A strand stays up only through wraps or alternating crossings that lead back to a twig.
3. My weaving never falls without a cause, and a gust leaves nothing that lacks the grip for it.
4. A pull never brings down a strand, or turns out a lodger, that I wasn't shown first.
5. While I'm in the tree, nobody else pulls my strands, or weaves through the blade in my beak.
6. Dry grass never takes a bend or a wrap.
7. A visitor moves in only to a closed ring that suits it, and otherwise says truly what's wrong.
