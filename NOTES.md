# Notes

## Open questions
- **What does the invented card speak?** SPEC.md doesn't say. It speaks a subset of ISO/IEC 7816-3's block protocol (T=1), with two additions, which PROTOCOL.md describes. A standard card only changes speed after a reset, which forgets the PIN and the command in progress, so this one also slows down on a break signal. And a standard card that loses power for a moment would run a repeated block again, so this one refuses blocks until a session is opened.
- **Should a card that can't be understood get a higher voltage?** It may be a scratched new card, or an old one that's short of power. It gets several tries at each voltage, and then the next one.
- **What if the card leaves halfway through its answer?** The outcome is unknown, since part of a reply doesn't say whether the command worked.

## Rules that must always hold
1. My card gets the lowest voltage first, never a lower one after a higher, and is fully powered down between any two tries.
2. My card never runs a command twice, however often a block is sent again.
3. If my card may have received a command and didn't answer it, I'm told that the outcome is unknown. "Not run" is always true.
4. The reply that I get is the one that my card gave, and my command never goes to the next person's card.
5. The line only runs at a speed that both the card and the reader can use.
6. Whatever a card sends, I get a reply or a precise failure. The driver doesn't crash or hang, and needs only one small block buffer in each direction.
