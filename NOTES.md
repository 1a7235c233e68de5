# Notes

## Open questions
- **Should a card that can't be understood get a higher voltage?** It may be a scratched new card, or an old one that's short of power. It gets eight tries at each voltage, and then the next one, unless even one sound greeting accepts the present voltage. So a simulated card whose most is 3 V gets 5 V in 4% of first searches when a tenth of its bytes are damaged, and in 62% when a fifth are. The alternative is to stop at the first voltage that brings any bytes, which turns away an old card that garbles them when it's short of power.
- **Is an older card's XOR good enough for rules 2 to 4?** Damage to two bytes can cancel out: the card runs "pay 23" for "pay 10", or a reply changes in the same way, and `transmit` succeeds. Four zero bytes also pass for an empty reply. The driver accepts such cards. It could ask for each piece of a reply twice, at half the speed, but nothing in this protocol can protect a command. The alternatives are to refuse a card whose greeting has no CRC, or to sign what matters.
- **Should a request for time say whether it's a repeat?** A card repeats its request if the grant is damaged, and that looks just like a new one. So repeats count against `max_time_requests`, and if only the grants are damaged, the speed never drops and the failure is `too_slow`. To tell them apart, the card would have to number its requests. The limit is also a count and not a time, so a stuck card that asks for the largest factor can hold the reader for weeks, until it's pulled.
- **Should one greeting of an unsupported kind always end the search?** It does, unless two others agree on a higher voltage. Its own voltages aren't read, so the card may then get more than it named. The alternative is to stop at once, but one lost byte can make a good card's greeting look like that.
- **May a card that asks for a higher voltage be powered again at the one that's too low?** Yes, until it has asked twice or its tries are used. These notes used to say that a voltage which a greeting rules out is never given again, and also that a greeting has to be heard twice. For this card both can't hold, and moving up at once would let one misheard greeting give a 1.8 V card 5 V. Too low a voltage does no harm.
- **What does the invented card speak?** SPEC.md doesn't say. It speaks a subset of ISO/IEC 7816-3's block protocol (T=1), with two additions, which PROTOCOL.md describes. A standard card only changes speed after a reset, which forgets the PIN and the command in progress, so this one also slows down on a break signal. And a standard card that loses power for a moment would run a repeated block again, so this one refuses blocks until a session is opened.
- **What if the card leaves halfway through its answer?** The outcome is unknown, since part of a reply doesn't say whether the command worked. So it is if the card leaves during the silence that has to follow its reply, since that looks just like a reply that was cut off.

## Rules that must always hold
1. My card gets the lowest voltage first, never a lower one after a higher, and is fully powered down between any two tries.
2. My card never runs a command twice, however often a block is sent again.
3. If my card may have received a command and didn't answer it, I'm told that the outcome is unknown. "Not run" is always true.
4. The reply that I get is the one that my card gave, and my command never goes to the next person's card.
5. The line only runs at a speed that both the card and the reader can use.
6. Whatever a card sends, I get a reply or a precise failure. The driver doesn't crash or hang, and needs only one small block buffer in each direction.

## Other rules
- A session only starts on a greeting that has been heard twice, so the card is powered at least twice.
- A card whose greeting rules out a voltage isn't given it later in that search, even if that greeting was only heard once. The exceptions, for a card that asks for more and for an unsupported greeting, are among the open questions.
- Until a card is taken out, no later `connect` gives it more than the most that it has named. If it names none, that's the voltage at which it answered. So after a misheard greeting, a card may have to be put in again.
- The speed is at least halved after three errors in a row, or when more than a fifth of the tries keep failing. It never goes below the opening speed for that, and doesn't rise again until the next `connect`. A card with a fixed speed keeps it.
- If three tries at one speed offer go unanswered, the session carries on at the opening speed.
- A failure counts as unknown from the moment that a command's last piece is about to go out, even if the card then says that it didn't get it.
- With a card that uses the XOR checksum, a reply that ends in a short block takes one byte wait longer, to be sure that it wasn't cut off. That's about 0.8 s at 4 MHz if the card announces no wait of its own.
