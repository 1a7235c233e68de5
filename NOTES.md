# Notes

## Open questions
- Should a command be `unknown` if four zero bytes answer one of its leading pieces, and the card then leaves, goes silent or is stopped before it gives them again? For now it's `not_run`, since they don't count as a block. But they may have been an empty reply to half a command (rule 12).

## Rules that must always hold
1. My card gets the lowest voltage first, never a lower one after a higher, and is fully powered down between any two tries.
2. My card never runs a command twice, however often a block is sent again. This supposes that no damage passes for a sound block.
3. If my card may have received a command and didn't answer it, I'm told that the outcome is unknown. "Not run" is always true. This supposes that no damage passes for a sound block.
4. The reply that I get is the one that my card gave, and my command never goes to the next person's card. This supposes that no damage passes for a sound block.
5. The line only runs at a speed that both the card and the reader can use.
6. Whatever a card sends, I get a reply or a precise failure. The driver doesn't crash or hang, and needs only one small block buffer in each direction.
7. Once my card has shown that it's awake, it gets no more voltage unless its own greeting, heard twice, allows it, or the application says that it's an old card.
8. Calling a card old never gives it more than it has named.
9. Whatever the card does, a call that's out of time or cancelled comes back within 400,000 cycles, power-down included, even if it's a command that reconnects. Only a frame that's already going out, and the watcher's own time, come on top.
10. If I'm told `sending` and say stop, my command hasn't run.
11. A command only powers my card up if it's told to reconnect and has no session. It then reconnects at most once, before any of it goes out.
12. Once the reader has heard my card start a reply to this command, I'm never told that it didn't run.
13. If my card keeps an even pace, a block with a byte too many never becomes part of my reply.
14. Noise never costs my card the time that it was given. Only a time limit or a watcher can cut that short.

All of them suppose that a watcher returns, and leaves the slot alone.

## Other rules
- The card speaks what PROTOCOL.md describes: a subset of ISO/IEC 7816-3's block protocol (T=1), with two additions. It slows down on a break signal, so that it keeps its PIN and the command in progress. And it refuses blocks until a session is opened, so that a moment without power can't make it run a repeated block again.
- A session only starts on a greeting that has been heard twice, so the card is powered at least twice.
- A card is awake at a voltage once the first byte after a reset is the undamaged mark of either convention, whatever follows. Silence doesn't count, and nor does any other first byte.
- Until a card is taken out, it gets nothing above the lowest voltage at which it has been awake. A search that stops at that limit fails as it would have if there were no higher voltage.
- That limit only rises when the card gives the same sound greeting twice, at one voltage in one search, with no other sound one between. It's then the most that this greeting names, or the voltage at which it was given if it names none. Being awake at a lower voltage doesn't bring it down again.
- A `connect` that calls the card old ignores that limit, but what it hears counts for later connects. The limits below hold for both kinds of connect.
- A card whose greeting rules out a voltage isn't given it later in that search, even if that greeting was only heard once. The next two rules are the exceptions.
- A card that asks for more voltage may be powered again at the one that's too low, to confirm its greeting, until it has asked twice or its tries are used.
- Two sound greetings that agree outweigh one of an unsupported kind, which otherwise ends the search. An unsupported greeting's voltages aren't read, so they don't count as named.
- Until a card is taken out, no later `connect` gives it more than the most that it has named, even in one sound greeting. If it names none, that's the voltage at which it answered. So after a misheard greeting, a card may have to be put in again.
- The speed is at least halved after three errors in a row, or when more than a fifth of the tries keep failing. It never goes below the opening speed for that, and doesn't rise again until the next `connect`. A card with a fixed speed keeps it.
- A damaged block can't be told from noise. So until the card's block wait or its granted time is over, the reader asks again without using a try, though the speed may drop. Asking doesn't extend that time. The same goes for four zero bytes that aren't the piece that it expects.
- On a step's last try, the reader doesn't ask again after noise. It listens until the card's time is over, and for at least a block wait.
- When a step's tries are used, the reason is the latest error since the card's last good answer, and a request for time is one. It's `card_silent` only if there has been nothing but silence since, or four zero bytes that didn't count.
- If three tries at one speed offer go unanswered, the session carries on at the opening speed.
- A failure counts as unknown from the moment that a command's last piece is about to go out, even if the card then says that it didn't get it.
- If the card leaves halfway through its answer, the outcome is unknown. So it is if the card leaves during the silence that has to follow its reply, since that looks just like a reply that was cut off.
- A repeated request for time counts as a new one, against `max_time_requests`. So if only the grants are damaged, the speed doesn't drop and the failure is `too_slow`. That limit is a count and not a time, so a stuck card that asks for the largest factor can hold the reader for weeks, unless it's pulled, or the call has a time limit or is cancelled.
- If the card starts a reply, with the expected number, before the last piece has gone out, the command is `unknown` with `protocol_error`. The reader has heard that start once it has a sound block and 22 bits of silence.
- Cards with only the XOR checksum are served, though damage to two bytes of a block can cancel out. It's for the application to refuse such a card a payment.
- Four zero bytes only count as an XOR card's block if it gives them again in answer to the reader's very next block. Asking for that isn't an error, so it uses no try and doesn't lower the speed.
- With a card that uses the XOR checksum, a reply that ends in a short block takes one byte wait longer, to be sure that it wasn't cut off. That's about 0.8 s at 4 MHz if the card announces no wait of its own.
- After any other sound block, the reader listens for as long as the longest time from one of its bytes to the next. That's at least 22 bits, and at most the byte wait or twice the average. It mustn't make a long reply take over 10% longer than 22 bits alone would.
- A time limit counts every cycle from the start of its own call, including the watcher's, and a request for time doesn't extend it. The call stops with `timed_out` once it's reached, and never sooner.
- A watcher is asked before each power-up and each block, and at least every 400,000 cycles, not counting a frame that's going out. Once it says stop, the call stops with `cancelled`, and doesn't ask again.
- A stopped call starts no frame or power-up. A speed offer and a break count as frames.
- A stopped command is `not_run` if its last piece never went out, and otherwise `unknown`. The session only stays if nothing at all went out for it, not counting a reconnect that succeeded. A stopped connect or reconnect never leaves one.
- `no_card`, `not_connected` and `card_removed` come before `cancelled`, and that comes before `timed_out`. A call that runs out of tries and of time together is `timed_out`.
- A wait that's cut short isn't silence, so it doesn't end a greeting or a reply. What a stopped connect has heard, even just a mark, counts toward later voltage limits.
- A call whose work and checks are done succeeds, even if it's late. The driver listens for up to 100,000 cycles at a time, so a wait that ends within that long after the limit may still be finished. The wait for a mark, and the 22 bits of silence after a frame, always are.
- A command can only get back a session that a command lost, by failing or being stopped. If the Reader has never connected, if the application's last `connect` failed, or if it has disconnected since, the command is `not_run` with `not_connected`. A reconnect that fails can be tried again.
- A reconnect is only for the card that the application connected, while it stays in the slot, since the board can't tell one that's put back from the next person's. Otherwise the command is `not_run` and powers nothing up, with `no_card` if the slot is empty and `card_removed` if there's a card in it.
- A reconnect counts as a plain `connect` in every rule on voltages, greetings and speed, even if the card was called old before. It goes by the greeting that it hears, without comparing it with the last session's.
- A command's time limit and watcher cover its reconnect too. The reconnect and the command each have `max_time_requests` to themselves.
