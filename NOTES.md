# Notes

## Rules that must always hold
1. My card gets the lowest voltage first, never a lower one after a higher, and is fully powered down between any two tries.
2. Once my card has shown that it's awake, it gets no more voltage unless its own greeting, heard twice, allows it, or the application says that it's an old card. Calling it old never gives it more than it has named.
3. My card never runs a command twice, however often a block is sent again.
4. If my card may have received a command and didn't answer it, I'm told that the outcome is unknown. "Not run" is always true. Whatever the damage, I'm never told it once the reader has heard my card start a reply to this command.
5. The reply that I get is the one that my card gave, and my command never goes to the next person's card.
6. If my card keeps an even pace, a block with a byte too many never becomes part of my reply.
7. The line only runs at a speed that both the card and the reader can use.
8. Whatever a card sends, I get a reply or a precise failure. The driver doesn't crash or hang, and needs only one small block buffer in each direction.
9. Whatever the card does, a call that's out of time or cancelled comes back within 400,000 cycles, power-down included, even if it's a command that reconnects. Only a frame that's already going out, and the watcher's own time, come on top.
10. If I'm told `sending` and say stop, my command hasn't run.
11. A command only powers my card up if it's told to reconnect and has no session. It then reconnects at most once, before any of it goes out.
12. Noise never costs my card the time that it was given. Only a time limit or a watcher can cut that short.

Rules 3 to 5 suppose that no damage passes for a sound block, except where they say otherwise. All of them suppose that a watcher returns, and leaves the slot alone.

## Other rules
**Voltages and greetings**
- A search that stops at an awake card's limit fails as it would have if there were no higher voltage.
- A greeting only counts as given twice if that's at one voltage in one search, with no other sound one between. Once it has raised the limit, being awake at a lower voltage doesn't bring it down again.
- One sound greeting is enough to rule a voltage out for the rest of that search. But a card that asks for more may be powered again at the one that's too low, until it has asked twice or its tries are used.
- Two sound greetings that agree outweigh one of an unsupported kind, which otherwise ends the search. An unsupported greeting's voltages aren't read, so they don't count as named.
- A reconnect doesn't call the card old, even if the last `connect` did. It goes by the greeting that it hears, without comparing it with the last session's.

**Speed**
- The speed is at least halved after three errors in a row, or when more than a fifth of the tries keep failing. It never goes below the opening speed for that, and a card with a fixed speed keeps it.
- If three tries at one speed offer go unanswered, the session carries on at the opening speed.

**Tries and time**
- Until the card's block wait or its granted time is over, the reader asks again after noise without using a try, and asking doesn't extend that time. Four zero bytes that aren't the piece that it expects count as noise. On a step's last try it doesn't ask again, but listens until the card's time is over, and for at least a block wait.
- When a step's tries are used, the reason is the latest error since the card's last good answer, and a request for time is a good answer. It's `card_silent` only if there has been nothing but silence since, or four zero bytes that didn't count.
- A reconnect and its command each have `max_time_requests` to themselves, and a repeated request counts as a new one. So if only the grants are damaged, the speed doesn't drop and the failure is `too_slow`. That limit is a count and not a time, so a stuck card that asks for the largest factor can take years to reach it.

**Blocks and outcomes**
- A failure counts as unknown from the moment that a command's last piece is about to go out, even if the card then says that it didn't get it. That lasts through the silence that has to follow the reply, since a card that leaves then looks just like one whose reply was cut off.
- An early reply has to have the expected number. The reader has heard it once it has a sound block and 22 bits of silence.
- Four zero bytes only count as an XOR card's block if it gives them again in answer to the reader's very next block. Asking for that isn't an error, so it uses no try and doesn't lower the speed.
- After a sound block, the reader listens for as long as the longest time from one of its bytes to the next. That's at least 22 bits, and at most the byte wait or twice the average, and it mustn't make a long reply take over 10% longer than 22 bits alone would. The whole byte wait after an XOR card's short piece is about 0.8 s at 4 MHz, if the card announces no wait of its own.

**Stopping**
- A speed offer and a break count as frames, so a stopped call doesn't start one.
- `no_card`, `not_connected` and `card_removed` come before `cancelled`, and that comes before `timed_out`. A call that runs out of tries and of time together is `timed_out`.
- A wait that's cut short isn't silence, so it doesn't end a greeting or a reply. What a stopped connect has heard, even just a mark, counts toward later voltage limits.
- A wait that ends within 100,000 cycles after the time limit may still be finished. The wait for a mark, and the 22 bits of silence after a frame, always are.
