# Reviews

## 2027-01-09, of 8788989
I found no bug in the driver, and two in what README.md tells an application.

### What I tried
All of it was against the simulator.
- 120,000 commands told to reconnect, on 6,000 Readers with random cards, options, faults, wear, pulls, time limits and cancels. There was no panic, wrong reply, command run twice, false `not_run`, or voltage above what a card names.
- One lost, changed or bad-parity byte at each place in the first 18 frames of a reconnecting command, on four cards, with sizes around the block limits and bytes that look like headers (319,680 runs). No reply or run was wrong. All but 21 succeeded (see "One lost byte" below).
- The README's three examples of commands, in a separate program that adds the package. That program also sent 65,536 bytes after a reconnect, with a watcher and the largest time limit.
- The gaps that README.md and NOTES.md name. Those that could hurt are below.

### Bugs
1. **The README's `pay`, in "Getting a lost session back", can be wrong about a payment.** It says that it "returns whether the payment was made".
   - Input: a CRC card answers the payment with `90 00`, and the question about its receipt with the refusal `69 82`. The payment meets the faults `[:intact, :restart]`, so the card runs it and the reply is lost.
   - Right answer: it fails as `unknown`, since the card hasn't said what happened. A refusal is likely just then, as the card has forgotten its PIN and its selected file.
   - What it did: it returned `false`, though the card had run the payment. A counter that copies it would charge again.
   - It also returned `true` for a card that declined the payment with `69 85`, with no faults.
2. **The README's table of failures is wrong for a card that's pulled between commands** (minor).
   - Input: `connect()`, pull the card, and `transmit(…, reconnect: true)`. `is_connected()` is false before that call.
   - Right answer, by the table: `not_run` with `no_card`, since the slot is empty.
   - What it did: `not_run` with `card_removed`, and `no_card` only on the next call. The ticket allows that if the session counts as live, so the table may be what's wrong.

### For the owner to decide
The first four are known gaps, which I reproduced.
- **A 1.8 V card can still get 5 V.** With one stray byte before each greeting (`:crackle`), a plain `connect()` powered it eight times each at 1.8 V, 3 V and 5 V, though its greetings were whole. Random damage seldom does that: 0 of 5,000 cards got too much with a fifth of their bytes damaged, and 20 of 5,000 with half. Calling a scratched 1.8 V card old also gave it 5 V.
- **An XOR card can run or answer the wrong thing, with no warning.** A block for "pay 10" that arrived as a sound "pay 23" was run, and `transmit` succeeded. Four zero bytes passed for an empty reply.
- **A stuck card can hold a call that has no limit or watcher** for 51 days at 4 MHz with the usual block wait, and 1,619 days with the longest. NOTES.md says "weeks". Should there be a default time limit?
- **A later search can give a voltage that the card has ruled out.** A card that names 1.8 V and 5 V was connected at 1.8 V. After eight spoiled greetings, a reconnect gave it 3 V and then 5 V.
- **One lost byte can end an XOR card's session.** If a command or a reply ends in a 32-byte piece that has number 0 and starts with `1F`, and that block loses its first byte, the result is `unknown` with `poor_contact`. The `unknown` is true, but every other single fault that I tried was overcome.
- **An old error can decide a failure's cause.** A card's first request for time had one bad byte. It then asked 50 more times with no fault, and went silent. The cause was `poor_contact`, and without that one byte it's `card_silent`.

### The proofs
With Stet 20270105 and a new cache, the `stet prove --thorough` that `grade notes` runs didn't pass. The one claim left unproved was src/link.stet:270, `not has_said_stop_while_sending()`. `stet prove --thorough Link.finish_command` then proved it, and after that all 255 claims passed. So the claim holds, but its proof wasn't saved in proofs/found/, and a clean checkout may miss it again. I didn't repeat the run with a new cache.
