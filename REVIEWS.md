# Reviews

## 2027-01-09, of 8788989
I found no bug in the driver, and two in what README.md tells an application.

### What I tried
All of it was against the simulator.
- 120,000 commands told to reconnect, on 6,000 Readers with random cards, options, faults, wear, pulls, time limits and cancels. There was no panic, wrong reply, command run twice, false `not_run`, or voltage above what a card names.
- One lost, changed or bad-parity byte at each place in the first 18 frames of a reconnecting command, on four cards, with sizes around the block limits and bytes that look like headers (319,680 runs). No reply or run was wrong. All but 21 succeeded (see "One lost byte" below).
- The README's three examples of commands, in a separate program that adds the package. That program also sent 65,536 bytes after a reconnect, with a watcher and the largest time limit.
- The gaps that README.md and NOTES.md name. Those that could hurt are below.

### Bugs
1. **The README's `pay`, in "Getting a lost session back", can be wrong about a payment.** It says that it "returns whether the payment was made".
   - Input: a CRC card answers the payment with `90 00`, and the question about its receipt with the refusal `69 82`. The payment meets the faults `[:intact, :restart]`, so the card runs it and the reply is lost.
   - Right answer: it fails as `unknown`, since the card hasn't said what happened. A refusal is likely just then, as the card has forgotten its PIN and its selected file.
   - What it did: it returned `false`, though the card had run the payment. A counter that copies it would charge again.
   - It also returned `true` for a card that declined the payment with `69 85`, with no faults.
2. **The README's table of failures is wrong for a card that's pulled between commands** (minor).
   - Input: `connect()`, pull the card, and `transmit(…, reconnect: true)`. `is_connected()` is false before that call.
   - Right answer, by the table: `not_run` with `no_card`, since the slot is empty.
   - What it did: `not_run` with `card_removed`, and `no_card` only on the next call. The ticket allows that if the session counts as live, so the table may be what's wrong.

### For the owner to decide
The first four are known gaps, which I reproduced.
- **A 1.8 V card can still get 5 V.** With one stray byte before each greeting (`:crackle`), a plain `connect()` powered it eight times each at 1.8 V, 3 V and 5 V, though its greetings were whole. Random damage seldom does that: 0 of 5,000 cards got too much with a fifth of their bytes damaged, and 20 of 5,000 with half. Calling a scratched 1.8 V card old also gave it 5 V.
- **An XOR card can run or answer the wrong thing, with no warning.** A block for "pay 10" that arrived as a sound "pay 23" was run, and `transmit` succeeded. Four zero bytes passed for an empty reply.
- **A stuck card can hold a call that has no limit or watcher** for 51 days at 4 MHz with the usual block wait, and 1,619 days with the longest. NOTES.md says "weeks". Should there be a default time limit?
- **A later search can give a voltage that the card has ruled out.** A card that names 1.8 V and 5 V was connected at 1.8 V. After eight spoiled greetings, a reconnect gave it 3 V and then 5 V.
- **One lost byte can end an XOR card's session.** If a command or a reply ends in a 32-byte piece that has number 0 and starts with `1F`, and that block loses its first byte, the result is `unknown` with `poor_contact`. The `unknown` is true, but every other single fault that I tried was overcome.
- **An old error can decide a failure's cause.** A card's first request for time had one bad byte. It then asked 50 more times with no fault, and went silent. The cause was `poor_contact`, and without that one byte it's `card_silent`.

### The proofs
With Stet 20270105 and a new cache, the `stet prove --thorough` that `grade notes` runs didn't pass. The one claim left unproved was src/link.stet:270, `not has_said_stop_while_sending()`. `stet prove --thorough Link.finish_command` then proved it, and after that all 255 claims passed. So the claim holds, but its proof wasn't saved in proofs/found/, and a clean checkout may miss it again. I didn't repeat the run with a new cache.

## 2027-01-09, a second review, of 408639f
I found one bug in the driver, and two minor ones in the simulator. The first review's two bugs are still in README.md.

### What I tried
The first review used the simulator, and lost or changed bytes. So I wrote a board and a card of my own from PROTOCOL.md, in a separate program, and added bytes too. That card answers at once, at random or at the last moment, and its faults come by the clock.
- 200,000 greetings of random shape, up to 33 bytes, built from a known answer, with random speeds missing from the board or refused by the card. Each gave the right fields, voltage, speed and reply, or a true `no_common_speed`.
- 876,000 commands with stray bytes, gaps in the contact, restarts whose greeting is heard, blank data, small options or time limits. CRC cards had no wrong reply, wrong run or false `not_run`. XOR cards had all three (see below). No card ran two commands in one call.
- A clock that wraps around during a call, with time limits, and with watchers that take up to 500,000 cycles. No call timed out early. With no slow watcher, each came back within 190,000 cycles of its stop or its last frame.
- The demo and the benchmark, which both run.

### Bugs
Each input is for the project's own simulator, with the faults set after `connect()`.

1. **One stray byte can change an XOR card's reply or cut it short, and `transmit` succeeds.**
   - Input: `second_generation`, and the command `Tax owed: 1250 eur for 2026, pay in March`, which it echoes. With `f = second_generation.block(0x20, command[..32])`, the faults are `[:intact, :intact, :intact, :replaced(concat([f[..13], "3", f[13..]]))]`. So every byte of the card's arrives undamaged, with one more among them.
   - Right answer: the card's own reply, or a failure. That frame is a byte longer than it announces, and its last byte comes within the card's byte wait. README.md and NOTES.md warn of damage to two bytes and of four zero bytes, but not of a single fault.
   - What it did: it returned `Tax owed: 31250 eur for 2026, pa in March` and `90 00`. The session went on as if nothing had happened.
   - Another input: the card replies with 64 bytes of `FF` and `90 00`, as for a blank file, and a stray `00` comes just before its first block. `transmit` returned 32 bytes, `20` and 31 of `FF`, in place of 66.
   - It takes a full 32-byte block, a card that pauses for over 22 bits between bytes, as `first_generation` and `second_generation` do, and a stray byte with good parity that equals the block's checksum. Random stray bytes gave 55 wrong replies in 180,000 commands, on very noisy lines.
2. **The simulator's `:late` isn't late if the model has an `answer_delay`** (minor).
   - Input: `Model { answer_delay: 1000, has_crc: true, wait_code: 0x43 }`, the command `read`, and `[:intact, :late]`.
   - Right answer: "The card misses its deadline", which is 5.7 million cycles, as it does with no `answer_delay`.
   - What it did: it answered 500 cycles later than usual. An application's test of a late card would pass without meeting one.
3. **The simulator panics on a `pull_at` that's far in the future** (minor).
   - Input: `board.pull_at = u64.max_value()`, and any command.
   - Right answer: the reply, since the clock never reaches that.
   - What it did: it stopped with `Convert` at simulator.stet:201.

### For the owner to decide
- **With an XOR card, blank data makes the "four zero bytes" gap easy to hit, and it can make `not_run` false.** A middle piece with number 0 and 32 zeros is `00 20 20` and 33 zeros. If the contact drops out until its last four bytes, those are a sound, empty last piece.
  - Writing: `second_generation` got `00 D6 00 00 80` and 128 zeros, with four `:intact` and then `:replaced([0, 0, 0, 0])`. It ran the first 64 bytes as a command and answered, and the driver said `not_run` with `protocol_error`. Should hearing a reply too early make that `unknown`?
  - Reading: a reply of 64 zeros and `90 00` came back empty, as a success. With frequent dropouts, 180,000 commands gave 9,176 wrong replies on zeros, and one on random data.
- **Stray bytes can cut the power to a card that's working within its granted time.** My copy of `first_generation` was granted a factor of 255 and needed 60 s. Twelve stray bytes, about 2 s apart, had it powered down after 24 s, as `unknown` with `poor_contact`. README.md warns of half-written data only for a stopped call. On the faster cards, three such bytes left the session at the opening speed, 12 or 32 times slower.
- **Damaged grants never lower the speed,** as NOTES.md says. `third_generation` asked for time once, and each grant then had a bad byte. The driver tried 12,000 times at full speed, for 72 minutes at 4 MHz, and blamed the card with `too_slow`. SPEC.md asks for a slower speed on poor contacts, and for a precise failure.

### The proofs
As in the first review, the `stet prove --thorough` that `grade notes` runs failed once on a new cache, this time on a busy machine. It didn't say which claim. A second run proved all 255 in 7 minutes, and `grade notes` then passed. That run needed the longer search for src/link.stet:161, src/power.stet:200 and 305, and proved.stet:51, and was slow on src/link.stet:270. I ran both in a scratch copy, and kept none of their changes to proofs/found/.
