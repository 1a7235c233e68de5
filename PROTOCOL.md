# The card's protocol
The card is invented. It speaks a subset of ISO/IEC 7816-3's block protocol (T=1), and the standard's names are in parentheses. Times are in cycles of the card's clock, or in bits at the current speed. The line is half duplex, and the card only speaks when it's spoken to. The reader leaves 22 bits of silence before it answers.

## Power
The reader turns on the supply, the data contact and the clock, and 400 cycles later ends the reset. The card starts its greeting within 40,000 cycles. To power down, the reader turns off reset, clock, data and supply, in that order, and leaves them off for at least 10 ms.

## Greeting (ATR)
A greeting has at most 33 bytes, and is sent at the opening speed of 372 cycles a bit, with at most 9,600 bits between its bytes.

| Part | What it holds |
|-|-|
| Mark | `3B` for the direct convention, or `3F` for the inverse one |
| Groups | Each starts with a byte whose bits `10`, `20` and `40` say which of the parameters a, b and c follow, and whose bit `80` says that another group does. Its low half is the group's topic, or in the first group the label's size |
| Label | Up to 15 bytes of the issuer's own |
| Checksum | The XOR of everything after the mark. It's absent if no topic but 0 is named |

| Group | a | b | c |
|-|-|-|-|
| The first | The code of the fastest divider (Fi, Di) | Ignored | Extra guard bits after each byte. 255 means one fewer than usual |
| The second, whose topic has to be 1 | If present, the speed is fixed at that divider. Its low five bits have to be 1 | Ignored | Ignored |
| The next with topic 1 | The largest payload, 1 to 254 (default 32) | The exponents of the block wait (high half, 0 to 9, default 4) and the byte wait (default 13) | Bit `01` chooses the CRC |
| The next with topic 15 | Voltages: `04` for 1.8 V, `02` for 3 V and `01` for 5 V | Ignored | Ignored |

## Speed (PPS)
A divider says how many cycles a number of bits take. In its code, the high half chooses the cycles and the low half the bits. The blank ones are reserved.

| Half | 0 | 1 | 2 | 3 | 4 | 5 | 6 | 7 | 8 | 9 | A | B | C | D |
|-|-|-|-|-|-|-|-|-|-|-|-|-|-|-|
| Cycles | 372 | 372 | 558 | 744 | 1116 | 1488 | 1860 | | | 512 | 768 | 1024 | 1536 | 2048 |
| Bits | | 1 | 2 | 4 | 8 | 16 | 32 | 64 | 12 | 20 | | | | |

A card with a fixed speed changes to it after its greeting. Any other, while it's at the opening speed, may be offered a divider whose two numbers are each at most its own, by `FF 11 code XOR`. Within 9,600 bits it either repeats the offer and changes speed, or refuses with `FF 01 FE` and waits for another. It ignores a damaged offer.

**The break isn't in the standard,** and nor is a second offer. When the reader holds the line low for 24 opening bits, the card returns to the opening speed, unless its speed is fixed. It keeps everything else, including its block numbers and the command in progress.

## Blocks
A block is `00`, a control byte, the payload's size, the payload, and a checksum of all those. The checksum is their XOR, or their CRC-16/X.25 with its low byte first. The card's payloads have at most 32 bytes.

| Block | Control byte | Payload |
|-|-|-|
| Data (I) | `00`, plus `40` if its number is 1, plus `20` if more follow | A piece of a command or a reply. Only a last piece may be empty |
| Ready (R) | `80`, plus `10` if the sender expects data block 1 next. The card may add 1 or 2 after an error | None |
| More time (WTX request), from the card | `C3` | A factor for its next block wait. 0 counts as 1 |
| Granted (WTX response), from the reader | `E3` | The same |
| Open (IFS request), from the reader | `C1` | `20`, the largest payload that the reader takes |
| Opened (IFS response), from the card | `E1` | The same |
| Closed, from the card | `C5` | None |

Each side numbers its data blocks 0, 1, 0 and so on, from the reset. It answers a piece that has more after it with Ready. The card runs a command when it accepts the last piece, and answers with the first piece of the reply. A reply has at most 65,538 bytes.

The card starts each answer within 11 bits and 2^(block exponent) × 960 × 372 cycles, and leaves at most 11 + 2^(byte exponent) bits between its bytes.

## Errors
When the reader gets no answer that it can use, it sends Ready. It only sends a data block again if the card's Ready names that block, and then sends it unchanged.

| The card hears | It sends |
|-|-|
| Anything but Granted, after it has asked for more time | The request again |
| A damaged block, or a data block with the wrong number, which it discards | Ready |
| A Ready that names its latest data block | That block again |
| A Ready that names its next data block | The reply's next piece, or Ready if there's none |

There's no way to reset the numbers, short of a power-down, since a repeated block would then look new. Nor is there a way to abort a chain.

**The Closed block isn't in the standard.** A worn supply contact can restart the card without the reader knowing, and its numbers then start again. So after any reset, the card answers every sound block with Closed until it gets Open. The reader only sends Open as it connects.
