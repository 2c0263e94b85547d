# Reviews

## 2027-01-09, after the tip jar (4d90e66)

I played the release build in Chromium, by mouse, keys and emulated touch, from 320 to 1280 pixels
wide. I tried:

- The tip jar's cases 2 to 7, and a save that the build before it wrote.
- 1,250 peeps, with up to 24 shards, and 500 of them among random purchases, sales, pins and
  reloads. Each was checked against a separate model of the pay, and so were the ticket on the
  screen, the purse, Earned and the album. No payment was wrong.
- Double clicks, double taps and held keys in the shop and the ledger, and interrupted drags.
- Two tabs, a frozen tab, Back, tabs of older builds, full or blocked storage, and damaged saves.

### Bugs

**1. On a tablet, the clockwork moves the shop and the ledger, so a tap sells or buys the wrong
glass.**

- Input: an 820 by 1180 touch screen. The booth has the jar, the gas mantle, 8 reflections, six
  shards of different colors in the chamber, and a violet petal, an opal slab and a ruby gem in the
  drawer. Switch the clockwork on, open Shards and scroll to the drawer. Aim at the opal's Sell, and
  tap that spot 0.2 s after a peep is paid.
- Right answer: the button stays where it was, as it does on a phone, and the opal is sold. A sale
  has no question and no undo.
- What it did: on the ninth peep the ticket went from 13 lines to 10, and the drawer rose 63 pixels.
  The tap sold the ruby, which costs $37.50, for $18.75. At 768 by 1024 it sold the violet. In the
  shop, a tap meant for a 20¢ green petal bought a 60¢ lemon, and at 1100 by 800 a mouse's click
  meant for a rose bought an amber. At 820 by 1180 the buttons moved on most peeps, by up to 84 pixels.
- To see the move with no luck needed: take the ticket's three gems (green, aqua, amber) with 8
  reflections and the clockwork, at 820 by 1180. Switch it on and scroll to the rose petal's tile. The
  first peep moves the tile down 70 pixels, which is about a whole row.

**2. On a phone that's 320 pixels wide, prices and a large purse are cut off.** This one is small.

- Input: a 320 by 568 screen and a purse of $1,235.36, with the shop open.
- Right answer: every amount shows whole. The page's tests take that for a size that it supports.
- What it did: the last digit of $10.00, $24.00 and $50.00 is cut by its tile's edge, and the purse's
  by the screen's.

### For the owner to decide

- **Should the jar round every ticket?** The ticket says so, and the jar's tile names no exception,
  but README.md and the help leave out repeats of very poor views, to keep "repeat views earn less".
  With the jar and one pinned green gem, three turns paid 5¢, 2¢ and 1¢. With the starting glass it
  happened in 1 of 250 turns, and 5 of 250 nudges.
- **Going back to the build before the jar loses players' games.** Once a ticket has had change, that
  build warns that it can't read the save, and its first peep replaces it. The old text is kept as
  `booth.unread`, and isn't offered back.
- **README.md's two limits on tabs of older builds didn't happen.** With release builds, once a new
  tab had saved, the old one saved nothing, and said "Your changes couldn't be saved on this device".
  The jar, the pins and the commissions were kept, and only the old tab's own peeps were lost.
- **Start over leaves some things behind.** Over a save that can't be read, it saves nothing, so the
  warning stays, even after a reload, until the player plays on. Another tab's Best in Fair dialog
  stays open over the new booth. If the saved booth was already new, another tab's turn isn't stopped,
  and pays into it.
- At 1280 by 800, the notice of a new standing covers most of the jar's tile, as in case 6. It can be
  closed, but it doesn't go by itself while the pointer rests on it.

Two tabs that buy at the same instant still lose one purchase, and its money isn't taken. The owner
has accepted that, and the loss of the last minute in a crash, which I didn't try again.

### What's called proved

I made five slips together in a scratch copy, and `stet prove` still passed: the standing counted
fees, the fees were halved as they were added up, the crowd remembered 13 patterns (after
`stet accept`), the shards shared half of a peep's pay, and closing the help turned the tube. The
program has none of these faults, but README.md called each point proved, or seemed to. A slip that
erased the save from a dialog was refused.
