# Reviews

## 2027-01-09, after the tip jar (4d90e66)

I played the release build in Chromium, by mouse, keys and emulated touch, from 320 to 1280 pixels
wide. I tried:

- The tip jar's cases 2 to 7, and a save that the build before it wrote.
- 1,250 peeps, with up to 24 shards, and 500 of them among random purchases, sales, pins and
  reloads. Each was checked against a separate model of the pay, and so were the ticket on the
  screen, the purse, Earned and the album. No payment was wrong.
- Double clicks, double taps and held keys in the shop and the ledger, and interrupted drags.
- Two tabs, a frozen tab, Back, tabs of older builds, full or blocked storage, and damaged saves.

### Bugs

**1. On a tablet, the clockwork moves the shop and the ledger, so a tap sells or buys the wrong
glass.**

- Input: an 820 by 1180 touch screen. The booth has the jar, the gas mantle, 8 reflections, six
  shards of different colors in the chamber, and a violet petal, an opal slab and a ruby gem in the
  drawer. Switch the clockwork on, open Shards and scroll to the drawer. Aim at the opal's Sell, and
  tap that spot 0.2 s after a peep is paid.
- Right answer: the button stays where it was, as it does on a phone, and the opal is sold. A sale
  has no question and no undo.
- What it did: on the ninth peep the ticket went from 13 lines to 10, and the drawer rose 63 pixels.
  The tap sold the ruby, which costs $37.50, for $18.75. At 768 by 1024 it sold the violet. In the
  shop, a tap meant for a 20¢ green petal bought a 60¢ lemon, and at 1100 by 800 a mouse's click
  meant for a rose bought an amber. At 820 by 1180 the buttons moved on most peeps, by up to 84 pixels.
- To see the move with no luck needed: take the ticket's three gems (green, aqua, amber) with 8
  reflections and the clockwork, at 820 by 1180. Switch it on and scroll to the rose petal's tile. The
  first peep moves the tile down 70 pixels, which is about a whole row.

**2. On a phone that's 320 pixels wide, prices and a large purse are cut off.** This one is small.

- Input: a 320 by 568 screen and a purse of $1,235.36, with the shop open.
- Right answer: every amount shows whole. The page's tests take that for a size that it supports.
- What it did: the last digit of $10.00, $24.00 and $50.00 is cut by its tile's edge, and the purse's
  by the screen's.

### For the owner to decide

- **Should the jar round every ticket?** The ticket says so, and the jar's tile names no exception,
  but README.md and the help leave out repeats of very poor views, to keep "repeat views earn less".
  With the jar and one pinned green gem, three turns paid 5¢, 2¢ and 1¢. With the starting glass it
  happened in 1 of 250 turns, and 5 of 250 nudges.
- **Going back to the build before the jar loses players' games.** Once a ticket has had change, that
  build warns that it can't read the save, and its first peep replaces it. The old text is kept as
  `booth.unread`, and isn't offered back.
- **README.md's two limits on tabs of older builds didn't happen.** With release builds, once a new
  tab had saved, the old one saved nothing, and said "Your changes couldn't be saved on this device".
  The jar, the pins and the commissions were kept, and only the old tab's own peeps were lost.
- **Start over leaves some things behind.** Over a save that can't be read, it saves nothing, so the
  warning stays, even after a reload, until the player plays on. Another tab's Best in Fair dialog
  stays open over the new booth. If the saved booth was already new, another tab's turn isn't stopped,
  and pays into it.
- At 1280 by 800, the notice of a new standing covers most of the jar's tile, as in case 6. It can be
  closed, but it doesn't go by itself while the pointer rests on it.

Two tabs that buy at the same instant still lose one purchase, and its money isn't taken. The owner
has accepted that, and the loss of the last minute in a crash, which I didn't try again.

### What's called proved

I made five slips together in a scratch copy, and `stet prove` still passed: the standing counted
fees, the fees were halved as they were added up, the crowd remembered 13 patterns (after
`stet accept`), the shards shared half of a peep's pay, and closing the help turned the tube. The
program has none of these faults, but README.md called each point proved, or seemed to. A slip that
erased the save from a dialog was refused.

## 2027-01-09, a second look (c145c0a)

The program hasn't changed since the review above, so its two bugs are still open. I played the
release build in Chromium, by mouse, keys and emulated touch, and looked where that review didn't.
These behaved:

- The ledger's Seen, Mud and Adds, against a separate model, at eight points in a clockwork run of
  2,190 peeps with its clock sped up. Memory and the save's size held steady, and every column sorts.
- 36 prints, with all six pairs of mirrors and up to 24 shards. Mud is drawn where the rules put it,
  in every sector. Each of 120 taps on the chamber took the right shard, or none.
- All ten commissions, in order, with their ticks, their fees and the rosette.
- The keys after a purchase or a sale, and with Ctrl, Alt or Caps Lock. Storage cleared in mid-turn.
- Sixteen windows from 320 to 2560 pixels wide, and larger fonts, which cut off no text but bug 2's.
- Turns of 24 shards on a slowed processor.

I also scrolled with the clockwork on, and closed the dialogs in various ways, which found these.

### Bugs

**3. The clockwork moves Sell and the shop on a laptop and on a phone too.** This is the harm of bug
1, in layouts that the review above took to be safe. Here the whole page scrolls by itself.

- Input, on a laptop: a 1280 by 800 window. The booth has the jar, the gas mantle, 12 reflections, a
  shard of each color in the chamber, and a violet petal, an opal slab and a ruby gem in the drawer.
  Switch the clockwork on, open Shards, and turn the wheel to the foot of the page. Aim at the opal's
  Sell, and click that spot 0.2 s after a peep is paid.
- Input, on a phone: the same booth with $60, at 390 by 844. Switch the clockwork on, and scroll down
  to the shop until the ticket's "Paid" line is just leaving the top of the screen. Aim at the amber
  petal, and tap in the same way.
- Right answer: the buttons stay where they were, so the opal is sold and the amber is bought. A sale
  has no question and no undo, and a wrong purchase sells back for only half.
- What it did: on the laptop, the drawer moved on 19 of 69 peeps. When a ticket of 14 lines followed
  one of 12, it rose 42 pixels, and the click sold the ruby, which costs $37.50, for $18.75. On the
  phone the shop rose 63 pixels, and the tap meant for a 20¢ amber bought a $1.60 rose.
- On a phone it depends on where the scroll stops. With the top of "Paid" 10 pixels above the screen's
  edge, the shop moved on 8 of 10 peeps, by up to 105 pixels, and as often at 412 by 915. With that
  line 50 pixels lower it held still, and I never saw it move at 360 by 640.

**4. Closing a dialog with a double click turns the tube, and so changes the saved game.**

- Input: a 1440 by 900 window, and a booth with five loose shards and one peep. Open its page in the
  album, and double-click just above the dialog, where the kaleidoscope shows behind it.
- Another input: in that window, win Best in Fair, and double-click "Keep the booth open". A booth
  that wins on its next peep is given under bug 5.
- Right answer: the dialog closes, and nothing else happens. README.md says that closing a dialog never
  changes the saved game. That's so when the second click lands on Turn, Nudge, the chamber or a tile.
- What it did: the dialog closed, the tube turned, and a second peep was paid and saved. A turn throws
  every loose shard, so a view that the player meant to pin or nudge is gone for good. The prize's
  button did the same at 1536 by 864 and 1920 by 950, and a double tap above the album's page did at
  820 by 1180. A single click outside the dialog is safe.

**5. The next press of Turn or Nudge can dismiss Best in Fair unseen.** This one is small.

- Input: a booth with 24 reflections, the arc lamp, the mayor next in line and three pinned slabs,
  numbered 1 to 3: ruby at (−5, 635) and 2 radians, opal at (−94, 882) and 2 radians, and violet at
  (−71, 348) and 3 radians. At 390 by 664, tap Turn, and tap it again 1.65 s later, just after the
  tube has stopped.
- Right answer: the prize stays up. It's the game's goal and is shown only once, and
  views/renown.stet says that pressing Turn as it opens "mustn't dismiss it unseen".
- What it did: the tap landed on "Keep the booth open", and the prize was gone after 0.24 s on the
  screen. So it was at 360 by 640 and 320 by 568, and with two clicks on Nudge, 0.85 s apart, at 1366
  by 768, 1440 by 790 and 1536 by 730. It stayed up at 1280 by 800. The standing and the pay are kept.

### For the owner to decide

- **Should thin glass that plainly shows earn something?** README.md says that glass is measured on a
  grid of spots, and a shard can lie between them. With 24 reflections, pin a lone ruby sliver, no. 1,
  at (122, 376) and 1.71 radians. The eyepiece shows twelve bright red darts, but the chamber says "0
  of 1 in the wedge", and the viewer pays just the penny. That was the worst of 20,000 random landings
  in my model, where about 3% of the shards that reached this wedge were missed, nearly all by a scrap.
- **Does a phone held sideways count as a phone?** README.md says that the chamber's picture fits on a
  phone's screen with Turn. At 667 by 375 the two span 457 pixels, and 305 are free.
