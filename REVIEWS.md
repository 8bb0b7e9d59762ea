# Reviews

## 2027-01-08, after Back in the bowl

**Tried.** On the page: double clicks on the buttons and dialogs from 320 to 1920 pixels wide, taking over from the chef in each way, the keyboard alone, a saved book that's cut short, out of range, replaced or cleared, and 150 random steps. Through the rules: 120 random sessions on all four evenings, three hours in the oven, and some 9,000 of the chef's dishes.

Nothing panicked, and no best was lost. Tipping back kept the gauges, the tally and the spares every time. A true double click on *Fill the dish* doesn't reach *Back in the bowl*, as the last change feared.

### Bugs, worst first

1. **A double click on *Into the oven* turns the oven up to about 250 °C.**
   - Input: in a window 1280 pixels wide, fold eight times, pour to 100%, and double-click the left third of *Into the oven*.
   - Right: the dish goes in at 185 °C, since the player never meant to touch the heat. After 29 seconds, Crust reads 98%.
   - Seen: the heat jumps to between 240 and 250 °C, and at 248 °C Crust reads 446% after 29 seconds. The next batch goes in at 248 °C too. From Thursday on, a burnt dish costs a spare or its stars. Plain Chromium does it, and so does `tab.double_click`, though that says that the press on *Oven heat* was ignored. It didn't happen at 390 or 1000 pixels.

2. **The keyboard can't put a raw dish back on the counter.**
   - Input: pour to 42%, press *Into the oven*, wait two seconds, press *Take it out*, and hold the left arrow until the dish stops at the counter.
   - Right: there's some way back to *Pour* and *Back in the bowl*. README.md's Fill step says that a raw dish can be put back and topped up, and that "the buttons and the arrow keys can do each step too".
   - Seen: the page stays at Hurry, and the panel has no buttons. Enter, Space, Escape and the down arrow don't help. Pressing the dish with the pointer and letting go brings both buttons back. Without a pointer, the dish must be baked as it is or thrown away.

3. **The chef goes on folding after the player has taken over.**
   - Input: press *Watch the chef*, and a second later press it again. Then touch nothing.
   - Right: Air and Evenness stay at 54% and 17%. README.md has him cook "until you take over".
   - Seen: the button is off, but about three more folds follow, to 83% and 61%. An arrow key or a press on the picture does the same. If the pointer is held for ten seconds, his folds come when it's let go.

4. **The chef can miss a star if the bowl has waited for him.**
   - Input: on Wednesday, let him serve four guests, and switch him off at the fourth verdict. Press *Next guest*, wait 19 seconds, and press *Watch the chef*.
   - Right: nine stars, and 45 in all. He cooks the whole dish, and README.md says that "each order asks for a little less height than he reaches when he's left alone".
   - Seen: 33 mm where the Critic wants 34, and 44 of 45. With waits of up to 30 seconds he missed a star in 9 of 300 Wednesday dishes, and with up to 20 in 16 of 900 Saturday ones, all at the last three tables. With no wait he never missed.

### For the owner to decide

- **Batter that's tipped back still counts as poured.** On Thursday with no spares, fold twenty times, pour one row and tip it back. The dish is empty, but *Fresh batter* says "what you've poured has to be served". Before that row, it would have been free. The ticket says that tipping back uses no spare, and README.md says why it's counted.
- **A gauge that's green at the table can still earn two stars,** since the guest judges two seconds later. Madame Odile's dish, after 36 seconds at 185 °C, arrives 76% set and green, and is judged at 80%, "A little firm". Height can drop 3 mm in that time.
- **A middle that's nearer to the order can get fewer stars.** For "just set", which is 86%, a dish that's 100% set gets one star, and one that's 68% set gets two. It looks deliberate, but README.md called the opposite proved.
- **A reload throws away the evening's stars with no warning,** though choosing an evening asks first.

## 2027-01-08, a second look: dragging, and handing over to the chef

**Tried.** What the review above left alone. On the page: dragging at a person's pace with a mouse and a finger, phones on their side, the picture of a raw, a tiny and a burnt dish, 5 to 144 frames a second, and the book, a hidden tab and a lost GPU in mid-walk. Through the rules: some 600 handovers to the chef all along Friday's longest walk, and walking back into a trolley.

Nothing panicked, no key stuck, the frame rate didn't change the figures, and the chef always reached the table. The code hasn't changed, so the four bugs above still stand.

### Bugs, worst first

1. **A dish that's grabbed from the oven walks backward when the pointer comes back to stop it.**
   - Input: at 1280 by 720, fold eight times, pour to 100% and bake for 29 seconds. Press on the dish, at once drag 300 pixels to the right in 0.3 seconds, and bring the pointer back as quickly to where it was pressed, as if to wait for the door. Hold it there, on the dish.
   - Right: the dish stops, as it does if the same drag begins two seconds after the press. The page says "Now! Grab the dish", and README.md says that in the kitchen "a longer drag brings the dish back under the pointer".
   - Seen: it walks away from the table, past the oven and all the way to the counter, under a pointer that isn't moving. A finger that goes 120 pixels out and back at 390 by 780 does the same. Through the rules, so do 100 pixels and half a second each way, and a dish can go left while the pointer is held 60 pixels to its right.

2. **A raw dish that's dragged back to the counter and let go isn't put down, and can go back in the oven.**
   - Input: at 1280 by 720, fold eight times, pour to 100%, press *Into the oven*, and press *Take it out* 1.6 seconds later. Wait two seconds. Drag the dish to where it stood on the counter in half a second, and let go as the pointer gets there.
   - Right: the page says Fill, with *Pour* and *Back in the bowl*, as it does if the pointer waits there for a second first. README.md says that a raw dish can be put back, and that in the kitchen "letting go counts where the pointer is seen".
   - Seen: the dish slides back into the oven and bakes. At 185 °C it's soon past being raw, and then it can't be topped up or tipped back. With a drag of one, one and a half or two seconds, it stops over the counter, but the page stays at Hurry, with no buttons, and says "Let go of it in the oven."

3. **On a small phone that's held sideways, there's almost no picture.**
   - Input: open the page in a window of 568 by 320.
   - Right: the soufflé and the doors can be seen, as they can at 640 by 300, where the picture is 109 pixels high. README.md has the page fit "windows from 320 pixels wide".
   - Seen: the picture is a strip 13 pixels high, which cuts off the sign with the evening and its spares. At 568 by 270 it has no height at all. The page doesn't scroll, or say to turn the phone.

### For the owner to decide

- **A raw dish that's dragged just past the oven runs off to the guest.** At 1280 by 720, drag it from the counter to 1160 pixels across, about 60 beyond the oven's side, and hold the pointer still. The view starts to follow, and the dish runs through the door and is served raw within four seconds, for no stars. At 1110 pixels it stays put. The claim about a still pointer leaves this case out.
- **The chef serves a raw dish that he's handed.** Take it out after ten seconds, at 0% set, and press *Watch the chef*. He walks away from the oven with it, and earns one star. He does put back a dish that's wholly raw, but not if it's half a second's walk past the oven. Then it earns none, though the page was saying "It's still raw". From Thursday on, cooking it again costs a spare.
- **The chef's *Pour* stays on when he's switched off.** On Thursday, switch him off as he starts to fill, at 0%. The dish fills to 100%, and *Fresh batter*, which was free, now takes a spare. README.md names this gap.
- **The focus leaves *Watch the chef* as he cooks.** Start him with Enter, and press Enter again while he bakes, to stop him. That presses *Take it out*, on a dish that's 0% set.
- **Walking back toward a trolley gives as little as half a second's warning,** even after standing for several seconds beyond it. Through the rules, it was 0.55 to 1.7 seconds. README.md excepts turning back "just after passing one".
