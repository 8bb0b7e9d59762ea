# Reviews

## 2027-01-08, after Back in the bowl

**Tried.** On the page: double clicks on the buttons and dialogs from 320 to 1920 pixels wide, taking over from the chef in each way, the keyboard alone, a saved book that's cut short, out of range, replaced or cleared, and 150 random steps. Through the rules: 120 random sessions on all four evenings, three hours in the oven, and some 9,000 of the chef's dishes.

Nothing panicked, and no best was lost. Tipping back kept the gauges, the tally and the spares every time. A true double click on *Fill the dish* doesn't reach *Back in the bowl*, as the last change feared.

### Bugs, worst first

1. **A double click on *Into the oven* turns the oven up to about 250 °C.**
   - Input: in a window 1280 pixels wide, fold eight times, pour to 100%, and double-click the left third of *Into the oven*.
   - Right: the dish goes in at 185 °C, since the player never meant to touch the heat. After 29 seconds, Crust reads 98%.
   - Seen: the heat jumps to between 240 and 250 °C, and at 248 °C Crust reads 446% after 29 seconds. The next batch goes in at 248 °C too. From Thursday on, a burnt dish costs a spare or its stars. Plain Chromium does it, and so does `tab.double_click`, though that says that the press on *Oven heat* was ignored. It didn't happen at 390 or 1000 pixels.

2. **The keyboard can't put a raw dish back on the counter.**
   - Input: pour to 42%, press *Into the oven*, wait two seconds, press *Take it out*, and hold the left arrow until the dish stops at the counter.
   - Right: there's some way back to *Pour* and *Back in the bowl*. README.md's Fill step says that a raw dish can be put back and topped up, and that "the buttons and the arrow keys can do each step too".
   - Seen: the page stays at Hurry, and the panel has no buttons. Enter, Space, Escape and the down arrow don't help. Pressing the dish with the pointer and letting go brings both buttons back. Without a pointer, the dish must be baked as it is or thrown away.

3. **The chef goes on folding after the player has taken over.**
   - Input: press *Watch the chef*, and a second later press it again. Then touch nothing.
   - Right: Air and Evenness stay at 54% and 17%. README.md has him cook "until you take over".
   - Seen: the button is off, but about three more folds follow, to 83% and 61%. An arrow key or a press on the picture does the same. If the pointer is held for ten seconds, his folds come when it's let go.

4. **The chef can miss a star if the bowl has waited for him.**
   - Input: on Wednesday, let him serve four guests, and switch him off at the fourth verdict. Press *Next guest*, wait 19 seconds, and press *Watch the chef*.
   - Right: nine stars, and 45 in all. He cooks the whole dish, and README.md says that "each order asks for a little less height than he reaches when he's left alone".
   - Seen: 33 mm where the Critic wants 34, and 44 of 45. With waits of up to 30 seconds he missed a star in 9 of 300 Wednesday dishes, and with up to 20 in 16 of 900 Saturday ones, all at the last three tables. With no wait he never missed.

### For the owner to decide

- **Batter that's tipped back still counts as poured.** On Thursday with no spares, fold twenty times, pour one row and tip it back. The dish is empty, but *Fresh batter* says "what you've poured has to be served". Before that row, it would have been free. The ticket says that tipping back uses no spare, and README.md says why it's counted.
- **A gauge that's green at the table can still earn two stars,** since the guest judges two seconds later. Madame Odile's dish, after 36 seconds at 185 °C, arrives 76% set and green, and is judged at 80%, "A little firm". Height can drop 3 mm in that time.
- **A middle that's nearer to the order can get fewer stars.** For "just set", which is 86%, a dish that's 100% set gets one star, and one that's 68% set gets two. It looks deliberate, but README.md called the opposite proved.
- **A reload throws away the evening's stars with no warning,** though choosing an evening asks first.
