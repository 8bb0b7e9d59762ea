# Get the Soufflé There

Bake a soufflé in cross-section, then hurry it through a drafty restaurant while its steam cools and its walls decide whether to hold. Five guests are waiting, each further from the kitchen than the last, and the restaurant opens four nights a week. It needs a browser that has WebGPU.

    stet run      # serves it at http://127.0.0.1:8080
    stet test     # runs the tests, some of them in Chromium
    stet prove    # proves the rules

## What you can do
1. **Fold.** Drag the spatula in loops, down through the batter and up into the air. Streaks that you leave become flat patches, and too much or too fast knocks the air out.
2. **Fill.** Hold the bowl to pour, and drag the dish to the oven. While it's still raw, you can put it back on the counter, by letting go there or with *Put it down*, and pour more. *Back in the bowl* tips it all back, to be folded some more.
3. **Bake.** Set the heat. Warmth moves inward, steam swells the pockets, and the egg sets around them. It goes on setting after it comes out.
4. **Hurry.** Drag the dish to the table. Doors, running and sudden turns burst weak pockets. Gusts from the windows chill it, unless you crouch under the sill, which is slow. It's warm just under the lamps. On Friday and Saturday, lift the dish over the trolleys.
5. **Watch the spoon.** The guest gives up to three stars each for the height, the crust and the middle.

The buttons and the arrow keys can do each step too. *Show heat* colors the inside by its temperature, and *Watch the chef* has him cook by himself until you take over, with the pointer, an arrow key or any of the cooking controls.

## The evenings
| Evening | The orders, in table order | Trolleys | Spare batches |
|-|-|-|-|
| Wednesday | All golden: creamy, molten, creamy, just set, creamy | no | no limit |
| Thursday | Dark and molten, blond and creamy, golden and just set, blond and molten, dark and creamy | no | two |
| Friday | Wednesday's crusts and middles | yes | two |
| Saturday | Five different pairs of the nine, drawn each time that it begins, and kept through a retry | yes | two |

- **Crusts.** Three stars go to blond at 55% give or take 15, golden at 100% give or take 28, and dark at 155% give or take 25. Each further such step loses a star. The picture goes by the reading and not by the order, so a top is only drawn scorched once it's past dark.
- **Heights.** The chef can earn all 45 stars on any evening that he cooks unbroken. Each order asks for a little less height than he reaches when he's left alone, so Friday's heights aren't Wednesday's.
- **Trolleys.** One rolls to and fro in each dining room, clear of the doors' swing and of the tables. A dish that's held high clears it. A lower one is knocked as by a door, but can still be lifted or drawn back. A bell and a sign come at least two seconds before, at a walk toward the table. The first rolls beyond Madame Odile's table, since one before it would be too near the oven for that warning.
- **Spare batter.** *Try again* and *Throw it away* each use a spare. *Fresh batter* is free until some of the batch has been poured. With no spares, poured batter must be served. Batter that's been tipped back still counts as poured here, or an evening could pour more than seven batches.
- **The book.** *Evenings* and *Another evening* open it, and time stands still. An evening is entered whenever its fifth verdict is spoken, counting each guest's last dish, and a best never falls. Wednesday is always open, and a best of 30 or more opens the next evening.
- **The chef's dishes.** A dish is his if he had charge at any time between its fresh bowl and its reaching the table. Its stars count in the tally, but not in the book. Left alone, he repeats the same evening.
- **Choosing an evening** begins it afresh. It asks first if the present one is unfinished, and has batter in the dish or stars to lose. Trying the Critic again makes it unfinished again. *Keep it* and Escape go back to the book, and *Throw it away* uses no spare here. If the chef was cooking, he goes on.
- **Saving.** The book outlasts a reload, and tabs share it. If it can't be saved or read, the page says so, and plays on. A first visit saves the empty book, to find that out early.

## Its rules
- Only the top row is open air. The sides stay sealed, even above the rim.
- The spoonful is only drawn, and takes no cells.
- An evening is one sitting, and a reload begins the furthest open evening afresh.
- The arrow keys walk, and never run.
- A resting dish never moves or takes a jolt just because the view moved. A pointer that slips by less than 2% of the picture's height only nudges it. In the kitchen, a longer drag brings the dish back under the pointer, and letting go counts where the pointer is seen.
- Once the view is following the dish, it walks to whichever side you drag from where you pressed on it, and stops when the pointer is back there, give or take that 2%. If you pressed beside it, or took it raw from the counter, it stops when the pointer is in the middle of the picture.
- Letting go of a raw dish with the pointer over its place on the counter puts it down, at any height and however far the dish trails. So does letting go while the dish itself is there, unless the pointer is over the oven. Only a raw dish can be put down, and *Pour* is then off.
- *Put it down* is there while a raw dish is carried over that place. It does what letting go does, and takes over from the chef. A pointer that's held on the picture has to press again.
- Until the dish has come to rest in the oven, which takes 1.5 seconds at most, neither *Take it out* nor a press takes it out. A press that's still on the dish by then picks it up.
- For the dish's first three quarters of a second in the oven, the heat's slider ignores the pointer, so that a double click can't change the heat. The keys work at once.
- However you take over from the chef, his folding and pouring stop at once, and the control that you pressed still does its job. *Fold once* makes one fold, *Pour* switches his pouring off, and a pointer that's held on the picture stirs or pours as usual.
- While any cell is unset, the dish counts as at least 1% soft.
- *Back in the bowl* is there whenever *Pour* is. It empties the dish into the bowl and returns to folding, with no question, no spare and no limit.
  - It's the same batter, and never lighter or more even than it was folded. The order, the tally and the spares stay as they were.
  - Pouring stops. Folds that were still to come are forgotten, and a pointer that's held on the picture has to press again.
  - Raw batter that has been warmed or knocked goes back too. It cools, its steam turns back to water, and it pours as it was folded, but the water that escaped stays gone.
- *Fresh batter* asks first whenever there's batter in the dish, and from Thursday on, when batter has been tipped back. The answers are *Keep it* and *Throw it away*, and Escape means *Keep it*. Nothing cooks, cools or moves while it asks. Keeping it goes on from that same moment, with the chef still cooking if he was. With no spares it says so, and can only be kept. Otherwise it acts at once, and *Try again* never asks.

## Its limits
- The chef's 45 stars are only promised for an unbroken evening. If a bowl has waited for him, or he's handed a dish, he may miss some.
- The two seconds' warning of a trolley is only for walking toward the table. Walking back can give much less.
- A narrow, low window, such as 568 by 320, has no room for the picture. The smallest sizes that work are 320 by 420, 577 by 300 and 961 by 280, which each leave it about 110 pixels high.

## What's proved
The proofs are about the game's rules, and not the page around them. That the buttons, the keys and the pointer call on the right rule, and that the page shows its answer, are only tested. The files named here are in site/src.

The dish holds up to 24 by 14 cells of batter, each with one pocket of gas. The batter cooks in ticks, 20 to a second of play. These rules are **proved** for any heat, draft or jolt (souffle.stet).

- **The solids never change,** in any cell, or in the bowl and the dish together. The bowl counts as the cells that are still to be poured. That folding keeps its whites and its base in proportion is only tested.
- **All the water is liquid, steam or escaped.** The three always add up to what the batch began with. What has escaped never comes back, even if the batter is tipped back and poured again. The three percentages add up to exactly 100, and each is within 0.1 of the truth, with the bowl's water counted as liquid (measures.stet).
- **A cell sets only after enough time hot, and never unsets.** It's set just when it has spent 150 ticks, or 7.5 seconds in all, at 80 °C or more.
  - Ticks come at the same pace in or out of the oven, and stop while a question or the book is open. No button cooks the batter, whether you or the chef presses it (order.stet, chef.stet, world.stet).
  - Nothing that you can do unsets a cell, short of emptying the dish (world.stet).
- **A pocket vents only through an open path to the air.** That's a chain of burst pockets up to the top row, each sharing a wall with the last. Every pocket that has such a path does vent (vents.stet).
  - Pockets that are sealed in keep all their water between them, and one that hasn't burst neither gains nor loses any.

These rules of the game are **proved** too.

- **Better cooking never costs stars** (guests.stet). A taller soufflé gets at least as many for its height. So does a crust or a middle that moves toward the order without passing it, if the middle is no more raw. Too firm and too loose aren't compared, and a dish that's dry right through can get fewer stars than a loose one that's further off. Measuring the height, the crust and what's raw is only tested.
- **The dish measures 100% set, and a guest says "Dry right through," only when every cell has set** (measures.stet, guests.stet).
- **Green means three stars when the spoon goes in** (guests.stet). Out of the oven, the green ranges for Height, Crust and Set are just those that earn three, except that a raw center loses stars whatever Set says. The spoon comes two seconds after the dish, which goes on sinking and setting meanwhile.
- **Tipping back leaves the bowl's air and streaks exactly as they were folded.** It empties the dish, fills the bowl, switches *Pour* off and returns to folding (order.stet). It checks on every press that no cell has begun to set, and would otherwise do nothing. That a dish on the counter always passes, that the spatula then stays still, and that the batter pours as before, are only tested.
- **Tipping back never changes the order, the tally or the spares,** and asks no question (world.stet).
- ***Fresh batter* takes no batter from the dish, no stars and no spare without a yes.** *Keep it* only closes the question. *Throw it away* keeps the guest, the order and the stars from earlier tables (world.stet). It's the browser that blocks the other controls while it asks.
- **The dish can't be taken out of the oven until it's at rest there** (order.stet). That it comes to rest in time is only tested.
- **Only a raw dish can be put back on the counter,** and *Pour* is then off (order.stet). Raw means that no cell has reached 62 °C. That letting go and *Put it down* do put it back is only tested.
- **A pointer that's held still keeps hold of the same place in the room,** unless the view is following a dish that's on the move (hand.stet). Telling when that is, and that the dish then stays put, are only tested.
- **You take over from the chef** by pressing on the picture, or by any control that folds, fills, pours, tips back, puts the dish down or works the oven (world.stet). An arrow key takes over too, but that isn't proved.
- **Once you've taken over, in any way, no fold is made and no batter is poured** until you press *Fold once*, *Pour* or the picture, or hand back to him (order.stet, world.stet). *Pour* always switches to the opposite of what it showed. That *Fold once* makes just one fold, and that a spatula with no fold to make leaves the gauges alone, are only tested.
- **The first finger down is in charge.** Another that presses, moves or lifts on the picture changes nothing (world.stet).
- **The book holds only stars that you earned yourself, in one finished evening, and a best never falls** (book.stet, world.stet).
  - Once the fifth verdict is spoken, the evening's stars are always entered, leaving out the chef's dishes. Nothing else changes a best, apart from what's read from the browser.
  - A dish is the chef's just when he had charge of it before it reached the table.
  - Merging two books keeps the better total for each evening. Saving, reading and hearing other tabs are only tested, and a book that's been edited by hand is believed.
- **Only an open evening is played.** One after Wednesday is open just when the one before has a best of 30 or more, and a visit begins on the furthest that's open (book.stet, world.stet).
- **Choosing an evening asks first** just when the present one is unfinished, and has batter in the dish or stars in the tally (world.stet). Adding up the tally is only tested.
- **From Thursday on, no evening pours more than seven batches.** A batch counts once, from its first row, however often it's tipped back. *Try again*, and *Throw it away* under *Fresh batter*, each take one spare, and do nothing without one. However few are left, the next guest gets a full bowl (world.stet). That a poured dish can always be got to the table is only tested.
- **Saturday's five pairs are all different,** and a retry keeps them (menu.stet, world.stet). That all nine turn up, and that a reload draws again, are only tested.
- **Nothing jolts a dish after it has reached its table** (order.stet). Arriving at a run does jolt it.

**The compiler checks** these (app.stet, souffle.stet):

- Only souffle.stet can change a cell in the dish, and only the page's frame loop can make time pass for it.
- A new batch only comes with a new visit or a new order, and the top bar can't go round *Fresh batter*'s question.
- The chef never tips batter back.
- Stars only enter the book from play, or from what's saved.

**Where the proofs stop.** They don't rule out a panic, since overflow and indexes are checked as the program runs. They don't say how hot a cell should get, or when it should burst. And they wouldn't stop the page from keeping an old copy of the whole game and putting it back. It does no such thing.

These are **only tested:**

- That heat is neither made nor lost inside the dish, and that rough treatment or a quarter of an hour in the oven causes no panic.
- The cooking: that it rises, browns, sinks faster in a draft, and falls after a jolt, and that steam spreads through a cave.
- Folding, pouring, carrying, the doors and the guests' marks, and that the chef earns all 45 stars on each unbroken evening, with every order that Saturday can bring.
- The trolleys: where they roll, that they knock a low dish without trapping it, that the up arrow clears them with no jolt, and the two seconds' warning.
- That a double click or tap on a cooking button doesn't work the control that takes its place.
- That a half-baked dish can go back in the oven and finish, and that the page takes 60 steps a second.
- That bringing the pointer back stops a grabbed dish, at any speed and in any shape of window.
- That letting go over the oven puts the dish in at any pace, and that the chef can finish what a player began.
- The page's words and figures, and that they fit windows from 320 pixels wide, and the smallest sizes above.
- The picture, of which the tests read some pixels on a software GPU. They look for the crust's dome and its colors, the spoonful and its hole, the sway, the crumbs, the arrows and a trolley.

The tests check which sounds are chosen, at any frame rate, but not how it sounds. The picture spreads each row's rise sideways, to make a dome, and gives the whole top the color of the Crust gauge's reading, though the corner cells are browner.

## The code
It's all in site/src.

- **The batter:** cell, grid, heat, vents, souffle and measures. caves has what the proofs need to say that a cave is sealed.
- **The game:** order takes one soufflé from the bowl to the spoon, with bowl, tray, hazards and guests. night and menu say what each evening brings, evening keeps its stars and spares, and book the bests. world strings orders into evenings, hand keeps the pointer's hold as the view moves, and chef is the chef's own play.
- **The picture:** scene draws it from far to near. There are no images: section_art, bowl_art, window_art and backdrop have shaders, and everything else is a collage of sketch's shapes.
- **The page:** app, panel, book_view, advice and sound. shelf saves the book, whose saved type is recorded in saved/.

The page uses Stet's look and icons, its dialog for the questions and the book, and its data_table for the book's four lines. It leaves out toasts, which would cover the soufflé as the verdict comes, and which go away while a trolley's sign has to stay, and shortcuts, since the arrow keys are held and not pressed. The verdict is three remarks with nothing to sort, so it's a list and not a data_table.
