# Get the Soufflé There

This is a game in which you bake a soufflé in cross-section, and then hurry it through a drafty restaurant while its steam cools and its walls decide whether to hold. Five guests are waiting, each further from the kitchen than the last. Each gives up to three stars for the height, three for the crust and three for the middle.

To start it, run `stet run` in this folder, and open http://127.0.0.1:8080 in a browser that has WebGPU.

## Your first soufflé
Madame Odile would like hers 46 mm high, golden and creamy. Use a window that's wider than it's tall, so that you can see the kitchen door in time.

1. Press *Fold once* eight times, waiting a second after each. Air then reads 96%, and Evenness 89%.
2. Press *Fill the dish*, and then *Pour*. Wait until Poured reads 100%.
3. Press *Into the oven*, and leave the heat at 185 °C. After about half a minute, the hint says "Now! Grab the dish." Press *Take it out* at once.
4. Watch the lamp over the door. As it turns from green to red, hold the right arrow until you reach her table. The door will have swung clear by the time you get to it.
5. She says "It towers!", "A shade dark." and "Just as I asked.", and gives you 8 of 9 stars. An oven at 175 °C would have earned the ninth.

You can also fold, pour and carry by dragging in the picture. *Show heat* colors the inside by its temperature, and *Watch the chef* shows how he does it.

## What is proved, and what is only tested
The batter's own rules are proved, for any heat, draft or jolt. Their claims are in souffle.stet, measures.stet and vents.stet.

- **The solids never change,** in any cell, or in the bowl and the dish together. The bowl counts as the cells that are still to be poured.
- **All the water is liquid, steam or escaped,** and what has escaped never comes back. The three percentages add up to exactly 100, and each is within 0.1 of the truth, with the bowl's water counted as liquid.
- **A cell sets only after enough time hot,** which is 7.5 seconds in all at 80 °C or more. That time passes at the same pace in or out of the oven, no button hurries it, and nothing unsets a cell short of emptying the dish.
- **A pocket of gas vents just when it has an open path to the air,** which is a chain of burst pockets up to the top row. Pockets that are sealed in keep all their water between them, and one that hasn't burst neither gains nor loses any.

Many of the game's rules are proved too, such as that better cooking never costs stars and that a best score never falls. Below, each sentence that is proved ends in a ✓.

The other rules are only tested. So is how the batter folds, heats, rises, browns and sinks, how its height, crust and rawness are measured, and how the tally is added up. So is the whole page: that each control calls on the right rule, that the words and figures are right and fit the window, and that the picture has the right colors in the places where the tests look. The tests check which sounds are chosen, but not how they sound.

The proofs don't rule out a panic, since overflow and indexes are checked as the program runs. Nor would they stop the page from putting back an old copy of the whole game, though it does no such thing.

## The rules

### Folding and filling
- Drag the spatula in loops, down through the batter and up into the air. Streaks that you leave become flat patches, and too much or too fast knocks the air out. At most three presses of *Fold once* wait their turn.
- Hold the bowl to pour, or press *Pour*. That button always switches to the opposite of what it showed ✓. The dish holds 14 rows of 24 cells, and can be baked from 35% full.
- *Back in the bowl* is there whenever *Pour* is, and can be used any number of times. It empties the dish into the bowl, switches *Pour* off and returns to folding, with the air and the streaks exactly as they were folded ✓. It asks nothing, and leaves the order, the tally and the spares alone ✓.
  - It checks on every press that no cell has begun to set, and would otherwise do nothing. A dish on the counter always passes.
  - Folds that were still to come are forgotten, and a pointer that's held on the picture has to press again.
  - Raw batter that has been warmed or knocked goes back too. It cools, its steam turns back to water, and it pours as it was folded.

### Baking
- Warmth moves inward, steam swells the pockets, and the egg sets around them. Only the top row is open air, and the sides stay sealed even above the rim. The dish goes on setting after it comes out, and a half-baked one can go back in.
- The heat is 185 °C on each visit, and stays as you set it from one dish to the next.
- Nothing takes the dish out until it has come to rest in the oven ✓. That takes 1.5 seconds at most, and a press that's still on the dish by then picks it up.
- A double click or tap on a cooking button doesn't work the control that takes its place. So the slider ignores the pointer for the dish's first three quarters of a second in the oven, though the keys work at once.

### Carrying
- Doors, running and sudden turns burst weak pockets, and so does reaching the table at a run. After that, nothing jolts the dish ✓.
- Gusts from the windows chill it, unless you crouch under the sill, which is slow. It's warm just under the lamps.
- On Friday and Saturday, a trolley rolls to and fro in each dining room, clear of the doors and the tables. The first is beyond Madame Odile. A bell and a sign come at least two seconds before each. A dish that's held high clears it, and a lower one is knocked as by a door, but can still be lifted or drawn back.
- The arrow keys walk, and never run. With the buttons, they can do every step.

### Dragging
- The first finger down is in charge, and another changes nothing ✓.
- A resting dish never moves or takes a jolt just because the view moved. A still pointer keeps hold of the same place in the room, unless the view is following a dish that's on the move ✓. Telling when that is isn't proved. A pointer that slips by less than 2% of the picture's height only nudges the dish.
- In the kitchen, a longer drag brings the dish back under the pointer, and letting go counts where the pointer is seen. Letting go over the oven puts the dish in, at any pace.
- Once the view is following the dish, it walks to whichever side you drag from where you pressed on it, and stops when the pointer is back there, give or take that 2%. If you pressed beside it, or took it raw from the counter, it stops when the pointer is in the middle of the picture.

### Putting a dish down
- A dish is raw until one of its cells reaches 62 °C. Only a raw dish can go back on the counter for more batter, and *Pour* is then off ✓.
- Letting go with the pointer over its place puts it down, at any height and however far the dish trails. So does letting go while the dish itself is there, unless the pointer is over the oven.
- *Put it down* does the same, and is there while a raw dish is carried over that place. A pointer that's held on the picture then has to press again.

### Stars
- The spoon goes in two seconds after the dish arrives, and it goes on sinking and setting meanwhile. The spoonful is only drawn, and takes no cells.
- Out of the oven, the green ranges for Height, Crust and Set are just those that earn three stars at the spoon, except that a raw center loses stars whatever Set says ✓.
- Three stars go to a blond crust at 55% give or take 15, a golden one at 100% give or take 28, and a dark one at 155% give or take 25 ✓. Each further such step loses a star. The picture gives the whole top the color of that reading, whatever was ordered, so it's only drawn scorched once it's past dark.
- A taller soufflé never gets fewer stars for its height ✓. Nor does a crust or a middle that moves toward the order without passing it, if the middle is no more raw ✓. Too firm and too loose aren't compared, so a dry dish can get fewer stars than a loose one that's further off.
- A dish measures 100% set, and a guest says "Dry right through," only when every cell has set ✓.

### The evenings
| Evening | The orders, in table order | Trolleys | Spare batches |
|-|-|-|-|
| Wednesday | All golden: creamy, molten, creamy, just set, creamy | no | no limit |
| Thursday | Dark and molten, blond and creamy, golden and just set, blond and molten, dark and creamy | no | two |
| Friday | Wednesday's crusts and middles, at other heights | yes | two |
| Saturday | Five of the nine pairs, drawn each time that it begins | yes | two |

- Saturday's five pairs are all different, and a retry keeps them ✓.
- Wednesday is always open, and a best of 30 or more opens the next evening ✓. Only an open evening is played, and a visit begins on the furthest ✓. An evening is one sitting, so a reload begins afresh.
- *Evenings* and *Another evening* open the book, where you can choose an evening to begin afresh. It asks first just when the present one is unfinished, and has batter in the dish or stars in the tally ✓. Trying the Critic again makes it unfinished again. *Throw it away* uses no spare here, and *Keep it* goes back to the book.
- Time stands still while the book or a question is open ✓. Escape means *Keep it*. Play goes on from the same moment, with the chef still cooking if he was.

### Fresh batter and the spares
- *Fresh batter* and *Try again* start the order again, and keep the guest, the order and the stars from earlier tables ✓. That's free until some of the batch has been poured ✓. From Thursday on it then takes a spare, even if the batter has been tipped back, and does nothing without one ✓. So with no spares, what you pour has to be served.
- *Fresh batter* asks first just when there's batter in the dish or, from Thursday on, batter has been tipped back ✓. *Keep it* only closes the question ✓. With no spares it says so, and can only be kept. *Try again* never asks.
- From Thursday on, no evening pours more than seven batches, and yet the next guest always gets a full bowl ✓.

### The chef
- *Watch the chef* has him cook by himself, or finish what you began. Left alone, he earns all 45 stars and then repeats the evening, since each order asks for a little less height than he reaches. He never tips batter back ✓.
- You take over by pressing on the picture, or by any control that folds, fills, pours, tips back, puts the dish down or works the oven ✓. An arrow key takes over too, and so does switching him off.
- After that, nothing is folded or poured until you press *Fold once*, *Pour* or the picture, or hand back to him ✓. The control that took over still does its job, so *Fold once* makes one fold, *Pour* switches his pouring off, and a held pointer stirs or pours.
- A dish is his just when he had charge at any time between its fresh bowl and its reaching the table ✓. Its stars count in the tally.

### The book
- Whenever an evening's fifth verdict is spoken, its total is entered, counting each guest's last dish and leaving out the chef's ✓. A best never falls, and nothing else changes one, apart from what's read from the browser ✓.
- The book outlasts a reload, and tabs share it. Merging two books keeps the better total for each evening ✓. One that's been edited by hand is believed.
- If it can't be saved or read, the page says so, and plays on. A first visit saves the empty book, to find that out early.

## Its limits
- The chef's 45 stars are only promised for an unbroken evening. If a bowl has waited for him, or he's handed a dish, he may miss some.
- The chef serves an underbaked dish that he's handed.
- The two seconds' warning of a trolley is only for walking toward the table. Walking back can give much less.
- A raw dish that's dragged well past the oven is carried on to the guest.
- The focus leaves *Watch the chef* as he cooks, and nothing has it after *Back in the bowl*.
- A narrow, low window, such as 568 by 320, has no room for the picture. The smallest sizes that work are 320 by 420, 577 by 300 and 961 by 280, which each leave it about 110 pixels high.

## The code
It's all in site/src. `stet prove` proves the claims, and `stet test` runs the tests, some of them in Chromium.

- **The batter** is in cell, grid, heat, vents, souffle and measures, and it cooks in ticks, 20 to a second. caves has what the proofs need to say that a cave is sealed.
- **One soufflé** goes from the bowl to the spoon in order, with bowl, tray, hazards and guests. hand has all of a drag, framing chooses the view, and chef is the chef's own play.
- **The game** is world, whose parts in world/ have the controls, the orders, the pauses and the stars. night and menu say what each evening brings, evening keeps its stars and spares, and book the bests.
- **The picture** is drawn from far to near by scene. There are no images: section_art, bowl_art, window_art and backdrop have shaders, and everything else is a collage of sketch's shapes. Each row's rise is spread sideways, to make a dome.
- **The page** is app, panel, book_view, advice and sound. shelf saves the book, whose saved type is recorded in saved/.
- **The tests** of a file are beside it, and world.tests has the helpers that play a world. The page's are in app.tests and in page_tests/, by subject.

The compiler checks that only souffle.stet changes a cell, and that only the frame loop makes time pass. It also checks that a new batch only comes with a new visit or order, that the top bar can't go round *Fresh batter*'s question, and that stars only enter the book from play or from what's saved. It's the browser that blocks the other controls while a question is open.

The page uses Stet's look and icons, its dialog for the questions and the book, and its data_table for the book's four lines. It leaves out toasts, which would cover the soufflé as the verdict comes, and which go away while a trolley's sign has to stay, and shortcuts, since the arrow keys are held and not pressed. The verdict is three remarks with nothing to sort, so it's a list and not a data_table.
