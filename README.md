# The Drop That Dissolves Everything

This is a puzzle game that runs in a web page. A chemist has made a liquid that no bottle can hold, and has taken up mining. You throw one drop of it into a tiny planet, and it swings through chalk, clay and iron, carving tunnels until it's used up. If it cuts into a spring, and nicks a treasure's cave without touching the treasure, the groundwater floats that treasure up to you.

## Run it

You need Stet, and Node 22.15 or later. Run this command in the project's folder, and then open http://127.0.0.1:8080.

    stet run --watch

## Play one throw

1. Drag on the planet to aim, or drag in the sky to walk round it. The dots show the start of the drop's path.
2. Look at the treasures. A green ring means that a cave will open and flood, and a red cross means that the drop will hit the treasure.
3. Click **Throw the drop**, and watch it dig. You can click **Skip to the end** if you don't want to wait.
4. Click **Aim again** to start over on an untouched planet. If you're stuck, click **Hint**.

To see a winning throw, open http://127.0.0.1:8080/?planet=1&throw=3_45_50 and click **Throw the drop**. That throw is at position 3°, angle 45° and strength 50%, and it recovers both of Pebble's treasures.

This is free play, where drops cost nothing. The **Expedition** button starts a longer game, in which you buy your drops and sell what they bring up.

## What's proved, and what's only tested

The accounts of a dig are proved for every planet, throw and size: what the drop pays, where water spreads, and which treasures are lost or rise. An expedition's purse is proved to add up, and no move in it undoes an earlier one. Some things are proved of hints, links, bests and the sky too. [The rules that must always hold](#rules-that-must-always-hold) give each exactly, and say which parts are only tested.

The proofs stop in these places:

- **They don't cover the page.** Tests check that its controls pass on the right numbers, and that its figures and its picture show what happened. They read the picture at sample points, try about fifty screen sizes, and play shuffled journeys through the history, and in two tabs, beside a model. Scripts in test/ cause what a page test can't, such as a wiped canvas, a refused copy or a page that Back wakes.
- **They don't cover the browser's storage.** Saving and loading are tested, in one tab and in several. Generated expeditions are saved after every move, and compared with a plain model.
- **They don't say where the drop goes,** and hold wherever it does. Its flight uses floats, so gravity, the planet's spin, each rock's drag and that the drop is drawn where it eats are tested.
- **They take a few things as given,** which tests check: how wide the drop, each treasure and each cave are, how long a tick lasts, and that the dig which checks a hint is of the hinted throw.
- **They don't rule out a crash or a hang.** An overflow, for one, is caught only as the page runs. That a watched dig ends is only tested, and the search for a planet isn't proved to end.

Tests also check that the forecast agrees with the dig, that a green ring never ends dry, that caves start out sealed, that a passage is a shortest one, that each charted planet has all of its treasures, and that the dial can show a planet's own size. No test listens to the sound, or looks at the decoration, such as the sparks and trees.

## Known limits

- Stet's pages are experimental. This one has been tried only in Chromium, with an emulated touch screen and no real phone.
- An expedition's throw can still be lost in three ways. A killed browser can lose its last minute of saves, a reload goes back to the last save if storage has filled up, and one of two tabs that save within a few milliseconds can lose its move.
- A damaged save is replaced without a word, along with the best purse.
- Back, Forward and a reload may miss a change to a dial that's less than a second old.
- A reload while the question about abandoning shows forgets the link.
- In a light high-contrast theme, the dice, sound, link and help buttons can hardly be seen.
- A pinch on the planet aims, and doesn't zoom.
- The notice of a copied link can cover Throw the drop for a few seconds.
- The letter keys need a Latin layout.

## Rules that must always hold

Each of these is proved, except where it says otherwise.

### In any dig

A dig goes in ticks, 300 to a second. These hold for an expedition's later drops as for its first.

- **Each dissolved cell costs whole units:** 1 for chalk, 2 for clay and 5 for iron. The drop has paid for exactly the cells that are missing from the ground. Its starting units equal those left, plus those paid, plus those wasted.
- **The drop vanishes at zero.** It falls for just as long as it has units, never grows, and always vanishes in the end. Until then it dissolves all the rock that it covers, and no other.
- **Units are wasted in only two ways.** The last few go if they're fewer than the cost of a cell that the drop covers, and that cell stays whole. And after two seconds in a row with no rock under it, in a tunnel or in the open sky, the drop boils away at 25 units a tick. Any rock starts that count again.
- **A treasure that the drop touches is lost,** for good, and none is lost in any other way. To touch is to share a cell. The drop moves a cell at a time, so it can't jump over one.
- **Water spreads only from water,** a cell at a time, into hollows that share an edge with it. It fills all that it can reach before any treasure moves, and never drains. A dry pocket that's walled off by rock and sky stays dry.
- **Water never affects the drop.** Two digs that differ only in their water fall the same way and pay the same.
- **A treasure rises only along a connected, flooded passage that's wide enough.** It moves a cell at a time, with all of it in water or sky, along a route that ends in the sky. It's stranded only if there's no such route.
- **The reason that's given for a stranded treasure is true.** "Too narrow" means that it lies in water. Otherwise it's "sealed" if its cave's wall is whole, and "no water" if that has a gap.
- **A skip always comes to an end, and ends as watching does,** at whatever tick you skip: with the same path, units spent, tunnels and water, and the same treasures recovered, lost and stranded. That they take the same routes is only tested.
- **A throw and a size start the very same dig** in free play as on an expedition's untouched planet.
- **Every recovered treasure can be seen in the sky.** What's proved is that no two are given the same perch. That the perches are apart and inside the picture, and that each treasure is drawn at its own, is only tested.

### In free play

- **The hinted throw recovers every treasure,** at the planet's own size, and an invented planet has at least two. This is checked each time that a planet is made: a treasure is buried only after the whole dig has been played with it.
- **The third hint's size wins too.** It's your size if that wins, and otherwise the planet's own. The dig is played to find out.
- **A link opens the very drop that was on the dials.** What's proved is that its planet, throw and size, or its expedition, each read back as they were written, and that the size is left out just when it's the planet's own. Joining them into an address is only tested.
- **A link goes on opening the same planet.** This is only tested, by checksums of planets 1 to 110 and 99,999, and by two links that are replayed in Chromium. The page works out its own sines, so it doesn't depend on how a browser rounds them.
- **Recording a haul never lowers a best,** and changes no other planet's. That a haul counts only where it was dug is only tested.

### On an expedition

- **The purse is 200 coins, less the drops thrown, plus the treasures sold, and is never negative.** A drop costs a coin for each 100 units. A pearl sells for 40, a ruby for 60 and an ammonite for 100. Adding up a planet's sales, so that no treasure is sold twice, is only tested.
- **Each drop meets the ground that the last one left,** and just the treasures that remain. A treasure is sold or lost just when the dig brings it up or loses it. The dig is settled as you throw, and what you watch is a replay. That both use the throw and the size that you paid for is only tested.
- **Nothing is undone.** At one planet no rock returns, no water drains, and a lost or sold treasure stays so. Flying on gives an untouched planet, and the figures of the one that's left never change again. Once the expedition is over, nothing in it changes. That this outlasts any press or reload, and that the planets come in order, is only tested.
- **A drop can be bought just when** the expedition goes on and treasure remains. The expedition ends just when a dig leaves under 10 coins, or on leaving the fifth planet.
- **A tab that has missed a throw, a flight or a new expedition changes nothing** until it has caught up. The proof relies on each tab to say how far it has got, which is only tested.
- **The best purse never falls,** and is raised only by a final purse, to that figure.

### On the page

These are only tested.

- **Neither kind of play changes the other's records,** so free play never changes an expedition or its purse. A size never carries over between them, or from one planet to another.
- **Scrolling never changes a throw.** A swipe that scrolls the page leaves the dials, the address, what's saved and a finished dig alone.
- **A double click on a button that goes away does just what one click does.**

## The other rules

These rest on tests, and not on proofs.

### Aiming and digging

- **The first three dials** set the position, the angle and the strength, as dragging does. Their keys are ← and →, A and D, and W and S.
- **The fourth dial,** or Q and E, sets the drop's size, from 1,000 to 12,000 units by 500s. No dial can be turned mid-dig, and turning one clears a finished dig away.
- **The forecast** marks each treasure that the dotted path reaches. Besides the green ring and the red cross, an amber ring is a cave that's only cracked so far. A dashed violet one will open, but the tunnels so far and the dotted path join it to no water. The forecast stops before the drop does, which may yet strike water, widen a crack or hit a treasure.
- **Groundwater lies in springs,** which you can see. Tunnels stay dry unless the drop cuts into one.
- **Each treasure lies in a small sealed cave,** so that the drop can reach it without touching it. The drop and the treasures are drawn a little larger than their cells, so a near miss goes in your favor. Treasures of one kind are numbered in the notebook's order, there and in the picture.
- **Chalk slows the drop least, and iron most.** A fall that lasts over ten of the dig's own seconds is shown faster and faster.
- **Treasures wait until the drop has gone and the water has settled.** Each then takes a shortest passage, even where it dips, and they don't block each other. It comes to rest in the sky, with its number, at the free perch that's nearest to where it came out.

### Free play

- **There are eight charted planets,** whose best hauls, at any size, the browser remembers. The dice invent more.
- **A planet starts at 0°, 45°, 50% and a size of its own.** Until the page is reloaded or closed, a button that goes to it gives the throw and the size that it was last left with, even by Back or Forward.
- **Each throw starts from an untouched planet,** and the last one's path stays as a thin line to aim by. A change of planet ends any drag, and starts that line and the hints afresh.
- **Hint** tells you one of a winning throw's three numbers at a time, and names the planet's own size while the dial is at another. From the third hint on, it also sets a size that wins.
- **The link button** copies the planet, the throw and the size, as in `?planet=1&throw=3_45_50&size=3000`. Within a second of a change to a dial, the address says the same.
- **Going to another planet,** by its button, the dice or Next planet, adds one step to the browser's history, and the step that's left keeps what was on the dials. Aiming, sizing, hints and throwing add none.
- **Back, Forward and a reload** open what's in the address, ready to aim. A dig that's under way is dropped, as it is by Stop. A planet that can't be read is Pebble, a throw that can't be read is 0°, 45°, 50%, and a size that's missing or that the dial can't show is the planet's own.

### Expeditions

- **Expedition N,** from 9 to 99,995, visits planets N to N+4. They have no crowns, and there are no hints.
- **The Expedition button** resumes the unfinished expedition. If there's none, it begins a random one, even if the last one's summary was never seen. From free play, only Back or its link shows that summary.
- **Each planet starts at 0°, 45°, 50% and 5,000 units.** A drop is paid for on throwing, and a treasure is sold as it surfaces. The size then falls to what the purse can afford, and doesn't rise again by itself.
- **A stranded treasure may yet rise, or be hit,** and the forecast allows for the earlier tunnels and water. A lost or sold one is gone, though the others keep their numbers.
- **A throw is final.** There's no Stop, and Escape skips to the end. Reloading or leaving mid-dig counts as skipping. Holding Space or Enter buys only one drop.
- **Fly on** leaves the planet for good, between digs, and asks first if treasure remains.
- **The summary** gives each visited planet's drops, spending and sales, the final purse and the best so far, and offers the same expedition afresh or a new one. An abandoned expedition has no final purse.
- **The browser keeps one expedition and the best purse,** which its tabs share. A reload, Back or the link shows what was left: the planet with its dials, the end of the last dig, or the summary. When a tab catches up with another, what was pressed or asked in it comes to nothing. If the browser can't save, the page says so, and the expedition lasts until a reload.
- **Its address and link are `?expedition=N`.** That opens the kept expedition if it's N, and otherwise begins N, asking before it abandons an unfinished one. Declining opens the kept one, at its own address. An unreadable N gives free play.
- **Entering from free play adds one step to the history,** and so does leaving. Throwing and flying on add none. An expedition that's begun from the summary takes over the finished one's step.

### Keys, clicks and touches

- **Space throws, skips or aims again,** even after a click, a double click or a tap on a button, which passes the focus to the button that throws. A button that's reached by Tab keeps Space, and the keys do nothing behind the help.
- **A finger sets a slider** by a tap, or by a drag along it. A drag that the browser interrupts is undone.
- **When a click makes a button go away,** a second press within 30 px and half a second does nothing, whatever is now there. On a page that the click has frozen, that lasts until it wakes. It also goes for a button that's covered by the dialog it opens, and for a click outside the help.
- **Buttons that stay,** such as Hint and the dials' plus and minus, count both clicks of a double one. The one that throws changes its label, so it counts a double click or tap as one.
- **For half a second after a dig ends,** Next planet and the summary's two buttons do nothing, since they appear where Stop and Skip to the end were.

### Screens

The smallest that are provided for are 320×553 upright and 568×260 wide. On those and any larger:

- Whenever a planet opens for aiming, the page goes to its top, where the whole planet and all of Throw the drop show. On an expedition, so do the purse and the drop's price.
- The picture is at least 200 px wide.
- All four dials show too, except on an expedition on a touch screen that's under 295 px high.
- The rest may need scrolling. On a short screen the dials come before the treasures, and on the shortest the status comes after the buttons.

## The code

The page is written in Stet, and drawn on 2D canvases.

    stet test --scripts    # runs the tests, for which the page needs Chromium
    stet prove             # proves the claims
    stet release           # writes the site to site/dist

| In site/src | What's there |
|-|-|
| rules/ | The grid, the ground, the drop, passages and treasures, with their claims. dig.stet puts them together, shots.stet has a throw with its size, and proofs/ has the longer proofs |
| worlds/ | Geology, the charted and invented planets, and burying treasure |
| trade/ | An expedition's rules and claims: a mine, the purse, and the logbook that's saved |
| state/ | What the page knows, as below. Its other files work out the dials, hints, forecast, links, playback and sound |
| paint/ | The painters for the three canvases |
| views/ | The markup, the pointer and the keys. stray_clicks.stet has every guard against a click that wasn't meant, and focus.stet passes the focus to the button that throws |

None of these files imports one that's above it in the table.

| In site/src/state | What it owns |
|-|-|
| navigation.stet | Going between planets and kinds of play, and the history's steps |
| game.stet | Nothing. It's where the two kinds of play part, and passes each order to one of the next two |
| voyage.stet | The expedition, through the logbook, and its address |
| free_play.stet | Free play's planet, dials, hints and address |
| watch.stet | The dig that's being watched, and the last one's trail |
| bests.stet | The saved best hauls |

A file's tests are beside it, in a .tests file of the same name. Those that cut across files are at the top of site/src: expeditions, sizes, screens, and the two kinds of journey. There too are the shared helpers, which are probes.tests for the page and samples.tests for shots and digs. The three layouts, roomy, upright and sideways, are at the end of site/style.css.

The page uses Stet's look, icons, dialog, toasts, tooltips and shortcuts, and extra/data_table for the summary. It leaves out extra/gestures and extra/zoomable, since the whole planet is always in view and a drag aims at a point, where those pan and zoom.
