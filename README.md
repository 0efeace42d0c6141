# The Drop That Dissolves Everything

A chemist has made a liquid that no bottle can hold, and has taken up mining. Throw one drop of it into a tiny planet, and watch it swing through chalk, clay and iron, carving a rosette of tunnels. Cut into a spring, nick each treasure's cave without touching the treasure, and the groundwater floats it up.

It's a web page written in Stet, and drawn on 2D canvases. Stet's pages are experimental, and this one has been tried only in Chromium.

    stet run --watch       # serves it at http://127.0.0.1:8080, with Node 22.15 or later
    stet test --scripts    # runs the tests, for which the page needs Chromium
    stet prove             # proves the claims
    stet release           # writes the site to site/dist

## How to play

- **Aim** by dragging on the planet, and walk by dragging in the sky. The first three dials do the same, and so do ← →, A and D, and W and S.
- **Choose the drop's size** with the fourth dial, or Q and E, from 1,000 to 12,000 units by 500s. In free play a drop costs nothing, and each planet starts at a size of its own. Like the other dials, it can't be turned mid-dig, and turning it clears a finished dig away.
- **A finger sets a slider** by a tap, or by a drag along it. A swipe that scrolls the page leaves the dials, the address, what's saved and a finished dig as they were, and a drag that the browser interrupts is undone.
- **Read the forecast.** The dots show the start of the drop's path. A green ring is a cave that will open and flood. A dashed violet one will open, but the tunnels so far and the dotted path join it to no water. An amber one is only cracked so far, and a red cross is a treasure that will be hit. The forecast stops before the drop does, which may yet strike water, widen a crack or hit a treasure.
- **Treasures of one kind are numbered,** in the notebook's order, there and in the picture.
- **A recovered treasure comes to rest in the sky,** with its number, at the free place that's nearest to where it came out. All are inside the picture, and none covers another.
- **Throw** with the button or Space. In free play each throw starts from an untouched planet, and the last one's path stays as a thin line to aim by.
- **Hint** tells you one of a winning throw's three numbers at a time. They're for the planet's own size, which it names while the dial is at another. Once all three are told, Hint also puts that size back, unless the throw wins at yours too.
- **Space** throws, skips or aims again, even after a click, a double click or a tap on a button, which passes the focus to the button that throws. A button that's reached by Tab keeps Space, and the keys do nothing behind the help.
- **When a click makes a button go away,** a second press within 30 px and half a second does nothing, whatever is now there. On a page that the click has frozen, that lasts until it wakes. It also goes for a button that's covered by the dialog it opens, and for a click outside the help. Buttons that stay, such as Hint and the dials' plus and minus, count both clicks. The one that throws changes its label, so it counts a double click or tap as one.

There are eight charted planets, whose best hauls, at any size, the browser remembers, and the dice invent more. The link button copies a planet, a throw and a size for a friend.

That's free play. Neither it nor an expedition changes the other's records, and a size never carries over between them, or from one planet to another.

These must always hold:

- A link opens the very drop that was on the dials, and one with no size plays as it did before there was a dial.
- The same throw and size dig an untouched planet the same way in free play as on an expedition.
- Free play never changes an expedition or its purse.
- Scrolling the page never changes a throw, and a double click on a button that goes away does just what one click does.
- Every treasure that a dig recovers can be seen in the sky.

## Expeditions

- **The Expedition button** resumes the unfinished expedition, or begins a random one. Once an expedition has ended, the button begins a new one, even if its summary was never seen. From free play, only Back or its link shows that summary. Expedition N, from 9 to 99,995, visits planets N to N+4 in order, with no hints. The purse starts at 200 coins.
- **A drop has to be bought.** Each 100 units on the Size dial cost a coin, paid on throwing. Each planet starts at 0°, 45°, 50% and 5,000 units. The size falls to what the purse can afford once a dig's treasures are sold, and doesn't rise again by itself.
- **A treasure is sold as it surfaces:** a pearl for 40, a ruby for 60 and an ammonite for 100. These planets have no crowns.
- **Each drop meets the tunnels and water that earlier ones left,** and so does the forecast. A stranded treasure may yet rise, or be hit. A lost or sold one is gone, though the others keep their numbers. Once none is left, no drop can be bought there.
- **A throw is final.** There's no Stop, and Escape skips to the end. Reloading or leaving mid-dig counts as skipping. Holding Space or Enter buys only one drop.
- **Fly on** leaves the planet for good, between digs, and asks first if treasure remains.
- **The expedition ends** on leaving the fifth planet, or when a dig ends with under 10 coins. The summary gives each visited planet's drops, spending and sales, the final purse and the best so far, and offers the same expedition afresh or a new one. Those two buttons do nothing for half a second after a dig ends, since they appear where Skip to the end was. An abandoned expedition has no final purse.
- **The browser keeps one expedition and the best purse.** A reload, Back or its link shows what was left: the planet with its dials, the end of the last dig, or the summary. Tabs share it. A tab that has missed a throw, a flight or a new expedition catches up, and what was pressed or asked in it comes to nothing. If the browser can't save, the page says so, and the expedition lasts until a reload.
- **Its address and link are `?expedition=N`.** That opens the kept expedition if it's N, and otherwise begins N, asking before it abandons an unfinished one. Declining opens the kept one, at its own address. An unreadable N gives free play.
- **Entering from free play adds one step to the history,** and so does leaving. Throwing and flying on add none. An expedition that's begun from the summary takes over the finished one's step.

These must always hold:

- The purse is 200, less the drops thrown, plus the treasures sold, and is never negative. No treasure is sold twice.
- Within an expedition nothing is undone, whatever is pressed or reloaded: no rock returns, no water drains, and no lost treasure comes back.
- Every rule of a dig holds for later drops as for the first.

## Screens

The smallest that are provided for are 320×553 upright and 568×260 wide. On those and any larger:

- Whenever a planet opens for aiming, the page goes to its top, where the whole planet and all of Throw the drop show. On an expedition, so do the purse and the drop's price.
- The picture is at least 200 px wide.
- All four dials show too, except on an expedition on a touch screen that's under 295 px high.
- The rest may need scrolling. On a short screen the dials come before the treasures, and on the shortest the status comes after the buttons.

## The address and the history in free play

- Within a second of a change to a dial, the address names the planet and the throw, as the link button writes them. It ends with `&size=N` just when the size isn't the planet's own. Aiming, sizing, hints and throwing add no steps to the browser's history.
- Going to another planet, by its button, the dice or Next planet, adds one step. The step that's left keeps the throw and the size that were on the dials.
- Back, Forward and a reload open the planet, the throw and the size in the address, ready to aim, so they may miss a change that's less than a second old. A dig that's under way is dropped, as it is by Stop. A planet that can't be read is Pebble, a throw that can't be read is 0°, 45°, 50%, and a size that's missing or that the dial can't show is the planet's own.
- Until the page is reloaded or closed, going to a planet by a button gives the throw and the size that it was last left with, even if it was left by Back or Forward. One that hasn't been visited starts at 0°, 45°, 50% and its own size.
- A change of planet ends any drag, and starts the hints and the last path's line afresh.
- Next planet appears where Stop was, so it does nothing for half a second after a dig ends.

## The rules, and what's proved

A dig goes in ticks, 300 to a second. These rules are proved for every planet, throw and size, of `Dig.advance`, which plays one tick, and `Dig.finish`, which skips to the end.

- **Each dissolved cell costs whole units:** 1 for chalk, 2 for clay and 5 for iron. The drop has paid for exactly the cells that are missing from the ground. Its starting units equal those left, plus those paid, plus those wasted.
- **The drop vanishes at zero.** It falls for just as long as it has units, never grows, and always vanishes in the end. Until then it dissolves all the rock that it covers, and no other.
- **Units are wasted in only two ways.** The last few go if they're fewer than the cost of a cell that the drop covers, and that cell stays whole. And after 600 ticks in a row with no rock under it, the drop loses 25 units a tick. Any rock starts that count again.
- **A treasure that the drop touches is lost,** for good, and none is lost in any other way. To touch is to share a cell. The drop moves a cell at a time, so it can't jump over one.
- **Water spreads only from water,** a cell at a time, into hollows that share an edge with it. It fills all that it can reach before any treasure moves, and never drains. A dry pocket that's walled off by rock and sky stays dry.
- **Water never affects the drop.** Two digs that differ only in their water fall the same way and pay the same.
- **A treasure rises only along a connected, flooded passage that's wide enough.** It moves a cell at a time, with all of it in water or sky, along a route that ends in the sky. It's stranded only if there's no such route.
- **The reason that's given for a stranded treasure is true.** "Too narrow" means that it lies in water. Otherwise it's "sealed" if its cave's wall is whole, and "no water" if that has a gap.
- **A skip always comes to an end, and ends as watching does,** at whatever tick you skip: with the same path, units spent, tunnels and water, and the same treasures recovered, lost and stranded.

These are proved of hints, links, bests and the sky.

- **The hinted throw recovers every treasure,** at the planet's own size, and an invented planet has at least two. This is checked each time that a planet is made: a treasure is buried only after the whole dig has been played with it.
- **The third hint's size wins too.** It's your size if that wins, and otherwise the planet's own. The dig is played to find out.
- **Each number in a link reads back as it was written:** the planet, the throw, the size and the expedition. The size is left out just when it's the planet's own. Joining them into an address is only tested.
- **A throw and a size start the very same dig** in free play as on an expedition's untouched planet.
- **Recording a haul never lowers a best,** and changes no other planet's.
- **No two of a dig's treasures are given the same perch in the sky.** That the perches are far enough apart and inside the picture, and that each treasure is drawn at its own, is only tested.

These are proved of an expedition, whatever is done in it.

- **The purse is 200, less the drops thrown, plus the treasures sold, and is never negative.** A drop costs a coin for each 100 units, and a sold treasure is worth 40, 60 or 100. Adding up a planet's sales, with each treasure counted once, is only tested.
- **Nothing is undone.** At one planet no rock returns, no water drains, and a lost or sold treasure stays so. Flying on gives an untouched planet, and the figures of the one that's left never change again. That it's the next planet in order is only tested. Once the expedition is over, nothing in it changes.
- **A later drop is a dig like any other,** so the rules above hold for it. It meets the ground that the last one left, and just the treasures that remain. A treasure is sold or lost just when the dig brings it up or loses it. The dig is settled as you throw, and what you watch is a replay. That both use the throw and the size that you paid for is only tested.
- **A drop can be bought just when** the expedition goes on and treasure remains. The expedition ends just when a dig leaves under 10 coins, or on leaving the fifth planet.
- **A tab that has missed a throw, a flight or a new expedition changes nothing** until it has caught up. The proof relies on each tab to say how far it has got, which is only tested.
- **The best purse never falls,** and is raised only by a final purse, to that figure.

### Where the proofs stop

- **They don't cover the page.** That the dials, the buttons and Hint pass on the right numbers, and that the picture and the figures show what happened, is only tested.
- **They don't cover the browser's storage.** That an expedition reads back as it was saved is tested. A throw can still be undone in three ways: a killed browser can lose its last minute of saves, a reload goes back to the last save if storage has filled up, and one of two tabs that save within a few milliseconds can lose its move.
- **They don't say where the drop goes.** They hold wherever its flight takes it.
- **They take a few things as given,** which tests check: how wide the drop, each treasure and each cave are, how long a tick lasts, and that the dig which checks a hint is of the hinted throw.
- **They don't rule out a crash or a hang.** An overflow, for one, is caught only as the page runs. A skipped dig is proved to end, but a watched one and the search for a planet aren't.

## What's only tested

- The drop's flight, which uses floats: gravity, the planet's spin, that chalk slows it least and iron most, and that the drop is drawn where it eats.
- That a link goes on opening the same planet. Checksums pin the ground, the treasures and the hinted throw's tunnels for planets 1 to 110 and 99,999, and two links are replayed in Chromium. The page works out its own sines, so it doesn't depend on how a browser rounds them.
- That each charted planet has all of its treasures, that caves start out sealed, and that the dial can show a planet's own size.
- That a watched dig comes to an end, that a passage is a shortest one, and that a skipped treasure takes the route that a watched one does.
- That the forecast agrees with the dig, and that a green ring never ends dry.
- Saving and loading the bests, in one tab or several.
- That each press makes the expedition's move that it should, and that a reload, a visit to free play or a second tab undoes none. Generated expeditions are saved after every move beside a plain model, and two tabs play shuffled journeys. The summary's figures, the questions, and that neither kind of play changes the other's records are tested on the page.
- The page: its controls, links and figures, and the picture, which tests read back pixel by pixel at sample points.
- Swipes, taps and drags on the sliders, double clicks on each button that goes away, and what's on the first screen, at about fifty sizes. Those use Chromium's emulated touch screen, and no real phone.
- The address, the history and each planet's remembered throw and size, for which shuffled journeys are played beside a model. They also check that a haul counts only where it was dug.
- That the picture comes back if the browser wipes its canvases, that a link is shown if it can't be copied, that Back from another page drops the dig, or catches up with an expedition, that a quick Back after busy aiming skips no planet, and that a slow double click leaves Space to throw. A page test can't cause those, so the scripts in test/ do.

No test listens to the sound, or looks at the decoration, such as the sparks and trees.

## Where the brief was silent

- Groundwater lies in springs, which you can see. Tunnels stay dry unless the drop cuts into one.
- Each treasure lies in a small cave, so that the drop can reach it without touching it.
- To touch is to share a cell. The drop and the treasures are drawn a little larger than their cells, so a near miss goes in the player's favor.
- Treasures wait until the drop has gone and the water has settled. Each then takes the shortest passage, even where it dips, and they don't block each other.
- A drop that can't afford a cell wastes its last few units on it, and the cell stays whole.
- A drop that finds no rock for two seconds boils away, since it could otherwise swing in its own tunnel for ever. It boils in the open sky too, since some throws never land. Those units are wasted too. The seconds are the dig's own, and a fall that lasts over ten of them is shown faster and faster. Water doesn't slow it or cost it anything.

## The code

| In site/src | What's there |
|-|-|
| rules/ | The grid, the ground, the drop, passages and treasures, with their claims. dig.stet puts them together, and proofs/ has the longer proofs |
| worlds/ | Geology, the charted and invented planets, and burying treasure |
| trade/ | An expedition's rules and claims: a mine, the purse, and the logbook that's saved |
| state/ | What the page knows: the aim, the forecast, playback, progress and sound. voyage.stet joins it to the logbook |
| paint/ | The painters for the three canvases |
| views/ | The markup, the pointer and the keys |

The page uses Stet's look, icons, dialog, toasts, tooltips and shortcuts, and extra/data_table for the summary. It leaves out extra/gestures and extra/zoomable, since the whole planet is always in view and a drag aims at a point, where those pan and zoom.
