# The Drop That Dissolves Everything

A chemist has made a liquid that no bottle can hold, and has taken up mining. Throw one drop of it into a tiny planet, and watch it swing through chalk, clay and iron, carving a rosette of tunnels. Cut into a spring, nick each treasure's cave without touching the treasure, and the groundwater floats it up.

It's a web page written in Stet, and drawn on 2D canvases. Stet's pages are experimental, and this one has been tried only in Chromium.

    stet run --watch    # serves it at http://127.0.0.1:8080, with Node 22.15 or later
    stet test           # runs the tests, for which the page needs Chromium
    stet prove          # proves the claims
    stet release        # writes the site to site/dist

## How to play

- **Aim** by dragging on the planet, and walk by dragging in the sky. The three sliders do the same, and so do ← →, A and D, and W and S.
- **Read the forecast.** The dots show the start of the drop's path. A green ring is a cave that will open, an amber one will only crack, and a red cross is a treasure that will be hit. The forecast stops before the drop does, and says nothing about water.
- **Throw** with the button or Space. Each throw starts from an untouched planet, and the last one's path stays as a thin line to aim by.
- **Hint** tells you one of a winning throw's three numbers at a time.

There are eight charted planets, whose best hauls the browser remembers, and the dice invent more. The link button copies a planet and a throw for a friend.

## The rules, and what's proved

These are proved for every planet and every throw. The proofs don't rule out a panic, such as an overflow, which is guarded as the page runs.

- **Each dissolved cell costs whole units:** 1 for chalk, 2 for clay and 5 for iron. The drop has paid for exactly as many cells of each rock as are missing from the ground, and its starting units equal those left, those paid and those wasted.
- **The drop vanishes at zero.** It falls for just as long as it has units, never grows, and always vanishes in the end. Until then it dissolves all the rock that it covers, and no other.
- **A treasure that the drop touches is lost,** for good, and none is lost in any other way. To touch is to share a cell. The drop moves a cell at a time, so it can't jump over one.
- **Water spreads only from water,** into the hollows that share an edge with it, and fills all that it can reach before any treasure moves.
- **A treasure rises only along a connected, flooded passage that's wide enough.** It moves a cell at a time, with all of it in water or sky, along a route that ends in the sky. It's stranded only if there's no such route.
- **Recording a haul never lowers a best.** Saving and loading the bests is only tested.

## What's only tested

- The drop's flight, which uses floats: gravity, the planet's spin, and that chalk slows it least and iron most.
- That each planet can be won outright. A treasure is buried only after the whole dig has been played to check that one known throw still recovers them all. Tests repeat that for the eight charted planets and a sample of the others.
- That the forecast agrees with the dig, and the reason that's given for a stranded treasure.
- The page: its controls, links and figures, and the picture, which tests read back pixel by pixel at sample points.

No test listens to the sound, or looks at the decoration, such as the sparks and trees.

## Where the brief was silent

- Groundwater lies in springs, which you can see. Tunnels stay dry unless the drop cuts into one.
- Each treasure lies in a small cave, so that the drop can reach it without touching it.
- Treasures wait until the drop has gone and the water has settled. They then follow the shortest passage, even where it dips, and don't block each other.
- A drop that can't afford a cell wastes its last few units on it, and the cell stays whole.
- A drop that finds no rock for two seconds boils away, since it could otherwise swing in its own tunnel for ever. Those units are wasted too. Water doesn't slow it or cost it anything.

## The code

| In site/src | What's there |
|-|-|
| rules/ | The grid, the ground, the drop, passages and treasures, with their claims. dig.stet puts them together |
| worlds/ | Geology, the charted and invented planets, and burying treasure |
| state/ | What the page knows: the aim, the forecast, playback, progress and sound |
| paint/ | The painters for the three canvases |
| views/ | The markup, the pointer and the keys |

The page uses Stet's look, icons, dialog, toasts, tooltips and shortcuts. It leaves out extra/gestures and extra/zoomable, since the whole planet is always in view and a drag aims at a point, where those pan and zoom.
