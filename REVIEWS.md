# Reviews

## 2027-01-09, of dc2479d

Two small bugs were found, both in the page's controls. None was found in a dig, the purse or a link.

### What was tried

- **The rules, built natively.** All 99,999 planets were made, the slowest in 0.1 s, each with sealed caves and at least two treasures. In 42,408 digs of random throws and sizes, up to five on one ground, every ledger added up, every green ring ended recovered or hit, and every red cross ended lost.
- **The built page, in Chromium.** 338 of those digs were played again, in free play and on expeditions with reloads between drops. The forecasts, ledgers and fates matched, and the purse added up.
- **Its controls, with real mouse, touch and key events:** double clicks, held keys, a slider held through a throw, keys behind a question, quick Back and Forward, odd addresses, two tabs, full and blocked storage, a killed browser, a very long fall, and 31 screen sizes. No other browser was tried, and no real phone.

### Bugs

1. **A double click on the answer to a question changes the throw.**
   - Input: with nothing saved, open `?expedition=9` at 1280×800, and set 240°, -80°, 80%. Click Fly on, and double-click Stay.
   - Right: the dials still read 240°, -80°, 80%, since the player chose to stay and didn't aim. A double click on Throw the drop, Fly on or Stop counts as one.
   - Seen: they read 240°, -15°, 100%, and the forecast goes from opening both pearls' caves to hitting Pearl 1. That's saved, so a reload doesn't bring the throw back.
   - Keep it, at `?expedition=10`, does the same. After a double click on Leave it, the next planet starts at about 91°, where README.md says 0°. It happens at 1920×950 too, and by a double tap at 412×839, where Stay turns 240° into 167°. It doesn't at 390×664.
2. **The Size dial pushed Throw the drop off the first screen of a small phone on its side.**
   - Input: open `?planet=1` on a touch screen at 640×280, which is a 360×640 phone less its browser's bars.
   - Right: the button is on the first screen, as the size's ticket asks. Before that ticket, at 7aa6bf4, all of it was.
   - Seen: only the top 13 of its 44 px show. At 802×293 its label is cut through, where it used to fit, and at 568×260 none of it shows, where 29 px did. Scrolling reaches it.

### For the owner to decide

The first three are gaps that README.md names.

1. **A killed browser takes back an expedition's throws.** At `?expedition=9`, 100°, 50°, 70%, 12,000 loses two treasures and leaves 80 coins. With Chromium killed 2 or 20 seconds later, the planet came back untouched, with 200 coins and no warning. After 75 seconds the throw was kept. A good throw would be lost in the same way.
2. **If storage fills up part way, a reload goes back to the last save.** After one drop was saved, with 150 coins left, a second lost two treasures, and the page said that it couldn't save. A reload gave back both treasures and the 150 coins, and a second tab showed them too.
3. **A dial in one tab can undo a throw in another,** if they come at the same instant. It did in one of two scripted tries, and not with a gap of 5 ms or more. A person is unlikely to manage it.
4. **An expedition can end without its summary ever being seen.** At `?expedition=9`, throw 100°, 50°, 70%, 12,000, and then 240°, -80°, 80%, 8,000. Click Pebble while that falls, and then Expedition. A new one begins unasked, and the old summary is gone. README.md says both that the button does this and that a return from free play shows the summary, which holds only for Back or the link.
5. **On an expedition, Throw the drop is often below a phone's first screen.** Its foot is 102 px below at 375×553, where the Size dial is hidden too, and 321 px below at 932×430. The size's ticket left expeditions as they were.
6. **A reload while "Abandon expedition 9?" is showing forgets the link that was opened.** The address is already `?expedition=9`, so the question doesn't come back.

## 2027-01-09, of f0b4f1d

The code is the same as in the review above, so this one looked elsewhere. It found four more small bugs, two in the controls and two in what's shown. None was found in a dig, the purse, the summary or a link.

### What was tried

All of it was on the site that `stet release` builds, in Chromium, with no real phone.

- **Whole expeditions:** 34 of them, one being 99,995, with 655 drops and up to 16 on one planet. The digs were watched, skipped or reloaded. A separate model read the saved ground after each, and agreed with the page on the cells paid for, the water, which treasures had a way out, the purse, the summary and the best. The picture's tunnels matched away from their edges, and flying on always gave the next planet.
- **The controls:** swipes and pinches, Space after double clicks, Tab and Enter alone, Caps Lock, a Russian layout, Back with a question showing, and Back to a page that has to load again.
- **The rest:** when sounds start and stop, memory over 120 planets, a processor slowed fourfold, a save that's cut short, high contrast, and overlaps at 24 window sizes.

### Bugs

1. **Scrolling a phone's page changes the throw, if the swipe starts on a slider.**
   - Input: on a touch screen at 375×553, open `?expedition=9`, and set 240°, -80°, 80%. To reach Throw the drop, swipe straight up from the middle of the Angle slider.
   - Right: the page scrolls, and the dials stay, since the player didn't aim. A drag on the planet that the browser interrupts is undone for that reason.
   - Seen: the page scrolls, and the angle is 0°. The forecast goes from opening both pearls' caves to hitting the ammonite, and a reload keeps the new angle.
   - It happens in free play too, where it also clears a finished dig away, and at 390×664, 412×839 and 844×340. A bare slider in Chromium does the same.
2. **After a double click on Stop or Next planet, Space takes a hint.**
   - Input: at 1280×800, open `?planet=2&throw=10_20_30`, and throw. Double-click Stop, and press Space.
   - Right: the drop is thrown at 10°, 20°, 30%, as after a single click. README.md says that Space throws even after a click on a button.
   - Seen: nothing is thrown. The notes give away "position 70°", and the dial and the address go from 10° to 70°.
   - A double click on Next planet, after `?planet=1&throw=3_45_50`, ends in the same hint. After one on Play it afresh, at `?expedition=9` with one planet in the summary, Space lowers the size to 4,500.
3. **One recovered treasure can hide another.**
   - Input: open `?planet=357&throw=145_-58_67`, throw, and skip to the end.
   - Right: four treasures hang in the sky, each with its number, since the notebook says that all four were recovered.
   - Seen: three do. Pearl 1 and its number are wholly behind Pearl 2.
   - On Marble, the hinted throw leaves Ruby 1 over most of the ammonite. By calculation, the hinted throws of planets 1 to 1,000 leave 36 pairs within 1.5° of each other.
4. **In a light high-contrast theme, four buttons can hardly be seen.**
   - Input: open any planet with `forced-colors: active` and a light scheme, as Chromium's DevTools can set them.
   - Right: every button can be seen, as it can in a dark one.
   - Seen: the dice, the sound, the link and the help are black on the nearly black sky.

### For the owner to decide

The first is a gap that README.md names.

1. **Back can lose the last turns of a dial.** Go from Pebble to Onion, press W three times quickly, and go Back at once. Forward gives 51%, where the dial was left at 53%.
2. **A damaged save is replaced without a word, and the best purse with it.** With the last character cut from the saved expedition, a reload began it afresh, and a best of 285 became 0. The damage was done by hand, and no way for a player to cause it was found.
3. **A pinch on the planet aims, and doesn't zoom.** At 390×664, one on Onion turned 205°, 58°, 68% into 205°, 40°, 100%.
4. **"Copied a link to this throw" covers Throw the drop** for nearly five seconds, at 375×553, 390×664, 844×340 and 1366×620.
5. **The letter keys need a Latin layout.** With a Russian one, the E key does nothing.
6. **In a small window that's wider than it's tall, the top bar runs off the side.** It needs 513 px, or 549 on a touch screen. At 512×384 the help is cut, and at 400×300 the dice, the sound and the link are too.
