# Reviews

## 2027-01-09, of dc2479d

Two small bugs were found, both in the page's controls. None was found in a dig, the purse or a link.

### What was tried

- **The rules, built natively.** All 99,999 planets were made, the slowest in 0.1 s, each with sealed caves and at least two treasures. In 42,408 digs of random throws and sizes, up to five on one ground, every ledger added up, every green ring ended recovered or hit, and every red cross ended lost.
- **The built page, in Chromium.** 338 of those digs were played again, in free play and on expeditions with reloads between drops. The forecasts, ledgers and fates matched, and the purse added up.
- **Its controls, with real mouse, touch and key events:** double clicks, held keys, a slider held through a throw, keys behind a question, quick Back and Forward, odd addresses, two tabs, full and blocked storage, a killed browser, a very long fall, and 31 screen sizes. No other browser was tried, and no real phone.

### Bugs

1. **A double click on the answer to a question changes the throw.**
   - Input: with nothing saved, open `?expedition=9` at 1280×800, and set 240°, -80°, 80%. Click Fly on, and double-click Stay.
   - Right: the dials still read 240°, -80°, 80%, since the player chose to stay and didn't aim. A double click on Throw the drop, Fly on or Stop counts as one.
   - Seen: they read 240°, -15°, 100%, and the forecast goes from opening both pearls' caves to hitting Pearl 1. That's saved, so a reload doesn't bring the throw back.
   - Keep it, at `?expedition=10`, does the same. After a double click on Leave it, the next planet starts at about 91°, where README.md says 0°. It happens at 1920×950 too, and by a double tap at 412×839, where Stay turns 240° into 167°. It doesn't at 390×664.
2. **The Size dial pushed Throw the drop off the first screen of a small phone on its side.**
   - Input: open `?planet=1` on a touch screen at 640×280, which is a 360×640 phone less its browser's bars.
   - Right: the button is on the first screen, as the size's ticket asks. Before that ticket, at 7aa6bf4, all of it was.
   - Seen: only the top 13 of its 44 px show. At 802×293 its label is cut through, where it used to fit, and at 568×260 none of it shows, where 29 px did. Scrolling reaches it.

### For the owner to decide

The first three are gaps that README.md names.

1. **A killed browser takes back an expedition's throws.** At `?expedition=9`, 100°, 50°, 70%, 12,000 loses two treasures and leaves 80 coins. With Chromium killed 2 or 20 seconds later, the planet came back untouched, with 200 coins and no warning. After 75 seconds the throw was kept. A good throw would be lost in the same way.
2. **If storage fills up part way, a reload goes back to the last save.** After one drop was saved, with 150 coins left, a second lost two treasures, and the page said that it couldn't save. A reload gave back both treasures and the 150 coins, and a second tab showed them too.
3. **A dial in one tab can undo a throw in another,** if they come at the same instant. It did in one of two scripted tries, and not with a gap of 5 ms or more. A person is unlikely to manage it.
4. **An expedition can end without its summary ever being seen.** At `?expedition=9`, throw 100°, 50°, 70%, 12,000, and then 240°, -80°, 80%, 8,000. Click Pebble while that falls, and then Expedition. A new one begins unasked, and the old summary is gone. README.md says both that the button does this and that a return from free play shows the summary, which holds only for Back or the link.
5. **On an expedition, Throw the drop is often below a phone's first screen.** Its foot is 102 px below at 375×553, where the Size dial is hidden too, and 321 px below at 932×430. The size's ticket left expeditions as they were.
6. **A reload while "Abandon expedition 9?" is showing forgets the link that was opened.** The address is already `?expedition=9`, so the question doesn't come back.
