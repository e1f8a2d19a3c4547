# Reviews

## 2027-01-09, of b5bc141

I found three bugs, all in reading a ring. None loses a stone or upsets the count of the water.

### What was tried

- The page in Chromium, on the software GPU: keys, mouse and fingers that overlap, the help opened in mid-drag, drags that end off their element, random steps, and six small or narrow windows.
- Reloads, two tabs and full storage.
- The proved rules, without the page: 18,000 random inputs, with 296 reloads, 382 followed stones and 1,604 that were asked for. The water, the layers, the mark and each ring's words all held.
- Two hours left alone, and 20 minutes with the core held at each of eight places, including its limits. No stone stayed up for much over 150 seconds, and a saved tray stayed near 0.25 MB or less.

No real GPU, phone or other browser was tried.

### Bugs

**1. After an arrow key and then a pause, no ring points to its path.**

- Input: open the page, press `←`, and press `P` one or two seconds later. Then press `]` twice, or open a stone from the tray and point at a ring.
- Right answer: the stone's path is drawn in the sky, with the ring's stretch outlined and a line to it. SPEC.md says that "each ring points to a stretch of its path", nobody is holding the core, and the same steps without `←` do show it.
- What it did: the storm dimmed and the bench said "Ring 5 of 9: clear ice", but the sky had no path, stretch or line. It was still so after 15 seconds. This is how someone who steers by keyboard would stop to read a stone.

**2. A finger that drags along the chart is ignored, if it sets off more up or down than sideways.**

- Input: on a touch screen of 390 by 800, on a first visit, put a finger a tenth of the way along the chart. Move it 10 pixels right and 14 up, as when tracing one of the curve's climbs. Without lifting it, slide it along to nine tenths. Going 14 down does the same. These were Chromium's own touch events, sent to the built site by `Input.dispatchTouchEvent`.
- Right answer: "Ring 9 of 9: clear ice", which is under the finger. README.md and the help say to drag along the chart, and a drag that sets off 14 right and 10 up does end there.
- What it did: it stayed on "Ring 2 of 9: white ice", where the finger came down, both at the end of the drag and after the finger had lifted.

**3. A ring that a key holds is let go when the mouse passes over the chart.**

- Input: on a first visit, press `]`, which gives "Ring 4 of 9: white ice". Eight seconds later, move the mouse onto the chart and off again, with no button down. An empty corner of the cut face's box, well outside the stone, does the same.
- Right answer: the ring stays. README.md says that "a ring that a key has turned to stays until `Esc`", and the mouse chose no other ring. It does stay if the mouse passes over the ring's words instead.
- What it did: the replay started again after five seconds. Within twelve, the watcher's next find had taken the bench from the stone that was being read.

### For the owner to decide

These may be as intended, and the first five are in the ticket or README.md. Each was seen.

- **An old tab wipes out a newer tray.** One tab had the usual five, and was hidden. A tray of five stones of 1.9 to 2.3 kg was then remembered. Eighteen seconds after the old tab was shown again, with nothing pressed, its own tray had replaced them, and the heaviest remembered stone was 143 g. Nothing warns of it.
- **Just visiting costs a kept stone.** With those five stones remembered, the page was opened and left alone. After 18 seconds the 1.9 kg stone had gone for good, to make room for a find of 125 g.
- **Twins crowd out other stones.** After three visits of 67 seconds, left alone, three of the tray's five were the same stone of 160.979 g.
- **A refused save says nothing.** With storage full, her find reached the tray, and a reload brought back the older tray without it.
- **A very heavy tray thins the cloud,** though the ticket asks for the same cloud. Five stones of 3.6 kg opened with 11.5 kg of droplets and no pond, against the usual 13.7 kg. Five of 3.1 kg left the cloud alone.
- **Holding `F` down** starts and stops following at each repeat of the key, so it may end either way.
- **Pause ignores a second finger** while the first holds the core, though Follow hears one.
- **`Enter` on the Outer ring button** holds its ring for only five seconds, where `]` holds it until `Esc`.

## 2027-01-09, of 78b6ff3

I found four more bugs. In three a press doesn't do what it should, and the last is a look. None upsets the water or a stone's layers. The code is as it was for the review above, whose bugs I didn't try again.

### What was tried

That review looked mostly at reading rings and keeping the tray, so this one looked at choosing stones, and at what lies over the storm.

- Presses on stones that are about to land, that overlap, or that have nearly melted.
- The record's notice, and the layout with a touch screen's larger buttons, in windows from 320 to 3440 pixels wide. Windows of 1 by 1, 4000 by 20 and 20 by 4000 didn't stop the storm.
- Keys while the chart has the focus or the help is open, Caps Lock, and two mouse buttons at once. Reading while steering, and while a followed stone lands.
- Large text, forced colors, storage that the browser blocks outright, leaving the page and coming back, and a GPU that's destroyed while a stone is followed.

It was the built site in Chromium, on the software GPU, with emulated touch. Frames were stepped by a script, so the times below are the storm's own, from the opening of a first visit. No real GPU, phone or other browser was tried.

### Bugs

**1. While paused, a press on a stone that's about to land resumes the storm and fetches another.**

- Input: in a window of 1280 by 760, press `P` at 1.8 seconds. A large stone hangs just above the hills, at (517, 630), with its glow and its trail. Click its middle.
- Right answer: that stone of 125.235 g is followed, and the storm stays paused, as it does for a click 9 pixels higher. The help says "you can pause and press any flying stone", and README.md that choosing never resumes the storm.
- What it did: nothing was followed, and the storm ran on. She fetched a stone of 5.828 g from the ground, which took the bench and put the 8.107 g stone off the tray. This stone was about 0.7 km up. Some stone is flying between the horizon and 0.8 km for about a third of the time.

**2. On a small phone, the notice of a record hides the core and takes the finger that's meant for it.**

- Input: on a touch screen of 360 by 640, or of 667 by 331, wait 22.5 seconds for "A record stone: 7.0 cm across!". Put a finger where the core is, at (159, 117) on the first and (136, 119) on the second, and drag.
- Right answer: the core can be seen and taken hold of. It's the storm's one control, and the hint is saying "Hold and drag the amber core".
- What it did: the notice covered the core for five seconds, and the drag steered nothing. The same drag worked once the notice had gone. A first visit that's left alone always comes to this.

**3. A press on a stone on the ground can fetch one that's hidden behind it.**

- Input: in a window of 1280 by 760, press `P` at 103 seconds. The stone farthest to the right seems to lie alone, at (588, 666), and is 12 pixels wide. Click 3 pixels below its middle.
- Right answer: that stone, "5.0 cm · 59.562 g", which a click on its very middle does fetch. README.md says to "press a stone on the ground to have it cut open".
- What it did: she brought "7.3 cm · 182.883 g", which had nearly melted and couldn't be seen. Over three minutes without the page, about 3 in 100 presses on the visible middle of a larger stone picked another, and about 1 in 100 picked one that was wholly hidden.

**4. On a narrow touch screen, the Follow button is drawn over the gauge.**

- Input: on a touch screen of 320 by 568, hold the core for three seconds.
- Right answer: "largest stone aloft 5.0 cm" can be read, clear of the buttons, as app.tests expects of the hint in a window of that width.
- What it did: the button's icon lay on top of "5.0", which could hardly be read. At 375 wide, the first hint also runs under the icon.

### For the owner to decide

These may be as intended. Each was seen.

- **Dragging a core that's already held doesn't end reading,** though README.md says that reading ends "at once on steering". Hold the core, press `F` and `[`, and go on dragging. Twenty seconds later the storm was still dimmed and ring 1 still named, with no stretch outlined in the sky.
- **A ring that a key holds on the followed stone is let go when she picks it up,** with no `Esc`. README.md says both that the ring stays and that the stone is then replayed.
- **After a click on the chart, the arrow keys don't steer.** They move along the chart until the focus is moved, as by a press in the sky.
- **`]` does nothing if it's typed with Option,** as it is on a German Mac. This was an emulated key.
- **With forced colors on a light theme,** the Follow, Pause, Help and ring buttons are black on the dusk sky and the bench, and can hardly be seen.
