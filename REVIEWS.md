# Reviews

## 2027-01-09, of b5bc141

I found three bugs, all in reading a ring. None loses a stone or upsets the count of the water.

### What was tried

- The page in Chromium, on the software GPU: keys, mouse and fingers that overlap, the help opened in mid-drag, drags that end off their element, random steps, and six small or narrow windows.
- Reloads, two tabs and full storage.
- The proved rules, without the page: 18,000 random inputs, with 296 reloads, 382 followed stones and 1,604 that were asked for. The water, the layers, the mark and each ring's words all held.
- Two hours left alone, and 20 minutes with the core held at each of eight places, including its limits. No stone stayed up for much over 150 seconds, and a saved tray stayed near 0.25 MB or less.

No real GPU, phone or other browser was tried.

### Bugs

**1. After an arrow key and then a pause, no ring points to its path.**

- Input: open the page, press `←`, and press `P` one or two seconds later. Then press `]` twice, or open a stone from the tray and point at a ring.
- Right answer: the stone's path is drawn in the sky, with the ring's stretch outlined and a line to it. SPEC.md says that "each ring points to a stretch of its path", nobody is holding the core, and the same steps without `←` do show it.
- What it did: the storm dimmed and the bench said "Ring 5 of 9: clear ice", but the sky had no path, stretch or line. It was still so after 15 seconds. This is how someone who steers by keyboard would stop to read a stone.

**2. A finger that drags along the chart is ignored, if it sets off more up or down than sideways.**

- Input: on a touch screen of 390 by 800, on a first visit, put a finger a tenth of the way along the chart. Move it 10 pixels right and 14 up, as when tracing one of the curve's climbs. Without lifting it, slide it along to nine tenths. Going 14 down does the same. These were Chromium's own touch events, sent to the built site by `Input.dispatchTouchEvent`.
- Right answer: "Ring 9 of 9: clear ice", which is under the finger. README.md and the help say to drag along the chart, and a drag that sets off 14 right and 10 up does end there.
- What it did: it stayed on "Ring 2 of 9: white ice", where the finger came down, both at the end of the drag and after the finger had lifted.

**3. A ring that a key holds is let go when the mouse passes over the chart.**

- Input: on a first visit, press `]`, which gives "Ring 4 of 9: white ice". Eight seconds later, move the mouse onto the chart and off again, with no button down. An empty corner of the cut face's box, well outside the stone, does the same.
- Right answer: the ring stays. README.md says that "a ring that a key has turned to stays until `Esc`", and the mouse chose no other ring. It does stay if the mouse passes over the ring's words instead.
- What it did: the replay started again after five seconds. Within twelve, the watcher's next find had taken the bench from the stone that was being read.

### For the owner to decide

These may be as intended, and the first five are in the ticket or README.md. Each was seen.

- **An old tab wipes out a newer tray.** One tab had the usual five, and was hidden. A tray of five stones of 1.9 to 2.3 kg was then remembered. Eighteen seconds after the old tab was shown again, with nothing pressed, its own tray had replaced them, and the heaviest remembered stone was 143 g. Nothing warns of it.
- **Just visiting costs a kept stone.** With those five stones remembered, the page was opened and left alone. After 18 seconds the 1.9 kg stone had gone for good, to make room for a find of 125 g.
- **Twins crowd out other stones.** After three visits of 67 seconds, left alone, three of the tray's five were the same stone of 160.979 g.
- **A refused save says nothing.** With storage full, her find reached the tray, and a reload brought back the older tray without it.
- **A very heavy tray thins the cloud,** though the ticket asks for the same cloud. Five stones of 3.6 kg opened with 11.5 kg of droplets and no pond, against the usual 13.7 kg. Five of 3.1 kg left the cloud alone.
- **Holding `F` down** starts and stops following at each repeat of the key, so it may end either way.
- **Pause ignores a second finger** while the first holds the core, though Follow hears one.
- **`Enter` on the Outer ring button** holds its ring for only five seconds, where `]` holds it until `Esc`.
