# Reviews

## 2027-01-08, at 1b242b6

Three bugs, of which the first loses a pose. Each was seen in the built page in Chromium, starting from a first visit. Points are in centimeters from the middle of the beam's top, with y up.

### What I tried

- About 1,800 random strokes and presses in Chromium, reading back the drawn bones. Their lengths, her center, the verdict, the shares and a joined pair always agreed with the rules.
- About 100,000 poses from random lines and changes, through the page's own functions, and straight lines at each degree from 10° to 170° in all four stances. None panicked, went into the beam or failed to read back, and no straight lean missed a balance that brute force found.
- Undo and Redo, reordering, two tabs, five kinds of damaged sheet, full storage, a sheet of 300 poses, the print layout, the saved SVG, and touch at a phone's size.
- Not tried: a real phone, a screen reader, paper, or another browser.

### Bugs, worst first

**1. On a touch screen, a tap to open a pose can remove it.**

- *Input:* at 390 × 800 with touch emulated, scroll to the sheet. Pose 1 is open, and pose 2, the Attitude, shows no buttons. Tap pose 2's picture, 20 px in from its top and its right edge.
- *Right answer:* the Attitude opens. README.md says "Click a pose there to open it", and there's no Remove button to be seen there.
- *What happened:* the Attitude was removed, with no question and no message. Taps 5 and 35 px in did the same, so the spot is about 36 px square, in a picture of 153 × 120. Poses 3 and 4 went the same way. Undo brings the pose back, but its button is some 700 px above the top of the screen, and after a reload the pose is gone for good.

**2. A deep forward fold is captioned as a backbend.**

- *Input:* press New pose and Both feet, and sweep (0, 0), (0, 85), (40, 70), (30, 30), (−40, 0). She curls forward, with her head by her feet.
- *Right answer:* Forward fold. README.md gives that name on both feet "even past upside down".
- *What happened:* the caption was "Layback".
- *On her foot too:* press New pose and Both feet, and sweep (0, 0), (20, 85), (40, 60), (−30, 0), which is rightly a Forward fold. Press Foot. Her spine and standing leg don't move, so she should be a Scale or a Forward fold, but the caption becomes "Layback". Both cases held when the points were moved by 1 cm.

**3. On one support, a stroke from her standing toes can take another limb.**

- *Input:* press New pose, and on Foot sweep (0, 0), (0, 160). Draw from (0, 85) to (25, 0), and drag that foot from (45, 5) to (22, 0), so that it points just ahead of her standing foot. Then sweep (15, 2), (35, 90), (15, 170), which starts on her standing toes.
- *Right answer:* a new line. README.md says "A stroke from anywhere on her first foot or hand is a new line".
- *What happened:* the line stayed, and her near leg swung up into a High kick. From (13, 2), the same sweep is a new line.

### For the owner to decide

README.md allows each of these, or names the gap.

- **A missed balance isn't always a near thing.** README.md says that the search may miss one that her limbs "could just reach". On Both hands, sweep (0, 0), (−23, 48), (−67, 32), and press Turn around. She's Wobbling by 6 cm with both legs free. Draw from her hip, (0, 33), to (90, 33), and she's Balanced on her hands alone. In 153 of the 100,000 poses, she wobbled where brute force found a balance. The worst were low arches on her hands, up to 17 cm out.
- **The page itself will stand her on her bun.** On Hand, sweep (0, 0), (60, 50). She's Balanced on one hand and her bun, with both legs in the air, and is captioned "Bridge". The nearly identical (0, 0), (65, 55) is a Planche that wobbles by 47 cm. A student could take the first for a real pose.
- **Steady her can give up on a plain lean once a leg is directed.** On Foot, sweep (0, 0), (−77, 130), and draw from (0, 74) to (34, 19), which lays her near leg beside the other. Steady her says "No tilt of this line balances her", and advises freeing a limb.
- **Dismiss gives up an unread sheet without asking.** Cut the saved text short, reload, open any sample, and press Dismiss. The page never offers that text again, even after a reload. It's still in the browser's storage, under `sheet.unread`.

## 2027-01-08, a second review, at 229bbf5

Two more bugs, of which the first draws over a pose. The code is the same as in the review above, so its three still stand. Each was seen in the built page in Chromium, starting from a first visit, and points are as above.

### What I tried

- In Chromium: taking hold of her while she rocks, double clicks and double taps, Tab and Enter, reordering by keyboard, Escape and a right click during a stroke, and lifting the pen outside the easel.
- Going Back to a page whose sheet another tab had changed, blocked storage, and sheets saved by three earlier versions of the page. None lost a pose, and blocked storage gets a warning.
- A sheet of 30 poses printed to PDF, dark mode, forced colors, a processor slowed six times, and lines that are flat or double back on themselves. I also looked over about 100 ordinary poses by eye.
- Through the page's own functions: 3,200 arches all came down on a second support. 2,300 limbs went near to where they were dragged or drawn, and Free gave back the earlier pose. 2,000 lines had the same verdict when mirrored or reversed, and each move between them arrived. Of 3,000 poses on two supports, the 18 that wobbled couldn't be saved by a slide.
- Not tried: a real phone or pen, a screen reader, paper, or another browser.

### Bugs, worst first

**1. While she rocks, dragging her hand can miss it, and draw over the pose.**

- *Input:* with motion on, open sample 5, the wobbling Arabesque. Wait until she has rocked furthest, press on the middle of her raised far hand, which is then at (79, 148), and drag it down to (75, 45).
- *Right answer:* her far arm follows the stroke, and her line stays. README.md says that a limb is directed "by dragging the limb". That's what happens if the hand is taken between rocks, at (67, 156).
- *What happened:* the drag was taken for a new line, and the Arabesque was replaced by an upright High kick, on the sheet too. Undo brings it back, until a reload. A shorter drag, to (90, 110), moved nothing, and was told to "Sweep a longer curve".
- *How often:* a pointer on the middle of that hand missed it for about a fifth of the time, whenever she had rocked by over 3.5°. Emulated touch at 390 × 800 replaced the pose too, and there no limb lights up beforehand. Her free near hand was always caught.

**2. An arabesque is captioned "Stand".**

- *Input:* press New pose, and on Foot sweep (0, 0), (0, 85), (60, 130), which is an Arabesque. Draw from the dot at her hip, (0, 85), to (−90, 55). She leans forward, with her free leg straight out behind her, about 70° up from hanging down.
- *Right answer:* Arabesque. README.md says that on her foot she's named "by her free leg". The same leg stroke is an Arabesque if the line ends at (55, 135), where she leans a little less.
- *What happened:* the caption was "Stand". The page's own poses do it too: of 2,000 Surprise me lines on Foot, two were called Stand, and both had the free ankle over 55 cm above the beam.

### For the owner to decide

- **A line that dips below its lower end is flattened, though it never goes below the beam.** On Foot, sweep the V (−40, 40), (0, 0), (40, 40). Her line of action is drawn dead level, and she lies along it as a Balanced "Bridge". README.md only says that a part "below the top of the beam" is laid along it. Such a line could be refused with advice.
