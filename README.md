# One Stroke, One Gymnast

Sweep one curve, a line of action, and a gymnast takes that pose on a balance beam. She moves her free limbs to keep her weight over her support, and wobbles if she can't.

It's a web page of HTML and SVG, written in Stet. Stet's pages are experimental, and this one has only been tried in Chromium.

    stet run --watch       # serves the page, and needs Node 22.15 or later
    stet test --scripts    # needs Chromium, and Python 3.10 or later
    stet prove

## Using it

- **Sweep a curve up from the beam,** or down to it. It redraws the pose that's open, and forgets that pose's other strokes. The curve is resized to fit her. A short one ends at her head, or at her hips if she's on her hand. A long one goes on out along a limb, and an arch that comes back to the beam gives her a second support.
- **Direct a limb** by drawing outward from the dot at her shoulder or hip, or by dragging the limb. With a mouse, the limb lights up before you press. While she wobbles, a limb can be taken anywhere that it rocks or flails through, and while she moves, where it is or where it's going. Strokes from one dot take its two limbs in turn. **Free** gives a limb back to the page.
- **Foot**, **Both feet**, **Hand** or **Both hands** chooses what she stands on, and **Turn around** the way that she faces. Turning, or going between feet and hands, forgets her directing strokes. Going between one and both keeps her line, her facing and her spine, and forgets only the near limb's stroke. **Steady her** tilts the line of a wobbling pose away from her fall, until it balances. **Surprise me** draws a line for you.
- **On both,** the line runs from her far foot or hand, the first support, and her near one is the second. It goes beside the first if that balances her. Otherwise it steps toward her fall, until the first bears about a quarter of her weight, or as far as it can. A stroke slides it along the beam, and it stays there until you press Free. Steady her leaves it as near to that place as it can reach.
- **Arms together,** or **Legs together** if she's on her hands, gives the near limb of that pair the far one's angles. Turning it on forgets the strokes of both, and keeps all others. They follow the line if it runs through the far one, and otherwise balance her and flail, as one. The switch is saved with the pose, and stays on through a new line, Turn around, Surprise me, Steady her and going between one support and both. Going between feet and hands turns it off, and so does a stroke on the pair, which takes just the near limb.
- **Her weight's shares** show in the panel and under each support, when she's balanced on exactly two limbs with nothing else touching. The green bar is solid where she touches the beam, and thin across a gap.
- **New pose** empties the easel, and the next line joins the reference sheet. Click or tap a pose there to open it, or drag it to reorder. A pose shows its Move and Remove buttons while it's open, under the mouse, or focused by the keyboard, so a finger or a pen opens it first. The sheet can be printed or saved as SVG, and is kept in your browser.
- **Clear** asks first, and says how many poses will go. The question closes if the poses change while it's up. A pose's own Remove button doesn't ask.
- Ctrl+Z and Ctrl+Shift+Z (⌘ on a Mac) undo and redo, and Escape abandons a stroke.

## Its rules

The proofs are about the functions that work out a pose or change the sheet. That a press or a stroke calls the right one, and that the screen shows its answer, is only tested, unless a rule says otherwise. The proofs also say nothing of a call that panics.

### Limbs keep their lengths

- **Proved:** in every skeleton, each bone has the length in anatomy.stet, to under a thousandth of a millimeter, and the limbs are joined to the trunk (skeleton.stet).
- **Checked on every call:** that a sine and a cosine give a direction of length 1, which that proof relies on (point.stet).
- **Only tested:** the lengths in that table, the length of the flesh on each bone in generated poses (loosely, for a raised heel), and that the easel, the sheet and the saved file draw that flesh.

### Joints stay within their limits

| Part | Limits, in degrees from standing with her arms down and her toes pointed |
|-|-|
| Spine | waist −40 to 50, upper back −35 to 35, neck −55 to 45 |
| Arm | shoulder −85 to 220, elbow 0 to 145, wrist −70 to 115 |
| Leg | hip −75 to 155, knee 0 to 145, ankle 0 to 115 |

- **Proved:** every pose has every joint within these figures, including the poses that she moves through (pose.stet).
- **Checked at run time:** a saved pose, as it's read.
- **Only tested:** that each joint can reach its limits, and that its bones meet at its angle, turned the right way.

### A pose is marked balanced only when its center of weight is over the support, and otherwise she wobbles

- **Proved:** each of her sixteen bones is weighed once, at its middle to the nearest millimeter, and her center is their weighted average. She's balanced exactly when that center is over the support, which is also when her weight can't tip her over either edge (weight.stet).
- **Proved:** the support covers her sole, and every point found on her outline that's within 2 cm of the beam, and reaches no further (support.stet).
- **Proved:** a pose's mark gets the steady color, and its verdict is "Balanced", exactly when it's balanced (marks.stet, captions.stet).
- **Only tested:** finding those points, which is checked against the flesh that's drawn in generated poses. Each bone's mass, the size of her sole, and where the marks are drawn. That the words, the mark and the wobble agree, frame by frame while she moves. That she rocks toward her fall, on the easel and on the sheet (test/wobble.py). That a faint copy shows her fall on paper, in a saved file and with motion turned off, where she can't rock.

### On both feet or both hands, both rest on the beam

That holds in every pose that she settles in, and all through a slide. She may lift the second while she rocks, or moves to another pose. It points the way that she faces and lies flat, but a foot raises its heel to reach where a flat one can't.

- **Checked on every call:** that the angles found for the second put its tip as low as the first's, pointing the same way, with a wrist as low too and an ankle no lower. If none pass, it takes the first's own angles (footing.stet).
- **Proved:** she passes that check after a new line, Turn around, a change of stance and Steady her. She still passes it after Free, all through a directing stroke, and in each frame of a move between two such poses in one stance (study.stet, gesture.stet, motion.stet).
- **Proved:** going between one support and two keeps her line, her facing and her spine. The near limb that comes down or lifts forgets its stroke. Every other limb keeps its job, and its angles too unless it's balancing her (study.stet).
- **Only tested:** that passing the check puts the drawn hand or foot on the beam. Where the second goes, by itself, under the pen or when she's steadied, and that its heel is as low as it can be. That it lands at once, if a slide begins while it's still coming down.

### The two shares add up to 100%, and the support nearer her center never has the smaller one

Each limb bears at the middle between its leftmost and rightmost touch, and the shares follow the lever rule, in whole percents. With her center beyond one middle, that limb has 100%. Middles under 5 cm apart get 50% each.

- **Proved:** there are no shares or two, and none while she wobbles. Two add up to 100%, and the one whose middle is nearer her center is never the smaller. The function for the lever rule gives the share described above, to the nearest percent (shares.stet).
- **Only tested:** finding each limb's stretch, and that there are shares just when two limbs and nothing else are down, which are both checked against the flesh that's drawn in generated poses. That a pose's shares are the lever rule's answer. Where the bar is solid. That the panel and the pictures show the shares, and that none overlaps another or a caption (test/shares.py).

### While the switch is on, the two limbs have the same angles, and it never moves her spine or her first support

That holds in every pose that she settles in. On her way there, the two may still be closing. After a switch, the page balances her afresh with what's still free.

- **Proved:** in every pose whose switch is on, the near limb has the far one's three angles. They stay joined while she flails (study.stet, motion.stet).
- **Proved:** switching keeps her line, her facing, and the angles of her spine and her first support. Turning it on forgets the strokes of both limbs of the pair. Apart from the near limb, and a far one that had a stroke, every limb keeps its job, and its angles too if it follows a line or a stroke (study.stet).
- **Proved:** the switch is as it was after a new line, Turn around, Steady her, Free, a stroke on another limb, and going between one support and both. It's off after a stroke on the pair, and after going between feet and hands (study.stet, gesture.stet).
- **Checked at run time:** the two limbs of a saved pose, as it's read.
- **Only tested:** how a pair that was saved on one stroke opens. That a far limb which forgets its stroke goes back along the line. That the switch shows its pose's setting, and outlasts Surprise me, Undo and a reload. That the two limbs are drawn alike on the easel, on the sheet, in print and in the saved file, and that keeping those angles keeps her spine and her first support in their places. That a pair finds her balance on a straight lean whenever brute force does.

### Each directing stroke controls exactly one limb

- **Proved:** a stroke's limb is settled where the pen comes down, and is never her first support, or the far limb of a pair that's together. If the stroke is 6 cm or longer, it takes control of that limb and of no other. The line stays as it was, and her spine, her first support, and any other limb that follows a line or a stroke keep their angles. A stroke that holds no limb directs none (gesture.stet, study.stet, grips.stet).
- **Proved:** in every pose, the only stroke that a limb takes its angles from is its own. So no stroke holds two limbs, whatever order things are done in. Free leaves every other limb's job alone (study.stet).
- **Only tested:** which limb a stroke picks, if any, and that the limb follows it. That a press on any limb but her first support is never a new line, unless it's also on or beside her first foot or hand, and that a press on that foot or hand always is. Both are checked all round the drawn flesh of generated poses, as they rock and flail, and the first on the Arabesque's hand in the built page (test/wobble.py).

### She keeps out of the beam

No part of her outline goes more than 2 cm into it. For the pose that she settles in, that's only tested, except after Steady her. The faint copy that shows a fall is cut off at the top of the beam.

- **Checked on every frame:** each pose on her way to another, and each one that she flails through. It's proved that one which fails the check is never used, unless it's the pose that she settles in (motion.stet).
- **Only tested:** that the check sees all of her outline, the pose that she first appears in, the poses that generated scribbles and changes leave her in, that a move arrives, and that her rocking stops short of the beam. That the faint copy is whole above the beam and doesn't show below its top, on the easel, on the sheet, in print and in the saved file (test/echo.py).

### A student's work is kept

- **Proved:** Clear only acts after a question has been answered yes (app.stet). That covers no other way to lose a pose: Remove, a new line over the open pose, Undo and Redo never ask.
- **Checked on every call:** that the poses which are cleared are the ones that were asked about (book.stet).
- **Only tested:** what the question says, that it closes when the poses change, that a yes does clear the sheet, and that Print, Save SVG and New pose lose no pose. That a tap only removes a pose by a button that showed before the touch, and opens any picture that showed none (test/taps.py). Saving, and that Undo and Redo never erase a pose that another tab drew or altered, which is checked against a model while two tabs take turns at random. That a sheet which can't be read gets its notice, and that the file holds its text exactly.

### The rest

It's proved that balancing moves only her free limbs, a near limb that goes with one of those, and a second support that you haven't placed. Flailing moves only the first two kinds (study.stet, motion.stet).

It's proved that adding, redrawing, removing or moving a pose loses and alters no other. A moved pose goes where it's put, and removing or moving one never opens another (sheet.stet). That a move leaves the others in their order is only tested.

**Steady her** is proved to give a pose that's balanced and passes the check against the beam, and to give up only if none of its 45 tilts does (study.stet). What those tilts are, and which one it takes, is only tested. They go away from her fall in steps of 2°, with a directed limb keeping its bend, and it takes the least that leaves 3 cm to spare, if there is one.

Fitting and balancing are searches, so their quality is only tested. Her joints come within 7 cm of a set of gentle curves, and she finds her balance on a straight lean whenever brute force does.

## Her captions

The first row that fits gives the name. Her trunk's lean is from upright, and she's *propped* if anything but her second support rests on the beam over 20 cm from her first.

| When | On both feet | On her foot |
|-|-|-|
| Propped, and leaning back by 45° to 160° | Bridge | Bridge |
| Propped in any other way | as below | Two-point hold |
| Leaning forward by over 60°, even past upside down | Forward fold | Scale or Forward fold, by her free leg |
| Leaning back by over 40°, even past upside down | Layback | Layback |
| Ankles over 35 cm apart, and a knee bent by over 25° | Lunge | as below |
| Her far knee bent by over 70° | Squat | Squat |
| Otherwise | Stand | Stand, Arabesque, Attitude, Passé, High kick or Front balance, by her free leg |

She's never a Stand on her foot if her free thigh is over 45° behind hanging straight down. She's then an Arabesque, or an Attitude if that knee is bent by over 40°. The first row only goes by where her trunk points, so a propped fold that's over 20° past upside down is a Bridge too.

On one hand or both, the first two rows are as on her foot. After those, she's a Planche or a Hollowback if her trunk is over 45° from upside down, forward or back. Otherwise she's a Handstand, or a Split handstand if her legs are over 100° apart.

## Choices where the brief is silent

- She's seen from the side, so balance is judged along the beam and not across it. Her limbs may pass in front of and behind each other. Her strength and grip are unlimited.
- Her limits are those of a very supple athlete, and her first support lies flat.
- Any part of her outline within 2 cm of the beam counts as resting on it, even her bun. The page avoids putting a free limb down to save her, but you may.
- When one limb is directed, the free ones move to answer it. That's the page balancing her, and they stay free. A second support answers it too, unless you've placed it.
- A stroke never moves two limbs that are together, since it may control only one. It takes the near one, which is in front, and the switch goes off. To put the pair somewhere, draw a line that runs through it.
- A slide puts the second's ankle or wrist below the pen, to the nearest centimeter. It skips any place where a joint would pass its limit, or a knee or an elbow would be in the beam. Under a straight, upright arm, the second hand can only be beside the first.
- A stroke from anywhere on her first foot or hand, or that it rocks through, is a new line, on one support as on both, even if another limb lies across it. Take that limb by a part that's clear, or from its dot. A stroke from beside it is a new line too: within 14 cm of the beam below her ankle or wrist, or within 10 cm of the foot or hand if no other limb is nearer.
- A raised heel rounds into her leg as its ankle rises from 3 to 5 cm above a flat foot's. Any lower, it keeps its flat shape, so that what rests on the beam is the same.
- A knee or an elbow on the beam counts as part of its limb, so it moves where that limb bears.
- On the sheet, the center mark is small, inside an open circle.
- While she moves, the panel and the mark judge the pose that she has reached so far, so she may wobble for a moment between two balanced poses. So do the shares, but only on her way to a pose that has them. She skips any part of a move that would go through the beam.
- She rocks by 5°, or by as little as 1° if the beam is in the way. The mark stays with the pose that she's trying to hold, and doesn't follow her rocking or flailing.
- If the saved sheet can't be read, the samples stand in for it, under a notice that can save the unread text as a file. The notice outlasts drawing and reloading, until it's dismissed, and comes back on a reload if nothing has been saved over that text. It offers only the latest such text.
- Tabs share the sheet, and which pose is open. Undo and Redo are forgotten when another tab adds, alters, moves or removes a pose, but not when it only opens one or presses New pose. A tab that has missed another's change to the poses, as a frozen tab can, catches up when it's next used, and asks you to try that step again.
- If an end of a line dives into the beam at over 20°, it's cut off there. Any other part that's below the top of the beam is laid along it.
- A line is refused, with advice, if it's under 40 cm long at her scale, or if both of its ends are over 50 cm above the beam.

## Limits

- Drawing needs a mouse, a pen or a finger. A keyboard can do everything else, and there's to be no arrow-key pen.
- Undo doesn't outlast a reload, and a browser that's killed may lose its last minute.
- A saved pose is shown as it was saved, even if its line would be fitted differently today, or it goes into the beam or has a support off it.
- A pose that an earlier version saved with a joined pair on one stroke keeps every angle, and opens with its switch off and its near limb free.
- An earlier version of the page can't read a sheet that has a pose on both feet or both hands. One from before the switch shows a pair together, but forgets the switch when it saves.
- On a curve, the search can miss a balance that her free limbs could reach. That's rare, but on a low arch it can be by a wide margin, such as 17 cm on her hands. Directing a limb may then balance her.
- Any part of a line that dips below the end that she stands on is laid along the beam, even if it was drawn above the beam. So a V becomes a level line.

## The code

It's all in site/src. Only the last two rows have vars or views.

| Job | Files |
|-|-|
| Her body | anatomy, pose, skeleton, contours, figure, support, weight, shares |
| From strokes to a pose | point, curve, search, route, line, footing, aim, balance, stride, study, grips, gesture |
| The sheet | sheet, samples, arcs, captions, frame, export |
| Pictures, as data | shape, paths, marks, labels, motion |
| State | book, pen, stage |
| Views | app, easel, model, panel, lineup, notice, drawing |

It uses Stet's look, icons, dialog, toasts, tooltips, shortcuts, extra/sortable and extra/undo. It leaves out extra/zoomable, since a drag on the easel has to draw and not pan, and extra/data_table, since the four lines about her limbs are a legend and not a table. The notice of an unread sheet is the look's alert and not a toast, since a toast goes when its button is pressed.
