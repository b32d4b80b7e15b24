# One Stroke, One Gymnast

This page helps students of figure drawing to practice the *line of action*, which is the one curve that sums up a pose. You sweep a curve, and a gymnast takes that pose on a balance beam. She moves her free limbs to keep her weight over her support, and wobbles if she can't. Your poses line up on a reference sheet, which you can print or save as SVG.

## Make a first sheet

The page is written in Stet, whose web pages are experimental. With Stet and Node 22.15 or later, run this, and open http://127.0.0.1:8080.

    stet run --watch

A first visit shows five sample poses on the sheet, with the first one open on the *easel*, the big picture that you draw on.

1. Press **Clear**, and then **Clear the sheet**. The sheet says "No poses yet".
2. Press on top of the beam, and sweep a straight line toward one o'clock, until it's about two thirds of the way up the easel. Her caption is "1. Arabesque Wobbling".
3. Press **Steady her**. It becomes "1. Arabesque Balanced".
4. Press **New pose** and **Both hands**, and sweep straight up from the beam, nearly to the top of the easel. Turn on **Legs together**. Her caption is "2. Handstand Balanced".
5. Press **Save SVG**. Your browser saves both poses in reference-sheet.svg.

## What's proved, at a glance

| About | This is proved | This is only tested |
|-|-|-|
| Her body | Bones keep their lengths, and joints stay within their limits. | Her flesh is drawn on those bones. |
| Strokes | A stroke that directs a limb controls exactly one. | It takes the limb that you meant, and she follows your curves. |
| Balance | She's marked balanced exactly when her center of weight is over her support. | Her support is where she touches the beam, and she visibly wobbles if her weight isn't over it. |
| Two supports | Their shares of her weight add up to 100%, and the one nearer her center never has less. | Both are drawn on the beam. |
| Arms or legs together | The two have the same angles. | They're drawn alike. |
| Your work | Changing one pose alters no other, and Clear needs a yes. | Saving and Undo work, in several tabs too. |

The proofs are about the functions that work out a pose or change the sheet, and say nothing of a call that panics. That a press calls the right one, and that the screen shows its answer, is only tested. **So is each rule below, unless it says that it's proved or checked.**

## A few words

- She's seen from the side, so she has a *near* arm and leg, and *far* ones.
- Her *first support* is the far foot or hand that she stands on. It lies flat on the beam, and the line starts from it.
- On both feet or both hands, the near one is her *second support*.
- Her *pair* is her arms while she's on her feet, and her legs while she's on her hands. *The switch*, which is labeled **Arms together** or **Legs together**, joins them.
- A *directing stroke* places one limb.
- Each limb has one *job*, which the panel gives. It holds her up, follows the line or a stroke, or goes with the far one. Otherwise it's *free*, and balances her.

## The rules

### Her body

- **Proved:** each bone has its length in anatomy.stet, to under a thousandth of a millimeter, and the limbs are joined to the trunk (skeleton.stet). That relies on a check, on every call, that a sine and a cosine give a direction of length 1 (point.stet).
- **Proved:** every pose, even one that she's moving through, keeps within these limits of a very supple athlete (pose.stet). A saved pose is checked as it's read.

| Part | Limits, in degrees from standing with her arms down and her toes pointed |
|-|-|
| Spine | waist −40 to 50, upper back −35 to 35, neck −55 to 45 |
| Arm | shoulder −85 to 220, elbow 0 to 145, wrist −70 to 115 |
| Leg | hip −75 to 155, knee 0 to 145, ankle 0 to 115 |

Only tests cover the bones' lengths and masses themselves, the length of their flesh (loosely, for a raised heel), and that each joint can reach its limits and turns its bones by its angle.

### Drawing a line

- Sweep up from the beam, or down to it. The line redraws the open pose, and forgets its directing strokes. **Surprise me** draws one for you, and Escape abandons any stroke.
- The curve is resized to fit her. A short one ends at her head, or at her hips if she's on her hands. A long one goes on out along a limb, and an arch that comes back to the beam props her up. Her joints come within 7 cm of a set of gentle curves.
- An end that dives into the beam at over 20° is cut off there. Any other part that's below the top of the beam, or below the end that she stands on, is laid along the beam. So a V becomes a level line.
- A line is refused, with advice, if it's under 40 cm long at her scale, or if both ends are over 50 cm above the beam.

### Directing a limb

- Drag a limb, or draw outward from the dot at her shoulder or hip. Strokes from one dot take its two limbs in turn. With a mouse, the limb lights up before you press.
- A limb can be taken anywhere that it rocks or flails through, and while she moves, where it is or where it's going.
- A stroke is a new line if it starts on her first support's foot or hand, or anywhere that this rocks through, even if another limb lies across it, so take that limb by a part that's clear. It's also a new line within 14 cm of the beam below that ankle or wrist, or within 10 cm of the foot or hand if no other limb is nearer. Apart from that, a press on a limb other than her first support is never a new line.
- **Proved:** a stroke's limb is settled where the pen comes down, and is never her first support. A stroke of 6 cm or more takes control of that limb and no other, and one that holds no limb directs none. The line stays, and her spine, her first support and any other limb that follows a line or a stroke keep their angles (gesture.stet, grips.stet, study/).
- **Proved:** no stroke ever holds two limbs, whatever order things are done in. **Free** gives a limb back to the page, and leaves every other limb's job alone (study/).

### What she stands on

- **Foot**, **Both feet**, **Hand** and **Both hands** choose what she stands on, and **Turn around** the way that she faces. Turning, or going between feet and hands, forgets her directing strokes.
- **Proved:** going between one support and two keeps her line, her facing and her spine. The near limb that comes down or lifts forgets its stroke. Every other limb keeps its job, and its angles too unless it's balancing her (study/).
- Her second support goes beside the first if that balances her. Otherwise it steps toward her fall, until the first bears about a quarter of her weight, or as far as it can.
- A stroke slides the second along the beam, where it stays until you press Free. Its ankle or wrist goes below the pen, to the nearest centimeter, skipping any place where a joint would pass its limit, or a knee or an elbow would be in the beam. Under a straight, upright arm, a second hand can only be beside the first.
- The second rests on the beam in every pose that she settles in, and all through a slide, landing at once if it was still coming down. It may lift while she rocks, or moves to another pose.
- The second points the way that she faces and lies flat, but a foot raises its heel as little as it must to reach further. That heel keeps its flat shape until the ankle has risen 3 cm, and has rounded into her leg by 5 cm.
- **Checked on every call:** the angles found for the second put its tip as low as the first's and pointing the same way, with a wrist as low too and an ankle no lower. If none pass, it takes the first's own angles (footing.stet).
- **Proved:** she passes that check after a new line, Turn around, a change of stance and Steady her. She still passes it after Free, all through a directing stroke, and in each frame of a move between two such poses in one stance (study/, steady.stet, gesture.stet, motion.stet).

### The switch

- **Proved:** while the switch is on, the near limb of her pair has the far one's three angles, even as she flails (study.stet, motion.stet). A saved pose is checked as it's read. On her way to a pose, the two may still be closing.
- The pair follows the line if that runs through the far limb, and otherwise balances her as one. Only a line can place it, since a stroke on it takes just the near limb.
- **Proved:** switching keeps her line, her facing, and the angles of her spine and her first support. Turning it on forgets the strokes of both limbs of the pair. Apart from the near limb, and a far one that had a stroke, every limb keeps its job, and its angles too if it follows a line or a stroke (study/).
- **Proved:** no stroke takes the far limb while the switch is on. It goes off after a stroke on the pair, or going between feet and hands. It stays as it was after a new line, Turn around, Steady her, Free, a stroke on another limb, or going between one support and two (study/, steady.stet, gesture.stet, grips.stet).
- The switch is saved with its pose, and also outlasts Surprise me.

### Balance

- **Proved:** each of her sixteen bones is weighed once, at its middle to the nearest millimeter, and her center is their weighted average. She's balanced exactly when that's over her support, which is also when her weight can't tip her over either edge (weight.stet). Exactly then, her mark gets the steady color and her verdict is "Balanced" (marks.stet, captions.stet).
- **Proved:** the support covers her sole, and every point found on her outline within 2 cm of the beam, and reaches no further (support.stet). Finding those points, and the size of her sole, are only tested.
- The green bar shows her support. It's solid where she touches the beam, and thin across a gap. On the sheet, her center's mark is small, inside an open circle.
- After a stroke or a switch, the page balances her afresh. It avoids putting a free limb down to save her, though you may. On a straight lean, it finds her balance whenever brute force does, with the switch on or off.
- **Proved:** balancing moves only her free limbs, a near limb that goes with one of those, and a second support that you haven't placed. Flailing moves only the first two kinds (study/, motion.stet).
- When she isn't balanced, she flails, and rocks toward her fall by 5°, or by as little as 1° if the beam is in the way. The mark stays with the pose that she's trying to hold. A faint copy, cut off at the top of the beam, shows her fall even on paper, in a saved file or with motion turned off.
- While she moves, the panel and the mark judge the pose that she has reached, so she may wobble for a moment between two balanced poses.
- **Steady her** tilts a wobbling pose's line away from her fall in steps of 2°, and takes the least tilt that leaves 3 cm to spare, if there is one. A directed limb keeps its bend, and a second support that you've placed stays as near to there as it can reach.
- **Proved:** the pose that Steady her gives is balanced and passes the check against the beam, below. It gives up only if none of its 45 tilts does (steady.stet).

### The shares of her weight

- When she's balanced on exactly two limbs, with nothing else touching, their shares show in the panel and under each one, clear of each other and the captions. While she moves, they're those of the pose that she has reached, but only on her way to a pose that has them.
- Each limb bears at the middle between its leftmost and rightmost touch, which may be a knee or an elbow. The shares follow the lever rule, in whole percents. With her center beyond one middle, that limb has 100%, and middles under 5 cm apart get 50% each.
- **Proved:** there are no shares or two, and none while she wobbles. Two add up to 100%, and the one whose middle is nearer her center is never the smaller. The function for the lever rule is right to the nearest percent (shares.stet). Finding the touches, and that the shares are that function's answer, are only tested.

### Keeping out of the beam

- No part of her outline goes more than 2 cm into the beam, and she skips any part of a move that would.
- **Checked on every frame:** that covers each pose that she moves or flails through. It's proved that one which fails is never used, unless it's the pose that she settles in (motion.stet). Except after Steady her, that pose is only tested. So is the one that she first appears in, and that the check sees all of her outline.

### The sheet

- **New pose** empties the easel, and the next line joins the sheet. Click or tap a pose there to open it, or drag it to reorder. **Show her bones** shows them in every picture, until a reload.
- A pose shows its Move and Remove buttons while it's open, under the mouse, or focused by the keyboard. A finger or a pen opens it first, and can only press a button that already showed.
- **Proved:** adding, redrawing, removing or moving a pose loses and alters no other. A moved pose goes where it's put, and removing or moving one never opens another (sheet.stet). That a move leaves the others in order is only tested.
- **Clear** asks first, and says how many poses will go. The question closes if the poses change. Remove, a new line, Undo and Redo never ask, and Print, Save SVG and New pose lose no pose.
- **Proved:** Clear only acts after a question has been answered yes (app.stet). It's checked on every call that the poses are the ones that were asked about (book.stet).

### Saving and Undo

- Ctrl+Z and Ctrl+Shift+Z (⌘ on a Mac) undo and redo. Undo goes back 200 steps, and doesn't outlast a reload.
- The sheet is kept in your browser, with a warning if it can't be. Tabs share it, and which pose is open.
- Undo and Redo never erase another tab's work. They're forgotten when that adds, alters, moves or removes a pose, but not when it only opens one or presses New pose. A tab that has missed such a change, as a frozen one can, catches up when it's next used, and asks you to try that step again.
- If the saved sheet can't be read, the samples stand in for it, under a notice that can save the latest unread text, exactly, as a file. The notice outlasts drawing and reloading until it's dismissed, and comes back on a reload if nothing has been saved over that text.
- A saved pose is shown as it was saved, even if its line would be fitted differently today, or it goes into the beam or has a support off it. If an earlier version saved a joined pair on one stroke, that keeps every angle, and opens with its switch off and its near limb free.

### Her captions

The first row that fits gives the name. Her trunk's lean is from upright, and she's *propped* if anything but her second support rests on the beam over 20 cm from her first.

| When | On both feet | On her foot |
|-|-|-|
| Propped, and leaning back by 45° to 160° | Bridge | Bridge |
| Propped in any other way | as below | Two-point hold |
| Leaning forward by over 60°, even past upside down | Forward fold | Scale or Forward fold, by her free leg |
| Leaning back by over 40°, even past upside down | Layback | Layback |
| Ankles over 35 cm apart, and a knee bent by over 25° | Lunge | as below |
| Her far knee bent by over 70° | Squat | Squat |
| Otherwise | Stand | Stand, Arabesque, Attitude, Passé, High kick or Front balance, by her free leg |

She's never a Stand on her foot if her free thigh is over 45° behind hanging straight down. She's then an Arabesque, or an Attitude if that knee is bent by over 40°. The first row only goes by where her trunk points, so a propped fold that's over 20° past upside down is a Bridge too.

On one hand or both, the first two rows are as on her foot. After those, she's a Planche or a Hollowback if her trunk is over 45° from upside down, forward or back. Otherwise she's a Handstand, or a Split handstand if her legs are over 100° apart.

## Limits

- The page has only been tried in Chromium, with touch and pens emulated. It hasn't been tried on a real phone, with a screen reader or on paper.
- Drawing needs a mouse, a pen or a finger. A keyboard can do everything else, and there's to be no arrow-key pen.
- Balance is judged along the beam, and not across it. Her limbs may pass in front of and behind each other, and her strength and grip are unlimited.
- Even her bun can hold her up, so a low line can give a pose that no gymnast could hold, such as a Balanced "Bridge" on one hand and her bun.
- On a curve, the search can miss a balance that her free limbs could reach. That's rare, but on a low arch on her hands it can be by 17 cm. Directing a limb may then balance her.
- Steady her can give up on a plain lean once a leg is directed. Freeing that leg may help.
- Where two rocking limbs pass through one spot, a press there may take either.
- Dismiss gives up an unread sheet without asking. Once that's saved over, the page never offers it again, though it stays in the browser's storage under `sheet.unread`.
- A browser that's killed may lose its last minute of work.
- An earlier version of the page can't read a sheet that has a pose on both feet or both hands. One from before the switch shows a pair together, but forgets the switch when it saves.

## The code

    stet prove             # proves the claims
    stet test --scripts    # needs Chromium, and Python 3.10 or later

The code is in site/src, where only the last two rows have vars or views.

| Job | Files |
|-|-|
| Her body | anatomy, pose, skeleton, contours, figure, support, weight, shares |
| Fitting and balancing | point, curve, search, route, line, footing, aim, leeway, balance, stride |
| One pose and its strokes | study (with study/edits, study/promises and study/saved), steady, placed, grips, gesture |
| The sheet | sheet, samples, arcs, captions, frame, export |
| Pictures, as data | shape, paths, marks, labels, motion |
| State | saving, unread, book, clearing, controls, bones, pen, stage |
| Views | app, easel, model, panel, lineup, notice, drawing |

A file's tests are beside it, and share pose_helpers and tab_helpers. two_supports and together play through those features, and readme follows the example above. The scripts in test/ check the built page's rocking, faint copy, shares and taps.

It uses Stet's look, icons, dialog, toasts, tooltips, shortcuts, extra/sortable and extra/undo. It leaves out extra/zoomable, since a drag on the easel has to draw and not pan, and extra/data_table, since the four lines about her limbs are a legend and not a table. The notice of an unread sheet is the look's alert and not a toast, since a toast goes when its button is pressed.
