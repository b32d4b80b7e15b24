# One Stroke, One Gymnast

Sweep one curve, a line of action, and a gymnast takes that pose on a balance beam. She moves her free limbs to keep her weight over her support, and wobbles if she can't.

It's a web page of HTML and SVG, written in Stet. Stet's pages are experimental, and this one has only been tried in Chromium.

    stet run --watch    # serves the page, and needs Node 22.15 or later
    stet test           # the tests that draw need Chromium
    stet prove

## Using it

- **Sweep a curve up from the beam,** or down to it. It redraws the pose that's open, and forgets that pose's other strokes. The curve is resized to fit her. A short one ends at her head, or at her hips if she's on her hand. A long one goes on out along a limb, and an arch that comes back to the beam gives her a second support.
- **Direct a limb** by drawing outward from the dot at her shoulder or hip, or by dragging the limb. With a mouse, the limb lights up before you press. Strokes from one dot take its two limbs in turn. **Free** gives a limb back to the page.
- **Foot** or **Hand** chooses what she stands on, and **Turn around** the way that she faces. Both forget her directing strokes. **Steady her** tilts the line of a wobbling pose away from her fall, until it balances. **Surprise me** draws a line for you.
- **New pose** empties the easel, and the next line joins the reference sheet. Click a pose there to open it, or drag it to reorder. The sheet can be printed or saved as SVG, and is kept in your browser.
- Ctrl+Z and Ctrl+Shift+Z (⌘ on a Mac) undo and redo, and Escape abandons a stroke. Drawing needs a mouse, a pen or a finger.

## Its rules

| Rule | Proved | Only tested |
|-|-|-|
| Limbs keep their lengths | In every skeleton, each bone has its length, to under a thousandth of a millimeter, and the limbs are joined to the trunk (skeleton.stet). | That the page draws those bones. |
| Joints stay within their limits | Every pose has every joint within the limits in anatomy.stet. That includes the poses that she moves through, and a saved pose is checked as it's read. No knee or elbow has a backward angle (pose.stet). | That an angle turns its bone the right way. |
| A pose is marked balanced only when its center of weight is over the support, and otherwise she wobbles | Given her bones' weights, a pose is balanced exactly when they can't tip her over either edge of the support (weight.stet). Given her points of contact, the support covers her sole and all of them, and reaches no further (support.stet). | Listing those weights and points of contact, the size of her sole, where the center is drawn, the words on the page, and the wobble. |
| Each directing stroke controls exactly one limb | A stroke takes control of its limb and of no other. The line stays as it was, and her spine, her supporting limb, and any other limb that follows a line or a stroke keep their angles (study.stet). A stroke never takes hold of her supporting limb (grips.stet). | Which limb a stroke picks, and that the limb follows it. |

It's also proved that balancing bends only the limbs that it's given (balance.stet), and that putting a pose on the sheet changes none but the open one (sheet.stet).

Fitting and balancing are searches, so their quality is only tested. Her joints come within 7 cm of a set of gentle curves, she finds her balance on a straight lean whenever brute force does, and generated scribbles don't put a joint through the beam.

## Choices where the brief is silent

- She's seen from the side, so balance is judged along the beam and not across it. Her limbs may pass in front of and behind each other. Her strength and grip are unlimited.
- Her limits are those of a very supple athlete, and her supporting hand or foot lies flat.
- Any joint or tip within 2 cm of the beam counts as support. The page avoids putting a free limb down to save her, but you may.
- When one limb is directed, the free ones move to answer it. That's the page balancing her, and they stay free.
- A line is refused, with advice, if it's under 40 cm long at her scale, or if both of its ends are over 50 cm above the beam.

## The code

It's all in site/src. Only the last two rows have vars or views.

| Job | Files |
|-|-|
| Her body | anatomy, pose, skeleton, support, weight |
| From strokes to a pose | point, curve, search, route, line, aim, balance, study, grips, gesture |
| The sheet | sheet, samples, arcs, captions, frame, export |
| Pictures, as data | shape, paths, contours, figure, marks, motion |
| State | book, pen |
| Views | app, easel, model, panel, lineup, drawing |

It uses Stet's look, icons, toasts, tooltips, shortcuts, extra/sortable and extra/undo. It leaves out extra/zoomable, since a drag on the easel has to draw and not pan, and extra/data_table, since the four lines about her limbs are a legend and not a table.
