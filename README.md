# Flamingos from Circles

An emblem for a club where nobody can draw. Pose a flamingo, fox, whale or hare, and get a mark made
wholly of circular arcs, with its compass construction beside it.

- Choose an animal, and move the sliders for its **pose**, **plumpness** and **simplicity**.
  **Radii** is the dial: it limits how many compass settings the emblem may use, from 4 to 9.
- Under **Keep**, choose the features that simplifying has to leave, such as an eye or a raised leg.
- Switch on **Ball** to lay one more circle in front of the animal, for a club that plays with one.
- Press a radius to single out its circles, or **Watch it drawn** to follow the compass round.
- Add your club's name and color. Then save the **mark** and the **tiny mark** as SVG or PNG, and a
  round **badge** and the **construction sheet** as SVG. The sheet can also be printed.
- The address holds the whole design, so a bookmark or **Copy link** keeps it.

It's written in Stet, whose pages are experimental, and it's been tried only in Chromium. The
commands need Node 22.15 or later, and some tests need Chromium.

    stet run --watch                # serves the page
    stet prove --thorough           # proves the claims
    stet test --thorough --scripts  # runs the tests
    stet release                    # writes the site to site/dist

## How it draws

An animal (`site/src/animals/`) is a ring of circles and marked points, hung on bones that the
sliders turn. The files in `site/src/rules/` take it from there.

1. `sketch` winds an outline round the circles, with whatever radii that takes.
2. `radii` clusters those into the short list, which always ends with one long radius.
3. `snapping` gives each circle a listed size, and slides it so that the outline stays put.
4. `joining` bridges each pair of neighbors with an arc of a listed radius that touches both.
5. `mark` checks the result against the rules.
6. `simplifying` removes the seven optional circles one by one, apart from any that are kept. A
   circle takes along the points and hollows that only shape it, as the flamingo's raised knee takes
   its leg. Together they're a *feature*.
7. `ball` adds the ball, if it's on, and has `mark` check the two together.

The tiny mark has no features but the kept ones, and is thickened by 11, 8, 5 or 2 units, whichever
is the most that keeps the rules. The flamingo's standing leg is always thickened by 11. Holes
aren't thickened, so they're just as the full mark has them. The tiny mark shares the full mark's
list of radii. An animal is about 900 units across.

## The rules

The proofs cover every setting for which an emblem is made. They stop at the marks' arcs, before
those are written as SVG. A rule that's *checked on every call* holds because the program tests each
mark as it's made, and refuses one that fails. If it refuses a pose, the page *eases* it, which is
to draw one that's nearer to rest.

The proofs about features say which circles a mark is drawn from. That its outlines then follow all
of those circles, so that a kept eye really shows, is only tested.

**The outline is closed, and smooth except at marked points.** It's proved that in every mark, each
arc ends where the next begins, and hands on its direction unless it ends at a marked point, both to
within a millionth. That holds because the rule is checked on every call, and a mark can't be made
any other way. The same check refuses outlines that cut across each other. It's also proved, at
every simplicity and in the tiny mark, that each marked point is one that the animal names, and that
a point that isn't optional, such as the beak, is always marked. Working out an arc's ends,
directions and crossings is only tested, and so is that the outline really turns at each marked
point.

**It uses no more distinct radii than the dial allows.** It's proved that the shared list is no
longer than the dial's number, and that every arc has a radius from that list, at every simplicity
and in the tiny mark. The second part is checked on every call. It's proved that the ball's radius
is from that list too, and that it's the nearest to 46 is only tested, with every list that there
is. The badge's rings, dots and lettering are a frame for the mark, and aren't counted.

**Simplifying removes first the optional circle that changes the silhouette least.** One step may
remove an optional circle together with the circles and points that only shape it, and their change
counts as that step's. It's proved that each step removes an optional circle that isn't kept, that
no other such circle has a smaller measured change, that the circles which aren't part of it stay
where they are, and that the steps go on until only kept ones are left. It's also proved that each
degree of simplicity is one such step from the one before. The change is the area that's inked
before the step or after it, but not both, in the finished mark. Measuring that area is only tested:
to a thousandth of a square unit against formulas and with the paper turned, and against a count of
pixels, for every animal, limit and facing. That there are seven steps, less one for each kept
feature, is only tested.

**A kept feature stays.** It's proved that the full mark is drawn from every feature's circles, and
that a kept one's are there at every simplicity, at the same size and in the same place. It's also
proved that keeping changes neither the list of radii nor the full mark of any pose. That it never
makes the page ease a pose is only tested: with all 128 choices for each animal at rest, and with
choices at random in other settings.

**Simplicity has one step for each feature that isn't kept.** A toggle leaves its number alone,
unless that's now past the end, and is one step for Undo. Reset and Surprise me leave the toggles
alone, and another animal keeps just the features that it has too. The address holds them, as in
`keep=eye%2Ctail-tag`, and a plain comma is read too. It's proved that a choice of features keeps
just those that the animal has, and changes nothing else but to bring Simplicity back to the
slider's end if it's past it. Where that end is, and that the toggles, the animal buttons and links
make the right choice, are only tested.

**No mark is pinched.** An outline stays 6 units from every other outline, and from any part of
itself that's at least 160 units away along it. That gap is enough, and a tip may be finer. The rule
is checked on every call, and it's proved that no mark escapes the check. Measuring the gaps is only
tested, against dots along the outlines.

**The marks are of what was chosen.** It's proved that the full mark is what comes of sketching,
snapping and joining the chosen animal, at the chosen plumpness and pose (unless that's eased, as
below), and that it's mirrored just when it should face right. What those steps do to the shape is
only tested: that the sliders move the right parts, that holes stay inside the body at every
simplicity, and that mirroring gives a mirror image.

**The tiny mark is one piece, with just the kept features, and is bolder overall.** It may have
holes. The whale's two drops stand apart, so it leaves them out even when they're kept, and the page
and the sheet then say so. It needn't be bolder in every place, and the fox's tail stays apart from
its back.

- It's proved that it's drawn from the kept features' circles, apart from those drops, and from no
  other feature's, in the full mark's pose and facing. It's also proved that its thickening is the
  most of 11, 8, 5 and 2 that leaves it in one piece and passes the checks above.
- That it's one piece is checked on every call, by comparing areas. That comparison is only tested.
- It's only tested that thickening moves the outline as far as it says, leaves the holes alone, and
  covers more than the mark with the same features. So is that the check for pinches, which can
  refuse a gap of up to 7 units, refuses no wider one.

**The ball lies in front of the animal, and never touches it.** Its bottom is level with the full
mark's lowest point, and its near edge is 30 units ahead of the full mark's foremost point, so it
follows the pose and plumpness. That place is only tested, against dots along the outlines. It's
proved that the ball adds one outline and no marked point, and that the animal's own outlines are
the same with it as without it. It's also proved that neither Simplicity nor Keep moves or resizes
it, unless keeping makes the page ease the pose, which it isn't known to do. The check for pinches
covers the ball on every call, and would panic sooner than draw one that touched. That it never has
to is only tested: it refused no simplicity of 120,000 sampled settings, half of them with features
kept.

**The dial comes first, and the ball takes the listed radius that's nearest to 46.** The shared list
always fills the dial, so a 46 that isn't on it would be one radius too many. The ball's radius is
46 for the hare, 46 or 47 for the fox, and 52 for the flamingo. It's 46 for the whale too, apart
from the very plumpest with four radii, where it's 62.

**The ball is part of the mark, but isn't a feature.** It's in the construction, Watch it drawn, the
badge, the sheet, their files and the counts, and none of them cuts off the ball or the animal. On
the badge, both stay inside the inner ring. In a narrow window, the sheet's zoom buttons are under
it, where they can't cover the ball. The steps, the tiny mark and the buttons' pictures have no
ball. Its switch is one step for Undo, and Reset, Surprise me and another animal leave it alone. The
address ends with `ball=yes` when it's on, and any other value means off. All of this is only
tested.

**The flamingo's standing leg keeps its width.** Measured level, at any height between the thigh and
the foot, it's as wide at every simplicity as in the full mark, to within one unit. In the tiny mark
it's at least 36 units wide, and has a knee, and a foot that points the way the bird faces. In every
mark, its front runs cleanly into the foot. All of this is only tested: at every plumpness, limit,
facing and thickening, and in poses at the ends of the sliders and between them, each with nothing
kept and with a choice at random. No slider of the pose moves that leg.

**There's an emblem for every setting.** This is only tested. The page says when it has eased a
pose, and the tests draw every animal, plumpness, limit and facing at rest, with nothing kept. It's
proved that easing moves the sliders toward rest together, and stops at the first pose that isn't
refused. But that you get the pose that you chose, whenever it can be drawn, is only tested. None of
a million sampled settings needed easing, and 400,000 of those had features kept. So easing is
tested with a contrived list of radii, and its notice by drawing that one view with an emblem in
another pose.

**With nothing kept, every mark, file and link stays as it was before Keep, and with the ball off, as
it was before Ball.** It's proved that a ball that's off adds nothing to the mark. The rest is only
tested, by a checksum of every path at 120 settings for each animal, and by two designs' links and
SVG files.

**One Undo takes back one thing that you did, and Redo brings it back.** A spell of typing is one
step. It ends at Enter, on leaving the box, or when any other change begins. One use of a slider,
from press to release, is another, by mouse or by touch, and so is each move by a key. No step holds
changes made with two controls, even if two fingers drag at once. This is only tested, by examples
and by comparing random sessions with a plain list of designs.

**Scrolling never changes the design.** A touch that scrolls the page leaves the design, the address,
Undo and Redo as they were, wherever on a slider it starts. So does one that stops the page gliding
after a flick, or that's interrupted, as by a call. A tap on the track sets the slider when the
finger lifts, and the mark follows a sideways drag. This is only tested, with emulated touch.

**A design is kept in its address alone.** The bare address starts afresh. After Back or Forward, the
page shows the design that's in the address. Where that changes the design on a page that stayed
open, it's one step for Undo. Adding or changing only the part after `#` changes no design, and is
no step. This is only tested.

**The mark stays in view while features are chosen.** Each toggle has a picture of the animal at rest
with its feature ringed, and the pointer, the focus or a tap rings it on the mark too. This is only
tested, at eight sizes of screen. A window that's wider than it's tall, and under 640 pixels wide,
has no room for both, so there the mark scrolls away.

Everything that the page shows is only tested. The tests read the SVG paths back, and check that
they're closed, hold only circular arcs, and have corners just at the marked points. They read the
PNGs' pixels back and compare them with the marks. They check that the print styles show just the
whole sheet, and that it fits A4 and Letter. They also cover the controls, undo, links, counts and
files, and that the address has each change at once. After a long drag, the address can be about a
third of a second behind, but a copied link isn't. A reload, Back or a new `#` in that moment goes
by the address. A name's size is guessed from its characters, and tested with the fonts at hand, so
a name of unusually wide letters can still overrun the sheet or the badge.

The scripts in `test/` drive the built site in Chromium, for what a page test can't see. They check
that **Print** starts printing, on one page on its side, that the focus shows wherever Tab goes,
that a high-contrast theme leaves the colors alone, that a link is right after a burst of changes,
and that a finger which stops a glide moves no slider.

## Stet's parts

The page uses the look, icons, toasts, tooltips, extra/undo and extra/zoomable. It leaves
extra/data_table, because its only tables are lettering inside the sheet, which has to stand alone
as an SVG file. It leaves widgets/tabs, because the mark and its construction are meant to be seen
together.
