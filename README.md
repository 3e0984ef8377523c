# Flamingos from Circles

This page makes an emblem for a club where nobody can draw. You pose a flamingo, fox, whale or hare,
and get a mark made wholly of circular arcs, with its compass construction beside it.

## Start it

The page is written in Stet, whose pages are experimental, and it has been tried only in Chromium.
The commands need Node 22.15 or later, and some tests need Chromium.

    stet run --watch                # serves the page at http://127.0.0.1:8080
    stet prove --thorough           # proves the claims
    stet test --thorough --scripts  # runs the tests
    stet release                    # writes the site to site/dist

## Make an emblem

1. Choose an animal, and move the sliders for its **Pose** and **Plumpness**. **Face right** turns
   it round, and **Ball** gives it a ball. **Surprise me** tries another pose and plumpness, and
   **Reset** puts all six sliders back.
2. Move **Simplicity** to remove *features*, such as an eye or a raised leg, one at a time. Under
   **Keep**, choose any that have to stay.
3. Set **Radii**, the *dial*, which limits how many compass settings the emblem may use. Press a
   radius to single out its circles, or **Watch it drawn** to follow the compass round.
4. Type your club's name, and choose its color.
5. Save the **mark** and the **tiny mark** as SVG or PNG, and the round **badge** and the
   construction **sheet** as SVG. You can also print the sheet.
6. To come back to the design, bookmark the page or press **Copy link**.

### An example

Start the page, and open this address:

    http://127.0.0.1:8080/?animal=fox&a=10&simple=3&ink=rust&club=Elm%20Rovers&keep=eye&ball=yes

It draws a rust-colored fox for Elm Rovers, gazing up and to the left, with a ball in front of it.
The fox keeps its eye, and has lost the features Muzzle, Flick and Inner ear. The construction reads
"18 circles · 42 arcs · 6 radii · 8 marked points", and the mark is saved as `fox-solid-mark.svg`.

### What an address may hold

A part that's missing, out of range or unreadable gets its usual value. In `keep`, a name that isn't
one of the animal's features is passed over.

| Part | What it may hold | Usual value |
|-|-|-|
| `animal` | `flamingo`, `fox`, `whale` or `hare` | `flamingo` |
| `a`, `b`, `c` | The pose's three sliders in order, each a whole number from -20 to 20 | `0`, at rest |
| `plump` | A whole number from -20, the leanest, to 20 | `0` |
| `simple` | How many features are removed, from 0 to 7 | `0` |
| `radii` | The dial's number, from 4 to 9 | `6` |
| `facing` | `left` or `right` | `left` |
| `ink` | `coral`, `rust`, `ochre`, `pine`, `sea`, `plum` or `black` | `coral` |
| `club` | The club's name, which is cut to 40 characters | None, which shows as "The Fox Club" or the like |
| `keep` | Features' names in lower case, with hyphens for spaces and `%2C` or a comma between them, as in `eye%2Ctail-tag` | None |
| `ball` | `yes`, which ends the address while the ball is on | Off |

## How it draws

An animal (`site/src/animals/`) is a ring of circles and marked points, hung on bones that the
sliders turn. It's about 900 units across. Seven of its circles are optional. Each of those is a
feature, together with the circles and points that only shape it, as the flamingo's raised knee
takes its leg along. The files in `site/src/rules/` take it from there, and `emblem` runs the first
seven of these steps.

1. `sketch` winds an outline round the circles, with whatever radii that takes.
2. `radii` clusters those into a short shared list, which always ends with one long radius.
3. `snapping` gives each circle a listed size, and slides it so that the outline stays put.
4. `joining` bridges each pair of neighbors with an arc of a listed radius that touches both.
5. `mark` checks the result against the rules. This is the *full mark*.
6. `simplifying` removes the features one by one.
7. `tiny` makes the tiny mark.
8. `ball` adds the ball, if it's on, and has `mark` check the two together.

In `site/src/`, `studio` holds the page's state, `timeline` has Undo's rule, and `address` follows
the address. The page's panels are in `views/`, and the pictures that it saves are in `drawings/`.

## Rules that are proved, and where each proof stops

- **Proved** holds for every setting for which an emblem is made. The proofs stop at the marks'
  arcs, before those are written as SVG.
- **Checked** is proved too, but holds because the program checks each mark on every call, and
  refuses one that fails.
- **Tested** is only tested, and isn't proved.

### The outline is closed, and smooth except at marked points

- **Checked:** Each arc ends where the next begins, and hands on its direction unless it ends at a
  marked point, both to within a millionth. No outlines cut across each other, and a mark can't be
  made without this check.
- **Proved:** At every simplicity and in the tiny mark, each marked point is one that the animal
  names. A point that isn't optional, such as the beak, is always marked.
- **Tested:** An arc's ends, directions and crossings are worked out correctly, and the outline
  really turns at each marked point.

### No mark is pinched

- **Checked:** An outline stays 6 units from every other outline, and from any part of itself that's
  at least 160 units away along it. That gap is enough, and a tip may be finer.
- **Tested:** The measured gaps agree with dots along the outlines. The check can refuse a gap of up
  to 7 units, but no wider one.

### It uses no more distinct radii than the dial allows

- **Proved:** The shared list is no longer than the dial's number.
- **Checked:** Every arc has a radius from that one list, at every simplicity and in the tiny mark.
  The badge's rings, dots and lettering are a frame for the mark, and aren't counted.

### The marks are of what was chosen, and every setting has them

If a pose is refused, the page *eases* it, which is to draw one that's nearer to rest.

- **Proved:** The full mark is what comes of sketching, snapping and joining the chosen animal, at
  the chosen plumpness and in the chosen or eased pose. It's mirrored just when it should face
  right. Easing moves the sliders toward rest together, and stops at the first pose that isn't
  refused.
- **Tested:** The sliders move the right parts, holes stay inside the body at every simplicity, and
  mirroring gives a mirror image.
- **Tested:** There's an emblem for every setting, since every animal, plumpness, limit and facing
  can be drawn at rest with nothing kept. You get the pose that you chose whenever it can be drawn,
  and the page says when it has eased one. None of a million sampled settings needed easing, and
  400,000 of those had features kept. So the tests ease with a contrived list of radii, and draw the
  notice's view with an emblem in another pose.

### Simplifying removes first the feature that changes the silhouette least

A step's change is the area that's inked before it or after it, but not both, in the finished mark.
It counts the whole feature, and not just its optional circle.

- **Proved:** Each degree of simplicity is one step from the one before. A step removes a feature
  that isn't kept, and no other such feature has a smaller measured change. The other circles stay
  where they are, and the steps go on until only kept features are left.
- **Tested:** The measured area is right to a thousandth of a square unit, against formulas and with
  the paper turned. It agrees with a count of pixels for every animal, limit and facing. Simplicity
  has seven steps, less one for each kept feature.

### A kept feature stays

- **Proved:** The full mark is drawn from every feature's circles. A kept feature's are there at
  every simplicity, at the same size and in the same place. Keeping changes neither the list of
  radii nor the full mark of any pose.
- **Proved:** A choice of features keeps just those that the animal has. It changes nothing else,
  except to bring Simplicity back to the slider's end if it's past it.
- **Tested:** The outlines follow all of the circles that a mark is drawn from, so a kept eye really
  shows. Keeping never makes the page ease a pose, with any of the 128 choices for each animal at
  rest, or with choices at random in other settings.
- **Tested:** The toggles, the animal buttons and links make the right choice. A toggle is one step
  for Undo, Reset and Surprise me leave the toggles alone, and another animal keeps just the
  features that it has too.
- **Tested:** Each toggle has a picture of the animal at rest with its feature ringed, and the
  pointer, the focus or a tap rings it on the mark too. The mark stays in view meanwhile, at eight
  sizes of screen. A window that's wider than it's tall, and under 640 pixels wide, has no room for
  both, so there the mark scrolls away.

### The tiny mark is one piece, with just the kept features, and is bolder overall

It may have holes. It needn't be bolder in every place, and the fox's tail stays apart from its back.

- **Proved:** It's drawn from the kept features' circles and from no other feature's, in the full
  mark's pose and facing. The whale's two drops stand apart, so it leaves them out even when they're
  kept. Its thickening is the most of 11, 8, 5 and 2 units that leaves it in one piece and passes
  the checks above.
- **Checked:** It's one piece, as judged by comparing areas.
- **Tested:** That comparison is right. Thickening moves the outline as far as it says, leaves the
  holes just as the full mark has them, and covers more than the mark with the same features. The
  page and the sheet say when a kept drop is left out.

### The ball lies in front of the animal, and never touches it

- **Proved:** The ball adds one outline and no marked point, and the animal's own outlines are the
  same with it as without it. A ball that's off adds nothing. Its radius is from the shared list.
  Neither Simplicity nor Keep moves or resizes it, unless keeping makes the page ease the pose.
- **Checked:** The check for pinches covers the ball, and the page would panic sooner than draw one
  that touched.
- **Tested:** It never has to panic, at any simplicity of 120,000 sampled settings, half of them
  with features kept. Dots along the outlines agree that the ball's bottom is level with the full
  mark's lowest point, and that its near edge is 30 units ahead of the full mark's foremost point.
  So it follows the pose and plumpness.
- **Tested:** It takes the listed radius that's nearest to 46, with every list that there is. The
  dial comes first, and the list always fills it, so an unlisted 46 would be one radius too many.
  That gives 46 for the hare, 46 or 47 for the fox, and 52 for the flamingo. The whale's is 46,
  except that the very plumpest with four radii has 62.
- **Tested:** It's part of the mark, but isn't a feature. It's in the construction, Watch it drawn,
  the badge, the sheet, their files and the counts, and none of them cuts off the ball or the
  animal. On the badge, both stay inside the inner ring. In a narrow window, the sheet's zoom
  buttons are under the sheet, where they can't cover the ball. The steps, the tiny mark and the
  buttons' pictures have no ball. Its switch is one step for Undo, and Reset, Surprise me and
  another animal leave it alone.

## Rules that are only tested

**The flamingo's standing leg keeps its width.** Measured level, at any height between the thigh and
the foot, it's as wide at every simplicity as in the full mark, to within one unit. In the tiny mark
it's always thickened by 11, is at least 36 units wide, and has a knee, and a foot that points the
way the bird faces. In every mark, its front runs cleanly into the foot. No slider of the pose moves
it. The tests try every plumpness, limit, facing and thickening, and poses at the ends of the
sliders and between them, each with nothing kept and with a choice at random.

**A saved link goes on giving the same marks and files.** The tests hold a checksum of every path at
120 settings for each animal, and checksums of the SVG files from two links.

**A design is saved in its address alone.** The bare address starts afresh, and the address has each
change at once. After Back or Forward, the page shows the design that's in the address. Where that
changes the design on a page that stayed open, it's one step for Undo. Adding or changing only the
part after `#` changes no design, and is no step. After a long drag, the address can be about a
third of a second behind, but a copied link isn't. A reload, Back or a new `#` in that moment goes
by the address.

**One Undo takes back one thing that you did, and Redo brings it back.** A spell of typing is one
step. It ends at Enter, on leaving the box, or when any other change begins. One use of a slider,
from press to release, is another, by mouse or by touch, and so is each move by a key. No step holds
changes made with two controls, even if two fingers drag at once. The tests have examples, and
compare random sessions with a plain list of designs.

**Scrolling never changes the design.** A touch that scrolls the page leaves the design, the address,
Undo and Redo as they were, wherever on a slider it starts. So does one that stops the page gliding
after a flick, or that's interrupted, as by a call. A tap on the track sets the slider when the
finger lifts, and the mark follows a sideways drag. The tests use emulated touch.

**The page and its files show the marks truly.** Nothing that the page shows is proved. The tests
read the SVG paths back, and check that they're closed, hold only circular arcs, and have corners
just at the marked points. They compare the PNGs' pixels with the marks, and also cover the controls
and the counts. A name's size is guessed from its characters, and tested with the fonts at hand, so
a name of unusually wide letters can still overrun the sheet or the badge.

**Print gives just the whole sheet,** on one page on its side, and it fits A4 and Letter.

**The focus shows wherever Tab goes,** and a high-contrast theme leaves the colors alone.

Most tests sit beside their code, in `.tests` files. The scripts in `test/` drive the built site in
Chromium, for what a page test can't see: printing, the focus, high contrast, a burst of changes, a
glide, and a browser that refuses to copy a link or to make a PNG.

## Stet's parts

The page uses the look, icons, toasts, tooltips, extra/undo and extra/zoomable. It leaves
extra/data_table, because its only tables are lettering inside the sheet, which has to stand alone
as an SVG file. It leaves widgets/tabs, because the mark and its construction are meant to be seen
together.
