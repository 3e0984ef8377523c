# Reviews

## 2027-01-08: the whole page, with the ball (01bfe54)

**No bug found.**

Tried in Chromium, on the built site:
- The ticket's five ball centers, and links with unreadable, repeated and out-of-range values.
- 750 random uses of the controls. Undo and Redo matched a plain model, and each page that was
  compared with a fresh load of its address was the same. Also Back, reloading straight after
  typing, and changing the design during Watch it drawn.
- 168 steps of simplifying, each measured from the written SVG against every other step that it
  could have taken. The order and the shares were right, and the paths were closed and kept the dial.
- Names with `&`, `#`, `%`, markup, emoji, Arabic and Hebrew, through Copy link or the saved badge
  and sheet. Also 48 saved marks at the sliders' ends, and saving and printing a zoomed sheet.
- Seven poses with the ball, in ten windows from 320 to 1920 pixels wide. Nothing cut off the
  construction's ball or labels, and the zoom buttons never covered the sheet's ball.

Tried through a scratch caller of the rules, with random features kept and half of the sliders at
an end:
- 120,000 settings, at every simplicity. None panicked or was eased. No outline had a loop, no hole
  left the body, and no mark left its frame. The ball was always at least 30 units ahead.
- 80,000 more, facing both ways. The steps' order and the marks' areas were the same.

**For the owner to decide.** README.md names both of these gaps.
1. A name of very wide letters spoils the badge, as well as the sheet. With 20 of `Ǆ` and then
   ` Rovers`, the sheet's title runs off the paper, and the badge's lettering runs over its dots.
   No realistic name did that, but this machine has few fonts, and none for Chinese or Japanese.
2. Reloading at the very end of a long run of changes loses the last few. After 280 quick presses
   of the arrow keys on the whale's Body, it was at 20 and came back at 18. A pause of a tenth of a
   second before the reload was enough.

**What's called proved.** Three slips, planted in a scratch copy, left all 86 claims proved: refusing
every pose whose first slider has moved, leaving the eye's circle out of the outlines, and ending
Simplicity at 3. The tests caught each one.
