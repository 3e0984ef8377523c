# Reviews

## 2027-01-08: the whole page, with the ball (01bfe54)

**No bug found.**

Tried in Chromium, on the built site:
- The ticket's five ball centers, and links with unreadable, repeated and out-of-range values.
- 750 random uses of the controls. Undo and Redo matched a plain model, and each page that was
  compared with a fresh load of its address was the same. Also Back, reloading straight after
  typing, and changing the design during Watch it drawn.
- 168 steps of simplifying, each measured from the written SVG against every other step that it
  could have taken. The order and the shares were right, and the paths were closed and kept the dial.
- Names with `&`, `#`, `%`, markup, emoji, Arabic and Hebrew, through Copy link or the saved badge
  and sheet. Also 48 saved marks at the sliders' ends, and saving and printing a zoomed sheet.
- Seven poses with the ball, in ten windows from 320 to 1920 pixels wide. Nothing cut off the
  construction's ball or labels, and the zoom buttons never covered the sheet's ball.

Tried through a scratch caller of the rules, with random features kept and half of the sliders at
an end:
- 120,000 settings, at every simplicity. None panicked or was eased. No outline had a loop, no hole
  left the body, and no mark left its frame. The ball was always at least 30 units ahead.
- 80,000 more, facing both ways. The steps' order and the marks' areas were the same.

**For the owner to decide.** README.md names both of these gaps.
1. A name of very wide letters spoils the badge, as well as the sheet. With 20 of `Ǆ` and then
   ` Rovers`, the sheet's title runs off the paper, and the badge's lettering runs over its dots.
   No realistic name did that, but this machine has few fonts, and none for Chinese or Japanese.
2. Reloading at the very end of a long run of changes loses the last few. After 280 quick presses
   of the arrow keys on the whale's Body, it was at 20 and came back at 18. A pause of a tenth of a
   second before the reload was enough.

**What's called proved.** Three slips, planted in a scratch copy, left all 86 claims proved: refusing
every pose whose first slider has moved, leaving the eye's circle out of the outlines, and ending
Simplicity at 3. The tests caught each one.

## 2027-01-08: a second look, at what that review left (61c7ca3)

**One bug found: undoing a slider's move also erases the name that was typed before it.**

- *Input.* Open the bare address, click in the name box and type `Ash FC`. Without pressing Enter
  or Tab, click on Neck's track, away from its thumb. Then press Undo once.
- *Right answer.* Neck goes back to natural, and the name stays. Naming the club and posing the
  animal are two changes, here three seconds apart, and changes are undone one at a time. That's
  what happens if the mouse drags the thumb instead, or clicks Ball, a Keep toggle or Surprise me.
- *What it did.* Neck went back, the name box was emptied, the sheet read "The Flamingo Club", and
  Undo was disabled. Redo brings back only the two together. After one more move of a slider, neither
  Undo nor Redo gets the name back, and it has to be typed again.
- All six sliders do it. On a touch screen, so does an ordinary drag of the thumb, as in typing the
  name and then dragging Plumpness.
- A mouse drag that starts on the track is cut in two. Neck was pressed at 6 and dragged to 16. The
  first Undo left it at 6, and the second took back that and the name.

Also tried in Chromium, on the built site, and found right:
- Mouse drags, emulated touch, typing in the middle of a name, an input method, Ctrl+Z, an emoji at
  the name's limit, and undoing Keep when Simplicity is at its end.
- 3,743 random designs with the ball, measured from the page's SVG. The sheet's centers and counts
  matched the paths, and no name or label overlapped another or was cut off. Outlines turned at
  every marked point and nowhere else, the tiny mark was bolder, the ball was in its place, and the
  badge's ring was always 28 units clear. I also looked at 120 marks beside their tiny marks.
- All 984 choices of animal, plumpness and Radii. The ball's radius is as README.md says, and the
  tiny mark's kept holes are the full mark's.
- 972 poses at 1120 pixels, the narrowest window with the zoom buttons on the sheet. They came
  within a pixel of the ball, but never covered it.
- Saved badges and sheets with twelve long, Cyrillic, accented or right-to-left names, changing the
  design while PNGs are being saved, a dark theme, and printing with a toast showing and on six more
  sizes of paper.

**Seen, but not counted as bugs.**
- After adding `#takeaway` to the address by hand and choosing another animal, Back leaves the
  earlier design in the address and the later one on the page. Nothing on the page makes such a link.
- On a touch screen, a scroll that starts on a slider's track moves the slider. A plain slider in
  Chromium does the same.
