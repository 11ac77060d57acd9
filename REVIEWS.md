# Reviews

## 2027-01-08, after Mirror (13bafd2)

**No bug was found.** Places are on the screen, from the turtle's middle, with y down and the ring
at 1,000.

### What was tried

- The built page in Chromium, with a mouse and keys: the ticket's cases 1, 2, 3 and 6, keys during a
  drag and behind a dialog, a lift outside the canvas, a whole mirrored match, a second tab, a full
  store, and a save from before Mirror. Both modes were measured in 45 sizes of window.
- 576 random strokes, keys, Undos and Redos, many of them in mid-roll, with a reload after every 18.
  Nothing panicked, and each reload gave the same figures.
- 900 random pictures and matches through the rules, with about half of the strokes mirrored, and
  with blots and nearly closed loops. The water always came to rest, the weight on the ring foretold
  the angle, the panel's count agreed with the print's, and no stroke that the brush allowed and
  that added land was refused.
- Large shapes: a loop round the whole turtle, the same with a pinhole, and a mirrored comb that
  fills the ring. No lift took over a second.

### For the owner to decide

Each of these was seen. They follow from limits and choices that README.md gives, so they aren't
counted as bugs. The first three lose work with no warning.

1. **Going back can lose an older picture.** Paint three pictures of one stroke each, with 48,386,
   4,760 and 54,412 dabs, twins included. All three are saved. Undo twice, to see the second, and
   reload. The first is gone for good, because the third began to count toward the 100,000 once it
   was no longer on show. Should the page warn of that, or keep whatever was already saved?
2. **One heavily colored picture isn't kept.** With Mirror on, scribble 850 sweeps between x = 20
   and x = 760, which is 102,842 dabs. Press New picture, and reload. Undo is off, and the picture
   is gone. Dabs over old land count too, and Mirror reaches the limit twice as fast.
3. **Show me pushes out your own pictures.** Paint a picture, and press Show me eleven times, letting
   each finish its first stroke. The ten saved pictures are then all cats. Need a cat be kept?
4. **A narrow gap looks open, but holds water.** With Mirror on, paint Fine through (22, -500),
   (203, -500), (202, -801) and (0, -800), and then the ticket's half anchor. The halves stop 8
   apart, which shows as a slit in the box's floor, yet the box comes up with 938 drops. The ticket
   says that nothing joins the halves unless they touch. The cells are 10 wide, so this isn't
   special to Mirror.
5. **A twin uses ink in a match, even on the line.** Bold from (0, 260) straight down runs out at
   (0, 908), after 55 dabs, though its twin adds nothing. The ticket doesn't say whether it should.
6. **A long picture locks the page while it's repainted.** With 150 strokes, painting, Undo and
   Print were off for 25 seconds after a reload. A second tab takes as long again after each stroke
   that's made in the first.
7. **A rollback loses the twins.** The page from before Mirror shows case 2 with 676 drops in place
   of 1,352, and its next stroke saves the picture without them.
8. **In a short window, some buttons need scrolling to.** The last row is 90 pixels over the edge at
   320 by 454, and 24 at 568 by 270, which is about what a browser's bars leave of the smallest
   phones. It's 102 over at 568 by 400, and 22 at 640 by 480. The ticket's four sizes all fit.

## 2027-01-08, a second look after Mirror (00caa25)

**One bug was found.** This review looked where the one above didn't. Places are given as above.

### The bug

**On a touch screen of 568 by 320, six buttons are cut off, and one is on the ring.**

- **Input:** open the page at 568 by 320, with nothing saved, in a browser that says it has a touch
  screen, as a phone's does. In a test, call `add_touch_screen()` on a tab from `open_blank_tab()`,
  and then visit the page.
- **The right answer:** "every button is wholly on the screen, and none overlaps the ring". That's
  the ticket's case 8, which names this size, and README.md promises it too.
- **What the page did:** in a picture and in a match, Fine, Bold, Huge, Print, Mute and Help hang 21
  of their 44 pixels over the bottom edge, so their labels can't be seen. Two-player match is 3
  pixels inside the ring, and the ring's lowest 18 pixels are off the screen. A swipe on the picture
  paints or does nothing, and only one that starts on a button scrolled the page.

Buttons are cut off by as much at 580, 600 and 620 by 320, and by 2 pixels at 640 by 340. The
ticket's other three sizes fit. With a mouse all four do, so the last line of item 8 above holds
only for a mouse.

### What was tried

All of it was in Chromium, with emulated touch and pen, and none on a real phone. The machine has no
Georgia, so a phone's lettering may wrap differently.

- Both modes in 12 sizes, each with a mouse and with a touch screen, and 35 short sizes with touch.
- A finger, two fingers, a long press, a canceled touch, a pen, and the right button during a drag.
- The ticket's cases 4, 5 and 7, apart from case 7's comparison of the two cats.
- The sound, measured at its output. A roll sounds, dies away, and is silent with Mute on.
- The downloaded PNG, dark mode, forced colors, Caps Lock, and French and Russian keys.
- A browser that blocks storage, and Back to the page after another tab had saved.
- 336 random touches and buttons, over 24 pictures and matches. Each canvas was the same, pixel for
  pixel, after an Undo and a Redo, and again after a reload.

### For the owner to decide

Each of these was seen, and none is counted as a bug.

1. **The warning about giving up a picture comes late.** Undo a picture's first stroke. The advice
   says "The turtle is rolling…" until the rewind ends, which took 1.2 seconds. A dab in that time
   gives up the whole picture, and the warning never shows. Should it come first?
2. **Undo runs on after its key is let go.** In a picture of 40 small cups and loops, keep Ctrl+Z
   down for a second, which is 30 repeats. The page went on undoing for nearly 7 seconds more. Redo
   brought it all back.
3. **A flat bar catches water, and scores.** In a match, Solid paints Fine from (-600, -500) to
   (601, -500), and Stripy paints Huge from (0, -300) to (0, -920). The bar comes up level with a
   puddle near one end, and Solid gets 12 points with no hook or hollow.
4. **Turning the phone during a stroke paints a stray line.** A Bold stroke from (300, -300) to
   (500, -300) ended with 144 dabs in place of 17, since the picture moved under the finger. Should
   that count as an interruption?
5. **Some keys depend on the keyboard's language.** M does nothing on a Russian one, though Ctrl+Z
   works, and a French one needs Shift for the widths.
