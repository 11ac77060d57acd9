# Reviews

## 2027-01-08, after Mirror (13bafd2)

**No bug was found.** Places are on the screen, from the turtle's middle, with y down and the ring
at 1,000.

### What was tried

- The built page in Chromium, with a mouse and keys: the ticket's cases 1, 2, 3 and 6, keys during a
  drag and behind a dialog, a lift outside the canvas, a whole mirrored match, a second tab, a full
  store, and a save from before Mirror. Both modes were measured in 45 sizes of window.
- 576 random strokes, keys, Undos and Redos, many of them in mid-roll, with a reload after every 18.
  Nothing panicked, and each reload gave the same figures.
- 900 random pictures and matches through the rules, with about half of the strokes mirrored, and
  with blots and nearly closed loops. The water always came to rest, the weight on the ring foretold
  the angle, the panel's count agreed with the print's, and no stroke that the brush allowed and
  that added land was refused.
- Large shapes: a loop round the whole turtle, the same with a pinhole, and a mirrored comb that
  fills the ring. No lift took over a second.

### For the owner to decide

Each of these was seen. They follow from limits and choices that README.md gives, so they aren't
counted as bugs. The first three lose work with no warning.

1. **Going back can lose an older picture.** Paint three pictures of one stroke each, with 48,386,
   4,760 and 54,412 dabs, twins included. All three are saved. Undo twice, to see the second, and
   reload. The first is gone for good, because the third began to count toward the 100,000 once it
   was no longer on show. Should the page warn of that, or keep whatever was already saved?
2. **One heavily colored picture isn't kept.** With Mirror on, scribble 850 sweeps between x = 20
   and x = 760, which is 102,842 dabs. Press New picture, and reload. Undo is off, and the picture
   is gone. Dabs over old land count too, and Mirror reaches the limit twice as fast.
3. **Show me pushes out your own pictures.** Paint a picture, and press Show me eleven times, letting
   each finish its first stroke. The ten saved pictures are then all cats. Need a cat be kept?
4. **A narrow gap looks open, but holds water.** With Mirror on, paint Fine through (22, -500),
   (203, -500), (202, -801) and (0, -800), and then the ticket's half anchor. The halves stop 8
   apart, which shows as a slit in the box's floor, yet the box comes up with 938 drops. The ticket
   says that nothing joins the halves unless they touch. The cells are 10 wide, so this isn't
   special to Mirror.
5. **A twin uses ink in a match, even on the line.** Bold from (0, 260) straight down runs out at
   (0, 908), after 55 dabs, though its twin adds nothing. The ticket doesn't say whether it should.
6. **A long picture locks the page while it's repainted.** With 150 strokes, painting, Undo and
   Print were off for 25 seconds after a reload. A second tab takes as long again after each stroke
   that's made in the first.
7. **A rollback loses the twins.** The page from before Mirror shows case 2 with 676 drops in place
   of 1,352, and its next stroke saves the picture without them.
8. **In a short window, some buttons need scrolling to.** The last row is 90 pixels over the edge at
   320 by 454, and 24 at 568 by 270, which is about what a browser's bars leave of the smallest
   phones. It's 102 over at 568 by 400, and 22 at 640 by 480. The ticket's four sizes all fit.
