# Reviews

## 2027-01-08, at 019bc12

One small bug was found. Nothing panicked, and Undo and Redo brought back everything that was asked of them.

### What was tried

- **The built page, in Chromium,** by mouse, keys and touch, at desktop and phone size. That covered dragging stakes and letting go over the side panel, changing from keys to mouse in mid-move, replacing a frame and getting it back, reloading, 20 odd typed lengths, keys with a slider or the help in focus, and a cutting list of 150 rows.
- **The rules, without the page,** on all four frames. About 1,600 frames with stakes moved, cables snipped, tied or tuned, or the winch partway were compared with the slow flop search. All came to rest, and none was wrongly told "No flops found". Unchanged frames stood after being wound in stages, held under the press, or jerked by a stake flung across the ring and back. In 60 tries, a frame with a moved stake rose again in the shape that it had.

### Bug: letting go of the main mouse button is missed while the right one is down

- **Input.** Wind up the Tripod. With Pull, drag stake 0 out to 5.1 m. Press the right button too, and let go of the left. Move the mouse out to 5.7 m, and let go of the right.
- **Right answer.** The stake stays at 5.1 m, with a hardest pull of 448 N. TICKET.md says that it "stays where she lets go".
- **What it did.** The flop test went on saying "Settling…", and the stake followed the mouse with only the right button down. The hardest pull ended at 846 N.
- **The crank does it too.** On a fresh Tripod, press the left button on the crank, press the right, let go of the left, and circle twice. The winch should stay at 0%, since README.md says "Only the main button turns the crank". It went to 40%.

### For the owner to decide

1. **Should a tap or a pinch move a stake?** A stake follows from the first pixel, on purpose. At 390 by 800, wind up the Tripod, snip a cable, undo that, and take up Pull. A tap on stake 0 that slips down 4 pixels takes it out of its hole, and the hardest pull goes from 279 to 313 N. So does a pinch whose first finger lands 15 pixels beside it and slips 5 before the second lands (361 N). Undo puts the stake back, but whatever Redo held is gone.
2. **Should a stake's cables pull on a heap?** TICKET.md says "Its cables pull on the frame as it goes", and README.md says that at 0% they're let out instead. Drag stake 0 of a fresh Tripod out to 5.8 m. No cable comes tight, the hardest pull stays at 1 N, and cable 0 still reads "3.91 m · slack".
3. **Should the browser ask before leaving in mid-move?** On a fresh Tripod, press B, X, L, L, L and reload. The stake is 75 cm from its hole, but there's no warning, since she hasn't let go. Only that move is lost.
4. **Is a low count of flops good enough?** SPEC.md asks for "any way", and README.md says that some are missed. On a fresh Tower, snip cable 33, wind to 20% and wait 40 s. Five ways are marked, and the slow search finds two more that pass the trial push. It finds none at 20 s or 90 s. Six of the 1,600 frames had a count that was too low, and all six had other ways marked.

## 2027-01-08, second review, at fee1d2d

One small bug was found. Nothing panicked, and no work was lost. The code hasn't changed since the review above, so its bug and its questions are still open.

### What was tried

- **Timing, without the page,** on all four frames. They stood in all of about 1,600 runs in which a heap lay for up to an hour, the winch paused for up to 2 minutes or took up to 5, or the press was let go after 0.5 s to 2 minutes. About 3,200 runs mended a cable up to 2 minutes after its snip, and only the bug below turned up.
- **Harsh use, without the page.** All of 400 frames came to rest after random tuning, tying, plucking and pressing. Of 72 that were held under the press, none was told "No flops found" where the slow search found a two-way flop.
- **The built page, in Chromium.** That covered keys after the focused control is disabled or closed, Caps Lock, half-typed lengths, clicks that are broken off or begin on the side panel, double clicks, two-finger taps, and seven small window sizes. The Big Top with all 435 possible cables ran at 25 frames a second or more, and Undo and Redo each went through all 200 steps. The sound wasn't listened to.

### Bug: the Tripod stays flat if a leg cable is mended while it's still falling

- **Input.** Wind up the Tripod, and turn on the snail. Snip cable 9, and 10 s later tie knob 1 to knob 2, which it joined. Turn the snail off, and wait 25 s. It also happens without the snail, if the tie comes 1 s after the snip.
- **Right answer.** It stands at 3.6 m again, with 15 of 15 tight and a hardest pull of 279 N. README.md says that "mending any one cable brings a standing frame back to its shape". The ticket on tuning (0a49959) asks for that of a cable that's "tied again 10 s later".
- **What it did.** It locked flat, at 0.3 m, with poles touching, 13 of 15 tight and 1058 N. The ringmaster said that it had come to rest out of shape. Letting it down and winding it again did stand it up.
- **How often.** Without the page, cables 9, 10 and 11 each ended out of shape at 16 of the 17 delays from 0.9 to 2.5 s, which is 4.5 to 12.5 s with the snail. No other delay, cable or frame that was tried did.

### For the owner to decide

1. **Should the press start from the top of a frame that she has made taller?** Choose the Tripod, wait 10 s, tie knob 1 to stake 0 and wind it up, to 4.3 m. The slider's first notch, 1%, squashes it to 3.7 m with 86 kg, so it can't be pressed lightly. On an unchanged Tripod that notch gives 0 kg.
2. **Should a double click with Snip cut two cables?** On the standing Big Top it did at 6 of 12 places, where the second click found a neighbor. That takes two Undos. A held X cuts only one.
3. **Should a pinch start a tie?** At 390 by 800, take up Tie, and pinch with the first finger on a knob. A loose end stays there, as the hint says. The next tap on a stake ties a cable to it, and clears Redo.
4. **Should a winch that reads 100% count as fully wound?** Crank a fresh Tripod to 7 degrees short of five turns, and stop. The gauge says 100% and the flop test "No flops found", but the hardest pull is 272 N in place of 279, and the ringmaster doesn't cheer until she winds the rest.
5. **How small a window has to work?** At 320 by 568 and 568 by 320, the "Cutting list" button covers the top of the standing Tower. At 320 by 256, which is a 1280 by 1024 window zoomed to 400%, the ring has no width at all.
