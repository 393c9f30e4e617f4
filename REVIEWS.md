# Reviews

## 2027-01-08, at 019bc12

One small bug was found. Nothing panicked, and Undo and Redo brought back everything that was asked of them.

### What was tried

- **The built page, in Chromium,** by mouse, keys and touch, at desktop and phone size. That covered dragging stakes and letting go over the side panel, changing from keys to mouse in mid-move, replacing a frame and getting it back, reloading, 20 odd typed lengths, keys with a slider or the help in focus, and a cutting list of 150 rows.
- **The rules, without the page,** on all four frames. About 1,600 frames with stakes moved, cables snipped, tied or tuned, or the winch partway were compared with the slow flop search. All came to rest, and none was wrongly told "No flops found". Unchanged frames stood after being wound in stages, held under the press, or jerked by a stake flung across the ring and back. In 60 tries, a frame with a moved stake rose again in the shape that it had.

### Bug: letting go of the main mouse button is missed while the right one is down

- **Input.** Wind up the Tripod. With Pull, drag stake 0 out to 5.1 m. Press the right button too, and let go of the left. Move the mouse out to 5.7 m, and let go of the right.
- **Right answer.** The stake stays at 5.1 m, with a hardest pull of 448 N. TICKET.md says that it "stays where she lets go".
- **What it did.** The flop test went on saying "Settling…", and the stake followed the mouse with only the right button down. The hardest pull ended at 846 N.
- **The crank does it too.** On a fresh Tripod, press the left button on the crank, press the right, let go of the left, and circle twice. The winch should stay at 0%, since README.md says "Only the main button turns the crank". It went to 40%.

### For the owner to decide

1. **Should a tap or a pinch move a stake?** A stake follows from the first pixel, on purpose. At 390 by 800, wind up the Tripod, snip a cable, undo that, and take up Pull. A tap on stake 0 that slips down 4 pixels takes it out of its hole, and the hardest pull goes from 279 to 313 N. So does a pinch whose first finger lands 15 pixels beside it and slips 5 before the second lands (361 N). Undo puts the stake back, but whatever Redo held is gone.
2. **Should a stake's cables pull on a heap?** TICKET.md says "Its cables pull on the frame as it goes", and README.md says that at 0% they're let out instead. Drag stake 0 of a fresh Tripod out to 5.8 m. No cable comes tight, the hardest pull stays at 1 N, and cable 0 still reads "3.91 m · slack".
3. **Should the browser ask before leaving in mid-move?** On a fresh Tripod, press B, X, L, L, L and reload. The stake is 75 cm from its hole, but there's no warning, since she hasn't let go. Only that move is lost.
4. **Is a low count of flops good enough?** SPEC.md asks for "any way", and README.md says that some are missed. On a fresh Tower, snip cable 33, wind to 20% and wait 40 s. Five ways are marked, and the slow search finds two more that pass the trial push. It finds none at 20 s or 90 s. Six of the 1,600 frames had a count that was too low, and all six had other ways marked.
