# Reviews

## 2027-01-08, after swing (38718f7)

I tried the built page in headless Chromium, at 1280 by 800 with a mouse and keys, and at 390 by 800 with an emulated finger. Nothing was tried on a real phone, or by ear.

These were right:

- **Timing.** I opened 80 random pieces from links, favouring the limits of every setting and stars on first, last and off-beat steps. Their MIDI files agreed with a model written from README.md, to about 0.1% of the pass. Every pitch was right, each note was held until the next, and the star and the passage fell on the same ticks. All 80 fit 1280 by 800.
- **Sound.** Live, the ticket's case 3 gave its times for steps 1 to 4, and all 90 notes. The WAV file of six twins and 64 s took 9 s to make. Six twins in unison didn't clip.
- **Keeping work.** Undo and Space after the sliders, stars, grid and Clear; replacing a piece and getting it back; the same link twice; Back; damaged links; an unreadable save; two tabs; and a killed browser.

### Bugs, worst first

1. **On a phone, scrolling from a slider changes the piece.**
   - Input: open the page at 390 px, scroll to the bottom, and press Play. Put a finger on the Swing slider's track, four fifths of the way along, and swipe straight down 80 px to scroll back up.
   - Right: the page scrolls, and that's all, as when a scroll begins on the grid. The ticket says that swing works at 390 px, where Swing and Pace fill two rows just above Play, under the thumb.
   - Seen: the page scrolled, the swing went from 0% to 41%, and the pass began again. The change was saved. Undo has it as a step, but not after a reload. The same kind of swipe took the pace from 116 to 157, the passage's length from 0 to 41, and its tempo from 100% to 218%.

2. **A link that's opened first thing after a crash is dropped without a word.**
   - Input: in a fresh browser, press "Add a twin" twice and "More swing" once. Wait 3 s, kill the browser's processes, start it again, and go straight to a link to another piece.
   - Right: the page asks "Replace your piece?", as it does with no crash, and opens the link's piece on Replace.
   - Seen: there was no question and no notice. The link's piece showed for under a tenth of a second, and then the user's own piece took its place. The link was gone from the address, and Undo was disabled. It happened in 9 runs of 9, with the kill 1 to 20 s after the last change. The user's own piece was never lost.

3. **A slider whose touch is interrupted goes on showing a value that the piece doesn't have.**
   - Input: at 390 px, drag Swing by finger from 0% to 33%, and have the touch cancelled before it's lifted, as a phone does when a call or a system gesture takes over. I sent DevTools' `touchCancel`.
   - Right: either the slider goes back to 0%, or the piece takes 33%. An interrupted drag in the room or the grid is given up.
   - Seen: the slider and its figure stayed at 33%, through Pause too, while the piece kept a swing of 0. Pressing + then gave 1%. Pace did the same, showing 84 bpm for a piece at 156, and so did the passage's length, showing 0 for 42.

4. **On a phone, scrolling from the tangle makes the music jump.**
   - Input: at 390 px, play "Eye to eye". After 2 s, put a finger near the tangle's right end, and swipe straight down 120 px to scroll up.
   - Right: the page scrolls and the pass goes on. README.md says that a drag *across* the tangle moves through time, and SPEC.md that each twin plays every note once per pass.
   - Seen: the page scrolled, and the playhead jumped from 2.1 s to about 16 s. The notes between were skipped, the meeting among them.

### For the owner to decide

- **A slow device stretches the rhythm without saying so.** README.md names the gap that live tones can be late. With six twins at 450 bpm and 50% swing, notes that span 3.17 s took 3.5 to 3.8 s with the processor slowed 4 or 6 times. At 12 times they took 8.9 s, and two tones were up to 10 ms late. No note was lost, and the starred ones were always together.
- **A note that's already being held ignores an edit.** Two flutes at 120 bpm held step 1 of an otherwise empty 16 steps. A note written on step 7 during the pass came on time, at 1.5 s, but the first was held under it until 4 s. Should it be let go?
- **Undo keeps 1,000 steps, and each arrow key on a slider is one.** After 1,002 presses, the piece that an example had replaced couldn't be brought back. README.md and the "Replace your piece?" question name only leaving the page, and a change in another tab.
- **A drag that begins off the floor redraws a walk.** At 390 px, a 30 px swipe up on the dark above the room's walls didn't scroll. It stood Ada in the tiny corner, at 290 bpm, in place of her walk.
- **Links have no checksum,** as an earlier ticket chose. One changed letter opened a piece at a pace of 91 in place of 77, with no warning.
