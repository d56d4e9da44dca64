# Reviews

## 2027-01-08, after swing (38718f7)

I tried the built page in headless Chromium, at 1280 by 800 with a mouse and keys, and at 390 by 800 with an emulated finger. Nothing was tried on a real phone, or by ear.

These were right:

- **Timing.** I opened 80 random pieces from links, favouring the limits of every setting and stars on first, last and off-beat steps. Their MIDI files agreed with a model written from README.md, to about 0.1% of the pass. Every pitch was right, each note was held until the next, and the star and the passage fell on the same ticks. All 80 fit 1280 by 800.
- **Sound.** Live, the ticket's case 3 gave its times for steps 1 to 4, and all 90 notes. The WAV file of six twins and 64 s took 9 s to make. Six twins in unison didn't clip.
- **Keeping work.** Undo and Space after the sliders, stars, grid and Clear; replacing a piece and getting it back; the same link twice; Back; damaged links; an unreadable save; two tabs; and a killed browser.

### Bugs, worst first

1. **On a phone, scrolling from a slider changes the piece.**
   - Input: open the page at 390 px, scroll to the bottom, and press Play. Put a finger on the Swing slider's track, four fifths of the way along, and swipe straight down 80 px to scroll back up.
   - Right: the page scrolls, and that's all, as when a scroll begins on the grid. The ticket says that swing works at 390 px, where Swing and Pace fill two rows just above Play, under the thumb.
   - Seen: the page scrolled, the swing went from 0% to 41%, and the pass began again. The change was saved. Undo has it as a step, but not after a reload. The same kind of swipe took the pace from 116 to 157, the passage's length from 0 to 41, and its tempo from 100% to 218%.

2. **A link that's opened first thing after a crash is dropped without a word.**
   - Input: in a fresh browser, press "Add a twin" twice and "More swing" once. Wait 3 s, kill the browser's processes, start it again, and go straight to a link to another piece.
   - Right: the page asks "Replace your piece?", as it does with no crash, and opens the link's piece on Replace.
   - Seen: there was no question and no notice. The link's piece showed for under a tenth of a second, and then the user's own piece took its place. The link was gone from the address, and Undo was disabled. It happened in 9 runs of 9, with the kill 1 to 20 s after the last change. The user's own piece was never lost.

3. **A slider whose touch is interrupted goes on showing a value that the piece doesn't have.**
   - Input: at 390 px, drag Swing by finger from 0% to 33%, and have the touch cancelled before it's lifted, as a phone does when a call or a system gesture takes over. I sent DevTools' `touchCancel`.
   - Right: either the slider goes back to 0%, or the piece takes 33%. An interrupted drag in the room or the grid is given up.
   - Seen: the slider and its figure stayed at 33%, through Pause too, while the piece kept a swing of 0. Pressing + then gave 1%. Pace did the same, showing 84 bpm for a piece at 156, and so did the passage's length, showing 0 for 42.

4. **On a phone, scrolling from the tangle makes the music jump.**
   - Input: at 390 px, play "Eye to eye". After 2 s, put a finger near the tangle's right end, and swipe straight down 120 px to scroll up.
   - Right: the page scrolls and the pass goes on. README.md says that a drag *across* the tangle moves through time, and SPEC.md that each twin plays every note once per pass.
   - Seen: the page scrolled, and the playhead jumped from 2.1 s to about 16 s. The notes between were skipped, the meeting among them.

### For the owner to decide

- **A slow device stretches the rhythm without saying so.** README.md names the gap that live tones can be late. With six twins at 450 bpm and 50% swing, notes that span 3.17 s took 3.5 to 3.8 s with the processor slowed 4 or 6 times. At 12 times they took 8.9 s, and two tones were up to 10 ms late. No note was lost, and the starred ones were always together.
- **A note that's already being held ignores an edit.** Two flutes at 120 bpm held step 1 of an otherwise empty 16 steps. A note written on step 7 during the pass came on time, at 1.5 s, but the first was held under it until 4 s. Should it be let go?
- **Undo keeps 1,000 steps, and each arrow key on a slider is one.** After 1,002 presses, the piece that an example had replaced couldn't be brought back. README.md and the "Replace your piece?" question name only leaving the page, and a change in another tab.
- **A drag that begins off the floor redraws a walk.** At 390 px, a 30 px swipe up on the dark above the room's walls didn't scroll. It stood Ada in the tiny corner, at 290 bpm, in place of her walk.
- **Links have no checksum,** as an earlier ticket chose. One changed letter opened a piece at a pace of 91 in place of 77, with no warning.

## 2027-01-08, a second look (1dde9ce)

The code is the same as above, and I didn't try those four bugs again. I used the built page in headless Chromium, with touch and high contrast emulated. Nothing was tried on a real phone, or by ear.

These were right:

- **Editing.** 700 random clicks, drags and keys, some of the keys in the middle of a drag, gave no error. Undoing all 277 changes gave back the first piece, and Redo and a reload each gave the last.
- **Keeping work.** With storage blocked, the page says that it couldn't save. A tab that was frozen, or was returned to by Back, took up another tab's change. Just opening a second tab leaves Undo alone. The piece outlasted three crashes in a row. A second link that's opened over the first one's question is the one that Replace opens.
- **Sound.** The audio clock kept time through three minutes of repeats, and a long drag across the tangle. No note was lost in a hidden tab, or when the browser suspended the sound. A led twin who's held still sang within 2% of the tempo shown.

### Bugs, worst first

1. **A WAV file can hold a different piece from the one that was asked for.**
   - Input: open "Rain on the skylight", and set the pace to 50. Choose Share, "Download as sound", and choose it again a second later. Then set the pace to 180 while "Recording one pass…" is still up, which here was for about 5 s.
   - Right: two files of 38.37 s, since both were asked for at a pace of 50. The first file isn't affected by the later change, and the second shouldn't be either.
   - Seen: the first was 38.37 s long and the second 13.19 s, which is the piece at 180. There was no warning, in 3 runs of 3. It happens with whole pieces too. I downloaded "Rain on the skylight", opened "Crossing" and downloaded that, and opened "Empty room", all before the first file came. The second file was "Empty room" (8.54 s), and "Crossing" (18.83 s) never came.

2. **On a narrow phone, tapping a twin can wipe out its walk.**
   - Input: open "Eye to eye" at 344 px, with Ada chosen. Tap Otto in the room, and let the finger move 1 px before it's lifted. A mouse does the same.
   - Right: Otto is chosen and keeps his walk, as he does at 360 and 390 px, even with a move of 3 px.
   - Seen: the room jumped down 20 px under the finger, and Otto's walk was replaced by a short line. He went from 85–184 bpm to 84–103, and his entrance from 5.97 s to 2.52 s. That was saved, and only Undo before a reload brings the walk back.
   - Of the widths from 320 to 440 px, the room jumps at 339 to 346, where the words above it take one more line for some twins' names than for others. That's with Liberation Sans, so a phone's own font may have other widths.

3. **In high contrast, the melody can't be seen.**
   - Input: open the page with `forced-colors: active`, which is what a Windows contrast theme sets. I used DevTools' emulation, in light and in dark.
   - Right: the grid shows its notes, since SPEC.md has the composer write a melody there.
   - Seen: the grid is blank, with no notes and no lines. Only the stars above it and the pitches' names are left. In the light theme, the tangle's playhead and the chosen twin's entrance are also white on white, or nearly.

### For the owner to decide

- **A phone on its side can hardly be scrolled past the room.** At 844 by 390, the room is 455 px high, and takes up to 95% of the screen. A swipe up the middle of the first screen didn't scroll, and replaced Ada's walk (70–245 bpm became 177–179). Once the title has gone by, only the 16 px margins scroll. Should the room be smaller there?
- **Space presses the last button that was clicked.** It's meant for people who use the keys, but README.md says "Press Play or Space". I clicked "Remove Eve" and pressed Space to hear the result, and that removed Ada too. A double click on Remove also takes both. Undo brings them back.
- **A mouse can't reach 20 of the 131 paces.** At 1280 px, a drag of a pixel at a time skips 100, and 132, which is the pace of "Crossing". At 1024 px it skips 120, which the ticket's case 1 asks for. Pace has no − and + buttons, as the other sliders do, so those need the arrow keys.
- **A walk that's being drawn by keys is lost to a click on the grid,** and Undo doesn't have it. Tab, or a click on the tangle, keeps it.
- **Cancel on "Replace your piece?" takes the link out of the address.** The question advises copying your own link first, which needs Cancel, and the other link then has to be found again.
