# Twins in a Slanted Room

This is a web page for composing music in which copies of one melody drift apart and snap together. Two to six twins sing the melody in a trick room. Toward one corner they become tiny and quick, and toward the other, huge and slow. You draw their walks and put a star on one note, and the page works out when each twin must enter so that they all meet there. It synthesizes its own sound.

## Run it

You need Stet, and Node 22.15 or later. Run this, and open http://127.0.0.1:8080.

    stet run --watch

The page opens on an example, "Eye to eye". Press **Play**, or press **Hear them meet** to start up to three seconds before the star. The chart called the tangle shows one whole *pass* through the melody, and you can drag across it to move through time.

## Make a first piece

1. Open **Pieces**, which has five examples, and choose **Empty room**. It has two twins and one starred note.
2. Each column of the melody's grid is a *step*, which is an eighth note. Click C4 on step 1, D4 on step 3, E4 on step 5 and G4 on step 7.
3. The list of twins now says that Ada enters at 0.00 s and Bob at 0.68 s. Under the tangle it says "They meet on note 5 at 2.86 s."
4. Choose Bob in the list, and press **Slow down**. Both twins now show 67–180 bpm, and Bob enters at 1.16 s. They still meet at 2.86 s.
5. Press **Play**. Ada speeds up as Bob slows down, and they sing the starred note together.

## Its rules

What's **proved** holds for every piece, and the files named in parentheses hold the claims. The proofs stop where a note is handed to the synthesizer, so four things are **only tested** for every rule:

- What you hear is right, both live and in the files, and each row of the grid has its pitch.
- What you see is right, and keeps time with the sound.
- A click, a drag or a key makes the change that you meant.
- After each change, the page works out the times afresh, from each twin's own walk and your settings.

### The twins meet on the starred note

Click the star above a note to meet there. When the page loads or a piece is opened, a grid that's too wide to fit scrolls to its star.

It's **proved** that every piece has a starred note, that it can't be erased, and that every twin begins it at the same microsecond, with no tempo curve bent to get there. The player keeps those notes together (melody.stet, score.stet, tones.stet, player.stet).

### Each twin plays every note once per pass, in order

A note is held until the next one begins, and the last until the twin finishes. A rest of 1.5 s follows each pass, and then the piece begins again unless **Repeat** is off.

It's **proved** that in a pass each twin has the melody's notes and no others, in its own octave and instrument. The player hands them to the speaker in short stretches, and none is lost, doubled or put out of order, even if the page stalls. Pause picks a place between the notes that have begun and the rest, and it drops the rest, as any jump does. Once sound has started, the synthesizer gets each note once, at its time, whether live or in a recording. Nothing else is played but the notes that you hear as you write or lead a twin (tones.stet, pass.stet, player.stet, speaker.stet, recording.stet, app.stet).

It's **only tested** that notes are held, that stretches are handed over often enough, and that the player goes on from the right place after a pause, a rewind, a repeat or an edit.

### Where a twin walks sets its tempo

Lead a twin around, or choose one and draw on the floor. It sings evenly as it goes, letting go keeps the walk, and Escape gives it up. You can also take a ready-made walk, which has the same tempo curve for any twin. A walk has 48 straight legs, and is divided evenly among the steps, so how fast you drew it doesn't matter. The **pace** is the tempo in the middle of the room, and the two corners are 2.5 times quicker and slower.

To draw by the keys, Tab to the room. The arrows move a cross, and Enter begins the walk and adds each corner. Enter twice, Tab or a click in the list of twins keeps the walk, and a press in the room gives it up.

It's **proved** that going toward the huge corner never makes a twin smaller or quicker, and that going a two-hundredth of the way always changes both. So outside the passage and its ease, a walk that heads that way never speeds up, one that heads back never slows down, and one straight across keeps its tempo. Each step is timed from the right leg of the walk (room.stet, walk.stet).

It's **only tested** that your line becomes the right walk, rounded to a thousandth of the room, and that a step is timed from the right point on its leg.

### Redrawing one walk changes nothing else

It's **proved** that a redraw changes one walk, and no other twin's tempo curve or any other part of the piece. Drawing and the buttons for a walk can only redraw the chosen twin (piece.stet, studio.stet, twin_controls.stet, drawing.stet, plotting.stet).

It's **only tested** that the new walk is kept and saved.

### Quicker and Slower keep a walk's tempo curve in shape

Each button moves the drawn walk along the room's slant, by about a tenth of its tempo. A part that meets a wall slides along it, and doesn't slide back.

It's **proved** that every spot moves the same distance along the slant, and that a press is refused just when a spot would pass the tiny or the huge corner. Moving back by the same distance is always allowed, and restores the tempo curve apart from rounding (room.stet, walk.stet, twin_controls.stet).

It's **only tested** that each button goes the right way and distance, and that a refusal says so and leaves Undo and the pass alone.

### An edit to the melody changes only the steps that were edited

Click or sweep across the grid to write, and click a note to erase it. The arrow keys, Delete and Enter work there too.

It's **proved** that writing or erasing changes no other step, and that Clear keeps just the starred note. Adding a bar puts rests on the end, and removing one takes off just the last. None of these moves the star, and moving it changes no note (melody.stet).

### The twins take the passage together

The passage begins at the star and moves with it. Its **length** is 0 to 48 steps, counting rests. Its **tempo** is 40 to 250% of the pace, and is shown as a gold line across the room. The twins leave their drawn walks for that line, along dotted paths, and the grid and the tangle shade the passage. The walks themselves never change.

Its **ease** is 0 to 8 steps on each side. With an ease of E, a twin who's k steps from the passage is (E + 1 − k) / (E + 1) of the way along the slant to the line. With no ease, it crosses in half a step. Whatever falls outside the melody is left out until there's room.

It's **proved** that each step and note of the passage begins at the same microsecond for every twin, and that they stay together until it ends. Apart from rounding, its steps have its tempo, and the ease follows that formula and never overshoots. Every other step keeps the time of the drawn walk, and with a length of 0 they all do (passage.stet, score.stet, tones.stet).

It's **only tested** that the line is where a twin has that tempo, and that edits to the melody leave the three settings alone.

### Swing delays the off-beats, and changes nobody's tempo

The **swing** is 0 to 50%. A note on step 2, 4, 6 and so on comes late by that share of its twin's own step, even in the passage. At a steady tempo, 33% is a shuffle and 50% is a dotted rhythm. If the star is on an off-beat, the twins meet on its note as it's heard. The pictures follow the late notes, though the grid's columns stay even.

It's **proved** that those notes are that late, to within a microsecond, and that all others begin with their steps. Every step and beat lasts as long as it does with no swing (swing.stet, score.stet, tones.stet).

### A change to the timing begins the pass again, and other changes don't

Carrying on with new times would make twins skip or repeat notes. So the pass waits while you draw a walk, and begins again if the timing changed, even if you gave the walk up. A new note, scale or instrument is heard within about two seconds, even in a hidden tab. Twins who have passed an edited step take it up on the next pass.

It's **proved** that the speaker never gets a note more than two seconds early (pass.stet, player.stet). The rest is **only tested**.

### Choosing, listening and scrolling never change the piece

A click or a tap on a twin only chooses it, even if it slips by under 6 px, and the room stays put at any width. Of twins on about the same spot, the chosen one is in front and takes the press.

Space plays or pauses, and does nothing else, even after you've clicked or tapped a control. But it presses a button that you've since reached by the keys, and an open menu or question keeps its own keys.

A swipe that scrolls does nothing else. So a finger writes a note only as it's lifted, and moves the playhead once it's lifted or has gone sideways. A slider takes effect when it's let go, and its thumb goes back if the page scrolls or the touch is interrupted.

It's **proved** that choosing a twin, playing and pausing save no change, and nor does a press in the room until it's let go (studio.stet, player.stet, drawing.stet). The rest is **only tested**.

### Your piece is kept, and can be shared

The browser remembers one piece, even through a crash, and all its tabs share it. Each change, even a whole drag, is one step of Undo, and the page asks before another piece replaces your own.

**Share** gives a link, a WAV file or a MIDI file. A file holds the piece as it was when you asked for it. A MIDI file comes at once. WAV files take several seconds and come in order, with a notice until the last has come, and another if one fails.

A link or a saved piece that breaks a rule is refused, and the page says so. Older ones open with no passage and no swing, and sound as they did.

It's **proved** that a recording is made from the piece that came with its request, however long it waits (sharing.stet). The rest is **only tested**.

### The page can be read with a contrast theme on

The controls and words take the theme's colors. The pictures keep their own on a dark ground, with stronger lines and shading. This is **only tested**.

## Known limits

- Stet's pages are experimental, and the proofs outside site/src/rules assume its model of vars and views.
- The page has been tried only in Chromium, with no real phone or loudspeaker. The instruments were balanced by measurement and not by ear.
- A device gets as little as 50 ms to prepare a note, and a slow one plays it late. If the page stalls, the rest of the pass moves later, which breaks the rhythm.
- A note that's being held keeps its old length and instrument after an edit.
- A phone allows no sound until a finger has been lifted, so a twin who's led by the very first touch sings only then.
- A swipe anywhere on the room's picture draws, so a phone on its side is hard to scroll.
- A mouse drag skips some paces, which need the arrow keys. The other sliders have buttons that move them by one.
- A click on the grid gives up a walk that's being drawn by keys.
- Space reopens a list that was opened by the keys and picked from by mouse.
- Undo keeps 1,000 steps, and loses them when you leave the page or make a change in another tab.
- A WAV file that hasn't come yet is lost if you leave or reload the page.
- A link has no checksum, so damage that spells another piece opens that one.
- A link that's opened first thing after a crash is dropped, and has to be opened again.
- Cancel on "Replace your piece?" takes the link out of the address.

## Working on the code

    stet test              # runs the tests, some of which need Chromium
    stet test --scripts    # also runs test/ on the built page, with `chromium` or CHROME_PATH
    stet prove             # proves the claims
    stet release           # writes the site to site/dist

In site/src, rules/ works out the music, studio.stet holds the piece and its history, and player.stet plays it. The five panels are stage/, cast/, passage/, roll/ and tangle/, with toolbar/ above them, and slider.stet draws every slider. pointer.stet says when a press counts, and keys.stet decides what Space does. sound/ has the synthesizer, and formats/ writes links and files. The scripts in test/ do what a page test can't, and each begins by saying what that is.

The page uses Stet's look, icons, menus, dialog, toasts, tooltips, shortcuts and undo. It leaves out four parts that might have fitted:

- extra/data_table isn't used, since the twins' rows are buttons, with nothing to sort or filter.
- extra/zoomable isn't used, since it would pan where a drag has to draw or move the playhead.
- widgets/range_slider isn't used, since it has two thumbs, and each setting is one number.
- extra/panes isn't used, since the pictures have fixed proportions, and stack on a phone.
