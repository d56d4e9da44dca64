# Twins in a Slanted Room

Two to six twins sing one melody in a trick room. Toward one corner they become tiny and quick, and toward the other, huge and slow. You draw their walks and put a star on one note. The page works backward to find each twin's entrance, so that the tangle snaps together on that note, and can hold them together for a passage. It synthesizes its own sound.

It's written in Stet, whose pages are experimental, and has been tried only in Chromium.

    stet run --watch       # serves it at http://127.0.0.1:8080, and needs Node 22.15 or later
    stet test              # some of the tests need Chromium
    stet test --scripts    # also tries the built page, with `chromium` or CHROME_PATH
    stet prove
    stet release           # writes the site to site/dist

## Using it

- **Listen.** Press Play or Space. "Hear them meet" starts up to three seconds before the star. Drag across the tangle to move through time.
- **Draw a walk.** Lead a twin around, or choose one and draw on the floor. It sings as it goes, and Escape gives the walk up. A click or a tap on a twin only chooses it, and choosing one never moves the room. Of twins on one spot, or nearly, the chosen one is in front and takes the press, though one who's clearly nearer still stands before it. There are ready-made walks under the list of twins, each with the same tempo curve for whoever takes it. With a keyboard, Tab to the room: the arrow keys move a cross, Enter begins the walk and adds each corner, and Enter twice or Tab keeps it.
- **Try a tempo.** Quicker and Slower move the whole walk along the slant, by about a tenth of its tempo, and a part that meets a wall slides along it. If any part would have to go beyond the tiny or the huge corner, the press changes nothing, and the page says so.
- **Write the melody.** Click or sweep across the grid, and click a note to erase it. The arrow keys, Delete and Enter work there too.
- **Choose where they meet.** Click the star above a note. That note can't be erased while it has the star. When the page loads or a piece is opened, a grid that's too wide to fit scrolls to the star.
- **Hold them together.** Give the passage a length, and every twin takes that many eighths at one tempo, beginning with the star. Each of its three settings has a slider, which takes effect when it's let go, and buttons that move it by one. A drag or a press is one step of Undo. The grid and the tangle shade the passage. The room shows its line in gold, each drawn walk as a solid line, and each twin's way between the two as a dotted one.
- **Let it swing.** Swing is beside the pace, under the tangle. Like the passage's settings, it has a slider and buttons that move it by one, and a drag or a press is one step of Undo. The tangle's ticks, the grid's lights, and the room's footprints, stars and ripples go with the sound. The grid's columns stay even.
- **Keep it.** The browser remembers one piece, even through a crash, and all its tabs share that. Undo lasts until you leave the page or make a change in another tab. Share gives a link, a WAV file or a MIDI file, and Pieces has five examples and an empty room. A file holds the piece as it was when you asked for it, whatever you change or open afterward. A WAV file can take several seconds, so they come in the order that you asked for them, and a notice stays up until the last is handed over. Another says if a recording fails. A MIDI file comes at once, and a WAV file that hasn't come is lost if you leave or reload the page.

Once you've pressed a button or chosen from a menu by mouse or finger, **Space** plays or pauses, and does nothing else. A button that you've reached by the keys is pressed by Space or Enter, as often as you like, until you next click or tap. An open menu or question keeps its own keys.

A walk is divided evenly among the melody's eighth notes, so where it goes matters, and how fast you drew it doesn't. The pace is the tempo in the middle of the room, and the two corners are 2.5 times quicker and slower.

The passage's **length** is 0 to 48 eighths, and at 0 its other settings have no effect. Its **tempo** is 40 to 250% of the pace, and is a line across the room's slant. Its **ease** is 0 to 8 eighths on each side. With an ease of E, a twin who's k steps from the passage is (E + 1 − k) / (E + 1) of the way along the slant from its own walk to the line. The passage moves with the star, and whatever falls outside the melody is left out until there's room. A twin is on the line from its star to the end of the passage's last step, so with no ease it crosses in the half step on each side. The passage never changes a drawn walk, and no edit to a walk or to the melody changes its settings. Older links and saved pieces open with a length of 0, a tempo of 100% and an ease of 0.

The **swing** is 0 to 50%. A note on an off-beat, which is step 2, 4, 6 and so on, comes late by that percentage of its own step, at the tempo at which that twin takes the step. At a steady tempo, 33% is a shuffle and 50% is a dotted rhythm. A note is still held until the next one begins, and the last until the twin finishes. Swing changes no walk, no tempo and no beat's length, and at 0 it changes nothing. If the star is on an off-beat, the twins still meet on its note as it's heard, so their entrances move to allow for how late each one plays it. A twin who's being led sings evenly. The examples, older links and older saved pieces open with a swing of 0.

A change to the timing, the swing included, begins the pass again, since carrying on would make twins skip or repeat notes. So does giving up a half-drawn walk, if it had changed the timing. Under a passage that fills the melody it can't, and the pass just waits while you draw. New notes and instruments are heard without starting over, within about two seconds, even in a hidden tab. So when a note is written or erased during a pass, twins who have passed that step take up the change on the next pass.

With a contrast theme on, the controls and words take its colors. The room, the grid, the tangle and the tempo curves keep their own, on a dark ground, and the grid's lines and the passage's shading are stronger.

A swipe that scrolls the page does nothing else, wherever it begins. So a finger writes a note as it's lifted, and moves the playhead once it's lifted or has gone sideways. A slider's thumb comes to the finger at once, but goes back if the page scrolls or the touch is interrupted. In the room, a finger draws and never scrolls.

A phone allows no sound until a finger has first been lifted, so a twin who's led by the very first touch sings only then.

## Its rules

Each rule says what's proved and what's only tested, and how the passage bears on it. A *step* is one eighth of the melody. The *score* is the timetable that's worked out from a piece. It counts whole microseconds, so "the same instant" is exact.

The proofs cover every walk, passage and swing, but they stop where a note is handed to the synthesizer. So for every rule, these are **only tested**:

- **What you hear,** live and in the WAV and MIDI files, including which pitch each row of the grid has. Live, a device gets as little as 50 ms to prepare a note, and one that needs longer plays it late. If the page stalls, the rest of the pass moves later, which breaks the rhythm but drops no note.
- **What you see** in the room, the grid, the tangle and the figures, and that it keeps time with the sound.
- **That a click, a drag or a key makes the change that you meant,** to the right twin, step or setting.
- **That the page works out a new score, with new entrances, after each change.**
- **That the passage is applied to each twin's own walk, with the settings that you chose.** What it does to a walk is proved.

The files named below hold the claims. Those outside site/src/rules also assume that vars and views behave as Stet's experimental model says.

### The marked note begins at the same instant in all voices

**Proved.** Every piece has a marked note, and every twin begins it at the same microsecond, with no tempo curve bent to get it there (melody.stet, score.stet, tones.stet). The player keeps those notes together as it hands them to the speaker (player.stet).

With swing and a star on an off-beat, it's the late note that's together. The twins may begin that step at different times.

**The passage** begins on this note. It changes the tempo curves first, and the entrances are worked backward from those.

### Every note of the passage begins at the same instant in all voices

**Proved.** Each step of the passage, and its note, begins at the same microsecond for every twin. The score keeps them together until its last step ends, or the melody does (score.stet, tones.stet).

Each of those steps is an eighth at the passage's tempo. A step of the ease is timed from its share of the way to the line, and never from beyond it. Both hold apart from rounding. Every other step takes just the time that the drawn walk gives it (passage.stet).

**Only tested:** that the line is where a twin has the passage's tempo.

### With a length of 0, the passage's other settings change no timing

**Proved.** Each twin's steps then take exactly the times of its drawn walk, whatever the passage's tempo and ease (passage.stet, score.stet).

**Only tested:** that those are the times that the page gave before it had passages.

### Swing changes nobody's tempo

**Proved.** Each of a twin's steps and beats takes just as long as it does with no swing. A note on an on-beat begins with its step. One on an off-beat is late by the swing's percentage of that twin's own step, to within a microsecond (swing.stet, score.stet, tones.stet).

**Only tested:** that a note is held until the next one begins, and that a twin who's being led sings evenly.

**The passage** is swung like any other steps, at its own tempo.

### With a swing of 0, a piece sounds as it did

**Proved.** Every note then begins with its step, in the passage or out of it (score.stet, tones.stet).

**Only tested:** that the examples and an old link have the times that the page gave before it had swing.

### Each twin plays every note once per pass, in order

**Proved,** in separate parts:

- In a whole pass, a twin has the melody's notes and no others, each once and in order, in its own octave and instrument (tones.stet).
- The player hands a pass to the speaker a short stretch at a time. Each stretch begins where the last one ended, even if the page stalls, and the pass doesn't run out before they've all been handed over. No note is lost, doubled or put out of order between them (pass.stet, tones.stet, player.stet).
- Pause picks a place that's after every note that has begun, and before all the others. It tells the speaker to drop what's left, and so does any other jump (pass.stet, player.stet).
- Once sound has been started, the speaker hands each note to the synthesizer once, with its time unchanged. It plays nothing else but the single notes that you hear as you write or lead a twin (player.stet, speaker.stet, app.stet).
- A recording synthesizes each note of the pass once, at its time (recording.stet).

**Only tested:** that the player hands stretches over often enough, that it goes on from the right place after a pause, a rewind, a repeat or an edit, and that a change to the timing begins the pass again.

**The passage** changes only how long steps take, and swing keeps each note within its own step.

### Redrawing one walk changes no other twin's tempo curve

**Proved.** A redraw changes one walk and nothing else in the piece (piece.stet). The buttons for a walk can change the piece only by redrawing the chosen twin. So can drawing in the room, by pointer or by keys (studio.stet, twin_controls.stet, drawing.stet, plotting.stet).

**Only tested:** that letting go keeps the walk, and that it's saved, with another tab open too.

**The passage** and its ease are part of the curves that don't change. A redraw leaves its settings alone, and the swing too.

### Walking toward the huge corner never makes a twin smaller or quicker

**Proved.** That holds for any two spots, and no part of the floor is flat: going a two-hundredth of the way along the slant always changes both size and tempo (room.stet). So a walk that heads for the huge corner never speeds up, one that heads for the tiny corner never slows down, and one straight across keeps its tempo (walk.stet).

**Only tested:** turning the line that you draw into a walk, which is 48 straight legs rounded to a thousandth of the room. Each step is proved to be timed from the right leg, but where on that leg is only tested.

**The passage** takes a twin off its drawn walk, so what's said here of a walk holds only outside the passage and its ease. A twin whose walk heads for the huge corner does speed up and shrink on its way to a quicker line.

### Quicker and Slower keep a curve's shape

**Proved.** A press moves every spot of the walk the same distance along the slant. It's refused just when a spot would pass a corner, and then it redraws nothing (room.stet, walk.stet, twin_controls.stet). Moving the walk back by the same distance is always allowed, and gives back the tempo curve, apart from rounding (walk.stet). A slide along a wall isn't undone, so the line on the floor may differ.

**Only tested:** how far and which way each button moves the walk, and that a refusal says so and leaves Undo and playback alone.

**The passage** stays where it is, so the shape that's kept is the drawn walk's. A press changes the tempos of the ease only in part, and that of the passage not at all. It's refused if the drawn walk would pass a corner, even on steps that the twin takes on the line.

### An edit to the melody changes only the steps that were edited

**Proved.** Writing or erasing a note changes no other step, and Clear keeps just the starred note. Adding a bar puts rests on the end, and removing one takes off just the last bar. None of them moves the star, and moving it changes no note (melody.stet).

**The passage** moves with the star, and adding or removing a bar changes how much of it fits. That these edits leave its settings alone is only tested.

### A new note or instrument is heard within about two seconds

**Proved.** The speaker is never given a note more than two seconds early, whether or not the tab is hidden (pass.stet, player.stet). A note can't be changed once the speaker has it. So one that's being held keeps its old length and instrument to its end, however long that is.

**Only tested:** that the notes which are handed over after an edit include it, that the pass goes on without starting over, and that a change in another tab reaches this one.

**The passage** makes no difference to this. Writing or erasing a note in it changes no timing, since it counts rests as well as notes.

### A swipe that scrolls the page does nothing else

**Only tested,** with an emulated finger, from every control in the panels and in the bar that holds Play. The piece, Undo and the pass go on as they were.

### Choosing a twin, or pressing Space to listen, never changes the piece

**Proved.** Choosing a twin saves no change, and nor does playing or pausing (studio.stet, player.stet), or a press in the room until it's let go (drawing.stet).

**Only tested:** that Space does nothing else, that a press which moves less than 6 px isn't taken for a drag, and that the room stays put, from 320 to 1400 px in three fonts.

A walk that's half drawn by the keys ends when you choose a twin. A press in the room gives it up, and going to the list keeps it, as Tab does.

### A file holds the piece as it was when you asked for it

**Proved.** A recording is made from the piece that was handed over with the request, however long it waits its turn (sharing.stet).

**Only tested:** that the menu hands over the piece that's in the room, that the files come in order, and that the notice stays until the last.

### The rest

A link or a saved piece is checked as it's read, and refused if it would break a rule of the melody, the walks or the twins, or if the swing or a setting of the passage is out of range. The page then says so. A link has no checksum, so damage that spells another piece opens that one. Undo, saving and links are only tested, as is that older links and saved pieces open with no passage and no swing.

The scripts in test/ run the built page in Chromium. live_sound.mjs listens to its samples through Play, Pause and Rewind, and first_touch.mjs touches it while the browser is still holding sound back. lost_release.mjs lets go of the mouse without telling the page, and crash.mjs kills the browser after a change. recording_notice.mjs records the longest piece, and makes other recordings stall and fail, and queued_recordings.mjs changes the piece while they wait. quick_swipes.mjs flicks faster than the page can hear, steady_room.mjs chooses each twin at each width, and high_contrast.mjs measures pictures of the page in both contrast themes. None has a real phone or loudspeaker, and the instruments were balanced by measurement and not by ear.

## Known limits

- A link that's opened first thing after a crash is dropped, and has to be opened again.
- Cancel on "Replace your piece?" takes the link out of the address.
- Undo keeps 1,000 steps.
- A swipe anywhere on the room's picture draws, so a phone on its side is hard to scroll.
- A mouse drag skips some paces, which need the arrow keys.
- A click on the grid gives up a walk that's being drawn by keys.
- Space reopens a list that was opened by the keys and picked from by mouse.

## The code

In site/src, studio.stet holds the piece and its history, and player.stet plays it. The five panels are stage/, cast/, passage/, roll/ and tangle/, with toolbar/ above them, and slider.stet is the control that the passage, the swing and the pace share. pointer.stet tells a drag from a scroll, and keys.stet decides what Space does. sound/ has the synthesizer, and formats/ writes links and files.

It uses Stet's look, icons, menus, dialog, toasts, tooltips, shortcuts and undo. It leaves out four parts that might have fitted:

- extra/data_table, since the twins' rows are buttons that choose one, with nothing to sort or filter
- extra/zoomable, since a drag in the room draws and a drag in the tangle moves the playhead, where it would pan
- widgets/range_slider, since it has two thumbs, where the swing is one number and the passage always begins at the star
- extra/panes, since the pictures have fixed proportions, and stack on a phone
