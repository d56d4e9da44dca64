# Twins in a Slanted Room

Two to six twins sing one melody in a trick room. Toward one corner they become tiny and quick, and toward the other, huge and slow. You draw their walks and put a star on one note. The page works backward to find each twin's entrance, so that the tangle snaps together on that note. It synthesizes its own sound.

It's written in Stet, whose pages are experimental, and has been tried only in Chromium.

    stet run --watch    # serves it at http://127.0.0.1:8080, and needs Node 22.15 or later
    stet test           # some of the tests need Chromium
    stet prove
    stet release        # writes the site to site/dist

## Using it

- **Listen.** Press Play or Space. "Hear them meet" starts up to three seconds before the star. Drag across the tangle to move through time.
- **Draw a walk.** Lead a twin around, or choose one and draw on the floor. It sings as it goes, and Escape gives the walk up. There are ready-made walks under the list of twins.
- **Write the melody.** Click or sweep across the grid, and click a note to erase it. The arrow keys, Delete and Enter work there too.
- **Choose where they meet.** Click the star above a note. That note can't be erased while it has the star.
- **Keep it.** The browser remembers one piece. Share gives a link, a WAV file or a MIDI file, and Pieces has four examples and an empty room.

A walk is divided evenly among the melody's eighth notes, so where it goes matters, and how fast you drew it doesn't. The pace is the tempo in the middle of the room, and the two corners are 2.5 times quicker and slower.

A change to the timing begins the pass again, since carrying on would make twins skip or repeat notes. New notes and instruments are heard without starting over.

## Its rules

The rules are in site/src/rules, which has no vars or views. Time there is in whole microseconds, so "the same instant" is exact.

**The marked note begins at the same instant in all voices.** It's proved that every piece has a marked note and a score, and that in the score this note starts at the same microsecond for every twin, with no tempo curve bent to get it there (melody.stet, score.stet).

**Each twin plays every note once per pass, in order.** It's proved that each twin's part is the whole melody in order, and that every note begins within the pass. A pass is handed to the speaker in stretches, and it's proved that each follows on from the last even if the page stalls, and that cutting a part into stretches loses, doubles and reorders no note (score.stet, pass.stet, tones.stet).

**Redrawing one walk changes no other twin's tempo curve.** That's proved (piece.stet). Entrances are never stored, so they're worked out afresh for each change.

**Walking toward the huge corner never makes a twin smaller or quicker.** That's proved for any two spots on the floor (room.stet).

The rest is only tested:

- turning a drawn line into a walk, and finding the spot on it for each step
- turning the score's notes into pitches, and sending them to the speaker through pauses, rewinds, stalls and edits
- the synthesizer, by way of the WAV file, for pitch at the meeting and for clipping
- the pictures and figures, the gestures, Undo, saving, links and MIDI

No test hears the live loudspeaker, and the instruments were balanced by measurement and not by ear.

## The code

In site/src, studio.stet holds the piece and its history, and player.stet plays it. The four panels are stage/, cast/, roll/ and tangle/, with toolbar/ above them. sound/ has the synthesizer, and formats/ writes links and files.

It uses Stet's look, icons, menus, dialog, toasts, tooltips, shortcuts and undo. It leaves out three parts that might have fitted:

- extra/data_table, since the twins' rows are buttons that choose one, with nothing to sort or filter
- extra/zoomable, since a drag in the room draws and a drag in the tangle moves the playhead, where it would pan
- extra/panes, since the pictures have fixed proportions, and stack on a phone
