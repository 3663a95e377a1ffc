# Reviews

## 2027-01-09: the whole program, after captions got screws
I found one small bug, in the forms. I found no wrong hole for the measurements that a plan holds, and no panic.

Unless it says otherwise, each case starts from the ticket's case 1: a 400 by 300 mm frame on a sawtooth with drop 20, centered 1200 across and 1400 up, with a 150 by 100 caption 50 below it that has screws 15 from its ends.

### Bugs
1. **After a key that does nothing, typing adds to a field's old value.**
   - Input: press Enter to edit the picture, and Tab five times to "Drop from top", which holds 20. Press Ctrl-S, type `5` and press Enter.
   - Right answer: a drop of 5, and the hook 1545 mm up, as it is without the Ctrl-S. NOTES.md says that the first thing typed in a field replaces its text, and only Backspace or a cursor key starts a correction.
   - What it did: the field read 205, which was taken. The hook is listed 1345 mm up, 200 mm too low, with no warning and exit code 0. The 205 can be seen in the form before Enter.
   - Ctrl-L, Insert and F2 do the same. So does Ctrl-S after a refusal: a caption width of `X` is refused, and then Ctrl-S and `200` give `X200`.

### For the owner to decide
The first four follow the ticket or NOTES.md, but could cost a hole or a plaque.
- **A caption that can't be put up can still get its holes, with exit code 0.** Center the frame 390 across, with the caption on its left. The caption starts 10 mm past the corner, and its screws are listed at 5 and 125. The entry warns that it's off the wall, but the heading doesn't. It's the same when a 300 mm plaque covers a switch that's between its screws, or when another frame hangs over the screws. Should these hold back a screwed caption's holes?
- **A hook and a caption's screw can be given the same hole.** Use D-rings 120 apart, with drop 0 and hook offset 50, and put the caption above with gap 0. Both (1140, 1600) and (1260, 1600) are listed twice, and the heading says 4 holes. The only warning is that a hook will show, and the exit code is 0.
- **A blocked frame's entry says nothing of its caption's screws.** With a pipe at the hook, the entry reads just as it would for a stuck-on caption. See the second question in NOTES.md.
- **`t` can take a caption's screw into a no-drill area.** At 25 kg, centered at 1060, with a pipe at 1060 that stops 1200 up and has no clearance, `t` clears HEAVY and the caption loses its holes. It's flagged, and the exit code is 3.
- **The picture's number can hide its caption's screws in the drawing.** At 80 by 24, picture 12 at 25 kg and 250 mm wide is labeled `12!`, and neither screw is seen. At 400 mm wide and centered at 1060, the hidden one is the one in a stud. The list has both.
- **`kill -9` loses up to a quarter of a second of work,** which rule 7 in NOTES.md doesn't allow for. With an arrow key held, the last 4 of 100 presses were lost. A change that's made just before Ctrl-Z also stays unsaved while the program is stopped.
- **A right-to-left mark in a name is printed as �.** Hebrew or Arabic that's pasted from a document can have one (U+200F). The file keeps the name whole.

### What I tried
- 3,000 random crowded walls in both units, with every kind of hardware and caption, against a separate model written from the ticket and NOTES.md. All 34,143 holes, their stud marks, the hole counts and the exit codes agreed.
- 120 random sessions of 200 keys, forms and resizes on the built program. `p` always printed what `--list` did, and in the 60 that ended by undoing everything, the first list came back.
- Odd lengths and weights in both units, pasted text, changing a caption to adhesive and undoing that, and names in Persian, Hebrew, Hindi, Vietnamese and Chinese.
- Files that were cut short, empty or doubled, or had a repeated or misspelled key or screws out of range. Each was refused with a reason.
- Saving through a link and a dangling link, into a missing folder, from two runs at once, and to a file that was cut short meanwhile. The plan was always in its file or a rescue file, as it was after Ctrl-C, SIGTERM, SIGHUP, SIGINT, SIGQUIT and closing the terminal.
- 1,000 heavy pictures with screwed captions on a 1 km wall. `--list` took 0.1 s, and so did a key, roughly.
- Not tried: files that the user may not write (I ran as root), and a full disk.
