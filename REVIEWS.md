# Reviews

## 2027-01-09: the whole program, after captions got screws
I found one small bug, in the forms. I found no wrong hole for the measurements that a plan holds, and no panic.

Unless it says otherwise, each case starts from the ticket's case 1: a 400 by 300 mm frame on a sawtooth with drop 20, centered 1200 across and 1400 up, with a 150 by 100 caption 50 below it that has screws 15 from its ends.

### Bugs
1. **After a key that does nothing, typing adds to a field's old value.**
   - Input: press Enter to edit the picture, and Tab five times to "Drop from top", which holds 20. Press Ctrl-S, type `5` and press Enter.
   - Right answer: a drop of 5, and the hook 1545 mm up, as it is without the Ctrl-S. NOTES.md says that the first thing typed in a field replaces its text, and only Backspace or a cursor key starts a correction.
   - What it did: the field read 205, which was taken. The hook is listed 1345 mm up, 200 mm too low, with no warning and exit code 0. The 205 can be seen in the form before Enter.
   - Ctrl-L, Insert and F2 do the same. So does Ctrl-S after a refusal: a caption width of `X` is refused, and then Ctrl-S and `200` give `X200`.

### For the owner to decide
The first four follow the ticket or NOTES.md, but could cost a hole or a plaque.
- **A caption that can't be put up can still get its holes, with exit code 0.** Center the frame 390 across, with the caption on its left. The caption starts 10 mm past the corner, and its screws are listed at 5 and 125. The entry warns that it's off the wall, but the heading doesn't. It's the same when a 300 mm plaque covers a switch that's between its screws, or when another frame hangs over the screws. Should these hold back a screwed caption's holes?
- **A hook and a caption's screw can be given the same hole.** Use D-rings 120 apart, with drop 0 and hook offset 50, and put the caption above with gap 0. Both (1140, 1600) and (1260, 1600) are listed twice, and the heading says 4 holes. The only warning is that a hook will show, and the exit code is 0.
- **A blocked frame's entry says nothing of its caption's screws.** With a pipe at the hook, the entry reads just as it would for a stuck-on caption. See the second question in NOTES.md.
- **`t` can take a caption's screw into a no-drill area.** At 25 kg, centered at 1060, with a pipe at 1060 that stops 1200 up and has no clearance, `t` clears HEAVY and the caption loses its holes. It's flagged, and the exit code is 3.
- **The picture's number can hide its caption's screws in the drawing.** At 80 by 24, picture 12 at 25 kg and 250 mm wide is labeled `12!`, and neither screw is seen. At 400 mm wide and centered at 1060, the hidden one is the one in a stud. The list has both.
- **`kill -9` loses up to a quarter of a second of work,** which rule 7 in NOTES.md doesn't allow for. With an arrow key held, the last 4 of 100 presses were lost. A change that's made just before Ctrl-Z also stays unsaved while the program is stopped.
- **A right-to-left mark in a name is printed as �.** Hebrew or Arabic that's pasted from a document can have one (U+200F). The file keeps the name whole.

### What I tried
- 3,000 random crowded walls in both units, with every kind of hardware and caption, against a separate model written from the ticket and NOTES.md. All 34,143 holes, their stud marks, the hole counts and the exit codes agreed.
- 120 random sessions of 200 keys, forms and resizes on the built program. `p` always printed what `--list` did, and in the 60 that ended by undoing everything, the first list came back.
- Odd lengths and weights in both units, pasted text, changing a caption to adhesive and undoing that, and names in Persian, Hebrew, Hindi, Vietnamese and Chinese.
- Files that were cut short, empty or doubled, or had a repeated or misspelled key or screws out of range. Each was refused with a reason.
- Saving through a link and a dangling link, into a missing folder, from two runs at once, and to a file that was cut short meanwhile. The plan was always in its file or a rescue file, as it was after Ctrl-C, SIGTERM, SIGHUP, SIGINT, SIGQUIT and closing the terminal.
- 1,000 heavy pictures with screwed captions on a 1 km wall. `--list` took 0.1 s, and so did a key, roughly.
- Not tried: files that the user may not write (I ran as root), and a full disk.

## 2027-01-09: a second look, at editing, keys and denied files
I found one bug, in the keys. I found no wrong hole for the measurements that a plan holds, and no panic. The program hasn't changed since the review above, so its findings stand.

Unless it says otherwise, each case has the ticket's wall and studs, and its frame with no caption.

### Bugs
1. **An Alt key throws the open form away, and what's typed next is run as commands. That can remove a picture for good.**
   - Input: with "Rossi family" selected, press Enter to edit it. In "Name", press Alt-Backspace, which deletes a word in a shell, and type `Max Marquez`.
   - Right answer: the form stays open, and the text goes into the name, as it does after Ctrl-W. Only Esc is said to cancel a form, and the installer pressed no key to remove a picture or to quit.
   - What it did: the form closed with no message. The `x` removed the picture, and the `q` saved and quit with exit code 0. The file then lists "0 pictures, 0 holes". There's no rescue file, and undo ended with the run. The form can be seen to close, so it takes someone who isn't watching the screen.
   - Alt-B (back a word) also closes the form, and loses a new picture's measurements. Alt-Left, sent as Esc and then Left as some terminals do, closes it and moves the picture 50 mm. On the wall, Alt-X removes the picture.

### For the owner to decide
None of these breaks a rule in NOTES.md, but the first five could cost a hole or some work.
- **Changing "Hangs by" keeps the old drop, though it now measures something else.** Take README's Rossi frame, on a wire with drop 150, and choose "cleat". The cleat's own fields are blank and have to be filled in, but the 150 is taken as the drop to the bar. If the real one is 60, the screws are listed 90 mm too low. Should it be blank, as it is for a new picture?
- **The seam of a doubled stud is listed as "no stud".** With studs 38 wide at 1181 and 1219, a hook at 1199 or 1201 is "stud edge", but at 1200 it's "no stud", with 38 mm of wood on each side. A cleat's screw can be put in such a seam. It can also be put exactly on a single stud's edge: a 410 mm cleat on a 500 mm frame centered at 1200 gets "no stud" screws at 1019 and 1381, where a plaster anchor would meet wood.
- **Correcting one frame's height can move the holes of its whole row.** In a row of three that's lined up by bottoms, changing the first from 300 to 400 high lowers the other two hooks from 1530 to 1480, with no message. That matters if they've been drilled.
- **`G` ungroups the marked pictures, and not the selected one.** With two groups, mark a picture in the first, select one in the second and press `G`. The first is ungrouped, with no message. `x` does the opposite, and removes the selected one. NOTES.md names neither among the keys that follow the marks.
- **Two gaps that the documents name do lose the plan.** If another wall's plan is copied over the file of a run that has changed nothing, `q` exits with 0, no message and no rescue file. And if neither the file nor the rescue file can be written, closing the terminal loses the change, though the screen does say that neither was written.
- **A low frame's name can hide its own hook in the drawing.** At 80 by 24, a 900 by 150 mm frame centered 1050 up is one row high, and its label covers the ● or ×. The details have it, and so does the drawing after one `+`.
- **`/` needs a name's exact accents, and finds only the first match.** `Nguyen` doesn't find Nguyễn, nor `Jose` José, nor `O'Brien` O’Brien. Searching for `Rossi` again never reaches a second Rossi.
- **The list isn't always in the order of the numbers.** Remove #2 of three and add a picture, and it runs #1, #3, #2.

### What I tried
- 1,000 random sessions of up to 80 actions on the built program, against a separate model of editing: selecting, marks, arrows, step sizes, `m`, `g`, `G`, resizing, removing, `t` for hooks, undo and redo. The saved plan agreed every time. The model's rounding and the placing of new rows follow the code, and it left out ties for `t`.
- 1,000 random sessions of typing, pasting, cursor keys, Tab and canceling in the name field, against a model. All agreed.
- 500 random plans in both units, listed by the build from before captions had screws and by today's release. The lists and exit codes were the same. The old build refuses a plan with screws.
- A read-only file, a read-only folder, a file made unreadable, a folder renamed and a link repointed during a run. Each plan was rescued, and nothing was overwritten. A write that failed partway, by a limit on file size, left the old file whole. I didn't try a disk that was really full.
- File modes, which are kept, and a hard link, whose other name keeps the old plan. Long and non-UTF-8 file names, a byte-order mark with CRLF, fractions in a file's lengths, a plan read from a pipe, and `--list` to a full or closed output.
- Ctrl-Z with a change unsaved, and then `fg`, `kill` or closing the terminal. The change was saved each time.
- Terminals from 30 to 80 columns, with long and wide names. At 40 the choices of "Hangs by" are all "…", and at 30 no field's value shows.
- `t` on a 1 km wall, which was instant, and grouping 300 pictures, moving them 100 times and undoing, which took a second in all.
