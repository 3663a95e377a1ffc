# Notes

## Open questions
None.

## Rules that must always hold
1. If I drill where the list says, each frame hangs level with its top edge at the height that I drew, whether it's on hooks or a cleat.
2. I'm never told to drill in a no-drill area, or off the wall.
3. A frame above the weight limit is flagged unless every hook or screw that bears it is at least 10 mm (3/8 in) inside a stud.
4. A caption and its screws go wherever its picture goes. If it's screwed on as the list says, it's level and just where it's drawn.
5. A group's gaps are equal and its frames are in line, and moving, editing or removing a member keeps them so. Correcting only a frame's height in a row, or its width in a column, moves no other picture.
6. The list accounts for every picture. One that can't be hung says why.
7. However the program is closed, my plan is in its file or a rescue file, unless neither can be written. Neither is ever half written. There are three exceptions. `kill -9` can lose the last quarter of a second of work. A change that's made just before Ctrl-Z is unsaved until the program goes on. And a run that changed nothing keeps no copy if its file is replaced by another valid plan, which is taken for a newer version.
8. While pictures are marked, no arrow key moves a stud or a no-drill area.
9. A cleat that has holes has a screw on each side, and none within 20 mm (3/4 in) of its ends.
10. An open form closes only by Enter, Esc or the program's end, and nothing that's typed in it runs as a command.
11. No hole that's listed as "no stud" is in a stud, or less than 10 mm (3/8 in) from one.

## Other rules
SPEC.md and README.md give the rest.

### The wall
- The floor is taken to be level.
- Lengths are whole millimetres or sixteenths of an inch, up to a million of them. A finer one is refused, and not rounded. A plan's units can't be changed.
- A no-drill area includes its edge and its clearance, even over a stud. A new one's clearance starts at 50 mm (2 in), and may be changed, even to 0. Only the hole has to be outside it, so a hook's body, a cleat's bar or a picture may be over it.
- Studs may overlap or be entered twice, but one stud has to give a hook its margin on both sides. So the seam of two that touch is "stud edge", and one under 20 mm (3/4 in) wide takes no hook.

### Frames
- Hardware is centered on its frame, rounding to the left. A wire has to be longer than its span, and its two hooks can't be further apart than that.
- If one of a frame's holes is blocked, neither is listed.
- Weight only decides whether studs are needed. The limit is for the whole frame, however many hooks it has. A heavy frame that misses the studs keeps its holes, under its flag.
- Overlaps, a covered switch, a hook that will show and a caption that's off the wall are warnings, which don't hold back holes or change the exit code.
- A picture keeps its number, and a new one takes the lowest that's free. The list is in order of entry, so its numbers can be out of order.
- A direction mark in a name, such as U+200F, is printed as U+FFFD. The file keeps the name whole.

### Cleats
- A cleat has no hook offset. Its screws are more than 0 below its top, and above the frame's bottom edge.
- A cleat's screws go in usable spots, which are at least 20 mm (3/4 in) from both ends of the bar, outside every no-drill area, and not "stud edge". Each unbroken run of usable spots that meet studs gets a screw at its middle, rounding to the left, or at both its ends if they're 100 mm (4 in) or more apart. A side with no screw yet then gets one at its outermost usable spot. The sides begin 20 mm (3/4 in) left and right of the frame's center as its form shows it, which for an odd width is rounded to the left.
- A cleat with no holes names the first no-drill area that was entered of those over the side that has no spot. It still has its "Cleat's top left" line, and is drawn with × at that end.
- If no longer cleat would clear a heavy flag, the line under the flag says so.

### Captions
- A picture has at most one caption. A group's gaps are between frames, and take no account of captions.
- A screwed caption that's partly off the wall, over a switch or behind another frame keeps its holes, with a warning, if its screws may be drilled. If both are blocked, as they can be after `t`, the reason is the left one's. The heading counts blocked captions apart from pictures.
- A hook and a caption's screw can share a hole, which is then listed and counted twice.

### Moving and editing
- An arrow key stops at the wall's edge, and any other change that would pass it is refused.
- While pictures are marked, `g`, `G` and `m` apply to them and their groups, though `G` and `m` need some picture to be selected. `x` or Delete removes what's selected, whatever is marked, and clears the marks.
- A frame that's resized keeps its center. In a group it only does so along the line, and the others move to keep the gap. The edit is refused if keeping the line would put the frame off the wall. If its center across the line is changed, the frame goes where that's typed and its group follows, but typing the value that was there already isn't a change.
- Removing a member of a group closes the gap. Grouping a member of a group takes in all of that group.
- Sliding to studs looks only at the selected frame's hooks or screws, so it may take a neighbor off its stud, which is then flagged. Hooks go to the nearest place that has them as near the middles of their studs as they can be. The screen says so if the frame is on studs already, or if there's no such place.
- Undo goes back to the start of the session. A run of arrow keys on the same selection is one step.
- `/` needs a name's exact accents, and finds only the first match.

### Forms and the screen
- The first thing that's typed in a field replaces its text, on entering it and after any refusal. Only a key that's for editing the text or moving the cursor in it starts a correction instead, even if it has nothing to do, as End hasn't at first.
- The measurements of each choice under "Hangs by" start as a new picture's do, which is blank but for 0 between hooks, and are kept until the form closes. The name, size, weight and center are shared.
- The count of pictures that an edit moved is shown until the next command.
- `=` zooms in, as `+` does.
- If the header is too long for the terminal, its parts close up. Then they're left out from the left, starting with the wall's size.
- The details under the drawing have six rows, and end in … if there's more, which may be a hole. At 80 columns a screw's line in inches can lose its last word. The list has it all.
- A caption's screws are drawn as hooks are, even if they aren't listed. If one is drawn on its frame's bottom edge, the frame's label is just its number, in the corner. A label can still hide its frame's hook or its caption's screws.

### Files
- A file that's refused as damaged is never repaired or overwritten.
- A plan that can't be saved is also printed as JSON on the way out, with exit code 1 unless a signal ended the run. One whose file was removed or overwritten after the last save is only rescued, with the usual exit code. The rescue file is named for the time that its run started, in UTC, and a random number. It holds the plan as of the last save that failed, so it's left behind if a later one succeeds. If something else changes it meanwhile, the run leaves it alone and starts another.
- The screen warns for as long as the file is missing, can't be read or holds a plan that this run didn't read or write. The same plan laid out differently is no change. The next change that's made on the screen saves a missing file again. In a terminal of under 24 rows, an open form can cover these warnings.
- `p` prints the list only if the file still holds the plan that's on the screen. Otherwise it says why not, with exit code 1.
