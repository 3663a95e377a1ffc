# Notes

## Open questions
None.

## Rules that must always hold
1. If I drill where the list says, each frame's top edge ends up at the height that I drew. A frame on a cleat that's fixed as the list says hangs level, at that height.
2. I'm never told to drill in a no-drill area, or off the wall.
3. A frame above the weight limit is flagged unless every hook or screw that bears it is at least 10 mm (3/8 in) inside a stud.
4. A caption and its screws go wherever its picture goes.
5. A group's gaps are equal and its frames are in line, and moving, editing or removing a member keeps them so.
6. The list accounts for every picture. One that can't be hung says why.
7. However the program is closed, my plan is in its file or a rescue file, unless neither can be written. Neither is ever half written. There are three exceptions. `kill -9` can lose the last quarter of a second of work. A change that's made just before Ctrl-Z is unsaved until the program goes on. And a run that changed nothing keeps no copy if its file is replaced by another valid plan, which is taken for a newer version.
8. While pictures are marked, no arrow key moves a stud or a no-drill area.
9. A cleat that has holes has a screw on each side, and none within 20 mm (3/4 in) of its ends or in a no-drill area.
10. A caption that's screwed on as the list says is level, and just where it's drawn.
11. An open form closes only by Enter, Esc or the program's end, and nothing that's typed in it runs as a command.
12. Correcting only a frame's height in a row, or its width in a column, moves no other picture.
13. No hole that's listed as "no stud" is in a stud, or less than 10 mm (3/8 in) from one.

## Other rules
- Everything is measured from the left corner, as you face the wall, and from the floor, which is taken to be level.
- Lengths are whole millimetres or sixteenths of an inch, up to a million of them. A finer one is refused, and not rounded. A plan's units can't be changed.
- The first thing that's typed in a field replaces its text, on entering it and after any refusal. Only a key that's for editing the text or moving the cursor in it starts a correction instead, even if it has nothing to do, as End hasn't at first.
- Each choice under "Hangs by" has its own drop, span, hook offset and other measurements. They start as a new picture's do, which is blank but for 0 between hooks, and are kept until the form closes. The name, size, weight and center are shared.
- Hardware is centered on its frame. A wire has to be longer than its span, and its two hooks can't be further apart than that.
- A cleat is from 100 mm (4 in) long to as wide as its frame, and is centered on it, rounding to the left. Its screws are more than 0 below its top, and above the frame's bottom edge. It has no hook offset. Anything else is refused, in a form or a file.
- A cleat's screws are all at one height, and follow every change to the picture, the studs and the no-drill areas. A spot is usable if it's at least 20 mm (3/4 in) from both ends of the bar, outside every no-drill area, and not "stud edge".
- Each unbroken run of usable spots that meet studs gets a screw at its middle, rounding to the left. If its first and last spots are 100 mm (4 in) or more apart, it gets one at each of those instead.
- A cleat's sides begin 20 mm (3/4 in) left and right of the frame's center, as its form shows it, which for an odd width is rounded to the left. A side with no screw yet gets one at its outermost usable spot.
- There's no least distance between a cleat's screws.
- If a side has no usable spot, the picture has no holes. It gives the side (the left, if both), and names the first no-drill area that was entered of those over that side's spots, if any.
- A cleat with no holes still has its "Cleat's top left" line, and is drawn with × at the end of the side that has no spot.
- A heavy frame on a cleat is flagged unless it has screws and they all meet studs. Under the flag is the shortest longer cleat, no wider than the frame, that would clear it there, or a line to say that none would.
- The wire doesn't stretch. Weight only decides whether studs are needed.
- A new no-drill area's clearance starts at 50 mm (2 in), and may be changed, even to 0.
- A no-drill area includes its edge and its clearance, even over a stud. It's the hole that has to be outside it, and not the body of the hook.
- A picture may be drawn over a no-drill area, and has no holes while a hook is in it. A cleat's bar may cross one.
- If one of a frame's holes is blocked, neither is listed. A heavy frame that misses the studs keeps its holes, under its flag.
- One stud has to give a hook its margin on both sides, so two that touch don't count as a wider one, and their seam is "stud edge". One under 20 mm (3/4 in) wide takes no hook.
- The weight limit is for the whole frame, however many hooks it has. A frame that's exactly at the limit isn't flagged.
- Overlaps, a covered switch, a hook that will show and a caption that's off the wall are warnings. They don't hold back holes or change the exit code, though a caption's screw that's off the wall does.
- A stud may be entered twice.
- Frames, areas and the centers of studs stay on the wall. An arrow key stops at the edge, and any other change that would pass it is refused.
- A picture has at most one caption, which is stuck on unless it's given screws. A group's gaps are between frames, and take no account of captions.
- A caption's two screws are the same distance in from its left and right edges, which is more than 0 and less than half its width. Anything else is refused, in a form or a file. They're half its height below its top edge, with that half rounded down.
- A caption's screws play no part in the heavy flag, the place that `t` picks or the warning that a hook will show. So `t` may take one into a no-drill area, which is then flagged.
- A caption's screw in a no-drill area or off the wall holds back both of its screws, with exit code 3. The frame keeps its holes. The reason is the left screw's if both are blocked, and the heading counts such captions apart from pictures.
- A screwed caption that's partly off the wall, over a switch or behind another frame keeps its holes, with a warning, if its screws may be drilled. A hook and a caption's screw can share a hole, which is then listed and counted twice.
- A caption's screws aren't listed while its frame can't be drilled for.
- A frame that's resized keeps its center. In a group it only does so along the line, and the others move to keep the gap. The group keeps its line, and the edit is refused if that would put the frame off the wall.
- If "Center up" is changed in a row, or "Center across" in a column, the frame goes where it's typed and its group follows. Typing the value that was there already isn't a change.
- When a picture's form moves others, the screen says how many, until the next command.
- Removing a member of a group closes the gap. Grouping a member of a group takes in all of that group.
- Sliding to studs looks only at the selected frame's hooks or screws. If its hooks all meet studs already, and can be drilled for, it moves nothing and says so. Otherwise it goes to the nearest place that has them as near the middles of their studs as they can be. It may take a neighbor off its stud, which is then flagged.
- A picture on a cleat slides the least distance at which it has screws and they all meet studs, to the left on a tie. It too says so if that's true already, or if there's no such place.
- While pictures are marked, the arrows and `g` apply to them and their groups, whatever is selected. So do `m` and `G`, but they need a picture to be selected. `x` removes what's selected, whatever is marked, and clears the marks.
- If the header is too long for the terminal, its parts close up. Then they're left out from the left, starting with the wall's size.
- The details under the drawing have six rows, and end in … if there's more, which may be a hole. At 80 columns a screw's line in inches can lose its last word. The list has it all.
- A caption's screws are drawn as hooks are, even if they aren't listed. If one is drawn on its frame's bottom edge, the frame's label is just its number, in the corner.
- A frame's label can hide its hook or its caption's screws in the drawing.
- A picture keeps its number. A new one takes the lowest that's free. The list is in order of entry, so its numbers can be out of order.
- `/` needs a name's exact accents, and finds only the first match.
- A direction mark in a name, such as U+200F, is printed as U+FFFD. The file keeps the name whole.
- Undo goes back to the start of the session. A run of arrow keys on the same selection is one step.
- A file is refused as damaged if it has anything off the wall, two pictures with the same number, or a group that's unevenly spaced or out of line. It isn't repaired.
- A file that's damaged, or that another program has changed meanwhile, is never overwritten. If the plan can't be saved it's rescued, and also printed as JSON on the way out, with exit code 1 unless a signal ended the run.
- If the file is removed or overwritten after the last save, the plan is rescued on the way out and that file is named, with the usual exit code and no JSON.
- A rescue file is named for the time that its run started, in UTC, and a random number. It holds the plan as of the last save that failed, so it's left behind if a later one succeeds. If something else changes it meanwhile, the run leaves it alone and starts another.
- The screen warns for as long as the file is missing, can't be read or holds a plan that this run didn't read or write. The same plan laid out differently is no change. The next change that's made on the screen saves a missing file again.
- In a terminal of under 24 rows, an open form can cover the warnings about the file.
- `p` prints the list only if the file still holds the plan that's on the screen. Otherwise it says why not, with exit code 1.
