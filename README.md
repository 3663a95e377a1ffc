# Picture Wall Hanging
This is a full-screen terminal program for someone who hangs framed pictures and their captions. You draw the wall with its studs and switches, enter each frame and its hardware, and arrange the pictures. The program then prints where to drill. It allows for how far each wire rises when it's taut, flags heavy frames that miss the studs, and never lists a hole in a no-drill area.

## A first wall
Build the program with `stet release`, and start a plan.

    out/main hall.json

In a form, Tab goes to the next field, Enter finishes and Esc cancels. On the wall, `?` lists every key.

1. A new plan asks for the wall's size and weight limit. Press Enter to keep 4000 by 2400 mm and 10 kg.
2. Press `s` to add studs. Center the first 200 across, leave it 38 wide, repeat it every 400, and press Enter.
3. Press `p` to add a picture. Call it Rossi family, and make it 700 by 500 and 12 kg. Leave it on a wire, with a drop of 150, a span of 600, a wire length of 630, 0 between hooks and a hook offset of 25. Press Enter, and it's flagged as heavy, because its hook misses the studs.
4. Press `t` to slide it onto a stud. Then press `c` and Enter to give it a caption.
5. Press `l` to see the drilling list, and `p` to print it and quit.

```
DRILLING LIST for a wall of 4000 x 2400 mm
Face the wall. Measure across from its left corner, and up from the floor.
1 picture, 1 hole.

#1 Rossi family: 700 x 500 mm, 12 kg, wire rises 96 mm
  [ ] Drill             1800 mm across      1671 mm up   stud
  Frame's top left      1450 mm across      1700 mm up
  Caption top left      1725 mm across      1150 mm up   Rossi family
```

The plan is saved as you work, and the same command opens it again. There are two options.

    out/main hall.json --list       # print the drilling list without opening the screen
    out/main foyer.json --inches    # start a plan in inches and pounds

## Arranging the wall
Tab selects, the arrows move, Enter edits and `u` undoes. `w` adds a switch, and `n` adds any other no-drill area, such as a pipe.

To make an evenly spaced row or column, mark its pictures with Space and press `g`. It then moves as one, until `G` ungroups it. If you resize a member, the group keeps its line, unless you also change "Center up" in a row or "Center across" in a column. The screen says how many others an edit has moved.

## Reading the list
Each hole is marked with what it goes into.
- "stud" means that it's at least 10 mm (3/8 in) inside both edges of a stud. Only such a hole meets a stud.
- "stud edge" means that it meets no stud, but is less than that from a stud's edge, inside or outside it.
- "no stud" means that it's at least that far from every stud.

`--list` exits with 3 if a picture or its caption can't be drilled for, or if a picture is heavy and misses the studs.

## Measuring a frame
The form for a picture asks for these measurements.
```
   ┌───────────────────────┐  ┬
   │           o           │  │     o  the hole; the hook offset is from there down to the wire
   │          ╱ ╲          │  drop
   │        ╱     ╲        │  │     the wire length is along the wire, from anchor to anchor
   │      x         x      │  ┴
   │      ├── span ─┤      │        x  the wire's anchors, or where the D-rings rest on hooks
   └───────────────────────┘
```
Each choice under "Hangs by" has its own measurements, so if you change it, measure again.

Measure the wire with care. If it's nearly straight, a small error in its length is a large one in its rise.

In inches, write one and a half as `1 1/2`, `1-1/2` or `1.5`. A fraction whose top isn't less than its bottom, such as `11/2`, is refused. `11/16` is always eleven sixteenths.

## Hanging on a cleat
A heavy frame's hooks seldom meet studs where it's drawn. A cleat is a level bar behind the frame, screwed to whichever studs it crosses. Choose it under "Hangs by". To measure one, lay the frame face down, and push the wall's bar into the frame's half, as it will be on the wall.
```
   ┌───────────────────────┐  ┬
   │                       │  drop               from the frame's top to the wall bar's top edge
   │   ╔═══════════════╗   │  ┼
   │   ║               ║   │  screws below top   from there to the centers of the screws
   │   ║ o           o ║   │  ┴
   │   ╚═══════════════╝   │
   │   ├─ cleat length ┤   │                     from 100 mm (4 in) to the frame's width
   └───────────────────────┘
```
Each stud gets a screw, and a backing board gets two. They stay 20 mm (3/4 in) from the bar's ends, out of no-drill areas and off every "stud edge" spot. A side of the bar that has no stud gets a screw as far out as it can, and if it has no spot for one, the list says DO NOT DRILL. There's no least distance between screws, so odd studs or no-drill areas can put two as little as 1 mm (1/16 in) apart. NOTES.md has the exact rules.

```
#1 Rossi family: 700 x 500 mm, 25 kg, cleat 600 mm
  [ ] Drill             1000 mm across      1575 mm up   stud, 100 mm along
  [ ] Drill             1400 mm across      1575 mm up   stud, 500 mm along
  Cleat's top left       900 mm across      1590 mm up
  Frame's top left       850 mm across      1650 mm up
```
"Along" is from the bar's left end, as you face the wall, so the bar can be drilled on the bench. A heavy frame is flagged unless it has screws and they all meet studs. The flag then gives the shortest longer cleat that would do, if there is one. Or press `t`, which slides it the least distance that would.

## Screwing on a caption
A caption starts out stuck on. For a plaque with two holes, press `c`, choose "screws" under "Fixed by", and measure from either end to the center of the hole that's nearer to it.
```
   ┌───────────────────────┐  ┬
   │                       │  half its height, rounded down
   │   o               o   │  ┴
   │                       │
   └───────────────────────┘
   ├───┤               ├───┤     screws from ends: more than 0, and less than half its width
```
Check that your plaque's holes are like that, halfway down and equally far from its ends. They're listed after its corner, the left one first.
```
  Caption top left       985 mm across      1200 mm up   Naples, 1911
  [ ] Drill             1000 mm across      1150 mm up   stud, caption
  [ ] Drill             1120 mm across      1150 mm up   no stud, caption
```
They bear none of the frame's weight, so the heavy flag and `t` ignore them. If either is in a no-drill area or off the wall, neither is listed, and the list says DO NOT DRILL for the caption. The frame keeps its holes, so you can slide the caption, change its side or stick it on. If it's the frame that can't be drilled for, its caption has no holes either until that's mended.

## If the plan can't be saved
If a save fails, the screen says NOT SAVED, and the whole plan goes to a rescue file in `~/.picture-wall`. The screen and the exit message name it, and it opens as any plan does. Each run has its own, and the program never removes one. If the rescue file can't be written either, as on a full disk, the screen says so. Then the only copy is the JSON that's printed on the way out, so **closing the terminal loses the unsaved work**.

If something else changes or removes the file, the screen says within two seconds that its holes may be out of date. Nothing is reloaded or merged, so quit and open the plan again. The plan that was on the screen then goes to a rescue file. Rule 7 in NOTES.md gives the few cases in which a plan isn't kept.

## Alt keys
An Alt key may edit a field's text or move its cursor, as Alt-Backspace and Alt-B do, and otherwise does nothing. A terminal sends Alt as an Esc before the key, so **Esc that's followed within 50 ms by another key counts as Alt**. Alt-Esc looks just like Esc pressed twice, and counts as that. Alt with a key that the program has no name for, such as the keypad's 5 without Num Lock, can count as Esc too.

## What's proved
Everything in this section is proved. It relies on the measurements that the plan holds, and assumes that a wire doesn't stretch. "What's only tested", further down, says where the proofs stop under each of these headings.

**Hooks**
- A frame hung from the holes that are worked out for its hooks is level, and within half a millimetre (or 1/32 in) of where it's drawn.
- No such hole is in a no-drill area, within its clearance or off the wall. A frame gets no holes only if one of them would be, and then the reason is true of one of its hooks.
- A frame is flagged as heavy exactly when it's above the limit and one of its hooks doesn't meet a stud.
- Sliding to studs leaves each of that picture's hooks meeting a stud and outside every no-drill area, and changes nothing if that's so already. The search finds such a place whenever there's one at that height that keeps the moving frames on the wall.

**Cleats**
- The bar is centered on its frame, to half a millimetre (or 1/32 in), and at the height that puts the frame's top edge where it's drawn. Its screws are level, and the entered distance below its top.
- It gets just the screws that the rule in NOTES.md gives, from left to right. There's one on each side, and none within 20 mm (3/4 in) of its ends, in a no-drill area, at a stud's edge or off the wall.
- It gets no holes only if one side has no spot where a screw may go. The reason gives that side, the left if both, and names an area that's over it if there is one.
- A frame is flagged as heavy exactly when it's above the limit, and has no screws or one that doesn't meet a stud. The search for a longer cleat finds the shortest that fits the frame and would clear the flag, whenever there is one.
- Sliding to studs leaves it with screws that all meet studs, and changes nothing if that's so already. The search finds the least such distance that keeps the moving frames on the wall, to the left on a tie, whenever there is one.

**Captions**
- A caption is on the side of the frame and at the gap that the plan holds. Its place along that side is right to half a millimetre (or 1/32 in). It moves just as far as its picture does, and no form but its own changes its text or measurements.
- A caption that's screwed to the holes that are worked out for it is level, and just where it's drawn, if its own holes are as "Screwing on a caption" shows. Its screws move just as far as its picture does, never go through that picture, and play no part in the heavy flag.
- No hole for a caption is in a no-drill area, within its clearance or off the wall. If one would be, or the frame has no holes, the caption gets neither. Otherwise it gets both. Any reason that's given for the caption is true of one of its screws.

**The list**
- Each picture's entry is headed by its number and name, and has a line for the corner of its frame, and of any cleat or caption. It has a line for any heavy flag, and for any reason that the frame or its caption can't be drilled for.
- The entry has one line for each hole, correctly marked "stud", "stud edge" or "no stud". A cleat's screws give their distance along the bar. A caption's follow its corner, and say "caption".
- Each of an entry's lines is somewhere in the printout, which has nothing else but the heading and blank lines.
- Printing the list gives the code 0 if every frame and every caption with screws has its holes and no picture is flagged as heavy, and 3 if not.
- A list is only printed for the plan that the file held when it was last read.

**Moves and groups**
- A move shifts all of its pictures by the same amount and changes nothing else, and one that stays on the wall is made. An arrow key is never refused, and takes pictures the whole step if there's room.
- While pictures are marked, an arrow key moves them and their groups, whatever is selected, and never a stud or a no-drill area.
- Moving a whole group, grouping, editing a member, removing one and ungrouping each leave every group with equal gaps, and in line.
- Editing a picture moves no picture outside its group. The others in a row only go up or down if its "Center up" is changed, and only sideways if its width or "Center across" is, and likewise in a column.
- Any two or more marked pictures can be grouped, unless the wall is too short. Grouping keeps them in the order of their centers. When a member is edited, making room for it is refused only if a frame would be off the wall. Removing a picture is never refused.

**Saving**
- A file is only written by replacing it whole. Nothing is written by `--list`, or by a run that refuses to open its file.
- A plan counts as saved only once the write has succeeded.
- A save that fails is followed by an attempt to rescue that same plan, and a plan counts as rescued only once writing the rescue file has succeeded.

## What's checked as it runs
When a file is opened, and at every change, the plan is checked: frames, areas and the centers of studs are on the wall, no cleat is under 100 mm (4 in), no two pictures have the same number, and every group is evenly spaced and in line. A file or a change that fails is refused. It's proved that this check refuses just those plans, and that every plan that's shown, brought back by undo or saved would pass it. A cleat's other limits are checked whenever its frame is made or read, and the limits on a caption's screws whenever that caption is.

## What's only tested
Nothing in this section is proved, and nor is it proved that the program never crashes or hangs.

- **Hooks.** Tests check which place `t` picks.
- **Cleats.** Tests check that the line under a heavy flag reports the longer cleat that was found.
- **Captions.** Tests check that a caption's screws play no part in the place that `t` picks, or in the warning that a hook will show.
- **The list.** Tests check that each line is printed just once, in order and under its own picture. They check the heading, the wording of flags, the other warnings, and how a place is written, including which number is across and which is up. They also check that the program exits with the list's code, and that `p` reads the file again before it prints. The whole list and its exit code are compared with a slow model, on random crowded walls in both units, with hooks, cleats and both kinds of caption.
- **Moves and groups.** Tests check that an arrow key stops right at the wall's edge, and takes the selected picture when none is marked. They check that `m` and `t` take the marked pictures, the spot that `m` moves to, and where a new row or column is put. They also check that an edited frame goes to a center that's typed, the count of the others that moved, and that undo brings back the right plan.
- **Saving.** Tests check that a save is tried in time and on every way out, that the file then holds that plan, and that another program's changes are never overwritten. They also cover crashes, a full disk, two runs at once, the rescue file's name, rescuing a plan whose file was lost after its last save, and the warning that the file has changed.
- **The screen.** Tests check the drawing, which key does what, and how typing is read. They also check that only Enter or Esc closes a form, and that each choice of hardware has its own measurements.

To check it all, run `stet prove --thorough` and then `stet test --thorough --scripts`. AGENTS.md shows a programmer where things are, and NOTES.md has the finer rules.
