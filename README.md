# Picture Wall Hanging
Arrange framed pictures and captions on a wall, in a terminal, and get the spot for every hook. It works out how far each wire rises when it's taut, places the screws for a cleat or a caption, flags heavy frames that miss the studs, and never lists a hole in a no-drill area.

Build it with `stet release`, which writes out/main.

    out/main hall.json              # open the plan, or start one in mm and kg
    out/main foyer.json --inches    # start one in inches and pounds
    out/main hall.json --list       # print the drilling list

The plan is saved as you work. `--list` exits with 3 if a picture or its caption can't be drilled for, or a picture is heavy and misses the studs. A hook or a screw meets a stud only if it's at least 10 mm (3/8 in) inside both of its edges. A hole that meets no stud, but is less than that from a stud's edge, inside or outside it, is listed as "stud edge".

If a save fails, the screen says NOT SAVED, and the whole plan goes to a rescue file in `~/.picture-wall`. The screen and the exit message name it, and it opens as any plan does. Each run has its own, and the program never removes one. If the rescue file can't be written either, as on a full disk, the screen says so. Then the only copy is the JSON that's printed on the way out, so **closing the terminal loses the unsaved work**.

If something else changes or removes the file, the screen says within two seconds that its holes may be out of date. Nothing is reloaded or merged, so quit and open the plan again. The plan on the screen then goes to a rescue file, unless you haven't changed it and the file has a newer version.

## A first wall
In a form, Tab goes to the next field, Enter finishes and Esc cancels. On the wall, `?` lists every key.

An Alt key may edit a field's text or move its cursor, as Alt-Backspace and Alt-B do, and otherwise does nothing. A terminal sends Alt as an Esc before the key, so **Esc that's followed within 50 ms by another key counts as Alt**. Alt-Esc looks just like Esc pressed twice, and counts as that. Alt with a key that the program has no name for, such as the keypad's 5 without Num Lock, can count as Esc too.

1. A new plan asks for the wall's size and weight limit. Press Enter to keep 4000 by 2400 mm and 10 kg.
2. Press `s` for studs: the first at 200, 38 wide, repeated every 400. `w` adds a switch, and `n` any other no-drill area.
3. Press `p` for a picture: Rossi family, 700 by 500, 12 kg, on a wire, with drop 150, span 600, wire length 630, 0 between hooks and hook offset 25. It's flagged as heavy.
4. Press `t` to slide it onto a stud, and `c` then Enter to caption it.
5. Press `l` to see the drilling list, and `p` to print it and quit.

```
#1 Rossi family: 700 x 500 mm, 12 kg, wire rises 96 mm
  [ ] Drill             1800 mm across      1671 mm up   stud
  Frame's top left      1450 mm across      1700 mm up
  Caption top left      1725 mm across      1150 mm up   Rossi family
```

Tab selects, and the arrows move. To make an evenly spaced row or column, mark its pictures with Space and press `g`. It then moves as one, until `G` ungroups it. If you resize a member, the group keeps its line, unless you also change "Center up" in a row or "Center across" in a column. The screen says how many others an edit has moved. `u` undoes.

## Measuring a frame
```
   ┌───────────────────────┐  ┬
   │           o           │  │     o  the hole; the hook offset is from there down to the wire
   │          ╱ ╲          │  drop
   │        ╱     ╲        │  │     the wire length is along the wire, from anchor to anchor
   │      x         x      │  ┴
   │      ├── span ─┤      │        x  the wire's anchors, or where the D-rings rest on hooks
   └───────────────────────┘
```
Each choice under "Hangs by" has its own measurements, so if you change it, measure again.

Measure the wire with care. If it's nearly straight, a small error in its length is a large one in its rise.

In inches, write one and a half as `1 1/2`, `1-1/2` or `1.5`. A fraction whose top isn't less than its bottom, such as `11/2`, is refused. `11/16` is always eleven sixteenths.

## Hanging on a cleat
A heavy frame's hooks seldom meet studs where it's drawn. A cleat is a level bar behind the frame, screwed to whichever studs it crosses. Choose it under "Hangs by". To measure one, lay the frame face down, and push the wall's bar into the frame's half, as it will be on the wall.
```
   ┌───────────────────────┐  ┬
   │                       │  drop               from the frame's top to the wall bar's top edge
   │   ╔═══════════════╗   │  ┼
   │   ║               ║   │  screws below top   from there to the centers of the screws
   │   ║ o           o ║   │  ┴
   │   ╚═══════════════╝   │
   │   ├─ cleat length ┤   │                     from 100 mm (4 in) to the frame's width
   └───────────────────────┘
```
Each stud gets a screw, and a backing board gets two. They stay 20 mm (3/4 in) from the bar's ends, out of no-drill areas and off every "stud edge" spot. A side of the bar that has no stud gets a screw as far out as it can, and if it has no spot for one, the list says DO NOT DRILL. There's no least distance between screws, so odd studs or no-drill areas can put two as little as 1 mm (1/16 in) apart. NOTES.md has the exact rules.

```
#1 Rossi family: 700 x 500 mm, 25 kg, cleat 600 mm
  [ ] Drill             1000 mm across      1575 mm up   stud, 100 mm along
  [ ] Drill             1400 mm across      1575 mm up   stud, 500 mm along
  Cleat's top left       900 mm across      1590 mm up
  Frame's top left       850 mm across      1650 mm up
```
"Along" is from the bar's left end, as you face the wall, so the bar can be drilled on the bench. A heavy frame is flagged unless it has screws and they all meet studs. The flag then gives the shortest longer cleat that would do, if there is one. Or press `t`, which slides it the least distance that would.

## Screwing on a caption
A caption starts out stuck on. For a plaque with two holes, press `c`, choose "screws" under "Fixed by", and measure from either end to the center of the hole that's nearer to it.
```
   ┌───────────────────────┐  ┬
   │                       │  half its height, rounded down
   │   o               o   │  ┴
   │                       │
   └───────────────────────┘
   ├───┤               ├───┤     screws from ends: more than 0, and less than half its width
```
Check that your plaque's holes are like that, halfway down and equally far from its ends. They're listed after its corner, the left one first.
```
  Caption top left       985 mm across      1200 mm up   Naples, 1911
  [ ] Drill             1000 mm across      1150 mm up   stud, caption
  [ ] Drill             1120 mm across      1150 mm up   no stud, caption
```
They bear none of the frame's weight, so the heavy flag and `t` ignore them. If either is in a no-drill area or off the wall, neither is listed, and the list says DO NOT DRILL for the caption. The frame keeps its holes, so you can slide the caption, change its side or stick it on. If it's the frame that can't be drilled for, its caption has no holes either until that's mended.

## What's proved
These rules rely on the measurements in the plan, and assume that a wire doesn't stretch. That the program never crashes or hangs is only tested.

**Hooks**
- A frame hung from the holes that are worked out for its hooks is level, and within half a millimetre (or 1/32 in) of where it's drawn.
- No such hole is in a no-drill area, within its clearance or off the wall. A frame gets no holes only if one of them would be, and then the reason is true of one of its hooks.
- A frame is flagged as heavy exactly when it's above the limit and one of its hooks isn't at least 10 mm (3/8 in) inside a stud.
- Sliding to studs (`t`) leaves each of that picture's hooks that far inside a stud and outside every no-drill area. The search finds such a place whenever there's one at that height that keeps the moving frames on the wall. Which place it picks is only tested. If the hooks are like that already, nothing changes.

**Cleats**
- The bar is centered on its frame, to half a millimetre (or 1/32 in), and at the height that puts the frame's top edge where it's drawn. Its screws are level, and the entered distance below its top.
- It gets just the screws that the rules in NOTES.md give, from left to right. There's one on each side, and none within 20 mm (3/4 in) of its ends, in a no-drill area or off the wall. Each is at least 10 mm (3/8 in) inside a stud, or that far clear of them all.
- It gets no holes only if one side has no spot where a screw may go. The reason gives that side, the left if both, and names an area that's over it if there is one.
- A frame is flagged as heavy exactly when it's above the limit, and has no screws or one that isn't at least 10 mm (3/8 in) inside a stud.
- The search for a longer cleat finds the shortest that fits the frame and would clear the flag, whenever there is one. That the flag's next line reports it is only tested.
- Sliding to studs leaves it with screws that all meet studs, and changes nothing if that's so already. The search finds the least such distance that keeps the moving frames on the wall, to the left on a tie, whenever there is one.

**The list**
- Each picture's entry is headed by its number and name, and gives the corners of its cleat, frame and caption. It has a line for any heavy flag, and for any reason that the frame or its caption can't be drilled for.
- The entry has one line for each hole, correctly marked "stud", "stud edge" or "no stud". One that's marked "no stud" is at least 10 mm (3/8 in) clear of every stud. A cleat's screws give their distance along the bar. A caption's follow its corner, and say "caption".
- Each of an entry's lines is somewhere in the printout, which has nothing else but the heading and blank lines. That each is printed just once, in order and under its own picture, is only tested. So are the heading, the wording of flags, and how a place is written, including which number is across and which is up.
- Printing the list gives the code 0 if every frame and every caption with screws has its holes and no picture is flagged as heavy, and 3 if not. That the program exits with it is only tested.
- A list is only printed for the plan that the file held when it was last read. That `p` reads it again first is only tested.

**Captions**
- A caption is on the side of the frame that you chose, and at the gap that you entered. Its place along that side is right to half a millimetre (or 1/32 in). It moves just as far as its picture does, and only the caption's own form changes its text or measurements.
- A caption that's screwed to the holes that are worked out for it is level, and just where it's drawn, if its own holes are as "Screwing on a caption" shows. Its screws move just as far as its picture does, and never go through that picture. They can be behind another one, which only gets a warning.
- No hole for a caption is in a no-drill area, within its clearance or off the wall. If one would be, or the frame has no holes, the caption gets neither. Otherwise it gets both. Any reason that's given for the caption is true of one of its screws.
- Its screws play no part in the heavy flag. That they play none in the place that `t` picks, or in the warning that a hook will show, is only tested.

**Moves and groups**
- A move shifts all of its pictures by the same amount and changes nothing else, and one that stays on the wall is made. An arrow key is never refused, and takes pictures the whole step if there's room. That it otherwise stops right at the edge is only tested. So are the spot that `m` moves to, that `m` and `t` take the marked pictures, and that the arrows take the selected picture when none is marked.
- While pictures are marked, an arrow key moves them and their groups, whatever is selected, and never a stud or a no-drill area.
- Moving a whole group, grouping, editing a member, removing one and ungrouping each leave every group with equal gaps, and in line.
- Editing a picture moves no picture outside its group. The others in a row only go up or down if its "Center up" is changed, and only sideways if its width or "Center across" is, and likewise in a column. That the edited frame goes to a center that's typed, and the count of those that moved, are only tested.
- Any two or more marked pictures can be grouped, unless the wall is too short. Grouping keeps them in the order of their centers. When a member is edited, making room for it is refused only if a frame would be off the wall. Removing a picture is never refused. Where a new row or column is put is only tested.

**Saving**
- A file is only written by replacing it whole. Nothing is written by `--list`, or by a run that refuses to open its file.
- A plan counts as saved only once the write has succeeded. It's only tested that the file then holds that plan, and that another program's changes are never overwritten.
- A save that fails is followed by an attempt to rescue that same plan, and a plan counts as rescued only once writing the rescue file has succeeded. That a save is tried in time, and on every way out, is only tested.

## What's checked as it runs
When a file is opened, and at every change, the plan is checked: frames, areas and the centers of studs are on the wall, no cleat is under 100 mm (4 in), no two pictures have the same number, and every group is evenly spaced and in line. A file or a change that fails is refused. It's proved that this check refuses just those plans, and that every plan that's shown, brought back by undo or saved would pass it. A cleat's other limits are checked whenever its frame is made or read, and the limits on a caption's screws whenever that caption is.

## What's only tested
Reading what's typed, which key does what, that only Enter or Esc closes a form, that each choice of hardware has its own measurements, the drawing, the other warnings, that undo brings back the right plan, and the rest of saving: reading back what was written, crashes, a full disk, two runs at once, the rescue file's name, rescuing a plan whose file was lost after its last save, and the warning that the file has changed. The whole printed list and its exit code are compared with a slow model, on random crowded walls in both units, with hooks, cleats and both kinds of caption.
