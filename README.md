# Picture Wall Hanging
Arrange framed pictures and captions on a wall, in a terminal, and get the spot for every hook. It works out how far each wire rises when it's taut, flags heavy frames that miss the studs, and never lists a hole in a no-drill area.

Build it with `stet release`, which writes out/main.

    out/main hall.json              # open the plan, or start one in mm and kg
    out/main foyer.json --inches    # start one in inches and pounds
    out/main hall.json --list       # print the drilling list

The plan is saved as you work. `--list` exits with 3 if a picture can't be drilled for, or is heavy and misses the studs.

## A first wall
In a form, Tab goes to the next field and Enter finishes. On the wall, `?` lists every key.

1. A new plan asks for the wall's size and weight limit. Press Enter to keep 4000 by 2400 mm and 10 kg.
2. Press `s` for studs: the first at 200, 38 wide, repeated every 400. `w` adds a switch, and `n` any other no-drill area.
3. Press `p` for a picture: Rossi family, 700 by 500, 12 kg, on a wire, with drop 150, span 600, wire length 630, 0 between hooks and hook offset 25. It's flagged as heavy.
4. Press `t` to slide it onto a stud, and `c` then Enter to caption it.
5. Press `l` to see the drilling list, and `p` to print it and quit.

```
#1 Rossi family: 700 x 500 mm, 12 kg, wire rises 96 mm
  [ ] Drill             1800 mm across      1671 mm up   stud
  Frame's top left      1450 mm across      1700 mm up
  Caption top left      1725 mm across      1150 mm up   Rossi family
```

Tab selects, and the arrows move. To make an evenly spaced row or column, mark its pictures with Space and press `g`. It then moves as one, until `G` ungroups it. `u` undoes.

## Measuring a frame
```
   ┌───────────────────────┐  ┬
   │           o           │  │     o  the hole; the hook offset is from there down to the wire
   │          ╱ ╲          │  drop
   │        ╱     ╲        │  │     the wire length is along the wire, from anchor to anchor
   │      x         x      │  ┴
   │      ├── span ─┤      │        x  the wire's anchors, or where the D-rings rest on hooks
   └───────────────────────┘
```
Measure the wire with care. If it's nearly straight, a small error in its length is a large one in its rise.

## What's proved
- A frame hung from the holes that are worked out for it is level, and within half a millimetre (or 1/32 in) of where it's drawn, given the measurements entered.
- No such hole is in a no-drill area, within its clearance or off the wall. A picture gets no holes only if one of them would be, and then there's a reason.
- A frame is flagged as heavy exactly when it's above the limit and one of its hooks misses the studs.
- A move that's made shifts all of its pictures by the same amount and changes nothing else, and each caption goes just as far as its picture.
- Pictures that are laid out in a row or a column have equal gaps, and are in line. Choosing their order, and laying a group out again after an edit, are only tested.

## What's only tested
Reading what's typed, turning those holes and flags into the printed list and the drawing, choosing which pictures a key moves, finding studs, the other warnings, undo, and saving, including crashes, a full disk and two runs at once. That frames stay on the wall is checked at every change, and when a file is opened.
