# Notes

## Open questions
- **Should weight stretch the wire?** The spec says to allow for "wire and weight", but only gives a rule for studs. For now the wire doesn't stretch, and weight only decides whether a frame needs studs.
- **Should a move into a no-drill area be refused?** For now the picture may be drawn there, so that it can be moved across, and so that a pipe that's found later can be entered. It gets no holes until it's clear.
- **How far inside a stud must a hook be?** For now, anywhere between its edges, but not on one.

## Rules that must always hold
1. If I drill where the list says, each frame's top edge ends up at the height that I drew.
2. I'm never told to drill in a no-drill area, or off the wall.
3. A frame above the weight limit is flagged unless every one of its hooks meets a stud.
4. A caption goes wherever its picture goes.
5. The gaps in a group are equal, and moving the group keeps them so.
6. The list accounts for every picture. One that can't be hung says why.
7. My plan is never lost or half written.
