# Notes

## Open questions
- **Do walls have a thickness?** The spec gives none, so a wall is a line, and rooms are measured to
  that line. If the tool sends centre lines, areas come out a little above the clear areas.
- **What is an unclosed room?** A room that isn't closed is just more of the outside, or of the room
  next door. So we report what shows that one was meant: a wall's end that hangs loose outside, a
  label that's outside, and two labels in one space. A garden wall is reported too.
- **Should plans survive a restart?** We take the drawing tool to own the plans, so the server keeps
  them only in memory, and the tool sends them again.

## Rules that must always hold
1. **Every room that my walls enclose is found,** and no floor is counted in two rooms.
2. **A shared wall counts once for framing, and once per side for finishes.**
3. **A door or a window is subtracted once from each side of its wall,** and never makes a quantity
   negative.
4. **An unclosed room is reported and never measured,** and a total that lacks it says so.
5. **Quantities are added exactly and only then rounded up,** so I'm never short and never buy a
   pack that I don't need.
6. **A total describes one revision of my plan, and its handle leads to the walls of that
   revision,** however the plan changes meanwhile.
7. **Pointing at a room doesn't wait for a building's totals.**
