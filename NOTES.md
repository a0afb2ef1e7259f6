# Notes

## Open questions
- **What does it mean that a shortage "could be filled"?** When Arabic and French both want the
  last bilingual agent, either shortage could be filled, but not both. The program takes the rule
  to mean "filled without opening another": the total that it shows is the least possible. The
  brief ranks no line above another, so the line that has the smaller share of its need gets the
  agent.
- **Does any break last less than a quarter hour, or start between two?** The needs come by the
  quarter hour, so all times do. A time such as 12:10 is refused, and never rounded.
- **Is a window from 21:00 to 09:00 a night, or a day that's written backward?** Up to 12 hours,
  it's taken as written. A longer one that reaches outside the needs' hours is refused as backward
  if it passes midnight, or if it leaves the shift and comes round into it again. So is a window
  whose two times are the same, though 00:00 to 24:00 is a whole day on any shift. So 19:00 to
  07:30 on needs of 20:00-08:00 has to be written as 20:00 to 07:30, and the message says so. Taking
  every window as written would load it, but a backward one would then protect next to nothing.
- **Can an agent work two shifts in a day?** The brief speaks of "each agent's shift", so a second
  one is refused. Needs of 00:00-24:00 therefore can't have a shift from 22:00 to 06:00, whole or in
  two parts.
- **Should `r` make her moves again in a roster that lacks them?** It only names them, since the
  file's times may be a colleague's decision.

## Rules that must always hold
1. An agent covers one line at a time, in a language they speak, and only while on shift and not
   on a break.
2. A shortage is shown only if no assignment of those available could fill it, and none is hidden.
3. Moving a break never shortens it, and changes no other break.
4. A break stays inside its owner's shift and clear of their other breaks. A protected break stays
   inside the window that its owner asked for.
5. A time that's offered can be taken, and leaves the shortage that the offer said.
6. What's saved and printed is the day on the screen, and a save never overwrites somebody else's
   changes.
7. Everyone who's available is on a line. A needed line only goes unanswered if each of its
   available speakers is alone on another needed line.
8. A shift from a time to that same time never covers a line.
9. Spaces in a name never make one agent into two.
10. At `r` and at the end, she's told of a move just when the roster file lacks it. A lost move is
    reported even if another agent, or another kind of break, has that time.

## Other rules
- Coaching takes an agent off the lines, and moves as any break does.
- An available agent is put on a line even if it has enough. An agent stays on the line that
  they last answered until a short line wants them, so a move can change lines later in the day.
- When two lines have an equal claim to an agent, Arabic comes before English, and English before
  French.
- Shortages are added up in agent-minutes, so one agent missing for a quarter hour is 15.
- The offers are the six best for coverage, nearest first among equals, even if they're worse than
  the present time. A meal is offered any hour of the shift, unless it's given a window.
- `<` and `>` hop over the agent's other breaks.
- `n` goes to the topmost break whose owner could help, even if that break has no other time.
- Text wraps on a narrow screen. On a short one, the offers and the details are cut before a message
  is, and the digits still work.
- Every shift has to be within the hours of the needs, since no need is assumed to be 0. A window
  may reach outside them, and one that opens before the day is shown as opening with it.
- If a window is at both ends of a long shift, as 23:00 to 00:30 is of 00:00 to 24:00, its break
  stays at the end where the roster has it.
- Names are compared in the same way at `r` and at the end as within the roster, so a change of case
  or spaces loses no move and no undo history. A mistake in a row has that row's spelling.
- A file with a mistake is refused whole, with the row of the first one. At the start, that exits
  with 1, and at `r` it leaves the day as it was. Where a file stops being CSV, the line is given
  and nothing below it is read, so a break above it isn't checked against a shift below it.
- A save that fails is shown, and tried again every 5 seconds. If it still fails at the end, the
  roster with its moves is printed, and the exit code is 1, unless a signal stopped the program.
  A control character in it is printed as `?`.
- The same happens at the end if a break that was moved isn't at that time in the roster file any
  more, or if there were moves and the file no longer loads. The file is left as it is.
- If something else has changed the roster, `r` takes that version, and says which of the moves it
  lacks, naming up to six. The undo history goes too, unless the shifts and breaks are still those
  on the screen. Moves from before that aren't looked for again.
