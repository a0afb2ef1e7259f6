# Notes

## Open questions
- Should a move be saved in a roster that has only been sorted, before she has pressed `r`? For now
  a sort is an outside change like any other, and rule 6 outranks rule 21. So such a move shows "Not
  saved", and `r` drops it and any pin on its break, and names them. Her other pins and her earlier
  moves are kept.

## Rules that must always hold
1. An agent covers one line at a time, in a language they speak, and only while on shift and not
   on a break.
2. A shortage is shown only if no assignment of those available could fill it, and none is hidden.
3. Moving a break never shortens it, and changes no other break.
4. A break stays inside its owner's shift and clear of their other breaks. A protected break stays
   inside the window that its owner asked for.
5. A time that's offered can be taken, and leaves the shortage that the offer said.
6. What's saved and printed is the day on the screen, and a save never overwrites somebody else's
   changes.
7. Everyone who's available is on a line. A needed line only goes unanswered if each of its
   available speakers is alone on another needed line.
8. A shift from a time to that same time never covers a line.
9. Spaces in a name never make one agent into two.
10. At `r` and at the end, she's told of a move just when the roster file lacks it. A lost move is
    reported even if another agent, or another kind of break, has that time. An undo counts as a
    move. Moves from before an `r` that cleared undo's history no longer do.
11. A proposal that's taken leaves just the shortage that it said, which is less than before. The
    proposed day, taken whole, keeps every break's length, and rules 4 and 12 to 15.
12. A proposal never moves a pinned break. With `A`, it moves none from or to before the cursor.
13. A proposal moves a break with no window by at most 90 minutes. If that's a meal or a rest, none
    of it ends up in the shift's first or last hour.
14. A meal or a rest that a proposal moves ends up an hour clear of the agent's other meals and
    rests.
15. A proposal never takes the last available speaker of a language from a quarter hour that needs
    it. One bilingual agent may count as the last speaker of two languages, and the chart shows
    what's left short.
16. No retiming of one or two breaks within those rules would lower a proposal's shortage, or the
    day's if there's no proposal. Putting any one break back would raise it or break a rule.
17. A proposal is taken, saved and undone whole, or not at all. It changes nothing before Enter.
18. A swap is made, saved and undone whole, or not at all.
19. A swap moves no break but those two, and changes the day's shortage by just what it says. Each
    takes the other's start, and keeps its own length, window and pin.
20. A swap is refused just if the day that it would leave breaks rule 4. Shortages, pins and rules
    13 to 15 don't stop it. Breaks are never made to fit, so one agent's back-to-back breaks can't
    be swapped if the shorter is first.
21. Sorting the roster's rows never costs her a pin, an undo or a warning.
22. `r` keeps a pin whenever the day that it loads has a break of the same agent, kind and start. It
    never drops one without saying so.
23. At the end, a roster that something else has changed is judged only by whether it has her moves,
    so long as it fits the needs on the screen or those now in the file.
24. No agents trade the lines that they last answered, in a pair or in a ring of three, even across
    a break.
25. A file that's already exactly what a save would write counts as saved, whoever wrote it.

## Other rules
- The shortage that's shown is the least total possible. When two lines both want the last bilingual
  agent, the line that has the smaller share of its need gets them.
- All times are on quarter hours. One such as 12:10 is refused, and never rounded.
- Coaching takes an agent off the lines, and moves as any break does.
- An available agent is put on a line even if it has enough. An agent stays on the line that
  they last answered until a short line wants them, so a move can change lines later in the day.
- When two lines have an equal claim to an agent, Arabic comes before English, and English before
  French.
- Shortages are added up in agent-minutes, so one agent missing for a quarter hour is 15.
- The offers are the six best for coverage, nearest first among equals, even if they're worse than
  the present time. A meal is offered any hour of the shift, unless it's given a window.
- `<` and `>` hop over the agent's other breaks.
- `n` goes to the topmost break whose owner could help, even if that break has no other time.
- Text wraps on a narrow screen. On a short one, the offers and the details are cut before a message
  is, and the digits still work.
- An agent has one shift, within the needs' hours, since no need is assumed to be 0. A night shift
  wants needs that run past midnight.
- A window may reach outside the needs' hours, and one that opens before the day is shown as opening
  with it.
- A window of up to 12 hours is taken as written. A longer one that reaches outside the needs' hours
  is refused as backward if it passes midnight, or if it leaves the shift and comes round into it
  again. On a night's needs, the message says to give just the part of it in the shift. A window
  whose two times are the same is refused too, though 00:00 to 24:00 is a whole day on any shift.
- If a window is at both ends of a long shift, as 23:00 to 00:30 is of 00:00 to 24:00, its break
  stays at the end where the roster has it.
- Names are compared in the same way at `r` and at the end as within the roster, so a change of case
  or spaces loses no move, no pin and no undo history. A mistake in a row has that row's spelling.
- A file with a mistake is refused whole, with the row of the first one. At the start, that exits
  with 1, and at `r` it leaves the day as it was. Where a file stops being CSV, the line is given
  and nothing below it is read, so a break above it isn't checked against a shift below it.
- A save that fails is shown, and tried again every 5 seconds. If it still fails at the end, the
  roster with its moves is printed, and the exit code is 1, unless a signal stopped the program.
  A control character in it is printed as `?`.
- The same happens at the end if a break that was moved isn't at that time in the roster file any
  more, or if there were moves and the file fits neither set of needs (rule 23). Its mistake is
  given against the needs in the file, if those load. The file is left as it is.
- If a colleague's change stopped a save, but their roster has all of her moves, the screen says
  "Not saved" until `r`, and `q` says nothing.
- If something else has changed the roster, `r` takes that version, and says which of the moves it
  lacks, naming up to six. It doesn't make them again, since the file's times may be a colleague's
  decision. The undo history goes too, and earlier moves aren't looked for again, unless the shifts
  and breaks are still those on the screen, in any order. If they're those of her last save, the
  history goes back to what it was then.
- A pin is kept at `r` even if its break's length or window has changed. Dropped pins are named
  after any lost moves, and don't come back if their breaks do.
- At `r`, the cursor keeps its place in the chart, so after a sort it may be on another agent. If
  the new needs start on the other side of midnight, it doesn't keep its time.
- A proposal's rules are measured from the day as it is when she asks. So asking again after taking
  one may move a break by another 90 minutes.
- Among times that leave the same shortage, a proposal tends to take the nearest, but it promises
  only rule 16.
- With `A`, the figures are still the whole day's, including the one for a day with no breaks.
- If there's no proposal, the figure for a day with no breaks is part of the message, and goes at
  the next key.
- A proposal is shown in place of the chart. Only Enter, Esc, `q` and the keys that scroll it work
  there. An earlier save that failed is still shown, and tried again.
- Taking or undoing a proposal, or making or undoing a swap, leaves the cursor where it is.
- A pin stays with its break when that's moved by hand. Pinning isn't a move, so `u` doesn't undo
  it, and `u` puts back a break that's been pinned since it moved.
- A swap that's refused says which break wouldn't fit and why, naming the marked one if neither
  would. The mark stays, so that she can choose another.
- A command drops the mark even if it then has nothing to do, as `u` may not. A key that isn't a
  command keeps it, and so does a save that's tried again. Other messages appear below the question.
- Two breaks that start together can be swapped. Nothing changes, but it takes its turn at `u`.
- If an agent's two breaks of one kind and length are swapped, an older copy of the roster still has
  such a break at both times, so neither move is called lost, even if the swap wasn't saved over
  that copy. `r` takes it as the same day with two rows exchanged.
- Anything that runs from midnight to midnight reads 00:00-24:00. Any other midnight reads 00:00, as
  in 16:00-00:00. A window of 00:00 to 24:00 is all of the needs' hours, and is shown as those.
