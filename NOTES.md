# Notes

## Rules that must always hold

### Covering the lines
1. An agent covers one line at a time, in a language they speak, and only while on shift and not on
   a break.
2. A shortage is shown only if no assignment of those available could fill it, and none is hidden.
3. Everyone who's available is on a line. A needed line only goes unanswered if each of its
   available speakers is alone on another needed line.
4. No agents trade the lines that they last answered, in a pair or in a ring of three, even across a
   break.
5. A shift from a time to that same time never covers a line.
6. Spaces in a name never make one agent into two.

### Changing the day
7. A break keeps its length wherever it's moved. It stays inside its owner's shift, clear of their
   other breaks, and inside any window that they asked for.
8. A move by hand changes no other break. A swap changes just its two: each takes the other's start,
   and keeps its own window and pin.
9. A swap is refused just if the day that it would leave breaks rule 7. Shortages, pins and rule 12
   don't stop it.
10. A time that's offered can be taken. An offer, a swap and a proposal each leave just the shortage
    that they say, and a proposal's is less than before.
11. A swap or a proposal is made, saved and undone whole, or not at all. A proposal changes nothing
    before Enter.
12. A proposed day, taken whole, keeps rule 7 and these:
    - No pinned break is moved. With `A`, none is moved from or to before the cursor.
    - A break with no window moves by at most 90 minutes. If that's a meal or a rest, none of it
      ends up in the shift's first or last hour.
    - A meal or a rest that's moved ends up an hour clear of the agent's other meals and rests.
    - No quarter hour that needs a language loses its last available speaker of it.
13. No retiming of one or two breaks within rule 12 would lower a proposal's shortage, or the day's
    if there's no proposal. Putting any one break back would raise it or break a rule.

### The files
14. What's saved and printed is the day on the screen, and a save never overwrites somebody else's
    changes. A file that's already exactly what a save would write counts as saved, whoever wrote
    it.
15. At `r` and at the end, she's told of a move just when the roster file lacks it, even if another
    agent, or another kind of break, has that time. An undo counts as a move, and moves from before
    an `r` that cleared undo's history no longer do. At the end, a roster that something else has
    changed is judged by this alone, even if the screen says "Not saved", so long as it fits the
    needs on the screen or those now in the file.
16. Sorting the roster's rows never costs her a pin, an undo or a warning, with one exception, which
    follows from rule 14. A move made after the sort and before `r` isn't saved, and `r` drops it
    and its pin and names them.
17. `r` keeps a pin whenever the day that it loads has a break of the same agent, kind and start,
    even with another length or window. It never drops one without saying so.

## Other rules

### Lines and shortages
- When two lines both want the last bilingual agent, the one that has the smaller share of its need
  gets them. In a tie, Arabic comes before English, and English before French.
- An agent stays on the line that they last answered, even if it has enough, until a short line
  wants them. So a move can change lines later in the day.

### Moves, pins and swaps
- Coaching takes an agent off the lines, and moves as any break does.
- The offers are the six best for coverage, nearest first among equals, even if they're worse than
  the present time. A meal is offered any hour of the shift, unless it's given a window.
- `<` and `>` hop over the agent's other breaks.
- `n` goes to the topmost break whose owner could help, even if that break has no other time.
- A pin stays with its break when that's moved by hand. Pinning isn't a move, so `u` doesn't undo
  it, and `u` puts back a break that's been pinned since it moved.
- Taking or undoing a proposal, or making or undoing a swap, leaves the cursor where it is.
- A swap that's refused names the marked break if neither would fit.
- A command drops the mark even if it then has nothing to do, as `u` may not. A key that isn't a
  command keeps it, and so does a save that's tried again. Other messages appear below the question.
- Two breaks that start together can be swapped. Nothing changes, but it takes its turn at `u`.

### Proposals
- A proposal's rules are measured from the day as it is when she asks. So asking again after taking
  one may move a break by another 90 minutes.
- Among times that leave the same shortage, a proposal tends to take the nearest.
- The figures are the whole day's, even with `A`. If there's no proposal, the figure for a day with
  no breaks is part of the message, and goes at the next key.
- A proposal is shown in place of the chart. Only Enter, Esc, `q` and the keys that scroll it work
  there. An earlier save that failed is still shown, and tried again.

### The screen
- Text wraps on a narrow screen. On a short one, the offers and the details are cut before a message
  is, and the digits still work.
- A name that's wider than 16 columns is cut in its lane's label, and nowhere else.
- Anything that runs from midnight to midnight reads 00:00-24:00. Any other midnight reads 00:00, as
  in 16:00-00:00.

### Reading the files
- A time that isn't on a quarter hour, such as 12:10, is refused, and never rounded.
- A file with a mistake is refused whole, with the row of the first one and that row's spelling of
  the name. At the start, that exits with 1, and at `r` it leaves the day as it was. Where a file
  stops being CSV, the line is given and nothing below it is read, so a break above it isn't checked
  against a shift below it.
- A window may reach outside the needs' hours. One that opens before the day is shown as opening
  with it, and 00:00 to 24:00 is all of the needs' hours, on any shift. One of over 12 hours that
  reaches outside them is refused as backward if it passes midnight, or if it leaves the shift and
  comes round into it again. On a night's needs, the message says to give just the part of it in the
  shift. One whose two times are the same is refused too. If a window is at both ends of a long
  shift, as 23:00 to 00:30 is of 00:00 to 24:00, its break stays at the end where the roster has it.

### Saving, loading again and quitting
- If something else has changed the roster, `r` takes that version, and doesn't make her lost moves
  again, since the file's times may be a colleague's decision. It names up to six of them, and then
  any dropped pins, which don't come back if their breaks do. The cursor keeps its place in the
  chart, so after a sort it may be on another agent.
- Undo's history survives `r` if the shifts and breaks are still those on the screen, in any order,
  whatever the case and spaces of the names. If they're those of her last save, it goes back to what
  it was then. An agent's two breaks of one kind and length that have exchanged times count as the
  same day.
- At the end, the roster with her moves is printed if a save still fails, if the file lacks a move,
  or if she made moves and the file fits neither set of needs. Its mistake is then given against the
  needs in the file, if those load. The file is left as it is, a control character is printed as
  `?`, and the exit code is 1, unless a signal stopped the program.
