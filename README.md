# Break lanes
A full-screen terminal program for a contact center's team leader. Each agent has a lane of calls,
breaks and coaching. As you move a break, the program reassigns the agents among the Arabic, English
and French lines, shows what's still short and why, and offers better times. It can also propose new
times for the whole day.

    stet build
    cp sample/*.csv tmp/
    tmp/main tmp/roster.csv tmp/needs.csv
    tmp/main --print tmp/roster.csv tmp/needs.csv

The third command opens the screen, where `n` and then `1` fills the first shortage. The last
prints everyone's day.

```
                    08  09  10  11  12  13  14  15  16  17  18  19
> Mona Adel     AEF E──────ArAF───A─FpA─mmA─F───A───
  Karim Fawzy   A F F─────────cccF──────mmF─────pF──
  ⋮
1-10 of 11 ─────────────────────────────▼───────────────────────────
  Arabic            ·········+······+1·+·1·+····1·++111++·++········
  English           ····+++·········+·····++··++·············+·+++++
  French            ·············+······11·····+·+++····111·········

French needs 2, and only 1 available agent speaks it.
Mona Adel: meal 13:00-13:30
[1] 13:30 fills 30 min    [2] 14:30 fills 30 min    [3] 15:15 fills 30 min
```
`A`, `E` or `F` is the line that an agent answers, and a small letter is a break. A pinned break is
`M`, `P`, `C` or `R`. Below the lanes, a number is how many agents a line is short, `·` means just
covered, and `+` means some to spare.

| Key | What it does |
|-|-|
| Arrows, Home, End, PgUp, PgDn | Move the cursor. The break under it is selected |
| Tab, Shift-Tab | Select the next or the previous break |
| `n` | Go to the next shortage, and to a break that causes it |
| `<` `>` or `,` `.` | Move the break earlier or later |
| `1` to `6` | Move it to a time that's offered |
| `s` | Mark the break, or swap it with the one that's marked |
| `x` | Pin or unpin the break. Proposals leave a pinned break alone, but you can still move it |
| `a` | Propose new times for the whole day |
| `A` | The same for a day that's under way: no break is moved from or to before the cursor |
| `u` | Undo a move, a swap or a whole proposal |
| `p` | Write everyone's day to day-sheet.txt in the working folder, replacing the last one |
| `r` | Load both files again |
| `?`, `q` | Help, quit |

Shortages are added up in agent-minutes, so one agent missing for a quarter hour is 15.

Each move is saved in the roster at once. Only that break's `from` and `to` cells change. A save
that fails is shown, and tried again every 5 seconds. `p` prints the day on the screen, even if the
files have changed since, so press `r` first if they may have.

## Swaps
Press `s` on one break, select another, and press `s` again. They may be of any kinds, and may be
one agent's.

    Swapped Mona's meal and Omar's meal: fills 30 min.

Each starts when the other did, and keeps its own length, window and pin. It's one save, and one `u`
puts both back. To drop the mark, press Esc, or `s` on the marked break. Any other command drops it
too, but moving the cursor doesn't.

A swap is your own decision, so it may open a shortage or move a pinned break. It's only refused if
a break would be outside its shift or its window, or over another of its owner's. You're told which,
and the mark stays for another try.

## Proposals
    Move 2 breaks: short by 0 agent-minutes, down from 15.
    Mona: prayer 12:00 to 12:15
    Mona: meal 12:15 to 11:45

The arrows, PgUp, PgDn, Home and End scroll the list. Enter takes all of it in one save, Esc drops
it, and `q` quits without it. If the day would be short even with no breaks, you're told by how
much, so that you can call someone in.

A proposal keeps the rules on lengths, shifts, windows and overlaps, and these, which don't limit
your own moves:
1. A break with no window moves at most 90 minutes. A protected one may go anywhere in its window.
2. A meal or a rest with no window isn't moved into the shift's first or last hour.
3. A meal or a rest that's moved ends up an hour clear of the agent's other meals and rests.
4. No quarter hour that needs a language loses its last available speaker of it.

It may not be the best day possible, but retiming any one or two breaks wouldn't improve it, and no
one break could be put back for free. It may still have two agents trade times, or take the later of
two equally near ones.

## The files
Both are CSV in UTF-8, and may have other columns of your own. Every time is on a quarter hour. The
needs have a row for each quarter hour in turn, for up to 24 hours, and may run past midnight.

    time,arabic,english,french
    12:00,2,1,1
    12:15,2,1,1
    12:30,1,1,1

The roster has a row for each agent's `shift`, and one for each `meal`, `prayer`, `coaching` or
`rest`. A break that has a window is protected.

    agent,activity,from,to,languages,window_from,window_to
    Mona,shift,12:00,12:45,Arabic French,,
    Mona,prayer,12:15,12:30,,12:00,12:30

### Editing them while the program is open
Press `r` after an edit. Until you do, a move isn't saved in a roster that has changed, unless the
file is already exactly what the save would write.
- **Sorting** the rows costs you no pin, undo or warning, so long as you press `r` next. A move made
  after a sort and before `r` isn't saved, and `r` drops it and its pin and names them. The lanes
  follow the order of the shifts' rows, and a save keeps the file's order.
- **Other edits.** If a shift or a break is added, removed or given other times, undo's history
  goes, and your earlier moves aren't looked for again.
- **Pins** aren't saved, but `r` keeps one whenever the new day has a break of the same agent, kind
  and start. Otherwise it says so, as in "Dropped 1 pin: Mona's meal at 12:00.", naming up to six.
- **Lost moves.** If a spreadsheet saves an older copy over your moves, `r` names them, and quitting
  prints the roster with them. An undo counts as one of your moves. When you quit, the roster may
  fit either the needs on the screen or those now in the file.

### Limits
- **Days off.** Leave out an agent who has the day off, and their breaks. A shift or a break whose
  two times are the same on the clock, such as 00:00 to 00:00 or 06:00 to 06:00, is refused. The one
  exception is 00:00 to 24:00, which is a whole day, on needs of those hours.
- **Names.** Case, spaces and invisible marks don't count, so "Abdel Rahman" and "Abdelrahman" are
  one agent. The screen and the sheet spell him as his shift's row does, and a save keeps each row's
  own spelling. Any other, such as "Abdel-Rahman" or "Abdul Rahman", is another agent, so use the
  same letters in all of his rows. Names that differ by a hamza, such as أحمد and احمد, are two
  agents too. If two people share a name, add a family name or a number.
- **Long windows.** A window of up to 12 hours is taken as written. A longer one that reaches
  outside the needs' hours is refused if it may be backward. Write just the part of it that's in the
  shift: on a shift of 20:00 to 08:00, write 19:00 to 07:30 as 20:00 to 07:30.
- **Night shifts.** An agent has one shift, within the needs' hours, so needs of 00:00-24:00 can't
  hold 22:00 to 06:00, whole or in two parts. Write the shift in one row, and have the needs run
  past midnight, such as with rows from 20:00 to 07:45. If `r` loads needs that start on the other
  side of midnight, the cursor jumps, so put it back before you press `A`.
- **Back-to-back breaks.** In a swap, each break takes the other's start, so one agent's
  back-to-back breaks can't be swapped if the shorter is first. A rest at 12:00-12:15 and a meal at
  12:15-12:45 would overlap, so move them by hand.
- **Like breaks.** Your own columns aren't compared. So if you swap an agent's two breaks of one
  kind and length, and an older copy is saved over the roster, you aren't told that the swap is
  lost.
- **Bilingual agents in proposals.** One agent may count as the last speaker of two languages,
  though they can only answer one. So a proposal that lowers the day's shortage may leave a needed
  line unanswered. Once you take it, the chart shows what's left short.

## What's proved
These hold of the day that the program works out. Drawing and printing it are only tested.
- An agent is on one line at most, speaks its language, and is on shift and not on a break.
  Everyone who's available and has a language is on a line.
- A line's shortage is its need less the agents on it. No assignment of those available would leave
  a smaller total in that quarter hour. The day's shortage is the sum of those totals, and is 0
  only if every line is covered all day.
- A needed line only goes unanswered if each available agent who speaks its language is alone on
  another needed line.
- No two agents exchange the lines that they last answered, and no three pass them round in a ring,
  whether or not a break came between.
- Every quarter hour that's short has a reason, such as "French needs 2, and only 1 available agent
  speaks it", and no other does. Its two numbers differ by that quarter hour's whole shortage.
- Reassigning the agents for a quarter hour always finishes.

These hold of moves.
- A move succeeds exactly when the break would be inside the shift, inside its window, and clear of
  the agent's other breaks. It changes that break's time and not its length. Every other break, and
  all windows, shifts, languages and needs, stay as they were. A refused move changes nothing.
- `<`, `>` or an offer moves one break at most, and so does undoing it. Each move asks for a save.
  `<` and `>` go to the nearest time that way that's allowed. That they stay put if there's none,
  and that `u` returns the break to where it was, are only tested.
- The offers are picked from a list of just the other times that are allowed, with the least
  shortage first, and then the nearest. Taking one changes the day's shortage by just the amount
  that was worked out for it.

These hold of swaps. That the two breaks are the ones that you selected is only tested.
- Two breaks are swapped exactly when each would then be inside its shift, inside its window, and
  clear of its owner's other breaks. Marking a break, or a swap that's refused, changes neither the
  day nor undo's history, and asks for no save.
- Each takes the other's start and keeps its length. The rest of the day, the pins and the cursor
  stay as they were.
- Its message is made from the true change in the day's shortage.
- One undo straight afterwards puts both back. The swap and the undo each ask for a save.

These hold of proposals. The search for one isn't proved, so its answer is checked on every call, by
code that is. An answer that broke a rule would end in a panic (an internal error), and never be
shown.
- A proposed day is the present one with just the proposal's moves made. It's less short, and keeps
  every break's length, the rules on shifts, windows and overlaps, and the four rules above.
- It moves no break that it was told is pinned, and with `A`, none from or to before the time that
  it was given. That those are the pins and the cursor's time as you left them is only tested.
- Asking for a proposal, or dropping it, changes neither the day nor undo's history, and asks for no
  save.
- Taking it makes the day just the proposed one, and one undo straight afterwards puts every break
  back. Each asks for a save.

These hold of the times in the roster, once each cell has been read as a time on the clock.
- A shift or a break is read as starting at `from`, and lasting until the clock reaches `to`. Those
  times are refused just if they aren't within the needs' hours, or are the same on the clock and
  aren't 00:00 to 24:00.
- A window holds no time that wasn't asked for. It closes when it was asked to, and opens when it
  was asked to or with the day. One from 00:00 to 24:00 is all of the needs' hours. That a break is
  given the window in its row is only tested.
- A window counts as backward if its two times are the same. On needs that don't pass midnight, it
  also does if it closes less than 12 hours before it opens, as 13:00 to 12:00 does, unless it's
  from 24:00 or to 00:00. No other window of up to 12 hours does, and nor does the whole day.
- Wherever a break is moved, its new times on the clock mean that same part of the day, with the
  same window, even past midnight. Writing them in the file is only tested.

The proofs don't rule out a panic. They look up a line's need and an agent's languages just as the
program does, so those lookups are only tested.

## What's only tested
- Reading the files' text, which includes refusing a backward window and an agent with no language,
  matching names, giving each agent the times from their own rows, and finding the first mistake. So
  is which long windows are backward on a night's needs.
- Saving and loading again, which includes refusing a save just if it would change a colleague's
  text. So are noticing lost moves, and which command each key runs.
- That pins and undo's history are kept right from one command to the next, such as through a move
  by hand, or through `r` once the rows are sorted or edited, and that `r` names a dropped pin.
- The wording of every message and offer, which includes whether it says "fills" or "opens".
- That a proposal is found whenever retiming one or two breaks would help, that no such retiming
  improves it, and that no one break could be put back for free. Small generated days are compared
  with a model that tries every pair of moves.
- A proposal's heading and rows, the figure for a day with no breaks, which break `x` pins, and that
  the roster file has all of a proposal or none of it, whatever fails.
- Which keys drop a swap's mark, and that the roster file has all of a swap or none of it, whatever
  fails.
- Putting the day on the screen and on paper, which includes turning shortages into minutes and
  showing the first six offers. Both are read back and checked on generated days.
- Which lines a reason names, how else a shortage is shared between lines, and that an agent stays
  on a line until another wants them.
- Speed. With 2,000 agents and a 24-hour day, a move or a swap takes about 0.2 s. That grows faster
  than the team does, to about 6 s with 8,000. With five breaks each, a proposal takes under 0.1 s
  for 200 agents, and under 0.5 s for 2,000. The slowest days tried took 1.6 s and 47 s, with breaks
  of up to three hours that could each go anywhere in a shift of nearly 24 hours.

Each save checks at run time that nothing else has changed the roster, though it can't see a program
that writes in the same instant. Nothing notices a copy that's saved after you quit.
