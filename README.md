# Break lanes
Break lanes is a full-screen terminal program for the team leader of a contact center that has
Arabic, English and French lines. It helps you time your agents' meals, prayers, rests and coaching
so that every line stays covered. You give it a roster, and the number of agents that each line
needs in each quarter hour. As you move a break, it reassigns the agents among the lines, shows
what's still short and why, and offers better times. It can also propose new times for the whole
day, and print everyone's day.

## Try it on the sample
**1. Load the sample.** Run these in the project's folder. The program saves each move in the
roster, so they give it a copy.

    stet build
    cp sample/*.csv tmp/
    tmp/main tmp/roster.csv tmp/needs.csv

On a terminal of 80 by 24, you'll see this. Here and below, `⋮` stands for rows that are left out.

```
Break lanes  08:00-20:00   Short by 165 agent-minutes
                    08  09  10  11  12  13  14  15  16  17  18  19
> Mona Adel     AEF E──────ArAF───A─FpA─mmA─F───A───
  Karim Fawzy   A F F─────────cccF──────mmF─────pF──
⋮
1-10 of 11 ─────────▼───────────────────────────────────────────────
  Arabic            ·········+······+1·+·1·+····1·++111++·++········
  English           ····+++·········+·····++··++·············+·+++++
  French            ·············+······11·····+·+++····111·········
⋮
```

Each agent has a lane. In it, `A`, `E` or `F` is the line that they answer, and `m`, `p`, `c` or `r`
is a meal, a prayer, coaching or a rest. Below the lanes, a number is how many agents a line is
short, `·` means that it's just covered, and `+` that it has some to spare. The title adds up the
shortages in agent-minutes, so one agent missing for a quarter hour is 15.

**2. Press `n` to go to the first shortage.** The program says why it's there, selects a break that
causes it, and offers other times for that break.

```
⋮
12:15  Arabic has 4, needs 5  English has 2, needs 2  French has 2, needs 2
The three lines need 9, and only 8 available agents speak any of them.
Mona Adel: prayer 12:15-12:30, protected within 12:00-13:15
[1] 12:00 fills 15 min    [2] 12:45 fills 15 min    [3] 12:30 no change
⋮
```

**3. Press `1` to take the first offer.** That fills the shortage, and saves the roster.

```
Break lanes  08:00-20:00   Short by 150 agent-minutes
⋮
Moved Mona Adel's prayer to 12:00: fills 15 min.
⋮
```

**4. Press `a` to ask for a proposal** for the whole day. Nothing has changed yet.

```
Move 7 breaks: short by 15 agent-minutes, down from 150.
⋮
Mona Adel: meal 13:00 to 13:30
Karim Fawzy: meal 13:00 to 12:45
Karim Fawzy: prayer 15:00 to 15:15
Heba Lotfy: rest 16:30 to 16:45
Tarek Amin: meal 16:15 to 15:30
Nour Khalil: meal 17:00 to 15:30
Dina Samir: meal 16:00 to 16:15
⋮
enter take it  escape drop it  q quit without it
```

**5. Press Enter to take it.** The lanes come back with the new times.

```
Break lanes  08:00-20:00   Short by 15 agent-minutes
⋮
Moved 7 breaks: fills 135 min.
⋮
```

**6. Press `p` to print the day.** The screen says "Everyone's day is in day-sheet.txt, ready for
the printer." Press `q` to quit, and you'll find this in that file.

```
Break lanes for 08:00-20:00

Mona Adel
  Shift 08:00-16:00, speaks Arabic, English, French
  08:00-09:45  English calls
  09:45-10:00  Arabic calls
  10:00-10:15  REST
⋮
Short by 15 agent-minutes
  17:30-17:45  French is 1 short
```

`tmp/main --print tmp/roster.csv tmp/needs.csv` prints the same sheet without opening the screen.

## The keys
| Key | What it does |
|-|-|
| Arrows, Home, End, PgUp, PgDn | Move the cursor. The break under it is selected |
| Tab, Shift-Tab | Select the next or the previous break |
| `n` | Go to the next shortage, and to a break that causes it |
| `<` `>` or `,` `.` | Move the break earlier or later |
| `1` to `6` | Move it to a time that's offered |
| `s` | Mark the break, or swap it with the one that's marked |
| `x` | Pin or unpin the break. A pinned break has a capital letter. Proposals leave it alone, but you can still move it |
| `a` | Propose new times for the whole day |
| `A` | The same for a day that's under way: no break is moved from or to before the cursor |
| `u` | Undo a move, a swap or a whole proposal |
| `p` | Write everyone's day to day-sheet.txt in the working folder, replacing the last one |
| `r` | Load both files again |
| `?`, `q` | Help, quit |

Each move is saved in the roster at once. Only that break's `from` and `to` cells change. A save
that fails is shown, and tried again every 5 seconds. `p` prints the day on the screen, even if the
files have changed since, so press `r` first if they may have.

## Swaps
Press `s` on one break, select another, and press `s` again. They may be of any kinds, and may be
one agent's.

    Swapped Mona's meal and Omar's meal: fills 30 min.

Each starts when the other did, and keeps its own length, window and pin. It's one save, and one `u`
puts both back. To drop the mark, press Esc, or `s` on the marked break. Any other command drops it
too, but moving the cursor doesn't.

A swap is your own decision, so it may open a shortage or move a pinned break. It's only refused if
a break would be outside its shift or its window, or over another of its owner's. You're told which,
and the mark stays for another try.

## Proposals
The arrows, PgUp, PgDn, Home and End scroll a proposal's list. Enter takes all of it in one save,
Esc drops it, and `q` quits without it. If the day would be short even with no breaks, you're told
by how much, so that you can call someone in.

A proposal keeps the rules on lengths, shifts, windows and overlaps, and these, which don't limit
your own moves:
1. A break with no window moves at most 90 minutes. A protected one may go anywhere in its window.
2. A meal or a rest with no window isn't moved into the shift's first or last hour.
3. A meal or a rest that's moved ends up an hour clear of the agent's other meals and rests.
4. No quarter hour that needs a language loses its last available speaker of it.

It may not be the best day possible, but retiming any one or two breaks wouldn't improve it, and no
one break could be put back for free. It may still have two agents trade times, or take the later of
two equally near ones.

## The files
Both are CSV in UTF-8, and may have other columns of your own. Every time is on a quarter hour. The
needs have a row for each quarter hour in turn, for up to 24 hours, and may run past midnight.

    time,arabic,english,french
    12:00,2,1,1
    12:15,2,1,1
    12:30,1,1,1

The roster has a row for each agent's `shift`, and one for each `meal`, `prayer`, `coaching` or
`rest`. A break that has a window is protected, which means that it's never moved outside it.

    agent,activity,from,to,languages,window_from,window_to
    Mona,shift,12:00,12:45,Arabic French,,
    Mona,prayer,12:15,12:30,,12:00,12:30

### Editing them while the program is open
Press `r` after an edit. Until you do, a move isn't saved in a roster that has changed, unless the
file is already exactly what the save would write.
- **Sorting** the rows costs you no pin, undo or warning, so long as you press `r` next. A move made
  after a sort and before `r` isn't saved, and `r` drops it and its pin and names them. The lanes
  follow the order of the shifts' rows, and a save keeps the file's order.
- **Other edits.** If a shift or a break is added, removed or given other times, undo's history
  goes, and your earlier moves aren't looked for again.
- **Pins** aren't saved, but `r` keeps one whenever the new day has a break of the same agent, kind
  and start. Otherwise it says so, as in "Dropped 1 pin: Mona's meal at 12:00.", naming up to six.
- **Lost moves.** If a spreadsheet saves an older copy over your moves, `r` names them, and quitting
  prints the roster with them. An undo counts as one of your moves. When you quit, the roster may
  fit either the needs on the screen or those now in the file.

## Limits
- **Days off.** Leave out an agent who has the day off, and their breaks. A shift or a break whose
  two times are the same on the clock, such as 00:00 to 00:00 or 06:00 to 06:00, is refused. The one
  exception is 00:00 to 24:00, which is a whole day, on needs of those hours.
- **Names.** Case, spaces and invisible marks don't count, so "Abdel Rahman" and "Abdelrahman" are
  one agent, and changing them loses no move, pin or undo. The screen and the sheet spell him as his
  shift's row does, and a save keeps each row's own spelling. Any other, such as "Abdel-Rahman" or
  "Abdul Rahman", is another agent, so use the same letters in all of his rows. Names that differ by
  a hamza, such as أحمد and احمد, are two agents too. If two people share a name, add a family name
  or a number.
- **Long windows.** A window of up to 12 hours is taken as written. A longer one that reaches
  outside the needs' hours is refused if it may be backward. Write just the part of it that's in the
  shift: on a shift of 20:00 to 08:00, write 19:00 to 07:30 as 20:00 to 07:30.
- **Night shifts.** An agent has one shift, within the needs' hours, so needs of 00:00-24:00 can't
  hold 22:00 to 06:00, whole or in two parts. Write the shift in one row, and have the needs run
  past midnight, such as with rows from 20:00 to 07:45. If `r` loads needs that start on the other
  side of midnight, the cursor jumps, so put it back before you press `A`.
- **Back-to-back breaks.** In a swap, each break takes the other's start, so one agent's
  back-to-back breaks can't be swapped if the shorter is first. A rest at 12:00-12:15 and a meal at
  12:15-12:45 would overlap, so move them by hand.
- **Like breaks.** Your own columns aren't compared. So if you swap an agent's two breaks of one
  kind and length, and an older copy is saved over the roster, you aren't told that the swap is
  lost.
- **Bilingual agents in proposals.** One agent may count as the last speaker of two languages,
  though they can only answer one. So a proposal that lowers the day's shortage may leave a needed
  line unanswered. Once you take it, the chart shows what's left short.
- **Other programs.** Each save checks that nothing else has changed the roster, but it can't see a
  program that writes in the same instant. Nothing notices a copy that's saved after you quit.
- **Speed.** With 2,000 agents and a 24-hour day, a move or a swap takes about 0.2 s. That grows
  faster than the team does, to about 6 s with 8,000. With five breaks each, a proposal takes under
  0.1 s for 200 agents, and under 0.5 s for 2,000. The slowest days tried took 1.6 s and 47 s, with
  breaks of up to three hours that could each go anywhere in a shift of nearly 24 hours.

## What's proved, and what's only tested
In short, the rules on covering the lines and on moving breaks are proved for every day. The screen,
the sheet and the files are only tested. `stet prove` checks the proofs, and `stet test --scripts`
runs the tests.

### Proved
- **Each agent answers one line at most,** in a language that they speak, and only while on shift
  and not on a break. Everyone who's available and has a language is on a line, and no two or three
  agents trade the lines that they last answered.
- **Each shortage is real, and none is hidden.** No assignment of those available would leave less
  in that quarter hour, and the reason that's given accounts for all of it. A needed line only goes
  unanswered if each of its available speakers is alone on another needed line.
- **A move or a swap is allowed just when the breaks fit:** inside the shift, inside any window, and
  clear of the agent's other breaks. They keep their lengths, and no other break moves. One that's
  refused leaves the day as it was.
- **The offers are the other times that fit, best first.** An offer or a swap changes the day's
  shortage by just the amount that was worked out for it.
- **Taking a proposal makes just its moves.** One undo straight afterwards puts them all back, as it
  does a swap's.
- **A time on the clock is put in the right part of the day,** even past midnight or after a move,
  and a window holds no time that wasn't asked for.

### Checked on every call
The search for a proposal isn't proved, so proved code checks each answer. The proposed day has to
be less short, keep the rules under Proposals, and leave alone the pins and the earlier times that
the search was given. One that didn't would end in a panic (an internal error), and never be shown.

### Only tested
- **The files.** Reading their text, finding mistakes, matching names and giving each agent their
  own rows are only tested. So are saving all of a change or none, sparing a colleague's changes,
  loading again and noticing lost moves.
- **The screen and the sheet.** That covers drawing, printing, every message's words and minutes,
  which lines a reason names, and which command and which break a key acts on.
- **What's kept from one command to the next.** That covers the pins, a swap's mark, the cursor's
  time for `A` and undo's history, and that `u` returns a break that was moved by hand.
- **The choices that the program makes.** That covers how else a shortage is shared between lines,
  and that an agent stays on a line until another wants them. It also covers finding a proposal that
  no one or two moves would improve, for which small days are compared with a model that tries them
  all.
- **Speed, and the absence of panics.** The proofs don't rule out a panic. They also look up a
  line's need and an agent's languages just as the program does, so those lookups are only tested.
