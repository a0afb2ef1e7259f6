# Break lanes
A full-screen terminal program for a contact center's team leader. Each agent has a lane of calls,
breaks and coaching. As you move a break, the program reassigns the agents among the Arabic, English
and French lines, shows what's still short and why, and offers better times.

    stet build
    cp sample/*.csv tmp/
    tmp/main tmp/roster.csv tmp/needs.csv
    tmp/main --print tmp/roster.csv tmp/needs.csv

The third command opens the screen, where `n` and then `1` fills the first shortage. The last
prints everyone's day.

```
                    08  09  10  11  12  13  14  15  16  17  18  19
> Mona Adel     AEF E──────ArAF───A─FpA─mmA─F───A───
  Karim Fawzy   A F F─────────cccF──────mmF─────pF──
  ⋮
1-10 of 11 ─────────────────────────────▼───────────────────────────
  Arabic            ·········+······+1·+·1·+····1·++111++·++········
  English           ····+++·········+·····++··++·············+·+++++
  French            ·············+······11·····+·+++····111·········

French needs 2, and only 1 available agent speaks it.
Mona Adel: meal 13:00-13:30
[1] 13:30 fills 30 min    [2] 14:30 fills 30 min    [3] 15:15 fills 30 min
```
A capital is the line that an agent answers, and a small letter is a break. Below the lanes, a
number is how many agents a line is short, `·` means just covered, and `+` means some to spare.

| Key | What it does |
|-|-|
| Arrows, Home, End, PgUp, PgDn | Move the cursor. The break under it is selected |
| Tab, Shift-Tab | Select the next or the previous break |
| `n` | Go to the next shortage, and to a break that causes it |
| `<` `>` or `,` `.` | Move the break earlier or later |
| `1` to `6` | Move it to a time that's offered |
| `u` | Undo a move |
| `p` | Write everyone's day to day-sheet.txt in the working folder, replacing the last one |
| `r` | Load both files again |
| `?`, `q` | Help, quit |

Each move is saved in the roster at once. Only that break's `from` and `to` cells change.

## The files
Both are CSV in UTF-8, and may have other columns of your own. Every time is on a quarter hour. The
needs have a row for each quarter hour in turn, for up to 24 hours, and may run past midnight.

    time,arabic,english,french
    12:00,2,1,1
    12:15,2,1,1
    12:30,1,1,1

The roster has a row for each agent's `shift`, and one for each `meal`, `prayer`, `coaching` or
`rest`. A break that has a window is protected.

    agent,activity,from,to,languages,window_from,window_to
    Mona,shift,12:00,12:45,Arabic French,,
    Mona,prayer,12:15,12:30,,12:00,12:30

### Limits
- **Days off.** Leave out an agent who has the day off, and their breaks. A shift or a break whose
  two times are the same on the clock, such as 00:00 to 00:00 or 06:00 to 06:00, is refused. The one
  exception is 00:00 to 24:00, which is a whole day, on needs of those hours.
- **Names.** Case, spaces and invisible marks don't count, so "Abdel Rahman" and "Abdelrahman" are
  one agent. The screen and the sheet spell him as his shift's row does, and a save keeps each row's
  own spelling. Any other, such as "Abdel-Rahman" or "Abdul Rahman", is another agent, so use the
  same letters in all of his rows. If two people share a name, add a family name or a number.
- **Long windows.** A window of up to 12 hours is taken as written. A longer one that reaches
  outside the needs' hours is refused if it may be backward. Write just the part of it that's in the
  shift: on a shift of 20:00 to 08:00, write 19:00 to 07:30 as 20:00 to 07:30.
- **Night shifts.** An agent has one shift, within the needs' hours, so needs of 00:00-24:00 can't
  hold 22:00 to 06:00, whole or in two parts. Write the shift in one row, and have the needs run
  past midnight, such as with rows from 20:00 to 07:45.

## What's proved
These hold of the plan from which the screen and the sheet are drawn.
- An agent is on one line at most, speaks its language, and is on shift and not on a break.
  Everyone who's available and has a language is on a line.
- A line's shortage is its need less the agents on it. No assignment of those available would leave
  a smaller total in that quarter hour. The day's shortage is the sum of those totals, and is 0
  only if every line is covered all day.
- A needed line only goes unanswered if each available agent who speaks its language is alone on
  another needed line.
- A reason is given just when there's a shortage, and its two numbers differ by the whole shortage.
- Reassigning the agents for a quarter hour always finishes.

These hold of moves.
- A move succeeds exactly when the break would be inside the shift, inside its window, and clear of
  the agent's other breaks. It changes that break's time and not its length. Every other break, and
  all windows, shifts, languages and needs, stay as they were. A refused move changes nothing.
- A step earlier or later, an offer that's taken and an undo each make at most one such move, and
  ask for it to be saved. A step goes to the nearest time that way that's allowed, if there is one,
  and an undo goes to the latest time in its history.
- The offers have each other time that's allowed, once, and no more. They're in order of shortage,
  and then of nearness. Taking one changes the day's shortage by just the amount in the offer.

These hold of the times in the roster, once each cell has been read as a time on the clock.
- A shift or a break is read as starting at `from`, and lasting until the clock reaches `to`. Those
  times are refused just if they aren't within the needs' hours, or are the same on the clock and
  aren't 00:00 to 24:00.
- A window holds no time that wasn't asked for. It closes when it was asked to, and opens when it
  was asked to or with the day. One from 00:00 to 24:00 is all of the needs' hours.
- A window whose two times are the same is backward. So is one whose times are out of order by less
  than 12 hours, if the needs don't pass midnight and it doesn't run from 24:00 or to 00:00. No
  other window of up to 12 hours is, and nor is the whole day.
- Wherever a break is moved, its two times are read back as that place, with the same window.

The proofs are about calls that return, so they don't rule out a panic. They look up a line's need
and an agent's languages just as the program does, so those lookups are only tested.

## What's only tested
- Reading the files' text, which includes refusing a backward window and an agent with no language,
  matching names, giving each agent the times from their own rows, and finding the first mistake. So
  is which long windows are backward on a night's needs.
- Saving and loading again, noticing lost moves, what each key calls, and that undo's history has
  the times that the breaks had.
- Putting the plan on the screen and on paper, which includes turning shortages into minutes and
  showing the first six offers. Both are read back and compared with the plan on generated days.
- Which lines a reason names, how else a shortage is shared between lines, and that an agent stays
  on a line until another wants them.
- Speed. With 2,000 agents and a 24-hour day, a move takes about 0.2 s. That grows faster than the
  team does, to about 6 s with 8,000.

Each save checks at run time that nothing else has changed the roster, though it can't see a program
that writes in the same instant. If a spreadsheet saves an older copy over your moves, `r` names
them, and quitting prints the roster with them. Nothing notices a copy that's saved after you quit.
