# Reviews

## 2027-01-08, of 3df80f9
Two bugs were found. The cases start from this roster, unless they say otherwise. The needs are for
08:00-16:00, with one on Arabic all day, and one on French at 12:00-12:30.

    agent,activity,from,to,languages,window_from,window_to
    Mona,shift,08:00,16:00,Arabic French,,
    Mona,meal,12:00,12:30,,,
    Omar,shift,08:00,16:00,Arabic,,
    Omar,meal,13:00,13:30,,,
    Sara,shift,08:00,16:00,Arabic,,

### Bugs
1. **Once the roster's rows are sorted, `r` silently forgets her pins, her undo history and which
   breaks she moved.**
   - Input: press Tab, `>` and `x`, so that Mona's meal is saved at 12:15 and pinned. Reverse the
     rows below the heading, changing no cell. Press `r`, `u`, `a` and Esc. Save the first copy over
     the roster, and press `q`. Just exchanging the rows of one agent's two breaks loses undo too.
   - Right: the shifts and breaks are still those on the screen, so by NOTES.md the history stays,
     and by README.md the pins do too. `u` puts the meal back. If she skips the `u`, `a` leaves the
     meal alone (rule 12), and `q` says that the file lacks her move and exits with 1 (rule 10).
   - Seen: `r` says only "Loaded the roster and the needs again." `u` says "There's nothing to
     undo." `a` proposes "Mona: meal 12:15 to 12:30", the break that she pinned. `q` prints nothing
     and exits with 0, though her move is lost.
2. **Quitting says that her moves can't be found in a good roster that has them.**
   - Input: press Tab and `>`. Outside the program, add needs for 16:00-17:00, and change the end of
     Sara's shift in the saved roster to 17:00. Press `q`.
   - Right: it prints nothing and exits with 0, as it does if `r` comes first. The two files load,
     and the roster has the meal at 12:15. By rule 10, she's told just when the file lacks a move.
   - Seen: it exits with 1 and says "your moves can't be found in the file", since "08:00-17:00
     isn't within the needs' hours, 08:00-16:00". The roster that it prints for her has Sara's old
     shift, so restoring it would lose that edit.

### For the owner to decide
README.md or NOTES.md allows each of these. Each was seen, and could hurt.
- **Should `r` keep pins, or say that it dropped them?** Pin Mona's meal, add a shift for a new
  agent, and press `r`. Nothing is said of the pin, and `a` proposes moving that meal.
- **Should her moves still be looked for after such an `r`?** Move the meal, add the new agent, and
  press `r`. If the first copy is then saved over the roster, `q` says nothing and exits with 0.
- **Should a lost swap of an agent's two like breaks be reported?** Give Mona half an hour's
  coaching at 10:00 and another at 14:00, with "with Hala" and "with Samir" in a column of notes.
  Swap them, and save the older copy over the roster. Each session is back at the wrong time, but
  `q` says nothing. Nor does `r` name that swap when it drops it unsaved.
- **Should two Arabic spellings of a name be one agent, or bring a warning?** A shift for أحمد and
  another for احمد, which differ by a hamza, let one man cover two lines: "Every line is covered."

The bilingual limit on proposals and the refusal in NOTES.md's open question are as described.

### What else was tried, with no bug found
All of it was through the built program, on a terminal or with `--print`.
- 167 random days, nights included, with 12 commands each, against a separate model that tries every
  assignment and every pair of moves. They had 171 swaps and 192 proposals, among steps, offers,
  pins, `A`, `u` and `r`. The messages' figures, the saved rosters and the sheets' totals agreed.
- Files with a BOM, CRLF, semicolons, tabs, blank rows, quotes, formulas, seconds, Arabic names, and
  notes of several lines that look like rows. Repeated columns and a row cut short are refused.
- A roster behind a symbolic link, deleted while open, or open in two programs, and day-sheet.txt as
  a link to it. `--print` into itself and into a full disk. Signals, pasted text, keys in one burst,
  scrolling a second proposal, and screens from 0 by 0 to 600 by 300.
- 200, 2,000 and 8,000 agents with five breaks each. With 2,000, every key took under a second. The
  slowest were `r` and `q` after a proposal of 22,413 moves for 8,000, at 12 to 16 s.

## 2027-01-08, a second review, of be7d3ed
Four more bugs were found. None of them loses data or gives a wrong shortage. The code hasn't
changed since the review above, so its two bugs are still open. "The usual day" is that review's
roster and needs.

### Bugs
1. **A proposal has two agents trade rests for nothing.**
   - Input: Mona, Omar, Sara and Hala work 08:00-16:00 and speak only Arabic. Their breaks are
     below, in the order of their rows, with no windows. The needs are for those hours, on Arabic
     alone. They're 2 at 09:15, and 4 at 09:00, 09:30, 09:45, 10:00, 11:00 and each of 12:00 to
     13:15. Every other quarter hour needs 3. Press `a`.

         Mona: meal 12:30-13:00, rest 10:15-10:30, rest 14:30-14:45
         Omar: meal 12:00-12:30, rest 10:15-10:30, rest 14:45-15:00
         Sara: meal 13:15-13:45, rest 09:15-09:30

   - Right: Mona's and Sara's rests aren't traded, since by README.md "nobody is moved for nothing".
     The trade changes no quarter hour's cover. With just the proposal's other four moves, every
     rule is kept and `--print` says "Every line is covered." Rule 16 of NOTES.md promises less than
     README.md does, since it only speaks of putting back one break.
   - Seen: "Move 6 breaks", among them "Mona: rest 10:15 to 09:15" and "Sara: rest 09:15 to 10:15".
     This happened on 1 of 3,200 random days.
2. **Two agents exchange lines for nothing.**
   - Input: Mona speaks Arabic and French. Omar and then Sara speak Arabic and English. All work
     09:45-10:15, with no breaks. The needs are `09:45,1,1,0` and `10:00,1,2,1`. Run `--print`.
   - Right: at 10:00, Mona goes to French, Omar stays on English and Sara stays on Arabic. By
     NOTES.md, an agent stays on their line until a short line wants them. That puts one on each
     line, just as the program's answer does.
   - Seen: at 10:00, Omar goes from English to Arabic while Sara goes from Arabic to English. Such
     an exchange was on 69 of 3,000 random days with 3 to 30 agents, and 44 of 200 with 50 or 80.
3. **She's told that the roster wasn't saved, though the file is just the day on her screen.**
   - Input: on the usual day, press Tab and `>`. Save the first copy over the roster. Press `u` and
     `q`. Or else, once the program is open, change Mona's meal to 12:15-12:45 in the file, and
     press Tab, `>` and `q`.
   - Right: it prints nothing and exits with 0. By rule 10, she's told just when the file lacks a
     move, and it lacks none.
   - Seen: the screen says "Not saved", and speaks of "your unsaved moves". `q` prints a roster
     that's the same as the file, says "it wasn't saved", and exits with 1.
4. **Of two equally good and equally near times, a proposal takes the later.**
   - Input: Mona and then Omar work 08:00-16:00 and speak Arabic. Her meal is 11:30-12:00, and his
     is 11:45-12:15. Arabic needs 2 at 12:00 and 12:15, and otherwise 1. Press `a`.
   - Right: by NOTES.md it prefers the nearest "and then the earlier", so his meal goes to 11:00.
     That's 45 minutes away, as 12:30 is, keeps every rule, and covers every line.
   - Seen: the one move is "Omar: meal 11:45 to 12:30". This happened on 32 of 3,200 random days.

### For the owner to decide
No rule forbids these. Each was seen, and could hurt.
- **Should `p` warn that the roster has changed?** On the usual day, press Tab and `1`. Take French
  from Mona in the file, and press `p` and `q`. The sheet is "ready for the printer" and says "Every
  line is covered", and nothing warns her. By the file, French is short for 30 minutes.
- **Should a move that she undid still count as hers?** Press Tab, `>` and `u`. A colleague then
  moves that meal to 14:00. `q` exits with 1, since the file "lacks 1 of your moves: Mona's meal at
  12:00", and prints a roster that would undo the colleague's move if she restored it.
- **Should `r` keep the cursor at its time?** An agent works 01:00-07:00, with a meal at 03:00 that
  leaves a shortage, on needs of 00:00-08:00. With the cursor at 05:00, `A` proposes nothing. Make
  the needs start at 20:00 the evening before, and press `r`. The cursor jumps to 20:00, so `A` now
  proposes moving the meal that's already been taken.

### What else was tried, with no bug found
All of it was through the built program, on a terminal or with `--print`.
- Those 3,200 tightly staffed days, each with `a` and Enter, against a separate model. There was no
  panic, no one move would have improved the day that was left, and no one break could be put back
  for free.
- CSV with unnamed columns, a heading of two lines or full of semicolons, every cell quoted, mixed
  line endings, blank lines first, and no last newline. A move and `u` left each byte as it was. A
  lone CR, a stray quote, a `sep=` line and the same roster twice in one file are refused.
- Files in other folders, the needs replaced by a rename, both folders replaced while open, and odd
  or 254-byte file names. A save keeps the file's mode, though a hard link keeps the old text. `p`
  says so if day-sheet.txt is a folder.
- Commands and Ctrl-C while the help is open, the help on 50 by 14, Arabic and function keys, and
  resizing with a message shown. Long, vowelled and Chinese names on a 24-hour day from 20:15, with
  a pinned prayer at midnight undone after the needs' hours changed.
