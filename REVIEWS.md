# Reviews

## 2027-01-08, of 3df80f9
Two bugs were found. The cases start from this roster, unless they say otherwise. The needs are for
08:00-16:00, with one on Arabic all day, and one on French at 12:00-12:30.

    agent,activity,from,to,languages,window_from,window_to
    Mona,shift,08:00,16:00,Arabic French,,
    Mona,meal,12:00,12:30,,,
    Omar,shift,08:00,16:00,Arabic,,
    Omar,meal,13:00,13:30,,,
    Sara,shift,08:00,16:00,Arabic,,

### Bugs
1. **Once the roster's rows are sorted, `r` silently forgets her pins, her undo history and which
   breaks she moved.**
   - Input: press Tab, `>` and `x`, so that Mona's meal is saved at 12:15 and pinned. Reverse the
     rows below the heading, changing no cell. Press `r`, `u`, `a` and Esc. Save the first copy over
     the roster, and press `q`. Just exchanging the rows of one agent's two breaks loses undo too.
   - Right: the shifts and breaks are still those on the screen, so by NOTES.md the history stays,
     and by README.md the pins do too. `u` puts the meal back. If she skips the `u`, `a` leaves the
     meal alone (rule 12), and `q` says that the file lacks her move and exits with 1 (rule 10).
   - Seen: `r` says only "Loaded the roster and the needs again." `u` says "There's nothing to
     undo." `a` proposes "Mona: meal 12:15 to 12:30", the break that she pinned. `q` prints nothing
     and exits with 0, though her move is lost.
2. **Quitting says that her moves can't be found in a good roster that has them.**
   - Input: press Tab and `>`. Outside the program, add needs for 16:00-17:00, and change the end of
     Sara's shift in the saved roster to 17:00. Press `q`.
   - Right: it prints nothing and exits with 0, as it does if `r` comes first. The two files load,
     and the roster has the meal at 12:15. By rule 10, she's told just when the file lacks a move.
   - Seen: it exits with 1 and says "your moves can't be found in the file", since "08:00-17:00
     isn't within the needs' hours, 08:00-16:00". The roster that it prints for her has Sara's old
     shift, so restoring it would lose that edit.

### For the owner to decide
README.md or NOTES.md allows each of these. Each was seen, and could hurt.
- **Should `r` keep pins, or say that it dropped them?** Pin Mona's meal, add a shift for a new
  agent, and press `r`. Nothing is said of the pin, and `a` proposes moving that meal.
- **Should her moves still be looked for after such an `r`?** Move the meal, add the new agent, and
  press `r`. If the first copy is then saved over the roster, `q` says nothing and exits with 0.
- **Should a lost swap of an agent's two like breaks be reported?** Give Mona half an hour's
  coaching at 10:00 and another at 14:00, with "with Hala" and "with Samir" in a column of notes.
  Swap them, and save the older copy over the roster. Each session is back at the wrong time, but
  `q` says nothing. Nor does `r` name that swap when it drops it unsaved.
- **Should two Arabic spellings of a name be one agent, or bring a warning?** A shift for أحمد and
  another for احمد, which differ by a hamza, let one man cover two lines: "Every line is covered."

The bilingual limit on proposals and the refusal in NOTES.md's open question are as described.

### What else was tried, with no bug found
All of it was through the built program, on a terminal or with `--print`.
- 167 random days, nights included, with 12 commands each, against a separate model that tries every
  assignment and every pair of moves. They had 171 swaps and 192 proposals, among steps, offers,
  pins, `A`, `u` and `r`. The messages' figures, the saved rosters and the sheets' totals agreed.
- Files with a BOM, CRLF, semicolons, tabs, blank rows, quotes, formulas, seconds, Arabic names, and
  notes of several lines that look like rows. Repeated columns and a row cut short are refused.
- A roster behind a symbolic link, deleted while open, or open in two programs, and day-sheet.txt as
  a link to it. `--print` into itself and into a full disk. Signals, pasted text, keys in one burst,
  scrolling a second proposal, and screens from 0 by 0 to 600 by 300.
- 200, 2,000 and 8,000 agents with five breaks each. With 2,000, every key took under a second. The
  slowest were `r` and `q` after a proposal of 22,413 moves for 8,000, at 12 to 16 s.
