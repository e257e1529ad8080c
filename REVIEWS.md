# Reviews

## 2027-01-06, at 9520048
Two narrow bugs. No fill broke a rule, no verdict was wrong, and nothing panicked.

### What I tried
All of it was by keys, in the built program on a terminal.
- 1,647 random puzzles of up to 5 by 5, with locks, marks, entries that stick out and near repeats.
  Each got a random mix of filling, polishing and scoring, and its offers, figures and verdicts were
  compared with a separate search of every fill. The saved files were checked too.
- 160 fills of 15 by 15 grids, whole and in boxes, with ten scores each and a short time limit.
- Grids of 21 by 21 and 99 by 99 with a list of 600,000 lines. No key took over 0.6 s.
- Stray keys and a paste in the score prompt, four signals during a fill, and a lost terminal.
- Puzzles that were cut short, edited by hand, replaced while open or reached by a link. Odd names
  for lists and folders, odd scores files, and two sessions with one scores file.

### Bugs
**1. A score isn't saved, with no warning, if it's the one that the word had at the start and the
scores file has changed since.**
- Input: my-words.txt has `CAT;60`. In that folder, start `crossword a.txt` and `crossword b.txt`.
  In b, give `cat;0` with `=`, and press Ctrl-S. Then in a, give `cat;60`, and press Ctrl-S and
  Ctrl-Q. Changing the line to `CAT;0` by hand does as well as session b.
- Right: the file has `CAT;60`, the last score given and saved. README.md says that the scores you
  give with `=` are saved there.
- Seen: "CAT scores 60.", "Saved a.txt.", and a quit with no warning. The file still has `CAT;0`,
  so CAT is banned in the next session.

**2. Scoring an unrelated word can take a polished fill off offer, and Enter then does nothing.**
- Input: `--size 19x2 --no-starter`, with a list of `ABABABABABABABABABA;90`,
  `CBDBEBFBGBHBIBJBKBL`, the nine words AC to AK and the ten words CO to LO. Type this grid, mark
  its top row and press Ctrl-P. At "This is the best fill", give `zebra;60`, and press Enter again.

      ABABABABABABABABABA
      .#.#.#.#.#.#.#.#.#.

- Right: the fill stays on offer, and that Enter keeps it, as in the ticket's case 6. README.md says
  that it stays unless the score rules it out, or makes your letters or an earlier offer the one to
  beat. ZEBRA fits no entry, and the typed letters had already been ruled out.
- Seen: the offer goes for about two seconds, and the Enter is ignored without a word, so the fill
  isn't kept. With eight down entries in place of ten, the offer stays. NOTES.md can be read to
  allow this wait, but README.md can't.

### For the owner to decide
Each of these was seen, and may be deliberate.
- **Loading a list again doesn't drop a word that you've deleted from it.** Start with `cat;90` and
  `dog;10`, delete CAT's line, and load the list with Ctrl-O. It says "Loaded 1 word", and Ctrl-F
  still offers CAT. Loading my-words.txt again likewise ignores a score that was changed by hand.
- **A later list with no scores lifts an earlier list's bans.** After `cat;0` in one list and plain
  `cat` in the next, CAT scores 50 and is offered.
- **"The best" fill can leave the grid next door unfillable.** Take the rows `..#`, `#..` and `##.`,
  the top one marked, and `ab;90`, `cd;40`, `bx`, `do`, `on` and `no`. Ctrl-F offers DO. Ctrl-P
  calls AB the best, though 2 Down must then be BX, and no word starts with X.
- **Ctrl-Q drops a fill that's on offer without asking,** even a polished one, if all else is saved.
  If it isn't, the warning says "^S saves them", but Ctrl-S is refused during a fill.
- **`--words` on a saved puzzle forgets its lists at the next save,** with no warning, and turns
  its starter list back on.
- **A puzzle that's cut short after its solution can open with no warning,** without its locks,
  lists or spare clues. `Lowest score: 55` cut by a digit opens too.
- **A clue that's mended by hand stops the puzzle opening** if it has a tab, or two spaces after its
  number. The message gives the line, but not what's wrong with it.
- **A signal loses the clue that's being typed,** and **Esc with another key right after it** does
  nothing. NOTES.md gives both.
- **A long suggestion is cut short,** as in `COUNTERREVOLUTIONI…` for a 21-letter entry.
