# Reviews

## 2027-01-06, at 9520048
Two narrow bugs. No fill broke a rule, no verdict was wrong, and nothing panicked.

### What I tried
All of it was by keys, in the built program on a terminal.
- 1,647 random puzzles of up to 5 by 5, with locks, marks, entries that stick out and near repeats.
  Each got a random mix of filling, polishing and scoring, and its offers, figures and verdicts were
  compared with a separate search of every fill. The saved files were checked too.
- 160 fills of 15 by 15 grids, whole and in boxes, with ten scores each and a short time limit.
- Grids of 21 by 21 and 99 by 99 with a list of 600,000 lines. No key took over 0.6 s.
- Stray keys and a paste in the score prompt, four signals during a fill, and a lost terminal.
- Puzzles that were cut short, edited by hand, replaced while open or reached by a link. Odd names
  for lists and folders, odd scores files, and two sessions with one scores file.

### Bugs
**1. A score isn't saved, with no warning, if it's the one that the word had at the start and the
scores file has changed since.**
- Input: my-words.txt has `CAT;60`. In that folder, start `crossword a.txt` and `crossword b.txt`.
  In b, give `cat;0` with `=`, and press Ctrl-S. Then in a, give `cat;60`, and press Ctrl-S and
  Ctrl-Q. Changing the line to `CAT;0` by hand does as well as session b.
- Right: the file has `CAT;60`, the last score given and saved. README.md says that the scores you
  give with `=` are saved there.
- Seen: "CAT scores 60.", "Saved a.txt.", and a quit with no warning. The file still has `CAT;0`,
  so CAT is banned in the next session.

**2. Scoring an unrelated word can take a polished fill off offer, and Enter then does nothing.**
- Input: `--size 19x2 --no-starter`, with a list of `ABABABABABABABABABA;90`,
  `CBDBEBFBGBHBIBJBKBL`, the nine words AC to AK and the ten words CO to LO. Type this grid, mark
  its top row and press Ctrl-P. At "This is the best fill", give `zebra;60`, and press Enter again.

      ABABABABABABABABABA
      .#.#.#.#.#.#.#.#.#.

- Right: the fill stays on offer, and that Enter keeps it, as in the ticket's case 6. README.md says
  that it stays unless the score rules it out, or makes your letters or an earlier offer the one to
  beat. ZEBRA fits no entry, and the typed letters had already been ruled out.
- Seen: the offer goes for about two seconds, and the Enter is ignored without a word, so the fill
  isn't kept. With eight down entries in place of ten, the offer stays. NOTES.md can be read to
  allow this wait, but README.md can't.

### For the owner to decide
Each of these was seen, and may be deliberate.
- **Loading a list again doesn't drop a word that you've deleted from it.** Start with `cat;90` and
  `dog;10`, delete CAT's line, and load the list with Ctrl-O. It says "Loaded 1 word", and Ctrl-F
  still offers CAT. Loading my-words.txt again likewise ignores a score that was changed by hand.
- **A later list with no scores lifts an earlier list's bans.** After `cat;0` in one list and plain
  `cat` in the next, CAT scores 50 and is offered.
- **"The best" fill can leave the grid next door unfillable.** Take the rows `..#`, `#..` and `##.`,
  the top one marked, and `ab;90`, `cd;40`, `bx`, `do`, `on` and `no`. Ctrl-F offers DO. Ctrl-P
  calls AB the best, though 2 Down must then be BX, and no word starts with X.
- **Ctrl-Q drops a fill that's on offer without asking,** even a polished one, if all else is saved.
  If it isn't, the warning says "^S saves them", but Ctrl-S is refused during a fill.
- **`--words` on a saved puzzle forgets its lists at the next save,** with no warning, and turns
  its starter list back on.
- **A puzzle that's cut short after its solution can open with no warning,** without its locks,
  lists or spare clues. `Lowest score: 55` cut by a digit opens too.
- **A clue that's mended by hand stops the puzzle opening** if it has a tab, or two spaces after its
  number. The message gives the line, but not what's wrong with it.
- **A signal loses the clue that's being typed,** and **Esc with another key right after it** does
  nothing. NOTES.md gives both.
- **A long suggestion is cut short,** as in `COUNTERREVOLUTIONI…` for a 21-letter entry.

## 2027-01-06, a second review, at af656d0
One more narrow bug, which loses a saved score. The code is the same as above, so this review looked
at editing, clues, undo, shading, suggestions, word lists and how long a verdict takes.

### What I tried
All of it was by keys, in the built program on a terminal. The first three found nothing wrong.
- 600 sessions of 240 random actions: letters, blocks, mirrors, locks, clues, scores, undo and redo.
  The clues had odd Unicode, or looked like the file's own lines. Each save was compared with a
  separate model, and the last was opened again.
- 3,964 random grids of up to 5 by 4. The shading, the small letters, and each suggestion's score,
  room and `dead` mark were compared with a separate solver. Room and the yellow and orange shades
  were only compared where nothing was red.
- 500 sessions of random keys and bytes, with the terminal resized between 0 by 0 and 400 by 200.
  Nothing panicked, and every saved or rescued puzzle opened.
- 120 fills of a 15 by 15 with awkward letters in one corner, mostly impossible. Each was settled
  within 1.5 s. I also polished corners alone and together, and filled from too short a list.
- Lists in other formats and encodings, 25 lists at once, a scores file of 600,000 lines, and a clue
  of 300,000 characters.

### Bugs
**1. Undoing a saved score erases a later score that was given elsewhere, with no warning.** The
first review's bug 1 fails to write a score. This one deletes a score that was written.
- Input: in an empty folder, start `crossword a.txt` and `crossword b.txt`. In a, give `cat;70` with
  `=`, and press Ctrl-S. In b, give `cat;0`, and press Ctrl-S, so my-words.txt has `CAT;0`. Then in
  a, press Ctrl-Z and Ctrl-S.
- Right: the file still has `CAT;0`, or the setter is warned. Only the 70 was undone, and README.md
  says that the scores you give with `=` are saved there.
- Seen: "Saved a.txt.", and my-words.txt is empty. Another Ctrl-S in b says "Saved b.txt." but
  doesn't put the ban back, and b quits with no warning. In the next session CAT is allowed, at 60.
  With one session, a line that was changed by hand to `cat;0;overused` is deleted in the same way.

### For the owner to decide
Each of these was seen, and may be deliberate.
- **Suggestions ignore a crossing that's already red, and placing one can hide it.** With the rows
  `...`, `Q#.` and `Z..`, 1 Across says "752 of 767 fit", and gives ACT a room of 23, though 1 Down
  has no word. Enter makes AQZ, and the red goes. README.md's *room* has no such exception.
- **A letter that a lock refuses shifts the rest of the word.** Lock AMBER down the middle of a 5 by
  5, and type `ocean` on the top row. It gives `OCAN.`, and the next letter wipes the warning.
  Likewise, typing past an entry's end replaces its last letter, so `hearts` gives HEARS.
- **A key that's meant for a fill goes to the grid if the fill has just ended by itself.** In a 5 by
  5, type `jazzy!`, and then Down, Ctrl-F and Enter at once. The Enter wipes "Impossible" and writes
  the suggestion AGREE.
- **Two corners can take far longer to polish than each does alone.** With four rows of `....#....`
  and the starter list, either half is called the best in under 0.4 s. Together they ran out of
  time at five minutes. Two corners of a 15 by 15 took 0.8 s and 0.3 s, and together over 40 s.
- **Having too few words is slow to be called impossible.** With three-letter entries that cross
  nothing, 11 entries and 10 words took 24 s. 13 and 12 ran out of time at five minutes, and said so.
- **The panel can know of a dead entry that the grid doesn't shade.** A new `--size 9` says "No word
  fits the crossings", with all 262 words `dead`, and no square is shaded. NOTES.md allows it.
- **A list in another layout loads as nonsense, with no line skipped.** `cat,dog,emu` gives
  CATDOGEMU, `ant`, a tab and `insect` gives ANTINSECT, and the heading `-- Animals --` is a word.
  Within one list, `he'll;50` lifts an earlier `hell;0`. And `cat;` is skipped, not scored 50.
- **Nothing mentions a rescued copy at the next start.** It's only named on the way out, which a
  setter who has lost the terminal won't see.
- **With 600,000 lines loaded, each new word given with `=` holds about 3 MB.** 200 words of 15
  letters took the program from 110 MB to 760 MB.
