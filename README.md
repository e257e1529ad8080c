# Crossword Setter's Workbench

This is a full-screen terminal program for setting crosswords. You type in your theme entries and
place the blocks, and it helps you with the rest of the grid. It shades the squares where choices
are running thin, ranks the words for the current entry, and fills any region that you mark. You
then write the clues, and it saves the numbered puzzle as plain text.

## A first puzzle
Build the program, and start a 5 by 5:

    stet build -o tmp/crossword
    cd tmp
    ./crossword mini.txt --size 5

1. Type `piano!`. That writes the theme entry at 1 Across, and the `!` locks it.
2. Press Ctrl-F. The panel says "Here's a fill.", and the grid shows it. Press Enter to keep it.
3. Press `'`, type `It has 88 keys`, and press Enter. The program asks for the next clue, so press
   Esc to leave the rest for later.
4. Press Ctrl-S to save, and Ctrl-Q to quit.

mini.txt now has an empty numbered grid, and then the clues, starting with `1. It has 88 keys (5)`.
After those comes the solution:

    Solution:
    PIANO
    ADIOS
    RADII
    THESE
    SORER

Run `./crossword mini.txt` to carry on with it. With no arguments, the program opens puzzle.txt, or
starts it at 15 by 15. In a grid of that size, you place blocks with `.` before you ask for a fill,
and can mark one corner to fill at a time. `./crossword --help` lists the other options.

## Keys
Press `?` in the program for this list.

| Key | What it does |
|-|-|
| a to z, Backspace, Delete | Type and erase. Ctrl-H is Backspace too |
| Arrows, Space, Tab, Shift-Tab | Move, turn across or down, and go to the next or previous entry |
| `.` or `#` | Add or remove a block |
| `%` | Mirror blocks by a half turn, left to right, or not at all |
| `!` | Lock or unlock the entry |
| `[` `]`, Page Up, Page Down, Enter | Select a suggestion, and place it |
| `,` | Mark a box: once at one corner, and again at the opposite one |
| `;` and Esc | Mark or unmark the entry, and clear all marks |
| Ctrl-F | Fill the marked empty squares, or the whole grid's if none is marked |
| Ctrl-R | The same, but also replace letters that aren't locked |
| Ctrl-P | Polish, which is to look for the best fill of the squares that Ctrl-R would refill |
| Enter, Esc, Ctrl-F during a fill | Keep it, stop or reject it, and find another or search for longer |
| Ctrl-P during a fill | Polish it in the same squares, or polish for longer |
| `=` during a fill | Score or add a word, and carry on with the fill |
| `=` and `>` | Score or add a word, and set the lowest score that's allowed |
| Ctrl-O | Load a word list. A leading `~/` is your home folder |
| `'`, Ctrl-T, Ctrl-A | Write the entry's clue, the title and the author |
| Ctrl-Z, Ctrl-Y | Undo and redo |
| Ctrl-S, Ctrl-Q | Save and quit |

## What's proved, checked and tested
The compiler proves these rules for every grid and every list of words:
- **Locks.** No edit, suggestion or fill changes a locked letter or takes its lock off. Locking or
  unlocking an entry changes no letter, and no other entry's locks. Locks don't hold back undo or
  redo.
- **Undo.** Every change to the grid, the clues or the words keeps the version before it, and undo
  brings back exactly that version.
- **Numbering.** The entries are exactly the runs of two or more squares between blocks or edges,
  numbered in reading order. Printing the numbers is only tested.
- **Where a fill writes.** It writes in the marked squares that are empty, or with Ctrl-R in those
  that aren't locked, and nowhere else. It skips a square that's in no entry. With no marks, the
  whole grid counts as marked. A box covers just the squares between its corners. Keeping track of
  the marks is only tested.
- **Keeping a fill.** A fill that you keep was checked against the grid, the words and the lowest
  score that you have at that moment. Searching, stopping and rejecting leave the puzzle and the
  undo history as they were.
- **Scoring during a fill.** It leaves the grid, the clues, the marks and the cursor as they were,
  and the fill goes on in the same squares. Your score stays whether you keep the fill, reject it
  or stop the search. That the fill then uses that score, and that it's saved, are only tested.
- **"Impossible".** It's only said if there's no way to give the entries through those squares
  allowed words that differ from each other and from the other complete entries. It's never said
  just because time ran out. The proof doesn't cover which entry the message blames, and doesn't say
  that a search ever finishes.
- **"The best".** A fill is only called the best if no allowed fill of those squares would beat its
  *figures*, which are its near repeats and its scores. The verdict "Your letters are the best"
  is only tested.
- **Better offers.** Until you give a score, each fill that polishing offers has better figures than
  the last. It's only tested that polishing starts from the better of your letters and the fill on
  offer.

Every fill, polished or not, is checked before it's shown. It's proved that the check can't be
skipped, and that a fill which passes it keeps these rules:
- Each entry that it completes is an allowed word that's nowhere else in the grid.
- The entries that it writes in but leaves unfinished can all be completed together, with different
  allowed words.

That the search's fills pass the check is only tested. One that didn't would cause an internal error
(a panic), and wouldn't be shown.

The proofs take the loaded words and an offer's figures as given. They don't cover the keys, the
screen, the files or anything that panics. So the rest is only tested:
- **The keys and the screen.** Random puzzles of up to 7 by 6 are locked, marked and filled by the
  keys, and the verdict on the screen is compared with trying every word. On over a thousand small
  grids, "no other fill" comes only after each one was offered.
- **Polishing.** On random puzzles of up to 5 by 5, each offer and the verdict are compared with
  trying every fill. Two 15 by 15 grids lose their near repeats, and all or many of their weakest
  entries, within the usual 20 seconds. Tests also cover working out an offer's figures, and finding
  the other entries that count towards its near repeats.
- **The offer after a score.** Words are scored, banned and added during random fills of up to 5 by
  5, and each offer and the verdict are compared with trying every fill. Scoring a word that fits no
  entry never takes the fill off offer.
- **Lists and scores.** The right words and scores stay loaded as lists are edited and loaded again
  at random. Each save of the scores is checked as two sessions and an editor give, undo and redo
  scores at random. Saving scores never changes a saved puzzle.
- **Saving and opening.** Grids with sides from 2 to 99 open again with each clue at its answer's
  number. A saved or rescued puzzle opens with the same lists, in order, and the same lowest score.
  A crash, a power cut or a failing disk during a save leaves the old puzzle or the new one.
- **Shading and suggestions.** Tests cover the shading, the ranking, which words are marked `dead`,
  and which square mirrors which. Red crossings are named, and so are those that a suggestion
  completes as non-words.
- **Size.** With half a million words loaded, a search can be stopped, and the largest grid can be
  filled and polished.

To check all of this, run `stet prove --thorough` and then `stet test --thorough --scripts`.

## Things that can trip you up
- If a lock refuses a letter, the cursor doesn't move on, so the rest of the word that you're typing
  is shifted.
- Ctrl-Q drops a fill that's on offer, so keep it and save first. A signal, such as from closing the
  terminal, loses the clue or other answer that you're typing.
- A later word list lifts an earlier one's ban. A list needs a line for each word, since
  `cat,dog,emu` loads as one word.
- If you open a puzzle with `--words`, those lists replace its own at the next save.
- Polishing can leave an entry next door without a word. Corners polish far faster one at a time
  than together.
- If you edit a saved puzzle, a tab in a clue, or two spaces after its number, stops it opening.

## The screen
An empty square is a yellow `-` if an entry through it has 15 words or fewer left, an orange `=` at
3 or fewer, and a red `!` at none. A gray `:` is a long run that nothing fits, and probably needs a
block. A small letter is the only one that fits there.

Beside each suggestion are its score and its *room*, which is the number of words that it leaves its
tightest crossing. Words are ranked by both. One that's seen to leave some entry with nothing is
marked `dead`, and listed last. The best words are tried out in the grid to find those, but a long
list isn't tried to its end.

Room only counts the crossings at the entry's empty squares. It leaves out one that already has no
word, whether that's red or gray, and so do the `dead` marks and the count of words that fit. The
panel names a red one. If placing a suggestion completes a crossing that isn't an allowed word, it's
still placed, and you're told which.

## Polishing
Ctrl-F offers the first fill that it finds, and Ctrl-P looks for the best. A fill's own entries are
those that it writes in and completes. Of two fills, the better is:
1. The one with fewer *near repeats*. Those are pairs of complete entries anywhere in the grid, at
   least one of them the fill's own. The shorter has three letters or more, and the longer is the
   same with S, ES, ED or ING added, or with D after a final E. That goes by spelling alone, so NEW
   and NEWS count, while RUN and RUNNING, or BAKE and BAKING, don't.
2. Then, with the scores of its own entries listed from the weakest up, the one that's higher at
   the first difference. So 50, 50, 50 beats 40, 90, 90.

Polishing starts from the better of the fill on offer and your own letters, if they're an allowed
fill. Yours win a tie. The grid shows the best so far, which Enter keeps and Esc rejects. It only
says that a fill is the best once it has ruled out every better one, which it can often do for a
corner and seldom for a whole grid. If time runs out first, Ctrl-P or Ctrl-F carries on.

For any fill on offer, the panel names the near repeats, and gives the weakest score and how many
entries have it. While polishing, it also gives those for the fill that it started from.

## Word lists
About 12,000 words are built in, unless you pass `--no-starter`. Load your own with `--words FILE`,
as many times as you like, or with Ctrl-O. A list has a line such as `ice cream;60` for each word.
Scores run from 0, which bans a word, to 100, and are 50 if they're left out. A later list's score
replaces an earlier one's.

Loading a list again, by any of its names, replaces all that it gave before. A word that has left it
takes the score that the other lists give it, or goes if none has it. The other lists aren't read
again. It's one step to undo, and a load that fails changes nothing.

## Your own scores
The scores that you give with `=` are saved in my-words.txt, or the file that `--scores` names.
They're only read at the start, and override every list, even their own file if you load that with
Ctrl-O. The file is yours and not the puzzle's, so if you open a puzzle from another folder, pass
`--scores` to use the same one.

That file is refused if ten or more of its lines are neither blank nor words, and those outnumber
its words, as they do in any saved puzzle. The program then won't start. If the file has become so
by the time of a save, it's left alone, and you're told that the scores weren't saved.

Several sessions can share the scores file, and you can edit it by hand. A score that you give is
written at the next save, even if the word already had it, and other words' lines stay as they are.
Undo and redo reach the file at the next save too. But if the word's line has changed elsewhere
since this session saved it, they leave it alone, and the save names the word. The very same score,
saved elsewhere, doesn't change the line, so it goes if you undo yours.

## The saved puzzle
A saved puzzle is plain text: an empty numbered grid, the clues, and then the solution. The program
opens the same file to carry on, so you can mend a clue in it by hand.

It also remembers its words, in lines that you can edit. They're left out for the starter list
alone with a lowest score of 1.

    Lowest score: 55
    Starter list: off
    Word list: lists/animals.txt
    Word list: /usr/share/dict/words

Opening the puzzle loads those lists afresh, in that order. `--min-score` overrides its score, and
with `--words` or `--no-starter` the command line alone chooses the lists.

A list in or below the puzzle's folder is named from there, so you can move the folder whole. Any
other has its full path. A name that wouldn't survive as a line is quoted as in JSON. A pipe or a
device is never remembered, nor opened because a puzzle names it. If a list can't be loaded, the
puzzle opens and says which, and saving keeps its name. Until it's loaded, "Impossible", "the best"
and "no other fill" all say that they were judged without that list.

## Scoring during a fill
`=` works at any point of a fill, and starts with the entry at the cursor as it's shown. The fill
carries on by the new score, which stays whether you keep the fill or not. It's a step of its own to
undo, once the fill is over.

The fill on offer stays unless the score rules it out, or in polishing, makes your letters or an
earlier offer the one to beat. The search then looks for a fill like the one you were reading.

A score for a word that fits none of the fill's entries, counting those that stick out, never takes
the offer away. Other scores can leave nothing on offer for a while, and Enter then says that
nothing was kept. There's a wait:
- If the score rules out the fill on offer, until an earlier one is checked or a new one is found.
- If it bans a word that was to complete an entry that sticks out, until another way is found.
- In polishing, if your letters or an earlier offer may now be the one to beat, until it's known
  whether the entries that stick out of them can be completed. Once your letters have been ruled
  out, they're only checked again if you allow a word that matches them.

Those checks are usually instant, but can take as long as any search. A new score can also turn
"This is the best fill" back to "Polishing" for a while, but Enter still keeps the fill on offer.
