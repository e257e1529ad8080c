# Notes

## Rules that must always hold
1. A fill never changes a letter that I locked, its lock, a block, or anything outside what I marked.
2. A fill never repeats an entry, and every entry that it writes in is an allowed word, or can still
   become one along with the others. That goes by the words and the lowest score when I keep it.
3. If I'm told that a corner is impossible, it really is. If time ran out, I'm told that instead.
4. I can stop any search, and stopping it or rejecting its result leaves my grid as it was.
5. I can undo any change, and get back exactly what I had.
6. What I save opens again as it was, with each clue under the right number.
7. Saving my scores never changes a saved puzzle.
8. What I save opens again with the same lists, in the same order, and the same lowest score, unless
   my options say otherwise or I'm told what's missing.
9. Polishing never offers me something worse than I had. If I'm told that a fill is the best,
   there's no better one.
10. Every rule of fills holds for a polished one.
11. A score that I give during a fill stays, whether I keep the fill, reject it or stop the search.
12. Giving a score never writes in my grid. Only keeping a fill does.
13. A score that I give and save is in the scores file, and undoing it never touches a line that has
    changed elsewhere since. The very same score, saved elsewhere, doesn't change the line, so my
    undo may remove it.
14. A list that I load again counts only as it is now.

## Other rules
- A grid's sides are from 2 to 99, and can't be changed once it's saved.
- An entry has two or more squares. The starter list has no two-letter words. A square that's in no
  entry is never filled.
- A block replaces a letter that isn't locked, and is refused if it or its twin would cover one that
  is. A letter stays locked until both of its entries are unlocked.
- A marked block is shown as marked, but isn't counted. If only blocks are marked, a fill has
  nothing to do.
- There are two fill keys: one fills just the empty squares, and the other also replaces the marked
  letters that aren't locked. Polishing takes the second one's squares, or during a fill, that fill's.
- A fill writes only the marked squares. It leaves the entries that stick out of them so that
  allowed words can still complete them together.
- A theme entry needn't be in a word list. An entry that a fill writes nothing in is the setter's
  business, though the fill won't repeat it.
- Undo covers the grid, locks, clues, heading, scores, lowest score and loaded lists. Marks, the
  mirror and the cursor aren't steps to undo, and the history ends with the session.
- "Impossible" is about the entries through the squares to be filled, at their whole length. Trouble
  elsewhere doesn't count, though a fill tries for a while to leave the entries next door a word.
- Of two fills, the better has fewer near repeats, and then the higher scores from the weakest up.
  Only the entries that a fill writes in and completes are its own. An entry that the setter has
  twice makes two near repeats.
- Polishing starts from the better of the fill on offer and the setter's letters, which win a tie.
  Each later offer is strictly better. If a fill that was passed over is better, it's offered at once.
- With nothing on offer and no fill in the squares, the starting fill is the first that polishing
  finds.
- The setter's letters are only a fill if the entries that stick out can be completed. If they might
  be the one to beat, nothing is on offer until that's known.
- Polishing gives no thought to the entries next door, so it can leave one of them without a word.
- If the setter's letters are the best, the fill ends by itself, and the marks stay.
- Once a fill is being polished, Ctrl-F and Ctrl-R only search for longer, and don't find another.
- While a remembered list is missing, "Impossible", "the best" and "no other fill" all name it.
- While a fill is being looked for or is on offer, the cursor moves and words can be scored, but
  nothing else can be edited or saved. Ctrl-C and Ctrl-Z act as Esc.
- During a fill, `=` starts with the entry at the cursor as the grid shows it, or empty if that isn't
  complete. The score is a step of its own to undo, before that of keeping the fill.
- The search goes on while that prompt is open, and never closes it or changes its text. A fill that
  would end by itself waits for the prompt, since the score may change its verdict.
- After a score, the fill carries on in the same squares, with the marks and the cursor as they were.
  What's on offer stays if it's still allowed, and the panel's figures go by the new score, even for
  a starting fill that's no longer allowed.
- A score that rules out the fill on offer withdraws it, and the search looks for one like it.
  Meanwhile the last fill that was passed over, and is still allowed, is on offer. If an entry that
  sticks out has to be checked again, nothing is on offer until that's done.
- In polishing, a score ranks the setter's letters and every fill that was offered afresh, and the
  best of them goes on offer. The setter's letters win a tie, and then the fill that was showing.
- A word "can't go in" an entry if it has the wrong length, clashes with a letter that the fill has
  to keep, or is already an entry that the fill leaves alone.
- A fill that a score has ruled out is forgotten, so a later score doesn't bring it straight back.
- A score only gives the search a new time limit if it changes the offer or reopens a verdict.
- A score starts the search's ruling out again. So "the best" has to be shown anew, and "no other
  fill" goes back to "Here's a fill". Fills that were passed over still aren't found again.
- Only Enter, Esc and Ctrl-C end a prompt, and it has to be ended before saving or quitting. A
  signal loses the line that was being typed. In the grid, a paste or a key with Alt does nothing.
  A key that comes within 50 ms of Esc counts as that key with Alt.
- Shading follows the crossings but doesn't search, so an unshaded corner can still be impossible.
  Of entries that can't all be filled, the one with the fewest words is shaded red.
- Not every dead end has to be marked, so a suggestion far down a long list can turn the grid red.
- Of several crossings that are red, or that a suggestion completes as non-words, the first along
  the entry is named and the rest are counted.
- A word in a list has 2 to 99 letters from A to Z. Spaces and `-'.,!?` in it are dropped, and so
  is anything after a second semicolon. Other lines are skipped, and the setter is told how many.
- A later list's score replaces an earlier one's. The only list that's written to is the one that
  keeps the setter's scores, even if it's also loaded as a list or has a few other things in it.
- Giving a word the score that the setter had already given it is a step to undo, but doesn't
  disturb a fill.
- Saving after a score is undone puts back this session's earlier score for the word. If it gave
  none, the file gets back the score that it last had from elsewhere, or loses the line.
- A line that's been deleted, or has a new comment, has changed too. Once a save has found a line
  changed, undo and redo leave it alone until the word is scored again. They still change its score
  in this session.
- Loading a list, even the same one again, or changing the lowest score is unsaved work until it's
  saved or undone. Options aren't, but the next save keeps them.
- Lists are named from the folder that the puzzle is really in, if it's reached by a link. Links to
  a list are followed too, but one that leads out of the puzzle's folder keeps its own name. A list
  that's loaded twice, by any names, is named once, and its scores count, in its later place.
- A list that has lost all of its words fails to load, so what it gave before stays.
- A remembered name that now leads to a pipe or a device is kept, and never opened.
- The scores file is the setter's and not the puzzle's, so it isn't remembered.
- A rescued puzzle names its lists from the working folder, where it's put.
- A clue belongs to its answer, so it needs a complete entry. If the answer leaves the grid, its
  clue is saved under "Spare clues" in case it comes back. Repeated entries share a clue.
- There's no "save as". If the folder for the puzzle or the scores doesn't exist, the program names
  it and won't start. For a link, that's the folder that it leads into.
- The puzzle and the scores are saved through any link that leads to them, and the link stays.
- A puzzle file only opens if saving it again would lose nothing but spacing, and how its word
  settings are laid out.
- Saving over a puzzle that something else has changed, or quitting with unsaved work, takes a
  second press.
- After Ctrl-C, a signal or a lost terminal, new scores are saved, and an unsaved puzzle goes in
  rescued-puzzle-N.txt in the working folder. If that can't be written, the puzzle is printed.
- A save that fails says that Ctrl-C quits and leaves a rescued copy. Until a save succeeds, it
  leaves one even if nothing has changed.
