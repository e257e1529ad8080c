# Notes

## Rules that must always hold
1. A fill, polished or not, never changes a letter that I locked, its lock, a block, or anything
   outside what I marked.
2. A fill never repeats an entry. Every entry that it writes in is an allowed word, or can still
   become one along with the others. That goes by the words and the lowest score when I keep it.
3. If I'm told that a corner is impossible, it really is. If time ran out, I'm told that instead.
4. Polishing never offers me something worse than I had. If I'm told that a fill is the best,
   there's no better one.
5. I can stop any search, and stopping it or rejecting its result leaves my grid as it was.
6. I can undo any change, and get back exactly what I had.
7. What I save opens again as it was, with each clue under the right number. It has the same lists,
   in the same order, and the same lowest score, unless my options say otherwise or I'm told what's
   missing.
8. A list that I load again counts only as it is now.
9. Giving a score never writes in my grid, and saving my scores never changes a saved puzzle.
10. A score that I give during a fill stays, whether I keep the fill, reject it or stop the search.
11. A score that I give and save is in the scores file, and undoing it never touches a line that has
    changed elsewhere since. The very same score, saved elsewhere, doesn't change the line, so my
    undo may remove it.

## Other rules
These are the ones that neither SPEC.md nor README.md gives.

### Editing
- A grid's sides are from 2 to 99, and can't be changed once it's saved.
- A block replaces a letter that isn't locked, and is refused if it or its twin would cover one that
  is. A letter stays locked until both of its entries are unlocked.
- Undo covers the grid, locks, clues, heading, scores, lowest score and loaded lists. Marks, the
  mirror and the cursor aren't steps to undo, and the history ends with the session.
- A clue belongs to its answer, so it needs a complete entry. If the answer leaves the grid, its
  clue is saved under "Spare clues" in case it comes back. Repeated entries share a clue.
- Only Enter, Esc and Ctrl-C end a prompt, and it has to be ended before saving or quitting.
- In the grid, a paste or a key with Alt does nothing. A key that comes within 50 ms of Esc counts
  as that key with Alt.

### Shading and suggestions
- Shading follows the crossings but doesn't search, so an unshaded corner can still be impossible.
  Of entries that can't all be filled, the one with the fewest words is shaded red.
- Of several crossings that are red, or that a suggestion completes as non-words, the first along
  the entry is named and the rest are counted.

### Filling and polishing
- A marked block is shown as marked, but isn't counted. If only blocks are marked, a fill has
  nothing to do.
- An entry that a fill writes nothing in is the setter's business, so a theme entry needn't be in a
  list. Trouble in such an entry never makes a corner impossible, though a fill that isn't being
  polished tries for a while to leave the entries next door a word.
- During a fill, the cursor moves and words can be scored, but nothing else can be edited or saved.
  Ctrl-C and Ctrl-Z act as Esc.
- An entry that the setter has twice makes two near repeats.
- The setter's letters are only a fill if the entries that stick out can be completed. If they might
  be the one to beat, nothing is on offer until that's known. If they're the best, the fill ends by
  itself, and the marks stay.
- If polishing has no fill to start from, it starts from the first that it finds. If one that was
  passed over is better than its start, that's offered at once.
- Once a fill is being polished, Ctrl-F and Ctrl-R only search for longer, and don't find another.

### Scoring during a fill
- `=` starts empty if the entry at the cursor isn't complete. The search goes on behind that prompt,
  and never closes it or changes its text. A fill that would end by itself waits for the prompt,
  since the score may change its verdict.
- The panel's figures go by the new score, even for a starting fill that's no longer allowed.
- A fill that a score rules out is forgotten, so a later score doesn't bring it straight back. While
  the search looks for one like it, the last that was passed over, and is still allowed, is on
  offer.
- In polishing, a score ranks the setter's letters and every fill that was offered afresh, and the
  best of them goes on offer. The setter's letters win a tie, and then the fill that was showing.
- A word doesn't fit a fill's entry if it has the wrong length, clashes with a letter that the fill
  has to keep, or is already an entry that the fill leaves alone.
- A score starts the search's ruling out again, so "no other fill" goes back to "Here's a fill", but
  fills that were passed over still aren't found again. The search only gets a new time limit if the
  score changes the offer or reopens a verdict.
- Giving a word the score that the setter had already given it is a step to undo, but doesn't
  disturb a fill.

### Lists and scores
- A word in a list has 2 to 99 letters from A to Z. Spaces and `-'.,!?` in it are dropped, and so
  is anything after a second semicolon. Other lines are skipped, and the setter is told how many.
- The starter list has no two-letter words.
- A list with no words fails to load, so anything that it gave before stays.
- Loading a list, even the same one again, or changing the lowest score is unsaved work until it's
  saved or undone. Options aren't, but the next save keeps them.
- Lists are named from the folder that the puzzle is really in, if it's reached by a link, and a
  rescued puzzle's from the working folder. Links to a list are followed too, but one that leads out
  of the puzzle's folder keeps its own name. A list that's loaded twice, by any names, is named
  once, and its scores count, in its later place.
- The only list that's written to is the one that keeps the setter's scores, even if it's also
  loaded as a list or has a few other things in it.
- Saving after a score is undone puts back this session's earlier score for the word. If it gave
  none, the file gets back the score that it last had from elsewhere, or loses the line.
- A score's line has also changed if it's been deleted, or has a new comment. Once a save has found
  it changed, undo and redo leave it alone until the word is scored again. They still change its
  score in this session.

### Saving and quitting
- There's no "save as". If the folder for the puzzle or the scores doesn't exist, the program names
  it and won't start. Both are saved through any link that leads to them, and the link stays, so the
  folder that counts is the one that it leads into.
- A puzzle file only opens if saving it again would lose nothing but spacing, and how its word
  settings are laid out.
- Saving over a puzzle that something else has changed, or quitting with unsaved work, takes a
  second press.
- After Ctrl-C, a signal or a lost terminal, new scores are saved, and an unsaved puzzle goes in
  rescued-puzzle-N.txt in the working folder. If that can't be written, the puzzle is printed.
- A save that fails says that Ctrl-C quits and leaves a rescued copy. Until a save succeeds, it
  leaves one even if nothing has changed.
