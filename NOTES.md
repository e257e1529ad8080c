# Notes

## Open questions
- **What may a fill replace?** The spec protects only locked letters. There are two keys: one fills
  just the empty squares, and the other also replaces the marked letters that aren't locked.
- **What about an entry that sticks out of the marked region?** A fill writes only the marked
  squares, and leaves such an entry so that an allowed word can still complete it.
- **Does a theme entry have to be in a word list?** No. An entry that a fill writes nothing in is
  the setter's business, though the fill won't repeat it.

## Rules that must always hold
1. A fill never changes a letter that I locked, a block, or anything outside what I marked.
2. A fill never repeats an entry, and every entry that it writes in is an allowed word, or can still
   become one.
3. If I'm told that a corner is impossible, it really is. If time ran out, I'm told that instead.
4. I can stop any search, and stopping it or rejecting its result leaves my grid as it was.
5. I can undo any change, and get back exactly what I had.
6. What I save opens again as it was, with each clue under the right number.
