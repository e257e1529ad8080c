stet 55 sha384:26ddffcae810c9e652173bd82c143449b901fbec22662ef3d37be99e9c436ea6b13803723d2f2c6d0cbd96cded67af8a

// All that this program may access. If its code needs more, stet check says what to add.
limits src/main.stet
  // Ctrl-O loads a word list from wherever the setter says.
  may read anything
  // The working folder isn't listed, since no link in it could then lead anywhere else.
  may edit args, puzzle.txt, my-words.txt, rescued-puzzle-*.txt
  may run nothing
  only src/files may use files
