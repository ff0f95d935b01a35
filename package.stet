stet 55 sha384:26ddffcae810c9e652173bd82c143449b901fbec22662ef3d37be99e9c436ea6b13803723d2f2c6d0cbd96cded67af8a

// All that this program may access. If its code needs more, stet check says what to add.
limits src/main.stet
  may read args
  may edit $1
  // input reads the user's files, for main. The store's own are reached only through its journal.
  only src/input, src/pages/page_file may use files
  only src/main may use src/input.stet
  // A module that could report a bad read could make the proofs about ropes say nothing.
  only src/rope/rope may use src/pages/pager.Pager.note_read
