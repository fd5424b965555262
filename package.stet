stet 55 sha384:26ddffcae810c9e652173bd82c143449b901fbec22662ef3d37be99e9c436ea6b13803723d2f2c6d0cbd96cded67af8a

// All that this program may access. If its code needs more, stet check says what to add.
limits src/main.stet
  // A page's links may lead to a sheet in any folder.
  may read anything
  only src/load may use files, system.any_path

// The script writes its own page and sheets.
limits test/run.stet
  may edit page.html, page.xht, big.css, last.css
  may run $PROGRAM *
  only test/run may use files
