stet 55 sha384:26ddffcae810c9e652173bd82c143449b901fbec22662ef3d37be99e9c436ea6b13803723d2f2c6d0cbd96cded67af8a

// All that this program may access. If its code needs more, stet check says what to add.
limits src/main.stet
  // A separation's path is only a part of its argument, so `args` wouldn't cover it.
  may read anything
  may edit $--proof, halftone-proof.png, $--films, film-*.png
  only src/places may use system.any_path
  only src/jobs, src/clashes may use src/places.stet
  only src/jobs may use src/places.path_of
