stet 55 sha384:26ddffcae810c9e652173bd82c143449b901fbec22662ef3d37be99e9c436ea6b13803723d2f2c6d0cbd96cded67af8a

// All that this program may access. If its code needs more, stet check says what to add.
// It only edits the folders of --edl and --chapters. But if just those were listed, an episode or a
// folder that's a link inside one of them would be denied.
//
// It may read anything only because an episode's skip file may be a link through any folder, which
// pruning has to follow. So src/links alone may turn any text into a path. All that it may use on
// one is FileInfo, which describes a file or a link, and can't read what's in a file.
limits src/main.stet
  may edit args
  may read anything
  only src/ledger, src/leftovers, src/skip_folder may use files except files.read
  only src/in_use, src/inputs, src/ledger, src/leftovers, src/recording, src/skip_folder may use files.read except FileInfo
  only src/ may use FileInfo
  only src/links may use system.any_path

limits slow/make_load.stet
  may edit args
  only slow/make_load may use files except files.read
  only slow/make_load may use files.read except FileInfo
  only slow/make_load may use FileInfo
