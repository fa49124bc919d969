stet 55 sha384:26ddffcae810c9e652173bd82c143449b901fbec22662ef3d37be99e9c436ea6b13803723d2f2c6d0cbd96cded67af8a

// A restricted folder only computes. It can't reach a file or the clock, or import a trusted one.
folder src/values restricted
folder src/rules restricted
folder src/storage trusted
folder src/command trusted

// All that this program may access. The layers share only src/values, and main joins them.
limits src/main.stet
  may edit $--store, data
  may read args
  only src/storage/ may use files except files.read
  only src/main, src/storage/ may use src/storage/
  only src/main, src/rules/ may use src/rules/
  only src/main, src/command/ may use src/command/
