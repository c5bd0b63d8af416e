stet 55 sha384:26ddffcae810c9e652173bd82c143449b901fbec22662ef3d37be99e9c436ea6b13803723d2f2c6d0cbd96cded67af8a

// A file's backups go in a folder beside it, which no argument names, so the files can't be listed
// here. The program can't use the network or run another program.
limits src/main.stet
  may edit anything
