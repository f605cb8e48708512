# Notes

## Open questions
- The spec speaks only of class files. Should a jar be read directly? For now it has to be unpacked.
- Does a package include the packages below it? Here it does, since a library is a tree of packages.

## Rules that must always hold
1. Every place where a class file names a class of a moved package names its new package afterward.
2. My strings don't change unless I ask, even one that shares its constant with a class name.
3. A package matches only as a whole name: moving `com.old` leaves `com.older` and `org.com.old` alone.
4. No constant changes its number, and no instruction byte changes.
5. An unfamiliar attribute is copied byte for byte, and I'm told of it, and of any text that may
   still mention an old name.
6. I get all of the output or none of it, and no file of mine is overwritten.
