# Notes

## Open questions about the spec
None.

## Rules that must always hold
1. If a run of the app can use a feature, the feature counts as reached, whatever is forgotten. Storing a callback in a field or passing it through a helper never hides its calls, however far it travels.
2. Code that no entry point reaches contributes no features.
3. A method counts as a target only if its receiver could arrive at the call. Doubt counts as arriving.
4. A feature is listed as undeclared exactly when it's reached and not declared, and as unreached exactly when it's declared and not reached.
5. Every undeclared feature comes with a call path that starts at an entry point, follows calls that the analysis found, and ends at a use of that feature. No such path is shorter.
6. An app that can't be read in full gets an error, and never a verdict.
7. Within the limit that README.md states, a callback given to one use of a helper, factory or widget is never called through another. Only costly recursion, and the code that it leads to, may forget anything. Two calls that it makes to a helper that isn't recursive stay apart, and so do the objects that the helper makes for each, with what their constructors store.
8. The order of an app's files never changes its verdict.
9. Adding or removing code that isn't reached, or that shares no function, class or global with the rest, never changes what's found for the rest of a valid app. That includes `--details`, and what `--uses` says of the rest's uses. Nor does what's forgotten depend on the clock or the machine.
10. An app that has a character that could disguise code, as README.md lists them, anywhere in its files never gets a verdict.
11. `--uses` hides nothing. If a run can come to a use, that use is listed as reached, with the trigger that set it off and every file on its way.
12. `--uses` agrees with the report: a feature is reached exactly when one of its uses is. It never changes the report or the exit code.
13. Every path in `--uses` follows calls that the analysis found, and no path for that trigger and use is shorter.
14. No report leaves a file out without a line that names it.
15. Looking for copies changes neither the output nor the exit code of an app that has none, and doesn't slow it, even with thousands of files.
16. With one use or none, `--uses` takes at most about twice as long as the report alone, however many files the app is in.

## Other rules
- A file is left out as a copy only if an earlier one has both its name and its code, so two versions of one library get no verdict. Comments, spacing and the values of numbers and strings may differ, since the analysis ignores them. If files of one name have different code, a copy's line names the first that has its code.
- A copy is still read, for rules 6 and 10. If it's missing, isn't UTF-8 or has a character that could disguise code, there's no verdict.
- Names are compared as they're given, before the report replaces any of their characters.
- Camera, contacts and location are the only features. Any other name is an error, so that a misspelling can't hide one.
- It's an error to name a variable, function, class or interface that the app doesn't define, or a field or method that no class or interface has, even in code that never runs. An app can't call a library that wasn't supplied.
- An app with no entry point is an error, and an entry point takes no parameters.
- A function or a `new` needs exactly its number of arguments. A method call needs a number that some method of that name takes. A target with another number is still called: it ignores extra arguments, and missing ones are null.
- A registered object's methods count as called even if its class doesn't say that it `implements` the interface, and a store to a field counts even if the object's class doesn't list that field.
- `else if new null register return this use var while` can name only a field or a method.
- A feature may be declared more than once. The report points to the first declaration.
- A feature that's neither declared nor reached isn't mentioned.
- Of several shortest paths, the one shown starts at the first entry point and takes the earliest calls, each to its first target in the source. Calls count in the order that they're made, so `g` is before `f` in `f(g())`. If only the receivers differ, the last call has the one whose `new` is first, then the call before it, and so on. The path ends at its routine's first `use` of the feature.
- In `--uses`, a registration's path is chosen as a whole by that same rule, and not in two halves. It may go through other registrations first, and even through the same one.
- `by way of` counts paths through a `register` too, and always has the entry point's file and the use's own. A file isn't named just for having a `new`'s class, an interface or a global.
- Two files whose names differ only in characters that the report replaces are still two files, so `--uses` keeps their triggers apart, though the lines may look alike.
- `--details` leaves out code that isn't reached, variables that hold no object and calls that have no target. It lists the functions and then the methods, variables by name, and calls in the order that they're made. A variable's objects and a target's receivers are in the order of their `new`s in the source, with files in the command line's order.
- Files are UTF-8, with LF or CR LF line ends. A lone CR is an error, even in a comment, since it could make a comment look like code. In a string, it's reported as a string that isn't closed.
- A character that could disguise code is reported at its own line and column, as `unexpected character U+2028`, even if it's in a string that isn't closed.
- Blocks may nest 500 deep, and so may expressions. Deeper nesting is an error.
- Control characters in a file's name are replaced in the report, so that a name can't forge a line.
- A file that's named like an option can't be left out of a review. If `--details`, `--uses`, `--help`, `-h` or `--` is given, and the working folder has a file of that name that isn't also given after `--`, that's an error.
- `--help` or `-h` has to be the whole command line, since the help exits with 0. With anything else, it's an error.
