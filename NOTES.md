# Notes

## Open questions about the spec
None.

## Rules that must always hold
1. Nothing is hidden, whatever is forgotten. If a run of the app can come to a `use`, its feature counts as reached, and `--uses` lists it as reached, with the trigger that set it off and every file on its way. Storing a callback in a field or passing it through a helper never hides its calls, however far it travels.
2. Code that no entry point reaches contributes no features.
3. A method counts as a target only if its receiver could arrive at the call. Doubt counts as arriving.
4. A feature is listed as undeclared exactly when it's reached and not declared, and as unreached exactly when it's declared and not reached.
5. Every undeclared feature comes with a call path, and so does every trigger in `--uses`. Each path starts at an entry point, follows calls that the analysis found, and ends at a use. No path to that feature, or for that trigger and use, is shorter.
6. An app gets an error, and never a verdict, if it can't be read in full, or if any of its files has a character that could disguise code, as README.md lists them. That includes a file that would be left out as a copy.
7. Within the limit that README.md states, a callback given to one invocation of a helper, factory or widget is never called through another. Only costly recursion, and the code that it leads to, may forget anything. Two calls that it makes to a helper that isn't recursive stay apart, and so do the objects that the helper makes for each, with what their constructors store.
8. Nothing beside the point changes an answer. The order of an app's files never changes its verdict. Adding or removing code that isn't reached, or that shares no function, class or global with the rest, never changes what's found for the rest of a valid app, even in `--details` and `--uses`. What's forgotten doesn't depend on the clock or the machine.
9. `--uses` agrees with the report: a feature is reached exactly when one of its uses is. It never changes the report or the exit code.
10. With one use or none, `--uses` takes at most about twice as long as the report alone, however many files the app is in.
11. No report leaves a file out without a line that names it.

## Other rules
- Camera, contacts and location are the only features. Any other name is an error, so that a misspelling can't hide one.
- It's an error to name a variable, function, class or interface that the app doesn't define, or a field or method that no class or interface has, even in code that never runs. An app can't call a library that wasn't supplied.
- An app with no entry point is an error, and an entry point takes no parameters.
- A function or a `new` needs exactly its number of arguments. A method call needs a number that some method of that name takes. A target with another number is still called: it ignores extra arguments, and missing ones are null.
- A registered object's methods count as called even if its class doesn't say that it `implements` the interface, and a store to a field counts even if the object's class doesn't list that field.
- `else if new null register return this use var while` can name only a field or a method.
- A feature may be declared more than once. The report points to the first declaration.
- A feature that's neither declared nor reached isn't mentioned.
- Of several shortest paths, the one shown starts at the first entry point and takes the earliest calls, each to its first target in the source. Calls count in the order that they're made, so `g` is before `f` in `f(g())`, and a `register`'s methods count in the interface's order. If only the receivers differ, the last call has the one whose `new` is first, then the call before it, and so on. The path ends at its function's or method's first `use` of the feature.
- In `--uses`, a registration's path is chosen as a whole by that same rule, and not in two halves. It may go through other registrations first, and even through the same one.
- `by way of` counts paths through a `register` too, and always has the entry point's file and the use's own. A file isn't named just for having a `new`'s class, an interface or a global.
- `--details` leaves out code that isn't reached, variables that hold no object and calls that have no target. It lists the functions and then the methods, variables by name, and calls in the order that they're made. A variable's objects and a target's receivers are in the order of their `new`s in the source, with files in the command line's order.
- Files are UTF-8, with LF or CR LF line ends. A lone CR is an error, even in a comment, since it could make a comment look like code. In a string, it's reported as a string that isn't closed.
- A character that could disguise code is reported at its own line and column, as `unexpected character U+2028`, even if it's in a string that isn't closed.
- Blocks may nest 500 deep, and so may expressions. Deeper nesting is an error.
- Control characters in a file's name are replaced in the report, so that a name can't forge a line. Two names that differ only in those characters are still different, so neither file is a copy of the other, and `--uses` keeps their triggers apart, though the lines may look alike.
- A file that's named like an option can't be left out of a review. If `--details`, `--uses`, `--help`, `-h` or `--` is given, and the working folder has a file of that name that isn't also given after `--`, that's an error.
- `--help` or `-h` has to be the whole command line, since the help exits with 0. With anything else, it's an error.
