# reach

`reach` works out which device features (camera, contacts and location) an app's code can reach, and compares them with the app's declaration. It follows objects and callbacks through variables, fields and calls, starting at the app's entry points.

Build it with `stet build`, which writes tmp/main, and give it all of an app's files:

    $ tmp/main examples/scanner.app
    ok: camera is declared and reached
    unreached: contacts
      examples/scanner.app:2:17: declared here, but no entry point leads to a use
    undeclared: location
      examples/scanner.app:30:10: entry point main
      examples/scanner.app:33:3: calls show_button
      examples/scanner.app:27:3: registers Button.on_click on the Button from examples/scanner.app:27:16
      examples/scanner.app:11:29: calls Analytics.run on the Analytics from examples/scanner.app:33:19
      examples/scanner.app:19:14: uses location
    The declaration doesn't match the code.

An app's author chooses its file names, so write `--` before a pattern, as in `reach -- *`.

Each undeclared feature comes with one shortest call path. With `--details`, the report first lists what each variable may hold and the targets of each call.

It exits with 0 if the declaration matches, with 1 if a feature is undeclared or unreached, and with 2 if there's no verdict, as when a file is missing or has a mistake in it. A run that exhausts its memory exits with 102.

## Which files are left out

A bundle often has one library in several folders. **A file is left out as a copy when an earlier file on the command line has the same name, not counting folders, and the same code.** Names are compared exactly, so neither `Kit.app` nor `toolkit.app` is a copy of `kit.app`. Comments, spacing and the values of numbers and strings may differ. A path that's given again is a copy too.

The first of those files is reviewed, and every place in the output refers to it. The output begins with one line for each copy, in the command line's order, before any `--details` or `--uses`:

    left out: maps/kit.app is a copy of ads/kit.app

A copy isn't a mismatch, and a run that gives no verdict doesn't list its copies.

A file that has an earlier one's name but other code is reviewed with the rest, so that a name can't hide a use. If both define the same name, as two versions of a library do, that's an error. So is a copy that can't be read, or that has a character that could disguise code.

## Every use, and what sets it off

`--uses` lists every `use` statement once, whether or not its feature is declared: camera first, then contacts, then location, each in source order. The list comes after any `--details` and before the report, and an empty line ends it. An app with no `use` gets neither. The report and the exit code stay the same.

    $ tmp/main --uses examples/scanner.app
    reached use: camera in Scan.run at examples/scanner.app:15:14
      by way of examples/scanner.app
      set off by callback Button.on_click
        examples/scanner.app:30:10: entry point main
        examples/scanner.app:32:3: calls show_button
        examples/scanner.app:27:3: registers Button.on_click on the Button from examples/scanner.app:27:16
        examples/scanner.app:11:29: calls Scan.run on the Scan from examples/scanner.app:32:19
        examples/scanner.app:15:14: uses camera
    unreached use: contacts in Share.run at examples/scanner.app:23:14
      no reached code calls or registers Share.run
    …

`by way of` names each file that has a function or method on any call path from an entry point to the use, however long, in the command line's order.

A trigger sets a use off if it leads to it with no further `register` on the way. **One trigger is one entry point, or one registration. Two registrations are the same trigger exactly when their `registers` lines read the same:** they have the same `register`, the same method and the same `new` of the receiver. So all the buttons that one factory makes and registers are one trigger, while buttons from two `new`s are two.

Entry points come first, in source order. Registrations follow, in the source order of the `register`, then of the `new`, then of the method. Each trigger has one shortest path to the use. An entry point's starts there and has no `registers` line. A registration's starts at any entry point, and has that registration as its last.

What the analysis keeps apart stays apart here, so a file or a trigger that only gives a harmless callback to a shared helper isn't listed for another's.

A use that isn't reached gets the first of these reasons that applies:

1. `it comes after a return`, if no run of its function or method could come to it, whatever the conditions.
2. `no reached code calls NAME`, in a function.
3. `no reached code makes a new CLASS`, in a method of a class with no reached `new`.
4. `no reached code calls or registers CLASS.METHOD`.

## The language

    declare location;                      // the features that the app says it uses
    global tracker;                        // a variable that all the code shares

    interface Listener { fn on_tick(); }

    class Tracker implements Listener {
      field next;
      fn init(next) { this.next = next; }  // `new` calls this, if there is one
      fn on_tick() { use location; }       // uses a device feature
    }

    fn last(item) {
      while item.next { item = item.next; }
      return item;
    }

    entry fn main() {                      // the platform calls entry points
      var chain = new Tracker(new Tracker(null));
      if tracker { return; } else { tracker = last(chain); }
      register tracker as Listener;        // the platform may now call Listener's methods on it
    }

- An app's files share one set of names, in any order. Names are made of ASCII letters, digits and `_`, and don't start with a digit.
- A comment or a string may have any text, except for characters that could disguise code. Those are an error anywhere in a file, even after a backslash: U+0000 to U+001F and U+007F to U+009F (bar tabs, and LF or CR LF at the end of a line), U+2028 to U+202E, and U+2066 to U+2069.
- A value is an object, or else `null`, a whole number or a `"string"`. Variables have no types. Reading a field or calling a method of something that isn't an object gives `null`.
- A local is declared by `var`, lasts to the end of its block, and can't hide another variable.
- `x.m(…)` calls the method named `m` of x's class, and gives `null` if there's none.
- A class has to have the methods of each interface that it `implements`.
- The platform may run the entry points and registered callbacks in any order, any number of times. It never passes them one of the app's objects, and ignores what they return.

## How exact it is

Where the analysis can't tell whether an object arrives, it assumes so. A feature that no run uses can therefore count as reached, in these ways:

- Any condition may be true or false, and any call may return.
- A field or a global keeps everything that's ever stored in it. Locals do follow the order of statements, and code after a `return` doesn't count.
- Uses of shared code may be mixed up, beyond what the next section promises.

## Which uses are kept apart

**Two uses of shared code are kept apart when they differ in any of the three nearest calls that led to them. So are two objects from one `new`, by the three nearest calls that led to that `new`.** A call is a place in the source. Calls of functions, methods and constructors count alike, and a `register` counts as a call of its callback. A callback that's given to one use of a helper, factory or widget isn't called through another, so long as each use and object on its way is kept apart.

These are kept apart too, however many calls they have in common:

- Uses of a method on two objects that are kept apart.
- Objects from one `new`, or uses of one function, that are made by code with different owners. A function's owner is the call to it, and a method's is the `new` that made its receiver. Two owners also differ if that call or `new` was made by code with another call or `new` as its owner, but nothing further out counts.

Anything else may be mixed up. This app gets `undeclared: contacts`, because the two uses of `four` differ only in their fourth nearest call:

    declare camera;
    class Scan { fn run() { use camera; } }
    class Invite { fn run() { use contacts; } }
    fn one(x) { return two(x); }
    fn two(x) { return three(x); }
    fn three(x) { return four(x); }
    fn four(x) { return x; }
    entry fn main() { one(new Scan()).run(); one(new Invite()); }

### What costly recursion forgets

This is the one exception to all of the above. Code is recursive if the calls that the analysis finds lead from it back to it, even by way of a `register`. The functions and methods that lead to each other are one recursion. **A recursion is costly exactly when it has more than 1,000 chains.**

- A chain is one, two or three steps in a row. A step is a call that the analysis finds, or else a `new`, which ends the chain. A constructor's call is another step beside its `new`.
- A recursion has the chains that start in it or in any code that it leads to, and those that start with a call of it.
- A `new` is as many different steps as it has objects, and a method call as many as its receivers' `new`s have between them. For this, a `new` has one object for each way to choose the three nearest calls that lead to it, where a method call is one choice for each `new` of its receivers.

So a function that only calls itself, and that an entry point calls once, is costly if it does so in ten places, and not in nine. One that calls itself in one place is costly if an entry point calls it in more than 332.

**A costly recursion forgets the calls that led to it. It and all the code that it leads to also forget their receivers and owners, whoever calls them.** Only a constructor, which is any method named `init`, and a callback that's run by a `register` still keep their uses on different objects apart.

- Each other function or method of the recursion has one use, and each `new` in the recursion makes one object. An entry point has a second use, for when the platform runs it.
- The code that it leads to keeps its three nearest calls, as far back as the last call that a costly recursion makes. So two calls of a helper stay apart, and so do the objects that it makes for each, with what their constructors store.
- Code that no costly recursion leads to forgets nothing.

A path through such code may go on with a call that the method makes for another of its receivers, so it can be shorter than any that a run takes.

What's found for a part of an app doesn't depend on code that isn't reached, or on code that shares no function, class or global with that part.

## What it costs

Time and memory follow how widely objects are shared, and how many chains of three calls there are, more than the number of lines. These apps were generated:

| App | Seconds | Memory |
|-|-:|-:|
| An address book in a balanced tree, with 100 entry points | 0.1 | 25 MB |
| A menu of 300 buttons, whose tasks each show it again | 0.1 | 50 MB |
| 125 screens that each open the next | 0.1 | 35 MB |
| A state machine of 200 steps, which each call a method that they all have | 0.1 | 40 MB |
| The same with 1,000 steps | 3 | 500 MB |
| 300 kinds of box that each draw their child | 0.3 | 90 MB |
| The same with 1,000 kinds | 4 | 900 MB |
| A state machine of 100 steps that each balance that tree themselves | 2 | 200 MB |
| The same with 200 steps | 14 | 800 MB |
| A state machine of 100 steps that each make nine widgets, whose constructor registers all the widgets | 4 | 410 MB |
| The same with 200 steps | 17 | 1.6 GB |
| Five visitors that each rebuild a tree of 200 classes, in 1,400 lines | 13 | 860 MB |
| A recursive tree walker of 30 lines | 0.1 | 25 MB |
| A recursive function that evaluates 25 operators | 0.1 | 50 MB |
| 24 recursive passes over a tree of 12 classes | 0.1 | 30 MB |
| A walk over four children of nodes that a factory makes for 60 places | 0.1 | 30 MB |
| A function that's just too small to be costly, and walks nodes from 1,000 places | 2 | 280 MB |
| An interpreter of 40 classes, which each call a method that makes a new value | 0.1 | 70 MB |
| A cycle of 20,000 functions that each call the next four times | 0.2 | 110 MB |
| An entry point that balances that tree 10 times, with no recursion | 6 | 1.4 GB |
| 1,000 functions that each call six others and make an object, with no recursion | 2 | 830 MB |
| Five layers of 20 functions, which each call all of the next layer | 4 | 2.1 GB |
| 6,000 buttons from a factory, each with a task of its own class | 0.2 | 100 MB |
| The same buttons, all added to one list | 0.7 | 230 MB |
| 80,000 lines of separate screens | 0.5 | 150 MB |
| A million lines of them | 7 | 1.9 GB |
| 7,000 listeners that each receive the events of all the others | 0.1 | 60 MB |
| 2,000 such listeners that each call a method of every event | 10 | 4.4 GB |
| One list that's added to in 1,000 places, by a method that walks to its end | 1 | 110 MB |
| The same in 3,000 places | 18 | 1.2 GB |

**The worst small recursive app that's known is the state machine whose widgets each register all the widgets,** which has about 200 lines with 200 steps. Its time and memory grow as the square of the steps, since a constructor and a callback keep their receivers. The one whose steps each balance the tree is close behind, and its time grows about as the cube, since each step has its own uses of the tree's methods and its own nodes, and they all meet. Code that no recursion leads to forgets nothing, and can be worse: an app of 37 lines that balances the tree 20 times in its entry point takes 52 seconds and 10 GB.

Looking for copies adds about 0.01 seconds to an app of 20,000 files whose names all differ, and 0.05 if they all have one name. Leaving out 20,000 copies of a library of 100 lines takes 0.7.

The analysis starts again whenever it finds more that has to be forgotten. If it finds that late, a large app takes two or three times as long.

`--uses` searches back from each function or method that has a use, as far as its triggers. With one use or none, it takes at most about twice as long as the report alone, however many files there are, unless the list itself is huge. More uses add little if each use has its own button, and much if many uses are each called by way of the same busy code:

| App | Seconds | With `--uses` | Memory with it |
|-|-:|-:|-:|
| One use, and 5,000 screens in their own files, which all call one busy library | 3 | 5 | 2.5 GB |
| 20,000 uses, each behind its own button | 0.4 | 0.5 | 180 MB |
| 5,000 such uses in 5,000 files, which all call one busy library | 1.4 | 3 | 640 MB |
| 2,000 screens that each have a use and open the next, whose list has four million lines | 0.1 | 2 | 1.5 GB |
| 1,000 uses in one list, which is run by a recursive method | 0.1 | 0.1 | 60 MB |
| A costly menu of 1,000 buttons whose lists of tasks are mixed up, so that each use has 1,000 triggers | 0.1 | 2 | 1.5 GB |
| 1,000 functions that each have a use and call six others, with no recursion | 2 | 53 | 1.2 GB |

A run that exhausts its memory gives no verdict and prints no report. It writes `The program ran out of memory.` to standard error, and exits with 102. If the system kills it first, as Linux may when the machine or a container is full, it ends by SIGKILL with no message, which a shell shows as 137.

## What's proved

The proofs cover the analysis, from the parsed app to the findings. **Reading the files and wording the output are only tested. So is that the analysis's rules cover all that a real run can do, and that a valid app gets a verdict at all.**

The app is first turned into simple steps, and that loses nothing. src/translation.stet states what that means. Here a run may take any condition as true or false.

- The declarations and entry points are the app's, and each call of a function, `new` and `register` refers to the function, class or interface of that name.
- Each function and method has exactly the `use`s that a run of it could come to.
- Each store, read, call, `new`, `register` and `return` that a run could come to has its step, on the right values. A local's value is carried through every `if` and `while`.

From those steps:

- The analysis finds everything that its rules give, and nothing else. The rules are in src/rulebook.stet.
- A callback that's stored in a field is seen by each read of that field on that object. One that's passed to a helper or returned by it arrives. Wherever one is called or registered, its method counts as running on it. All that holds whatever is forgotten.
- Code counts as running only if a chain of calls that the analysis found leads to it from an entry point.
- A method is a call's target only if the analysis found an object with that method in the variable that the call is made on.
- Two uses of shared code that differ in any of their three nearest calls share no variable, and make different objects, unless one of those calls is to code that forgets its calls. That's proved for uses that are both at least three calls from an entry point, or equally near to one.
- Code forgets its calls only if the analysis found it to be recursive at some point. The search for recursion isn't proved, but each cycle that it finds is checked on every run.
- Code forgets its receivers and owners only if the analysis found, at some point, that it's such code or that such code leads to it.
- All the code that the rule for forgetting picks does forget, however small the app is. That the rule picks the right code is only tested.
- A feature is found undeclared exactly when code that counts as running uses it and it isn't declared. It's found unreached exactly when it's declared and no such code uses it. The app matches exactly when there's neither.
- Each undeclared feature has a path that starts at an entry point, follows calls that the analysis found, and ends at a use of that feature. No such path is shorter.

Of what `--uses` finds:

- If calls that the analysis found lead from an entry point to a use, that use is listed as reached, with that path's trigger and every file on it. That no other file is named is only tested.
- A use is listed as reached only if its code counts as running. A feature is reached exactly when one of its uses is listed so.
- Each path starts at an entry point, follows calls that the analysis found, is set off by its trigger, and ends in the function or method that has the use. No such path is shorter.

Of the command:

- If reading a file, parsing or checking the names fails, it exits with 2 and prints no report.
- The files that are reviewed and those that are left out add up to the number that were given. That they're the very files on the command line is only tested.
- A file is left out only if one that's reviewed has its name and its code, and it then goes on the list of copies. How names and code are compared, and that each copy on the list gets its `left out:` line, are only tested.
- The findings and the list of uses come from one analysis of the reviewed files, which have an entry point.
- Unless the command line is just `--help` or `-h`, it exits with 0 or 1 only after writing its output, and then with 0 exactly when the app matches.

## What's only tested

- Reading the source. Random apps are written out again from what was parsed. Every character is tried in a comment and in a string, and those that could disguise code are tried at each place of an app. Which other apps are refused, and with what message, rests on examples.
- That the steps and the rules together cover all that a real run can do. An interpreter runs random apps, and every call and feature that it sees has to be in the analysis. Each use that it comes to has to be in the list, with its trigger and the files on its way.
- That the steps add nothing that the source doesn't say, such as a store after a `return`. A plain analysis works straight from the syntax of random apps, and has to find exactly the same calls and objects.
- That keeping uses apart keeps their callbacks apart, and what receivers and owners add. Callbacks are sent through nested helpers of every kind and along generated routes, for which the right findings are known. Random apps, with and without recursion, are compared with a plain model of the three calls, and with one of owners.
- That all recursion is found, and that code which was taken to be recursive still is so by the calls of the last start. Which of it is costly, against a plain count of chains, and that the order of the files doesn't change that. That what it leads to keeps helpers, constructors and callbacks apart as described.
- How much work recursion takes. Drawn rings of up to 30 stages may have no more uses, calls or objects than a few times their calls times their `new`s. Scripts time larger recursive apps, and `--uses` on thousands of files.
- That unreached or unrelated code changes nothing. Drawn apps get the same report and details with unused functions, and beside other drawn apps and busy code. Their uses are listed the same with unused functions and beside other apps.
- That every copy is left out, and that the first file is the one reviewed. Drawn bundles, with copies and with other code of the same name, get the right lines and then the output for the remaining files. Shuffling them doesn't change the exit code.
- That no file is taken for an option. The files of drawn apps get names with dashes.
- Which of several shortest paths is shown, and the text of the report, of `--details` and of `--uses`. That includes the list's order, that it has each `use` once, its reasons, and that it leaves the report as it was. For random apps in several files, the whole output is compared with that of the plain analysis.
- That the analysis finishes without a crash, which is tried on damaged and large apps.
