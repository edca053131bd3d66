# reach

`reach` is for the reviewers of an app marketplace. An app declares which device features it needs: the camera, the contacts or the location. `reach` works out which of them the app's code can reach, and reports where that differs from the declaration. It starts at the app's entry points, and follows objects and callbacks through variables, fields and calls.

## Reviewing an app

Build the program, and then give it all of an app's files:

    $ stet build
    $ tmp/main examples/scanner.app
    ok: camera is declared and reached
    unreached: contacts
      examples/scanner.app:2:17: declared here, but no entry point leads to a use
    undeclared: location
      examples/scanner.app:30:10: entry point main
      examples/scanner.app:33:3: calls show_button
      examples/scanner.app:27:3: registers Button.on_click on the Button from examples/scanner.app:27:16
      examples/scanner.app:11:29: calls Analytics.run on the Analytics from examples/scanner.app:33:19
      examples/scanner.app:19:14: uses location
    The declaration doesn't match the code.

This app declares the contacts, which nothing reaches, and it doesn't declare the location, which one of its buttons uses. Each undeclared feature comes with one shortest call path from an entry point.

The program exits with 0 if the declaration matches, and with 1 if a feature is undeclared or unreached. It exits with 2 if there's no verdict, as when a file is missing or has a mistake in it.

Two options say more. `--details` lists what each variable may hold and the targets of each call, and `--uses` lists every `use` statement with what sets it off. An app's author chooses its file names, so write `--` before a pattern, as in `tmp/main -- *`.

## The language

    declare location;                      // the features that the app says it uses
    global tracker;                        // a variable that all the code shares

    interface Listener { fn on_tick(); }

    class Tracker implements Listener {
      field next;
      fn init(next) { this.next = next; }  // `new` calls this, if there is one
      fn on_tick() { use location; }       // uses a device feature
    }

    fn last(item) {
      while item.next { item = item.next; }
      return item;
    }

    entry fn main() {                      // the platform calls entry points
      var chain = new Tracker(new Tracker(null));
      if tracker { return; } else { tracker = last(chain); }
      register tracker as Listener;        // the platform may now call Listener's methods on it
    }

- An app's files share one set of names, in any order. Names are made of ASCII letters, digits and `_`, and don't start with a digit.
- A comment or a string may have any text, except for characters that could disguise code. Those are an error anywhere in a file, even after a backslash: U+0000 to U+001F and U+007F to U+009F (bar tabs, and LF or CR LF at the end of a line), U+2028 to U+202E, and U+2066 to U+2069.
- A value is an object, or else `null`, a whole number or a `"string"`. Variables have no types. Reading a field or calling a method of something that isn't an object gives `null`.
- A local is declared by `var`, lasts to the end of its block, and can't hide another variable.
- `x.m(…)` calls the method named `m` of x's class, and gives `null` if there's none.
- A class has to have the methods of each interface that it `implements`.
- The platform may run the entry points and registered callbacks in any order, any number of times. It never passes them one of the app's objects, and ignores what they return.

In this document, a **use** is always a `use` statement. An **invocation** is one time that a function or method runs, and a **call** is a place in the source that starts one.

## How far to trust a verdict

Where the analysis can't tell whether an object arrives, it assumes so. It's meant never to miss a feature that a run can use, but a feature that no run uses can count as reached, for these reasons:

- Any condition may be true or false, and any call may return.
- A field or a global keeps everything that's ever stored in it. Locals do follow the order of statements, and code after a `return` doesn't count.
- Two invocations of shared code may be mixed up, so that each seems to get the other's objects. "Which invocations are kept apart", below, gives the limits, and says what *costly* recursion forgets.

**Mixing up can accuse an honest app, and it can also pass an app that declares a feature which no run uses.** Nothing in the report shows the doubt. No run of this app uses the contacts, but its two invocations of `four` are mixed up, because they differ only in their fourth nearest call:

    declare camera;
    class Scan { fn run() { use camera; } }
    class Invite { fn run() { use contacts; } }
    fn one(x) { return two(x); }
    fn two(x) { return three(x); }
    fn three(x) { return four(x); }
    fn four(x) { return x; }
    entry fn main() { one(new Scan()).run(); one(new Invite()); }

It gets `undeclared: contacts`. If it declares the contacts too, it passes. A helper that passes its argument on to itself, and returns it, mixes up its callers in the same way, even if there are only two.

## What's proved

The proofs cover the analysis, from the parsed app to the findings. **Reading the files and wording the output are only tested. So is that the analysis's rules cover all that a real run can do, and that a valid app gets a verdict at all.**

The app is first turned into simple steps, and that loses nothing, as src/translation.stet states. The declarations and entry points are the app's, and each call of a function, `new` and `register` refers to the function, class or interface of that name. Each function and method has exactly the uses that a run could come to, if any condition may be true or false. Each store, read, call, `new`, `register` and `return` that a run could come to has its step, on the right values, through every `if` and `while`.

This is proved of the analysis of those steps:

- It finds everything that the rules in src/rulebook.stet give, and nothing else.
- A callback that's stored in a field is seen by each read of that field on that object. One that's passed to a helper or returned by it arrives. Wherever one is called or registered, its method counts as running on it. All that holds whatever is forgotten.
- Code counts as running only if calls that the analysis found lead to it from an entry point. A method is a call's target only if the analysis found an object with that method in the variable that the call is made on.
- A feature is found undeclared exactly when running code uses it and it isn't declared. It's found unreached exactly when it's declared and no running code uses it. The app matches exactly when there's neither.
- Each undeclared feature has a path that starts at an entry point, follows calls that the analysis found, and ends at a use of that feature. No such path is shorter.
- Two invocations that differ in any of their three nearest calls share no variable, and make different objects, unless one of those calls is to costly recursion. That's proved if both are at least three calls from an entry point, or equally near to one.
- Code is taken to be costly recursion only if the analysis found it to be recursive at some point. The search for recursion isn't proved, but each cycle that it finds is checked on every run. Other code forgets something only if such code was found to lead to it. All the code that the rule for forgetting picks does forget.

This is proved of what `--uses` finds:

- If calls that the analysis found lead from an entry point to a use, that use is listed as reached, with that path's trigger and every file on it.
- A use is listed as reached only if its code counts as running. A feature is reached exactly when one of its uses is listed so.
- Each path starts at an entry point, follows calls that the analysis found, is set off by its trigger, and ends in the function or method that has the use. No such path is shorter.

This is proved of the command:

- If reading a file, parsing or checking the names fails, it exits with 2 and prints no report.
- The files that are reviewed and those that are left out add up to the number that were given. A file is left out only if one that's reviewed has its name and its code, and it then goes on the list of copies.
- The findings and the list of uses come from one analysis of the reviewed files, which have an entry point.
- Unless the command line is just `--help` or `-h`, it exits with 0 or 1 only after writing its output, and then with 0 exactly when the app matches.

## What's only tested

- **The source is read correctly.** Random apps are written out again from what was parsed, and every character is tried in a comment and in a string. Which apps are refused, and with what message, rests mostly on examples.
- **Nothing that a real run does is missed.** An interpreter runs random apps, and the analysis has to find every call, use, trigger and file that it sees.
- **Nothing is added that the source doesn't say, and the output is right.** A plain analysis works straight from the syntax of random apps, and has to give the same whole output. That covers the wording, the order, the choice among shortest paths, and that `--uses` names no other file.
- **Callbacks are kept apart as promised.** They're sent along generated routes whose right findings are known, and random apps are compared with plain models of the three calls and of owners.
- **The right recursion is costly, and forgets what it should.** Random apps are compared with a plain search for recursion and a plain count of chains.
- **Unreached code, unrelated code and the order of the files don't change what's found.** Generated apps are reviewed alone, in other company and in other orders.
- **Each file on the command line is reviewed, or gets its line as a copy.** That covers how names and code are compared, that the first file is the one reviewed, and that no file is taken for an option.
- **The program finishes in reasonable time, without a crash.** It's tried on damaged apps, and scripts time it on large and recursive ones.

That's all that a first review needs. The rest of this document gives the exact rules and the costs.

## Every use, and what sets it off

`--uses` lists every use once, whether or not its feature is declared: camera first, then contacts, then location, each in source order. The list comes after any `--details` and before the report, and an empty line ends it. An app with no use gets neither. The report and the exit code stay the same.

    $ tmp/main --uses examples/scanner.app | head -n 10
    reached use: camera in Scan.run at examples/scanner.app:15:14
      by way of examples/scanner.app
      set off by callback Button.on_click
        examples/scanner.app:30:10: entry point main
        examples/scanner.app:32:3: calls show_button
        examples/scanner.app:27:3: registers Button.on_click on the Button from examples/scanner.app:27:16
        examples/scanner.app:11:29: calls Scan.run on the Scan from examples/scanner.app:32:19
        examples/scanner.app:15:14: uses camera
    unreached use: contacts in Share.run at examples/scanner.app:23:14
      no reached code calls or registers Share.run

`by way of` names each file that has a function or method on any call path from an entry point to the use, however long, in the command line's order.

A trigger sets a use off if it leads to it with no further `register` on the way. **One trigger is one entry point, or one registration. Two registrations are the same trigger exactly when their `registers` lines read the same:** they have the same `register`, the same method and the same `new` of the receiver. So all the buttons that one factory makes and registers are one trigger, while buttons from two `new`s are two.

Entry points come first, in source order. Registrations follow, in the source order of the `register`, then of the `new`, then of the method. Each trigger has one shortest path to the use. An entry point's starts there and has no `registers` line. A registration's starts at any entry point, and has that registration as its last.

What the analysis keeps apart stays apart here, so a file or a trigger that only gives a harmless callback to a shared helper isn't listed for another's.

A use that isn't reached gets the first of these reasons that applies:

1. `it comes after a return`, if no run of its function or method could come to it, whatever the conditions.
2. `no reached code calls NAME`, in a function.
3. `no reached code makes a new CLASS`, in a method of a class with no reached `new`.
4. `no reached code calls or registers CLASS.METHOD`.

## Which files are left out

A bundle often has one library in several folders. **A file is left out as a copy when an earlier file on the command line has the same name, not counting folders, and the same code.** Names are compared exactly, so neither `Kit.app` nor `toolkit.app` is a copy of `kit.app`. Comments, spacing and the values of numbers and strings may differ. A path that's given again is a copy too.

The first file with that name and that code is reviewed, and every place in the output refers to it. The output begins with one line for each copy, in the command line's order, before any `--details` or `--uses`:

    left out: maps/kit.app is a copy of ads/kit.app

A copy isn't a mismatch, and a run that gives no verdict doesn't list its copies.

A file that has an earlier one's name but other code is reviewed with the rest, so that a name can't hide a use. If both define the same name, as two versions of a library do, that's an error. So is a copy that's missing, isn't UTF-8 or has a character that could disguise code.

## Which invocations are kept apart

**Two invocations of shared code are kept apart when they differ in any of the three nearest calls that led to them. So are two objects from one `new`, by the three nearest calls that led to that `new`.** Calls of functions, methods and constructors count alike, and a `register` counts as a call of its callback. A callback that's given to one invocation of a helper, factory or widget isn't called through another, so long as each invocation and object on its way is kept apart.

These are kept apart too, however many calls they have in common:

- Invocations of a method are kept apart if their receivers are.
- Objects from one `new`, or invocations of one function, are kept apart if they're made by code with different owners. A function's owner is the call to it, and a method's is the `new` that made its receiver. Two owners also differ if that call or `new` was made by code with another call or `new` as its owner, but nothing further out counts.

Anything else may be mixed up.

### What costly recursion forgets

This is the one exception to all of the above. Code is recursive if the calls that the analysis finds lead from it back to it, even by way of a `register`. The functions and methods that lead to each other are one recursion. **A recursion is costly exactly when it has more than 1,000 chains.**

- A chain is one, two or three steps in a row. A step is a call that the analysis finds, or else a `new`, which ends the chain. A constructor's call is another step beside its `new`.
- A recursion has the chains that start in it or in any code that it leads to, and those that start with a call of it.
- A `new` is as many different steps as it has objects, and a method call as many as its receivers' `new`s have between them. For this, a `new` has one object for each way to choose the three nearest calls that lead to it, where a method call is one choice for each `new` of its receivers.

So a function that only calls itself, and that an entry point calls once, is costly if it does so in ten places, and not in nine. One that calls itself in one place is costly if an entry point calls it in more than 332.

**A costly recursion forgets the calls that led to it. It and all the code that it leads to also forget their receivers and owners, whoever calls them.** Only a constructor, which is any method named `init`, and a callback that's run by a `register` still keep their invocations on different objects apart.

- All the invocations of any other function or method of the recursion count as one, and each `new` in the recursion makes one object. Only the platform's own invocation of an entry point stays apart from the rest.
- The code that it leads to keeps its three nearest calls, as far back as the last call that a costly recursion makes. So two calls of a helper stay apart, and so do the objects that it makes for each, with what their constructors store.
- Code that no costly recursion leads to forgets nothing.

A path through such code may go on with a call that the method makes for another of its receivers, so it can be shorter than any that a run takes.

What's found for a part of an app doesn't depend on code that isn't reached, or on code that shares no function, class or global with that part.

## What it costs

Time and memory follow how widely objects are shared, and how many chains of three calls there are, more than the number of lines. These apps were generated:

| App | Seconds | Memory |
|-|-:|-:|
| 80,000 lines of separate screens | 0.5 | 150 MB |
| A million lines of them | 7 | 1.9 GB |
| 2,000 listeners that each call a method of every other's events | 10 | 4.4 GB |
| An address book in a balanced tree, with 100 entry points | 0.1 | 25 MB |
| A state machine of 200 steps, which each call a method that they all have | 0.1 | 40 MB |
| Five visitors that each rebuild a tree of 200 classes, in 1,400 lines | 13 | 860 MB |
| A state machine of 200 steps that each balance the address book's tree | 14 | 800 MB |
| A state machine of 200 steps that each make nine widgets, whose constructor registers all the widgets | 17 | 1.6 GB |
| An entry point that balances the tree 20 times, in 37 lines with no recursion | 52 | 10 GB |

**The worst small recursive app that's known is the state machine whose widgets each register all the widgets,** which has about 200 lines. Its time and memory grow as the square of the steps, since a constructor and a callback keep their receivers. The one whose steps each balance the tree is close behind, and its time grows about as the cube, since each step has its own invocations of the tree's methods and its own nodes, and they all meet. Code that no recursion leads to forgets nothing, and can be worse, as the last row shows.

The analysis starts again whenever it finds more that has to be forgotten. If it finds that late, a large app takes two or three times as long.

With one use or none, `--uses` takes at most about twice as long as the report alone, however many files there are, unless the list itself is huge. More uses add little if each has its own button, and much if many are called by way of the same busy code:

| App | Seconds | With `--uses` | Memory with it |
|-|-:|-:|-:|
| 20,000 uses, each behind its own button | 0.4 | 0.5 | 180 MB |
| 1,000 functions that each have a use and call six others, with no recursion | 2 | 53 | 1.2 GB |

A run that exhausts its memory gives no verdict and prints no report. It writes `The program ran out of memory.` to standard error, and exits with 102. If the system kills it first, as Linux may when the machine or a container is full, it ends by SIGKILL with no message, which a shell shows as 137.
