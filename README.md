# reach

`reach` works out which device features (camera, contacts and location) an app's code can reach, and compares them with the app's declaration. It follows objects and callbacks through variables, fields and calls, starting at the app's entry points.

Build it with `stet build`, which writes tmp/main, and give it all of an app's files:

    $ tmp/main examples/scanner.app
    ok: camera is declared and reached
    unreached: contacts
      examples/scanner.app:2:17: declared here, but no entry point leads to a use
    undeclared: location
      examples/scanner.app:30:10: entry point main
      examples/scanner.app:33:3: calls show_button
      examples/scanner.app:27:3: registers Button.on_click on the Button from examples/scanner.app:27:16
      examples/scanner.app:11:29: calls Analytics.run on the Analytics from examples/scanner.app:33:19
      examples/scanner.app:19:14: uses location
    The declaration doesn't match the code.

Each undeclared feature comes with one shortest call path. With `--details`, the report first lists what each variable may hold and the targets of each call.

It exits with 0 if the declaration matches, with 1 if a feature is undeclared or unreached, and with 2 if there's no verdict, as when a file is missing or has a mistake in it.

## The language

    declare location;                      // the features that the app says it uses
    global tracker;                        // a variable that all the code shares

    interface Listener { fn on_tick(); }

    class Tracker implements Listener {
      field next;
      fn init(next) { this.next = next; }  // `new` calls this, if there is one
      fn on_tick() { use location; }       // uses a device feature
    }

    fn last(item) {
      while item.next { item = item.next; }
      return item;
    }

    entry fn main() {                      // the platform calls entry points
      var chain = new Tracker(new Tracker(null));
      if tracker { return; } else { tracker = last(chain); }
      register tracker as Listener;        // the platform may now call Listener's methods on it
    }

- An app's files share one set of names, in any order. Names are made of ASCII letters, digits and `_`.
- A value is an object, or else `null`, a whole number or a `"string"`. Variables have no types. Reading a field or calling a method of something that isn't an object gives `null`.
- A local is declared by `var`, lasts to the end of its block, and can't hide another variable.
- `x.m(…)` calls the method named `m` of x's class, and gives `null` if there's none.
- A class has to have the methods of each interface that it `implements`.
- The platform may run the entry points and registered callbacks in any order, any number of times. It never passes them one of the app's objects, and ignores what they return.

## How exact it is

Where the analysis can't tell whether an object arrives, it assumes so. A feature that no run uses can therefore count as reached, in these ways:

- Any condition may be true or false, and any call may return.
- A field or a global keeps everything that's ever stored in it. Locals do follow the order of statements, and code after a `return` doesn't count.
- Uses of a shared helper or container are told apart by the nearest three calls or `new`s. Two widgets don't share the listeners in their lists, but callbacks that go through four nested helpers can be mixed up.

A generated app of 80,000 lines took 2 seconds and 0.6 GB, and one of a million lines took 21 seconds and 7 GB. Time and memory follow how widely objects are shared more than the number of lines: 7,000 listeners that each receive the events of all the others took 27 seconds and 6 GB.

## What's proved

The proofs start from the app after it has been turned into simple steps, and cover every analysis that finishes.

- The analysis finds everything that its rules give, and nothing else. The rules are in src/rulebook.stet.
- A callback that's stored in a field is seen by each read of that field on that object. One that's passed to a helper or returned by it arrives. Wherever one is called or registered, its method counts as running.
- Code counts as running only if a chain of calls leads to it from an entry point.
- A method is a call's target only if the analysis found an object with that method in the variable that the call is made on.
- A feature is found undeclared exactly when code that counts as running uses it and it isn't declared. It's found unreached exactly when it's declared and no such code uses it. The app matches exactly when there's neither.
- Each undeclared feature has a path that starts at an entry point, follows calls that the analysis found, and ends at a use of that feature.

## What's only tested

- Reading the source and turning it into steps, and that the rules cover all that a real run can do. An interpreter runs random apps, and every call and feature that it sees has to be in the analysis.
- How well uses of shared code are told apart. Callbacks are sent along generated routes, for which the right findings are known.
- That a path is a shortest one, the text of the report and of `--details`, error messages and exit codes.
- That the analysis finishes without a crash, which is tried on damaged and large apps.
