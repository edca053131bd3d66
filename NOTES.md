# Notes

## Open questions about the spec
- **What does the object language look like?** The spec gives no syntax, so this project defines one. If apps already arrive in a fixed form, the parser has to change.
- **How exact is "could arrive"?** No analyzer can decide that for every app. Where this one can't tell, it assumes that the object arrives, since a hidden feature is worse than a false alarm.
- **Are camera, contacts and location the only features?** They're taken to be. Any other name is an error, so that a misspelling can't hide one.
- **Does a declared feature that nothing reaches fail the review?** It's taken to: the declaration doesn't match the code.

## Rules that must always hold
1. If a run of the app can use a feature, the feature counts as reached. Storing a callback in a field or passing it through a helper never hides its calls.
2. Code that no entry point reaches contributes no features.
3. A method counts as a target only if its receiver could arrive at the call.
4. A feature is listed as undeclared exactly when it's reached and not declared, and as unreached exactly when it's declared and not reached.
5. Every undeclared feature comes with a call path that starts at an entry point, follows calls that the analysis found, and ends at a use of that feature.
6. An app that can't be read in full gets an error, and never a verdict.
