# Notes

## Open questions
- **Should `recover` exit with the failure of the test that it cleans up after?** For now its exit
  code is about cleanup alone, so that it suits a CI job's "always" step. Its report gives both.
- **Should a new run start while an earlier one's undo still fails?** For now it doesn't, since the
  new fixtures could collide with the old ones. `waive` is the way out.

## Rules that must always hold
1. **Nothing that I set up is forgotten.** Once a setup may have begun, its undo is owed until it
   succeeds or I waive it, however the test or the wrapper ends.
2. **Nothing is undone that wasn't set up.** An undo runs only if its setup may have begun.
3. **An undo that's recorded as finished never runs again.**
4. **Undos run in reverse order,** and never while the test or a setup is still running.
5. **A failed undo holds back the steps that it relies on, and no others.**
6. **A failed test is reported as failed,** whatever happens to the cleanup.
