# unwind

Runs setup steps, a test and the matching undo steps, with a journal that lets the next invocation
finish whatever a killed one owed.
