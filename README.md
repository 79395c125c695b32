# unowned

Applies an ownership file to a source tree, and shows what has no active reviewer.
