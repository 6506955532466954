# regroup

Moves files to the paths that a table gives, by moving whole folders where that saves operations.
