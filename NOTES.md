# Notes

## Open questions
- **What is an operation?** The spec doesn't say. Each rename, each folder made and each folder removed counts as one, and savings are measured against moving the files singly, counted in the same way.
- **What happens to folders?** The spec only speaks of files. A folder that the table empties is removed, since a folder that's moved whole leaves nothing behind either. A folder that was empty to begin with stays.

## What must always hold
1. Every file that I listed ends at exactly the path that I asked for.
2. Every file that I didn't list ends where it began.
3. No file is ever overwritten, deleted or changed.
4. A table that sends two files to one path, or that can't be carried out, is refused before anything moves.
5. A folder is moved whole only when that saves operations.
6. If a run is cut short, I can finish it or put everything back.
