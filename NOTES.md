# Notes

## Open questions
- **Does "any file" cover files that the change doesn't replace?** Taken as no: the set is the files
  in the change, and others in the folder are neither read nor touched. To guard one of those too,
  put an unchanged copy of it among the replacements.
- **An edit after a crash can make the spec's two promises clash,** since finishing the set would
  overwrite it. The refusal wins. The folder may then stay mixed until the technician clears the
  conflict, and the command says so.

## Rules that must always hold
1. Whenever the process is killed or the power fails, even during a recovery, the next recovery
   leaves the entire old set or the entire new one, unless a file has been edited.
2. When the command says that a set is in place, every file of that set is.
3. If a file has been edited since I prepared the change, the engine stops and names it, even if
   the edit came between a crash and the recovery.
4. Nobody's edit is ever destroyed. It's only moved aside if I name that file.
5. No configuration file changes until a journal on disk says what's about to happen.
6. What's committed is what I prepared, byte for byte.
