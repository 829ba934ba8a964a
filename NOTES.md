# Notes

## Rules that must always hold
1. Whenever the process is killed or the power fails, even during a recovery, the next recovery
   leaves the entire old set or the entire new one, unless a file has been edited.
2. When the command says that a set is in place, every file of that set is, and each one that it
   moved has the access that it's due, or has been named.
3. If a file has been edited since I prepared the change, the engine stops and names it, even if
   the edit came between a crash and the recovery.
4. Nobody's edit is ever destroyed, even on the way back. It's only moved aside, by `resolve` or by
   an undo, if I name that file.
5. No configuration file changes until a journal on disk says what's about to happen.
6. What's committed is what I prepared, byte for byte.
7. `saved` holds both whole versions of the change that `recover` reports on, so that I can go back.
8. No commit begins that would cost a file a group that matters, and no owner or group changes
   without the file being named.
9. A file that won't move never leaves me with a mix while the old set is within reach.
10. A committed undo leaves exactly the set from before that change, byte for byte, with no added
    file left over.
11. Whenever the process is killed or the power fails, history agrees with `recover` and loses no
    change. Each change is either shown as pruned, or has all the copies that it had and can be
    undone if it could before.
12. Pruning changes no live file, and every later change can be committed or undone as before. If
    it's interrupted, running it again finishes the job.
13. Neither a run by root, nor the group or ACL of a file that I own, keeps me from ending an
    interrupted change with a whole set. But root's runs never open a file that's closed to me, so
    a change that has one is root's to end.

## Other rules

### A change and its files
- "Any file" means the files of the change. Others in the folder are neither read nor touched. To
  guard one of those too, put an unchanged copy of it among the replacements.
- Every file below the replacements' folder is in the change, even a hidden one. One with no live
  file is added, along with any folders that it needs. Those stay if the file is taken out again, on
  the way back or by an undo. A removed file goes to the swap folder, like a replaced one, and other
  hard links to a replaced file keep the old bytes.
- Links and other special files can't be replaced or be replacements, and no name in a change may
  include `.switchset`. A name that I give a command is relative to FOLDER, with no `.`, `..` or
  extra slash. Where `status` prints U+FFFD for a control character or an invalid byte, give the
  real one.
- There's one change at a time, and every report on it has its number. A second run on the same
  folder waits for the first.
- After a `prepare` or an `undo` that was killed, `recover` may report on the change before, whose
  copies are then still in `saved`. If it got as far as its journal, the next command other than
  `status`, `history` or a refused `prune` brings `saved` up to date.
- There's no limit on sizes. A run needs memory for about twice the largest file. History keeps
  both versions of a change's files until I prune it, and its list of files for good.

### Edits
- An edit is a difference in a file's bytes. Creating or deleting the file counts, and so does
  putting a link or a folder in its place. A new time or mode doesn't, nor does an edit that's
  undone.
- After a crash and an edit, the refusal wins. The folder may stay mixed until the technician clears
  the conflict, and the command says so.
- An edit that lands in the instant before its file's swap is swapped out and straight back. If a
  crash comes in between, or a power cut undoes a swap after an edit, the edit is in the file's
  slot, and the refusal says where.
- `recover` names an edit even after the change has ended, since it can't know whether that commit
  lived to report. `discard` or the next change ends that. It also names an edit of a displaced
  file in the latest swap folder, as by a program that had the file open, but not its deletion.

### Files that won't move, and going back
- `commit` and `resolve` refuse with 2, and move nothing, if a file that has to move is open for
  writing, in a folder that can't be written, or on another disk than `.switchset`. If the change is
  interrupted, `resolve` adds that the set may be mixed. Linux only tells a file's owner and root
  whether it's open.
- An immutable file, or someone else's in a sticky folder, is only found at its swap. There, a file
  can't be moved if it's busy, if Linux refuses over a permission, a read-only disk or another mount,
  if it can't swap there, or if an added file's folder can't be made. A full or failing disk just
  stops the run. Either way the live file is named.
- If a file can't be moved on the way to the new set, the same run goes back and says why, and the
  change has ended with the old set. `recover` then exits with 0, and `commit` and `resolve new`
  with 3. Whatever stops the way back is named too. That's another such file or a damaged copy in
  `saved/old`, which exits with 3, or an edit, which exits with 1. A `resolve old` is never turned
  into the new set.

### Failures
- A `commit` that fails before it tries to write its intent journal says that it changed no
  configuration file. From then on it says that the set may be mixed, as it does if the journal
  shows that an earlier run was interrupted. A damaged journal gets neither line.
- If the journal is damaged, or is missing after a commit has begun or a second change has been
  prepared, every command stops. Check the files against `.switchset/saved` by hand, and move
  `.switchset` away, which takes history with it.
- A command whose report can't be written exits with 3 and says so, though its work is done.

### A file's access
A file's access is its mode, owner, group and ACL.

- A file that's swapped in, in either direction, is due the first of these that applies, without
  set-ID and sticky bits:
  1. If there's a live file, the access that it has when the run that swaps it begins. So a file
     that changed hands on the way to the new set doesn't change back on the way back.
  2. If this change removed it, or the change that's being undone did, the access that it had when
     it was removed, or if that run was interrupted, when the run began. If that change took out
     more than one file of that name, the first one's counts.
  3. If anything else deleted it, the access that it had when the change was prepared, or for an
     undo, when the undone change was.
  4. Otherwise it's added. It gets what it would if its creator made it in its place, with the mode
     that its replacement had at preparation. That counts as readable by its owner, since the engine
     has to read it back.
- A file gets as much of its due as the run's user can give. One that won't have it all is named on
  standard error just before its swap, so a run that stops at that swap may have named a file that
  it didn't change. A chmod during a swap stays with the displaced file, and the new one is named.
  If the disk fails as a file's access is read or given to its copy, the run names the file and
  exits with 3, before that file moves.
- A file's group matters if the file has an ACL, or its mode's group bits differ from those for
  everyone else. If a file that has to move can't be given such a group, `commit`, and `resolve` of
  a prepared change, refuse with 2 and name every such file. The change stays prepared. But ending
  an interrupted change is never refused over an owner or a group. The file then keeps only what
  both that group and everyone else could do, so 640 becomes 600 and 664 becomes 644. If it had an
  ACL, it's left to its owner alone.
- Going back swaps in fresh copies of the old files. If a removed file's fresh copy can't have its
  due, the file itself comes back, unless it was an edit that `resolve` set aside, or has been given
  another owner, group or ACL in its slot. It only keeps set-ID and sticky bits if dropping them
  would cost it its group.
- A chmod inside `.switchset`, between runs, changes no configuration file's access. And if a file's
  access has changed since a crash, `recover` gives it a fresh copy, even if the same `chgrp -R`
  reached its slot. So a file that's now 640, in a group that I'm not in, ends up 600 in mine, and
  is named.
- A replaced or returning file keeps its other extended attributes, apart from capabilities and IMA
  and EVM signatures. One that I may not give it is named when its slot is filled.

### What's added
- The creator of an added file or folder is whoever ran the `commit` or `resolve`, with that run's
  umask, even if `recover` finishes it.
- What root adds in my folder is mine, since I have to read it back, undo it and end its change. Its
  creator is then the owner and the group of `.switchset`. Root's umask takes nothing from the owner
  but otherwise applies, so with 077 the server can't read the file. The creator is root, for all of
  the change, unless I could read each replacement that's added, and write in the folder that it
  goes in, whichever groups I'm in.
- Only a missing folder is given any access. It's made like an added file, and gives its owner full
  access. If a removed file's folder has since been deleted, it's added with the mode that it had
  when the removal was prepared. Any other missing folder of a file that returns counts as 777.
- If someone else recovers the commit, an added folder is handed to its creator where that's
  allowed. Until then it's called `.switchset-new`, and the next run removes one that a kill left.

### Who may use `.switchset`
- Its first user is whoever owns it. The folders and journals that root makes there get its access.
  Otherwise a journal keeps its own, unless whoever saves it can't give it a group that matters.
- A copy has its file's access. If root copies from a folder that may be closed to the first user,
  that folder's copy has its access too, and it may take root to prune it. If a killed run leaves one
  in `draft` or `pending`, the first user's next run renames that to `closed-N`.

### History and undoing
- `history` shows a change that was discarded while it was only prepared as `discarded`. If a
  change's record is missing or damaged, `history` lists the others, names that record and exits
  with 3.
- `undo` says that a change was pruned ahead of any other refusal, and looks for edits before it
  refuses a named link or folder, or reads a copy. It needs no copy of a file that already holds its
  old bytes. A named file that's absent, as it was before the change, is listed as `keep`, and has
  to stay absent.

### Pruning
- `prune` works whatever state the latest change is in, even interrupted.
- A change is shown as pruned before any of its files is deleted. So a `prune` that finishes an
  earlier one's job may print `nothing to prune`. One that can't delete something goes on with the
  rest, and tries again each time that it's run. If it can't mark a change as pruned, it stops there.
- A change's swap folders include those of a `resolve`, of a way back, and of a commit that was
  killed before its journal. They're numbered above all that were there when it was prepared.
- `prune` only deletes a file in a swap folder if it has bytes that a `prepare` saved under that name,
  for one of the changes that are being pruned. Anything else counts as an edit, and stays until I
  delete it. So do the edits that an undo displaced, and a file that I can't read. It names each,
  and still exits with 0. It looks just before it deletes, so it misses a later write by a program
  that has the file open.

### Folders from earlier releases
- A change that an earlier release prepared didn't note its folders' modes, so they count as 777,
  and its added files' modes have already lost the umask of that `prepare`. If that release was
  interrupted, whoever runs `recover` is the creator.
- If an earlier release prepared a file's addition, or was interrupted after its removal, only the
  copy has its mode, so a chmod inside `.switchset` does change that.
- `history` has no files to list for a change that an earlier release discarded.
- Earlier releases only noted a change's last swap folder, so it's also taken to own those since the
  change before it. If they may be from before history begins, they stay.
