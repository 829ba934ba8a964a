# Notes

## Open questions
- **Should `recover` use a slot that a `chgrp -R` has already put in the right group?** Taken as no,
  since the ticket's case 4 has it name `core.conf`, as when only the live files are regrouped. So
  that file ends up 600 in my group, though its slot was 640 in the server's, and would have kept the
  server in. To keep such a slot, drop the last `has_changed` in `renew_permissions`.
- **Whose is a file or a folder that root's commit adds in my folder?** Taken as mine, if I could
  have added it, since otherwise I may be unable to read it back, undo it or end its change. It's
  still subject to root's umask, so with 077 the server can't read it.

## Rules that must always hold
1. Whenever the process is killed or the power fails, even during a recovery, the next recovery
   leaves the entire old set or the entire new one, unless a file has been edited.
2. When the command says that a set is in place, every file of that set is.
3. If a file has been edited since I prepared the change, the engine stops and names it, even if
   the edit came between a crash and the recovery.
4. Nobody's edit is ever destroyed. It's only moved aside if I name that file.
5. No configuration file changes until a journal on disk says what's about to happen.
6. What's committed is what I prepared, byte for byte.
7. `saved` holds both whole versions of the change that `recover` reports on, so that I can go back.
8. No commit begins that would cost a file a group that matters, and no owner or group changes
   without the file being named.
9. A file that won't move never leaves me with a mix while the old set is within reach, and going
   back destroys nobody's edit.
10. A committed undo leaves exactly the set from before that change, byte for byte, with no added
    file left over. The folders that the change added stay.
11. An undo never displaces a later edit unless I name the file.
12. Whenever the process is killed or the power fails, history agrees with `recover`, loses no
    change, and every change that could be undone still can be, unless it's shown as pruned.
13. Pruning changes no live file, and every later change can be committed or undone as before.
14. Whenever `prune` is killed or the power fails, each change is either shown as pruned or has all
    the copies that it had, and running it again finishes the job.
15. Neither a run by root, nor the group or ACL of a file that I own, keeps me from ending an
    interrupted change with a whole set. But root's runs never open a file that's closed to me, so
    a change that has one is root's to end.
16. When a command says that a set is in place, each file that it moved has the access that it's
    due, or has been named.

## Other rules
- "Any file" means the files of the change. Others in the folder are neither read nor touched. To
  guard one of those too, put an unchanged copy of it among the replacements.
- After a crash and an edit, the refusal wins. The folder may stay mixed until the technician clears
  the conflict, and the command says so.
- `recover` goes back to the old set when a file can't be moved, and says why. If that's out of
  reach too, it exits with 3. It never turns a `resolve old` into the new set.
- `commit` and `resolve new` go back in the same way if they find at a swap that a file can't be
  moved. They print the same report, but exit with 3. The change has then ended with the old set.
- `resolve old` or `resolve new` of an interrupted change refuses with 2 if it can tell beforehand
  that a file won't move. It moves nothing, and says that the set may be mixed.
- A file can't be moved if it's busy, or if Linux refuses over a permission, a read-only disk or
  another mount, or can't swap there. So it is if an added file's folder can't be made. A full or
  failing disk just stops the run. Either way the live file is named, and so is whatever stops the
  way back: another such file, a damaged copy in `saved/old`, or an edit, which exits with 1.
- A chmod during a swap is no edit. It stays with the displaced file, so the new one has the earlier
  permissions, and is named. Set-ID bits of files are dropped.
- An edit is a difference in a file's bytes. Creating or deleting the file counts, and so does
  putting a link or a folder in its place. A new time or mode doesn't, nor does an edit that's
  undone.
- An edit that lands in the instant before its file's swap is swapped out and straight back. If a
  crash comes in between, or a power cut undoes a swap after an edit, the edit is in the file's
  slot, and the refusal says where.
- `recover` names an edit even after the change has ended, since it can't know whether that commit
  lived to report. `discard` or the next change ends that. It also names an edit of a displaced
  file in the latest swap folder, as by a program that had the file open, but not its deletion.
- There's one change at a time, and every report on it has its number. After a `prepare` that was
  killed, `recover` may report on the change before, whose copies are then still in `saved`. If it
  got as far as its journal, the next command other than `status`, `history` or a refused `prune`
  brings `saved` up to date. So it is with an `undo`.
- Every file below the replacements' folder is in the change, even a hidden one. One with no live
  file is added, along with any folders that it needs. `resolve old` takes an added one out again,
  and leaves its folders.
- A removed file goes to the swap folder, like a replaced one. On the way back it's due the access
  that it had when it was removed, or if that run was interrupted, when the run began. If a fresh
  copy can't have that, the file itself comes back, unless it was an edit that `resolve` set aside,
  or has been given another owner, group or ACL in its slot. On the way back or by an undo, it
  returns without set-ID and sticky bits, unless that would cost it its group.
- A name for `--remove` or `undo` is relative to FOLDER, with no `.`, `..` or extra slash. Where
  `status` prints U+FFFD for a control character or an invalid byte, give the real one.
- `history` shows a change that was discarded while it was only prepared as `discarded`. It has no
  files to list for one that an earlier release discarded. If a change's record is missing or
  damaged, `history` lists the others, names that record and exits with 3.
- `undo` says that a change was pruned ahead of any other refusal.
- `undo` looks for edits before it refuses a named link or folder, or reads a copy. It needs no copy
  of a file that already holds its old bytes. A named file that's absent, as it was before the
  change, is listed as `keep`, and has to stay absent.
- If a file was deleted by anything but change N, `undo N` gives it the access that it had when N
  was prepared. If N took out more than one file of that name, the first one's access counts.
- If a removed file's folder has since been deleted, it's added again with the mode that it had when
  the removal was prepared, like any added folder. Any other missing folder of a file that returns
  counts as 777.
- `prune` works whatever state the latest change is in, even interrupted.
- A change is shown as pruned before any of its files is deleted. So a `prune` that finishes an
  earlier one's job may print `nothing to prune`. One that can't delete something goes on with the
  rest, and tries again each time that it's run. If it can't mark a change as pruned, it stops there.
- A change's swap folders include those of a `resolve`, of a way back, and of a commit that was
  killed before its journal. They're numbered above all that were there when it was prepared.
- `prune` only deletes a file in a swap folder if it has bytes that a `prepare` saved under that name,
  for one of the changes that are being pruned. Anything else counts as an edit, and stays until I
  delete it. So do the edits that an undo displaced, a file that I can't read, and whatever only a
  lost record could vouch for. It names each, and still exits with 0. It looks just before it
  deletes, so it misses a later write by a program that has the file open.
- Earlier releases only noted a change's last swap folder, so it's also taken to own those since the
  change before it. If they may be from before history begins, they stay.
- Links and other special files can't be replaced or be replacements, and no name in a change may
  include `.switchset`.
- A replaced file keeps the mode, owner, group and ACL that it has when the run that swaps it
  begins, apart from set-ID and sticky bits, and as far as that run's user can give them. A deleted
  file that `resolve` brings back is due those that it had at preparation. Other hard links to a
  replaced file keep the old bytes.
- A file's group matters if the file has an ACL, or its mode's group bits differ from those for
  everyone else. If a file that has to move would lose such a group, `commit`, and `resolve` of a
  prepared change, refuse with 2 and name every such file. The change stays prepared.
- Ending an interrupted change is never refused over an owner or a group. A file that loses a group
  that matters keeps only the rights that both that group and everyone else had, so 640 becomes 600
  and 664 becomes 644. If it had an ACL, it's left to its owner alone.
- A file that won't have its due owner, group, mode or ACL is named on standard error just before its
  swap, so a run that stops at that swap may have named a file that it didn't change.
- A replaced or returning file keeps its other extended attributes, apart from capabilities and IMA
  and EVM signatures. One that I may not give it is named when its slot is filled.
- If the disk fails as a file's access is read or given to its copy, the run names the file and exits
  with 3, before that file moves.
- A chmod inside `.switchset`, between runs, changes no configuration file's access, unless an earlier
  release prepared its addition or was interrupted after its removal. Only the copy has its mode then.
- An added file or folder gets the group, mode and ACL that it would get if it were created in its
  place with the mode that its replacement had at preparation. The creator is whoever ran the
  `commit` or `resolve`, with that run's umask, even if `recover` finishes it. An added file that
  can't be given that group is treated like a replaced one. Folders that exist are left as they are.
- If that's root, the creator is the owner and the group of `.switchset`, and the umask takes nothing
  from the owner. But it's root, for all of the change, unless that user could read each replacement
  that's added, and write in the folder that it goes in, whichever groups they're in.
- An added folder gives its owner full access, and an added file's replacement counts as readable by
  its owner, since the engine has to read it back.
- A change that an earlier release prepared didn't note its folders' modes, so they count as 777,
  and its added files' modes have already lost the umask of that `prepare`. If that release was
  interrupted, whoever runs `recover` is the creator.
- If someone else recovers the commit, an added folder is handed to its creator where that's
  allowed. Until then it's called `.switchset-new`, and the next run removes one that a kill left.
- Going back swaps in fresh copies of the old files, with the access that the new ones have. So a
  file that changed hands on the way doesn't change back.
- `.switchset` is made private to its first user, since configurations hold passwords. That user is
  whoever owns it. The folders and journals that root makes there get its owner, group and rights.
  Otherwise a journal keeps its access, unless whoever saves it can't give it a group that matters.
- A copy has its file's access. If root copies from a folder that may be closed to the first user,
  that folder's copy has its access too, and it may take root to prune it. If a killed run leaves one
  in `draft` or `pending`, the first user's next run renames that to `closed-N`, for root to delete.
- A commit doesn't begin if a file that has to move is open for writing, in a folder that can't be
  written, or on another disk than `.switchset`. Linux only tells a file's owner and root whether
  it's open. An immutable file, or someone else's in a sticky folder, is only found at its swap.
- A `commit` that fails before it tries to write its intent journal exits with 3, and says that it
  changed no configuration file. From then on it says that the set may be mixed, as it does if the
  journal shows that an earlier run was interrupted. A damaged journal gets neither line.
- A second run on the same folder waits for the first.
- If the journal is damaged, or is missing after a commit has begun or a second change has been
  prepared, every command stops. Check the files against `.switchset/saved` by hand, and move
  `.switchset` away, which takes history with it.
- There's no limit on sizes. A run needs memory for about twice the largest file. History keeps
  both versions of a change's files until I prune it, and its list of files for good.
