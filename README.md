# switchset

Replaces a folder's network configuration files as one set. It recovers from being killed at any
moment, and refuses to overwrite someone else's edits. It never interprets the files or contacts a
device.

Build it with `stet release -o out/switchset`. It needs a disk that can swap two files atomically,
such as ext4, XFS or Btrfs on Linux. On any other, such as NFS, `commit` refuses to begin.

## Use

Put the replacements in a folder of their own, under the same names as the live files.

    mkdir -p net/aps next/aps
    echo 'vlan 10' | tee net/core.conf > net/aps/gate.conf
    echo 'vlan 20' | tee next/core.conf > next/aps/gate.conf

    out/switchset net prepare next
    out/switchset net commit
    out/switchset net recover

After the show, put the earlier set back:

    out/switchset net undo 1
    out/switchset net commit
    out/switchset net history

| `switchset FOLDER …` | What it does |
|-|-|
| `prepare REPLACEMENTS [--remove NAME]…` | Saves the replacements, and notes what each live file holds. Each `--remove` adds a live file's removal to the change, and the replacements' folder may then be empty. A removed file's folders stay. |
| `commit` | Checks for edits, writes the intent journal, and swaps the files in. If one won't move, it goes back to the old set, says why, and exits with 3. |
| `recover` | Says which set is in place. A commit that had written its journal is finished first, or undone if one of its files can't be moved. One that hadn't leaves the old set, still prepared. It's safe to run at any time. |
| `resolve old\|new [FILE…]` | Ends a prepared or interrupted change with that set, and moves the named files' edits aside. `resolve new` goes back as `commit` does. |
| `status` | Lists each file as old, new, same or edited, and changes nothing. |
| `discard` | Drops a change that's prepared or has ended, and leaves the files as they are. One that had ended with the new set can still be undone. |
| `history [N]` | Lists the changes and how each ended, or change N and its files. It changes nothing. In a folder from an earlier release, it begins with the latest change. |
| `undo N [FILE…]` | Prepares a change that takes N's files back to what they held when N was prepared. N must have ended with the new set, and not be pruned. A file that no longer holds what N left there stops it, unless you name that file. |
| `prune N` | Deletes the saved copies and swap folders of change N and of every earlier one in history. N must be earlier than the latest change. |

It exits with 0 on success, 1 if a file has been edited, 2 if it can't do what was asked, and 3 if a
file operation failed or its own files are damaged. Each file is swapped atomically, but one at a
time, so have the devices load them only after `commit`, `recover` or `resolve` has exited with 0.

A replaced file keeps its mode, group and ACL, and an added file or folder gets those that it would
get if you created it in its place. A removed file returns with the mode, owner, group and ACL that
it had when it was removed. If you can't give a file a group that matters, `commit` refuses with 2
and names it: run it again as a member of that group, or as root. Any file whose owner, group,
mode or ACL does change is named on standard error. A folder that an undo brings back is added like
any other, so it doesn't get its old group, and is subject to the umask. NOTES.md has the exact
rules.

## More than one user

`.switchset` is private to whoever prepares the folder's first change. Root can run any command for
that user, whose own commands then work as before. What root's commit adds is theirs too, if they
could have added it. A file that's closed to them stays closed, and so do its copies. Root acts on
the journal that it finds, so it should only do this for a user whom it trusts.

If root ran an earlier release and locked you out, have it give the folders and journals back, once:

    find net/.switchset \( -type d -o -name journal \) -user root -exec chown -h YOU {} +

To share `.switchset` among technicians, create it beforehand, as with mode 2770 in their group. That
takes umask 002 for each of them, or a default ACL that lets the group write.

## Clearing a conflict

The refusal names each edited file. Then do one of these:

- **Keep the edit,** if the refusal offers `discard`: run that, and `prepare` again. An interrupted
  change can't be discarded, even if none of its files has moved.
- **Undo the edit,** and run the command again. `.switchset/saved/old` and `.switchset/saved/new`
  have both versions to compare with.
- **Set the edit aside,** as in `switchset net resolve old core.conf`. The edited file goes to the
  folder that the command prints, from where you can merge it into a new change. But if the refusal
  said `(see …)`, the edit had been swapped out already, and it stays at that path. If an earlier
  `resolve` was interrupted or went back, the edit may be in a folder with a lower number.

If it's `undo` that refuses, either undo the later change first, or name the files, as in
`switchset net undo 1 core.conf`. Undoing that undo brings their edits back.

## Freeing space

Each change keeps about three copies of its files. Use `prune` for those that you'll never undo,
rather than deleting folders by hand:

    out/switchset net prune 1

Pruned changes stay in `history`, marked `(pruned)`, and later ones can be committed or undone as
before. If `prune` is interrupted, or names something that it can't delete, run it again.

A swap folder can hold the only copy of someone's edit, such as one that `resolve` set aside.
`prune` keeps that file and names it, for you to delete, unless it's the same as a version of that
file that's being pruned. Anything from before history begins stays too.

## On disk

The engine's files are in `FOLDER/.switchset`.

| | |
|-|-|
| `journal` | A SHA-256 line, and then JSON with the latest change's phase, and its files' digests and access. It goes from prepared to swapping, which is the intent, and then to finished. |
| `saved/old`, `saved/new` | Both versions of each of the latest change's files. To try a change again, prepare `saved/new`, if it has one, with the same `--remove` options, or run the same `undo`. |
| `history/N` | An earlier change's last `journal`, and its `saved`. `prune` adds an empty file, `pruned`, and then deletes `saved`. |
| `swaps/N` | A slot for each file of a commit, a `resolve` or a way back. The incoming file waits there, and trades places with the live one. So a slot shows whether its swap was made, and keeps the file that it displaced. `prune` deletes these folders, and so may you, unless a change is interrupted. |
| `pending`, `draft` | The copies that a `prepare` or an `undo` is about to make the saved ones, and scratch space. So is a name that ends in `.switchset-new`. |
| `closed-N` | Scratch that root left and you couldn't remove. Root may delete it. |

## What's proved, and what's tested

Proved, for any one run of any command:

- **Noticing edits.** Each look at a prepared or interrupted change reads all of its files, and
  notices any edit, even one that writes the other version's bytes. A crash just before or after a
  swap is never taken for an edit. A look at a change that has ended, and isn't discarded, also
  notices an edit of a displaced file in its latest swap folder.
- **Swapping.** No file is swapped unless the run has saved or loaded an intent journal for those
  slots, and has looked at every file of the change and found no edit. Each file and its slot are
  looked at again just before their swap, and the only other swap puts back what that one caught.
  `commit` only plans to displace what the files held at preparation, or on its way back their
  replacements. `resolve` only writes its journal if each file that it found edited has been named.
- **Going back.** Once a file has been found stuck on the way to the new set, the same run tries to
  go back, and nothing else makes a run give up the set that it was headed for. Which errors count
  as stuck, and that the try succeeds, are only tested.
- **Reporting.** A change is only recorded as finished after a sync of its swaps. A set is only
  said to be "in place" if the latest look found every file of the change holding it. `recover`
  never succeeds with a commit unfinished, or if its last look found an edit. A run only says that
  it changed no configuration file if it has tried no swap, and hasn't tried to save a journal.
- **Access.** A file is only swapped in if its slot was just found to have the mode, owner, group
  and ACL that the engine takes it to be due, or if a warning has named it. Working out what it's
  due, and giving it that, are only tested.
- **The journal.** An interrupted change is never discarded or prepared over, and a prepared one is
  never prepared over. A change keeps its files and their digests until it has ended, and every file
  in an intent journal is headed for the same set. Before a prepared or an intent journal is saved,
  the disk is asked to sync each live file that it lists.
- **What's committed.** The journal's digests are those of the bytes that `prepare` or `undo`
  copied. A slot is only filled with bytes that have that file's digest, for the set that the
  journal is headed for. That holds because the digest is checked on every call, and a damaged copy
  stops the commit. `prepare` only plans to remove the files that it's told to.
- **Undoing.** `undo N` only prepares anything if N's record says that it ended with the new set, and
  it didn't find N pruned. It lists just N's files, each headed for what it held when N was prepared.
  It only plans to displace what N left there, or a file that's named. That a copy is sound, and
  that a file hasn't changed since `undo` looked at it, are checked on every call.
- **History.** A change's journal is saved in `history` before the next change's replaces it. No
  journal alters where history begins or which change one undoes, and `discard` keeps how far a
  change had got, with its files.
- **Pruning.** `prune N` swaps no file and saves no journal. It only marks changes in history up to
  N as pruned, and never the latest. It only deletes a change's copies once that change's mark is
  synced, and only touches a swap folder once all of the marks are. It spares any swap folder that
  it finds recorded as a later change's. That those records are complete is only tested.
- **Edits in pruned changes.** A file in a swap folder is only deleted if it was just found to hold
  bytes that a `prepare` saved under that name, for a change up to N. That doesn't keep every edit.
  One that has such bytes is deleted, and so is one that's only in an undo's saved copies.
- **What's kept.** The only files that are ever overwritten or removed are the journal, the latest
  change's copy of it, those in `pending` and `draft`, scratch in `.switchset` whose name ends in
  `.switchset-new`, a name that was just found to be a second link to a file, and what `prune`
  deletes below `history` and `swaps`. Only `saved`, and a slot that was found still waiting, are
  ever moved to `draft`. `saved` only moves once a journal says that a change is prepared.
- **Panics.** No sum, index or conversion in the engine's own code can panic.

The proofs stop at the calls to the disk. They say what the engine does with what it has read, and
a program that refused everything would meet them. None says which mode, owner, group or ACL a file
is due, or who may use the engine's own. They also take it on trust that the numbers and names that
you type reach the engine unchanged, and that the paths of slots and copies, the hash and the
journal's encoding are right. The journal's checksum is checked at run time.

Only tested:

- That recovery ends with a whole set, and that `saved` then has that change's copies. The tests run
  the real command on a simulated disk, with a kill, a power cut or a disk error at each file
  operation, in a first change and in a later one. They also kill the built program as it swaps
  3,000 real files.
- That history agrees with `recover` through those faults, and that a change's copies reach
  `history`, so that it can still be undone.
- That generated changes, edits, undos and prunes leave the files, the swap folders and the history
  that a plain model has.
- That `prune` does delete all that it should, tells whose each swap folder is, and leaves those from
  before history. That after those faults each change is pruned or whole, and a second run finishes
  the job. slow/prune.sh prunes fifty shows of a 4 MB set.
- That a removed file returns with the access that it left with, by an undo or on the way back.
- That `commit`, `resolve new` and `recover` get back to the old set, and name the live file, when
  it's held open, immutable, or in a read-only or sticky folder.
- That a commit which fails before its journal does say that it changed nothing, whichever call
  fails.
- That an edit at any moment of `commit`, `recover` or `resolve` is kept and named, even if a swap
  catches it and the run then dies.
- That files keep their modes and owners through those simulated faults, and their ACLs across
  kills on a real disk. That a failure of any one call that reads or sets a file's access costs it
  nothing, and a later run finishes the job.
- That drawn stories of commands, kills and edits go the same way below a default ACL, or if a
  chmod, a chgrp or an ACL reaches into `.switchset`, or if root runs some of the commands.
  slow/groups.sh draws more.
- That wherever root is killed, you can end its change and make the next, and can read nothing that
  was closed to you. No test logs in as a second user: the technician is root without its
  capabilities, and the files' owners trade places for root's turn. slow/root.sh tries more kills.
- That a commit which would cost a file a group that matters is refused, and that each change of
  owner or group is named, even across a kill.
- That an added file or folder gets what Linux gives one that's created beside it, even across a
  kill. The scripts for access and for immutable files need root, chattr, setpriv and strace, and
  are skipped otherwise. slow/twins.sh tries more kills than the gate does.
- That changes from earlier releases still commit and recover, and can be undone and pruned.
- That two runs take turns, and that generated histories of commands, edits and kills lose no edit.
- Which files `prepare` lists, which folders a sync covers, and the wording and exit codes.
