# switchset

Before a show, a venue's switches and access points have to change their configuration together,
since a mix of old and new can cut off the ticket scanners. `switchset` replaces the configuration
files in a folder as one set. If it's killed or the power fails, `recover` leaves you with the whole
old set or the whole new one, and says which. If someone has edited a file since you prepared the
change, it stops and names that file. It never interprets the files or contacts a device.

It needs a disk that can swap two files atomically, such as ext4, XFS or Btrfs on Linux. On any
other, such as NFS, `commit` refuses to begin.

## Making a change

Run these from the top of this project. The first line builds the program to try out. To ship it,
build it with `stet release -o out/switchset`, which also runs the proofs and the tests.

    stet build -o tmp/switchset
    cd tmp

The live files are in `net`. Put their replacements in a folder of their own, under the same names.

    mkdir -p net/aps next/aps
    echo 'vlan 10' | tee net/core.conf > net/aps/gate.conf
    echo 'vlan 20' | tee next/core.conf > next/aps/gate.conf

Prepare the change, which saves both versions and touches no live file. Commit it when you're ready,
even hours later.

    ./switchset net prepare next
    ./switchset net commit

Those two commands print:

    change 1: prepared
      replace aps/gate.conf
      replace core.conf
    change 1: the new set is in place
      the files that it displaced are in .switchset/swaps/1

After a crash, or whenever you aren't sure which set is in place, run:

    ./switchset net recover

After the show, put the earlier set back. An undo is a change like any other, so it takes a commit.

    ./switchset net undo 1
    ./switchset net commit
    ./switchset net history

## The commands

| `switchset FOLDER …` | What it does |
|-|-|
| `prepare REPLACEMENTS [--remove NAME]…` | Saves the replacements, and notes what each live file holds. Each `--remove` adds a live file's removal to the change, and the replacements' folder may then be empty. A removed file's folders stay. |
| `commit` | Checks for edits, writes the intent journal, and swaps the files in. If one won't move, it goes back to the old set, says why, and exits with 3. |
| `recover` | Says which set is in place. A commit that had written its journal is finished first, or undone if one of its files can't be moved. One that hadn't leaves the old set, still prepared. It's safe to run at any time. |
| `resolve old\|new [FILE…]` | Ends a prepared or interrupted change with that set, and moves the named files' edits aside. `resolve new` goes back as `commit` does. |
| `status` | Lists each file as old, new, same or edited, and changes nothing. |
| `discard` | Drops a change that's prepared or has ended, and leaves the files as they are. One that had ended with the new set can still be undone. |
| `history [N]` | Lists the changes and how each ended, or change N and its files. It changes nothing. In a folder from an earlier release, it begins with the latest change. |
| `undo N [FILE…]` | Prepares a change that takes N's files back to what they held when N was prepared. N must have ended with the new set, and not be pruned. A file that no longer holds what N left there stops it, unless you name that file. |
| `prune N` | Deletes the saved copies and swap folders of change N and of every earlier one in history. N must be earlier than the latest change. |

It exits with 0 on success, 1 if a file has been edited, 2 if it can't do what was asked, and 3 if a
file operation failed or its own files are damaged. Each file is swapped atomically, but one at a
time, so have the devices load them only after `commit`, `recover` or `resolve` has exited with 0.

A replaced file keeps its mode, group and ACL, and an added file or folder gets those that it would
get if you created it in its place. A removed file returns with the mode, owner, group and ACL that
it had when it was removed. If you can't give a file a group that matters, `commit` refuses with 2
and names it: run it again as a member of that group, or as root. Any file whose owner, group,
mode or ACL does change is named on standard error. A folder that an undo brings back is added like
any other, so it doesn't get its old group, and is subject to the umask. NOTES.md has the exact
rules.

## More than one user

`.switchset` is private to whoever prepares the folder's first change. Root can run any command for
that user, whose own commands then work as before. What root's commit adds is theirs too, if they
could have added it. A file that's closed to them stays closed, and so do its copies. Root acts on
the journal that it finds, so it should only do this for a user whom it trusts.

If root ran an earlier release and locked you out, have it give the folders and journals back, once:

    find net/.switchset \( -type d -o -name journal \) -user root -exec chown -h YOU {} +

To share `.switchset` among technicians, create it beforehand, as with mode 2770 in their group. That
takes umask 002 for each of them, or a default ACL that lets the group write.

## Clearing a conflict

The refusal names each edited file. Then do one of these:

- **Keep the edit,** if the refusal offers `discard`: run that, and `prepare` again. An interrupted
  change can't be discarded, even if none of its files has moved.
- **Undo the edit,** and run the command again. `.switchset/saved/old` and `.switchset/saved/new`
  have both versions to compare with.
- **Set the edit aside,** as in `switchset net resolve old core.conf`. The edited file goes to the
  folder that the command prints, from where you can merge it into a new change. But if the refusal
  said `(see …)`, the edit had been swapped out already, and it stays at that path. If an earlier
  `resolve` was interrupted or went back, the edit may be in a folder with a lower number.

If it's `undo` that refuses, either undo the later change first, or name the files, as in
`switchset net undo 1 core.conf`. Undoing that undo brings their edits back.

## Freeing space

Each change keeps about three copies of its files. Use `prune` for those that you'll never undo,
rather than deleting folders by hand:

    ./switchset net prune 1

Pruned changes stay in `history`, marked `(pruned)`, and later ones can be committed or undone as
before. If `prune` is interrupted, or names something that it can't delete, run it again.

A swap folder can hold the only copy of someone's edit, such as one that `resolve` set aside.
`prune` keeps that file and names it, for you to delete, unless it's the same as a version of that
file that's being pruned. Anything from before history begins stays too.

## Limits

- Anyone who can read the folder can hold up a run by locking the folder. The run waits for as long
  as that lasts, even if it's a recovery and the set is mixed.
- A missing copy in `.switchset/saved/old` stops the way back, even if its file never moved.
- If you delete `.switchset/history/N` by hand, `prune` keeps the files that only that record could
  vouch for, and names each as a possible edit.
- A `recover` or a `resolve` that fails can warn that the set may be mixed while the change is only
  prepared. `status` tells you which it is.

## On disk

The engine's files are in `FOLDER/.switchset`.

| | |
|-|-|
| `journal` | A SHA-256 line, and then JSON with the latest change's phase, and its files' digests and access. It goes from prepared to swapping, which is the intent, and then to finished. |
| `saved/old`, `saved/new` | Both versions of each of the latest change's files. To try a change again, prepare `saved/new`, if it has one, with the same `--remove` options, or run the same `undo`. |
| `history/N` | An earlier change's last `journal`, and its `saved`. `prune` adds an empty file, `pruned`, and then deletes `saved`. |
| `swaps/N` | A slot for each file of a commit, a `resolve` or a way back. The incoming file waits there, and trades places with the live one. So a slot shows whether its swap was made, and keeps the file that it displaced. `prune` deletes these folders, and so may you, unless a change is interrupted. |
| `pending`, `draft` | The copies that a `prepare` or an `undo` is about to make the saved ones, and scratch space. So is a name that ends in `.switchset-new`. |
| `closed-N` | Scratch that root left and you couldn't remove. Root may delete it. |

## What's proved, and what's only tested

The compiler proves these for any one run of any command, whatever is in your files:

- **Edits are noticed.** Before a run swaps anything, it reads every file of the change, and stops
  if one has been edited, unless you named that file to `resolve`. It looks at each file again just
  before its swap. A crash just before or after a swap is never mistaken for an edit.
- **No file moves without a record.** A run only swaps a file once it has saved or read a journal
  that says what's about to happen.
- **A set is only said to be in place if it was just seen there,** in every file of the change.
  `recover` never succeeds with a commit unfinished, or when it has just found an edit. A commit
  only says that it changed no configuration file if it tried no swap.
- **You commit what you prepared.** Each saved copy is checked against its checksum on every use,
  and a damaged one stops the run. `prepare` only plans to remove the files that you name.
- **A run tries to go back** to the old set if it finds a file stuck on the way to the new one.
  Nothing else makes it give up the set that it was headed for.
- **A file's access doesn't change in silence.** It's only swapped in with the mode, owner, group
  and ACL that the program has worked out for it, or after a warning has named it.
- **No change is dropped halfway.** An interrupted one is never discarded or prepared over, and each
  change's record is saved in history before the next change replaces it.
- **`undo` only takes back a change that ended with the new set** and isn't pruned. It plans to give
  just that change's files their earlier contents, and to displace no later edit unless you name it.
- **`prune N` swaps no file, and keeps the saved copies of later changes.** It marks a change as
  pruned before it deletes that change's copies, and never marks the latest. It only deletes a
  displaced file if it has just found it to match a version of that file which `prepare` saved, for
  a change up to N. So an edit that matches one is deleted, as is one that's only in an undo's copies.
- **Nothing else of yours is deleted or overwritten.** Apart from pruning, the program only does
  that to its own journals, its scratch, copies that it's replacing, and a spare link to a file.

The proofs are about what the program does with what it has read. They trust the disk, the
checksums, the journal's format and the names of the program's own files, and that what you type
reaches it unchanged. A program that refused everything would meet them too. So these are only
tested:

- **Recovery ends with a whole set.** The tests run the real command on a simulated disk, with a
  kill, a power cut or a disk error at each step. They also kill the built program as it swaps 3,000
  real files. Through those faults, history agrees with `recover`, and changes can still be undone.
- **An edit made during a run is kept and named,** even if the run then dies.
- **A file counts as stuck, and going back succeeds,** when it's held open, immutable, or in a
  read-only or sticky folder.
- **Each file gets the right access,** whether it's replaced, added or brought back, even across a
  kill or a disk error. A commit that would lock the server's group out is refused.
- **You can carry on after root has run a command,** wherever root was killed, and you can read
  nothing that was closed to you. No test logs in as a second user. Root without its privileges
  stands in for you.
- **`prune` deletes all that it should** and tells whose each swap folder is. If it's interrupted, a
  second run finishes the job.
- **Two runs at once take turns,** and folders from earlier releases still work.
- **The messages and exit codes** are right, and so is the list of files that `prepare` finds.

To check all this yourself, run `stet prove --thorough` and `stet test --thorough --scripts`. Most of
the scripts in test/ need root, chattr, setpriv and strace, and are skipped otherwise. Those in slow/
try more cases. The rules for a whole run are at the end of src/main.stet, grouped by subject.
