# Reviews

## 2027-01-07, of a8f7069

Two bugs, both about a replaced file's access. Neither loses any bytes.

### What I tried

All of it was with the built program, on ext4. I didn't try power cuts, other file systems or a
second user.

- About 750 random histories of 70 steps, checked against a model: every command, edits, chmods,
  chowns, ACLs and immutable files, with kills, signals and disk errors put in by strace. Then about
  1,800 runs of `commit`, `recover` and `prune`, each with one call failing. These found bug 2.
- Modes, owners, ACLs, default ACLs and attributes in combination, as root and as a technician (root
  without its capabilities, as in test/venue.py). This found bug 1.
- Pruning at each edge of N, with files that won't go, with records deleted or cut short, through
  links, and several runs at once. Also 790 random folders begun by builds of two earlier releases.
- 32 odd names, such as invalid UTF-8, a newline, 255 bytes, and 300 folders deep. Hard links, a
  pipe, a socket or a folder in a file's place, one folder inside another, a folder prepared from
  itself, and 1,000 commits while another program kept opening a file.
- 16,000 files took under 4 s a command, and 11 s to prune. A file of 2.2 GB took 31 s to commit,
  and twice its size in memory.

### Bug 1: below a default ACL, a file's group stops recovery, and the set stays mixed

**Input.** The technician owns `net` and its files, and isn't in the server's group, G. Before the
first `prepare`, `net` is given the default ACL `user::rwx, user:3000:r-x, group::r-x, mask::r-x,
other::r-x`. `aps/gate.conf` and `core.conf` are 640, in the technician's group, with no ACL. The
technician prepares a change that replaces both. Its `commit` is killed between the two swaps (at
its fourth `renameat2`). Root puts both files in G. The technician runs `recover`.

**Right answer.** It exits with 0, leaves the new set, and names `core.conf` for its change of
group, as it does without the default ACL. SPEC.md says that the next recovery leaves a whole set,
and NOTES.md that "ending an interrupted change is never refused over an owner or a group".

**What it did.** `recover` exits with 3, `net/core.conf: access is denied`, every time. So do
`resolve new` and, naming the other file, `resolve old`. `discard` is refused. `aps/gate.conf` stays
new and `core.conf` old, until root runs `recover`. If only `core.conf` is put in G, `recover` fails
in the same way, but `resolve old` works.

It shows without a crash too, with that default ACL and `core.conf` at 640 in G:

- `prepare` exits with 3 and `access is denied`, even if the file is only a `keep`, which never has
  to move. So does `undo` of a change that replaced it. Without the default ACL, both exit with 0.
- If the file goes into G after `prepare`, `commit` exits with 3 and `access is denied`. It should
  refuse with 2, and name the file and the group that it needs.

### Bug 2: after a disk error, a commit succeeds with a file that the server can't read

**Input.** `core.conf` is 640, in G, and root has prepared a change that replaces it. One call of the
commit fails:

    strace -f -o /dev/null -e inject=fchmod:error=EIO:when=1 switchset net commit

**Right answer.** It exits with 3 and changes no file, or else the file is still 640. README.md says
that a replaced file keeps its mode, group and ACL, even through disk errors, and NOTES.md that "a
full or failing disk just stops the run".

**What it did.** It printed `the new set is in place` and exited with 0, and `core.conf` is 600. The
only sign names no file: `A saved file has fewer permissions or fewer attributes than it had before.
(said once an hour)`. `recover` then sees nothing wrong, and after `undo 1` and `commit` it's still
600. A file with an ACL ends up 600 without it if `fsetxattr` fails with ENOSPC, as on a full disk,
or `fgetxattr` with EIO. That also happens in a `recover` that follows a chmod. I only saw this with
injected errors.

### For the owner to decide

Each of these follows NOTES.md, or could be read to, but could hurt. "The season" is TICKET.md's.

1. **Should `prune` ever delete the last copy of an edit?** Rule 4 says that no edit is destroyed.
   It does so in three cases, without a word, and exits with 0:
   - The edit has an earlier version's bytes. After the season, prepare change 4, put `core.conf`
     back to `house` by hand, and run `resolve new core.conf`, `undo 4` and `prune 4`. No file holds
     that rollback any more.
   - An undo displaced it, and its swap folder has been deleted, as README.md allows. After the
     season, edit `core.conf`, run `undo 3 core.conf` and `commit`, and delete `swaps/4`. The edit is
     still in change 4's copies, until the next change and `prune 4`.
   - A program still has a displaced file open, and writes to it after the `prune`.
2. **Should a folder that an undo brings back have its group and its whole mode?** `aps` is 750, in
   G. Remove its last file by a change, delete the empty folder, and undo the change as root. The
   file returns in G, but `aps` is 750 in root's group, so the server is locked out and nothing is
   said. The umask applies too: 775 returns as 755, and 2770 as 750, though NOTES.md says "with the
   mode that it had".
3. **Should a missing copy that isn't needed stop the way back?** Prepare a change of `aps/old.conf`
   and `core.conf`, delete `saved/old/core.conf`, and make `core.conf` immutable. `commit` begins,
   and leaves a mix. It, `recover` and `resolve old` all exit with 3 over that copy, though
   `core.conf` never moved, and the other file's copy is sound.
4. **Should `prune` forgive a `history/N` that was deleted by hand?** After the season, delete
   `history/1` and run `prune 2`. It exits with 0, but frees nothing in swap folders 1 and 2, and
   calls each file there a possible edit. `history` leaves change 1 out and exits with 3, for good.
5. **`prune` can reach into a swap folder of a later change from the previous release.** With that
   release, commit change 1, delete `swaps/1`, kill change 2's commit after one swap, and run
   `resolve new`. Today's `prune 1` deletes one file from change 2's first folder, and calls the
   other a possible edit. `undo 2` still works, so I saw no harm.

## 2027-01-07, a second review, of 4bbf5d6

Three more bugs, all about the access of the engine's own files. None loses any bytes. They're
numbered on from the review above, whose two bugs I didn't try again.

### What I tried

I looked where that review didn't. It was with the built program on ext4, unless a line says
otherwise. G is the server's group, which the technician isn't in, and the umask is 022.

- A second user: root and a technician taking turns, and two technicians who share `.switchset`.
  This found bug 3. The technician was root without its capabilities, and between turns I had the
  files' two owners trade places. I didn't log in as anyone else.
- A `chgrp -R` or `chmod -R` that reaches into `.switchset`. This found bugs 4 and 5.
- Power cuts, on the simulated disk: 600 random histories of 40 steps, with removals, undos, prunes,
  edits, kills and cuts in any order. Every report of a set was true and outlasted a cut, and
  history lost no change.
- The six Python scripts in test/, on tmpfs. They pass.
- Names and numbers that look like options or lists, and 31 odd names for added folders, with FOLDER
  spelt five ways, two of them through a link. Closed or full output streams, leases on a live file,
  a limit on file size, and a limit of 12 open files.
- 60,000 files took at most 17 s a command, and 26 s for an `undo` that named them all. 2,000
  changes took 3 s to prune.

### Bug 3: after root runs a command, as the program advises, the technician can't commit or undo

**Input.** The technician owns `net` and its files. `core.conf` is 640, in G, and `aps/gate.conf` is
644. The technician prepares the folder's first change, which replaces both. `commit` refuses with
2, and says `Run this again as a member of each group, or as root`. Root commits it. The technician
then prepares a change of just `aps/gate.conf`, and runs `commit`.

**Right answer.** It exits with 0, since that file is the technician's to replace. README.md gives
the same advice as the refusal, and NOTES.md says that `.switchset` is its first user's.

**What it did.** It exits with 3, `net/.switchset/draft: access is denied`. So do `resolve old`,
`resolve new`, and the `commit` of every later change or undo. `prune 1` exits with 3 too. It takes
a `chown -R` of `.switchset` by root to end this, which nothing mentions.

With all files at 644, and the technician as the first user, these runs by root do it too:

- Root runs `undo` and `commit`, after three changes by the technician. The technician's next
  `prepare` exits with 3, though it has prepared the change. Then `commit`, `discard`, `recover`,
  `resolve old` and `prune` all exit with 3, `net/.switchset/saved: access is denied`.
- Root's `commit` is refused with 2, over a file that's open for writing. The technician's `commit`
  and `prepare` then exit with 3.
- The technician's `commit` is killed between its swaps, `core.conf` is made 640, and root's
  `recover` finishes it. The technician's next `prepare` exits with 3.
- After that kill, `core.conf` is edited instead, and root's `resolve old core.conf` is refused
  because it's still open. Once it's closed, the technician's `resolve old core.conf` and
  `resolve new core.conf` exit with 3, and **the set stays mixed**.

A scenario test won't show this by an exit code: the simulated disk lets the technician write in
root's folders.

### Bug 4: once all of `net` is put in the server's group, the technician can't end a change

**Input.** The technician owns `net` and its files, at 644, with no ACLs. A change replaces
`aps/gate.conf` and `core.conf`, and its `commit` is killed between the swaps (at its fourth
`renameat2`). Root gives the server the folder:

    chgrp -R G net; chmod -R o= net

Someone edits `core.conf`. The technician runs `resolve old core.conf`.

**Right answer.** It exits with 0, leaves the old set, and names both files for their change of
group. It does just that if only those two files are made 640 in G. NOTES.md says that "ending an
interrupted change is never refused over an owner or a group".

**What it did.** It exits with 3, `net/.switchset/journal: access is denied`, and so does
`resolve new core.conf`. `discard` is refused, and **the set stays mixed**. So it does after
`recover` if `core.conf` is immutable instead of edited, though the old set is within reach.

- With no edit, `recover` swaps the last file in, but exits with 3 and says that the set may be
  mixed, every time. The change stays interrupted.
- With no crash at all, those two commands make `prepare`, `undo` and `discard` exit with 3.
- If the technician's umask is 027, the `chgrp -R` alone is enough.

A `chgrp` of the journal back to the technician's group ends it, which nothing mentions.

### Bug 5: a chmod inside `.switchset` silently changes the mode of an added file

**Input.** Prepare a change that adds `aps/bar.conf`, whose replacement is 644. Since the copies
hold passwords, run `chmod -R go= net/.switchset`. Then `commit`.

**Right answer.** `aps/bar.conf` is 644. NOTES.md says that an added file is created "with the mode
that its replacement had at preparation". The replaced files do keep their 644.

**What it did.** It exits with 0 and prints no warning, and `aps/bar.conf` is 600, so the server
can't read it. `recover` sees nothing wrong. It's the same if the chmod comes between a crash and
`recover`. It goes the other way too: after `chmod -R g+rwX net/.switchset`, a replacement that was
600 is added as 640.

### For the owner to decide

6. **What does it take to share `.switchset`?** NOTES.md says to "create it beforehand with the
   access that you want". At 2770, with umask 022, the second technician's `commit` or `undo` exits
   with 3. Worse, that failed try makes the first one's `commit`, or `undo` and `prepare`, exit with
   3 as well. Sharing does work with umask 002, or with a default ACL that lets the group write.
7. **Should anyone who can read `net` be able to hold up a recovery?** While `flock -s net sleep 14`
   runs, which needs no right to write, `recover` waits and the set stays mixed. After 10 s it says
   that it's waiting, and it doesn't give up.
8. **Should `recover` and `resolve` warn of a mix when the change is only prepared?** When one of
   them fails with 3, as in bug 3, it says `The set may be mixed`, though no file has moved. That
   false alarm was mended for `commit` alone.
