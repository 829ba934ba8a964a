# Reviews

## 2027-01-07, of a8f7069

Two bugs, both about a replaced file's access. Neither loses any bytes.

### What I tried

All of it was with the built program, on ext4. I didn't try power cuts, other file systems or a
second user.

- About 750 random histories of 70 steps, checked against a model: every command, edits, chmods,
  chowns, ACLs and immutable files, with kills, signals and disk errors put in by strace. Then about
  1,800 runs of `commit`, `recover` and `prune`, each with one call failing. These found bug 2.
- Modes, owners, ACLs, default ACLs and attributes in combination, as root and as a technician (root
  without its capabilities, as in test/venue.py). This found bug 1.
- Pruning at each edge of N, with files that won't go, with records deleted or cut short, through
  links, and several runs at once. Also 790 random folders begun by builds of two earlier releases.
- 32 odd names, such as invalid UTF-8, a newline, 255 bytes, and 300 folders deep. Hard links, a
  pipe, a socket or a folder in a file's place, one folder inside another, a folder prepared from
  itself, and 1,000 commits while another program kept opening a file.
- 16,000 files took under 4 s a command, and 11 s to prune. A file of 2.2 GB took 31 s to commit,
  and twice its size in memory.

### Bug 1: below a default ACL, a file's group stops recovery, and the set stays mixed

**Input.** The technician owns `net` and its files, and isn't in the server's group, G. Before the
first `prepare`, `net` is given the default ACL `user::rwx, user:3000:r-x, group::r-x, mask::r-x,
other::r-x`. `aps/gate.conf` and `core.conf` are 640, in the technician's group, with no ACL. The
technician prepares a change that replaces both. Its `commit` is killed between the two swaps (at
its fourth `renameat2`). Root puts both files in G. The technician runs `recover`.

**Right answer.** It exits with 0, leaves the new set, and names `core.conf` for its change of
group, as it does without the default ACL. SPEC.md says that the next recovery leaves a whole set,
and NOTES.md that "ending an interrupted change is never refused over an owner or a group".

**What it did.** `recover` exits with 3, `net/core.conf: access is denied`, every time. So do
`resolve new` and, naming the other file, `resolve old`. `discard` is refused. `aps/gate.conf` stays
new and `core.conf` old, until root runs `recover`. If only `core.conf` is put in G, `recover` fails
in the same way, but `resolve old` works.

It shows without a crash too, with that default ACL and `core.conf` at 640 in G:

- `prepare` exits with 3 and `access is denied`, even if the file is only a `keep`, which never has
  to move. So does `undo` of a change that replaced it. Without the default ACL, both exit with 0.
- If the file goes into G after `prepare`, `commit` exits with 3 and `access is denied`. It should
  refuse with 2, and name the file and the group that it needs.

### Bug 2: after a disk error, a commit succeeds with a file that the server can't read

**Input.** `core.conf` is 640, in G, and root has prepared a change that replaces it. One call of the
commit fails:

    strace -f -o /dev/null -e inject=fchmod:error=EIO:when=1 switchset net commit

**Right answer.** It exits with 3 and changes no file, or else the file is still 640. README.md says
that a replaced file keeps its mode, group and ACL, even through disk errors, and NOTES.md that "a
full or failing disk just stops the run".

**What it did.** It printed `the new set is in place` and exited with 0, and `core.conf` is 600. The
only sign names no file: `A saved file has fewer permissions or fewer attributes than it had before.
(said once an hour)`. `recover` then sees nothing wrong, and after `undo 1` and `commit` it's still
600. A file with an ACL ends up 600 without it if `fsetxattr` fails with ENOSPC, as on a full disk,
or `fgetxattr` with EIO. That also happens in a `recover` that follows a chmod. I only saw this with
injected errors.

### For the owner to decide

Each of these follows NOTES.md, or could be read to, but could hurt. "The season" is TICKET.md's.

1. **Should `prune` ever delete the last copy of an edit?** Rule 4 says that no edit is destroyed.
   It does so in three cases, without a word, and exits with 0:
   - The edit has an earlier version's bytes. After the season, prepare change 4, put `core.conf`
     back to `house` by hand, and run `resolve new core.conf`, `undo 4` and `prune 4`. No file holds
     that rollback any more.
   - An undo displaced it, and its swap folder has been deleted, as README.md allows. After the
     season, edit `core.conf`, run `undo 3 core.conf` and `commit`, and delete `swaps/4`. The edit is
     still in change 4's copies, until the next change and `prune 4`.
   - A program still has a displaced file open, and writes to it after the `prune`.
2. **Should a folder that an undo brings back have its group and its whole mode?** `aps` is 750, in
   G. Remove its last file by a change, delete the empty folder, and undo the change as root. The
   file returns in G, but `aps` is 750 in root's group, so the server is locked out and nothing is
   said. The umask applies too: 775 returns as 755, and 2770 as 750, though NOTES.md says "with the
   mode that it had".
3. **Should a missing copy that isn't needed stop the way back?** Prepare a change of `aps/old.conf`
   and `core.conf`, delete `saved/old/core.conf`, and make `core.conf` immutable. `commit` begins,
   and leaves a mix. It, `recover` and `resolve old` all exit with 3 over that copy, though
   `core.conf` never moved, and the other file's copy is sound.
4. **Should `prune` forgive a `history/N` that was deleted by hand?** After the season, delete
   `history/1` and run `prune 2`. It exits with 0, but frees nothing in swap folders 1 and 2, and
   calls each file there a possible edit. `history` leaves change 1 out and exits with 3, for good.
5. **`prune` can reach into a swap folder of a later change from the previous release.** With that
   release, commit change 1, delete `swaps/1`, kill change 2's commit after one swap, and run
   `resolve new`. Today's `prune 1` deletes one file from change 2's first folder, and calls the
   other a possible edit. `undo 2` still works, so I saw no harm.
