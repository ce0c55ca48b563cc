# Reviews
Bugs 1, 3 and 4 below have since been fixed, and bug 5 was settled in NOTES.md. Bug 2 is still open.

## 2027-01-06, of b499555
Two bugs, neither of them in `replaces`. All of this was seen on the built server.

### Bug 1: a start destroys a whole piece if a damaged copy of it was once set aside
This is a restore that's interrupted, and then done again properly.
1. Complete a file of one part of 1,000,000 bytes. Stop the server, and back up its data folder.
2. Start it, delete the file, and stop it.
3. Begin to restore, but get only the piece's first 4,096 bytes into pieces/. Start the server, as a
   reboot would, and stop it. It has moved that file to pieces/strays/.
4. Restore the store and the whole piece from the backup, and leave pieces/strays/ alone. The piece's
   file in pieces/ now has its 1,000,000 bytes. Start the server.

**Right:** the piece stays whole, and the file downloads. Rule 8 in NOTES.md says that a start
destroys no piece, and README.md tells the operator to keep the strays until they're sure of the store.

**Seen:** after that start the piece has 4,096 bytes, pieces/strays/ is empty, and the whole copy is
gone from the data folder. The server serves as usual. The download gets 500, and the check says
`altered`. An operator who had moved the backup into place would have lost the file.

### Bug 2 (minor): a check fails if a pipe or a socket is in a piece's place
Complete a file of one part, and replace its piece's file with a named pipe or a Unix socket. Then
ask for `GET /admin/files/:id/check`.

**Right:** 200, with that piece `missing`. NOTES.md says so for "a folder, or anything else but a
file".

**Seen:** 500 `internal`, with no report. A folder or a dangling link does get `missing`.

### For the owner to decide
README.md or NOTES.md names each of these gaps, but each can hurt someone who replaces a disk image
every night.
- **The nightly build runs out of extents.** I rebuilt an image of 128 MiB from slices of the last,
  with 2,000 random blocks of 4 KiB changed each time. Seven rounds completed, and the eighth got 422
  `too_many_extents` for its parts. No reply shows how near a file is to that limit, and README.md
  doesn't say that the way out is to upload larger runs afresh.
- **Replacing a file cuts off its readers.** A download of 64 MiB that was under way ended 4 bytes
  short, and resuming it got 404.
- **Without `sha256`, a damaged file can replace a good one.** With a part's piece altered on the
  disk, completion got 201, the new file had the wrong bytes, and the old one was gone.
- **`replaces` gives no room under the quota of bytes.** An uploader whose file filled her quota got
  `over_quota` for a part of one byte. She still did after deleting that file, since someone else's
  open session had borrowed one byte of it.
- **Deleted bytes can outlast a crash.** Thirty kills among uploads and replacements left 11 files in
  pieces/strays/, which only the operator empties.

### Tried, and found right
- README.md's example. `replaces` that's empty, huge, misspelled, not text, a session or someone
  else's file, with and without `sha256`. Strangers, readers, and staff who outrank one another.
- Six clients racing to replace one file, through 30 kills and 712 acknowledged replacements. There
  was always exactly one file, with the right bytes, and none was replaced twice.
- Repeats under one key, six at once. An administrator who was demoted, removed or logged out during
  a reading, and the old file deleted during one. A completion whose client closed its sending side
  got 504, and changed nothing.
- Bodies that were cut short, badly chunked or late, and a trickling part beside a clearing. The edges
  of slices, ranges and part numbers, odd names, and every list a page at a time.
- A list of 10,000 entries of 20,000 extents each, a HEAD and a range of 312 GiB, a download of
  100 GiB, and a completion beside 1,700 stalled downloads.
- A second server on the same data, and pieces/ behind a link.

Not tried: a full disk, or a power failure.

## 2027-01-06, a second review, of a3c01d7
This looked where the first didn't: memory, sign-in during long requests, backups, a damaged store
and upgrades. It found three more bugs, on the built server. None loses data or sends a wrong byte.
The code hasn't changed, so bugs 1 and 2 are still open.

### Bug 3: once 512 MB of memory is full, the largest files and sessions can't be removed
1. Start the server with `STET_MEMORY=512M`. Complete two files of 10,000 parts of 4 KiB, and join a
   slice of all of each into a file F. It has 20,000 extents and 81,920,000 bytes.
2. Open a session S, and borrow all of F as its part 1.
3. As other uploaders, complete files that each borrow F's first 20,480,000 bytes, 199 to an
   uploader, until a request gets 507. That took 570 files, three uploaders and 100 seconds.
4. Delete F, and drop S.

**Right:** 204 for both. README.md gives "512 MB of memory or more" as the cure for lacking the room
to drop a session of 20,000 extents, and removals are how a full server gets its room back.

**Seen:** 507 `memory` for both. So did `DELETE /admin/sessions/:id` for S, a clearing with
`idle_seconds` 0, and a completion of one byte that `replaces` F. All five got the same after two idle
minutes, and S still did after 29 of the smaller files had been deleted. In another run, which filled
the memory mostly with files of 20,000 extents, 112 of 114 deletions got 507. A restart let the
removals through, but neither the reply nor README.md suggests one. With `STET_MEMORY=1G`, filled in
the same way, F and S were removed at once.

### Bug 4 (minor): one piece that can't be removed keeps others on the disk for minutes
Complete a file of 300 parts, and then another of one part. Put a folder with a file in it in the
place of the 300th piece. Delete the first file, and a second later the other.

**Right:** the other 300 pieces' files go within seconds. NOTES.md says that a piece that nothing
needs is freed at once, and rule 9 that deleting a file makes room.

**Seen:** both deletions got 204, but the last of those files went only after 300 seconds. With a file
of 600 parts and a folder for its 451st, 149 others were still there when I stopped, 20 seconds later.

### Bug 5 (minor): a check is ended if its caller logs out
As an administrator, ask for a check that takes over 30 seconds, and log out two seconds later. I used
a file of 4 GiB, beside 60 other checks of it.

**Right:** 200 and the report, since NOTES.md says "A check's caller is looked at only when it
begins". Ending the check is arguably the safer rule, so it may be that line that should change.

**Seen:** 401 `bad_key` after 20 seconds. The other 60 got 200.

### For the owner to decide
- **Twenty more logins under one name end an upload that's under way.** With a part arriving
  steadily, its uploader logged in 20 more times, as a script that logs in at each run would. The part
  got 401 "the session has ended", which means the sign-in but reads as the upload's session. With 19
  logins it got 200. A download was cut off in the same way. Neither README.md nor NOTES.md gives that
  limit, or the 30 days after which the server's log says that a token ends.
- **A copy of a running server's folder can hold neither day's file.** README.md says to back up
  pieces/ with the store, but not to stop the server or take a snapshot. I replaced a file between
  copying the one and the other, and restored that. With pieces/ copied first, the old file got 404 and
  the new one 503. With the store first, the start was refused. Once the unknown piece was taken away,
  the old file got 503 and the new one 404.
- **A wrong `Content-Digest` in a trailer gets 200.** NOTES.md says that a trailer isn't looked at, but
  README.md doesn't. A client that hashes as it streams would put it there, and think its part checked.
- **One reader's downloads can use up the memory for others of that size.** Each download of a file of
  20,000 extents holds about 1.5 MB. With 512 MB and a little over 200 of them stalled, the server began
  stopping such downloads. Small ones, and opening a session, still worked.

### Tried, and found right
- The store cut in half, emptied, or with a bit flipped, and each of its files removed in turn. The
  start refused or served every file, and all pieces stayed. With just the last 100 bytes cut off
  after a kill, it served without one of its 30 files.
- An upgrade from the data of d03ffca's build, with a file, an open session, tokens and a used key.
- SIGTERM during an upload, a download and a hashed replacement. Both sessions completed afterward.
- A part over the system's limit on a file's size, and 900 uploads at once with 1,024 descriptors.
  Just the acknowledged parts were kept.
- Fifty abandoned uploads, and then a part of the whole quota. Thirty uploads racing for room for eight.
- Transfer codings, two kinds of length at once, and conditional and multiple ranges. Repeated,
  fractional and huge numbers in a slice or a clearing.
- Odd names and passwords, changing a password, an administrator making an owner, and the owner
  demoting or removing herself.
- Over two million extents: each list and report of pieces took under 0.1 s, and a restart about 2 s.

Not tried: a full disk, a power failure, a clock that's set back, or HTTP/2.
