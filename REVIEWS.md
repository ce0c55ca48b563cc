# Reviews

## 2027-01-06, of b499555
Two bugs, neither of them in `replaces`. All of this was seen on the built server.

### Bug 1: a start destroys a whole piece if a damaged copy of it was once set aside
This is a restore that's interrupted, and then done again properly.
1. Complete a file of one part of 1,000,000 bytes. Stop the server, and back up its data folder.
2. Start it, delete the file, and stop it.
3. Begin to restore, but get only the piece's first 4,096 bytes into pieces/. Start the server, as a
   reboot would, and stop it. It has moved that file to pieces/strays/.
4. Restore the store and the whole piece from the backup, and leave pieces/strays/ alone. The piece's
   file in pieces/ now has its 1,000,000 bytes. Start the server.

**Right:** the piece stays whole, and the file downloads. Rule 8 in NOTES.md says that a start
destroys no piece, and README.md tells the operator to keep the strays until they're sure of the store.

**Seen:** after that start the piece has 4,096 bytes, pieces/strays/ is empty, and the whole copy is
gone from the data folder. The server serves as usual. The download gets 500, and the check says
`altered`. An operator who had moved the backup into place would have lost the file.

### Bug 2 (minor): a check fails if a pipe or a socket is in a piece's place
Complete a file of one part, and replace its piece's file with a named pipe or a Unix socket. Then
ask for `GET /admin/files/:id/check`.

**Right:** 200, with that piece `missing`. NOTES.md says so for "a folder, or anything else but a
file".

**Seen:** 500 `internal`, with no report. A folder or a dangling link does get `missing`.

### For the owner to decide
README.md or NOTES.md names each of these gaps, but each can hurt someone who replaces a disk image
every night.
- **The nightly build runs out of extents.** I rebuilt an image of 128 MiB from slices of the last,
  with 2,000 random blocks of 4 KiB changed each time. Seven rounds completed, and the eighth got 422
  `too_many_extents` for its parts. No reply shows how near a file is to that limit, and README.md
  doesn't say that the way out is to upload larger runs afresh.
- **Replacing a file cuts off its readers.** A download of 64 MiB that was under way ended 4 bytes
  short, and resuming it got 404.
- **Without `sha256`, a damaged file can replace a good one.** With a part's piece altered on the
  disk, completion got 201, the new file had the wrong bytes, and the old one was gone.
- **`replaces` gives no room under the quota of bytes.** An uploader whose file filled her quota got
  `over_quota` for a part of one byte. She still did after deleting that file, since someone else's
  open session had borrowed one byte of it.
- **Deleted bytes can outlast a crash.** Thirty kills among uploads and replacements left 11 files in
  pieces/strays/, which only the operator empties.

### Tried, and found right
- README.md's example. `replaces` that's empty, huge, misspelled, not text, a session or someone
  else's file, with and without `sha256`. Strangers, readers, and staff who outrank one another.
- Six clients racing to replace one file, through 30 kills and 712 acknowledged replacements. There
  was always exactly one file, with the right bytes, and none was replaced twice.
- Repeats under one key, six at once. An administrator who was demoted, removed or logged out during
  a reading, and the old file deleted during one. A completion whose client closed its sending side
  got 504, and changed nothing.
- Bodies that were cut short, badly chunked or late, and a trickling part beside a clearing. The edges
  of slices, ranges and part numbers, odd names, and every list a page at a time.
- A list of 10,000 entries of 20,000 extents each, a HEAD and a range of 312 GiB, a download of
  100 GiB, and a completion beside 1,700 stalled downloads.
- A second server on the same data, and pieces/ behind a link.

Not tried: a full disk, or a power failure.
