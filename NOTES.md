# Notes

## What must always hold
1. A finished file is exactly the listed parts, in order, byte for byte. It has a `sha256` only if
   the server read exactly those bytes and found that hash. Neither ever changes.
2. Completion is refused if a listed part is missing, has since been replaced, or needs bytes that
   are already gone from the disk. A refusal changes and deletes nothing, except that reading the
   bytes for a `sha256` counts as use of the session.
3. When a completion replaces a file, the new one appears and the old one goes together, or neither
   happens, even across a crash.
4. A part or a file that was acknowledged survives a crash.
5. Half of a body, or one that doesn't match its digest, never becomes a part. A part whose request
   announces a digest is never stored unchecked, and a refused upload leaves the earlier attempt as
   it was.
6. A slice copies no bytes, and holds them from the moment that it's named. So deleting a file never
   damages another file, or an open session, that borrowed from it.
7. A piece is kept only while something needs it.
8. Nobody else can add to or finish my session. Only I or an administrator can drop it, or delete
   or replace my file.
9. Clearing abandoned sessions never takes one that was used more recently than the administrator
   said, and never touches a finished file.
10. Whatever has been removed or cut short, each byte that a download sends is the file's byte at
    that position. It stops early if it has to.
11. A check reports a piece just if it's damaged, and copies no bytes.
12. A start destroys no copy of a piece, other than a half-written upload, even if its store is
    missing, out of date or the wrong one.
13. A file can be deleted, and a session dropped, on a full disk, and that makes room again. With
    512 MB or more, the same goes for a memory that the stored data has filled.

## Other rules that a user would notice

### Members
- Every member may read every finished file, and every uploader may borrow from it. There is no
  public sign-up.
- An administrator chooses a new member's first password, and so could sign in as them until they
  change it. They may add another administrator, whom only the owner can demote or remove.
- A removed member's files stay, and so do their sessions until they're cleared.
- The token that a 1,001st login ends is the least recently used of that member's 32 oldest.

### Sessions and parts
- A session is abandoned when an administrator says so, by giving an idle time. Nothing expires by
  itself.
- A session is used when it's opened, and when a part is saved. An upload uses it too, even one that
  gets `digest_mismatch`, and so does a completion's reading. Those two are recorded as they begin
  and every ten seconds, so a session can look that much more idle than it is. An upload is recorded
  only as its bytes arrive, but a reading is even while the disk isn't answering.
- An upload or a reading stops at the next of those times once its session has ended. So does a
  reading once a listed part has been replaced, or the file that it replaces has gone.
- A part's latest attempt is the last one to finish arriving, even if it began first or has the
  same bytes.
- An upload is refused for its sign-in, its role, a stated length of over 5 GiB (413),
  `Content-Range`, `Content-Encoding`, and the form of `Content-Digest` or a `Trailer` that names it,
  in that order. All of that comes before the session, the quota or the body is looked at, so it's
  the same for any session, and isn't a use of it.
- An empty `Content-Range` or `Content-Digest` is refused, but an empty `Content-Encoding` names
  nothing.
- Several `Content-Digest` lines are one list. `sha-256` may be in either case, and its base64 is
  the standard kind, padded or not. Nothing may follow its last colon.
- A `Trailer` counts whether or not the body is chunked. Several `Trailer` lines are one list, and
  count as naming `Content-Digest` if one isn't UTF-8.
- A slice's request has no body to store, so its digest and trailers are ignored.

### Completion
- "In order" means the list's order, and not the parts' numbers. A list may skip numbers, a part
  that is listed twice is joined twice, and the parts that weren't listed are dropped.
- An empty list gets 400, so an empty file is made from an empty part. A `sha256` of null gets 400,
  so that a client's slip can't turn the check off, and so does a `replaces` that isn't text.
- A completion is refused for its caller, a used `Idempotency-Key`, its session, a full disk, a full
  memory, `not_yours`, its list, `nothing_to_replace`, the uploader's limit on extents and
  `digest_mismatch`, in that order. With `sha256`, all but the last are checked both before the
  reading and after it.
- If a list has several faults, a part whose bytes are missing from the disk is named first. An
  attempt that has been replaced gets `part_replaced`, whatever is left of its bytes or the latest's.
- A completion gets 500 if a piece's file that it needs can't be opened for any reason but its
  absence, or if the disk hasn't answered for all of them in time. That's 30 seconds without
  `sha256`, and the request's six hours with it.
- A completion without `sha256` waits for the same slots as uploads and downloads, and isn't begun
  if its client has gone by then. Once begun, it runs to its end even if its client disconnects, and
  a shutdown waits for it, up to its 30 seconds.
- A session doesn't reserve the file that it will replace, even during its reading.
- An administrator who replaces someone else's file owns the new one, and gains no room under their
  own limit on extents.

### Files, checks and lists
- A file's name is only a label, of 1 to 255 bytes, and two files may share one.
- Deleting or replacing a file may cut short its own downloads that are under way, which then end
  before their stated length.
- A `Range` from byte 0 of an empty file gets 200, and not 416.
- Nothing limits how many downloads one member has open, except the server's own limits.
- A check calls a piece `missing` if a folder or a dangling link is in its place. It may get 500 for
  a pipe, a socket or a link to itself.
- A long check may end with 401 once its caller's token has ended.
- A list's `from` that isn't one of its cursors isn't refused.

### Quotas and room
- A piece is freed whole or not at all. Borrowing one byte keeps all of it, and it goes on counting
  against the quota of whoever uploaded it, even after they delete their file. So someone else's
  open session can keep them at their quota, and only an administrator can see why.
- An uploader's arriving parts are counted apart from their stored ones, so that someone at their
  quota can still replace a part. Each count is limited to the quota, so together they can take twice
  that. A stalled attempt counts until it's cut off, after a minute of silence.
- On a full disk, removals are saved in the store's reserve of about 1.3 MB. The largest takes most
  of that, so it can get 507 once sign-ins, changes to members or removals that freed nothing have
  drawn on it. Removing something with fewer pieces first makes room.
- When many large slices or completions come at once, some may get 507 `memory` a little before it's
  full, since what the others will take is estimated.

### Starting
- A file in pieces/ with no row is a stray if its id was made between the store's first upload and
  its latest, and otherwise it's a piece that the store doesn't know. So the wrong store may serve,
  if it took uploads over the same period or is a backup from the middle of a part. A stray from a
  release that didn't record those ids may stop the start, until it's moved away.
- A file in pieces/ whose name isn't an id is left alone.
- Only the operator empties pieces/strays/, so after a crash a deleted file's bytes can stay there
  for good.
- A copy of a piece that a start can't read doesn't count as intact. If it can't move a copy, as on
  a full disk, it warns and serves with whatever is in pieces/.
- A file that needs a missing piece is still listed, though its download fails until that's put back.
