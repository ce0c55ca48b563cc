# Notes

## Open questions about the spec
- Should logins stop before they can eat into the memory that's kept for removals? Sessions, parts
  and files are refused at 60%, but members, tokens and the idempotency keys of other requests are
  still saved, since whoever is to make room has to log in. It would take tens of megabytes of them,
  added after the memory was full, to stop the largest removal.

## What must always hold
1. A finished file is exactly the listed parts, in order, byte for byte, and never changes.
2. Completion is refused if a listed part is missing or has since been replaced, and a refusal
   changes nothing, except that reading the bytes for a `sha256` counts as use of the session.
3. Deleting a file never damages another file, or an open session, that borrowed a slice of it.
4. Borrowing a slice copies no bytes, and a piece is kept only while something needs it.
5. A part or a file that was acknowledged survives a crash, and half of a part never counts.
6. Nobody else can add to or finish my session. Only I or an administrator can drop it, or delete
   or replace my file.
7. Clearing abandoned sessions never takes one that was used more recently than the administrator
   said, and never touches a finished file.
8. A start destroys no copy of a piece, other than a half-written upload, even if its store is
   missing, out of date or the wrong one.
9. A file can be deleted, and a session dropped, on a full disk, and that makes room again. With
   512 MB or more, the same goes for a memory that the stored data has filled.
10. A refused upload leaves the part's earlier attempt as it was.
11. Completion never makes a file whose bytes were already missing from the disk.
12. Whatever has been removed or cut short, each byte that a download sends is the file's byte at
    that position. It stops early if it has to.
13. A file has a `sha256` only if the server read exactly that file's bytes and found that hash. It
    never changes.
14. A body that doesn't match its digest never becomes a part, or replaces one. A part whose request
    announces a digest is never stored unchecked.
15. A check reports a piece just if it's damaged, and copies no bytes.
16. When a completion replaces a file, the new one appears and the old one goes together, or neither
    happens, even across a crash. A refused completion deletes nothing.

## Other rules that a user would notice
- "In order" means the list's order, and not the parts' numbers. A list may skip numbers, and a part
  that is listed twice is joined twice.
- Every member may read every finished file, and every uploader may borrow from it. There is no
  public sign-up.
- A session is abandoned when an administrator says so, by giving an idle time. Nothing expires by
  itself.
- A part's latest attempt is the last one to finish arriving, even if it began first or has the
  same bytes.
- `Content-Range`, `Content-Encoding` and the form of `Content-Digest` are checked in that order,
  after sign-in and role, and before the session, the quota or the body is looked at. So the refusal
  is the same for any session, and isn't a use of it. A stated length of over 5 GiB still gets 413
  first.
- An empty `Content-Range` or `Content-Digest` is refused too, but an empty `Content-Encoding` names
  nothing.
- Several `Content-Digest` lines are one list. `sha-256` may be in either case, and its base64 is
  the standard kind, padded or not. Nothing may follow its last colon.
- A `Trailer` that names `Content-Digest` is refused along with that header's form, whether or not the
  body is chunked. Several `Trailer` lines are one list, and count as naming it if one isn't UTF-8.
  A slice's request has no body to store, so its digest and trailers are ignored.
- An upload that gets `digest_mismatch` was still a use of its session.
- Completion drops the parts that weren't listed. An empty list is refused, so an empty file is
  made from an empty part.
- If a list has several faults, a part whose bytes are missing from the disk is named first. An
  attempt that has been replaced gets `part_replaced`, whatever is left of its bytes or the latest's.
- A completion gets 500 if a piece's file that it needs can't be opened for any reason but its
  absence, or if the disk hasn't answered for all of them in time. That's 30 seconds without
  `sha256`, and the request's six hours with it.
- A `sha256` of null gets 400, so that a client's slip can't turn the check off. So does a
  `replaces` that isn't text.
- A completion is refused for its caller, its session, a full disk, a full memory, `not_yours`, its
  list, `nothing_to_replace` and the uploader's limit on extents, in that order.
- That limit goes by what the uploader will have once the replaced file is gone. So an administrator
  gains no room by replacing someone else's.
- An administrator may replace any file, and owns the new one. Anyone else gets 403 `not_yours` for
  one that isn't theirs.
- A session doesn't reserve the file that it will replace, even during its reading. Of two that
  replace the same file, the first to finish wins.
- A completion with `sha256` gets every other refusal before anything is read, including those for a
  used `Idempotency-Key`, a full disk or memory and the uploader's limit on extents. Once it has read
  the bytes it gets them again, ahead of `digest_mismatch`.
- A completion without `sha256` waits for the same slots as uploads and downloads, and isn't begun
  if its client has already disconnected or closed its sending side. Once begun, it runs to its end
  even if its client disconnects. A shutdown waits for it too, up to its 30 seconds.
- A long check may end with 401 once its caller has logged out, or their token has otherwise ended.
- The token that a 1,001st login ends is the least recently used of that member's 32 oldest.
- A check calls a piece `missing` if there's a folder, or anything else but a file, in its place.
- A slice holds its bytes from the moment that it's named, so its source may be deleted before the
  session is completed.
- A piece that nothing needs is freed at once. So the administrators' list has just the pieces that
  are still needed, and says what needs each.
- A piece is freed whole or not at all. Borrowing one byte keeps all of it, and it goes on counting
  against the quota of whoever uploaded it, even after they delete their file. So someone else's
  open session can keep them at their quota, and only an administrator can see why.
- Deleting or replacing a file may cut short its own downloads that are under way, which then end
  before their stated length.
- A session is used when it's opened, when a part begins or is saved, and while a part's bytes
  arrive. That last is recorded every ten seconds, so a session can look that much more idle than it
  is. A part whose session has ended is refused at the next of those times.
- A completion's reading is recorded as use when it begins and every ten seconds, even while the
  disk isn't answering. If its session has ended, a listed part has been replaced or the file that
  it replaces has gone, it stops at the next of those times.
- A `Range` from byte 0 of an empty file gets 200, and not 416.
- A list's `from` that isn't one of its cursors isn't refused.
- Nothing limits how many downloads one member has open, except the server's own limits.
- Someone else's session gets 404, as if it didn't exist.
- A file's name is a label of 1 to 255 bytes. Two files may share one, and only `replaces` makes
  one replace another, whatever their names.
- A removed member's files stay, and so do their sessions until they're cleared.
- An administrator chooses a new member's first password, and so could sign in as them until they
  change it. They may add another administrator, whom only the owner can demote or remove.
- An uploader's arriving parts are counted apart from their stored ones, so that someone at their
  quota can still replace a part. Each count is limited to the quota, so together they can take twice
  that. A stalled attempt counts until it's cut off, after a minute of silence.
- A start that finds pieces that its store doesn't know refuses to serve, and leaves them for the
  operator. That goes for an older backup's store too, and not just a missing one.
- A start with missing pieces warns and serves, so that one lost piece doesn't stop the rest. Files
  that need one are still listed, though their downloads fail until it's put back.
- A copy of a piece that a start can't read doesn't count as intact. If it can't move a copy, as on
  a full disk, it warns and serves with whatever is in pieces/.
- Only the operator empties pieces/strays/, so after a crash a deleted file's bytes can stay there
  for good.
- A file in pieces/ with no row is set aside as a stray if its id was made between the store's first
  upload and its latest. So the wrong store may serve, if it took uploads over the same period or is
  a backup from the middle of a part. A file whose name isn't an id is left alone.
- A stray that was left by a release from before that rule may stop the first start after the
  upgrade, until it's moved away.
- On a full disk, removals are saved in the store's reserve of about 1.3 MB. The largest takes most
  of that, so it can get 507 once sign-ins, changes to members or removals that freed nothing have
  drawn on it. Removing something with fewer pieces first makes room.
- When many large slices or completions come at once, some may get 507 `memory` a little before it's
  full, since what the others will take is estimated.
