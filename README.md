# Large uploads in parts

An HTTP service that builds large files from separately retried parts and from slices of the files
that it already holds, without copying the reused bytes.

An uploader opens a **session** and sends numbered **parts** in any order. Each try at a part is an
**attempt**, and replaces the one before it. They finish by listing the attempts to join, and the
result is a **file** that never changes. Each uploaded body is stored once, as a **piece**. Parts
and files are only lists of **extents**, or runs of bytes in pieces, so borrowing and completing
copy no bytes. A piece is freed as soon as nothing points into it.

## Running it

    stet build
    OWNER_NAME=olga OWNER_PASSWORD='a long password' tmp/main

That makes the first account, and serves http://127.0.0.1:8080. The other settings are `HOST`,
`PORT`, `HOSTS` (the names that it answers to), `DATA` (its folder, `data` by default) and
`QUOTA_MIB`. In another shell, with curl, jq and openssl:

```sh
token=$(curl -s 127.0.0.1:8080/login --json '{"name":"olga","password":"a long password"}' | jq -r .token)
api() { route=$1; shift; curl -s -H "Authorization: Bearer $token" "127.0.0.1:8080$route" "$@"; }
digest() { echo "sha-256=:$(openssl dgst -sha256 -binary | base64):"; }
hex() { openssl dgst -sha256 -r | cut -c1-64; }

# A file in two parts. The server checks one as it arrives, and then the whole file.
first=$(api /sessions --json '{"name":"first.txt"}' | jq -r .id)
two=$(api /sessions/$first/parts/2 -X PUT --data-binary 'world' \
  -H "Content-Digest: $(printf 'world' | digest)" | jq '{number, attempt}')
one=$(api /sessions/$first/parts/1 -X PUT --data-binary 'hello, ' | jq '{number, attempt}')
api /sessions/$first/complete \
  --json "{\"parts\":[$one,$two],\"sha256\":\"$(printf 'hello, world' | hex)\"}"

# Another, which borrows "world" from the first and replaces it. A wrong offset would get 422.
second=$(api /sessions --json '{"name":"second.txt"}' | jq -r .id)
one=$(api /sessions/$second/parts/1 -X PUT --data-binary 'goodbye, ' | jq '{number, attempt}')
two=$(api /sessions/$second/parts/2/slice -X PUT \
  --json "{\"file\":\"$first\",\"offset\":7,\"length\":5}" | jq '{number, attempt}')
api /sessions/$second/complete \
  --json "{\"parts\":[$one,$two],\"sha256\":\"$(printf 'goodbye, world' | hex)\",\"replaces\":\"$first\"}"
api /files/$second/content   # goodbye, world

# A reader checks a download by comparing these two.
api /files/$second/content | digest
api /files/$second/content -I | grep -i repr-digest

api /admin/files/$second/check
api /admin/pieces
api /admin/sessions/clear --json '{"idle_seconds":86400}'
api /admin/members --json '{"name":"ann","password":"her first password","role":"uploader"}'
```

The pieces' bytes are in the data folder's pieces/, outside the store, so a backup has to copy that
folder too. If a start finds a piece that the store doesn't know, as when the store is missing or
comes from an older backup, it changes nothing there and exits with 1. Its message names the first
and the last such file. Put the right store's files back, over any that the refused start made, or
move those pieces out of the folder.

A start removes the half-written files that a crash left. It moves whole ones that have no row to
pieces/strays/, and says so in its log. They come back by themselves if a later start's store needs
them, so empty that folder only once you're sure that the store is the right one. If the store has
pieces that the folder lacks, the start logs a warning, and serves.

A start never overwrites one copy of a piece with another. A second stray of the same piece is named
`ID.2`, a third `ID.3`, and so on. If a start finds several copies of a piece that its store needs, it
serves one that has the right size and SHA-256. If none has, any copy in pieces/ stays there. The
others are kept under pieces/strays/, and the log says so. Every start reads such a piece again until
you remove them, but one that finds no second copy reads no piece's bytes.

A freed piece's file is removed within seconds. One that can't be removed holds up no other. It's
named in the log, once, and tried again every five seconds.

Completion asks the disk how long each listed piece's file is, and is refused if a listed part needs
a byte that isn't there. Then send that part again, or put the piece back, which needs no restart.
If the disk fails to say, the answer is a 5xx and no file is made. Without `sha256`, completion reads
no piece's bytes, so it doesn't notice bytes that were altered in place. Nor does any completion
notice what happens to them afterward.

A client that asks for a completion, with or without `sha256`, has to **keep its connection open,
both ways, until the reply.** If it closes even its sending side, the completion may not happen.

## Replacing a file
Give a completion `replaces`, the id of a finished file that you may delete. If it succeeds, that
file is deleted in the same step, so there are never both or neither, even after a crash. If it's
refused, nothing is deleted. The new file keeps its session's id and name, and the old id gets 404.

Of two sessions that replace the same file, only one completes. The other gets `nothing_to_replace`
and keeps its parts, as does a completion whose old file goes while it's reading for a `sha256`.
Your limit on extents goes by what you'll have once the old file is gone, but a full disk or memory
still gets 507.

## Checking the bytes
- **A part.** Send `Content-Digest: sha-256=:BASE64:` with an upload, and it's stored only if its
  body matches. Other algorithms in that header's list are ignored. Send it only as a header: an upload
  whose `Trailer` header names `Content-Digest` is refused, and **a trailer that wasn't announced isn't
  looked at,** so that part is stored unchecked.
- **A file.** Give a completion `sha256`, as 64 hex digits. The server reads the listed bytes from
  the disk, slices included, and makes the file only if they match. Otherwise the session keeps all
  of its parts. The reading counts as use of the session.
- **A download.** A file that was completed that way shows its `sha256`, and its downloads have
  `Repr-Digest: sha-256=:BASE64:`. That's the whole file's hash, on a 206 and a HEAD too. The server
  hashes nothing as it sends, so **checking a download is the reader's job.**
- **The disk.** An administrator's check of any file reads each piece that it needs, once and whole.
  It returns how many `pieces` there are, and the `damaged` ones in the order that the file first
  uses them. Each has its `piece` and a `condition`, which is `missing` or `altered`. Any other
  failure of the disk gets a 5xx, and a file that's deleted meanwhile gets 404.

A completion's or a check's reading may take six hours. It sends nothing until it's done and stops
if its client disconnects, so give the client, and any proxy, a timeout to match.

## Routes
The roles are `reader`, `uploader`, `admin` and `owner`, and each may do what those before it may.

| Role | Route | What it does |
|-|-|-|
| anyone | `POST /login` | Takes `name` and `password`, and returns a `token` |
| anyone | `GET /healthz` | Says whether the server is ready |
| reader | `POST /logout`, `POST /password` | The second takes `password` and `new_password` |
| reader | `GET /files`, `GET /files/:id` | Describes finished files |
| reader | `GET /files/:id/content` | Downloads one, or a `Range` of it |
| uploader | `POST /sessions` | Takes a `name`, and opens a session |
| uploader | `GET /sessions`, `GET /sessions/:id` | Describes your open sessions |
| uploader | `PUT /sessions/:id/parts/:number` | Stores the body, and returns its `attempt`, `size` and `sha256` |
| uploader | `PUT /sessions/:id/parts/:number/slice` | Takes `file`, `offset` and `length` in place of the bytes |
| uploader | `GET /sessions/:id/parts` | Lists each part's latest attempt, so that you can resume |
| uploader | `POST /sessions/:id/complete` | Takes `parts`, a list of `number` and `attempt`, and maybe `sha256` and `replaces`. The file keeps the session's id |
| uploader | `DELETE /sessions/:id`, `DELETE /files/:id` | Removes your own. An admin may delete any file |
| admin | `GET /admin/sessions?idle_seconds=N` | Lists sessions that have been idle that long, longest first |
| admin | `POST /admin/sessions/clear` | Takes `idle_seconds`, and drops those sessions |
| admin | `DELETE /admin/sessions/:id` | Drops one |
| admin | `GET /admin/files/:id/check` | Reads the file's pieces, and lists the damaged ones |
| admin | `GET /admin/pieces` | Lists the stored pieces, with how many `files` and `parts` need each |
| admin | `GET /admin/pieces/:id` | Adds `needed_bytes`, which is how much of it is in use |
| admin | `GET /admin/pieces/:id/files`, `GET /admin/pieces/:id/parts` | Lists what needs it |
| admin | `GET /admin/members`, `POST /admin/members` | The second takes `name`, `password` and `role` |
| admin | `PUT /admin/members/:id/role`, `DELETE /admin/members/:id` | Changes or removes someone in a lower role |

A list returns `items` and `next`. Pass `next` as `?from=` for the following page, and `limit` for
up to 1,000 items. To retry a slice or a completion and get the first reply again, send the same
`Idempotency-Key` header. An upload is always a new attempt. A refusal has a `message`, and a code in `error`:

| Status | Code | When |
|-|-|-|
| 400 | `partial_part` | An upload has a `Content-Range`. A part can't be resumed, so send all of it |
| 415 | `encoded_part` | An upload's `Content-Encoding` names anything but `identity`. A compressed file is sent without that header |
| 400 | `bad_digest` | An upload's `Content-Digest` doesn't have exactly one `sha-256`, of 32 bytes in base64, or its `Trailer` names `Content-Digest` |
| 422 | `digest_mismatch` | An upload's body, or a completion's bytes, have another hash. The message gives that, and their size |
| 409 | `part_missing`, `part_replaced` | A listed part was never sent or has bytes missing from the disk, or that isn't its latest attempt |
| 409 | `already_completed` | The session is now a file |
| 409 | `nothing_to_replace` | A completion's `replaces` names no finished file |
| 403 | `not_yours` | The file to delete or replace is someone else's, and you aren't an admin |
| 409 | `source_missing` | A slice names a file that doesn't exist |
| 422 | `slice_outside_source` | A slice runs past the end of its file |
| 422 | `too_many_extents` | A session or a file would have over 20,000 |
| 403 | `over_quota` | The uploader has too many bytes stored, or too many arriving |
| 507 | `full` | The disk has less than 1 MiB free, so no session, part or file is saved |
| 507 | `memory` | The stored data takes 60% of the memory limit, so no session, part or file is saved |

## Limits
Parts are numbered from 1 to 10,000, and a list may have as many entries. An uploaded part may be
5 GiB, and take six hours. It's one extent, and a slice has one for each extent that it overlaps.
Each uploader may have 1,000 open sessions, a million extents, a million pieces, and `QUOTA_MIB`
of bytes (1 TiB by default).

A token lasts 30 days, and a member may hold 1,000 at once. Only a login beyond that ends an older
one. Logging out ends that token, and changing a password or removing the member ends all of theirs.
A token that ends also cuts off the uploads and downloads that are under way with it. A part then gets
401 "the session has ended", which means the sign-in. Its upload session is still open, so log in again
and send that part again.

Give the server 512 MB of memory or more. Its limit is `STET_MEMORY`, or else the container's or the
machine's. It refuses new sessions, parts and files once 60% of that is taken, even a completion with
`replaces`. That leaves the room to delete any file and to drop or clear any session. Logins and changes
to members still work then, and what they save comes out of that room of about 50 MB.

## What's proved, and what's tested
Most of the proofs are about the store's records, which say which byte of which piece stands at each
position in a part or a file. The rest are about how the files in pieces/ are read and removed.
The proofs trust the store and what the disk returns, and say nothing of a request that panics. The
store is also trusted to give each upload a new id, so that it doesn't overwrite a piece's file.

**Proved of the records, for every route:**
- None changes a finished file or a piece, or removes a piece that a file or a part points into. So
  deleting a file never damages one that borrowed from it.
- Every byte of every file and part is in a stored piece, and every stored piece is needed by a file
  or a part. Both are true of a new store, and every change keeps them true.
- A part belongs to an open session, and stays until that session ends or a later attempt replaces
  it. A replaced attempt's id never comes back while its session is open. The store is trusted never
  to use a session's id again.
- Only its owner changes a session or its parts, or makes its file. Only they or an administrator
  drop the session, or delete or replace the file.

**Proved of one step of a request.** That the route gives the step what was asked, and replies with
its result, is only tested.
- A finished file is exactly the listed parts, in the list's order.
- Completing an open session is refused, and changes nothing, just when a listed part is missing or
  replaced, or needs a byte past its piece's measured size, or the file would have too many extents,
  or `replaces` names no finished file. The route also checks the caller, the list's length, the
  quotas, the room on the disk and in memory, and any `sha256`.
- The step that makes a file also deletes the one that the request's `replaces` names, and no other.
  That the store saves all of that step or none, even across a crash, and none if the route then
  refuses it, is only tested.
- Every byte of a new file is within a size that was measured for its piece during that request, and
  a completion without `sha256` touches the pieces' files only to open and measure them. That the
  right files are measured, and that an absent one counts as empty, are only tested.
- An upload's part is all of its piece. A slice is exactly the bytes named, and stores no piece.
  Each records its session's use, and leaves every other part and session, and every file, alone.
- An upload or a slice is refused, and changes nothing, just when the session has no room for its
  extents or the slice isn't inside a finished file. Counting the extents that a session already has
  is only tested. The route also checks the caller, the quotas, the room on the disk and in memory,
  and an upload's headers and digest.
- No new session, part or file is saved unless that same change has passed the check for room. That the
  check leaves enough for the largest removal is only tested.
- Completing or dropping a session removes all of its parts, and no others.
- Clearing leaves every file alone, and every session whose last recorded use was less than
  `idle_seconds` before it began, with its parts. That it takes all of the others, and that an
  arriving part keeps recording its session's use, are only tested.
- Looking up someone else's session gets the same refusal as one that doesn't exist. That no other
  reply tells an uploader or a reader of it is only tested.
- A download reads each of its extents once and in order, or else fails. It asks for just an
  extent's bytes, and only of a file that it has found long enough to have them. That it got them
  all is checked on every read. Choosing the extents from the `Range`, opening the right piece's file
  and the reading itself are only tested.

**Proved about hashes,** where it's only tested that the right hash is accepted:
- An upload with a `Content-Digest` is recorded only if the server found that same hash. Reading the
  header, and that it's the stored bytes that are hashed, are only tested.
- A new file has a `sha256` just if its completion had one, and only if that request's own reading
  found it. That the reading was of the file's very extents is checked on every completion.
- That reading takes each extent once and in order, from its piece's file, and adds exactly the
  extent's bytes to a hash, or else fails. That it reports that same hash is only tested.
- A check writes no file. It calls a piece that's there `altered` just if its size or its SHA-256
  isn't the expected one, so long as the piece's file doesn't change as it's read. Finding each piece
  and what to expect of it, telling that one is missing, and the report are only tested.

**Proved about removing files from pieces/:**
- A start destroys no copy of a piece. It deletes only files whose names mark them as half written,
  writes to none, and moves one only by a rename that refuses to replace another.
- It sets aside a piece that its store records only once it has found a stray with the right size and
  SHA-256. That this stray then takes its place, which copy is served otherwise, and that a sole copy
  isn't read, are only tested.
- A start deletes and moves nothing if it finds a piece that its store doesn't know, and a new store
  knows none. Telling a piece by its name, and that a refused start leaves the store new for the next
  one, are only tested.
- While the server runs, a freed piece's file goes only if the store no longer records it. An upload
  removes only its own file, and only if that's empty or the store says that it wasn't recorded. That
  it's the saved store that is asked, and that the files do go, are only tested.

**Only checked on every change,** which saves nothing if one fails: the limits on an uploader's
sessions, extents and pieces. A test breaks each.

**Only tested:** storing a body, refusing a partial or an encoded one or one that announces its
digest as a trailer, `Repr-Digest`, the order of a completion's refusals, leaving a replaced file
out of the extents that are counted before a reading, a reading's time limit and when it stops,
roles and sign-in, the quota of stored and arriving bytes, the start's warning of lost pieces, when
a token ends, the administrators' reports, races, surviving crashes and disk faults, and what's
refused or removed on a full disk, which is a simulated one. Random requests from three callers are
compared with a model that copies every byte, as are the administrators' reports and the files in
pieces/. test/large.py runs the built server with 10,000 parts and 20,000 pieces, with four million
extents, and without its store. test/largest_replacement.py has one completion free nearly 40,000
pieces, and slow/largest_part.sh runs the server with a part of 5 GiB and a hashed file of 20 GiB.
test/memory_filled_in_a_rush.py and slow/memory_filled_file_by_file.py fill its 512 MB, and then make the largest removals.
