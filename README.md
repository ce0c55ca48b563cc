# Large uploads in parts

This is an HTTP service for a team whose files are too large to survive a single request. An uploader
sends a file in parts, and retries any part that fails. A part may also be a slice of a file that the
service already holds, so a new version of a large file needs only the bytes that changed. Readers
download the result as one file.

- [A first upload](#a-first-upload) shows the main job from start to finish.
- [For uploaders and readers](#for-uploaders-and-readers) has the routes, the refusals and the limits.
- [For operators and administrators](#for-operators-and-administrators) has the settings, members,
  backups and repairs.
- [What's proved, and what's tested](#whats-proved-and-whats-tested) goes through the rules.

## A first upload
Build the server and start it. This makes the first account, and serves http://127.0.0.1:8080.

```sh
stet build
OWNER_NAME=olga OWNER_PASSWORD='a long password' tmp/main
```

Run the rest in another shell, which needs curl, jq and openssl. It logs in, makes a file of 2.5 MB
in a new folder, and splits that into three parts.

```sh
token=$(curl -sS 127.0.0.1:8080/login --json '{"name":"olga","password":"a long password"}' | jq -r .token)
api() { route=$1; shift; curl -sS -H "Authorization: Bearer $token" "127.0.0.1:8080$route" "$@"; }
sha256() { openssl dgst -sha256 -r "$1" | cut -c1-64; }

cd "$(mktemp -d)"
head -c 2500000 /dev/urandom > big.bin
split -b 1000000 big.bin part.
```

Open a **session**, and send the numbered **parts** in any order. Each try at a part is an
**attempt**, which replaces the one before it. Here the first try at part 2 is the wrong bytes, so
it's sent again.

```sh
first=$(api /sessions --json '{"name":"big.bin"}' | jq -r .id)
api /sessions/$first/parts/3 -T part.ac > 3.json
api /sessions/$first/parts/1 -T part.aa > 1.json
api /sessions/$first/parts/2 -T part.ac > 2.json
api /sessions/$first/parts/2 -T part.ab > 2.json
```

Complete the session by listing the attempts to join, along with the hash that the result has to
have. That makes a **file**, which keeps the session's id and never changes. Download it, and compare.

```sh
jq -s --arg hash "$(sha256 big.bin)" '{parts: map({number, attempt}), sha256: $hash}' \
  1.json 2.json 3.json > list.json
api /sessions/$first/complete --json @list.json | jq -c '{name, size}'
api /files/$first/content -o copy.bin
cmp big.bin copy.bin && echo 'The download is the same.'
```
```text
{"name":"big.bin","size":2500000}
The download is the same.
```

Now make a second version, which keeps the first 2 MB and has a new ending. Its first part is a
**slice** of the stored file, so only the ending is sent.

```sh
echo 'a new ending' > ending.txt
head -c 2000000 big.bin | cat - ending.txt > next.bin

second=$(api /sessions --json '{"name":"next.bin"}' | jq -r .id)
api /sessions/$second/parts/1/slice -X PUT \
  --json "{\"file\":\"$first\",\"offset\":0,\"length\":2000000}" > 1.json
api /sessions/$second/parts/2 -T ending.txt > 2.json

jq -s --arg hash "$(sha256 next.bin)" '{parts: map({number, attempt}), sha256: $hash}' \
  1.json 2.json > list.json
api /sessions/$second/complete --json @list.json | jq -c '{name, size}'
api /files/$second/content -o copy.bin
cmp next.bin copy.bin && echo 'So is the second.'
```
```text
{"name":"next.bin","size":2000013}
So is the second.
```

The server stores each uploaded body once, as a **piece**. Parts and files are only lists of
**extents**, or runs of bytes in pieces, so borrowing and completing copy no bytes. A piece is freed
as soon as nothing points into it. Deleting the first file would leave the second one whole.

## For uploaders and readers
The roles are `reader`, `uploader`, `admin` and `owner`, and each may do what those before it may.
Send your token as `Authorization: Bearer TOKEN`.

| Role | Route | What it does |
|-|-|-|
| anyone | `POST /login` | Takes `name` and `password`, and returns a `token` |
| reader | `POST /logout` | Ends that token |
| reader | `POST /password` | Takes `password` and `new_password` |
| reader | `GET /files`, `GET /files/:id` | Describes finished files |
| reader | `GET /files/:id/content` | Downloads one, or a `Range` of it |
| uploader | `POST /sessions` | Takes a `name`, and opens a session |
| uploader | `GET /sessions`, `GET /sessions/:id` | Describes your open sessions |
| uploader | `PUT /sessions/:id/parts/:number` | Stores the body, and returns its `attempt`, `size` and `sha256` |
| uploader | `PUT /sessions/:id/parts/:number/slice` | Takes `file`, `offset` and `length` in place of the bytes |
| uploader | `GET /sessions/:id/parts` | Lists each part's latest attempt, so that you can resume |
| uploader | `POST /sessions/:id/complete` | Takes `parts`, a list of `number` and `attempt`, and maybe `sha256` and `replaces` |
| uploader | `DELETE /sessions/:id`, `DELETE /files/:id` | Removes your own |

A list returns `items` and `next`. Pass `next` as `?from=` for the following page, and `limit` for
up to 1,000 items. To retry a slice or a completion and get the first reply again, send the same
`Idempotency-Key` header. An upload is always a new attempt.

### Completing a session
**Keep the connection open, both ways, until the reply,** with or without `sha256`. If your client
closes even its sending side, the completion may not happen. A completion with `sha256` may read for
six hours. It sends nothing until it's done, and stops if its client disconnects, so give the client
and any proxy a timeout to match.

Completion asks the disk how long each listed piece is, and is refused if a listed part needs a byte
that isn't there. Then send that part again. If the disk fails to say, the answer is a 5xx and no file
is made. Without `sha256`, completion reads no piece's bytes, so it doesn't notice bytes that were
altered in place. Nor does any completion notice what happens to them afterward.

### Checking the bytes
- **To check a part,** send `Content-Digest: sha-256=:BASE64:` with its upload. It's then stored only
  if its body matches. Other algorithms in that header's list are ignored. Send it only as a header.
  An upload whose `Trailer` header names `Content-Digest` is refused, and **a trailer that wasn't
  announced isn't looked at,** so that part is stored unchecked.
- **To check a file,** give its completion `sha256`, as 64 hex digits. The server reads the listed
  bytes from the disk, slices included, and makes the file only if they match. Otherwise the session
  keeps all of its parts.
- **Checking a download is the reader's job,** since the server hashes nothing as it sends. A file
  that was completed with a `sha256` shows it, and its downloads have `Repr-Digest: sha-256=:BASE64:`.
  That's the whole file's hash, on a 206 and a HEAD too.

### Replacing a file
Give a completion `replaces`, the id of a finished file that you may delete. If it succeeds, that
file is deleted in the same step, so there are never both or neither, even after a crash. If it's
refused, nothing is deleted. The new file keeps its session's id and name, and the old id gets 404.

**Send `sha256` with `replaces`, or a damaged file can replace a good one.** Without it, nothing
notices a piece that was altered on the disk, and the old file is gone.

Of two sessions that replace the same file, only one completes. The other gets `nothing_to_replace`
and keeps its parts, as does a completion whose old file goes while it's reading for a `sha256`.
Your limit on extents goes by what you'll have once the old file is gone, but a full disk or memory
still gets 507.

### Limits
Parts are numbered from 1 to 10,000, and a list may have as many entries. An uploaded part may be
5 GiB, and take six hours. Each uploader may have 1,000 open sessions, a million extents, a million
pieces, and a quota of bytes, which is 1 TiB unless the operator has changed it.

A session or a file may have 20,000 extents. An uploaded part is one, and a slice has one for each
extent that it overlaps. So **a file that's rebuilt from slices of its last version gains extents each
time.** With 2,000 scattered blocks changed each night, the eighth night was refused. The way out is
to upload larger runs afresh, since each of those becomes a single extent.

A token lasts 30 days, and a member may hold 1,000 at once. Only a login beyond that ends an older
one. Logging out ends that token, and changing a password or removing the member ends all of theirs.
A token that ends also cuts off the uploads and downloads that are under way with it. A part then gets
401 "the session has ended", which means the sign-in. Its upload session is still open, so log in again
and send that part again.

### Refusals
A refusal has a `message`, and a code in `error`.

| Status | Code | When |
|-|-|-|
| 400 | `partial_part` | An upload has a `Content-Range`. A part can't be resumed, so send all of it |
| 400 | `bad_digest` | An upload's `Content-Digest` doesn't have exactly one `sha-256`, of 32 bytes in base64, or its `Trailer` names `Content-Digest` |
| 403 | `not_yours` | The file to delete or replace is someone else's, and you aren't an admin |
| 403 | `over_quota` | The uploader has too many bytes stored, or too many arriving |
| 404 | `not_found` | There's no such file or session, or the session is someone else's |
| 409 | `part_missing` | A listed part was never sent, or has bytes missing from the disk |
| 409 | `part_replaced` | A listed attempt isn't its part's latest |
| 409 | `already_completed` | The session is now a file |
| 409 | `nothing_to_replace` | A completion's `replaces` names no finished file |
| 409 | `source_missing` | A slice names a file that doesn't exist |
| 415 | `encoded_part` | An upload's `Content-Encoding` names anything but `identity`. Send a compressed file without that header |
| 422 | `digest_mismatch` | An upload's body, or a completion's bytes, have another hash. The message gives that, and their size |
| 422 | `slice_outside_source` | A slice runs past the end of its file |
| 422 | `too_many_extents` | A session or a file would have over 20,000 |
| 507 | `full` | The disk has less than 1 MiB free, so no session, part or file is saved |
| 507 | `memory` | The stored data takes 60% of the memory limit, so no session, part or file is saved |

## For operators and administrators
The server reads these settings from its environment.

| Setting | What it is |
|-|-|
| `OWNER_NAME`, `OWNER_PASSWORD` | The first account, whose role is `owner` |
| `HOST`, `PORT` | Where it listens, which is 127.0.0.1 and 8080 by default |
| `HOSTS` | The names that it answers to |
| `DATA` | Its folder, which is `data` by default |
| `QUOTA_MIB` | How many MiB each uploader may store, which is 1 TiB by default |
| `STET_MEMORY` | Its limit on memory, which is otherwise the container's or the machine's |

Give the server 512 MB of memory or more. It refuses new sessions, parts and files once 60% of its
limit is taken, even a completion with `replaces`. That leaves the room to delete any file and to drop
or clear any session. Logins and changes to members still work then, and what they save comes out of
that room of about 50 MB.

`GET /healthz` tells anyone whether the server is ready. An administrator may delete or replace any
file, and has these routes too.

| Route | What it does |
|-|-|
| `GET /admin/members`, `POST /admin/members` | Lists the members, or adds one with a `name`, `password` and `role` |
| `PUT /admin/members/:id/role`, `DELETE /admin/members/:id` | Changes the `role` of someone in a lower one, or removes them |
| `GET /admin/sessions?idle_seconds=N` | Lists sessions that have been idle that long, longest first |
| `POST /admin/sessions/clear` | Takes `idle_seconds`, and drops those sessions |
| `DELETE /admin/sessions/:id` | Drops one |
| `GET /admin/files/:id/check` | Reads the file's pieces, and lists the damaged ones |
| `GET /admin/pieces` | Lists the stored pieces, with how many `files` and `parts` need each |
| `GET /admin/pieces/:id` | Adds `needed_bytes`, which is how much of it is in use |
| `GET /admin/pieces/:id/files`, `GET /admin/pieces/:id/parts` | Lists what needs it |

In the shell of the first upload, this adds an uploader, clears the sessions that have been idle for a
day, shows what needs each piece, and checks a file.

```sh
api /admin/members --json '{"name":"ann","password":"her first password","role":"uploader"}' | jq .
api /admin/sessions/clear --json '{"idle_seconds":86400}' | jq .
api /admin/pieces | jq -c '.items[] | {id, size, files, parts}'
api /admin/files/$second/check | jq .
```

### Checking the disk
A check reads each piece that a file needs, once and whole. It returns how many `pieces` there are,
and the `damaged` ones in the order that the file first uses them. Each has its `piece` and a
`condition`, which is `missing` or `altered`. Any other failure of the disk gets a 5xx, and a file
that's deleted meanwhile gets 404. Like a completion's reading, a check may take six hours, sends
nothing until it's done, and stops if its client disconnects.

You can put a lost piece back without a restart. A freed piece's file is removed within seconds. One
that can't be removed holds up no other. It's named in the log, once, and tried again every five
seconds.

### Backups
The data folder has the **store**, which records the members, sessions, files and pieces, and the
folder pieces/, which has a file for each piece's bytes. A backup needs both, from the same moment.

**Stop the server, or take a snapshot, for a backup.** A running server's folder that was copied
while one file replaced another restored neither file.

### What a start does
If a start finds a piece that the store doesn't know, as when the store is missing or comes from an
older backup, it changes nothing in pieces/ and exits with 1. Its message names the first and the last
such file. Put the right store's files back, over any that the refused start made, or move those
pieces out of the folder. If instead the store has pieces that the folder lacks, the start logs a
warning, and serves.

A start removes the half-written files that a crash left. A crash can also leave a whole file that the
store has no record of, which is a **stray**. The start moves those to pieces/strays/, and says so in
its log. They come back by themselves if a later start's store needs them, so empty that folder only
once you're sure that the store is the right one.

A start never overwrites one copy of a piece with another. A second stray of the same piece is named
`ID.2`, a third `ID.3`, and so on. If a start finds several copies of a piece that its store needs, it
serves one that has the right size and SHA-256. If none has, any copy in pieces/ stays there. The
others are kept under pieces/strays/, and the log says so. Every start reads such a piece again until
you remove them, but one that finds no second copy reads no piece's bytes.

## What's proved, and what's tested
Each rule below is followed by which parts of it are proved, and which are only tested. `stet prove`
checks a proof for every input, while `stet test` tries some chosen and some random ones.

Most of the proofs are about the store's records, which say which byte of which piece stands at each
position in a part or a file. The rest are about how the files in pieces/ are read and removed. They
trust the store and what the disk returns, and say nothing of a request that panics. The store is
also trusted to give each upload a new id, so that it doesn't overwrite a piece's file, and never to
use a session's id again.

Unless a rule says that it's proved of every route, its proof is about one step of a request. That
the route gives the step what was asked, and replies with its result, is only tested.

**A finished file is exactly the listed parts, and never changes.**
- It's proved that a new file is exactly the listed parts, in the list's order, and that no route
  changes a finished file or a piece.
- It's proved that an upload's part is all of its piece. Storing the body, and refusing a partial or
  an encoded one, are only tested.

**Completion is refused if a listed part is missing or has been replaced.**
- It's proved that completing an open session is refused, and changes nothing, just when a listed part
  is missing or replaced, or needs a byte past its piece's measured size, or the file would have too
  many extents, or `replaces` names no finished file.
- The route also checks the caller, the list's length, the quotas, the room on the disk and in memory,
  and any `sha256`. The order of its refusals is only tested.
- It's proved of every route that a part belongs to an open session, and stays until that ends or a
  later attempt replaces it. A replaced attempt's id never comes back while its session is open.
- It's proved that every byte of a new file is within a size that was measured for its piece during
  that request. Without `sha256`, the pieces' files are only opened and measured. That the right files
  are measured, and that an absent one counts as empty, are only tested.

**A slice copies no bytes, and deleting a file never damages one that borrowed from it.**
- It's proved that a slice is exactly the bytes named, and stores no piece.
- It's proved of every route that none removes a piece that a file or a part points into. Every byte
  of every file and part is in a stored piece, and every stored piece is needed by a file or a part.
  Both are true of a new store, and every change keeps them true.

**A request changes only the parts that it should.**
- It's proved that an upload or a slice records its session's use, and leaves every other part and
  session, and every file, alone. Completing or dropping a session removes all of its parts, and no
  others.
- It's proved that an upload or a slice is refused, and changes nothing, just when the session has no
  room for its extents or the slice isn't inside a finished file. Counting the extents that a session
  already has is only tested.
- The route also checks the caller, the quotas, the room on the disk and in memory, and an upload's
  headers and digest.

**A replaced file goes just as the new one appears.**
- It's proved that the step that makes a file also deletes the one that the request's `replaces`
  names, and no other.
- It's only tested that the store saves all of that step or none, even across a crash, and none if the
  route then refuses it.

**A session and a file are their owner's.**
- It's proved of every route that only its owner changes a session or its parts, or makes its file.
  Only they or an administrator drop the session, or delete or replace the file.
- It's proved that looking up someone else's session gets the same refusal as one that doesn't exist.
  That no other reply tells an uploader or a reader of it is only tested.
- Roles, signing in and when a token ends are only tested.

**Clearing takes only abandoned sessions.**
- It's proved that clearing leaves every file alone, and every session whose last recorded use was
  less than `idle_seconds` before it began, with its parts.
- It's only tested that it takes all of the others, and that an arriving part keeps recording its
  session's use.

**A download sends the file's bytes, or stops.**
- It's proved that a download reads each of its extents once and in order, or else fails. It asks for
  just an extent's bytes, and only of a file that it has found long enough to have them. That it got
  them all is checked on every read.
- Choosing the extents from the `Range`, opening the right piece's file, the reading itself and
  `Repr-Digest` are only tested.

**Bytes that don't match their hash are refused.** That the right hash is accepted is only tested.
- It's proved that an upload with a `Content-Digest` is recorded only if the server found that same
  hash. Reading the header, refusing a digest that's announced as a trailer, and that it's the stored
  bytes that are hashed, are only tested.
- It's proved that a new file has a `sha256` just if its completion had one, and only if that request's
  own reading found it. That the reading was of the file's very extents is checked on every completion.
- It's proved that the reading takes each extent once and in order, from its piece's file, and adds
  exactly the extent's bytes to a hash, or else fails. That it reports that same hash, its time limit
  and when it stops are only tested.

**A check reports just the damaged pieces.**
- It's proved that a check writes no file. It calls a piece that's there `altered` just if its size or
  its SHA-256 isn't the expected one, so long as the piece's file doesn't change as it's read.
- Finding each piece and what to expect of it, telling that one is missing, and the report are only
  tested. So are the administrators' other reports.

**A start destroys no copy of a piece.**
- It's proved that a start deletes only files whose names mark them as half written, writes to none,
  and moves one only by a rename that refuses to replace another.
- It's proved that it sets aside a piece that its store records only once it has found a stray with
  the right size and SHA-256. That this stray then takes its place, which copy is served otherwise,
  and that a sole copy isn't read, are only tested.
- It's proved that a start deletes and moves nothing if it finds a piece that its store doesn't know,
  and that a new store knows none. Telling a piece by its name, that a refused start leaves the store
  new for the next one, and the warning of lost pieces are only tested.

**A running server removes only the files that nothing needs.**
- It's proved that a freed piece's file goes only if the store no longer records it. An upload removes
  only its own file, and only if that's empty or the store says that it wasn't recorded.
- It's only tested that it's the saved store that is asked, and that the files do go.

**There's room for a removal, and each uploader has limits.**
- It's proved that no new session, part or file is saved unless that same change has passed the check
  for room. That the check leaves enough for the largest removal is only tested, as is what's refused
  or removed on a full disk, which is a simulated one.
- The limits on an uploader's sessions, extents and pieces aren't proved. They're checked on every
  change, which saves nothing if one fails, and a test breaks each.
- The quota of stored and arriving bytes is only tested, as is leaving a replaced file out of the
  extents that are counted before a reading.

**What was acknowledged survives a crash.** This is only tested, along with disk faults and races.

### The tests
`stet test` runs the real server on a simulated network, disk and clock. Among those tests, random
requests from three callers are compared with a model that copies every byte, as are the
administrators' reports and the files in pieces/.

These scripts run the built server. `stet test --scripts` runs those in test/, and each of those in
slow/ says at its top how to run it by hand.

| Script | What it tries |
|-|-|
| test/large.py | 10,000 parts, 20,000 pieces, four million extents, and starts without the store |
| test/largest_replacement.py | One completion that frees nearly 40,000 pieces |
| test/memory_filled_in_a_rush.py | The largest removals, once many requests at once have filled 512 MB |
| test/members_on_a_full_memory.py | Logging in and adding a member, once 512 MB is full |
| slow/memory_filled_file_by_file.py | The largest removals, once files of many pieces have filled 512 MB one at a time |
| slow/largest_part.sh | A part of 5 GiB, and a hashed file of 20 GiB |
