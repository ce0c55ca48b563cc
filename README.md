# Large uploads in parts

An HTTP service that builds large files from separately retried parts and from slices of the files
that it already holds, without copying the reused bytes.

An uploader opens a **session** and sends numbered **parts** in any order. Each try at a part is an
**attempt**, and replaces the one before it. They finish by listing the attempts to join, and the
result is a **file** that never changes. Each uploaded body is stored once, as a **piece**. Parts
and files are only lists of **extents**, or runs of bytes in pieces, so borrowing and completing
copy no bytes. A piece is freed as soon as nothing points into it.

## Running it

    stet build
    OWNER_NAME=olga OWNER_PASSWORD='a long password' tmp/main

That makes the first account, and serves http://127.0.0.1:8080. The other settings are `HOST`,
`PORT`, `HOSTS` (the names that it answers to), `DATA` (its folder, `data` by default) and
`QUOTA_MIB`. In another shell, with curl and jq:

```sh
token=$(curl -s 127.0.0.1:8080/login --json '{"name":"olga","password":"a long password"}' | jq -r .token)
api() { route=$1; shift; curl -s -H "Authorization: Bearer $token" "127.0.0.1:8080$route" "$@"; }

# A file in two parts.
first=$(api /sessions --json '{"name":"first.txt"}' | jq -r .id)
two=$(api /sessions/$first/parts/2 -X PUT --data-binary 'world' | jq '{number, attempt}')
one=$(api /sessions/$first/parts/1 -X PUT --data-binary 'hello, ' | jq '{number, attempt}')
api /sessions/$first/complete --json "{\"parts\":[$one,$two]}"

# Another, which borrows "world" and outlives the first.
second=$(api /sessions --json '{"name":"second.txt"}' | jq -r .id)
one=$(api /sessions/$second/parts/1 -X PUT --data-binary 'goodbye, ' | jq '{number, attempt}')
two=$(api /sessions/$second/parts/2/slice -X PUT \
  --json "{\"file\":\"$first\",\"offset\":7,\"length\":5}" | jq '{number, attempt}')
api /sessions/$second/complete --json "{\"parts\":[$one,$two]}"
api /files/$first -X DELETE
api /files/$second/content   # goodbye, world

api /admin/pieces
api /admin/sessions/clear --json '{"idle_seconds":86400}'
api /admin/members --json '{"name":"ann","password":"her first password","role":"uploader"}'
```

The pieces' bytes are in the data folder's pieces/, outside the store, so a backup has to copy that
folder too. A start removes the files that a crash left there. But if it finds a piece that the
store doesn't know, as when the store is missing or comes from an older backup, it removes nothing
and exits with 1. Its message names the first and the last such file. Put the right store's files
back, over any that the refused start made, or move those pieces out of the folder.

## Routes
The roles are `reader`, `uploader`, `admin` and `owner`, and each may do what those before it may.

| Role | Route | What it does |
|-|-|-|
| anyone | `POST /login` | Takes `name` and `password`, and returns a `token` |
| anyone | `GET /healthz` | Says whether the server is ready |
| reader | `POST /logout`, `POST /password` | The second takes `password` and `new_password` |
| reader | `GET /files`, `GET /files/:id` | Describes finished files |
| reader | `GET /files/:id/content` | Downloads one, or a `Range` of it |
| uploader | `POST /sessions` | Takes a `name`, and opens a session |
| uploader | `GET /sessions`, `GET /sessions/:id` | Describes your open sessions |
| uploader | `PUT /sessions/:id/parts/:number` | Stores the body, and returns its `attempt`, `size` and `sha256` |
| uploader | `PUT /sessions/:id/parts/:number/slice` | Takes `file`, `offset` and `length` in place of the bytes |
| uploader | `GET /sessions/:id/parts` | Lists each part's latest attempt, so that you can resume |
| uploader | `POST /sessions/:id/complete` | Takes `parts`, a list of `number` and `attempt`. The file keeps the session's id |
| uploader | `DELETE /sessions/:id`, `DELETE /files/:id` | Removes your own. An admin may delete any file |
| admin | `GET /admin/sessions?idle_seconds=N` | Lists sessions that have been idle that long, longest first |
| admin | `POST /admin/sessions/clear` | Takes `idle_seconds`, and drops those sessions |
| admin | `DELETE /admin/sessions/:id` | Drops one |
| admin | `GET /admin/pieces` | Lists the stored pieces, with how many `files` and `parts` need each |
| admin | `GET /admin/pieces/:id` | Adds `needed_bytes`, which is how much of it is in use |
| admin | `GET /admin/pieces/:id/files`, `GET /admin/pieces/:id/parts` | Lists what needs it |
| admin | `GET /admin/members`, `POST /admin/members` | The second takes `name`, `password` and `role` |
| admin | `PUT /admin/members/:id/role`, `DELETE /admin/members/:id` | Changes or removes someone in a lower role |

A list returns `items` and `next`. Pass `next` as `?from=` for the following page, and `limit` for
up to 1,000 items. To retry a slice or a completion and get the first reply again, send the same
`Idempotency-Key` header. An upload is always a new attempt. A refusal has a `message`, and a code in `error`:

| Status | Code | When |
|-|-|-|
| 409 | `part_missing`, `part_replaced` | A listed part was never sent, or that isn't its latest attempt |
| 409 | `already_completed` | The session is now a file |
| 409 | `source_missing` | A slice names a file that doesn't exist |
| 422 | `slice_outside_source` | A slice runs past the end of its file |
| 422 | `too_many_extents` | A session or a file would have over 20,000 |
| 403 | `over_quota` | The uploader has too many bytes stored |

## Limits
Parts are numbered from 1 to 10,000, and a list may have as many entries. An uploaded part may be
5 GiB, and take six hours. It's one extent, and a slice has one for each extent that it overlaps.
Each uploader may have 1,000 open sessions, a million extents, a million pieces, and `QUOTA_MIB`
of bytes (1 TiB by default).

## What's proved, and what's tested
The proofs are about which byte of which piece stands at each position in a part or a file. They
take the store's word for its tables, and don't cover the bytes on the disk.

**Proved:**
- A finished file is exactly the listed parts, in the list's order.
- Completing an open session is refused, and changes nothing, just when a listed part is missing or
  replaced or the file would have too many extents. The route also checks the caller, the list's
  length and the quotas.
- An accepted upload's part is all of its piece, and an accepted slice is exactly the bytes named.
- No route changes a finished file or a piece, or removes a piece that a file or a part points
  into. So deleting a file never damages one that borrowed from it.
- Only a session's owner makes its file, and only they or an administrator delete that.
- Each step of clearing leaves every file alone, and every session last used after the cutoff,
  with its parts. Working out the cutoff, and recording a session's use, are only tested.

**Checked on every change,** which saves nothing if one fails: new extents point at stored bytes, a
piece that nothing needs is freed, a part belongs to an open session, only its owner changes a
session (though an administrator may drop it), and the limits on an uploader's sessions, extents
and pieces.

**Only tested:** storing a body, downloading and ranges, roles and sign-in, the administrators'
reports, races, and surviving crashes and disk faults. Random sequences of requests are compared
with a model that copies every byte. test/large.py runs the built server with 10,000 parts and
20,000 pieces, and slow/largest_part.sh with a part of 5 GiB. The limits of a million pieces and
six hours aren't tested.
