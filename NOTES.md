# Notes

## Open questions about the spec
- **Does "in order" mean the list's order, or the parts' numbers?** The list's. It may skip
  numbers, and a part that is listed twice is joined twice.
- **Who may read what?** The spec speaks of one team, so every member may read every finished file,
  and every uploader may borrow from it. There is no public sign-up.
- **When is a session abandoned?** When an administrator says so, by giving an idle time. Nothing
  expires by itself.
- **What becomes of a piece that nothing needs?** It is freed at once. So the administrators' list
  has just the pieces that are still needed, and says what needs each.

## What must always hold
1. A finished file is exactly the listed parts, in order, byte for byte, and never changes.
2. Completion is refused if a listed part is missing or has since been replaced, and a refusal
   changes nothing.
3. Deleting a file never damages another file, or an open session, that borrowed a slice of it.
4. Borrowing a slice copies no bytes, and a piece is kept only while something needs it.
5. A part or a file that was acknowledged survives a crash, and half of a part never counts.
6. Nobody else can add to or finish my session. Only I or an administrator can drop it, or delete
   my file.
7. Clearing abandoned sessions never takes one that was used more recently than the administrator
   said, and never touches a finished file.
