# Notes

## Open questions
SPEC.md leaves these open. Each has the answer that the program gives today.

1. **Which versions does a mode cover?** Every pair of a subject's live versions, and not only neighbors. Old records and old readers outlive the next release, and a field that's dropped and later comes back with another type passes every check between neighbors.
2. **Do deleted versions count as history?** No. Deleting a version is how a team gets past it, so it blocks neither a registration nor a tighter mode. In return, restoring it is refused unless it satisfies the mode of that day.
3. **Is a deleted version an "existing" one, when its schema is registered again?** Yes. That restores it, with its old ID and number, or is refused just as restoring it would be. So a service that registers its schema at startup can undo a deletion.
4. **Does the same schema share an ID across subjects?** No. An ID names one version of one subject.
5. **Who may make changes?** Anyone who can connect. SPEC.md has no accounts.

## Rules that must always hold
1. Any two live versions of a subject satisfy its mode, so a reader that the mode protects never meets a record that it can't read. No registration, restore or change of mode gets around that.
2. I'm only refused for a true reason. If it's as incompatible, two versions really would break the mode.
3. Registering a schema that the subject already has gives me that version's ID and number, and never new ones.
4. An ID, or a subject and a version number, means the same schema forever. Deleting a version doesn't free either.
5. Whatever I was told is still true after a crash or a power failure, with the same IDs and numbers.
6. Clients that act at once get the answers that they would have got by taking turns.
7. A request changes only what it names, and no other version, mode or subject.
8. A line that's cut off before its newline is never run, and pipelined requests are answered in order.

## Other rules
- Two schemas are identical if they have the same fields, in any order. A fetch lists them in the order of the first registration.
- A refused request uses up no ID and no version number.
- While the journal can't be synced, fetches get `ERR unconfirmed` too, since they might show an ID that's then lost.
- When memory is full, only new versions and new subjects are refused. Deleting a version frees no memory, no disk and no place among its subject's 1,000.
- In the log, a mode change has the subject's highest version number, or 0, and a refused schema has the number that it would have had. Fetches aren't logged.
- The server takes as many connections as its memory and its open files allow, and tells the next client `ERR busy`. To make room, it may drop one that hasn't finished its first line.
