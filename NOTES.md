# Notes

## Open questions
SPEC.md leaves these open. Each has the answer that the program gives today.

1. **Which versions does a mode cover?** Every pair of a subject's live versions, and not only neighbors. Old records and old readers outlive the next release, and a field that's dropped and later comes back with another type passes every check between neighbors.
2. **Do deleted versions count as history?** No. Deleting a version is how a team gets past it, so it blocks neither a registration nor a tighter mode. In return, restoring it is refused unless it satisfies the mode of that day, and newer readers may be unable to read the records that were written with it.
3. **Is a deleted version an "existing" one, when its schema is registered again?** Yes. That restores it, with its old ID and number, or is refused just as restoring it would be. So a service that registers its schema at startup can undo a deletion.
4. **Does the same schema share an ID across subjects?** No. An ID names one version of one subject.
5. **Who may make changes?** Anyone who can connect. SPEC.md has no accounts. So one client can fill the memory with subjects, and nothing ever frees it.
6. **May a subject run out of versions?** Yes, at 1,000, even if they've all been deleted. SPEC.md has no such limit. It bounds how long one request holds up the others.
7. **Should the server start when it can't tell that its journal is whole?** It does, with at most a line in the log, and then gives the IDs that it lacks to other schemas. That happens if the data folder is missing, as after a mistyped `--data`. It also happens if the server wasn't stopped cleanly and its journal is then cut short, or damaged in its last sync, since that looks like a write that the crash interrupted. The alternative is to have an operator confirm a first start, and any start that drops a record.
8. **How much memory is kept for connections?** Too little for a crowd, once the registry has filled its 70%. With 64 MB, when 60 clients fetched a schema of the largest size at once, 40 had their connections reset. Nothing that was confirmed is lost. The alternatives are a smaller registry and fewer connections, or fetches that queue for memory, which took up to 40 s in a trial.

## Rules that must always hold
1. Any two live versions of a subject satisfy its mode, so a reader that the mode protects never meets a record that it can't read. No registration, restore or change of mode gets around that.
2. I'm only refused for a true reason. If it's as incompatible, two versions really would break the mode.
3. Registering a schema that the subject already has gives me that version's ID and number, and never new ones.
4. An ID, or a subject and a version number, means the same schema forever. Deleting a version doesn't free either.
5. Whatever I was told is still true after a crash or a power failure, with the same IDs and numbers.
6. Clients that act at once get the answers that they would have got by taking turns.
7. A request changes only what it names, and no other version, mode or subject.
8. A line that's cut off before its newline is never run, and pipelined requests are answered in order. No reply waits for the disk on a later request's account.

## Other rules
- Two schemas are identical if they have the same fields, in any order. A fetch lists them in the order of the first registration.
- A refused request uses up no ID and no version number.
- While the journal can't be synced, fetches get `ERR unconfirmed` too, since they might show an ID that's then lost.
- When memory is full, only new versions and new subjects are refused, though connections may be reset (question 8). Deleting a version frees no memory, no disk and no place among its subject's 1,000.
- In the log, a mode change has the subject's highest version number, or 0, and a refused schema has the number that it would have had. Fetches aren't logged.
- A line that's badly written or too long is logged with its first 200 bytes, but only if it begins with a command. If nothing reads standard error, log lines are dropped, and the server goes on.
- A line that's empty, or isn't UTF-8, gets `ERR unknown_command`, and so does a command in lower case.
- The server takes as many connections as its memory and its open files allow, and tells the next client `ERR busy`. To make room, it may drop one that hasn't finished its first line.
