# Notes

## Open questions
None.

## Rules that must always hold
1. Any two live versions of a subject satisfy its mode at every depth, so a reader that the mode protects never meets a record that it can't read. No registration, restore or change of mode gets around that.
2. I'm only refused for a true reason. If it's as incompatible, two versions really would break the mode, in the field whose path I'm given.
3. Registering a schema that the subject already has never gives me a new ID or number. If that version is live, I get its own. If it's deleted, it's restored with its own, or I'm refused just as restoring it would be.
4. An ID, or a subject and a version number, means the same schema forever. Deleting a version doesn't free either.
5. Whatever I was told is still true after a crash or a power failure, with the same IDs and numbers.
6. Clients that act at once get the answers that they would have got by taking turns.
7. A request changes only what it names, and no other version, mode or subject.
8. A line that's cut off before its newline is never run, and pipelined requests are answered in order. No reply waits for the disk on a later request's account.
9. Only `--init` begins a new journal. No start of the server does, whatever state the folder is in.
10. `--init` never alters or removes a journal in which any change is recorded.
11. No live version ever refers to a deleted or missing one, even when clients act at once, or after a crash.
12. A subject is retired whole or not at all. No client ever sees it half done, even after a crash.
13. Retiring a subject changes no other subject, and no mode.
14. A server that says it's listening has the memory to give a lone client any schema that it holds, also after a busy spell.
15. A registry that filled up under an allowed limit starts again under that limit, even after a crash, with every ID.
16. No request takes the server past its memory limit.
17. I can learn from the log which versions a retirement deleted, even if the server was killed during it. No line reports as done a deletion that wasn't.

## Other rules
- A data folder holds no registry if it's missing, or if each of its two journal files is absent, empty, or no more than an interrupted `--init` leaves. A start on it exits with 5, and creates and changes nothing.
- `--init` creates an empty registry in such a folder, leaves its other files alone, and reports success only once that's on disk. On any other folder it exits with 5 and changes nothing, even if the journal is in use, is damaged or has no changes yet.
- If `--init` is cut off by a kill or a power failure, either running it again or starting the server works.
- A journal that's emptied under a running server is still in use: a start exits with 3, and `--init` with 5. An `--init` that meets another at work exits with 5.
- If a journal file can't be read, as when it's a pipe or a link out of the folder, both a start and `--init` exit with 1.
- `--init` removes the `journal.end` that a lost journal left. Empty journal files that it finds keep their permissions.
- A folder with no journal, but with the marks of an unfinished Stet backup or restore (such as `journal~.0`), gets 5 from both a start and `--init`, which says what it found.
- Exactly one of `--init` and `--listen` has to be given, so `--init` can't be left in a service's start line.
- A mode covers every pair of a subject's live versions, and not only neighbors, since a field that's dropped and comes back with another type passes every check between neighbors.
- A reference's version is read as `GET` reads one, so `item@01` is `item@1`, which is how a fetch shows it. A number that `GET` would call bad gets `ERR bad_field`.
- A list counts as one field and adds no depth, though a list of references counts all that its reference holds, once.
- A version that's named by a later one of its own subject is in use like any other, so it can't be deleted by itself. That doesn't stop `DELETE subject all`, which deletes both.
- A retirement is refused, and deletes nothing, while a live version of another subject names one of its versions, even if the two subjects name each other. Of all those versions, `in_use` gives the one with the lowest ID, whichever version it names.
- A schema that's over 1,000 fields only through its references is logged as a refused registration, and one with over 1,000 of its own as a badly written line.
- Deleted versions aren't history, so they block neither a registration nor a tighter mode. Newer readers may be unable to read the records that were written with them.
- A service that registers its schema at startup can undo a deletion (rule 3).
- Subjects don't share IDs, even for the same schema.
- There's no sign-in, so any client can fill the memory with subjects, and nothing ever frees it.
- A subject has 1,000 versions at most, counting deleted ones. That bounds how long one request holds up the others, though a deletion also passes over each deleted version that names the one it's about, and a retirement does so for each version that it deletes.
- After a crash, a journal whose end is cut short or damaged still starts unattended, since that can't be told from an interrupted write. It's the limit of rules 4 and 5: the IDs that were lost go to other schemas.
- Two schemas are identical if they have the same fields, in any order. A fetch lists them in the order of the first registration.
- A refused request uses up no ID and no version number.
- While the journal can't be synced, fetches get `ERR unconfirmed` too, since they might show an ID that's then lost.
- When memory is full, only new versions, new subjects and tighter modes are refused, though connections may be reset. Deleting a version frees no memory, no disk and no place among its subject's 1,000.
- In the log, a mode change has the subject's highest version number, or 0, and a refused schema has the number that it would have had. Fetches aren't logged.
- A retirement's outcome is logged on one line, as a deletion with `version=all` and the numbers that it deleted. They're there even if its reply is `ERR unconfirmed`, since it may have been carried out, and sending it again would then get `OK unchanged`.
- A line that's badly written or too long is logged with its first 200 bytes, but only if it begins with a command. If nothing reads standard error, log lines are dropped, and the server goes on.
- A line that's empty, or isn't UTF-8, gets `ERR unknown_command`, and so does a command in lower case.
- The server takes as many connections as its memory and its open files allow, and tells the next client `ERR busy`. To make room, it may drop one that hasn't finished its first line.
