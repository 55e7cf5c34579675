# Notes

## Open questions
None.

## Rules that must always hold
1. Any two live versions of a subject satisfy its mode at every depth, so a reader that the mode protects never meets a record that it can't read. No registration, restore or change of mode gets around that.
2. I'm only refused for a true reason. If it's as incompatible, two versions really would break the mode, in the field whose path I'm given.
3. Registering a schema that the subject already has never gives me a new ID or number. If that version is live, I get its own. If it's deleted, it's restored with its own, or I'm refused just as restoring it would be.
4. An ID, or a subject and a version number, means the same schema forever. Deleting a version doesn't free either.
5. Whatever I was told is still true after a crash or a power failure, with the same IDs and numbers. README.md's "Backups and crashes" gives the limits of this rule and of rule 4.
6. Clients that act at once get the answers that they would have got by taking turns.
7. A request changes only what it names, and no other version, mode or subject. A retirement names all of its subject's versions, but not its mode.
8. A line that's cut off before its newline is never run, and pipelined requests are answered in order. No reply waits for the disk on a later request's account.
9. Only `--init` begins a new journal. No start of the server does, whatever state the folder is in.
10. `--init` never alters or removes a journal in which any change is recorded.
11. No live version ever refers to a deleted or missing one, even when clients act at once, or after a crash.
12. A subject is retired whole or not at all. No client ever sees it half done, even after a crash.
13. I can learn from the log which versions a retirement deleted, even if the server was killed during it. No line reports as done a deletion that wasn't.
14. A server that says it's listening has the memory to give a lone client any schema that it holds, also after a busy spell.
15. A registry that filled up under an allowed limit starts again under that limit, even after a crash, with every ID.
16. No request takes the server past its memory limit. README.md's "Memory" gives the two known ways in which the limit can still be passed.

## Other rules
Requests:
- Two schemas are identical if they have the same fields, in any order. A fetch lists them in the order of the first registration.
- Subjects don't share IDs, even for the same schema.
- A refused request uses up no ID and no version number.
- Words are separated by any run of spaces or tabs, and a line may end in CR LF. A subject or a field may be named like a word of the protocol, such as `all` or `latest`.
- A number may have leading zeros, but no sign. So `item@01` is `item@1`, which is how a fetch shows it. In a reference, a number that `GET` would call bad gets `ERR bad_field`.
- A line that's empty, or isn't UTF-8, gets `ERR unknown_command`, and so does a command in lower case.

Room:
- When memory is full, only new versions, new subjects and tighter modes are refused.
- Any client can fill the memory with subjects, and nothing ever frees it. Deleting a version frees no memory and no disk.
- The server takes as many connections as its memory and its open files allow, and tells the next client `ERR busy`. To make room, it may drop one that hasn't finished its first line.

The log:
- A mode change has the subject's highest version number, or 0. A refused schema has the number that it already has, or else the one that it would have had. Fetches aren't logged.
- A retirement's outcome is one line, as a deletion with `version=all` and the numbers that it deleted. They're there even if its reply is `ERR unconfirmed`, since it may have been carried out, and sending it again would then get `OK unchanged`.
- A schema that's over 1,000 fields only through its references is logged as a refused registration, and one with over 1,000 of its own as a badly written line.
- A line that's badly written or too long is logged with its first 200 bytes, but only if it begins with a command.
- If nothing reads standard error, log lines are dropped, and the server goes on.

The data folder:
- A journal file counts as empty if it has no more than an interrupted `--init` leaves. A journal with no changes yet is a journal all the same.
- `--init` removes the `journal.end` that a lost journal left, and leaves the folder's other files alone. Empty journal files that it finds keep their permissions.
- A journal that's emptied under a running server is still in use: a start exits with 3, and `--init` with 5. An `--init` that meets another at work exits with 5.
- If a journal file can't be read, as when it's a pipe or a link out of the folder, both a start and `--init` exit with 1.
- A folder with no journal, but with the marks of an unfinished Stet backup or restore (such as `journal~.0`), gets 5 from both a start and `--init`, which says what it found.
