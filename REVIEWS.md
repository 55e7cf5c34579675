# Reviews

## 2027-01-07, at 36eb468
**No bug found.** All of this was run against the built program:
- 100,000 random requests of every kind, with references, retirements and about 1,000 kills and restarts, against a model written from README.md. Every reply agreed.
- 16 clients registering and retiring at once through 40 kills and shutdowns, and four `--init`s at once. No confirmed ID was lost or given twice.
- Odd lines: CR LF, tabs, control bytes, bad UTF-8, subjects called `all` and `latest`, numbers around 2^63, the longest names and paths, and a line with no newline.
- Each journal file removed, emptied, cut short or altered, after a kill and after a clean stop. The folder removed, swapped or written over while in use, reached through a link, and at a limit on file size.
- Memory filled with large and with tiny schemas, and then restarts. A million fields in one subject, 150 slow requests in a pipeline beside another client, 100,000 refusals (all logged), and a standard error that nobody reads.

Power failures and failed syncs weren't tried by hand.

### For the owner to decide
1. **A mode change can take the server past its memory limit.** With `STET_MEMORY=64M`, send `MODE big none`, and register versions of `big`, each with 1,000 new optional fields, until `ERR not_saved` (567 versions). `MODE big full` gets `OK full`, but the process briefly grows from 48 MiB to 76 MiB. With 128M and memory full, it reached 136 MiB. Nothing failed here, but a container with that limit would probably kill the server, which I couldn't try. The most that it added was about 47 MiB, which README.md's advice on memory doesn't allow for. Should it, or should the request be refused?
2. **A journal that's cut short after a crash gives out old IDs, sometimes with no warning.** README.md names this gap. Register `a` and `b` (IDs 1 and 2), kill the server, and cut journal.0 just before `b`'s record. The server starts, logs nothing about it, and gives ID 2 to the next schema, so `b`'s records would be read with the wrong one. A cut inside a record is logged, and after a clean stop a cut gets exit code 4.
3. **Two subjects that name each other can't be retired by `DELETE subject all` alone.** After `REGISTER a x:int`, `REGISTER b y:a@1` and `REGISTER a x:int z:b@1?`, `DELETE a all` gets `ERR in_use b 1`, and `DELETE b all` gets `ERR in_use a 2`. The way out is `DELETE a 2` first, which leaves `GET a latest` handing out the old version for a while, as the ticket wanted to avoid. This belongs with the open question in NOTES.md.
4. **Any client can undo a retirement, or reuse the subject for something else.** After `DELETE o all`, a service that registers its old `id:int` at startup gets it restored. If another registers `id:string` first, that's accepted under `backward`, though it can't read the old records. Both follow the ticket and NOTES.md, and there's no sign-in.
5. **One client can fill the memory for good.** NOTES.md names this gap. About 147,000 one-field subjects filled 64M in 19 s. Everyone's new versions then get `ERR not_saved`, and by NOTES.md no deletion frees any of it.

## 2027-01-07, at b8b46cc
**No bug found.** This review looked where the one above didn't, again with the built program:
- 432 runs with reads, writes, truncations or syncs made to fail, or the server killed at one, during a start or under three clients. Each journal opened again, with every confirmed ID and nothing that got `ERR not_saved`. Also a sync that hangs for 45 s, with and without SIGTERM.
- One folder taken through three earlier builds and then this one, with 3,000 random requests on each, and then given back to the earlier builds. Damaged files and restored backups, after up to three kills and stops.
- Half-closed and reset connections, clients that never read, the real limits of 30 seconds and 5 minutes, a limit of 64 open files, SIGTERM amid 120,000 pipelined registrations, a port in use, control bytes in the log, and odd paths for `--data`.
- 2.2 million subjects (replayed in 2 s), 30 runs of filling memory with small subjects and restarting, and 100 clients changing a registry whose memory is full. README.md's figure for 256 MB held, with and without references.

Real power failures still weren't tried, and a full disk was only imitated by failing the writes.

### For the owner to decide
1. **A crash during a retirement can lose the list of what it deleted.** Register three versions of `o`, send `DELETE o 2` and then `DELETE o all`, and kill the server while it syncs. After a restart all three are deleted, sending it again gets `OK unchanged`, and neither run's log says that it deleted 1 and 3. The ticket wants that list so that you know what to restore. The only way left is to piece it together from older log lines.
2. **After a crash on a full disk, even fetches fail.** Kill the server, and start it with no disk space. It says that it's listening, but `ID`, `GET` and `MODE` get `ERR unconfirmed`, and the log asks for room for a second copy of the journal. After a clean stop, the same fetches work. NOTES.md allows the reply, but README.md doesn't say to keep that much free. Any client can grow the journal for good: 20,000 rounds of `DELETE` and `RESTORE` added 1.3 MB.
3. **With a small memory limit, one busy spell can stop large fetches until a restart.** With `STET_MEMORY=32M`, register schemas of 1,000 fields with 128-byte names until `ERR not_saved` (118 fit). One client can fetch them. Have 60 clients fetch them for 10 s, and disconnect. Over 5 minutes later, a lone client's fetch of one still has its connection reset, though small schemas work. It also happened at 40M, but not from 48M to 256M. README.md allows resets when memory is full, but doesn't say that they can outlast the load.
4. **A registry that no longer fits in memory starts, and then answers nobody.** Register 400 such schemas under 128M, and restart with 64M. The server says that it's listening and stays up, but requests get no reply, and only the log says why. With 80M, `MODE` works and fetching one of them is reset. Nothing is lost. Should such a start exit with an error?
5. **A script with an empty variable can seem to set a mode.** `MODE $subject backward` with no subject is read as a question about a subject called `backward`, and gets `OK backward`, just as success would. Nothing is set or logged. The ticket guards against this slip for `DELETE`.
6. **A client that doesn't wait for replies loses most of its requests.** Of 200 registrations sent just before a full close, 2 were run, and the log says nothing of the rest. After a half close, all were. README.md promises nothing without a reply, but this would catch a script that writes to `/dev/tcp`.
7. **Three more gaps that README.md or NOTES.md names are real.**
   - Deleting a version gets around the mode. Under `full`, `REGISTER o id:int`, `DELETE o 1` and `REGISTER o id:string` are all accepted, though version 2 can't read version 1's records.
   - A backup lacks the IDs given out since, and a server started on it gives them to other schemas with no warning.
   - If the journal's files are removed just after a start has looked at them, it begins an empty registry, logs that, and gives out ID 1 again. I had to pause the start to hit that moment.
