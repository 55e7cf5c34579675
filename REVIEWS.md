# Reviews

## 2027-01-07, at 36eb468
**No bug found.** All of this was run against the built program:
- 100,000 random requests of every kind, with references, retirements and about 1,000 kills and restarts, against a model written from README.md. Every reply agreed.
- 16 clients registering and retiring at once through 40 kills and shutdowns, and four `--init`s at once. No confirmed ID was lost or given twice.
- Odd lines: CR LF, tabs, control bytes, bad UTF-8, subjects called `all` and `latest`, numbers around 2^63, the longest names and paths, and a line with no newline.
- Each journal file removed, emptied, cut short or altered, after a kill and after a clean stop. The folder removed, swapped or written over while in use, reached through a link, and at a limit on file size.
- Memory filled with large and with tiny schemas, and then restarts. A million fields in one subject, 150 slow requests in a pipeline beside another client, 100,000 refusals (all logged), and a standard error that nobody reads.

Power failures and failed syncs weren't tried by hand.

### For the owner to decide
1. **A mode change can take the server past its memory limit.** With `STET_MEMORY=64M`, send `MODE big none`, and register versions of `big`, each with 1,000 new optional fields, until `ERR not_saved` (567 versions). `MODE big full` gets `OK full`, but the process briefly grows from 48 MiB to 76 MiB. With 128M and memory full, it reached 136 MiB. Nothing failed here, but a container with that limit would probably kill the server, which I couldn't try. The most that it added was about 47 MiB, which README.md's advice on memory doesn't allow for. Should it, or should the request be refused?
2. **A journal that's cut short after a crash gives out old IDs, sometimes with no warning.** README.md names this gap. Register `a` and `b` (IDs 1 and 2), kill the server, and cut journal.0 just before `b`'s record. The server starts, logs nothing about it, and gives ID 2 to the next schema, so `b`'s records would be read with the wrong one. A cut inside a record is logged, and after a clean stop a cut gets exit code 4.
3. **Two subjects that name each other can't be retired by `DELETE subject all` alone.** After `REGISTER a x:int`, `REGISTER b y:a@1` and `REGISTER a x:int z:b@1?`, `DELETE a all` gets `ERR in_use b 1`, and `DELETE b all` gets `ERR in_use a 2`. The way out is `DELETE a 2` first, which leaves `GET a latest` handing out the old version for a while, as the ticket wanted to avoid. This belongs with the open question in NOTES.md.
4. **Any client can undo a retirement, or reuse the subject for something else.** After `DELETE o all`, a service that registers its old `id:int` at startup gets it restored. If another registers `id:string` first, that's accepted under `backward`, though it can't read the old records. Both follow the ticket and NOTES.md, and there's no sign-in.
5. **One client can fill the memory for good.** NOTES.md names this gap. About 147,000 one-field subjects filled 64M in 19 s. Everyone's new versions then get `ERR not_saved`, and by NOTES.md no deletion frees any of it.
