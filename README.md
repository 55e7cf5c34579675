# Schema registry
Services that pass records to each other need one place that says what each record's fields are, and how they may change. This server is that place. It keeps every version of each *subject's* schema, gives each one a permanent ID, and refuses a new version that would leave a service unable to read the records that it's sent. Clients talk to it over TCP, one line at a time. It writes each change to a journal before confirming it, so a restart ends up with the same IDs.

## Trying it
Build the program, create an empty registry in the folder `data`, and start the server. You only run `--init` once.

    stet build
    tmp/main --init --data data
    tmp/main --listen 127.0.0.1:7000 --data data

When it says that it's listening, run these lines in bash, in a second terminal. The first two open a connection and define a command that sends one request. Each comment shows the reply.

    exec 3<> /dev/tcp/127.0.0.1/7000
    ask() { echo "$1" >&3; read -r reply <&3; echo "$reply"; }

    ask 'REGISTER orders id:int'                  # OK 1 1 added
    ask 'REGISTER orders id:long note:string?'    # OK 2 2 added
    ask 'REGISTER orders id:long total:long'      # ERR incompatible 1 3 total
    ask 'REGISTER orders id:int'                  # OK 1 1 unchanged
    ask 'MODE orders full'                        # ERR incompatible 1 2 id
    ask 'DELETE orders 1'                         # OK 1 1 deleted
    ask 'MODE orders full'                        # OK full
    ask 'GET orders latest'                       # OK 2 2 live orders id:long note:string?
    ask 'ID 1'                                    # OK 1 1 deleted orders id:int

The two numbers after `OK` are the schema's ID and its version number within the subject. The third request is refused because it requires `total`, which older records don't have. The stricter mode `full` is refused at first because a reader of version 1 can't hold a `long`, and it's accepted once that version is deleted.

There's no sign-in and no TLS, so listen only where every client is trusted. SIGTERM stops the server cleanly.

## The protocol
A request is one line of words, and its reply is one line. A client may send several requests without waiting, and gets the replies in order. It has to read them, since requests that are sent just before a full close may not be run. Closing only the sending side is safe.

| Request | Reply | |
|-|-|-|
| `REGISTER subject field…` | `OK id version added`, `unchanged` or `restored` | A schema that the subject already has keeps its ID and version, and is restored if it was deleted |
| `GET subject version` | `OK id version live subject field…` | The version may be `latest`, which is the highest that isn't deleted |
| `ID id` | The same, with `live` or `deleted` | A deleted version can still be fetched this way, so its records stay readable |
| `REFS id` | `OK id=subject@version…` | Every version that this one reaches at any depth, live or deleted, once each, in order of ID |
| `MODE subject` | `OK mode` | Any subject is `backward` until it's set, even one with no versions |
| `MODE subject mode` | `OK mode` | `none`, `backward`, `forward` or `full` |
| `DELETE subject version` | `OK id version deleted` or `unchanged` | |
| `DELETE subject all` | `OK deleted version…` or `OK unchanged` | Retires the subject, by deleting all its live versions at once, or none if it's refused. The reply lists those that it deleted, in rising order, and each can be restored by itself. The subject keeps its mode, and can take new versions |
| `RESTORE subject version` | `OK id version restored` or `unchanged` | |

A request that fails gets one of these replies.

| `ERR …` | Meaning |
|-|-|
| `incompatible older newer field` | Those two versions would break the mode in that field, which is a path such as `items/qty` if it's inside a reference. A new schema goes by the number that it would have had |
| `missing`, `deleted` | There's no such version, or it's deleted. For `DELETE subject all`, the subject has no versions |
| `missing_reference subject version`, `deleted_reference subject version` | The schema that's being registered or restored names that version, which doesn't exist, or is deleted |
| `in_use subject version` | That live version names the one that's being deleted. If several do, it's the one with the lowest ID. For `DELETE subject all`, only other subjects' versions count, so delete those first |
| `too_many_fields`, `too_deep` | The schema has over 1,000 fields or 10 levels, counting those in its references |
| `too_many_versions` | The subject has 1,000 versions, counting deleted ones |
| `not_saved` | The disk or the memory is full, or the disk is failing. Nothing was changed |
| `unconfirmed` | The journal couldn't be synced. As with no reply at all, a change may or may not have been made. Sending it again is safe |
| `bad_arguments`, `bad_subject`, `bad_number`, `bad_mode`, `bad_field`, `repeated_field`, `no_fields` | The request is badly written |
| `unknown_command`, `line_too_long`, `busy` | The connection is then closed. So is one that's idle for 5 minutes, or takes 30 seconds to send a line. A line can have 256 KiB |

## Schemas and modes
A schema has 1 to 1,000 fields, each written `name:type`, or `name:type?` if a record may leave it out. The plain types are `bool`, `int`, `long`, `float`, `double`, `string` and `bytes`. The name of a field or a subject has 1 to 128 ASCII letters, digits, `_`, `-` or `.`, and case matters.

A field may also hold a record or a list:

    REGISTER address city:string zip:int
    REGISTER item sku:string qty:int
    REGISTER parcels id:long ship:address@1 items:[item@1] tags:[string]?

`subject@version` is a *reference* to a version of any subject, by its number. `[type]` is a list of a plain type or of a reference. Fetches show references unexpanded, and `REFS` gives the IDs by which to fetch them, even once they're deleted. References to different versions make different schemas. A version can only be live while all that it names is, and nothing is restored on its behalf.

Toward the 1,000 fields, a field counts as one, even if it's a list, plus all that its reference holds, each time that it's named. A schema with no references is 1 deep, any other is one deeper than the deepest that it names, and 10 is the limit. A refusal for a reference or a limit comes before `incompatible`.

One schema can *read* another's records if each of its required fields is required there too, and each field that they share has the same type or a wider one. `int` widens to `long` and `double`, `float` to `double`, and `string` to `bytes`. A reader skips fields that it doesn't know. A list reads a list if its item type reads the other's, and a reference reads a reference if its schema can read the other's records, whatever their subjects and modes are. Neither reads, or is read by, any other kind of type.

Under `backward`, each live version has to read the records of **all** earlier live ones, and under `forward`, of all later ones. `full` is both. A registration, a restore or a change of mode is refused if that wouldn't hold afterward. Checking only neighbors wouldn't do, since a field could then be dropped and come back with another type.

Deleted versions don't count toward a mode, so newer readers may be unable to read the records that were written with them. A deletion is also easy to undo, since a service that registers its schema at startup restores it. If two subjects name each other, neither can be retired until you delete one of the versions that name the other.

## Running a registry
### Creating and starting it
Only `--init` creates a registry. It makes the folder if need be, prints a line once the empty journal is on disk, and exits. It refuses a folder that already has a journal, even a damaged one, and can't be given with `--listen`. If it's cut off, run it again, and if that finds a journal, start the server.

A start on a folder that's missing, or whose journal files are absent or empty, is refused and changes nothing. So a mistyped path or an unmounted volume can't give out old IDs again.

| Exit code | A start | `--init` |
|-|-|-|
| 2 | A bad option, or both or neither of `--init` and `--listen` | The same |
| 3 | Another process has the journal | |
| 4 | The journal is damaged | |
| 5 | The folder holds no registry | The folder has a journal, or is in use |
| 1 | Too little memory, or any other failure | It can't read or write the folder |

### The log
Registrations, refusals, mode changes, deletions and restores are logged to standard error.

Before `DELETE subject all` deletes anything, it logs a line such as `deletion pending subject="o" version=all versions=1,3`, and a second line then says what came of it. If a crash left only the first, send the request again. `OK unchanged` means that those versions are deleted, and `ID` shows it for any one of them. The server doesn't sync the log or wait for its reader, so a power failure or a stalled reader can still lose lines.

### Backups and crashes
The journal is never compacted. To back it up, stop the server and copy the data folder. A backup lacks the IDs that were given out after it was made, and a server that's started on it gives those IDs to other schemas, with no warning.

After a crash, a journal whose end is cut short or damaged still starts unattended, since that can't be told from an interrupted write. So does a copy that was made while the server ran. The IDs that were lost then go to other schemas.

A start after a crash may have to copy the journal, so keep as much disk space free as the data folder takes, and 1 MB more, besides what new changes need. Without it the server starts, and logs how much to free. Until there's room, fetches get `ERR unconfirmed`, since they might show an ID that's then lost, and changes get that or `ERR not_saved`. Nothing is lost, and there's no need to restart: it keeps trying, and recovers by itself within about half a minute of your making room.

### Memory
The registry is kept in memory, and may fill 70% of the limit, which is `STET_MEMORY` (as in `STET_MEMORY=2G`), or else the container's or the machine's memory. When memory is full, connections may be reset or get `ERR busy`, though nothing that was confirmed is lost. To avoid that, leave 1 MB of that 70% free for each client that may send or fetch a large schema at the same time. A schema of the largest size takes about 0.2 MB, so 256 MB is enough for 600 of them and 50 such clients.

- **The smallest limit is 64M.** Under less, a start exits with 1, and tells you to raise `STET_MEMORY`. (A `STET_MEMORY` below 16M is a bad option, and gets 2.) Under any limit that's allowed, a lone client can fetch every schema again within five seconds of a busy spell's end.
- **A start needs the registry to fit in 77% of the limit.** If it doesn't, the start exits with 1 without listening, changes nothing, and tells you to raise `STET_MEMORY`. A registry that filled up under a limit starts again under it, even after a crash.
- **A tighter mode needs room to be checked,** within 87.5% of the limit. That's reckoned at 64 bytes for each different field name in the subject's live versions, so 64 MB at most for flat schemas, and about twice as much for a name that holds a reference. Without it, the reply is `ERR not_saved`, and the mode stays as it was. Going to `none`, or from `full`, needs no check and no room.

The limit has been passed in two ways, when they were tried by hand. A thousand clients at once took 64.4 MiB under 64M. A start that was short of memory, with some 800,000 subjects that had only a mode, briefly took a third more than its limit. So set `STET_MEMORY` below a container's own limit if you can.

### Upgrading
Folders from earlier builds need no `--init`. Keep a backup if you may go back to an earlier build. Once this build has added a version, even a flat one, a build from before lists and references takes the journal for damaged. So does a build from before `DELETE subject all`, once that has deleted anything.

## What's proved
The compiler proves the statements in this section for every input. In short, the registry never accepts a change that breaks a mode, never calls two versions incompatible unless they are, and never confirms a change before the journal says that it's on disk. Parsing, the wording of replies and logs, the memory limits and what the disk keeps after a crash are only tested, as a later section says.

These hold of the registry:
- Two schemas count as compatible just when the reader accepts whatever the writer may put in each field, at any depth.
- In a registry that began empty, after any requests and replays, every pair of live versions satisfies its subject's mode, no live version names a deleted one, and no subject has a schema twice.
- No version, even a deleted one, names one that doesn't exist.
- No two versions have the same ID. No change, live or replayed, removes a version or alters its ID, number or schema.

These hold of a request once it has been parsed, unless its reply is `unconfirmed`:
- A change is only refused for a reason that's true:
  - `incompatible`: those two versions really would break the mode in that field, and no reference or limit stood in the way.
  - `in_use`: that version is live, and names one that would be deleted. Of those that do, it has the lowest ID. For a retirement, only other subjects' versions count.
  - `not_saved`: the journal refused the change, it needed a new version or subject when memory was full, or it asked for a tighter mode and the check gave up. That a check only gives up for lack of room is only tested.
- A change that's accepted has been carried out, and its answer says truly whether a version was added, deleted, restored or unchanged. It has changed no other version, mode or subject. One that's refused or not saved has changed nothing.
- A retirement that's accepted leaves none of the subject's versions live, and its answer lists just those that were, in rising order. It changes no mode and no other subject. It's one record of the journal, so a replay has all of it or none, and that's only written after the same list has been passed to the log.
- A version that's added has at most 1,000 fields and 10 levels, counting those in its references.
- Registering a schema that the subject already has never gives a new ID or number. Asking for what's already so, as by registering a live schema again, is accepted and changes nothing.
- A fetch finds the version that was asked for, including `latest`, and is only refused if that's missing or deleted.
- `REFS` lists just the versions that the one asked for reaches at any depth, once each, with their IDs and in order of ID. It's only refused if there's no such ID.

These hold of the journal:
- A change is made only after the journal has taken that very change, and nothing else adds a record to it.
- Replaying a server's records in order rebuilds the same IDs, numbers, schemas, modes and deletions, over any number of restarts. That includes encoding and decoding them. That the files keep every record, and give them all back after a crash, is only tested.
- An answer about the registry is given only once the journal reports that every change so far is on disk.

These hold of the data folder:
- Only `--init`, without `--listen`, sets out to create a registry. A start only opens the journal once it has judged that the folder has one, and two empty journal files never count as one.
- `--init` only writes or removes a file once it has taken a lock, and then judged that the folder has no journal and that neither journal file is in use. A journal file of over 16 bytes, as any with a record is, always counts as a journal.

Reading the two files is only tested, and so is judging those of 1 to 16 bytes, which an interrupted `--init` can leave. So it's only partly proved that a start never begins a new journal. Don't remove or replace the files while a server is starting, since it can't see what's done just after it looks.

These hold of a connection:
- Only a line that has ended in a newline is run, and only once. Its reply is made from the registry's answer to that very command, or is `unconfirmed` if the wait for the disk failed.
- Replies go out in order, and none is held back while a later request waits for the disk.

No index, sum or contract in this program's own code can fail. It isn't proved that following references ends, or that three lookups of stored references always succeed, and a failure there could end the server. The proofs take Stet's libraries on trust, including the journal's files and the sockets. The proof about replay also assumes that two maps with the same entries in the same order behave alike.

## What's checked at run time
At each start, replay checks that every record can come next, so that a new version has the next ID and number and names only earlier versions, and the server won't serve otherwise. It doesn't judge compatibility, the limits or what's in use again.

## What's only tested
- A restart is given back every record that was synced, in order, and the server then serves what it replayed. Simulations try crashes, power losses, full disks and failed syncs. A journal from an earlier build is replayed too.
- Clients who act at once get the answers of some sequential order, which a plain model of the registry checks. It also checks histories of up to 36 versions in full, and chains of references, across restarts.
- Requests are parsed, replies are worded and the log is written as this page says.
- Connections keep to the limits on idle time and on the time and size of a line, and get `busy` when there's no room.
- `--init` is on disk when it says so, a crash during it needs no repair, and it's safe beside another `--init` or a start.
- The options and exit codes are as this page says, and other users can't read the journal.
- The rules under "Memory" hold, with the two exceptions given there. They rest on measurements of Stet's runtime. Scripts fill the memory with schemas of many shapes, restart under the same and lower limits, and watch the peak.
- A start after a crash recovers once the disk has room.
- The largest requests are answered promptly. On a subject of a million fields, flat or 10 deep, the slowest command took about 0.2 s, during which other clients wait. Retiring 1,000 versions took about 1 ms, or 30 ms if deleted versions named them half a million times.

## The code
NOTES.md has the rules that must always hold, which comments cite by number, and the smaller rules that this page leaves out. The modules are in src/, and those in this first table do no I/O.

| Module | What it holds |
|-|-|
| `schemas` | What a schema is, and how it's written |
| `compatibility` | The modes, and when two schemas' own fields satisfy one |
| `references` | Following a reference into any subject |
| `nesting` | Compatibility at every depth |
| `one_pass` | Checking a whole history against a mode, in limited memory |
| `history` | Finding the two versions that break a mode |
| `subjects` | One subject's versions, and the rules for changing them |
| `users` | The versions that name each version |
| `registry` | All the subjects and their IDs, and what's in use |
| `answers` | What the registry can answer |
| `protocol` | Parsing a request, and wording a reply |
| `journal` | What the journal's entries mean, for the proofs alone |

Each of those uses only the ones above it, with one exception. `references` looks versions up in the types of `history` and `subjects`, so the five modules from `references` to `subjects` form a cycle. The remaining modules reach the outside world, and each also uses only those before it.

| Module | What it holds |
|-|-|
| `memory` | How much of the memory limit may be used, and why |
| `activity` | The log |
| `state` | The registry that connections share, joined to its journal |
| `talk` | One connection |
| `data_folder` | Opening the journal, or creating it |
| `main` | The options, and starting up |

Run `stet prove` for the proofs, and `stet test --scripts` for the tests. A module's own tests are beside it. Those in src/scenes/ run the whole server on a simulated network and disk, with a file for each topic, and some compare it with the plain model in src/model.tests. The scripts in test/ run the built program, and each begins by saying what it checks. Those in slow/ take minutes, so they're run by hand.
