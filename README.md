# formatgate

formatgate lets old and new releases of a tool share one data folder on Linux. During a gradual rollout, a new release may want the data in a newer format while an old one is still running. formatgate, or the gate for short, upgrades the folder only when every running release can read the result. If an upgrade turns out to be a mistake, it can take the folder back.

The gate doesn't interpret your data. A format is just a number that you choose, and you supply the programs that convert from one to the next. There's no server, since the gate's commands find each other through files and locks in the folder.

## The ideas

- A **participant** is a running program that has joined the folder, and has said which formats it can read and which it can write. It counts until it ends, however it ends. The list of living participants is the *roster*, and a participant that asks for a newer format as it joins is a *newcomer*.
- A **turn** is a participant's time at the data, in which it runs one command, called a *transaction*. Readers can share a turn, but a writer is alone. An upgrade or a rollback waits for a *quiet* turn, which it has to itself.
- A **step** is a program of yours that converts the data from one format to the next. The gate runs it on a copy, and puts the copy in place only if the step succeeds, so nobody sees half an upgrade.
- A **kept format** is the data as it was just before a step. The gate keeps it so that a rollback can put it back. A rollback also puts a *hold* on the folder, which stops upgrades until you lift it.

## Running a rollout

Build the gate with `stet release -o out/formatgate`, and put out/ on your PATH. Then run these commands in one shell, starting in an empty folder. They print what's shown, apart from the process ID.

First set up a shared folder for a notes tool, and write two steps. Format 2 puts a dash before each note, and format 3 renames the file.

```sh
formatgate init shared --format 1
mkdir steps
printf '#!/bin/sh\nsed -i "s/^/- /" notes\n' > steps/1-to-2
printf '#!/bin/sh\nmv notes notes.md\n' > steps/2-to-3
chmod +x steps/*
```
```text
set up at format 1
```

Release 1.0 joins, writes a note in a write turn, and keeps running. It can read formats 1 and 2, so an upgrade to 3 stops at 2 and says who is in the way. That release can't write format 2, so from now on it gets only read turns.

```sh
formatgate join shared --name "notes 1.0" --reads 1-2 --writes 1 -- sh -c '
  formatgate write shared -- sh -c "echo milk > \$FORMATGATE_DATA/notes"
  exec sleep 3600' &
until [ -s shared/current/data/notes ]; do sleep 0.1; done
formatgate upgrade shared --to 3 --steps steps
```
```text
upgraded from format 1 to 2
stopped at format 2, short of 3
blocked: notes 1.0 (pid 4242) reads 1-2 and writes 1
read-only: notes 1.0 (pid 4242) reads 1-2 and writes 1
```

Once the old release has gone, release 3.0 finishes the upgrade as it joins, and adds a note.

```sh
kill $!; wait
formatgate join shared --name "notes 3.0" --reads 3 --writes 3 --want 3 --steps steps -- \
  formatgate write shared -- sh -c 'echo "- eggs" >> "$FORMATGATE_DATA/notes.md"'
formatgate status shared
```
```text
formatgate: upgraded from format 2 to 3
formatgate: at format 3
format 3
kept: format 1 (written since)
kept: format 2 (written since)
```

Suppose that release 3.0 is withdrawn. The gate refuses a plain rollback, since that would lose the new note. It does go back if you give it somewhere to save the data.

```sh
formatgate rollback shared --to 2
formatgate rollback shared --to 2 --save-to withdrawn
cat withdrawn/notes.md
```
```text
stayed at format 3
failed: written since format 2 was kept
rolled back from format 3 to 2
saved format 3 to withdrawn
at format 2
- milk
- eggs
```

The folder is now held, so nobody can take that step again until you say so. When you no longer need to go back to a format, forget it to free the disk.

```sh
formatgate upgrade shared --to 3 --steps steps
formatgate resume shared
formatgate forget shared --before 2
```
```text
stopped at format 2, short of 3
failed: held by a rollback
resumed at format 2
forgot format 1
```

## Commands

| Command | What it does |
|-|-|
| `init DIR --format N` | Sets the folder up, or leaves it alone if that's been done. To share data that you already have, move it to DIR/current/data first |
| `join DIR --name NAME --reads 1-3,5 [--writes 3] -- COMMAND` | Runs COMMAND as a participant, if it can read the folder. With `--want N --steps STEPS` it first tries an upgrade, and reports on standard error |
| `read DIR -- COMMAND`, `write DIR -- COMMAND` | Under `join`, runs COMMAND in a turn |
| `upgrade DIR --to N --steps STEPS` | Goes as far toward format N as it can, and reports what stopped it |
| `rollback DIR --to N [--save-to PATH] [--discard-writes]` | Puts back the kept format N, and holds the folder there |
| `resume DIR` | Lifts the hold |
| `forget DIR --before N` | Deletes the kept formats below N |
| `status DIR` | Shows the format, any hold, the kept formats, the living participants and the turns |

`join`, `read` and `write` exit with their command's code. The gate's own are:

| Code | Meaning |
|-|-|
| 2 | A wrong command line |
| 120 | Refused, blocked by a participant or a hold, or a rollback would lose a write |
| 121 | No turn came in time, or the roster stayed locked |
| 122 | A step failed, or a transaction was cut short |
| 125 | The folder or its disk has a problem |
| 126, 127 | The command can't be run, or it, a step or a kept format is missing |
| 129, 130, 143 | An upgrade or a rollback was ended by SIGHUP, SIGINT or SIGTERM |

## The rules

### Participants and turns

A participant lives until its command, and all that inherited its lock, have ended, whatever else it joins. `join` sets `$FORMATGATE_PARTICIPANT`, which tells `read` and `write` who is asking. Turns come in the order that they were asked for, and a write turn is refused unless the participant can write the folder's format.

A transaction finds the data in `$FORMATGATE_DATA` and its format in `$FORMATGATE_FORMAT`. The gate relies on programs to touch the data only in a turn, and to change it only in a write turn. They also have to open its files afresh in each turn, since an upgrade replaces them all. The gate doesn't undo a transaction that fails.

### Steps

A step is a program called `1-to-2`, `2-to-3` and so on, in the folder that `--steps` names. The gate takes it only if every living participant can read the new format. One who can read it but not write it doesn't stop the step, and the report names it as `read-only`.

The step starts in a full copy of the data, with the same two variables as a transaction. It has to exit with 0, and leave nothing that a later upgrade would refuse to copy, such as a pipe or an absolute link. The copy and the new format number then replace the old ones in one atomic swap. Otherwise the copy is thrown away, so a step may run again, and should change nothing outside it. The copy's path is temporary, so a step mustn't put that in a link or a file.

The folder has to be on a local disk that supports `flock` and `RENAME_EXCHANGE`.

### Newcomers

`join --want` looks ahead, so that a newcomer doesn't leave the folder at a format that it can't read. It takes a step only if that leads on to a format that it reads, no further than the one wanted, with every step on the way a file that it may execute, and every format on the way read by all living participants. Otherwise it stops where it is, reports the first obstacle ahead, and joins if it can read the folder. It can't foresee a step that fails or someone who joins meanwhile, so those can still leave the folder partway.

### Going back

The data that a step replaces is kept, in DIR/kept-N-…, until you `forget` it or roll back past it. `rollback` puts a kept format back in one move, deletes all that came after it, and holds the folder. No upgrade takes a step under that hold.

A rollback is refused if a living participant can't read that format. It's also refused if it would lose a write turn, even one whose command failed, and `status` marks such formats with `(written since)`. You can then save the data, or add `--discard-writes` to go back anyway.

### Saving

`rollback --save-to PATH` first copies the current data to the new folder PATH, as an upgrade would copy it. It does that in the same turn as it goes back, so no write is missed. PATH may be on another disk. It mustn't exist, its parent must, and it can't be among the gate's own files. If the data can't be saved there, the folder stays where it is, even with `--discard-writes`: the report says `failed: can't save to PATH: ` and why, and the exit code is 125.

A save covers only writes to the current format. If a format that the rollback would jump over had a write turn, or was removed by hand, it's refused as it would be without the option, before PATH is looked at. Go back one format at a time and save each, or add `--discard-writes`.

### Waiting

`upgrade`, `rollback`, `resume`, `forget` and `join --want` wait up to 30 seconds for a quiet turn, and `read` and `write` wait for as long as it takes. An option such as `--wait 5s` sets another limit.

Every command locks the roster for a moment, so one that's suspended just then holds up the rest. The commands that take a turn give up on that too, at most two seconds after `--wait` runs out. Once a step or a save has begun, an upgrade or a rollback that meets the lock waits as long as `--wait` again, or a second if that's more. Its report still gives the format. `init`, `join` and `status` go on waiting.

### Signals

On SIGTERM, SIGINT or SIGHUP, an upgrade kills any running step, begins no other and removes its copy. It then prints its report, with `failed: ended by signal 15` or the like, and exits with 128 plus that number. Under `join --want`, the command isn't started. A rollback reports and exits in the same way, and has either gone back or not.

## What it costs

**Room.** A step needs room for a full copy of the data. Each kept format then takes as much room as the data did, so three steps leave four copies, and nothing expires. A save needs room for a full copy on PATH's disk, and the gate never deletes a finished one. A disk that can clone files needs much less for all of these. Without `--save-to`, a rollback copies nothing.

**Time.** Turns wait while the gate copies, syncs or deletes, and `--wait` doesn't limit how long that work takes. These times are from one ext4 disk, and a slower one keeps turns waiting longer.

| | One file of 2 GB | 100,000 small files |
|-|-|-|
| A step | 2 s | 9 s |
| A rollback, or `forget` | 0.5 s | 6 s |
| A rollback that saves | 2.5 s | 13 s |

A sparse file takes as long to copy as if it were full, unless the disk can clone it: 15 s for 20 GB of holes. Keeping a format copies nothing more, but a step also syncs the old data. The first write turn after a step or a rollback makes one more sync, and later ones cost nothing extra.

## Backing up and restoring

Copy the whole folder in a read turn, so that no write, step or rollback comes halfway:

```sh
formatgate join shared --name backup --reads 0-999 -- formatgate read shared -- tar cSf backup.tar shared
```

tar may warn that something in participants/ or turns/ changed as it was read, which does no harm. To restore, stop every program that uses the folder, and unpack the backup where there's nothing:

```sh
mv shared shared.old
tar xf backup.tar
```

Make a mirror in the same way, as a new folder each time. **Don't unpack or copy over an existing folder.** That leaves the files which the backup lacks, both in the data and among the gate's records, and the gate can't judge every such mixture. It still counts the write turns that come afterward. But it may miss earlier ones, or take later formats for leftovers and delete them.

## Limits

- **An older `formatgate`,** from before rollbacks, can still use the folder, but doesn't record its writes, keep what it replaces or see a hold. Replace every copy before you rely on a rollback.
- **A save that's killed,** by SIGKILL or a power cut, can leave its copy beside PATH as `unfinished-save-ID`, for you to delete. PATH itself is whole or absent. It appears just before the swap, so a kill between the two leaves a whole PATH though the folder hasn't gone back, and later writes aren't in it. `status` says where the folder is.
- **Changing a kept format by hand.** One that has lost its data folder or its `format` file counts as removed: it isn't listed or put back, and `forget` deletes what's left. But files that are missing or changed inside its data aren't noticed, and a rollback puts it back as it is. To free the disk, use `forget`.
- **Turns on two folders.** A program that has joined two counts on both, but gets turns only on the one that it joined last. To use the first, save `$FORMATGATE_PARTICIPANT` before the second `join`, and set it again for those turns: `FORMATGATE_PARTICIPANT=$first formatgate write a -- COMMAND`.
- **Descriptors 3 to 10** don't reach a command, so socket activation and make's jobserver don't get through. Those above 10 do, so pass one up there and move it back inside, as in bash's `formatgate join … -- bash -c 'exec COMMAND 3<&11' 11<&3`. Leave 10 alone, and don't even read it, since it's the lock, and after several joins it holds all of theirs.
- **Piping a large `read` into a `write`** on the same folder hangs until `--wait` runs out, if there is one: the reader keeps its turn while the pipe is full, and the writer waits for that turn. A pipe of any size hangs if the writer's turn comes first. Run both commands in one `write`, or `read` into a file outside the folder and then `write` from that.
- **A rollback during a step doesn't stop that step.** If it gets no turn, it can say `at format 1` and exit with 0, since the folder is still there. The step is then published, with no hold.
- **A newcomer can stop at a format that nobody living can write,** since it looks ahead only at who can read.
- **A save misses what a link reaches beside the data,** such as `../blobs`, since it leaves out all that a step has put there. The link keeps its text and so leads out of PATH, and the rollback deletes what it led to.
- **Several users get in each other's way.** Unless it's root's, one user's upgrade takes over the others' files. The copy that a killed one leaves can stop their upgrades. If participants/ or turns/ is sticky, what one user leaves there locks the others out.
- **A shared folder inside another's data** forgets its participants when the outer one is upgraded, so it can then be upgraded past them.
- **A turn ends early if its helper process,** `stet-exec`, is killed along with the gate. What the command started may then run on outside the turn.
- **Two exit codes can mislead.** In a crowd, a command with `--wait 0s` can get 121 for a locked roster, though nobody is suspended. If standard output fails, as on a full disk, the gate exits with 101 after the work is done.

## What's proved, and what's tested

A proof covers every case of what it states, and a test covers only the cases that it tries. `stet prove` checks the proofs, and `stet test --scripts` runs the tests.

These are proved of each `formatgate` process, whatever its files and the system's calls return:
- **Formats.** A set such as `1-3,5` is accepted just if it's well formed, and has just the formats that it names. A participant's registration, and a ticket in the queue for turns, read back as they were written.
- **Who is alive.** The roster lists the owner of every registration that it finds locked, and nobody else. One that can't be read is never skipped, and only unlocked ones are cleared away.
- **Other people's files.** The gate clears away only files and folders whose names it takes for its own. `init` refuses a new folder that already has anything in participants/ or turns/, or a name like a copy's or a kept format's. No other command works on a folder that isn't set up.
- **Joining.** A command is registered with the formats that its command line gave, and only if it can read the folder. The roster stays locked from that check until it's registered. The command is given its lock, together with any that `join` found it had inherited. Finding that one is only tested.
- **Upgrading.** A copy is swapped in only if everyone on the roster can read its format, and the roster stays locked from that check until the swap. Those who block it are just those who can't.
- **Newcomers.** Under `join`, a copy is swapped in only if the way is clear from it to a format that the newcomer reads: everyone on the roster reads each format on the way, and a step was found for each. A newcomer whose upgrade has noticed a signal doesn't join.
- **Turns.** A new ticket goes behind all that are in the queue. Its turn begins only once each of those has been seen to go, unless both only read. The turn is held while the command or the step runs, and that inherits its lock.
- **Transactions.** `write` asks for a write turn and `read` for a read turn. The command runs only if the living participant that `$FORMATGATE_PARTICIPANT` names can read the format that the folder has in that turn, and for a write, write it too.
- **Steps.** In one write turn, the format N is read, the data is copied, and `N-to-N+1` runs once in that copy. The copy is swapped in at most once, and only if the step exited with 0 and left nothing running. By then it has been checked, numbered N+1 and synced. The format is read afresh for the next step, which never passes the goal.
- **Keeping.** The data that a step replaces is synced first, and the swap keeps it. A step begins only after leftovers have been cleared away. `forget` picks only kept formats below `--before`.
- **Holds.** A step begins only after a look for a hold has found none, and only `resume` calls the code that lifts one.
- **Recording writes.** A write turn's command starts only once the gate has recorded on the disk that this format is written, or has found that recorded already. No read turn or refused turn records that.
- **Rolling back.** A kept format is swapped in only in a write turn, only if it's the one that `--to` names, and only if everyone on the roster can read it. The roster stays locked from that check until the swap, and under that lock its data folder has been seen to be there. Without `--discard-writes`, the records in that turn must also show no write to any format that's undone, except the current one if that has been saved.
- **Saving.** With `--save-to`, a rollback swaps only after it has copied the data in that same turn, synced the copy and given it its final name, replacing nothing. Without the option it makes no save. It tries to remove a finished copy just if the rollback fails, and leaves one that has its final name if the format has changed all the same.
- **Waiting.** No single wait of `read`, `write`, `upgrade`, `rollback`, `resume` or `forget` for the roster's lock is given more than `--wait` and two seconds.
- **Reports.** An upgrade or a rollback always ends up with the format that it read last to report, unless the format can't be read. An upgrade that's short of its goal always has a reason to give.
- **Nothing else** in the gate swaps the data or writes the format's number, except `init` where there's none. This leaves out the code that copies, checks and removes folders.

The rules that span several processes are proved only of a model, src/protocol.stet, in which any number of them act in any order, and may die or lose power:
- Each step takes effect once and in order, and none under a hold.
- Everyone alive can read the folder, and a write overlaps no other turn.
- A step can be undone until its old format is forgotten.
- Unless it's told to, a rollback deletes no written format but the one that it has saved, and no write comes between a save and its rollback.

That the program does what the model does has been checked only by reading, so the real program is tested for these too.

Where the proofs stop:
- **The gate's records are only tested.** It keeps them in the names of files, and the proofs say when it consults them, but not that they're right. So it's only tested that it tells a kept format from a leftover, someone else's file or one that has lost a part, that it notices one that's kept twice, that a rollback's hold is there and is found, and that the record of writes is right after the format has changed. The model takes all that as given.
- **Copying is only tested:** that an upgrade's copy or a save is faithful and keeps its holes, and that the check of a step's result refuses just what a copy would. In the model, every copy is perfect.
- They take it on trust that `flock` excludes and lasts as long as its holder, or a socket that it was sent to, that the swap is atomic, that a listing is complete, and that nothing but the gate changes the folder outside the current data. That includes the kept formats, so remove those only by `forget`.
- They start from the parsed command line, and believe `$FORMATGATE_PARTICIPANT`, which anyone can set to another participant's ID.
- They mostly say what can't happen. That a fair request succeeds, and that a turn comes at all, is only tested.

Also only tested:
- that a save ends up at PATH, and is refused among the gate's own files
- removing copies and forgotten formats, and what survives a power cut
- finding a step's file, and whether it can be run
- that a command's waits together keep to `--wait`
- the reports' words and the exit codes
- refusing a turn inside a turn, or on a folder that was moved
- passing on signals, stopping at one, and ending what a command leaves running

The tests in src/scenes/ run the whole program on a simulated machine, against a plain model of the spec, and with races, kills, power cuts and disk errors at its file operations. The scripts in test/ use real processes, locks and signals, and one runs the rollout above. Mounts are only simulated. No test has several users sharing a folder, beyond checking modes and owners. None covers the retry that's made if a swap comes in the very instant that a command opens the format's file.
