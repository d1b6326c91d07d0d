# formatgate

Lets old and new releases of a tool share a data folder on Linux, and upgrades the folder's format only when every running participant can read the result.

    stet release -o out/formatgate

## Try it

With out/ on your PATH, in an empty folder:

```sh
formatgate init shared --format 1
mkdir steps
printf '#!/bin/sh\nsed -i "s/^/- /" notes\n' > steps/1-to-2
printf '#!/bin/sh\nmv notes notes.md\n' > steps/2-to-3
chmod +x steps/*

# An old release writes a note, and keeps running.
formatgate join shared --name "notes 1.0" --reads 1-2 --writes 1 -- sh -c '
  formatgate write shared -- sh -c "echo milk > \$FORMATGATE_DATA/notes"
  exec sleep 60' &
sleep 1

formatgate upgrade shared --to 3 --steps steps
# upgraded from format 1 to 2
# stopped at format 2, short of 3
# blocked: notes 1.0 (pid 4242) reads 1-2 and writes 1
# read-only: notes 1.0 (pid 4242) reads 1-2 and writes 1

# Once it has gone, a new release finishes the upgrade as it joins, and prints "- milk".
kill $!; wait
formatgate join shared --name "notes 3.0" --reads 3 --writes 3 --want 3 --steps steps -- \
  formatgate read shared -- cat shared/current/data/notes.md
```

## Commands

| Command | What it does |
|-|-|
| `init DIR --format N` | Sets the folder up, or leaves it alone if that's been done. To share data that you already have, move it to DIR/current/data first |
| `join DIR --name NAME --reads 1-3,5 [--writes 3] -- COMMAND` | Runs COMMAND as a participant, if it can read the folder. It lives until it and all that inherited its lock have ended. With `--want N --steps STEPS` it first tries an upgrade, and reports on standard error |
| `read DIR -- COMMAND`, `write DIR -- COMMAND` | Under `join`, runs one transaction. Readers share a turn, a writer is alone, and turns come in the order asked for. `--wait 5s` limits the wait |
| `upgrade DIR --to N --steps STEPS` | Waits for a quiet turn, for 30 s or `--wait`, and goes as far toward N as it can |
| `status DIR` | Shows the format, the living participants and the turns |

A transaction finds the data in `$FORMATGATE_DATA` and its format in `$FORMATGATE_FORMAT`. The gate relies on programs to touch the data only in a turn, to change it only in a write turn, and to open its files afresh in each, since an upgrade replaces them all. It doesn't undo a transaction that fails. `join` tells the turns who is asking by `$FORMATGATE_PARTICIPANT`.

A step is a program called `1-to-2`, `2-to-3` and so on. It starts in a full copy of the data, with the same two variables. If it exits with 0, the copy and the new format number replace the old ones in one atomic swap. Otherwise the copy is thrown away, so a step may run again, and should change nothing outside it. The folder needs room for that copy, and a local disk with `flock` and `RENAME_EXCHANGE`. Turns wait meanwhile: on one ext4 disk, a step cost 2 s for a file of 2 GB, and 9 s for 100,000 small ones.

`join`, `read` and `write` exit with their command's code. The gate's own are:

| Code | Meaning |
|-|-|
| 2 | A wrong command line |
| 120 | Refused, or an upgrade is blocked by a participant |
| 121 | No turn came in time |
| 122 | A step failed, or a transaction was cut short |
| 125 | The folder or its disk has a problem |
| 126, 127 | The command can't be run, or it or a step is missing |

## What's proved, and what's tested

Proved:
- A copy is swapped in only if every participant that was just found alive can read its format, and one is registered only if it can read the format that was just read.
- A transaction runs only if its participant can read the format that was read once its turn had come, and for a write, write it too.
- The step that's chosen goes from the format that was just read to the next, and never past the goal. Its copy is published only if the step exited with 0 and was seen to end completely.
- Steps are taken, and leftover copies discarded, only after a write turn was obtained.
- A new ticket goes behind all that were found, and is told to wait for each of them unless both only read. By the tickets' rule only readers have turns together, and the earliest always has its turn.

Only tested: finding who is alive, reading and looking up sets of formats, that the locks are held for long enough, the waiting itself, the copy, the reports, and so that a step takes effect just once among races and deaths. The tests run the whole program on a simulated machine, with kills, power cuts and disk errors at its file operations. The scripts in test/ use real processes, locks and signals. They don't cover several users sharing a folder.
