# Reviews

## 2027-01-07, at 5ac2b55

Two bugs, both seen in the built program on ext4. Neither is special to `--save-to`. The inputs start from `formatgate init s --format 1`, with a `steps/1-to-2` that just exits with 0.

### 1. A rollback puts back a kept format whose data has gone, and deletes the only whole copy

```sh
echo milk > s/current/data/notes
formatgate upgrade s --to 2 --steps steps
rm -r s/kept-1-*/data    # or move it elsewhere, to free the disk
formatgate status s
formatgate rollback s --to 1
```

- **Right:** the rollback is refused, and `notes` stays. Rule 12 in NOTES.md says that a half-deleted format is never listed or put back, and NOTES.md expects that people remove kept formats by hand. It is refused, with 125, if it's the kept `format` file that has gone.
- **Seen:** `status` lists `kept: format 1`. The rollback prints `rolled back from format 2 to 1` and exits with 0, without `--discard-writes`. `notes` is then nowhere, there's no s/current/data, and turns get a `$FORMATGATE_DATA` that doesn't exist.
- It takes a change by hand. I found no kill or disk error that leaves a format like this.

### 2. A copy fills in holes, and can take 16 times the room

```sh
python3 -c "
f = open('s/current/data/db', 'wb')
for i in range(16384): f.seek(i << 16); f.write(b'x')"
du -h s/current/data/db    # 65M
formatgate upgrade s --to 2 --steps steps
du -h s/current/data/db
```

- **Right:** 65M, as `cp -a` gives. NOTES.md says that the copy keeps holes. Sparse hash files and disk images have scattered blocks like this.
- **Seen:** 1.0G, with no warning, and the live data stays that size. `rollback --save-to out` of such a file also makes an out/db of 1.0G. With one byte in each MiB, 4 MB became 64 MB. The bytes are right.

### For the owner to decide

README.md or NOTES.md names each of these gaps, unless it says otherwise. I tried each, and it could hurt a user.

- **A save that jumps a format can lose writes.** Write a note at format 2, let `2-to-3` wrongly empty the file, and run `rollback s --to 1 --save-to out`. It succeeds without `--discard-writes`, and deletes the only copy of the note. A bad step is a likely reason to roll back. This is the open question in NOTES.md.
- **A killed save can look finished.** After a kill just before the swap, `out` is whole and writers go on. A second try says `it exists already`, and whoever then uses `--discard-writes` loses the later notes.
- **A saved link can lead to someone else's file.** `l -> ../data/n` reads `n` in the data. In `out`, it read an unrelated `data/n` beside `out`.
- **One absolute link makes a save impossible,** even `ln -s $FORMATGATE_DATA/n l`. If the withdrawn release made it, it has to be mended in a write turn first.
- **A kept format that has lost some files is put back** with no warning, and the whole data is deleted. It's bug 1 with `rm s/kept-1-*/data/notes`, which the gate has no record to detect. README.md says only that the proofs trust this not to happen.
- **A change made in a read turn** is lost to a plain rollback, with no warning.
- **If the folder is replaced during a write turn,** the write lands in the new folder, whatever its format, and exits with 0.
- **Holes take time.** A file of 20 GB that's all one hole kept turns waiting 20 s for a step and 17 s for a save, where `cp -a` took 2 ms. At that rate 1 TB takes a quarter of an hour.
- **Piping a 1 MB `read` into a `write`** hangs until `--wait` runs out.
- **Not named anywhere:** if standard output is a full disk or is closed, a rollback happens and then exits with 101, which isn't among README.md's codes. And under `stty tostop`, a command that only prints is killed, and is said to "use the terminal for input".

### Tried, with nothing wrong

- About 50 spellings of PATH: trailing slashes, `..`, links into the gate's folders, names that aren't UTF-8, 255 and 256 bytes, and tmpfs.
- A save of odd names, modes, owners, extreme times, hard links, ACLs and attributes, compared entry by entry. Also with no capabilities, a strict umask and a limit on file size.
- A disk error at each of about 650 system calls of a rollback that saves, and a kill at each rename, sync and removal. The data was always whole in the folder or in PATH.
- SIGTERM at random moments of an upgrade, and in the copy and the sync of 2 GB. Commands that are stopped and continued, `nohup`, a terminal, and closed descriptors.
- 400 writers at once with four upgrades, a rollback that saves among 40 busy readers, a folder behind a link, and the largest format number.

Not tried: several users, mounts and real power cuts.

## 2027-01-07, a second look, at 9ecb28b

Two more bugs, both seen in the built program on ext4. The code hasn't changed since the review above, so its findings stand, and aren't repeated. The inputs start as they do there.

### 1. A program that joins two folders and goes into the background no longer counts on the first

```sh
formatgate init b --format 1
formatgate join s --name app --reads 1 -- \
  formatgate join b --name app --reads 1 -- sh -c 'sleep 60 &'
formatgate upgrade s --to 2 --steps steps
formatgate upgrade b --to 2 --steps steps
```

- **Right:** both upgrades are blocked by `app`, with 120. It's still running, and the folder never moves to a format that a living participant can't read (SPEC.md, and rule 1 in NOTES.md). README.md shows how to use two folders, and with one `join` the same program does block.
- **Seen:** `b` is blocked, but `s` prints `upgraded from format 1 to 2` and exits with 0. `status s` lists no participant. The program's turns on `s`, asked for in README.md's way, are refused with `its participant has ended`.
- `s` is also upgraded if the outer `join` gets SIGKILL while a worker of the program runs on. README.md says that descriptors 3 to 10 don't reach a command, but not that this costs a registration.

### 2. After a backup is unpacked over the folder, a rollback loses later writes without `--discard-writes`

```sh
write() { formatgate join s --name p --reads 2 --writes 2 -- formatgate write s -- sh -c "$1"; }
formatgate upgrade s --to 2 --steps steps
tar cf backup.tar s
write true
tar xf backup.tar
write 'echo milk > $FORMATGATE_DATA/notes'
formatgate status s
formatgate rollback s --to 1
```

- **Right:** `status` says `(written since)`, and the rollback is refused with 120, by rule 10 in NOTES.md. The gate itself granted that last write turn, after the restore. It is refused if `s` is removed before the backup is unpacked.
- **Seen:** `status` says just `kept: format 1`. The rollback exits with 0, and `notes` is then nowhere.
- A mirror goes wrong too. Run `cp -a s/. mirror` before the write and again after it, and `rollback mirror --to 1` loses the write in the same way.
- It takes a copy from outside the gate, which README.md's proofs trust not to happen. But nothing tells a user how to restore a backup.

### For the owner to decide

I tried each of these, and it could hurt a user. For several users, I gave the files other owners and ran the gate with no capabilities.

Named in README.md, NOTES.md or an earlier ticket:
- **A save loses writes made through a link to beside the data.** Let the step run `mkdir ../blobs; ln -s ../blobs blobs`, which is accepted, and write `$FORMATGATE_DATA/blobs/n` in a turn. `rollback s --to 1 --save-to out` says `saved`, and exits with 0. `out/blobs` dangles, and `n` is nowhere.
- **A rollback during the bad step succeeds, and stops nothing.** While a slow `1-to-2` ran, `rollback s --to 1 --wait 1s` printed `at format 1` and exited with 0. Two seconds later the folder was at 2, with no hold.
- **A newcomer can still leave nobody able to write.** Beside `--reads 1-2 --writes 1`, a newcomer with `--reads 1-3 --writes 1,3 --want 3` stops at 2, where both are refused write turns. Both could write at 1. The report calls only the old one read-only.
- **One user's upgrade takes over another's files.** In a group's folder, another user's files of mode 644 became the upgrader's, so their owner could no longer write them. `forget` then couldn't delete that user's subfolder, and the next step failed with 125.
- **One user's killed upgrade stops the others' upgrades.** If it's killed as it copies, its draft has mode 700, even under a umask of 002. The others get `access is denied`, with 125.
- **`forget` can fail on a full disk,** though it's the way to free one. With that error injected as it writes its ticket, it exits with 125 and deletes nothing.

Not named anywhere:
- **Sticky folders lock users out.** If participants/ and turns/ have mode 1777, another user's ended `join` makes the next `join` fail with 125, and an ended turn does the same to an upgrade. Rule 6 says that the dead hold nobody up, but no page says which modes several users need.
- **A turn ends early if its helper is killed.** After SIGKILL to both `formatgate write` and its `stet-exec` process, a child from Python's `subprocess` ran on. An upgrade went ahead, the child then wrote to the new format, and a plain rollback lost that.
- **A shared folder inside another's data forgets its participants** when the outer one is upgraded. It was then upgraded past a living one.
- **A crowd makes readers give up.** Of 400 at once with `--wait 0s`, on 4 cores, nearly half got 121 and `the roster is locked`, though nobody was suspended. Of 200, 11 did in one run of four. Those who go on waiting in such a crowd can be told on standard error to `end the run that has it`.
- **A copy gives up reserved room.** A file of 64 MB of written zeros, like a database's preallocated log, has no blocks after a step.
- **`init` refuses a new volume** that has only lost+found.

### Tried, with nothing wrong

- What a command inherits: odd arguments and variables, 80,000 arguments, limits, signal masks, an ignored SIGCHLD and `nohup`. The caller's background jobs survive a turn.
- Steps whose output goes to a slow pipe, a file or a full disk, that leave a helper for half a second, or that ask the terminal. A step doesn't take the newcomer's input.
- 25 texts of links, odd names for DIR, STEPS and participants, odd values of `--wait`, and folders 5,000 deep. At a hard limit of 1,024 open files, a step may leave 600 levels, which the next can't copy.
- An SQLite database with a log left by a crash, through a step, a save and a rollback. Root's upgrade of another user's private folder.
- 800 queued writers, which took 16 s where 200 took 1 s, and upgrades among 200 busy readers or about 700 idle participants.

Not tried: processes of different users, mounts and real power cuts.
