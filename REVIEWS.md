# Reviews

## 2027-01-07, at 5ac2b55

Two bugs, both seen in the built program on ext4. Neither is special to `--save-to`. The inputs start from `formatgate init s --format 1`, with a `steps/1-to-2` that just exits with 0.

### 1. A rollback puts back a kept format whose data has gone, and deletes the only whole copy

```sh
echo milk > s/current/data/notes
formatgate upgrade s --to 2 --steps steps
rm -r s/kept-1-*/data    # or move it elsewhere, to free the disk
formatgate status s
formatgate rollback s --to 1
```

- **Right:** the rollback is refused, and `notes` stays. Rule 12 in NOTES.md says that a half-deleted format is never listed or put back, and NOTES.md expects that people remove kept formats by hand. It is refused, with 125, if it's the kept `format` file that has gone.
- **Seen:** `status` lists `kept: format 1`. The rollback prints `rolled back from format 2 to 1` and exits with 0, without `--discard-writes`. `notes` is then nowhere, there's no s/current/data, and turns get a `$FORMATGATE_DATA` that doesn't exist.
- It takes a change by hand. I found no kill or disk error that leaves a format like this.

### 2. A copy fills in holes, and can take 16 times the room

```sh
python3 -c "
f = open('s/current/data/db', 'wb')
for i in range(16384): f.seek(i << 16); f.write(b'x')"
du -h s/current/data/db    # 65M
formatgate upgrade s --to 2 --steps steps
du -h s/current/data/db
```

- **Right:** 65M, as `cp -a` gives. NOTES.md says that the copy keeps holes. Sparse hash files and disk images have scattered blocks like this.
- **Seen:** 1.0G, with no warning, and the live data stays that size. `rollback --save-to out` of such a file also makes an out/db of 1.0G. With one byte in each MiB, 4 MB became 64 MB. The bytes are right.

### For the owner to decide

README.md or NOTES.md names each of these gaps, unless it says otherwise. I tried each, and it could hurt a user.

- **A save that jumps a format can lose writes.** Write a note at format 2, let `2-to-3` wrongly empty the file, and run `rollback s --to 1 --save-to out`. It succeeds without `--discard-writes`, and deletes the only copy of the note. A bad step is a likely reason to roll back. This is the open question in NOTES.md.
- **A killed save can look finished.** After a kill just before the swap, `out` is whole and writers go on. A second try says `it exists already`, and whoever then uses `--discard-writes` loses the later notes.
- **A saved link can lead to someone else's file.** `l -> ../data/n` reads `n` in the data. In `out`, it read an unrelated `data/n` beside `out`.
- **One absolute link makes a save impossible,** even `ln -s $FORMATGATE_DATA/n l`. If the withdrawn release made it, it has to be mended in a write turn first.
- **A kept format that has lost some files is put back** with no warning, and the whole data is deleted. It's bug 1 with `rm s/kept-1-*/data/notes`, which the gate has no record to detect. README.md says only that the proofs trust this not to happen.
- **A change made in a read turn** is lost to a plain rollback, with no warning.
- **If the folder is replaced during a write turn,** the write lands in the new folder, whatever its format, and exits with 0.
- **Holes take time.** A file of 20 GB that's all one hole kept turns waiting 20 s for a step and 17 s for a save, where `cp -a` took 2 ms. At that rate 1 TB takes a quarter of an hour.
- **Piping a 1 MB `read` into a `write`** hangs until `--wait` runs out.
- **Not named anywhere:** if standard output is a full disk or is closed, a rollback happens and then exits with 101, which isn't among README.md's codes. And under `stty tostop`, a command that only prints is killed, and is said to "use the terminal for input".

### Tried, with nothing wrong

- About 50 spellings of PATH: trailing slashes, `..`, links into the gate's folders, names that aren't UTF-8, 255 and 256 bytes, and tmpfs.
- A save of odd names, modes, owners, extreme times, hard links, ACLs and attributes, compared entry by entry. Also with no capabilities, a strict umask and a limit on file size.
- A disk error at each of about 650 system calls of a rollback that saves, and a kill at each rename, sync and removal. The data was always whole in the folder or in PATH.
- SIGTERM at random moments of an upgrade, and in the copy and the sync of 2 GB. Commands that are stopped and continued, `nohup`, a terminal, and closed descriptors.
- 400 writers at once with four upgrades, a rollback that saves among 40 busy readers, a folder behind a link, and the largest format number.

Not tried: several users, mounts and real power cuts.
