# Open questions
- **Should an upgrade succeed if the folder is at its goal, but the roster stays locked?** It exits with 121, after `at format N` and a `failed:` line, since the ticket says to give up that way, and it can't say who is read-only.
- **Should a newcomer foresee that a step can't be run?** It only looks for the step's name, as the ticket says "present". One that isn't executable counts as a step that fails, and can leave the folder partway.

# Rules that must always hold
1. The folder never moves to a format that a living participant can't read, and nobody joins a folder that they can't read.
2. A participant gets a write turn only if it can write the format that the folder has during that turn.
3. Each upgrade step takes effect once and in order, however many newcomers race or die.
4. Nobody sees or loses data to half an upgrade: whatever fails, the folder has the old format and the old data, or the new format and the step's whole result.
5. A write or an upgrade never overlaps another turn.
6. A dead participant holds nobody up, and an upgrade that stops short says where it got to and who or what stopped it.
7. The gate deletes nothing but its own files, and data that a step has replaced.
8. A newcomer never moves the folder to a format that it can't read, when it could have seen that it would be stuck there.
9. An upgrade that's interrupted or gives up leaves one whole format, and its report truly says which.

# Other rules
- A participant that can read a format but not write it doesn't hold up the upgrade to it. The report names those who are left read-only.
- No format is jumped over. Every step is published, so a participant that reads 1 and 3 keeps the folder at 1.
- A newcomer looks ahead again just before it publishes a step, and throws the step's result away if someone who joined during it bars the way on.
- `init` refuses a folder that has no format, but has something in participants/ or turns/. Afterward, the gate ignores what others put beside its own files.
- A command gets its lock as descriptor 10, which it can't write to. It inherits those above that.
- SIGTERM, SIGHUP, SIGINT, SIGQUIT, SIGUSR1 and SIGUSR2 are passed on to the command. At a terminal, `join` doesn't pass on SIGINT and SIGQUIT, since the terminal sends them to both.
- A locked registration that can't be understood is an error, and isn't skipped. An upgrade that it stops still reports how far it got, and a newcomer who can read the folder still joins.
- A command in a turn can't read from the terminal. What it leaves running is killed a second after it ends, and the turn then counts as failed. So does a step.
- A turn or an upgrade inside a turn on the same folder is refused, even with a turn on another folder in between.
- A turn is refused if the folder was moved or replaced while it was waited for. A move during a turn isn't noticed.
- An upgrade refuses data that has a pipe, a socket, a device or a mount in it, or a link that's absolute, climbs out of current/, or has `/./` or `..` after a name. Before Linux 5.8 it can't recognize a bind mount from the same disk, so there the data mustn't have one.
- A step that leaves any of those, in the data or beside it, has failed, and so has one that leaves an entry which the upgrading user can't read. That includes a link such as `a/../b`, though it may stay inside. The `failed:` line names the entry as `data/PATH`.
- The copy keeps modes, times, ACLs, `user.` attributes, hard links and holes. It keeps another user's ownership only if root upgrades. It drops file capabilities, security labels and `chattr` flags without a warning.
- An upgrade to a format that the folder has reached or passed succeeds, and changes no data. But if it finds a copy left over, it first waits for a turn to remove that, and fails if it's inside a turn or can't delete it. It also fails if it can't read the roster.
- An interrupted upgrade ends its step by SIGKILL, with no time to clean up. Its report gives the signal in place of any other obstacle, even a locked roster, and a second signal doesn't cut short the removal of its copy.
- SIGINT interrupts an upgrade even after a script's `&`, but SIGHUP doesn't under `nohup`. A signal that comes before the folder is open ends the gate without a report.
- The copy that an upgrade leaves if another signal kills it stays until the next upgrade. The old data is deleted once a step is published.
- Old data that can't be deleted holds up later steps, until someone removes the draft-ID folder that the report names. That happens if the data has an immutable file, or a folder that the upgrading user can't write.
- A sparse file takes as long to copy as if it were full, unless the disk can clone it: 15 s for 20 GB of holes, while turns wait.
- Joining and taking a turn each write a small file, so both can fail on a full disk. Anyone who may enter participants/ or turns/ can read it, whatever the umask.
- A report has no `read-only:` lines if the roster stayed locked. If something else had stopped the upgrade first, that sets the exit code, and a second `failed:` line tells of the lock.
- A report's pid is that of the `formatgate` process, which passes signals on. If that has ended and something still holds its lock, the report says "left running by" it.
- A process that's suspended keeps its place in the queue.
