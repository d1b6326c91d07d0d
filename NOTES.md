# Rules that must always hold
1. The folder never moves to a format that a living participant can't read, whatever else that has joined, and nobody joins a folder that they can't read.
2. A participant gets a write turn only if it can write the format that the folder has during that turn.
3. Each upgrade step takes effect once and in order, however many newcomers race or die. Only one that a rollback has undone is taken again, and not until `resume`.
4. Whatever fails, is interrupted or dies, even the power, a step or a rollback has happened whole or not at all. Nobody sees or loses data to half of one, the folder is never without its data, and a rollback comes with its hold.
5. A write, an upgrade or a rollback never overlaps another turn.
6. A dead participant holds nobody up.
7. An upgrade or a rollback that stops short, is interrupted or gives up truly reports where the folder is, and who or what stopped it.
8. The gate deletes nothing but its own files, the data that a rollback undoes, and kept formats that it's told to forget.
9. A newcomer never moves the folder to a format that it can't read, when it could have seen that it would be stuck there.
10. Without `--discard-writes`, a rollback never deletes a format that had a write turn, unless it has saved that format.
11. Whatever dies, even the power, a published step can be undone until its format is forgotten. A format that the gate has half deleted is never listed or put back.
12. A rollback copies nothing, and touches nothing outside the folder, except to make the save that `--save-to PATH` asks for. Whatever dies, even the power, it hasn't then happened unless PATH has exactly the data that it replaced. PATH never has just a part, what was there is never changed, and a refused rollback leaves nothing new there.

The limits in README.md name the cases that are known to fall short of these.

# Other rules
Neither SPEC.md nor README.md gives these.

## Participants and turns
- A command can't write to descriptor 10, its lock. Under a `join` inside another `join` or a turn, that's a socket which holds the outer locks as well: writing to it raises SIGPIPE, and reading it lets go of them all. A command in a turn gets only the turn's lock, since it can't outlive its gate.
- `join` takes the descriptor 10 that it's given for an outer lock if `$FORMATGATE_PARTICIPANT` is set, if /proc shows that it's like one, or if /proc can't be read. It then stays open for as long as the participant lives.
- A command in a turn can't read from the terminal. What it or a step leaves running is killed a second after it ends, and it then counts as failed.
- A turn, an upgrade, `rollback`, `resume` or `forget` inside a turn on the same folder is refused, even with a turn on another folder in between.
- A turn is refused if the folder was moved or replaced while it was waited for. A move during a turn isn't noticed.
- A process that's suspended keeps its place in the queue.
- Joining and taking a turn each write a small file, so both can fail on a full disk. Anyone who may enter participants/ or turns/ can read it, whatever the umask.

## Upgrades
- No format is jumped over. Every step is published, so a participant that reads 1 and 3 keeps the folder at 1.
- A newcomer looks ahead again just before it publishes a step, and throws the step's result away if someone who joined during it bars the way on.
- Unlike a newcomer, `upgrade` doesn't check that it may execute a step, so such a step fails with 122.
- An upgrade to a format that the folder has reached or passed succeeds, and changes no data. But if it finds a copy left over, it first waits for a turn to remove that, and fails if it's inside a turn or can't delete it. It also fails if it can't read the roster.
- A locked registration that can't be understood stops an upgrade, but a newcomer who can read the folder still joins.

## Copies
- An upgrade or a save refuses data that has a pipe, a socket, a device or a mount in it, or a link that's absolute, climbs out of current/, or has `/./` or `..` after a name, even if it stays inside. Before Linux 5.8 it can't recognize a bind mount from the same disk, so there the data mustn't have one.
- A step that leaves any of those, in the data or beside it, has failed, and so has one that leaves an entry which the upgrading user can't read. The `failed:` line names the entry as `data/PATH`.
- A copy keeps modes, times, ACLs, `user.` attributes, hard links and holes, and may turn other zeros into holes. It keeps another user's ownership only if root makes it. It drops file capabilities, security labels and `chattr` flags without a warning.

## Rollbacks and kept formats
- A write turn counts from the moment that it's granted, even if its command can't be started or changes nothing. A kept format also counts as written since if a later one has been removed by hand, or if copying over the folder has left it or a later one kept twice.
- A link or the like in place of a kept format, its data folder or its format file counts as a removal by hand. `forget` prints `forgot format N` for what's left of such a format too.
- `rollback`, `resume` and `forget` always wait for their turn before they judge anything, since an upgrade ahead of them may change the answer. A rollback that gets no turn still succeeds if the folder is at its goal.

## Saves
- The gate's own files, where a save is refused, are current/, participants/, turns/, a copy, a kept format, and any name like theirs. Anywhere else in DIR will do. A bind mount of one of those parts isn't recognized.
- A save needs to read PATH's parent as well as to write there. A link at PATH counts as existing, even if it leads nowhere.
- A save fails on a disk that refuses the data's links or attributes, or takes two of its names for one. A disk that quietly rounds times or ignores modes isn't noticed.
- A rollback that's blocked, gives up or is interrupted after it has begun to save removes its copy. If it can't, it names that on standard error.

## Leftovers
- The copy that a killed upgrade leaves stays until the next upgrade, rollback or `forget`. So does what a killed rollback or `forget` was deleting.
- Undone or forgotten data can't be deleted if it has an immutable file, or a folder that the user can't write. It then holds up later steps, but not rollbacks, until someone removes what the report names. A rollback that went back but can't delete the undone data says both, and exits with 125.
- `forget` goes on past a format that it can't delete. That one is no longer kept, but gets no `forgot` line, and the next `forget` tries it again.

## Signals
- SIGTERM, SIGHUP, SIGINT, SIGQUIT, SIGUSR1 and SIGUSR2 are passed on to the command. At a terminal, `join` doesn't pass on SIGINT and SIGQUIT, since the terminal sends them to both.
- An interrupted upgrade ends its step by SIGKILL, with no time to clean up. A second signal doesn't cut short the removal of its copy.
- SIGINT interrupts an upgrade even after a script's `&`, but SIGHUP doesn't under `nohup`. A signal that comes before the folder is open ends the gate without a report.

## Reports
- A signal is reported in place of any other obstacle, even a locked roster.
- A report has no `read-only:` lines if the roster stayed locked, and the exit code is 121 even at the goal. If something else had stopped the work first, that sets the exit code, and a second `failed:` line tells of the lock.
- An upgrade that a rollback undoes before it has reported says `failed: held by a rollback`.
- A report's pid is that of the `formatgate` process, which passes signals on. If that has ended and something still holds its lock, the report says "left running by" it.
