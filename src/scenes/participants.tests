// Joining, and being listed.
import server/scenarios { run_command }
import ./helpers { failed, pid, printed, start_member, with_folder }

test "a participant is listed until it ends, however it ends" with scenarios {
  with_folder(() => {
    member = start_member("--name old --reads 1-2 --writes 1")
    expect run_command("status shared").stdout
      == "format 1\nparticipant: old (pid {pid(member)}) reads 1-2 and writes 1\n"

    member.signal(each(:term, :int, :kill))
    expect member.wait_for_exit(1s) is not none
    expect run_command("status shared") == printed("format 1\n")
  })
}

test "join runs its command only if it can read the folder" with scenarios {
  with_folder(() => {
    expect run_command("join shared --name old --reads 1 -- exit-7").exit_code == 7
    expect run_command("join shared --name new --reads 2-3 -- exit-7")
      == failed(120, "new reads 2-3, and the folder is at format 1")
  })
}
