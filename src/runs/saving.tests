// Saving and printing, when something fails or stops the run.
import unix
import server/scenarios { check_all_or_nothing, read_file, start_command, write_file }
import ../main { file_names, usual, with_tool }

test "whatever fails, the saved result is the old one or the new one" with scenarios {
  with_tool(() => {
    write_file("out.csv", "last time")
    check_all_or_nothing("{usual} {each("", "--next-book", "--forecast 2")} --out out.csv")
  })
}

test "whenever a signal comes, it ends the run, and leaves the files as they were" with scenarios {
  signal: unix.SignalKind = each(:int, :term, :hup)
  command = "{usual} {each("", "--explain asked", "--next-book", "--forecast 2")} --out out.csv"
  with_tool(() => {
    // Each file operation takes 1 ms, so a signal comes in the middle of every one.
    var delay = 500us, left: Text? = "last time"
    loop {
      write_file("out.csv", "last time")
      names = file_names()
      process = start_command(command)
      if process.wait_for_exit(delay) is some(code) {
        expect code == 0 and left != "last time"
        return
      }

      // The last signal left a new result only if the rename was done or under way by then.
      expect read_file("out.csv") == left
      process.signal(signal)
      expect process.wait_for_exit(100ms) == signal.exit_code()
      expect file_names() == names
      left = read_file("out.csv")
      delay += 1ms
    }
  })
}

test "a reader that goes away ends the tool with 141" with scenarios {
  with_tool(() => {
    process = start_command(usual)
    process.close_output()
    expect process.wait_for_exit(1m) == 141
  })
}
