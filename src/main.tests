// These tests run the real main on a simulated machine.
import server/scenarios {
  CommandResult, check_all_or_nothing, check_concurrent, read_file, run_command, write_file,
}
import ./samples { example_rules }

const addresses = "id,address\n1,Al 1 High St Ham 12345\n2,Bo 2 High St Rye 12345\n"

fn with_tool(scene: fn()) {
  files: [(Str, [u8])] = [("in", addresses), ("rules", example_rules), ("empty", "id,address\n")]
  scenarios.run(main, autostart: false, files: files, scene)
}

fn refused(exit_code: u8, message: Str) -> CommandResult {
  CommandResult { exit_code, stderr: "addrfit: {message}\n" }
}

test "it writes the fitted directory, the queue and the worksheet" with scenarios {
  with_tool(() => {
    expect run_command("in --rules rules --out out")
      == CommandResult { stdout: "1 fitted, 1 queued for hand editing\n" }
    expect read_file("out/fitted.csv")
      == "id,recipient,building,unit,street,town,spare1\n1,AL,,,1 HIGH ST,HAM 12345,\n"
    queued = `"2","Bo 2 High St Rye 12345","unknown_town",`
      + `"""BO 2 HIGH ST RYE"" doesn't end in a listed town"`
    expect read_file("out/queue.csv") == "\u{feff}id,address,reason,detail\n{queued}\n"
    expect read_file("out/names.csv") == "\u{feff}field,town,name,spelling,queued\n"
  })
}

test "bad input is reported, and nothing is written" with scenarios {
  with_tool(() => {
    write_file("latin1", [u8(0xe9)])
    expect run_command("x --rules rules --out out") == refused(2, "x: no such file or folder")
    expect run_command("in --rules in --out out")
      == refused(2, "in, line 1: expected a heading, such as [fields]")
    expect run_command("rules --rules rules --out out")
      == refused(2, "rules, line 1: the header needs the columns id and address")
    expect run_command("latin1 --rules rules --out out").exit_code == 2
    expect run_command("in --out out").exit_code == 2
    expect read_file("out/fitted.csv") is none
  })
}

test "neither an earlier queue nor an input is overwritten" with scenarios {
  with_tool(() => {
    expect run_command("in --rules rules --out out").exit_code == 0
    write_file("out/queue.csv", "half edited")
    expect run_command("in --rules rules --out out")
      == refused(3, "out is already there: name a new folder")
    expect run_command("in --rules rules --out in")
      == refused(3, "in is already there: name a new folder")
    expect read_file("out/queue.csv") == "half edited" and read_file("in") == addresses
  })
}

test "the working folder is refused, and the user is told what to do" with scenarios {
  with_tool(() => {
    expect run_command("in --rules rules --out .")
      == refused(3, "the output can't go in . itself: name a new folder")
    expect read_file("fitted.csv") is none and read_file("queue.csv") is none
  })
}

test "whatever fails, all three files are written or none is" with scenarios {
  with_tool(() => check_all_or_nothing("in --rules rules --out out"))
}

test "two runs into one folder don't mix their files" with scenarios {
  with_tool(() => {
    check_concurrent("in --rules rules --out out", "empty --rules rules --out out", busy: [
      "in progress",
    ])
  })
}
