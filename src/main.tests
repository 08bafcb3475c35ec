// These tests run the real main on a simulated machine, which starts with the files of example/.
import server/scenarios {
  CommandResult, check_all_or_nothing, check_concurrent, read_file, run_command, write_file,
}

const example: [(Str, [u8])] = embed "../example/"
const usual = "harbor pine --policy policy.json --out maps"

fn with_example(scene: fn()) { scenarios.run(main, autostart: false, files: example, scene) }

fn lines_of(path: Str) -> List<Text> {
  text = read_file(path) else panic("the file was written")
  text.lines().map(line => copy line)
}

test "the example's addresses are routed" with scenarios {
  with_example(() => {
    expect run_command(usual) == CommandResult {}
    lines = lines_of("maps/postfix/virtual")
    expect lines.has("john.smith@pine.example\tjohn.smith@harborpine.example")
    expect lines.has("jsmith@harbor.example\tjohn.a.smith@harborpine.example")
    expect lines.has("jw@pinelabs.example\tjuergen.weiss@harborpine.example")
    expect lines.has("ceo@harbor.example\tsiobhan.obrien@harborpine.example")
  })
}

test "the other tables and both sheets are saved" with scenarios {
  with_example(() => {
    expect run_command(usual) == CommandResult {}
    dewi = "dewi@harborpine.example"
    expect lines_of("maps/postfix/domains").has("pinelabs.example\tOK")
    expect lines_of("maps/postfix/mailboxes").has("{dewi}\tharborpine.example/dewi/")
    expect lines_of("maps/postfix/sender_canonical").has("dewi@pine.example\t{dewi}")
    expect lines_of("maps/addresses.csv").count(line => line.contains(dewi)) == 1
    expect lines_of("maps/list_reach.csv").count(line => line.contains(dewi)) == 3
  })
}

test "mistakes in several files are reported together, and nothing is written" with scenarios {
  with_example(() => {
    write_file("harbor/lists.csv", "address,members\n")
    write_file("pine/forwards.csv", "address,targets\nx@pine.example,y\n")
    expect run_command(usual) == CommandResult {
      exit_code: 1,
      stderr: "mailmaps: harbor/lists.csv: there's no column named aliases\n"
        + "mailmaps: pine/forwards.csv: line 2: \"y\" isn't a mail address\n",
    }

    expect read_file("maps/postfix/virtual") is none
  })
}

test "employees between two ditto marks stop the run" with scenarios {
  with_example(() => {
    staff = """
      address,given,middle,family,started,aliases,dept
      bo@pine.example,Bo,,Ng,,,"
      cy@pine.example,Cy,,Oh,,,Sales, East
      di@pine.example,Di,,Po,,,"
      """
    write_file("pine/staff.csv", staff)
    write_file("pine/lists.csv", "address,aliases,members\nsales@pine.example,,\n")
    write_file("pine/forwards.csv", "address,targets\n")
    expect run_command(usual) == CommandResult {
      exit_code: 1,
      stderr: "mailmaps: pine/staff.csv: line 2: a cell has a line break, an @ and a comma, so a "
        + "stray quote mark may have joined rows. If the cell was meant, take out its line breaks "
        + "or its commas\n",
    }

    expect read_file("maps/postfix/virtual") is none
  })
}

test "an escape character in a middle name that no pattern uses stops the run" with scenarios {
  with_example(() => {
    write_file("policy.json", lines_of("policy.json").join("\n").replace(`{m}`, "x"))
    staff = lines_of("pine/staff.csv") + ["eve@pine.example,Eve,X\u{1b}[2J,Ito,,"]
    write_file("pine/staff.csv", staff.join("\n"))
    expect run_command(usual) == CommandResult {
      exit_code: 1,
      stderr: `mailmaps: pine/staff.csv: line 6: the name "X\x1b[2J" has a control character`
        + "\n",
    }

    expect read_file("maps/addresses.csv") is none
  })
}

test "a mistake in the policy is reported under its name" with scenarios {
  with_example(() => {
    write_file("policy.json", `{"domain": "a b", "companies": {}, "person_patterns": ["x"]}`)
    expect run_command(usual)
      == CommandResult { exit_code: 1, stderr: "mailmaps: policy.json: \"a b\" isn't a domain\n" }
  })
}

test "a member whose address would go to an employee stops the run" with scenarios {
  with_example(() => {
    write_file("pine/forwards.csv", "address,targets\npay@pine.example,Dewi@HarborPine.example\n")
    expect run_command(usual) == CommandResult {
      exit_code: 1,
      stderr: "mailmaps: the forward pay@pine.example goes to dewi@harborpine.example, "
        + "which is in neither directory\n",
    }

    expect read_file("maps/postfix/virtual") is none
  })
}

test "a forward that reaches nobody gets a warning, and no line" with scenarios {
  with_example(() => {
    write_file("pine/forwards.csv", "address,targets\nx@pine.example,x@pine.example\n")
    expect run_command(usual) == CommandResult {
      stderr: "mailmaps: warning: the forward x@pine.example reaches nobody, "
        + "so its mail will be refused\n",
    }

    expect not lines_of("maps/postfix/virtual").any(line => line.contains("x@pine.example"))
  })
}

test "with no forwards for them, postmaster and abuse each get a warning" with scenarios {
  with_example(() => {
    write_file("harbor/forwards.csv", "address,targets\nceo@harbor.example,x@out\n")
    write_file("pine/forwards.csv", "address,targets\n")
    advice = "reaches nobody, so its mail will be refused: add a forward from it to someone"
    expect run_command(usual) == CommandResult {
      stderr: "mailmaps: warning: postmaster@harborpine.example {advice}\n"
        + "mailmaps: warning: abuse@harborpine.example {advice}\n",
    }

    expect lines_of("maps/postfix/virtual").has("ceo@harbor.example\tx@out")
  })
}

test "a forward may have a reserved word in the new domain, and may be a target" with scenarios {
  with_example(() => {
    write_file("harbor/forwards.csv", "address,targets\nceo@harbor.example,x@out\n")
    forwards = """
      address,targets
      Postmaster@HarborPine.example,dewi@pine.example
      abuse@harborpine.example,postmaster@harborpine.example
      """
    write_file("pine/forwards.csv", forwards)
    expect run_command(usual) == CommandResult {}
    for address in ["postmaster@harborpine.example", "abuse@harborpine.example"] {
      expect lines_of("maps/postfix/virtual").has("{address}\tdewi@harborpine.example")
      expect lines_of("maps/notices/dewi.txt").has("    {address} (a forward)")
    }
  })
}

test "a missing file is an error" with scenarios {
  with_example(() => {
    expect run_command("harbor pine --policy nowhere --out maps")
      == CommandResult { exit_code: 2, stderr: "mailmaps: nowhere: no such file or folder\n" }
  })
}

test "a folder that has files in it is left alone" with scenarios {
  with_example(() => {
    before = lines_of("pine/staff.csv")
    expect run_command("harbor pine --policy policy.json --out pine").exit_code == 3
    expect lines_of("pine/staff.csv") == before
    expect read_file("pine/postfix/virtual") is none
  })
}

test "two runs into one folder act as if one ran after the other" with scenarios {
  with_example(() => check_concurrent(usual, usual, busy: ["busy"]))
}

test "whatever fails, the output is whole or absent" with scenarios {
  with_example(() => check_all_or_nothing(usual))
}
