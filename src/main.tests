// These tests run the real main on a simulated machine.
import json
import server/scenarios {
  CommandResult, check_all_or_nothing, check_concurrent, read_file, run_command, write_file,
}

const example: [(Str, [u8])] = embed "../example/"
const example_run = "harbor pine --policy policy.json --out maps"
const plain_run = "a b --policy policy.json --out maps"
const later_run = "a b --policy policy.json --out maps --previous last.csv"
const skipping_run = "a b --policy policy.json --out maps --skip-unknown"

const one_pattern = `"person_patterns": ["{given}.{family}"]`
const full_names = `"person_patterns": ["{given}.{family}", "{given}.{family}{n}"]`

const announced_reason = "which is in neither directory: "
  + "an earlier run gave it out, and members go by their old addresses"

const sales_skips_bo =
  "mailmaps: warning: the list sales@a.example skips bo@a.example, which is in neither directory\n"

// A policy for Ash, at a.example, and `second_company`, at b.example.
fn write_policy(domain: Str, settings: Str = full_names, second_company: Str = "Birch") {
  companies =
    `"companies": {"Ash": ["a.example"], ` + json.quote(second_company) + `: ["b.example"]}`
  reserved = `"reserved": ["abuse", "postmaster"]`
  write_file("policy.json", "\{\"domain\": \"{domain}\", {companies}, {reserved}, {settings}}")
}

fn write_company(folder: Str, staff: Str = "", lists: Str = "", forwards: Str = "") {
  write_file("{folder}/staff.csv", "address,given,middle,family,started,aliases\n{staff}")
  write_file("{folder}/lists.csv", "address,aliases,members\n{lists}")
  write_file("{folder}/forwards.csv", "address,targets\n{forwards}")
}

fn write_last_sheet(rows: [Str]) {
  write_file("last.csv", "old address,new address,kind\n{rows.join("\n")}\n")
}

fn with_example(scene: fn()) { scenarios.run(main, autostart: false, files: example, scene) }

fn with_empty_disk(scene: fn()) { scenarios.run(main, autostart: false, scene: scene) }

// Ann is at Ash and Cy is at Birch. Ann answers for postmaster and abuse, so they get no warning.
fn with_ann_and_cy(lists: Str = "", forwards: Str = "", scene: fn()) {
  with_empty_disk(() => {
    write_policy("n.example")
    required = "postmaster@n.example,ann@a.example\nabuse@n.example,ann@a.example"
    write_company("a", "ann@a.example,Ann,,Lee,2019-03-01,", lists, required)
    write_company("b", "cy@b.example,Cy,,Fox,2020-05-04,", forwards: forwards)
    scene()
  })
}

fn lines_of(path: Str) -> List<Text> {
  text = read_file(path) else panic("the file was written")
  text.lines().map(line => copy line)
}

fn changes_printed(command: Str) -> List<Text> {
  outcome = run_command(command)
  expect outcome.exit_code == 0
  outcome.stdout.lines().map(line => copy line)
}

// The run has to print just these mistakes, and write nothing.
fn expect_refusal(command: Str, messages: [Text]) {
  stderr = messages.map(message => "mailmaps: {message}\n").join("")
  expect run_command(command) == CommandResult { exit_code: 1, stderr }
  expect read_file("maps/postfix/virtual") is none and read_file("maps/addresses.csv") is none
}

// A first run.

test "the example's addresses are routed" with scenarios {
  with_example(() => {
    expect run_command(example_run) == CommandResult {}
    lines = lines_of("maps/postfix/virtual")
    expect lines.has("john.smith@pine.example\tjohn.smith@harborpine.example")
    expect lines.has("jsmith@harbor.example\tjohn.a.smith@harborpine.example")
    expect lines.has("jw@pinelabs.example\tjuergen.weiss@harborpine.example")
    expect lines.has("ceo@harbor.example\tsiobhan.obrien@harborpine.example")
  })
}

test "the other tables and both sheets are saved" with scenarios {
  with_example(() => {
    expect run_command(example_run) == CommandResult {}
    dewi = "dewi@harborpine.example"
    expect lines_of("maps/postfix/domains").has("pinelabs.example\tOK")
    expect lines_of("maps/postfix/mailboxes").has("{dewi}\tharborpine.example/dewi/")
    expect lines_of("maps/postfix/sender_canonical").has("dewi@pine.example\t{dewi}")
    expect lines_of("maps/addresses.csv").count(line => line.contains(dewi)) == 1
    expect lines_of("maps/list_reach.csv").count(line => line.contains(dewi)) == 3
  })
}

test "a forward may have a reserved word in the new domain, and may be a target" with scenarios {
  with_example(() => {
    write_file("harbor/forwards.csv", "address,targets\nceo@harbor.example,x@out\n")
    forwards = """
      address,targets
      Postmaster@HarborPine.example,dewi@pine.example
      abuse@harborpine.example,postmaster@harborpine.example
      """
    write_file("pine/forwards.csv", forwards)
    expect run_command(example_run) == CommandResult {}
    for address in ["postmaster@harborpine.example", "abuse@harborpine.example"] {
      expect lines_of("maps/postfix/virtual").has("{address}\tdewi@harborpine.example")
      expect lines_of("maps/notices/dewi.txt").has("    {address} (a forward)")
    }
  })
}

// Input that's missing or has mistakes.

test "a missing file is an error" with scenarios {
  with_example(() => {
    expect run_command("harbor pine --policy nowhere --out maps")
      == CommandResult { exit_code: 2, stderr: "mailmaps: nowhere: no such file or folder\n" }
  })
}

test "a missing sheet is an error" with scenarios {
  with_example(() => {
    expect run_command("{example_run} --previous nowhere")
      == CommandResult { exit_code: 2, stderr: "mailmaps: nowhere: no such file or folder\n" }
  })
}

test "mistakes in several files are reported together, and nothing is written" with scenarios {
  with_example(() => {
    write_file("harbor/lists.csv", "address,members\n")
    write_file("pine/forwards.csv", "address,targets\nx@pine.example,y\n")
    expect_refusal(example_run, [
      "harbor/lists.csv: there's no column named aliases",
      "pine/forwards.csv: line 2: \"y\" isn't a mail address",
    ])
  })
}

test "a mistake in the policy is reported under its name" with scenarios {
  with_example(() => {
    write_file("policy.json", `{"domain": "a b", "companies": {}, "person_patterns": ["x"]}`)
    expect_refusal(example_run, ["policy.json: \"a b\" isn't a domain"])
  })
}

test "the sheet's mistakes are reported under its name, along with the policy's" with scenarios {
  with_empty_disk(() => {
    write_company("a")
    write_company("b")
    write_last_sheet(["ann@a.example,ann@a.example,person"])
    write_policy("n.example")
    expect_refusal(later_run, [
      "last.csv: line 2: the new address ann@a.example isn't in n.example",
    ])

    write_last_sheet(["ann,ann@a.example,person"])
    write_policy("a b")
    expect_refusal(later_run, [
      "policy.json: \"a b\" isn't a domain",
      "last.csv: line 2: \"ann\" isn't a mail address",
    ])
  })
}

test "employees between two ditto marks stop the run" with scenarios {
  with_example(() => {
    staff = """
      address,given,middle,family,started,aliases,dept
      bo@pine.example,Bo,,Ng,,,"
      cy@pine.example,Cy,,Oh,,,Sales, East
      di@pine.example,Di,,Po,,,"
      """
    write_file("pine/staff.csv", staff)
    write_file("pine/lists.csv", "address,aliases,members\nsales@pine.example,,\n")
    write_file("pine/forwards.csv", "address,targets\n")
    expect_refusal(example_run, [
      "pine/staff.csv: line 2: a cell has a line break, an @ and a comma, so a "
        + "stray quote mark may have joined rows. If the cell was meant, take out its line breaks "
        + "or its commas",
    ])
  })
}

test "an escape character in a middle name that no pattern uses stops the run" with scenarios {
  with_example(() => {
    write_file("policy.json", lines_of("policy.json").join("\n").replace(`{m}`, "x"))
    staff = lines_of("pine/staff.csv") + ["eve@pine.example,Eve,X\u{1b}[2J,Ito,,"]
    write_file("pine/staff.csv", staff.join("\n"))
    expect_refusal(example_run, [
      `pine/staff.csv: line 6: the name "X\x1b[2J" has a control character`,
    ])
  })
}

// Collisions.

test "namesakes are served by their start dates, and then their old addresses" with scenarios {
  with_empty_disk(() => {
    patterns = `["{given}.{family}", "{given}.{m}.{family}", "{given}.{family}{n}"]`
    write_policy("n.example", `"person_patterns": ` + patterns)
    staff = [
      "a@a.example,Ann,,Lee,,",
      "b@a.example,Ann,May,Lee,2020-01-01,",
      "d@a.example,ANN,,LEE,2019-12-31,",
    ]
    write_company("a", staff.join("\n"))
    write_company("b", "c@b.example,Ann,,Lée,2019-12-31,")
    write_last_sheet([])
    expect changes_printed(later_run) == [
      "a@a.example: none -> ann.lee3@n.example",
      "b@a.example: none -> ann.m.lee@n.example",
      "c@b.example: none -> ann.lee@n.example",
      "d@a.example: none -> ann.lee2@n.example",
    ]
  })
}

test "first choices come before fallbacks, and people before lists" with scenarios {
  with_empty_disk(() => {
    patterns = `["{g}{family}", "{g}{m}{family}", "{g}{family}{n}"]`
    write_policy("n.example", `"person_patterns": ` + patterns)
    staff = "al@a.example,Al,,Lee,2001-01-01,\nann@a.example,Ann,Bo,Lee,2002-01-01,"
    write_company("a", staff, "alee@a.example,,al@a.example")
    write_company("b", "ab@b.example,Amy,,Blee,2025-01-01,\nbuse@b.example,Ali,,Buse,,")
    write_last_sheet([])
    expect changes_printed(later_run) == [
      "ab@b.example: none -> ablee@n.example",
      "al@a.example: none -> alee@n.example",
      "alee@a.example: none -> alee-ash@n.example",
      "ann@a.example: none -> alee2@n.example",
      "buse@b.example: none -> abuse2@n.example",
    ]
  })
}

test "a namesake who has no other pattern to try stops the run" with scenarios {
  with_empty_disk(() => {
    write_policy("n.example", one_pattern)
    write_company("a", "ann@a.example,Ann,,Lee,2020-01-01,")
    write_company("b", "al@b.example,Ann,,Lee,2001-01-01,")
    expect_refusal(plain_run, ["no pattern gives Ann Lee <ann@a.example> a free address"])
  })
}

// Spelling.

test "people's and lists' names are spelled, but only the parts that a pattern uses"
    with scenarios {
  with_empty_disk(() => {
    write_policy("n.example", one_pattern + `, "substitutions": {"ü": "ue", "ün": "un", "ß": "ss"}`)
    staff = "jw@a.example,JÜRGEN,李,Weiß,,\nso@a.example,Siobhán,,O’Brien–St. John,,"
    write_company("a", staff, "r&d@a.example,,jw@a.example")
    write_company("b", "gm@b.example,Günter,,Ek,,")
    write_last_sheet([])
    expect changes_printed(later_run) == [
      "gm@b.example: none -> gunter.ek@n.example",
      "jw@a.example: none -> juergen.weiss@n.example",
      "r&d@a.example: none -> rd@n.example",
      "so@a.example: none -> siobhan.obrien-st.john@n.example",
    ]
  })
}

test "a company's name may have a no-break space" with scenarios {
  with_empty_disk(() => {
    write_policy("n.example", second_company: "Birch\u{a0}Labs")
    write_company("a", "ann@a.example,Ann,,Lee,,", "all@a.example,,ann@a.example")
    write_company("b", "bng@b.example,Bo,,Ng,,", "all@b.example,,bng@b.example")
    write_last_sheet([])
    expect changes_printed(later_run) == [
      "all@a.example: none -> all@n.example",
      "all@b.example: none -> all-birchlabs@n.example",
      "ann@a.example: none -> ann.lee@n.example",
      "bng@b.example: none -> bo.ng@n.example",
    ]
  })
}

test "a substitution doesn't match a letter that has a further accent" with scenarios {
  with_empty_disk(() => {
    substitutions = `"\u1ecd": "or", "\u1ecd\u0300": "aw", "र": "r", "\u093e": "a", "म": "m"`
    write_policy("n.example", "{full_names}, \"substitutions\": \{{substitutions}}")
    staff = [
      "ba@a.example,B\u{1ecd}\u{301}la,,Ade,,",
      "bo@a.example,B\u{1ed9}la,,Oke,,",
      "bu@a.example,Bo\u{323}la,,Uba,,",
      "by@a.example,B\u{1ecd}\u{300}la,,Yar,,",
    ]
    write_company("a", staff.join("\n"))
    write_company("b", "rk@b.example,राम,,Kumar,,")
    write_last_sheet([])
    expect changes_printed(later_run) == [
      "ba@a.example: none -> bola.ade@n.example",
      "bo@a.example: none -> bola.oke@n.example",
      "bu@a.example: none -> borla.uba@n.example",
      "by@a.example: none -> bawla.yar@n.example",
      "rk@b.example: none -> ram.kumar@n.example",
    ]
  })
}

test "a letter that can't be spelled is shown with all its accents" with scenarios {
  with_empty_disk(() => {
    write_policy("n.example", full_names + `, "substitutions": {"ɔ": "o"}`)
    letter = "ɔ\u{303}\u{301}"
    write_company("a", "k@a.example,K{letter}fi,,Ade,,")
    write_company("b")
    write_last_sheet([])
    expect_refusal(later_run, [
      "the policy needs a substitution for \"{letter}\", to spell \"K{letter}fi\"",
    ])
  })
}

// Keeping the addresses that earlier runs gave out.

test "the README's second run skips Pine's John Smith" with scenarios {
  with_example(() => {
    expect run_command(example_run) == CommandResult {}
    staff = lines_of("pine/staff.csv").filter(line => not line.starts_with("John.Smith@"))
    write_file("pine/staff.csv", staff.join("\n"))
    joined = lines_of("harbor/staff.csv") + ["js@harbor.example,John,,Smith,,"]
    write_file("harbor/staff.csv", joined.join("\n"))
    second_run = "harbor pine --policy policy.json --out maps2 --previous maps/addresses.csv"
    expect run_command("{second_run} --skip-unknown") == CommandResult {
      stdout: "john.smith@pine.example: john.smith@harborpine.example -> none\n"
        + "js@harbor.example: none -> john.smith2@harborpine.example\n",
      stderr: "mailmaps: warning: the list sales@pine.example skips john.smith@pine.example, "
        + "which is in neither directory\n",
    }
  })
}

test "addresses stay through three runs, as staff join, leave and come back" with scenarios {
  with_empty_disk(() => {
    write_policy("n.example")
    write_company("a", "ann@a.example,Ann,,Lee,2020-01-01,")
    write_company("b", "al@b.example,Ann,,Lee,2001-01-01,\ncy@b.example,Bo,,Ng,2026-12-01,")
    write_file(
      "last.csv",
      "\u{feff}old address,new address,kind,name,company,collision\r\n"
        + `"ann@a.example","ann.lee@n.example","person","Ann Lee","Ash",""`
        + "\r\n"
        + `"bo@a.example","bo.ng@n.example","person","Bo Ng","Ash",""`
        + "\r\n",
    )
    expect changes_printed(later_run) == [
      "al@b.example: none -> ann.lee2@n.example",
      "bo@a.example: bo.ng@n.example -> none",
      "cy@b.example: none -> bo.ng2@n.example",
    ]

    staff = "ann@a.example,Ann,,Roy,2020-01-01,\n+di@a.example,Bo,,Ng,1999-01-01,\n"
    write_company("a", staff)
    expect changes_printed("a b --policy policy.json --out maps2 --previous maps/addresses.csv")
      == ["+di@a.example: none -> bo.ng3@n.example"]

    write_policy("n.example", `"person_patterns": ["{g}{family}"]`)
    write_company("a", staff + "BO@a.example,Robert,,Ng,,")
    expect changes_printed("a b --policy policy.json --out maps3 --previous maps2/addresses.csv")
      == ["bo@a.example: none -> bo.ng@n.example"]
  })
}

test "a new main address and a new merger leave their earlier addresses taken" with scenarios {
  with_empty_disk(() => {
    merger = `"mergers": {"everyone": ["all@a.example", "all@b.example"]}`
    write_policy("n.example", "{full_names}, {merger}")
    write_company("a", "ann.roy@a.example,Ann,,Roy,,ann@a.example", "all@a.example,,ann@a.example")
    lists = "all@b.example,,al@b.example\nall-birch@b.example,,al@b.example"
    write_company("b", "al@b.example,Ann,,Lee,,", lists)
    write_last_sheet([
      "all@b.example,all-birch@n.example,list",
      "ann@a.example,ann.lee@n.example,person",
      "all@a.example,all@n.example,list",
    ])
    expect changes_printed(later_run) == [
      "al@b.example: none -> ann.lee2@n.example",
      "all-birch@b.example: none -> all-birch-birch@n.example",
      "all@a.example: all@n.example -> everyone@n.example",
      "all@b.example: all-birch@n.example -> everyone@n.example",
      "ann.roy@a.example: none -> ann.roy@n.example",
      "ann@a.example: ann.lee@n.example -> none",
    ]
  })
}

test "in a kept domain, a leaver's old address is retired, but a merger's isn't" with scenarios {
  with_empty_disk(() => {
    patterns = `"person_patterns": ["{given}", "{given}.{family}", "{given}{n}"]`
    write_policy("a.example", patterns + `, "mergers": {"sales": ["sales@b.example"]}`)
    write_company("a", "ann@a.example,Ann,,Lee,,", forwards: "bo.ng@a.example,ann@a.example")
    write_company("b", "bo@b.example,Bo,,Ng,,", "sales@b.example,,bo@b.example")
    write_last_sheet([
      "ann@a.example,ann@a.example,person",
      "bo@a.example,bo.ng@a.example,person",
      "sales@a.example,sales@a.example,list",
      "sales@b.example,sales@a.example,list",
    ])
    expect changes_printed(later_run) == [
      "bo@a.example: bo.ng@a.example -> none",
      "bo@b.example: none -> bo2@a.example",
      "sales@a.example: sales@a.example -> none",
    ]
  })
}

test "an address that's changed by hand is kept, and an earlier row holds the former"
    with scenarios {
  with_empty_disk(() => {
    write_policy("n.example")
    write_company("a", "ann@a.example,Ann,,Lee,2020-01-01,")
    write_company("b", "al@b.example,Ann,,Lee,2001-01-01,")
    edited = "Kind;New Address;Old Address;note\r\n"
      + "Person;Annie@N.example;ann@a.example;her wish\r\n"
      + "earlier;ann.lee@n.example;ann@a.example;\r\n"
    write_file("last.csv", edited)
    expect changes_printed(later_run) == ["al@b.example: none -> ann.lee2@n.example"]
  })
}

test "a slash in a kept address doesn't name another folder" with scenarios {
  (local, name) = each(("john.smith/", "john.smith%2F"), ("/./x", "%2F.%2Fx"))
  with_example(() => {
    address = "{local}@harborpine.example"
    write_last_sheet(["dewi@pine.example,{address},person"])
    expect run_command("{example_run} --previous last.csv").exit_code == 0
    expect lines_of("maps/postfix/mailboxes").has("{address}\tharborpine.example/{name}/")
    expect lines_of("maps/notices/{name}.txt").has("    {address}")
  })
}

test "lists that shared an address can't just be parted" with scenarios {
  with_empty_disk(() => {
    write_policy("n.example")
    write_company("a", "ann@a.example,Ann,,Lee,,", "sales@a.example,,ann@a.example")
    write_company("b", lists: "sales@b.example,,x@out.example")
    write_last_sheet([
      "ann@a.example,ann.lee@n.example,person",
      "sales@a.example,sales@n.example,list",
      "sales@b.example,sales@n.example,list",
    ])
    expect_refusal(later_run, [
      "sales@n.example can't go on reaching the list sales@b.example, "
        + "since it also belongs to the list sales@a.example",
    ])
  })
}

test "a retired address can't become an alias" with scenarios {
  with_empty_disk(() => {
    write_policy("a.example")
    write_company("a", "cy@a.example,Cy,,Oh,,Bo.Ng@a.example")
    write_company("b")
    write_last_sheet(["bo@b.example,bo.ng@a.example,retired"])
    expect_refusal(later_run, [
      "bo.ng@a.example is retired, so it can't belong to Cy Oh <cy@a.example>",
    ])
  })
}

test "someone's earlier address can't become a forward" with scenarios {
  with_empty_disk(() => {
    write_policy("n.example")
    write_company("a", "ann@a.example,Ann,,Roy,,\nbo@a.example,Bo,,Ng,,")
    write_company("b", forwards: "ann.lee@n.example,bo@a.example")
    write_last_sheet([
      "ann@a.example,ann.roy@n.example,person",
      "ann@a.example,ann.lee@n.example,earlier",
    ])
    expect_refusal(later_run, [
      "ann.lee@n.example can't go on reaching Ann Roy <ann@a.example>, "
        + "since it also belongs to the forward ann.lee@n.example",
    ])
  })
}

// Members and targets that are skipped.

test "a list skips a member who has left, but only with the option" with scenarios {
  with_ann_and_cy("sales@a.example,,ann@a.example bo@a.example", scene: () => {
    expect_refusal(plain_run, [
      "the list sales@a.example goes to bo@a.example, which is in neither directory",
    ])

    expect run_command(skipping_run) == CommandResult { stderr: sales_skips_bo }
    expect lines_of("maps/postfix/virtual").has("sales@n.example\tann.lee@n.example")
    expect lines_of("maps/list_reach.csv")[1..]
      == [`"sales@a.example","sales@n.example","ann.lee@n.example","Ann Lee","Ash","as before"`]
  })
}

test "a forward skips a target in any case, and keeps an outside one" with scenarios {
  forwards = "tips@b.example,cy@b.example BO@A.example pat@out.example"
  with_ann_and_cy(forwards: forwards, scene: () => {
    expect run_command(skipping_run) == CommandResult {
      stderr: "mailmaps: warning: the forward tips@b.example skips bo@a.example, "
        + "which is in neither directory\n",
    }

    expect lines_of("maps/postfix/virtual").has("tips@b.example\tcy.fox@n.example, pat@out.example")
  })
}

test "a list that skips its only member is treated as an empty one" with scenarios {
  with_ann_and_cy("sales@a.example,,bo@a.example", scene: () => {
    expect run_command(skipping_run) == CommandResult {
      stderr: sales_skips_bo
        + "mailmaps: warning: the list sales@a.example reaches nobody, so its mail will be refused\n",
    }

    expect not lines_of("maps/postfix/virtual").any(line => line.contains("sales@"))
  })
}

test "a later run skips a leaver, and prints that they've gone" with scenarios {
  with_ann_and_cy("sales@a.example,,ann@a.example bo@a.example", scene: () => {
    write_last_sheet([
      "ann@a.example,ann.lee@n.example,person",
      "bo@a.example,bo.ng@n.example,person",
      "sales@a.example,sales@n.example,list",
    ])
    expect run_command("{later_run} --skip-unknown") == CommandResult {
      stdout: "bo@a.example: bo.ng@n.example -> none\ncy@b.example: none -> cy.fox@n.example\n",
      stderr: sales_skips_bo,
    }
  })
}

test "a person and a list pass over skipped addresses, and the sheet says why" with scenarios {
  with_empty_disk(() => {
    write_policy("a.example")
    write_company(
      "a",
      "ann@a.example,Ann,,Lee,,",
      "sales@a.example,,ann@a.example bo.ng@a.example",
      "tips@a.example,ann@a.example Press@a.example",
    )
    write_company("b", "bng@b.example,Bo,,Ng,,", "press@b.example,,bng@b.example")
    write_last_sheet([])
    expect changes_printed("{later_run} --skip-unknown") == [
      "ann@a.example: none -> ann.lee@a.example",
      "bng@b.example: none -> bo.ng2@a.example",
      "press@b.example: none -> press-birch@a.example",
      "sales@a.example: none -> sales@a.example",
    ]
    expect lines_of("maps/addresses.csv").filter(line => line.contains("bo.ng@")) == [
      `"bng@b.example","bo.ng2@a.example","person","Bo Ng","Birch",`
        + `"bo.ng@a.example is a skipped address that a list or forward still names"`,
    ]
  })
}

test "a merger can't be named as a skipped address is" with scenarios {
  with_empty_disk(() => {
    merger = `"mergers": {"team": ["sales@a.example", "sales@b.example"]}`
    write_policy("a.example", "{full_names}, {merger}")
    write_company("a", "ann@a.example,Ann,,Lee,,", "sales@a.example,,ann@a.example team@a.example")
    write_company("b", "bng@b.example,Bo,,Ng,,", "sales@b.example,,bng@b.example")
    expect_refusal(skipping_run, [
      "a merger needs another name: "
        + "team@a.example is a skipped address that a list or forward still names",
    ])
  })
}

// Members, targets and merged lists that are refused.

test "a member whose address would go to an employee stops the run" with scenarios {
  with_example(() => {
    write_file("pine/forwards.csv", "address,targets\npay@pine.example,Dewi@HarborPine.example\n")
    expect_refusal(example_run, [
      "the forward pay@pine.example goes to dewi@harborpine.example, "
        + "which is in neither directory",
    ])
  })
}

test "a member who's named by their announced address stops the run" with scenarios {
  command = each("{later_run} --skip-unknown", "{later_run}")
  with_empty_disk(() => {
    write_policy("a.example")
    write_company("a", "ann@a.example,Ann,,Lee,,", "sales@a.example,,ann@a.example bo.ng@a.example")
    write_company("b", "bng@b.example,Bo,,Ng,,")
    write_last_sheet([
      "ann@a.example,ann.lee@a.example,person",
      "bng@b.example,bo.ng@a.example,person",
      "sales@a.example,sales@a.example,list",
    ])
    expect_refusal(command, [
      "the list sales@a.example goes to bo.ng@a.example, {announced_reason}",
    ])

    // Once he has left, the address is retired, and can be skipped.
    write_company("b")
    outcome = run_command("{later_run} --skip-unknown")
    expect (outcome.exit_code, outcome.stdout) == (0, "bng@b.example: bo.ng@a.example -> none\n")
    expect outcome.stderr.contains("the list sales@a.example skips bo.ng@a.example")
  })
}

test "a target that's someone's earlier address stops the run" with scenarios {
  command = each("{later_run} --skip-unknown", "{later_run}")
  with_empty_disk(() => {
    write_policy("a.example")
    write_company("a", "ann@a.example,Ann,,Lee,,")
    forwards = "tips@b.example,ann@a.example Bo.Wu@a.example"
    write_company("b", "bng@b.example,Bo,,Ng,,", forwards: forwards)
    write_last_sheet([
      "ann@a.example,ann.lee@a.example,person",
      "bng@b.example,bo.ng@a.example,person",
      "bng@b.example,bo.wu@a.example,earlier",
    ])
    expect_refusal(command, [
      "the forward tips@b.example goes to bo.wu@a.example, {announced_reason}",
    ])
  })
}

test "the option doesn't skip a malformed member, or one in just the new domain" with scenarios {
  (member, message) = each(
    ("bo.a.example", `a/lists.csv: line 2: "bo.a.example" isn't a mail address`),
    (
      "zed@n.example",
      "the list sales@a.example goes to zed@n.example, which is in neither directory",
    ),
  )
  with_ann_and_cy("sales@a.example,,ann@a.example {member}", scene: () => {
    expect_refusal(skipping_run, [message])
  })
}

test "the option doesn't skip a merger's missing list" with scenarios {
  with_ann_and_cy("sales@a.example,,ann@a.example bo@a.example", scene: () => {
    merger = `"mergers": {"sales": ["sales@a.example", "sales@b.example"]}`
    write_policy("n.example", "{full_names}, {merger}")
    expect_refusal(skipping_run, [
      "the merger sales@n.example names sales@b.example, which isn't a list",
    ])
  })
}

test "a list can't be in a second merger by its alias" with scenarios {
  with_empty_disk(() => {
    mergers = `"mergers": {"sales": ["sales@a.example"], "deals": ["deals@a.example"]}`
    write_policy("n.example", "{one_pattern}, {mergers}")
    write_company("a", "ann@a.example,Ann,,Lee,,", "sales@a.example,deals@a.example,ann@a.example")
    write_company("b")
    expect_refusal(plain_run, [
      "the list sales@a.example is in two mergers: deals@n.example and sales@n.example",
    ])
  })
}

// Other warnings.

test "a forward that reaches nobody gets a warning, and no line" with scenarios {
  with_example(() => {
    write_file("pine/forwards.csv", "address,targets\nx@pine.example,x@pine.example\n")
    expect run_command(example_run) == CommandResult {
      stderr: "mailmaps: warning: the forward x@pine.example reaches nobody, "
        + "so its mail will be refused\n",
    }

    expect not lines_of("maps/postfix/virtual").any(line => line.contains("x@pine.example"))
  })
}

test "with no forwards for them, postmaster and abuse each get a warning" with scenarios {
  with_example(() => {
    write_file("harbor/forwards.csv", "address,targets\nceo@harbor.example,x@out\n")
    write_file("pine/forwards.csv", "address,targets\n")
    advice = "reaches nobody, so its mail will be refused: add a forward from it to someone"
    expect run_command(example_run) == CommandResult {
      stderr: "mailmaps: warning: postmaster@harborpine.example {advice}\n"
        + "mailmaps: warning: abuse@harborpine.example {advice}\n",
    }

    expect lines_of("maps/postfix/virtual").has("ceo@harbor.example\tx@out")
  })
}

test "a replaced mailbox gets a warning, which the next run doesn't repeat" with scenarios {
  with_empty_disk(() => {
    write_policy("n.example")
    write_company("a", "aoh@a.example,Ann,,Oh,,alee@a.example")
    write_company("b", forwards: "postmaster@n.example,aoh@a.example")
    write_last_sheet(["alee@a.example,ann.lee@n.example,person"])
    no_abuse = "mailmaps: warning: abuse@n.example reaches nobody, so its mail will be refused: "
      + "add a forward from it to someone\n"
    expect run_command(later_run) == CommandResult {
      stdout: "alee@a.example: ann.lee@n.example -> none\naoh@a.example: none -> ann.oh@n.example\n",
      stderr: no_abuse
        + "mailmaps: warning: the mailbox ann.lee@n.example is replaced by ann.oh@n.example, "
        + "and its stored mail isn't moved\n",
    }

    expect run_command("a b --policy policy.json --out maps2 --previous maps/addresses.csv")
      == CommandResult { stderr: no_abuse }
  })
}

// Saving the results.

test "a folder that has files in it is left alone" with scenarios {
  with_example(() => {
    before = lines_of("pine/staff.csv")
    expect run_command("harbor pine --policy policy.json --out pine").exit_code == 3
    expect lines_of("pine/staff.csv") == before
    expect read_file("pine/postfix/virtual") is none
  })
}

test "no change is printed unless the results were saved" with scenarios {
  with_example(() => {
    write_last_sheet([])
    outcome = run_command("harbor pine --policy policy.json --out pine --previous last.csv")
    expect (outcome.exit_code, outcome.stdout) == (3, "")
    expect changes_printed("{example_run} --previous last.csv").size == 12
  })
}

test "no skip is reported unless the results were saved" with scenarios {
  with_ann_and_cy("sales@a.example,,ann@a.example bo@a.example", scene: () => {
    outcome = run_command("a b --policy policy.json --out b --skip-unknown")
    expect outcome.exit_code == 3 and not outcome.stderr.contains("skips")
  })
}

test "two runs into one folder act as if one ran after the other" with scenarios {
  with_example(() => check_concurrent(example_run, example_run, busy: ["busy"]))
}

test "whatever fails, the output is whole or absent" with scenarios {
  with_example(() => check_all_or_nothing(example_run))
}
