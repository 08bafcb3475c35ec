// The output folder and what goes in it.
import file_trees
import system
import ./notices
import ./plan { Plan }
import ./postfix
import ./sheets

// Each file's name and text.
fn documents(plan: Plan) -> List<(Text, Text)> {
  tables: List<(Text, Text)> = [
    ("postfix/domains", postfix.domains(plan)),
    ("postfix/mailboxes", postfix.mailboxes(plan)),
    ("postfix/virtual", postfix.aliases(plan)),
    ("postfix/sender_canonical", postfix.senders(plan)),
    ("addresses.csv", sheets.new_addresses(plan)),
    ("list_reach.csv", sheets.list_reach(plan)),
  ]
  tables + notices.for_everyone(plan)
    .map(notice => ("notices/{notice.mailbox.file_name()}.txt", notice.text))
}

// The folder appears whole or not at all, and never replaces one that has anything in it.
pub fn save(plan: Plan, folder: Path) {
  options = system.TreeOptions {
    max_total_bytes: Size.largest(),
    max_entries: Size.largest(),
    mode: 0o666,
    allow_empty_target: true,
  }

  files = documents(plan)
  file_trees.save_tree_with(folder, options, tree => {
    for (name, text) in files { tree.add_file(name, fill: add => add(text)) }
  })
}
