// Why each row of a table is one line of its text.
part of postfix

proof fn joining_breaks_no_line(texts: [Text]) {
  require every text in texts { not text.has('\n') }
  claim not texts.join(", ").has('\n')
}

proof fn one_more_line(table: [u8], line: [u8]) {
  require table.last() == '\n', not line.has('\n')
  claim lines_of(table + line + "\n") == lines_of(table) + [line]

  spec body = table[..table.size - 1]
  prove table == body + ['\n'] + []
}
