// What a library's file has to be once some of its statements are replaced.
part of holdings

// All that's before, between and after the statements stays, and so does any that isn't replaced.
pub spec fn Holdings.text_with(self, statements: Map<Text, Text>) -> [u8] {
  replaced = @up_to(@entries.size, statements) + @text.bytes[@end_of(@entries.size)..]
  @with_new_lines(replaced, statements.entry_list())
}

// Where the first `count` statements end.
spec fn Holdings.end_of(self, count: Int) -> Int {
  claim 0 <= result <= @text.size

  if @entries.entry_list().get(count - 1) is some(last) { last.value.bytes.end } else { 0 }
}

// The file as far as the end of its first `count` statements, with these in place of their own.
spec fn Holdings.up_to(self, count: Int, statements: Map<Text, Text>) -> [u8] {
  decreases count

  last = @entries.entry_list().get(count - 1) else return []
  @up_to(count - 1, statements)
    + @text.bytes[@end_of(count - 1)..last.value.bytes.start]
    + (statements.get(last.key) else last.value.statement).bytes
}

// Each journal that the file didn't have gets a line of its own, which ends as the file's do.
spec fn Holdings.with_new_lines(self, text: [u8], statements: [MapEntry<Text, Text>]) -> [u8] {
  newline = if @text.contains("\r\n") { "\r\n".bytes } else { "\n".bytes }
  lines = statements.flat_map(each => {
    if @entries.has(each.key) {
      []
    } else {
      each.key.bytes + ": ".bytes + each.value.bytes + newline
    }
  })

  if lines.size == 0 or text.ends_with("\n") { text + lines } else { text + newline + lines }
}
