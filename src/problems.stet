// Mistakes in the input. Each stage gathers all that it can see before it fails, so that an
// administrator can mend many in one go.

pub data Problems { messages: List<Text> = [] }

pub fn Problems.add(edit self, take message: Text) { @messages.push(message) }

pub fn Problems.fail_if_any(self) {
  claim succeeds == @messages.is_empty()

  if not @messages.is_empty() { fail self }
}
