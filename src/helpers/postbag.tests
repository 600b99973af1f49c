// The mail about visits and findings, as the relay gets it.
import server/scenarios { Checkpoint, checkpoint, wait }
import ../notices { Topic }

// Reads the mail that has gone out since it last looked.
pub type Postbag { since: Checkpoint }

// It begins once the mail that's on its way has gone.
pub fn Postbag.new() -> Postbag {
  wait(10s)
  Postbag { since: checkpoint() }
}

// This one begins when the server did.
pub fn Postbag.since_the_start() -> Postbag { Postbag { since: Checkpoint {} } }

// Each mail as "Bo: visit_logged fix_sent_back", in the order of the names. It also checks that a
// mail has nothing but its topics' fixed words and the link, so that it can't name anything.
pub fn Postbag.empty(edit self) -> List<Text> {
  wait(10s)
  var found = List<Text>()
  for name in ["Ann", "Bo", "Cy", "Ruth", "admin"] {
    for sent in @since.outgoing_calls("MAIL {name}@example.com") {
      topics = Topic.all.filter(topic => sent.body.contains(topic.text))
      expect sent.body == "{topics.map(it => it.text).join("\n\n")}\n\nhttps://app.example\n"
      found.push("{name}: {topics.map(it => it.name).join(" ")}")
    }
  }

  expect found.size == @since.outgoing_calls("MAIL").size
  @since = checkpoint()
  found
}
