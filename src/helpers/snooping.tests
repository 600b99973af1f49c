// How a curious member tries to get a secret out of the server.
import calls { Edit }
import server/scenarios { Reply, TestClient, served_routes }
import ../account
import ../archive
import ../draw
import ../findings { FindingId }
import ../logbook
import ../people
import ./accounts { signed_in }
import ./cast { Chef, april, inspection, march }

// These would end the session, wait for changes or send mail.
const skipped_routes: [Str] = ["/_calls/sign_out", "/_calls/live", "/_calls/reset/"]

// Tries every other route, including any that's added later, on March, April and each of these
// kitchens. It returns each reply in full.
pub fn call_everything(curious: Chef, asked_about: [Chef], except: Str? = none) -> List<Text> {
  var bodies: List<Text> = [`{}`], heard = List<Text>()
  for other in asked_about { bodies.push("\{\"kitchen_id\":\"{other.id}\"}") }
  for month in [march, april] {
    bodies.push("\{\"month\":\"{month}\"}")
    for other in asked_about {
      bodies.push("\{\"month\":\"{month}\",\"kitchen_id\":\"{other.id}\"}")
    }
  }

  for (method, path) in served_routes() {
    if method != "POST" or except == path { continue }
    if skipped_routes.any(prefix => path.starts_with(prefix)) { continue }
    for body in bodies { heard.push(in_full(path, curious.client.post(path, body))) }
  }

  heard
}

pub fn in_full(label: Str, reply: Reply) -> Text {
  headers = reply.header_text.lines().filter(line => not line.starts_with("date:"))
  "{label} {headers.join(" ")} {reply.body}"
}

// Ids and seals differ between any two servers, so this says whose each one is instead. It signs in
// to find out, so call it when the snooping is over.
pub fn without_randomness(heard: [Text]) -> List<Text> {
  admin = signed_in("admin")
  stand_ins = admin.send(Server.people.list()).map(it => (copy it.id, copy it.email))
    + admin.send(Server.archive.list()).map(it => (copy it.seal, "the seal of {it.month}"))

  heard.map(text => {
    var plain = copy text
    for (random, stand_in) in stand_ins { plain = plain.replace(random, stand_in) }
    plain
  })
}

// two_worlds can't make up the arguments for these by itself.
pub fn try_hard_writes(outsiders: [TestClient], kitchen_id: Str) {
  finding = FindingId { month: march, kitchen_id, question: :pests }
  for outsider in outsiders {
    _ = outsider.post_call(Server.logbook.log_inspection(march, kitchen_id, inspection([])))
    _ = outsider.post_call(Server.findings.report_fix(finding, "Done"))
    _ = outsider.post_call(Server.draw.this_month(march))
    name = (outsider.send(Server.account.me()).name) catch _ { "Nobody" }
    _ = outsider.post_call(Server.account.rename(Edit.of(name, "Somebody")))
  }
}
