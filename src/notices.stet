// Tells a chef by mail that they have a visit to make. A replacement might otherwise not look. The
// mail doesn't name the kitchen, since others may read it.
import error
import smtp
import server/backend { Tx }
import server/jobs
import server/mail
import ./mail_settings
import ./mail_settings { Mailer }
import ./state { database }

// Each job holds the chef's id.
data VisitNotices {}

VisitNotices is jobs.Queue { name = "visit_notices" }

pub fn tell_visitor(edit tx: Tx, chef_id: Str) {
  if VisitNotices {}.count_for(tx, chef_id) == 0 { VisitNotices {}.add(edit tx, chef_id, chef_id) }
}

// Sends the notices until the server stops. `account_mail` logs what's wrong with the settings.
pub fn send() {
  (mailer, site_url) = (mail_settings.mailer(), mail_settings.site_url()) catch _ { return }
  VisitNotices {}.run_calls(database, :one_peer, job => send_one(mailer, site_url, job.value))
}

fn send_one(mailer: Mailer, site_url: Href, chef_id: Str) {
  chef = database.members().get(chef_id) else return
  if chef.disabled { return }
  address = smtp.Address.parse_international(chef.name)
    else fail jobs.give_up(error.other("a member's address can't be mailed"))

  notice = smtp.Mail {
    sender: smtp.Mailbox { name: "", address: mailer.sender },
    to: [smtp.Mailbox { name: "", address }],
    subject: "You have a kitchen to visit",
    text: "The audit draw has given you a visit to make. Sign in to see where, and keep it to yourself.\n\n{site_url}\n",
  }

  with mail.Transport = mailer.relay { jobs.require_sent(mail.try_send("", notice)) }
}
