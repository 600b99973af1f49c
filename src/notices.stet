// Tells members by mail that there's something for them in the app, since they might otherwise not
// look. No mail names a kitchen or a finding, since others may read it.
import error
import json { Json }
import smtp
import server/backend { Tx }
import server/jobs
import server/mail
import server/members { Members }
import server/rules
import ./access
import ./mail_settings
import ./mail_settings { Mailer }
import ./state { database }

// A mail about several of these takes its subject from the first in this order.
pub table Topic   | subject: Str                              | text: Str {
  critical_logged | "A critical finding has been logged"      | "A visit has been logged with a critical finding. Sign in to read its report."
  own_overdue     | "A finding in your kitchen is overdue"    | "A finding in your kitchen is overdue. Sign in to see which."
  overdue         | "A finding is overdue"                    | "A finding in the group is overdue. Sign in to see every open finding."
  visit_logged    | "A visit to your kitchen has been logged" | "A visit to your kitchen has been logged. Sign in soon to read its report, since each finding has a deadline."
  fix_sent_back   | "A fix has been sent back"                | "A fix that you reported has been sent back. Sign in to see why."
  fix_reported    | "A fix is waiting for review"             | "A kitchen has reported a fix that you may review. Sign in to sign it off or send it back."
  visit_given     | "You have a kitchen to visit"             | "The audit draw has given you a visit to make. Sign in to see where, and keep it to yourself."
}

pub type Audience = member(id: Text) | coordinators

pub data News { to: Audience, topic: Topic }

data Notice { member_id: Text, topics: List<Topic> }

Notice is Json { is_saved = true }

// ## Queuing

data Notices {}

Notices is jobs.Queue {
  name = "finding_notices"  // Saved jobs go by this name, which is from when visits had their own.
  Value = Notice
}

// Queues one mail for each person whom any of this news is for. So call it once in a change.
pub fn tell(edit tx: Tx, news: [News]) {
  for member_id, topics in by_member(news, tx.members) {
    if may_be_mailed(tx.members, member_id) { queue(edit tx, member_id, topics) }
  }
}

// This decides whether a mail is queued. Once it is, it waits while its member is disabled, since
// otherwise an outage could lose it.
fn may_be_mailed(accounts: Members, id: Str) -> Bool {
  accounts.get(id) is some(account) and access.can_sign_in(account)
}

// A mail that's only about a visit doesn't say which. So while it waits, it stands for any more
// visits, and joins the member's next mail. It has an owner of its own, by which it's found.
fn queue(edit tx: Tx, member_id: Str, topics: Set<Topic>) {
  visit_owner = "{member_id} visit"
  is_visit_waiting = Notices {}.count_for(tx, visit_owner) > 0
  in_order = Topic.all.filter(it => topics.has(it) or (it is :visit_given and is_visit_waiting))
  notice = Notice { member_id, topics: in_order }
  if notice.topics == [:visit_given] {
    if not is_visit_waiting { Notices {}.add(edit tx, visit_owner, notice) }
  } else {
    if is_visit_waiting { Notices {}.remove_for(edit tx, visit_owner) }
    Notices {}.add(edit tx, member_id, notice)
  }
}

fn by_member(news: [News], accounts: Members) -> Map<Text, Set<Topic>> {
  var topics_for = Map<Text, Set<Topic>>()
  for item in Set.of(news) {
    ids = match item.to {
      :member(id) => [copy id]
      :coordinators => access.coordinators(accounts.list().items)
    }

    for id in ids { topics_for.get_or_insert(id, Set()).add(item.topic) }
  }

  topics_for
}

// ## Sending

// Runs until the server stops. `account_mail` logs what's wrong with the settings.
pub fn send_all() {
  (mailer, site_url) = (mail_settings.mailer(), mail_settings.site_url()) catch _ { return }
  Notices {}.run_calls(
    database,
    :one_peer,
    job => send_one(mailer, site_url, job.value),
    options: jobs.Options { give_up: :not_ever },  // A deadline may hang on any of these mails.
  )
}

fn send_one(mailer: Mailer, site_url: Href, notice: Notice) {
  member = database.members().get(notice.member_id) else return
  if not access.can_sign_in(member) { fail jobs.again_in(10m) }
  address = smtp.Address.parse_international(member.name)
    else fail jobs.give_up(error.other("a member's address can't be mailed"))

  message = smtp.Mail {
    sender: smtp.Mailbox { name: "", address: mailer.sender },
    to: [smtp.Mailbox { name: "", address }],
    subject: notice.topics[0].subject,
    text: "{notice.topics.map(topic => topic.text).join("\n\n")}\n\n{site_url}\n",
  }

  with mail.Transport = mailer.relay { jobs.require_sent(mail.try_send("", message)) }
}

// ## At a start

// A restart may have mended the settings, so this doesn't wait for each mail's next try.
pub fn pick_up_waiting_mail() {
  database.change(rules.no_caller(), (db, tx) => {
    move_old_visit_notices(edit tx, db.kitchens.all().keys())
    Notices {}.retry_all_now(edit tx)
  })
}

// Earlier releases queued each mail about a visit here, under its chef's id.
data OldVisitNotices {}

OldVisitNotices is jobs.Queue { name = "visit_notices" }

fn move_old_visit_notices(edit tx: Tx, chef_ids: [Text]) {
  // Some releases gave them up after three days, and those wouldn't be counted.
  OldVisitNotices {}.retry_all_now(edit tx)
  for chef_id in chef_ids {
    if OldVisitNotices {}.count_for(tx, chef_id) == 0 { continue }
    OldVisitNotices {}.remove_for(edit tx, chef_id)
    queue(edit tx, chef_id, Set.of([Topic.visit_given]))
  }
}
