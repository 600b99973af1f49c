import server/scenarios { kill, start, wait }
import ./main { play, play_in }
import ./people
import ./helpers/cast { inspect, pairs }
import ./helpers/postbag { Postbag }
import ./helpers/story { Story }

with scenarios

const reminder: List<Text> = ["Bo: own_overdue", "admin: overdue"]

test "each overdue finding is mailed once, with nobody opening the app, and through restarts" {
  play(() => {
    var story = Story()
    story.go_to("2027-03-10")
    var post = Postbag()
    story.log_march([(:cooking, :minor), (:dates, :major), (:pests, :critical)])
    expect post.empty() == ["Bo: visit_logged", "admin: critical_logged"]

    // It's just after 09:00, so this is late on the 12th.
    wait(62h)
    expect post.empty().is_empty()
    wait(1h)
    expect post.empty() == reminder
    wait(24h * 11 + 9h)
    expect post.empty().is_empty()

    // It's down from the 24th to the 27th.
    kill()
    wait(24h * 3)
    start([])
    expect post.empty() == reminder
    kill()
    start([])
    wait(24h)
    expect post.empty().is_empty()

    story.report_fix(:cooking)
    expect post.empty() == ["Ann: fix_reported", "admin: fix_reported"]
    wait(24h * 20)
    expect post.empty().is_empty()
  })
}

test "a server that has never been up at midnight still reminds" {
  play(() => {
    inspect(pairs(Story().group())[0], [(:pests, :critical)])
    var post = Postbag()
    kill()
    wait(24h * 3)
    start([])
    expect post.empty() == reminder
  })
}

test "findings that fall overdue together share a mail, at the group's midnight" {
  // A scene starts at 09:00 UTC, which is 04:00 here.
  play_in("EST5", () => {
    story = Story()
    story.coordinator.send(Server.people.set_role(story.bo.id, :coordinator))
    inspect(pairs(story.group())[0], [(:pests, :critical), (:staff, :critical)])
    var post = Postbag()
    wait(67h)
    expect post.empty().is_empty()
    wait(1h)
    expect post.empty() == ["Bo: own_overdue overdue", "admin: overdue"]
  })
}

test "a fix that's sent back after its due day sends the reminder then, and only the first time" {
  play(() => {
    var story = Story.with_three_findings()
    story.report_fix(:pests)
    var post = Postbag()
    story.go_to("2027-03-15")
    expect post.empty().is_empty()
    story.send_back(:pests)
    expect post.empty() == ["Bo: own_overdue fix_sent_back", "admin: overdue"]

    story.report_fix(:pests)
    expect post.empty() == ["Ann: fix_reported", "admin: fix_reported"]
    story.send_back(:pests)
    story.go_to("2027-03-17")
    expect post.empty() == ["Bo: fix_sent_back"]
  })
}

test "a mark that makes a finding overdue is in each person's one mail for the log" {
  play(() => {
    var story = Story.before_the_recheck()
    story.go_to("2027-04-05")
    var post = Postbag()
    story.log_april("2027-04-05", [(:pests, :put_right), (:dates, :still_there)])
    story.go_to("2027-04-07")
    expect post.empty() == ["Bo: own_overdue visit_logged fix_sent_back", "admin: overdue"]
  })
}
