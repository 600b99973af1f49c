// What becomes of the findings that were logged before there were deadlines.
import test_tabs { css }
import server/scenarios
import ./helpers/cast { april, rig_visits }
import ./helpers/earlier_releases { play_before_deadlines }
import ./helpers/postbag { Postbag }
import ./helpers/story { sent_back_by_cy }

with scenarios

test "an old round still replays, and its findings are listed with no due day" with test_tabs {
  play_before_deadlines(story => {
    tab = story.coordinator.open_tab("/rounds/2027-03")
    expect tab.has_text(css(".alert"), "The seed fits the seal")
    tab.visit("/findings")
    expect tab.texts(css("#open .badge")) == ["Critical", "Minor"]
    expect tab.texts(css("#open .deadline")) == ["No due day", "No due day"]
  })
}

test "an old finding is never overdue or doubled, and sends no reminder, but can be rechecked" {
  play_before_deadlines(story => {
    var post = Postbag()
    story.go_to("2027-04-20")
    expect story.overdue().is_empty() and post.empty().is_empty()
    rig_visits(april, story.group(), [("Cy", "Bo")], lots: [1, 1 + 4 + 1, 1])
    expect story.lots() == 1 + 1 + 4 + 1

    story.log_april("2027-04-20", [(:pests, :put_right), (:dates, :still_there)])
    expect story.progress() == [:signed_off(none, "Cy"), sent_back_by_cy]
    expect story.overdue().is_empty() and story.lots() == 1 + 1
  })
}
