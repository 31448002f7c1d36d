import test_tabs { css }
import server/scenarios
import ./main { play }
import ./scene_people { invited, signed_in }

test "only a conservator loads the samples, and only into an empty catalogue"
    with scenarios, test_tabs {
  play(() => {
    (conservator, (ann, _)) = (signed_in("admin"), invited("ann"))
    expect not ann.open_tab("/").is_visible("Load sample works")
    expect ann.send(Server.samples.load()) fails e and e.kind is :forbidden
    tab = conservator.open_tab("/")
    tab.click("Load sample works")
    expect tab.count(css(".works li")) == 8
    expect conservator.send(Server.samples.load()) fails e and e.message.contains("empty catalogue")
  })
}
