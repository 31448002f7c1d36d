import test_tabs { css }
import server/scenarios
import ./main { play }
import ./scene_people { invited, signed_in }

test "only a conservator loads the samples, and only into an empty catalogue"
    with scenarios, test_tabs {
  play(() => {
    (conservator, (ann, _)) = (signed_in("admin"), invited("ann"))
    expect not ann.open_tab("/").is_visible("Load sample works")
    expect ann.send(Server.samples.load()) fails e and e.kind is :forbidden
    tab = conservator.open_tab("/")
    tab.click("Load sample works")
    expect tab.count(css(".works li")) == 8
    expect conservator.send(Server.samples.load()) fails e and e.message.contains("empty catalogue")
  })
}

// This is README.md's example.
test "a researcher takes a sample under dimmer light, when her first choice won't fit"
    with scenarios, test_tabs {
  play(() => {
    signed_in("admin").open_tab("/").click("Load sample works")
    tab = invited("rita").0.open_tab("/")
    tab.click("Woven court cloth")
    tab.click("Reserve a viewing")
    expect (tab.value("Day"), tab.is_visible("Tuesday, March 2, 2027, 10:00"))
      == ("2027-03-02", true)
    tab.type("Length", "6 h")
    tab.click("Bright, 200 lux")
    expect tab.texts(css(".amount")) == ["1,200 lux-hours"]
    expect tab.texts(css(".verdict"))
      == ["It won't fit. That's more than the 900 lux-hours open to you in 2027."]
    expect tab.texts(css(".offers strong")) == [
      "Up to 4 h 30 min at 200 lux",
      "Up to 7 h at 100 lux",
      "Up to 7 h at 50 lux",
      "Up to 7 h at 30 lux",
    ]

    tab.click("Take 6 h at 100 lux")
    tab.click("Reserve")
    tab.click("Woven court cloth (SAMPLE-1)")
    expect tab.texts(css(".portions dd")) == ["600 of 600 left", "300 of 900 left"]
  })
}
