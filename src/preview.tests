// share/offers.stet is proved, but not that the page asks it, or gives it the right light and
// viewings. So this compares what the page offers with a plain search, written from NOTES.md.
import test_tabs { css }
import time { Date }
import server/scenarios
import ../share/light { Allowance, Lamp }
import ../share/wording
import ./main { play }
import ./scene { set_scene }

type Year = Int where 2027 <= it <= 2028
type Hour = Int where 9 <= it <= 16
type Hours = Int where 1 <= it <= 8
type Spare = Int where 0 <= it <= 400

// Rita wants the cloth on a day when Osaro has it for an hour. `spare` is the lux-hours that
// research has left.
data Wish { year: Year, hour: Hour, hours: Hours, lamp: Lamp, osaros_hour: Hour, spare: Spare }

fn Wish.is_possible(self, minutes: Int, lux: Int) -> Bool {
  end = @hour * 60 + minutes
  end <= 17 * 60
    and (end <= @osaros_hour * 60 or @hour > @osaros_hour)
    and minutes * lux <= @spare * 60
}

fn Wish.longest_viewings(self) -> List<Text> {
  var found = List<Text>()
  for lux in [200, 100, 50, 30].filter(it => it <= @lamp.lux) {
    lengths = List.filled_by(32, i => (i + 1) * 15)
    minutes = lengths.last_where(it => @is_possible(it, lux)) else continue
    found.push("Up to {wording.length(minutes)} at {lux} lux")
  }

  found
}

test "a viewing can be reserved, or else the page offers the longest that can" (wish: Wish)
    with scenarios, test_tabs {
  set_time_limit(5m)
  play(() => {
    (scene, day) = (set_scene(), Date { year: wish.year, month: 6, day: 1 })
    allowance = Allowance { total: wish.spare + 100, set_aside: 100 }
    _ = scene.conservator.send(scene.allowing(allowance, wish.year))
    _ = scene.osaro.send(scene.reserving("{day}", 60, :dim, hour: wish.osaros_hour))

    tab = scene.rita.open_tab("/works/{scene.cloth}/reserve?first_day={day}")
    tab.type("Start, Benin City time", wording.clock(wish.hour * 60))
    tab.type("Length", "{wish.hours} h")
    tab.click("{wish.lamp.label}, {wish.lamp.lux} lux")
    offered = tab.texts(css(".offers strong"))
    if wish.is_possible(wish.hours * 60, wish.lamp.lux) {
      expect offered.is_empty() and not tab.is_disabled("Reserve")
    } else {
      expect offered == wish.longest_viewings() and tab.is_disabled("Reserve")
    }

    expect tab.has_text(css("form"), "There isn't enough") == (wish.spare * 60 < 15 * 30)
  })
}
