// The chart of every mark.
import test_tabs { css }
import ./fixtures { mixed_plan, test_plan }
import ./helpers { open_plan }
import ./rules/plan { Plan }

with test_tabs

test "the chart shows how many doors open at each mark" {
  // A door at d is on the platform from d + 1.2 m to d + 58.8 m.
  tab = open_plan(Plan { ..test_plan(), obstacles: [] })
  tab.click("Single")
  expect tab.attribute(css(".counts path"), "d")
    == "M -50.5 3 H -50.5 V 3 H 31.5 V 2 H 101.5 V 1 H 161.5 V 0 H 608.5 V 1 H 650.5 V 3 Z"
}

test "the chart shows what shuts each door" {
  // The pillar shuts a door at d between d + 48.5 m and d + 52.5 m.
  tab = open_plan()
  tab.click("Single")
  expect tab.attribute(css(".lanes .fault-pillar"), "d")
    == "M 505.5 0 H 544.5 v 1 H 505.5 Z M 575.5 1 H 614.5 v 1 H 575.5 Z M 635.5 2 H 660.5 v 1 H 635.5 Z"
}

test "the chart's lanes follow the direction and the tolerance" {
  // Westbound, the pillar shuts car 1's door at d from 48.3 m - d to 52.7 m - d, and car 2's from
  // 0.8 m further each way. The doors are at 2, 6, 24 and 32 m.
  tab = open_plan(Plan { ..mixed_plan(), tolerance: 10 })
  tab.click("Westbound")
  expect tab.attribute(css(".lanes .fault-pillar"), "d")
    == "M 463.5 0 H 506.5 v 1 H 463.5 Z M 423.5 1 H 466.5 v 1 H 423.5 Z "
      + "M 235.5 2 H 294.5 v 1 H 235.5 Z M 155.5 3 H 214.5 v 1 H 155.5 Z"
  expect tab.count(css(".car-lanes[style*='flex-grow: 2']")) == 2
  expect tab.is_visible("from the west end, give or take 1.0 m")
}
