import ./plan { lay_track }
import ./samples { Sample }
import ./verdict { judge, open_doors }

test "every suggestion opens as many doors as it says, right across its slack" {
  for sample in Sample.all {
    it = sample.plan()
    track = lay_track(it.edge, it.track_offset)
    for direction in Direction.all {
      (site, train) = (it.site(track), it.train_types[0].train)
      outlook = Outlook(site, survey_platform(track, train, direction, it.tolerance), it.tolerance)
      expect not outlook.suggestions.is_empty()
      for Suggestion { mark, open_count, slack } in outlook.suggestions {
        for tried in [mark - slack, mark, mark + slack] {
          expect open_doors(judge(track, site, train, direction, tried, it.tolerance)).size
            == open_count
        }
      }
    }
  }
}

test "a door is in a closure at just the marks where it's shut" {
  it = Sample.foundry.plan()
  track = lay_track(it.edge, it.track_offset)
  (site, train) = (it.site(track), it.train_types[2].train)
  closures = find_closures(site, survey_platform(track, train, :west, 5), 5)
  for mark in first_mark..=last_mark(track) by 3 {
    for door, verdict in judge(track, site, train, :west, mark, 5) {
      faults = closures.filter(c => c.door == door and c.first <= mark <= c.last).map(c => c.fault)
      expect if verdict.trouble is some(trouble) {
        faults.has(trouble.fault)
      } else {
        faults.is_empty()
      }
    }
  }
}
