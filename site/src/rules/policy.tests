import ./design { sample_design }
import ./samples { offered, arena, duos, party_of, payload, siege }

test "a limit widens steadily until it reaches its cap" {
  widening = Widening { start: 100, per_minute: 90, most: 250 }
  expect [0, 20, 60, 99, 100, 9000].map(waited => widening.after(waited))
    == [100, 130, 190, 248, 250, 250]
}

test "a cap below the start wins" {
  expect Widening { start: 300, per_minute: 50, most: 120 }.after(0) == 120
}

fn queues_after(changes: [Change]) -> List<Mode> {
  var policy = Policy(sample_design())
  for change in changes { policy.apply(change) }
  sample_design().modes().map(mode => policy.queue_for(mode))
}

test "a merged mode follows its host through a second merge" {
  expect queues_after([:merge(siege, payload), :merge(payload, arena)])
    == [duos, arena, arena, arena]
}

test "merging into a merged mode joins its host, and can't make a circle" {
  expect queues_after([:merge(siege, payload), :merge(duos, siege)])
    == [payload, arena, payload, payload]
  expect queues_after([:merge(siege, payload), :merge(payload, siege)])
    == [duos, arena, payload, payload]
}

test "splitting a mode off leaves the other merges" {
  expect queues_after([:merge(siege, arena), :merge(duos, arena), :split(siege)])
    == [arena, arena, payload, siege]
}

test "restoring undoes any changes" (changes: List<Change>) {
  var policy = Policy(sample_design())
  for change in changes { policy.apply(offered(change)) }
  expect policy.with_change(:restore) == Policy(sample_design())
}

test "friends wait only in the queues that they share, which a merge can add to" {
  var friends = party_of([1500, 1500], modes: [duos, siege])
  friends.members[1].modes = [duos, arena]
  expect Policy(sample_design()).queues_of(friends) == [duos]
  expect Policy(sample_design()).with_change(:merge(siege, arena)).queues_of(friends)
    == [duos, arena]
}
