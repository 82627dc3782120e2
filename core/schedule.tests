fn change(at: Duration, status: Status) -> Change { Change { person: "ann", at, status } }

test "a change holds from its own instant until the next, in whatever order they're given" {
  statuses = Map<Text, Status>.of_pairs([("ann", :busy)])
  changes: List<Change> = [change(5s, :absent), change(9s, :no_answer)]
  schedule = Schedule(statuses, each(changes, changes.reversed()))
  expect schedule.phase("ann", each(0s, 4s)) == Phase { status: :busy, until: 5s }
  expect schedule.phase("ann", each(5s, 8s)) == Phase { status: :absent, until: 9s }
  expect schedule.phase(each("ann", "bob"), 9s) == Phase { status: :no_answer, until: forever }
}

test "a person can't have two changes at one time" {
  changes = [change(5s, :busy), change(1s, :busy), change(5s, each(:busy, :absent))]
  expect Schedule(Map(), changes) fails Change { at: 5s, .. }
  _ = Schedule(Map(), [change(5s, :busy), Change { ..change(5s, :busy), person: "bob" }])
}

test "a delay counts from the offer's start, or from its change if that's later" {
  statuses = Map<Text, Status>()
  schedule = Schedule(statuses, [change(8s, :answers_after(3s))])
  expect schedule.time_of(:answer, "ann", 0s, 20s) == 11s
  expect schedule.time_of(:answer, "ann", 10s, 20s) == 13s
  expect schedule.time_of(:answer, "ann", 0s, 11s) is none
  expect schedule.time_of(:refusal, "ann", 0s, 20s) is none
}

test "a change at the instant of a decline replaces it" {
  statuses = Map<Text, Status>.of_pairs([("ann", :declines_after(3s))])
  schedule = Schedule(statuses, [change(3s, :declines_after(3s))])
  expect schedule.time_of(:refusal, "ann", 0s, 20s) == 6s
}

test "becoming busy or absent refuses an offer at once, unless it ends then anyway" {
  statuses = Map<Text, Status>()
  schedule = Schedule(statuses, [change(8s, each(:busy, :absent))])
  expect schedule.time_of(:refusal, "ann", 0s, 20s) == 8s
  expect schedule.time_of(:refusal, "ann", 0s, 8s) is none
}
