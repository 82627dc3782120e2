import ./directory { Id }
import ./status { Change, Status }

fn everyone_busy() -> Map<Text, Status> {
  Map<Text, Status>.of_pairs([("ann", :busy), ("bob", :busy), ("cat", :busy)])
}

fn queue_for(schedule: Schedule) -> Queue {
  names: List<Text> = ["ann", "bob", "cat"]
  people =
    List.filled_by(3, n => Awaited { name: names[n], member: Member { party: Id(n), link: n } })
  Queue(people, schedule, 0s, 60s)
}

fn change(person: Str, at: Duration, status: Status) -> Change { Change { person, at, status } }

fn offered(names: [Text]) -> SideTable<Id, Bool> {
  everyone: List<Text> = ["ann", "bob", "cat"]
  SideTable<Id, Bool>.filled_by(everyone, name => names.has(name))
}

test "a queue waits for someone busy until its deadline, and tries nobody then" {
  statuses = everyone_busy()
  schedule = Schedule(statuses, [change("ann", each(60s, 61s), :no_answer)])
  var queue = queue_for(schedule)
  expect queue.wait(schedule, 0s, offered([])) == 60s and not queue.has_someone_to_try(60s)
  expect queue.take_free(schedule, 60s) is none
}

test "a queue stops when all who are left are absent, even if one comes back" {
  statuses = everyone_busy()
  leaving = [change("ann", 5s, :absent), change("bob", 9s, :absent), change("cat", 7s, :absent)]
  back = each(9s, 10s)
  schedule = Schedule(statuses, leaving + [change("ann", back, :no_answer)])
  var queue = queue_for(schedule)
  expect queue.wait(schedule, 0s, offered([])) == 9s
    and queue.has_someone_to_try(9s) == (back == 9s)
}

test "a queue gives the first listed who's free, and each person once" {
  statuses = everyone_busy()
  schedule = Schedule(statuses, [
    change("bob", 10s, :no_answer),
    change("cat", 10s, :no_answer),
    change("ann", 15s, :no_answer),
    change("cat", 25s, :busy),
    change("cat", 40s, :no_answer),
  ])

  var queue = queue_for(schedule)
  expect queue.wait(schedule, 0s, offered([])) == 10s and queue.take_free(schedule, 10s)?.link == 1
  expect queue.wait(schedule, 30s, offered([])) == 30s and queue.take_free(schedule, 30s)?.link == 0
  expect queue.take_free(schedule, 30s) is none
  expect queue.wait(schedule, 30s, offered([])) == 40s and queue.take_free(schedule, 40s)?.link == 2
  expect queue.wait(schedule, 45s, offered([])) == 45s and not queue.has_someone_to_try(45s)
}

test "a queue doesn't wait for someone who has had an offer, but gives them if they're free" {
  statuses = everyone_busy()
  back = each(7s, 10s)
  schedule = Schedule(statuses, [change("ann", back, :no_answer), change("cat", 9s, :absent)])
  var queue = queue_for(schedule)
  until = queue.wait(schedule, 0s, offered(["ann", "bob"]))
  expect until == min(back, 9s) and queue.has_someone_to_try(until) == (back == 7s)
}
