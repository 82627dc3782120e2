import forwarding { Directory, DirectoryError, Person, PlanError, UnknownName }
import ./helpers { change, in_turn, person, to }

test "rules can name people who are listed later, and can loop" {
  _ = Directory([person("ann", [to("bob"), to("ann")]), person("bob", [to("ann")])])
}

test "a name can't be used twice" {
  expect Directory([person("ann"), person("ann")]) fails :duplicate_name("ann")
}

test "a rule can't forward to someone who doesn't exist" {
  expect Directory([person("ann", [to("bbo")]), person("bob")]) fails :unknown_name(UnknownName {
    name: "bbo",
    used_by: "ann",
  })
}

test "a group can't share a person's name, or have a member who doesn't exist" {
  expect Directory([person("ann")], [in_turn("ann", [])]) fails :duplicate_name("ann")
  expect Directory([], [in_turn("desk", ["ann"])]) fails :unknown_name(UnknownName {
    name: "ann",
    used_by: "desk",
  })
}

test "a shortest ring can be as long as the ring time, and no longer" {
  _ = Directory([person("ann"), Person { ..person("boss"), shortest_ring: 20s }])
  boss = Person { ..person("boss"), shortest_ring: each(20s + 1us, 21s) }
  expect Directory([person("ann"), boss]) fails :shortest_ring_too_long("boss")
}

test "an error says which name is at fault" {
  expect "{DirectoryError.duplicate_name("ann")}" == "the name ann is used twice"
  expect "{DirectoryError.unknown_name(UnknownName { name: "bbo", used_by: "ann" })}"
    == "ann refers to bbo, who isn't in the directory"
  expect "{DirectoryError.shortest_ring_too_long("boss")}"
    == "boss's shortest ring is longer than their ring time"
  expect "{PlanError.unknown_recipient("zed")}" == "the item is for zed, who isn't in the directory"
  expect "{PlanError.unknown_person("desk")}"
    == "there's a status for desk, who isn't a person in the directory"
  expect "{PlanError.duplicate_change(change("ann", 8s, :busy))}"
    == "there are two changes for ann at 8s"
}
