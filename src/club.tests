import ./helpers { graduating_club, say }

test "only the successor can confirm, and then holds the account" {
  var club = graduating_club()
  expect say(edit club, "confirm domain", user: "ben") == "error domain has no successor yet"
  expect say(edit club, "successor domain ben") == "ok ben is the successor for domain"
  expect say(edit club, "confirm domain", user: each("ana", "cleo", "adviser"))
    == "error only ben, its successor, can confirm domain"
  expect club.account("domain").holders == ["ana"]

  expect say(edit club, "confirm domain", user: "ben") == "ok ben has confirmed access to domain"
  expect club.account("domain").holders == ["ana", "ben"]
}

test "a successor has to be staying, and the account has to depend on a graduate" {
  var club = graduating_club()
  (line, reason) = each(
    ("successor domain ana", "ana is graduating, so can't be a successor"),
    ("successor domain eve", "eve isn't a member"),
    ("successor website ben", "website has no graduate to take over from"),
    ("confirm website", "website has no graduate to take over from"),
  )
  expect say(edit club, line) == "error {reason}"
}

test "a confirmation lasts until the successor is replaced, or turns out to be graduating" {
  var club = graduating_club()
  _ = say(edit club, "successor domain ben")
  _ = say(edit club, "confirm domain", user: "ben")
  (line, confirmed_by) = each(
    ("successor domain ben", some("ben")),
    ("successor domain cleo", none),
    ("graduating ben", none),
  )
  expect say(edit club, line).starts_with("ok")
  expect club.account("domain").confirmed_by() == confirmed_by
}
