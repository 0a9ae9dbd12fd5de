fn command(line: Str) -> Command { parse(line).lines[0].command }

fn problem(text: Str) -> Text {
  _ = parse(text) catch bad { return "{bad.number}: {bad.problem}" }
  "none"
}

test "a script may begin by describing its cluster" {
  script = parse("# A comment.\n\ncluster nodes=2 keys=8 seed=-4\n  wait 3\n")
  expect script.ring == Ring { nodes: 2, owners_per_key: 2, keys: 8 } and script.seed == -4
  expect script.lines == [Line { number: 4, command: :wait(3) }]
}

test command {
  "put 7 tea"           => :write(KeyRange { from: 7, to: 8 }, "tea", none)
  "put 7 on on n1"      => :write(KeyRange { from: 7, to: 8 }, "on", 1)
  "delete 0..100 on n2" => :write(KeyRange { from: 0, to: 100 }, none, 2)
  "repair on n1"        => :repair(none, 1)
  "purge"               => :purge(none)
  "skew n0 -5"          => :skew(0, -5)
  "network delay=4"     => :network(Faults { drop: 0, duplicate: 0, delay: 4 })
  "markers"             => :show(:markers)
  "sessions all"        => :show(:all_sessions)
  "schedule"            => :show(:schedule)
  "schedule off"        => :schedule(none)
  "schedule every=1"    => :schedule(Schedule { interval: 1, piece_size: none })
}

test problem {
  "wait 1\nput 1"            => `2: "put 1" isn't a command, or has the wrong arguments`
  "status on n1"             => `1: "status on n1" isn't a command, or has the wrong arguments`
  "all_sessions"             => `1: "all_sessions" isn't a command, or has the wrong arguments`
  "get 100"                  => `1: expected a number from 0 to 99, not "100"`
  "repair 5..5"              => `1: expected a number from 6 to 100, not "5"`
  "crash n3"                 => `1: expected a node from n0 to n2, not "n3"`
  "network drop=101"         => "1: drop and duplicate are percentages, from 0 to 100"
  "network delay=0"          => "1: delay has to be from 1 to 4294967295"
  "network loss=1"           => `1: expected one of drop, duplicate, delay, not "loss"`
  "network drop"             => `1: expected drop=NUMBER, not "drop"`
  "network drop=1 drop=2"    => "1: drop is given twice"
  "cluster nodes=2 owners=3" => "1: a cluster needs 1 <= owners <= nodes <= keys"
  "status\ncluster"          => "2: cluster has to be the first command"
}

test "a schedule's numbers are from 1 to 4294967295, and a size needs an interval" {
  expect command("schedule size=4294967295 every=4294967295")
    == :schedule(Schedule { interval: 4294967295, piece_size: 4294967295 })

  bad = each(-1, 0, 4294967296)
  expect problem("schedule every={bad}") == "1: every has to be from 1 to 4294967295"
  expect problem("schedule every=1 size={bad}") == "1: size has to be from 1 to 4294967295"
  expect problem("schedule size=1") == "1: a schedule needs every=TICKS"
  for rest in ["on", "5", "every", "every=x", "off every=1", "every=1 every=1", "every=1 on n0"] {
    expect problem("schedule {rest}").starts_with("1: ")
  }
}

test "a session's name is a node, # and a number from 1 up" {
  expect command(each("cancel n2#30", "cancel n02#030"))
    == :cancel(:id(SessionId { coordinator: 2, number: 30 }))

  for bad in ["n0", "n0#", "n0#0", "n0#00", "n0#-1", "n0#+1", "n0#x", "n0#1#2"] {
    expect problem("cancel {bad}") == "1: expected a session such as n0#1, not \"{bad}\""
  }

  for rest in ["", "#1", "0#1", "n3#1", "n0 #1", "n0#1 n0#2", "n0#1 on n0"] {
    expect problem("cancel {rest}").starts_with("1: ")
  }
}
