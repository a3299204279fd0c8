import ./fixtures { network_of }

fn capacities_of(options: [Str]) -> Capacities {
  read_capacities(options.map(option => copy option))
}

fn ferry_at(units: Str) -> Text { "site a\nsite b\nlink ferry a b capacity {units} delay 1ms" }

test "a link's name is everything before the last =" {
  expect capacities_of(["b=c=1200", "==0", "-é=3"])
    == Map.of_pairs([("b=c", 1200), ("=", 0), ("-é", 3)])
}

test "an option's units are accepted just when a link's line would accept them" {
  units = each(
    "0",
    "7",
    "+7",
    "007",
    "-0",
    "9223372036854775807",
    "9223372036854775808",
    "-1",
    "7.5",
    "7.0",
    "1,200",
    "1_200",
    "1e3",
    "0x7",
    "٧",
    "",
  )
  edited = parse.read_network(ferry_at(units)) catch _ {
    expect capacities_of(["ferry={units}"]) fails Problem.bad_units("ferry", _)
    return
  }

  expect apply(network_of(ferry_at("6")), capacities_of(["ferry={units}"])) == edited
}

test "an option needs an =" {
  expect capacities_of(["ferry"]) fails Problem.wrong_form("ferry")
  expect capacities_of([""]) fails Problem.wrong_form("")
}

test "a link can't be tried twice, even at one capacity" {
  again = each("ferry=7", "ferry=8")
  expect capacities_of(["ferry=7", "road=1", again]) fails Problem.tried_twice("ferry")
}

test "a link has to be spelled as it's declared" {
  name = each("Ferry", "fer\u{200b}ry", "ferry ", "ferr", "a", "")
  expect apply(
    network_of(ferry_at("6")),
    capacities_of(["ferry=7", "{name}=7"]),
  ) fails Problem.undeclared(name)
}

test "trials are listed in the file's order, even where nothing changes" {
  network = network_of("""
    {ferry_at("6")}
    link road a b capacity 10 delay 1ms
    link cable a b capacity 3 delay 1ms
    """)
  expect list(network, capacities_of(["cable=3", "ferry=0"])) == [
    Trial { link: "ferry", capacity: 0, in_file: 6 },
    Trial { link: "cable", capacity: 3, in_file: 3 },
  ]
}
