// Keeps account of each link's capacity as routes are booked and released.
import ./hazards
import ./network { HazardId, LinkId, Network, Units }
import ./plan { Reservation, Route }

type Account {
  capacity: Units,
  working: Units = 0,
  moved: Map<HazardId, Units> = Map(),  // what each hazard would move onto this link
  spare: Units = 0,                     // the most that any one of them would move
}

pub type Ledger { accounts: SideTable<LinkId, Account> }

pub fn Ledger.new(network: Network) -> Ledger {
  Ledger {
    accounts: SideTable.filled_by(network.links, link => Account { capacity: link.capacity }),
  }
}

// The units that neither working paths nor backups have a claim on.
pub fn Ledger.free(self, link: LinkId) -> Int {
  account = @accounts[link]
  account.capacity - account.working - account.spare
}

// How much more spare a link would hold for a backup that any of `triggers` calls on, or none if
// it has no room. That's 0 if other backups already hold enough for different hazards.
pub fn Ledger.extra_spare(self, link: LinkId, demand: Units, triggers: [HazardId]) -> Units? {
  account = @accounts[link]
  var busiest = 0
  for hazard in triggers {
    if busiest == account.spare { break }  // No hazard moves more.
    busiest = max(busiest, account.moved.get(hazard) else 0)
  }

  if demand > account.capacity - account.working - busiest { return none }
  max(busiest + demand - account.spare, 0)
}

// Why a link turned a path away. A backup's names the trigger that leaves the least room, if it has
// any triggers.
pub type Shortage = working(LinkId) | backup(LinkId, HazardId?)

pub fn Ledger.backup_shortage(self, link: LinkId, triggers: [HazardId]) -> Shortage {
  :backup(link, triggers.max_by(hazard => @accounts[link].moved.get(hazard) else 0))
}

// Whether each link would still turn its path away for the same reason.
pub fn Ledger.still_has_all(self, shortages: Set<Shortage>, demand: Units) -> Bool {
  shortages.all(shortage => match shortage {
    :working(link) => @free(link) < demand
    :backup(link, some(trigger)) => @extra_spare(link, demand, [trigger]) is none
    :backup(link, none) => @extra_spare(link, demand, []) is none
  })
}

// A link that has no room for this route, or none if the route fits.
pub fn Ledger.full_link(self, network: Network, route: Route, demand: Units) -> LinkId? {
  for link in route.working.links {
    if @free(link) < demand { return link }
  }

  triggers = hazards.rerouting(network, route)
  for link in route.spare_links() {
    if @extra_spare(link, demand, triggers) is none { return link }
  }

  none
}

// How many more units the links would hold with this route booked. It has to fit.
pub fn Ledger.cost(self, network: Network, route: Route, demand: Units) -> i128 {
  triggers = hazards.rerouting(network, route)
  var units = i128(demand) * route.working.links.size
  for link in route.spare_links() {
    units += @extra_spare(link, demand, triggers) else panic("the route fits")
  }

  units
}

// The route has to fit.
pub fn Ledger.book(edit self, network: Network, route: Route, demand: Units) {
  for link in route.working.links { @accounts[link].working += demand }

  triggers = hazards.rerouting(network, route)
  for link in route.spare_links() {
    edit account = @accounts[link]
    for hazard in triggers {
      moved = (account.moved.get(hazard) else 0) + demand
      account.moved[hazard] = moved
      account.spare = max(account.spare, moved)
    }
  }
}

// Undoes an earlier `book`.
pub fn Ledger.release(edit self, network: Network, route: Route, demand: Units) {
  for link in route.working.links { @accounts[link].working -= demand }

  triggers = hazards.rerouting(network, route)
  for link in route.spare_links() {
    edit account = @accounts[link]
    for hazard in triggers {
      account.moved[hazard] -= demand
      if account.moved[hazard] == 0 { _ = account.moved.swap_remove(hazard) }
    }

    account.spare = 0
    for _, moved in account.moved { account.spare = max(account.spare, moved) }
  }
}

// Gives a circuit's units on one route to another, which has to fit once they're free.
pub fn Ledger.rebook(
  edit self,
  network: Network,
  from: read Route?,
  to: read Route?,
  demand: Units,
) {
  if from is some(route) { @release(network, route, demand) }
  if to is some(route) { @book(network, route, demand) }
}

// Lets `look` see the ledger as it would be if this route weren't booked, and leaves it as it was.
pub fn Ledger.without<Seen: Owned>(
  edit self,
  network: Network,
  route: read Route?,
  demand: Units,
  look: fn(Ledger) -> Seen,
) -> Seen {
  @rebook(network, from: route, to: none, demand)
  seen = look(self)
  @rebook(network, from: none, to: route, demand)
  seen
}

// Of several hazards that are equally bad for a link, this names the one that was declared first.
pub fn Ledger.reservations(self) -> List<Reservation> {
  @accounts.items.map(account => {
    worst = account.moved.filter_map((hazard, moved) => if moved == account.spare {
      hazard
    } else {
      none
    })

    Reservation { working: account.working, spare: account.spare, worst: worst.min() }
  })
}
