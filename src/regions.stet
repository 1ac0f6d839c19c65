// Runs a store for each region, in that region's folder.
//
// Code can only have one store of a type in reach, so each region has a task that owns its store.
// Requests send their changes to that task, and read the copy of its state that it last published.
import error
import tasks
import server/config
import server/mailbox { Ticket }
import server/rules
import server/saved_state { OpenStore }
import ./catalog
import ./cells
import ./names { Region }
import ./room
import ./shard { Part, Shard }

pub type Order = stage(Part) | settle(region: Region, committed: Int)

fn Order.region(self) -> Region {
  match self {
    :stage(part) => part.region
    :settle(region, _) => region
  }
}

fn Order.committed(self) -> Int {
  match self {
    :stage(part) => part.committed
    :settle(_, committed) => committed
  }
}

pub shared port Orders = mailbox.Mailbox<Order, error.Error?>

// Returns once the region has carried out the order, and synced it to its disk.
pub fn send(take order: Order) {
  claim if succeeds { mailbox.call<Order, error.Error?> returned none }

  if mailbox.call(Orders, order) is some(failure) { fail failure }
}

pub shared port Desks = DeskState { deliver, next, publish, published }

pub type DeskState {
  waiting: Map<Region, Deque<(Ticket, Order)>> = Map(),
  shards: Map<Region, Frozen<Shard>> = Map(),
}

pub fn DeskState.new() -> DeskState { DeskState {} }

fn DeskState.deliver(edit self, ticket: Ticket, take order: Order) {
  @waiting.get_or_insert(order.region(), Deque()).push_back((ticket, order))
}

fn DeskState.next(edit self, region: Region) -> (Ticket, Order)? {
  edit orders = @waiting.get(region) else return none
  orders.pop_front()
}

fn DeskState.publish(edit self, region: Region, take state: Frozen<Shard>) {
  @shards[region] = state
}

fn DeskState.published(self) -> Map<Region, Frozen<Shard>> { @shards }

// Each region's state, as of the last order that it carried out. It doesn't wait.
pub fn shards() -> Map<Region, Frozen<Shard>> { Desks.published() }

pub type OpenRegion { name: Region, store: OpenStore<Shard> }

// Opens every region's folder under `data`, and fails unless they all agree with the catalog.
pub fn open(data: Path, regions: [Region]) -> List<OpenRegion> {
  known = catalog.database.state()
  for region in known.regions_in_use() {
    if not regions.has(region) {
      fail config.invalid("REGIONS", "leaves out {region}, which a type or a key names")
    }
  }

  var opened = List<OpenRegion>()
  for name in regions {
    var store = shard.database.open_in("{data}/regions/{name}")
    state = with saved_state.Store<Shard> = edit store { shard.database.state() }
    if not state.is_in_step(name, known.committed_write(name)) {
      fail error.other(
        "the folder of {name} is another region's, or isn't from the same time as the catalog"
      )
    }

    Desks.publish(name, state)
    opened.push(OpenRegion { name, store })
  }

  opened
}

const delivered = tasks.Notify.new()

type Running { regions: List<OpenRegion>, failure: error.Error? = none }

// Carries out the regions' orders for as long as `serve` runs.
pub fn run_during(take regions: List<OpenRegion>, serve: fn() fails error.Error) {
  var stores = Running { regions }
  tasks.cancel_when_with(edit stores, serve, lent => {
    keep_stores(edit lent.regions) catch failure { lent.failure = failure }
  })

  if stores.failure is some(failure) { fail failure }
}

fn keep_stores(edit regions: [OpenRegion]) {
  tasks.cancel_when(
    () => tasks.each(edit regions, (_, region) => {
      with saved_state.Store<Shard> = edit region.store {
        shard.database.upkeep().run(() => carry_out_orders(region.name))
      }
    }),
    deliver_orders,
  )
}

fn deliver_orders() {
  while mailbox.receive(Orders) is some((ticket, order)) {
    Desks.deliver(ticket, order)
    delivered.wake_all()
  }

  Orders.close()
}

fn carry_out_orders(region: Region) {
  while delivered.wait_for_item(() => Desks.next(region)) is :ok((ticket, order)) {
    failure = carry_out(order)

    // This comes before the reply, so that readers have a write's cells by the time it's committed.
    Desks.publish(region, shard.database.state())
    Orders.reply(ticket, failure)
  }
}

fn carry_out(order: Order) -> error.Error? {
  settle_all_but_a_batch(order.region(), order.committed()) catch failure { return failure }
  shard.database.change(rules.no_caller(), (state, tx) => {
    match order {
      :stage(part) => {
        // A full store lets removals through, but a staged one looks to it like new rows.
        if not cells.adds_values(part.puts) { tx.allow_when_full() }
        state.stage(part)
      }
      :settle(_, committed) => {
        tx.allow_when_full()  // Settling only moves values.
        state.settle(committed)
      }
    }
  }) catch failure {
    return failure
  }

  none
}

// Either kind of order settles the committed write. In one change, that could copy the whole
// folder.
fn settle_all_but_a_batch(region: Region, committed: Int) {
  size = room.batch_size()
  while shard.database.state().unsettled(committed) > size {
    shard.database.change(rules.no_caller(), (state, tx) => {
      tx.allow_when_full()
      state.settle(committed, most: size)
    })

    Desks.publish(region, shard.database.state())  // This frees the rows that were copied.
  }
}
