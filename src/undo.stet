// What the store does with its history.
part of store

// Undoes or redoes a trip's steps. Each object goes straight to its final box, so where it was in
// between can't re-file it or grow the root.
pub fn Store.travel(take self, trip: Trip) -> Commit {
  if trip.steps.is_empty() { return (take @pages).commit() }

  @alter(@net_effect(trip))
  (take @pages).commit(Revision { history: trip.history })
}

fn Store.net_effect(self, trip: Trip) -> NetEffect {
  var net: NetEffect = Map()
  for step in trip.steps {
    for recorded in @pages.alterations(step) {
      if not alteration.chain(edit net, recorded.directed(trip.direction)) {
        fail mismatch(recorded.id)
      }
    }
  }

  net
}

fn Store.alter(edit self, net: NetEffect) {
  var returning = List<Object>()
  for id, change in net {
    match (@find_as_expected(id, change.before), change.after) {
      (some(filed), some(bounds)) => if bounds != filed.object.bounds { _ = @move(filed, bounds) }
      (some(filed), none) => @delete(filed)
      (none, some(bounds)) => returning.push(Object { id, bounds })
      (none, none) => {}
    }
  }

  @insert(returning)
}

fn Store.find_as_expected(edit self, id: Id, expected: MapBounds?) -> Filed? {
  found = @look_up(id)
  if found?.object.bounds != expected { fail mismatch(id) }
  found
}

fn mismatch(id: Id) -> DamagedHistory {
  DamagedHistory { problem: "object {id} isn't as the steps expect" }
}

// Fails unless every done step could be undone, and every undone step redone.
pub fn Store.check_history(self) {
  history = @history()
  for direction in Direction.all {
    trip = history.longest_trip(direction) else return
    if not trip.steps.is_empty() { @check_start_of(@net_effect(trip)) }
  }
}

// The steps often cover the whole map, and then one scan is far quicker than looking each object
// up.
fn Store.check_start_of(self, take net: NetEffect) {
  octree.scan(
    @pages,
    (_, _) => true,
    (key, value) => {
      object = decode_object(key, value)
      if net.swap_remove(object.id) is some(change) and change.before != object.bounds {
        fail mismatch(object.id)
      }
    },
  )

  for absent_id, change in net {
    if change.before is not none { fail mismatch(absent_id) }
  }
}

// This never reads the history, so it works however damaged that is.
pub fn Store.forget(take self) -> Commit { (take @pages).commit(Revision { history: History {} }) }
