// Undoing and redoing steps.
part of store

// Undoes or redoes a trip's steps. Each object goes straight to its final box, so where it was in
// between can't re-file it or grow the root.
pub fn Store.travel(take self, trip: Trip) -> Commit {
  // The objects and the steps' states change in one commit, or else neither does.
  claim before Pager.commit(_, revision) {
    if trip.steps.is_empty() {
      revision is none and not Store.alter called
    } else {
      revision == Revision { history: trip.history }
        and any Store.net_effect(_, covered) returned net {
          covered == trip and Store.alter(_, net) returned _
        }
    }
  }

  if trip.steps.is_empty() { return (take @pages).commit() }

  @alter(@net_effect(trip))
  (take @pages).commit(Revision { history: trip.history })
}

// Whether a step's alterations say that an object went from one box to another.
spec fn is_change_in(
  alterations: [Alteration],
  id: Id,
  before: MapBounds?,
  after: MapBounds?,
) -> Bool {
  (before == after or any recorded in alterations { recorded.id == id })
    and every recorded in alterations {
      recorded.id != id or (recorded.before == before and recorded.after == after)
    }
}

spec fn should_lead(
  alterations: [Alteration],
  direction: Direction,
  id: Id,
  from: MapBounds?,
  to: MapBounds?,
) -> Bool {
  match direction {
    :undo => is_change_in(alterations, id, to, from)
    :redo => is_change_in(alterations, id, from, to)
  }
}

// Whether `boxes` has an object's box at the start of the trip, and on the far side of each step.
spec fn is_route(trip: Trip, id: Id, boxes: [MapBounds?]) -> Bool {
  boxes.size == trip.steps.size + 1
    and every Pager.alterations(_, step) returned alterations {
      every at in 0..trip.steps.size {
        trip.steps[at] != step
          or should_lead(alterations, trip.direction, id, boxes[at], boxes[at + 1])
      }
    }
}

fn Store.net_effect(self, trip: Trip) -> NetEffect {
  // Every object ends as it was before the last step undone, or as the last step redone left it.
  claim every id: Id, boxes: List<MapBounds?> {
    if succeeds and is_route(trip, id, boxes) {
      leads(result, id, boxes[0], boxes[trip.steps.size])
    }
  }

  var net: NetEffect = Map()
  for done, step in trip.steps {
    // Each object has come as far along its route as the steps so far take it.
    invariant every id: Id, boxes: List<MapBounds?> {
      if is_route(trip, id, boxes) { leads(net, id, boxes[0], boxes[done]) }
    }

    chain_step(edit net, @pages.alterations(step, trip.direction.covers), trip.direction)
  }

  net
}

fn chain_step(edit net: NetEffect, alterations: [Alteration], direction: Direction) {
  claim every id: Id, start: MapBounds?, from: MapBounds?, to: MapBounds? {
    if succeeds
        and leads(old net, id, start, from)
        and should_lead(alterations, direction, id, from, to) {
      leads(net, id, start, to)
    }
  }

  for done, recorded in alterations {
    invariant every id: Id, start: MapBounds?, from: MapBounds?, to: MapBounds? {
      if leads(old net, id, start, from) and should_lead(alterations, direction, id, from, to) {
        leads(
          net,
          id,
          start,
          if any at in 0..done { alterations[at].id == id } { to } else { from },
        )
      }
    }

    if not alteration.chain(edit net, recorded.directed(direction)) {
      fail DamagedHistory.mismatch(recorded.id)
    }
  }
}

spec fn was_found(id: Id, bounds: MapBounds?) -> Bool {
  any Store.look_up(_, sought) returned found { sought == id and found?.object.bounds == bounds }
}

spec fn was_altered(id: Id, change: Alteration) -> Bool {
  change.before == change.after or match change.after {
    none => any Store.delete(_, filed) returned _ { filed.object.id == id }
    some(bounds) => was_placed(Object { id, bounds })
      or any Store.insert(_, objects) returned _ { objects.has(Object { id, bounds }) }
  }
}

spec fn ends_as(net: NetEffect, id: Id, bounds: MapBounds?) -> Bool {
  net.get(id) is some(change) and change.after == bounds
}

fn Store.alter(edit self, net: NetEffect) {
  claim if succeeds {
    every id, change in net { was_found(id, change.before) and was_altered(id, change) }
  }

  // No other object is touched.
  claim before Store.move(_, filed, bounds) { ends_as(net, filed.object.id, bounds) }
  claim before Store.delete(_, filed) { ends_as(net, filed.object.id, none) }
  claim before Store.insert(_, objects) {
    every object in objects { ends_as(net, object.id, object.bounds) }
  }

  var returning = List<Object>()
  for id, change in net {
    invariant every other, done in net { _rest.has(other) or was_found(other, done.before) }
    invariant every other, done in net {
      _rest.has(other)
        or was_altered(other, done)
        or (done.after is some(bounds) and returning.has(Object { id: other, bounds }))
    }

    match (@find_as_expected(id, change.before), change.after) {
      (some(filed), some(bounds)) => if bounds != filed.object.bounds { _ = @move(filed, bounds) }
      (some(filed), none) => @delete(filed)
      (none, some(bounds)) => returning.push(Object { id, bounds })
      (none, none) => {}
    }
  }

  @insert(returning)
}

fn Store.find_as_expected(edit self, id: Id, expected: MapBounds?) -> Filed? {
  found = @look_up(id)
  if found?.object.bounds != expected { fail DamagedHistory.mismatch(id) }
  found
}
