// The changes other than undo and redo.
part of store

spec fn was_noted(id: Id, before: MapBounds?, after: MapBounds?) -> Bool {
  Draft.note(_, Alteration { id, before, after }) returned _
}

pub fn Store.add(take self, objects: [Object]) -> Commit {
  // main's claims about commits rest on these.
  claim before Pager.commit(_) { not Pager.commit called }
  claim if succeeds { Pager.commit returned _ }
  claim if fails and not (fails pager.Unconfirmed) { Journal.save never called }

  claim before Pager.commit(_) {
    every object in objects { was_noted(object.id, none, object.bounds) }
  }

  @insert(objects)
  var draft = Draft()
  for done, object in objects {
    // Without this, the proof needs a long search.
    invariant every noted in objects[..done] { was_noted(noted.id, none, noted.bounds) }

    draft.note(Alteration { id: object.id, before: none, after: object.bounds })
  }

  @commit(:add, draft)
}

pub data Moves { objects: Int, refiled: Int, commit: Commit }

spec fn moves_were_noted() -> Bool {
  every Store.move(_, filed, bounds) returned _ {
    was_noted(filed.object.id, filed.object.bounds, bounds)
  }
}

spec fn was_shifted(id: Id, offset: Point) -> Bool {
  any Store.move(_, filed, bounds) returned _ {
    filed.object.id == id
      and geometry.is_offset(filed.object.bounds.low, bounds.low, offset)
      and geometry.is_offset(filed.object.bounds.high, bounds.high, offset)
  }
}

pub fn Store.shift(take self, ids: [Id], offset: Point) -> Moves {
  // Nothing is committed until the whole group has moved.
  claim before Pager.commit(_) {
    every id in ids { was_shifted(id, offset) }
  }

  claim before Pager.commit(_) { moves_were_noted() }

  @move_group(:move, selection(ids), id => id, (_, from) => geometry.shifted(from, offset))
}

spec fn was_placed(object: Object) -> Bool {
  any Store.move(_, filed, bounds) returned _ {
    filed.object.id == object.id and bounds == object.bounds
  }
}

// Gives each object a new box, as after a group is turned or scaled.
pub fn Store.place(take self, objects: [Object]) -> Moves {
  claim before Pager.commit(_) {
    every object in objects { was_placed(object) }
  }

  claim before Pager.commit(_) { moves_were_noted() }

  @move_group(:place, in_id_order(objects), object => object.id, (object, _) => object.bounds)
}

// `new_box` is given a member and its old box, and returns none if it would leave the map.
fn Store.move_group<T>(
  take self,
  action: Action,
  group: [T],
  id_of: fn(T) -> Id,
  new_box: fn(T, MapBounds) -> MapBounds?,
) -> Moves {
  claim before Pager.commit(_) {
    every member in group {
      any Store.move(_, filed, bounds) returned _ {
        filed.object.id == id_of(member) and new_box(member, filed.object.bounds) == bounds
      }
    }
  }

  claim before Pager.commit(_) { moves_were_noted() }

  var refiled = 0, draft = Draft()
  for member in group {
    id = id_of(member)
    filed = @locate(id)
    bounds = new_box(member, filed.object.bounds) else fail Refusal.off_map(id)
    if @move(filed, bounds) { refiled += 1 }
    draft.note(Alteration { id, before: filed.object.bounds, after: bounds })
  }

  Moves { objects: group.size, refiled, commit: @commit(action, draft) }
}

pub data Removal { objects: Int, commit: Commit }

pub fn Store.remove(take self, ids: [Id]) -> Removal {
  claim before Pager.commit(_) {
    every Store.delete(_, filed) returned _ {
      was_noted(filed.object.id, filed.object.bounds, none)
    }
  }

  selected = selection(ids)
  var draft = Draft()
  for id in selected {
    filed = @locate(id)
    @delete(filed)
    draft.note(Alteration { id, before: filed.object.bounds, after: none })
  }

  Removal { objects: selected.size, commit: @commit(:remove, draft) }
}

// The other steps' files are removed without being read, so their size and damage don't matter.
pub fn Store.forget_all_but(take self, kept: History) -> Commit {
  (take @pages).commit(Revision { history: kept })
}

// Commits a command's change, which is a step if it altered anything.
fn Store.commit(take self, action: Action, take draft: Draft) -> Commit {
  claim before Pager.commit(_, revision) {
    if revision is some(added) { added.records == old draft.records } else { old draft.count == 0 }
  }

  if draft.count == 0 { return (take @pages).commit() }

  revision = Revision.adding(@history(), action, draft)
  (take @pages).commit(revision)
}

// Returns the objects in order of id, and refuses two that share one.
fn in_id_order(objects: [Object]) -> List<Object> {
  claim if succeeds {
    every object in objects { result.has(object) }
  }

  sorted = objects.sorted_by(object => object.id)
  for at in 1..sorted.size {
    if sorted[at].id == sorted[at - 1].id { fail Refusal.repeated(sorted[at].id) }
  }

  sorted
}

// A selection is a set, so an object that's named twice is still moved once.
fn selection(ids: [Id]) -> List<Id> {
  var distinct_ids = ids.sorted()
  distinct_ids.dedup()
  distinct_ids
}
