import ./geometry { map_reach }
import ./samples { Corner, block, box_between }

fn draft_of(alterations: [Alteration]) -> Draft {
  var draft = Draft()
  for alteration in alterations { draft.note(alteration) }
  draft
}

data Sample { id: Id, before: (Corner, Corner)?, after: (Corner, Corner)? }

test "a draft reads back as the objects that were really altered" (samples: List<Sample>) {
  noted = samples.map(sample => Alteration {
    id: sample.id,
    before: sample.before.map(((a, b)) => box_between(a, b)),
    after: sample.after.map(((a, b)) => box_between(a, b)),
  })

  altered = noted.filter(alteration => alteration.before != alteration.after)
  draft = draft_of(noted)
  expect decode(draft.records) == altered and draft.count == altered.size
}

test "a record that's cut short, or has an impossible box, isn't read" {
  records = draft_of([Alteration { id: 1, before: none, after: block(0, 0, 0, 1) }]).records
  expect decode(records[..each(1..records.size)]) is none
  impossible: PackedBox = (1, 0, 0, each(-1, map_reach, 1 << 52), 0, 0)
  expect decode(bytes.encode(Record { id: 1, before: impossible, after: none })) is none
  expect decode(bytes.encode(Record { id: 1, before: none, after: impossible })) is none
}

test "the largest record takes 90 bytes" {
  low = (-map_reach, -map_reach, -map_reach)
  largest = Alteration {
    id: u64.max_value(),
    before: box_between(low, (map_reach, map_reach, map_reach)),
    after: box_between(low, (map_reach, map_reach, map_reach - 1)),
  }

  expect draft_of([largest]).records.size == 90
}
