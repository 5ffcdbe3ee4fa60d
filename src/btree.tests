import random
import system { FakeDisk }
import ./page { Damaged }

with Fs, Disk, FileInfo, FileControl = FakeDisk.new()

const tree = Tree { root: 1, leaf_kind: :objects }

fn empty_tree() -> Pager {
  pager.create("map", [tree.empty_root()])
  pager.open("map", :writing)
}

fn value_for(number: Int) -> List<u8> { List.filled(48, u8.wrap(number)) }

fn fill(edit pages: Pager, numbers: [Int]) {
  for number in numbers { tree.put(edit pages, (number, 0), value_for(number)) }
}

fn shuffled(count: Int, seed: u64) -> List<Int> {
  var numbers = List.filled_by(count, index => index), rng = random.new(seed)
  rng.shuffle(edit numbers)
  numbers
}

// Returns what's in the pages that may have numbers from `low` to `high`.
fn scanned(pages: Pager, low: Int = 0, high: Int = Int.max_value()) -> List<Int> {
  var numbers = List<Int>()
  tree.scan(
    pages,
    (start, end) => start.0 <= high and low <= end.0,
    (key, value) => {
      expect value == value_for(key.0)
      numbers.push(key.0)
    },
  )

  numbers
}

test "a tree of three levels has every record, in order" {
  var pages = empty_tree()
  numbers = shuffled(9000, 1)
  fill(edit pages, numbers)
  _ = pages.commit()

  var saved = pager.open("map", :reading)
  expect saved.peek(tree.root).height == 2 and scanned(saved) == numbers.sorted()
  for number in 0..9000 by 7 {
    expect tree.get(edit saved, (number, 0)) == value_for(number)
    expect tree.get(edit saved, (number, 1)) is none
  }
}

test "a scan reads only the leaves around its range" (low: u8, seed: u64) {
  var pages = empty_tree()
  fill(edit pages, shuffled(500, seed))
  found = scanned(pages, low, Int(low) + 10)
  expect found.count(number => low <= number <= Int(low) + 10) == 11 and found.size <= 2 * 63
}

test "records that come in order leave pages three quarters full" {
  var pages = empty_tree()
  fill(edit pages, List.filled_by(480, index => index))
  expect pages.page_count() == 2 + 10
}

test "replacing a record changes one page" {
  var pages = empty_tree()
  fill(edit pages, shuffled(500, 1))
  _ = pages.commit()

  var later = pager.open("map", :writing)
  tree.put(edit later, (250, 0), value_for(0))
  expect tree.get(edit later, (250, 0)) == value_for(0)
  expect later.commit().page_count == 1
}

test "a branch that leads back to itself is reported" {
  var pages = empty_tree()
  fill(edit pages, shuffled(100, 1))
  _ = node.put(edit pages.change(tree.root), least_key, node.number_value(tree.root))
  expect tree.get(edit pages, (0, 0)) fails Damaged { problem: "page 1 doesn't belong in its tree" }
  expect scanned(pages) fails Damaged { problem: "page 1 doesn't belong in its tree" }
}
