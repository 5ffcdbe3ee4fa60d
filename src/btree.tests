import random
import system { FakeDisk }
import ./page { Damaged }

with Fs, Disk, FileInfo, FileControl = FakeDisk.new()

const tree = Tree { root: 1, leaf_kind: :objects }

fn empty_tree() -> Pager {
  pager.create("map", [tree.empty_root()])
  pager.open_map(:writing)
}

fn value_for(number: Int) -> List<u8> { List.filled(48, u8.wrap(number)) }

fn fill(edit pages: Pager, numbers: [Int]) {
  for number in numbers { tree.put(edit pages, (number, 0), value_for(number)) }
}

fn shuffled(count: Int, seed: u64) -> List<Int> {
  var numbers = List.filled_by(count, index => index), rng = random.new(seed)
  rng.shuffle(edit numbers)
  numbers
}

// Returns what's in the pages that may have numbers from `low` to `high`.
fn scanned(pages: Pager, low: Int = 0, high: Int = Int.max_value()) -> List<Int> {
  var numbers = List<Int>()
  tree.scan(
    pages,
    (start, end) => start.0 <= high and low <= end.0,
    (key, value) => {
      expect value == value_for(key.0)
      numbers.push(key.0)
    },
  )

  numbers
}

test "a tree of three levels has every entry, in order" {
  var pages = empty_tree()
  numbers = shuffled(9000, 1)
  fill(edit pages, numbers)
  _ = pages.commit()

  var saved = pager.open_map(:reading)
  expect saved.peek(tree.root).height == 2 and scanned(saved) == numbers.sorted()
  for number in 0..9000 by 7 {
    expect tree.get(edit saved, (number, 0)) == value_for(number)
    expect tree.get(edit saved, (number, 1)) is none
  }
}

test "a scan reads only the leaves around its range" (low: u8, seed: u64) {
  var pages = empty_tree()
  fill(edit pages, shuffled(500, seed))
  found = scanned(pages, low, Int(low) + 10)
  expect found.count(number => low <= number <= Int(low) + 10) == 11 and found.size <= 2 * 63
}

test "entries that come in order leave pages three quarters full" {
  var pages = empty_tree()
  fill(edit pages, List.filled_by(480, index => index))
  expect pages.page_count() == 2 + 10
}

test "replacing an entry changes one page" {
  var pages = empty_tree()
  fill(edit pages, shuffled(500, 1))
  _ = pages.commit()

  var later = pager.open_map(:writing)
  tree.put(edit later, (250, 0), value_for(0))
  expect tree.get(edit later, (250, 0)) == value_for(0)
  expect later.commit().page_count == 1
}

test "a branch that leads back to itself is reported" {
  var pages = empty_tree()
  fill(edit pages, shuffled(100, 1))
  _ = node.put(edit pages.change(tree.root), least_key, node.number_value(tree.root))
  expect tree.get(edit pages, (0, 0)) fails Damaged { problem: "page 1 doesn't belong in its tree" }
  expect scanned(pages) fails Damaged { problem: "page 1 doesn't belong in its tree" }
}

fn expect_sound(pages: Pager) { pages.check_usage(tree.check(pages)) }

test "a tree that's emptied shrinks to its root, and reuses its pages" {
  var pages = empty_tree()
  numbers = shuffled(12_000, 1)
  fill(edit pages, numbers)
  page_count = pages.page_count()
  for index, number in each(numbers.sorted(), numbers.sorted().reversed(), shuffled(12_000, 2)) {
    expect tree.remove(edit pages, (number, 0))
    if index % 1000 == 0 {
      expect_sound(pages)
      expect scanned(pages).size == 11_999 - index
    }
  }

  expect tree.check(pages) == [tree.root] and scanned(pages).is_empty()
  fill(edit pages, numbers)
  expect_sound(pages)
  expect pages.page_count() == page_count
}

// Each step covers a run of numbers, so that a few steps are enough to split and merge pages.
data Run { start: u8, length: u8, stride: Stride, is_removal: Bool }
type Stride = Int where 1 <= it <= 3
type Runs = List<Run> where it.size <= 12

test "a tree agrees with a plain set" (runs: Runs) {
  var pages = empty_tree(), model = Set<Int>()
  for run in runs {
    for step in 0..Int(run.length) {
      number = Int(run.start) + step * run.stride
      if run.is_removal {
        expect tree.remove(edit pages, (number, 0)) == model.has(number)
        _ = model.swap_remove(number)
      } else {
        fill(edit pages, [number])
        model.add(number)
      }
    }

    expect_sound(pages)
    expect scanned(pages) == model.keys().sorted()
  }
}

test "the check finds misplaced keys, and lost or shared pages" {
  var pages = empty_tree()
  fill(edit pages, shuffled(100, 1))
  expect pages.check_usage([1, 2]) fails Damaged { problem: "page 3 is neither used nor free" }
  expect pages.check_usage([1, 2, 3, 2]) fails Damaged { problem: "page 2 is used twice" }
  _ = node.put(edit pages.change(2), (-1, 0), value_for(0))
  expect tree.check(pages) fails Damaged { problem: "page 2 starts with the wrong key" }
  _ = node.put(edit pages.change(3), (500, 0), value_for(0))
  expect tree.check(pages) fails Damaged { problem: "page 3 has keys out of order" }
}

test "the check finds a page that's under a quarter full" {
  var pages = empty_tree()
  fill(edit pages, shuffled(100, 1))
  _ = node.split_off(edit pages.change(2), 14)
  expect tree.check(pages) fails Damaged { problem: "page 2 is nearly empty" }
}
