// Pages of answers that each have a path. These go by id, like the database's own pages.
import server/http

// A page ends early once its paths have this many links, since one path can be very long.
const max_links_per_page = 10_000

const max_limit = 100

pub type Limit = Int where 1 <= it <= max_limit
pub data Wanted { after: Int? = none, limit: Limit = max_limit }
pub Wanted is http.Query

// The page has the ids above this. An `after` that's empty or left out asks for the first page.
pub fn Wanted.start(self) -> Int { @after else 0 }

// `next` is the `after` of the following page, or none if this is the last.
pub data Window { ids: List<Int>, next: Int? }

pub spec fn is_ascending(ids: [Int]) -> Bool {
  every j in 0..ids.size {
    every i in 0..j { ids[i] < ids[j] }
  }
}

// Whether `id` belongs on the page that ends at `next`. Each id belongs on just one page.
pub spec fn Wanted.covers(self, next: Int?, id: Int) -> Bool {
  (@after else 0) < id and (next is none or next is some(last) and id <= last)
}

// Whether a page that has this many items, with this many links in their paths, takes no more.
fn is_full(items: Int, links: Int, limit: Limit) -> Bool {
  items == limit or links >= max_links_per_page
}

// Picks the wanted page out of all the ids.
pub fn Wanted.window(self, ids: [Int], path_size: pure fn(Int) -> Size) -> Window {
  proved require is_ascending(ids)
  claim is_ascending(result.ids) and result.ids.size <= @limit
  claim every id in result.ids { ids.has(id) and @covers(result.next, id) }
  claim every id in ids {
    if @covers(result.next, id) { result.ids.has(id) }
  }

  claim if result.next is some(last) { last > @start() }

  // Following `next` comes to an end, and never leads to an empty page.
  claim if result.next is some(last) { result.ids.has(last) and ids.any(id => id > last) }

  var chosen = List<Int>(), links = 0
  for at, id in ids {
    // So far, the page has just the ids that come after `after`.
    invariant every taken in chosen { ids[..at].has(taken) and taken > @start() }
    invariant every seen in ids[..at] {
      if seen > @start() { chosen.has(seen) }
    }

    if id <= @start() { continue }
    if chosen.last() is some(last) and is_full(chosen.size, links, @limit) {
      return Window { ids: chosen, next: last }
    }

    chosen.push(id)
    links += path_size(id)
  }

  Window { ids: chosen, next: none }
}

// How many items are on the first page of a list that doesn't go by id.
pub fn first_page_size(path_sizes: [Size]) -> Size {
  var links = 0
  for items, path_size in path_sizes {
    if is_full(items, links, max_limit) { return items }
    links += path_size
  }

  path_sizes.size
}

expect first_page_size(List.filled(101, 1)) == 100 and first_page_size([9_999, 1, 1]) == 2

test "a page ends at its limit, or after a long path" {
  ids = [2, 3, 5, 8]
  expect Wanted { limit: 2 }.window(ids, _ => 1) == Window { ids: [2, 3], next: 3 }
  expect Wanted { after: 3, limit: 2 }.window(ids, _ => 1) == Window { ids: [5, 8], next: none }
  expect Wanted { after: 2 }.window(ids, _ => 50_000) == Window { ids: [3], next: 3 }
  expect Wanted { after: 8 }.window(ids, _ => 1) == Window { ids: [], next: none }
}
