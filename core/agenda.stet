// Chooses which visit a search continues from. That affects its speed, but never the finish time.
//
// Plain breadth-first order would see hundreds of copies of each node before it got far. So a
// guided search puts new nodes first, and moves through time only when it has no other way to reach
// one.

// After this many, a search goes on breadth first. It may be following one node far back in time,
// while units are parked nearby at another.
const guided_visits_per_node = 64

// `visit` is the search's own number for it.
type Entry { node: Size, visit: Size }

pub type Agenda {
  // The nodes that each node's edges lead to, and come from.
  forward: List<List<Size>>,
  backward: List<List<Size>>,
  // How many edges each node is from a node that the search is aimed at.
  hops: List<Int>,
  // The last search in which each node was seen, at any tick.
  seen_in: List<Int>,
  search: Int = 0,
  is_guided: Bool = true,
  // First visits to their nodes, as (hops, visit).
  firsts: Heap<(Int, Size)> = Heap(),
  repeats: Deque<Entry> = Deque(),
  postponed: Deque<Size> = Deque(),
}
  claim @backward.size == @forward.size
    and @hops.size == @forward.size
    and @seen_in.size == @forward.size
  claim are_nodes(@forward) and are_nodes(@backward)
  claim every entry in @repeats { entry.node < @forward.size }

pub spec fn are_nodes(neighbors: [List<Size>]) -> Bool {
  every nodes in neighbors {
    every node in nodes { node < neighbors.size }
  }
}

pub spec fn Agenda.node_count(self) -> Int { @forward.size }

// How many visits have been added and not yet given back.
pub spec fn Agenda.size(self) -> Int { @firsts.size + @repeats.size + @postponed.size }

// How many of those are this one.
pub spec fn Agenda.count_of(self, visit: Int) -> Int {
  claim result >= 0

  @firsts.items().count(first => first.1 == visit)
    + @repeats.items().count(entry => entry.visit == visit)
    + @postponed.items().count(each => each == visit)
}

pub fn Agenda.new(take forward: List<List<Size>>, take backward: List<List<Size>>) -> Agenda {
  proved require backward.size == forward.size, are_nodes(forward), are_nodes(backward)
  claim result.node_count() == old forward.size

  zeros = List.filled(forward.size, 0)
  Agenda { forward, backward, hops: zeros, seen_in: zeros }
}

// Aims at the nodes that have the most left. If those were put off, the ticks in which they stood
// idle would have to be filled in afterward, by paths that reach far back in time.
pub fn Agenda.aim(edit self, supplies: [Int]) {
  proved require supplies.size == @node_count()
  claim never panics
  claim terminates
  claim @node_count() == old @node_count()

  most = supplies.max() else return
  unreached = supplies.size
  @hops.fill(unreached)
  var queue = Deque<Size>()
  for node, supply in supplies {
    if supply <= most / 2 { continue }
    @hops[node] = 0
    queue.push_back(node)
  }

  while queue.pop_front() is some(node) {
    // Each hop reaches a new node, so no count of them gets to `unreached`.
    invariant @hops.size == unreached and every each in queue {
      each < unreached and 0 <= @hops[each] < @hops.count(hops => hops != unreached)
    }

    decreases queue.size + unreached - @hops.count(hops => hops != unreached)

    spec work = queue.size - @hops.count(hops => hops != unreached)
    for next in @forward[node] {
      invariant @hops.size == unreached and every each in queue {
        each < unreached and 0 <= @hops[each] < @hops.count(hops => hops != unreached)
      }

      invariant 0 <= @hops[node] < @hops.count(hops => hops != unreached)
      invariant queue.size - @hops.count(hops => hops != unreached) == work

      if @hops[next] != unreached { continue }
      @hops[next] = @hops[node] + 1
      queue.push_back(next)
    }
  }
}

// Begins a search that has a new number. One that isn't guided is breadth first.
pub fn Agenda.restart(edit self, search: Int, is_guided: Bool) {
  claim @node_count() == old @node_count() and every visit: Size { @count_of(visit) == 0 }

  @search = search
  @is_guided = is_guided
  @firsts = Heap()
  @repeats.clear()
  @postponed.clear()
}

pub fn Agenda.add(edit self, node: Size, visit: Size) {
  proved require node < @node_count()
  claim never panics
  claim @node_count() == old @node_count() and @size() == old @size() + 1
  claim every each: Size {
    @count_of(each) == (old self).count_of(each) + Int(each == visit)
  }

  if not @is_guided or visit >= guided_visits_per_node * @forward.size {
    @postponed.push_back(visit)
  } else if @has_seen(node) {
    @repeats.push_back(Entry { node, visit })
  } else {
    @seen_in[node] = @search
    @firsts.push((@hops[node], visit), (a, b) => a < b)
  }
}

// Every visit that's added comes back, just once.
pub fn Agenda.next(edit self) -> Size? {
  claim never panics
  claim terminates
  claim @node_count() == old @node_count()
  claim (result is none) == (old @size() == 0) and @size() == max(old @size() - 1, 0)
  claim every each: Size {
    @count_of(each) == (old self).count_of(each) - Int(result == each)
  }

  claim if result is none {
    every each: Size { @count_of(each) == 0 }
  }

  if @firsts.pop((a, b) => a < b) is some((_, visit)) { return visit }
  while @repeats.pop_front() is some(entry) {
    invariant @size() == old @size()
      and every each: Size { @count_of(each) == (old self).count_of(each) }

    if @borders_unseen(entry.node) { return entry.visit }
    @postponed.push_back(entry.visit)
  }

  @postponed.pop_front()
}

fn Agenda.has_seen(self, node: Size) -> Bool { @seen_in[node] == @search }

fn Agenda.borders_unseen(self, node: Size) -> Bool {
  @backward[node].any(other => not @has_seen(other))
    or @forward[node].any(other => not @has_seen(other))
}
