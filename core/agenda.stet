// Chooses which visit a search continues from. That affects its speed, but never the finish time.
//
// Plain breadth-first order would see hundreds of copies of each node before it got far. So a
// guided search puts new nodes first, and moves through time only when it has no other way to reach
// one.

// `visit` is the search's own number for it.
type Entry { node: Size, visit: Size }

pub type Agenda {
  // The nodes that each node's edges lead to, and come from.
  forward: List<List<Size>>,
  backward: List<List<Size>>,
  // How many edges each node is from a node that the search is aimed at.
  hops: List<Int>,
  // The last search in which each node was seen, at any tick.
  seen_in: List<Int>,
  search: Int = 0,
  is_guided: Bool = true,
  // First visits to their nodes, as (hops, visit).
  firsts: Heap<(Int, Size)> = Heap(),
  repeats: Deque<Entry> = Deque(),
  postponed: Deque<Size> = Deque(),
}

pub fn Agenda.new(take forward: List<List<Size>>, take backward: List<List<Size>>) -> Agenda {
  zeros = List.filled(forward.size, 0)
  Agenda { forward, backward, hops: zeros, seen_in: zeros }
}

// Aims at the nodes that have the most left. If those were put off, the ticks in which they stood
// idle would have to be filled in afterward, by paths that reach far back in time.
pub fn Agenda.aim(edit self, supplies: [Int]) {
  most = supplies.max() else return
  unreached = supplies.size
  @hops.fill(unreached)
  var queue = Deque<Size>()
  for node, supply in supplies {
    if supply <= most / 2 { continue }
    @hops[node] = 0
    queue.push_back(node)
  }

  while queue.pop_front() is some(node) {
    for next in @forward[node] {
      if @hops[next] != unreached { continue }
      @hops[next] = @hops[node] + 1
      queue.push_back(next)
    }
  }
}

// Begins a search that has a new number. One that isn't guided is breadth first.
pub fn Agenda.restart(edit self, search: Int, is_guided: Bool) {
  @search = search
  @is_guided = is_guided
  @firsts = Heap()
  @repeats.clear()
  @postponed.clear()
}

pub fn Agenda.add(edit self, node: Size, visit: Size) {
  if not @is_guided {
    @postponed.push_back(visit)
  } else if @has_seen(node) {
    @repeats.push_back(Entry { node, visit })
  } else {
    @seen_in[node] = @search
    @firsts.push((@hops[node], visit), (a, b) => a < b)
  }
}

pub fn Agenda.next(edit self) -> Size? {
  if @firsts.pop((a, b) => a < b) is some((_, visit)) { return visit }
  while @repeats.pop_front() is some(entry) {
    if @borders_unseen(entry.node) { return entry.visit }
    @postponed.push_back(entry.visit)
  }

  @postponed.pop_front()
}

fn Agenda.has_seen(self, node: Size) -> Bool { @seen_in[node] == @search }

fn Agenda.borders_unseen(self, node: Size) -> Bool {
  @backward[node].any(other => not @has_seen(other))
    or @forward[node].any(other => not @has_seen(other))
}
