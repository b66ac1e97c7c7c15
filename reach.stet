// Finds what a question reaches, without looking at the rest of the system, and cuts that into
// self-contained parts.
//
// A node is self-contained if the question reaches everything beneath it only through it, as is so
// of any event. It's independent of all the rest, so the part above can take it as a single event.
part of probability

// What a node is to the question that's being asked.
type Role =
  | used_once
  | shared   // It's used more than once, so it's supposed to happen, and then not to.
  | decided  // The shared nodes leave nothing about it to chance, so it can be used freely.

// Whether the self-contained part that a node is in reaches it through an even number of
// complements, and through an odd number.
type Ways { even: Bool = false, odd: Bool = false }

// What's known of a node that the question reaches. The walk's time is how many nodes it has
// finished, so the time at which it finishes one is that node's position.
type Visit {
  role: Role = :used_once,
  ways: Ways = Ways {},
  walked: Size = 0,  // How many of its members the walk has come to.
  started: Size = 0,
  finished: Size = 0,

  // The first and last times at which the walk met this node or anything beneath it.
  first_met: Size = 0,
  last_met: Size = 0,

  // If it's self-contained, `ids[first..end]` are the nodes inside it. A self-contained part
  // further down is among those, but the nodes inside that one aren't.
  is_self_contained: Bool = false,
  first: Size = 0,
  end: Size = 0,
}

// Each list is as long as the workspace's size. Clearing one would take as long as the system is
// large, so they hold whatever earlier questions left, and a visit is reset when it's first
// reached.
type Reach {
  ids: List<Size>,  // The first `count` are the nodes that are reached, each after its members.
  count: Size,
  visits: List<Visit>,  // For each node.
  path: List<Size>,     // A stack of the nodes that are being worked on.
}

fn Reach.new(size: Size) -> Reach {
  Reach {
    ids: List.filled(size, 0),
    count: 0,
    visits: List.filled(size, Visit {}),
    path: List.filled(size, 0),
  }
}

fn Reach.size(self) -> Size { @ids.size }

fn Reach.find(edit self, system: System, asked: Size) {
  @walk(system, asked)
  @cut_into_parts(system)
  @find_ways(system)
}

// Goes depth first, in a loop since a chain of parts can be deeper than the stack.
fn Reach.walk(edit self, system: System, asked: Size) {
  @count = 0
  @visits[asked] = Visit {}
  @path[0] = asked
  var depth = 1
  while depth > 0 {
    id = @path[depth - 1]
    members = system.members_of(id)
    if @visits[id].walked >= members.size {
      @visits[id].finished = @count
      @ids[@count] = id
      @count += 1
      depth -= 1
      continue
    }

    member = members[@visits[id].walked]
    @visits[id].walked += 1
    if @has_finished(member) {
      @visits[member].role = :shared
      @visits[member].last_met = @count
    } else {
      @visits[member] = Visit { started: @count }
      @path[depth] = member
      depth += 1
    }
  }
}

// An earlier question's position can't pass for this one's, since `ids` has to agree with it.
fn Reach.has_finished(self, id: Size) -> Bool {
  position = @visits[id].finished
  position < @count and @ids[position] == id
}

// Reorders `ids` so that the nodes inside each self-contained part are side by side. They wait in
// `path` until their part comes.
fn Reach.cut_into_parts(edit self, system: System) {
  var placed = 0, waiting = 0
  for position in 0..@count {
    id = @ids[position]
    var visit = @visits[id], last_met_beneath = 0
    var is_decided = if system.nodes[id].rule is :event(chance) { chance.is_sure() } else { true }
    visit.first_met = position
    for member in system.members_of(id) {
      visit.first_met = min(visit.first_met, @visits[member].first_met)
      last_met_beneath = max(last_met_beneath, @visits[member].last_met)
      if @visits[member].role is :used_once { is_decided = false }
    }

    visit.last_met = max(visit.last_met, last_met_beneath)
    visit.is_self_contained = visit.started <= visit.first_met and last_met_beneath <= position
    if visit.is_self_contained {
      var bottom = waiting
      while bottom > 0 and @visits[@path[bottom - 1]].finished >= visit.started {
        bottom -= 1

        // What's shared inside a self-contained part isn't decided for the part above.
        if @visits[@path[bottom]].role is :shared { is_decided = false }
      }

      (visit.first, visit.end) = (placed, placed + waiting - bottom)
      @ids[visit.first..visit.end].copy_from(@path[bottom..waiting])
      (placed, waiting) = (visit.end, bottom)
    }

    if is_decided { visit.role = :decided }
    @visits[id] = visit
    @path[waiting] = id
    waiting += 1
  }
}

// A part is still after its members in `ids`, so going backward passes each one's ways down.
fn Reach.find_ways(edit self, system: System) {
  for position in reverse 0..@count {
    id = @ids[position]
    var ways = if @visits[id].is_self_contained { Ways { even: true } } else { @visits[id].ways }
    if system.nodes[id].rule is :complement { ways = Ways { even: ways.odd, odd: ways.even } }
    for member in system.members_of(id) {
      known = @visits[member].ways
      @visits[member].ways = Ways { even: known.even or ways.even, odd: known.odd or ways.odd }
    }
  }
}

fn Reach.inside(self, id: Size) -> [Size] { @ids[@visits[id].first..@visits[id].end] }

// What's shared is the node at which routes meet. So a shared part counts once, and an event that's
// only used by that part doesn't count at all.
fn Reach.shared_count(self, id: Size) -> Size {
  @inside(id).count(inner => @visits[inner].role is :shared)
}

// The most shared nodes that are inside any one self-contained part.
fn Reach.most_shared(self) -> Size {
  var most = 0
  for id in @ids[..@count] { most = max(most, @shared_count(id)) }
  most
}

fn Bounds.is_sure(self) -> Bool { @is_impossible() or @is_certain() }
