// A system of named events and parts, in which each can be used any number of times.
part of probability

// An event or a part. Its id is its position among the system's nodes, and its members are
// `members[first..end]` of the system.
type Node { rule: Rule, first: Size, end: Size }
  claim @first <= @end
  claim if @rule is :complement { @end == @first + 1 }

type Rule = event(Bounds) | at_least(Count) | complement

// Events with different names are independent. A name stands for the same event or part wherever
// it's used.
pub type System { ids: Map<Text, Size>, nodes: List<Node>, members: List<Size> }
  claim every _, id in @ids { id < @nodes.size }
  claim are_in_order(@nodes, @members)
  claim every pub method {
    if fails { identical(self, old self) }
  }

// Each part's members were declared before it, so nothing depends on itself.
spec fn are_in_order(nodes: [Node], members: [Size]) -> Bool {
  every id, node in nodes {
    node.end <= members.size
      and every at in node.first..node.end { members[at] < id }
      and every earlier in 0..id { nodes[earlier].end <= node.first }
  }
}

// Why a system wasn't changed. Each case has the name that's at fault.
pub type Misnamed = already_declared(Text) | undeclared(Text) | not_an_event(Text)

pub Misnamed is Shown {
  fn text(self) -> Text {
    match self {
      :already_declared(name) => "\"{name}\" is already declared"
      :undeclared(name) => "\"{name}\" isn't declared"
      :not_an_event(name) => "\"{name}\" is a part, so its chance comes from its members"
    }
  }
}

pub fn System.new() -> System { System { ids: Map(), nodes: [], members: [] } }

pub fn System.add_event(edit self, name: Str, chance: Bounds) fails Misnamed {
  @declare(name, :event(chance), [])
}

// Declares a part that happens if all of its members do. That's certain if there are none.
pub fn System.add_all(edit self, name: Str, members: [Text]) fails Misnamed {
  @add_at_least(name, members.size, members)
}

// Declares a part that happens if any of its members does. That's impossible if there are none.
pub fn System.add_any(edit self, name: Str, members: [Text]) fails Misnamed {
  @add_at_least(name, 1, members)
}

// Declares a part that happens if at least `needed` of its members do. One that's listed twice
// counts twice.
pub fn System.add_at_least(edit self, name: Str, needed: Count, members: [Text]) fails Misnamed {
  @declare(name, :at_least(needed), members)
}

// Declares a part that happens if its member doesn't.
pub fn System.add_complement(edit self, name: Str, member: Str) fails Misnamed {
  @declare(name, :complement, [member])
}

// Gives an event a new chance, wherever it's used.
pub fn System.set_chance(edit self, name: Str, chance: Bounds) fails Misnamed {
  claim succeeds == ((old @ids).get(name) is some(id) and (old @nodes)[id].rule is :event(_))
  claim if succeeds { @nodes[@ids[name]].rule == :event(chance) }
  claim identical(@ids, old @ids) and @members == old @members
  claim every id, node in old @nodes { @ids.get(name) == id or @nodes[id] == node }

  id = @ids.get(name) else fail :undeclared(name)
  node = @nodes[id]
  if node.rule is not :event(_) { fail :not_an_event(name) }
  @nodes[id] = Node { ..node, rule: :event(chance) }
}

fn System.declare(edit self, name: Str, rule: Rule, members: [Text]) fails Misnamed {
  proved require if rule is :complement { members.size == 1 }

  claim succeeds == (not (old @ids).has(name) and members.all(member => (old @ids).has(member)))
  claim if fails { identical(self, old self) }
  claim every other: Text { other == name or @ids.get(other) == (old @ids).get(other) }
  claim if succeeds {
    @ids.get(name) == old @nodes.size
      and @nodes == old @nodes + [Node { rule, first: old @members.size, end: @members.size }]
      and @members == old @members + members.map(member => (old @ids)[member])
  }

  if @ids.has(name) { fail :already_declared(name) }

  var member_ids = List<Size>()
  for member in members {
    member_ids.push(@ids.get(member) else fail :undeclared(member))
  }

  first = @members.size
  @members.extend(member_ids)
  @ids[name] = @nodes.size
  @nodes.push(Node { rule, first, end: @members.size })
}
