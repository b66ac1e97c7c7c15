// Asking a system for the chance of an event or a part.
part of probability

// The most shared events that one self-contained part can have. Each may double its time.
pub const max_shared = 20

// Why a system didn't give a chance. There's no name in it, since copying one would allocate.
pub type Unanswered = undeclared | needs_workspace(Size) | too_many_shared(Size)

pub Unanswered is Shown {
  fn text(self) -> Text {
    match self {
      :undeclared => "the name that was asked about isn't declared"
      :needs_workspace(size) => "this needs a workspace of size {size}"
      :too_many_shared(count) => "this has {count} shared events, and the limit is {max_shared}"
    }
  }
}

// The space that a question borrows. One can serve for any number of questions and systems.
pub type Workspace { reach: Reach, plan: Plan }
  claim @plan.size() == @reach.size()

pub fn Workspace.new(size: Size) -> Workspace {
  claim result.size() == size

  Workspace { reach: Reach(size), plan: Plan(size) }
}

pub fn Workspace.size(self) -> Size { @reach.size() }

// Makes enough space to ask about anything that's been declared so far.
pub fn System.workspace(self) -> Workspace {
  claim every id in 0..@nodes.size { result.size() >= @workspace_size(id) }

  Workspace(max(@nodes.size, @members.size))
}

// The chance of an event or a part, in which an event is the same one however often it's used.
pub fn System.chance_of(self, name: Str, edit workspace: Workspace) -> Bounds fails Unanswered {
  // A question is only refused for the reason that's given, and the space that it asks for is
  // enough.
  spec id = @ids.get(name)
  claim match id {
    none => fails :undeclared
    some(known) if (old workspace).size() < @workspace_size(known) => {
      fails :needs_workspace(needed) and needed == @workspace_size(known)
    }
    else => succeeds or (fails :too_many_shared(count) and count > 20)
  }

  claim workspace.size() == (old workspace).size()
  claim never allocates
  claim never panics
  claim terminates

  asked = @ids.get(name) else fail :undeclared
  size = @workspace_size(asked)
  if workspace.size() < size { fail :needs_workspace(size) }

  workspace.reach.find(self, asked)
  most_shared = workspace.reach.most_shared()
  if most_shared > max_shared { fail :too_many_shared(most_shared) }

  for id in workspace.reach.parts() {
    if workspace.reach.findings[id].is_self_contained() {
      workspace.plan.work_out(self, workspace.reach, id)
    }
  }

  workspace.plan.known_chance(self, asked)
}

fn System.workspace_size(self, asked: Size) -> Size {
  proved require asked < @nodes.size

  max(asked + 1, @nodes[asked].end)
}

// Whether a node is declared, and a workspace of this size is enough for it.
spec fn System.fits(self, id: Int, size: Int) -> Bool {
  0 <= id < @nodes.size and id < size and @nodes[id].end <= size
}

fn System.members_of(self, id: Size) -> [Size] {
  proved require id < @nodes.size

  claim every member in result { member < id and @nodes[member].end <= @nodes[id].end }

  node = @nodes[id]
  @members[node.first..node.end]
}
