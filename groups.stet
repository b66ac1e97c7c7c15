// Counts the members of a self-contained part, a group at a time.
//
// Members are in the same group if they depend on the same shared node, or are joined by others
// that do. Groups are independent, so each one's combinations are tried by themselves, and their
// times add up where they would otherwise multiply.
part of probability

// Returns the chance of the step for the self-contained part itself.
fn Plan.count_groups(edit self, whole: Step) -> Bounds {
  proved require whole.end <= @size()

  claim @size() == (old self).size()
  claim never panics

  groups = @groups_of(whole)
  var step = whole

  // The largest group goes last, since by then only one entry of the tally is still wanted.
  for group_size in 1..=@shared_count {
    for bit in 0..@shared_count {
      group = groups[bit]
      if group.trailing_zeros() != bit or group.count_ones() != group_size { continue }

      prove has_bit(group, bit) by bits
      counted = @gather(step, group)
      @count_group(step, counted, group)
      step = Step { ..step, counted }
    }
  }

  @tallies[whole.first + whole.needed - 1]
}

// For each shared node, returns those of its group. That's none if no member depends on it.
fn Plan.groups_of(self, step: Step) -> [Bits; max_shared] {
  proved require step.end <= @size()

  var groups: [Bits; max_shared] = [0; max_shared]
  for member in @uncounted[step.first + step.counted..step.end] {
    var joined = @depends_on(@links[member])
    for bit in 0..@shared_count {
      if has_bit(joined, bit) { joined |= groups[bit] }
    }

    for bit in 0..@shared_count {
      if has_bit(joined, bit) { groups[bit] = joined }
    }
  }

  groups
}

// Makes this group's members the next to be counted, and returns the count once they have been.
fn Plan.gather(edit self, step: Step, group: Bits) -> Size {
  proved require step.end <= @size()

  claim step.counted <= result <= step.end - step.first
  claim @size() == (old self).size()
  claim never panics

  var next = step.first + step.counted
  for at in step.first + step.counted..step.end {
    if (@depends_on(@links[@uncounted[at]]) & group) == 0 { continue }
    @uncounted.swap(at, next)
    next += 1
  }

  next - step.first
}

// Brings a step's tally up to its first `counted` members, the new ones of which are one group.
fn Plan.count_group(edit self, step: Step, counted: Size, group: Bits) {
  proved require step.end <= @size(), step.counted <= counted <= step.end - step.first
  proved require any bit in 0..@shared_count { has_bit(group, bit) }

  claim @size() == (old self).size()
  claim never panics

  (order, bit_count) = @by_work(group)
  lowest = max(counted - step.spare() - 1, 0)

  // Each bit takes a copy of the entries, so they may only fit in a few batches. Those go from the
  // top down, since an entry is worked out from the old ones below it.
  batch_size = @waiting.size / bit_count
  var top = min(counted, step.needed)
  while top > lowest {
    bottom = max(top - batch_size, lowest)
    batch = Step { ..step, end: step.first + counted, needed: top, depends_on: group }
    @blend_combinations(batch, bottom, order[..bit_count])
    @tallies[step.first + bottom..step.first + top].copy_from(@reached[bottom..top])
    top = bottom
  }
}

// Lists a group's shared nodes from the one that should change most often, which is the one with
// the least work. Each has to come before those that its chance depends on. It does, since they
// have all of its work, and a tie goes to the higher bit.
fn Plan.by_work(self, group: Bits) -> ([Bit; max_shared], Size) {
  claim result.1 <= max_shared
  claim every bit in 0..@shared_count {
    if has_bit(group, bit) { result.1 > 0 }
  }

  var order: [Bit; max_shared] = [0; max_shared], count = 0
  for bit in 0..@shared_count {
    if not has_bit(group, bit) { continue }

    var at = count
    while at > 0 and @shared[order[at - 1]].work >= @shared[bit].work {
      order[at] = order[at - 1]
      at -= 1
    }

    order[at] = bit
    count += 1
  }

  (order, count)
}

// Counts the members that a step has left in each combination of these bits, and leaves the blend
// of those tallies in `reached[lowest..step.needed]`.
fn Plan.blend_combinations(edit self, step: Step, lowest: Size, order: [Bit]) {
  proved require step.end <= @size(), lowest < step.needed, order.size <= max_shared
  proved require order.size * (step.needed - lowest) <= @waiting.size

  claim @size() == (old self).size()
  claim never panics

  width = step.needed - lowest
  var combination: Bits = 0, changed = step.depends_on
  for _ in 0..1 << order.size {
    case = Case.combination(combination)
    for index in 0..@step_count {
      if (@steps[index].depends_on & changed) == 0 { continue }
      @steps[index].chance = @finish(@steps[index], case)
    }

    // A tally waits for the one that differs from it by just that bit.
    @count_rest(step, lowest, case)
    changed = 0
    for level, bit in order {
      changed |= only(bit)
      first = level * width
      if not has_bit(combination, bit) {
        for j in 0..width { @waiting[first + j] = @reached[lowest + j] }
        break
      }

      chance = @chance_of(@shared[bit].link, case)
      for j in 0..width {
        @reached[lowest + j] = chance.blend(@reached[lowest + j], @waiting[first + j])
      }
    }

    combination ^= changed
  }
}
