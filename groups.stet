// Counts the members of a tied part, a group at a time.
//
// Members are in the same group if they depend on the same shared node, or are joined by others
// that do. Groups are independent, so each one's combinations are tried by themselves, and their
// times add up where they would otherwise multiply.
part of probability

// Counts the members that a tied part has left, and returns its chance. In each group, any bits
// that are in `change_least` change less often than the others.
fn Plan.count_groups(edit self, start: Tally, change_least: Bits) -> Bounds {
  proved require start.end() <= @size()

  claim @size() == (old self).size()
  claim never panics

  groups = @groups_of(start)
  var tally = start

  // The largest group goes last, since by then only one entry of the tally is still wanted.
  for group_size in 1..=@shared_count {
    for bit in 0..@shared_count {
      group = groups[bit]
      if group.trailing_zeros() != bit or group.count_ones() != group_size { continue }

      prove has_bit(group, bit) by bits
      counted = @gather(tally, group)
      @count_group(tally, counted, group, change_least)
      tally = Tally { ..tally, counted }
    }
  }

  @counted_chance(tally)
}

// For each shared node, returns those of its group. That's none if no member depends on it.
fn Plan.groups_of(self, tally: Tally) -> [Bits; max_shared] {
  proved require tally.end() <= @size()

  var groups: [Bits; max_shared] = [0; max_shared]
  for member in @members_left(tally) {
    var joined = @depends_on(@links[member])
    for bit in 0..@shared_count {
      if has_bit(joined, bit) { joined |= groups[bit] }
    }

    for bit in 0..@shared_count {
      if has_bit(joined, bit) { groups[bit] = joined }
    }
  }

  groups
}

// Makes this group's members the next to be counted, and returns the count once they have been.
fn Plan.gather(edit self, tally: Tally, group: Bits) -> Size {
  proved require tally.end() <= @size()

  claim tally.counted <= result <= tally.size
  claim @size() == (old self).size()
  claim never panics

  var next = tally.first + tally.counted
  for at in tally.first + tally.counted..tally.end() {
    if (@depends_on(@links[@uncounted[at]]) & group) == 0 { continue }
    @uncounted.swap(at, next)
    next += 1
  }

  next - tally.first
}

// Brings a tally's entries up to its first `counted` members, the new ones of which are one group.
fn Plan.count_group(edit self, tally: Tally, counted: Size, group: Bits, change_least: Bits) {
  proved require tally.end() <= @size(), tally.counted <= counted <= tally.size
  proved require any bit in 0..@shared_count { has_bit(group, bit) }

  claim @size() == (old self).size()
  claim never panics

  (order, bit_count) = @order_of(group, change_least)
  lowest = max(counted - tally.spare() - 1, 0)

  // Each bit takes a copy of the entries, so they may only fit in a few batches. Those go from the
  // top down, since an entry is worked out from the old ones below it.
  batch_size = @waiting.size / bit_count
  var top = min(counted, tally.needed)
  while top > lowest {
    bottom = max(top - batch_size, lowest)
    batch = Batch { first: tally.first, from: tally.counted, to: counted, bottom, top }
    @blend_combinations(batch, group, order[..bit_count])
    @entries[tally.first + bottom..tally.first + top].copy_from(@reached[bottom..top])
    top = bottom
  }
}

// Lists a group's shared nodes, from the one that should change most often.
fn Plan.order_of(self, group: Bits, change_least: Bits) -> ([Bit; max_shared], Size) {
  claim result.1 <= max_shared
  claim every bit in 0..@shared_count {
    if has_bit(group, bit) { result.1 > 0 }
  }

  var order: [Bit; max_shared] = [0; max_shared], count = 0
  for bit in 0..@shared_count {
    if not has_bit(group, bit) { continue }

    var at = count
    while at > 0 and @changes_more_often(bit, order[at - 1], change_least) {
      order[at] = order[at - 1]
      at -= 1
    }

    order[at] = bit
    count += 1
  }

  (order, count)
}

// The node with less work changes more often, apart from those in `change_least`, which go last
// whatever their work. A node has to come before those that its chance depends on. It does, since
// they have lower bits and all of its work, and are in `change_least` if it is.
fn Plan.changes_more_often(self, bit: Bit, lower_bit: Bit, change_least: Bits) -> Bool {
  if has_bit(change_least, lower_bit) { return true }
  not has_bit(change_least, bit) and @shared[bit].work <= @shared[lower_bit].work
}

// Counts a batch in each combination of a group's bits, which change in this order, and leaves the
// blend of those entries in `reached[batch.bottom..batch.top]`.
fn Plan.blend_combinations(edit self, batch: Batch, group: Bits, order: [Bit]) {
  proved require batch.first + batch.to <= @size(), order.size <= max_shared
  proved require order.size * (batch.top - batch.bottom) <= @waiting.size

  claim @size() == (old self).size()
  claim never panics

  (bottom, width) = (batch.bottom, batch.top - batch.bottom)
  var combination: Bits = 0, changed = group
  for _ in 0..1 << order.size {
    case = Case.combination(combination)
    for index in 0..@step_count {
      if (@steps[index].depends_on & changed) == 0 { continue }
      @steps[index].chance = @count_rest(@steps[index].tally, case)
    }

    // A combination's entries wait for those of the one that differs from it by just that bit.
    @count_batch(batch, case)
    changed = 0
    for level, bit in order {
      changed |= only(bit)
      first = level * width
      if not has_bit(combination, bit) {
        for j in 0..width { @waiting[first + j] = @reached[bottom + j] }
        break
      }

      chance = @link_chance(@shared[bit].link, case)
      for j in 0..width {
        @reached[bottom + j] = chance.blend(@reached[bottom + j], @waiting[first + j])
      }
    }

    combination ^= changed
  }
}
