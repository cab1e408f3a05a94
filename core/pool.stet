// Holds the user's data for one kind of element, and decides which indexes are in use.
//
// An index is reused after its element is removed, but a stamp never is. So an index and a stamp
// together name one element for good.

// The stamp of an index that isn't in use. Real stamps start at 1.
const no_stamp = 0

type Slot<T: Owned> { stamp: Size, value: T? }

pub type Pool<T: Owned> { slots: List<Slot<T>>, vacant: List<Size>, last_stamp: Size }
  claim every slot in @slots { slot.stamp <= @last_stamp }
  claim every index in @vacant { index < @slots.size and @slots[index].stamp == no_stamp }
  claim every i in 0..@vacant.size {
    every j in 0..i { @vacant[i] != @vacant[j] }
  }

  // So count is the number of indexes that are in use.
  claim @slots.count(slot => slot.stamp != no_stamp) == @slots.size - @vacant.size

pub fn Pool.new() -> Pool<T> { Pool { slots: [], vacant: [], last_stamp: no_stamp } }

// How many elements there are.
pub fn Pool.count(self) -> Int { @slots.size - @vacant.size }

// Every index that's in use is less than this.
pub fn Pool.index_limit(self) -> Size { @slots.size }

pub fn Pool.has(self, index: Int) -> Bool {
  0 <= index < @slots.size and @slots[index].stamp != no_stamp
}

// Whether the element that was given this index and stamp is still here.
pub fn Pool.has_stamped(self, index: Int, stamp: Int) -> Bool {
  @has(index) and @slots[index].stamp == stamp
}

pub fn Pool.stamp(self, index: Int) -> Size { @slots[index].stamp }

// The indexes that are in use, in rising order.
pub fn Pool.indexes(self) -> List<Int> {
  claim every index in result { @has(index) }
  claim result.size == @count()
  claim every index in 0..@slots.size {
    if @has(index) { result.has(index) }
  }

  var indexes = List<Int>()
  for index, slot in @slots {
    invariant indexes.size == @slots[..index].count(earlier => earlier.stamp != no_stamp)

    if slot.stamp != no_stamp { indexes.push(index) }
  }

  indexes
}

pub fn Pool.at(self, index: Int) -> edit T {
  @slots[index].value else panic("a mesh only links to elements that it has")
}

// Stores a value, and returns its index. Until something is removed, those count up from 0.
pub fn Pool.add(edit self, take value: T) -> Size {
  claim not (old self).has(result) and @has(result) and identical(@at(result), old value)
  claim @count() == (old self).count() + 1 and @follows(old self)
  claim @differs_only_at(result, old self)
  claim every index: Int { @has(index) == (index == result or (old self).has(index)) }
  claim if (old self).is_full() {
    @is_full() and result == (old self).index_limit() and @index_limit() == result + 1
  }

  @last_stamp += 1
  slot = Slot { stamp: @last_stamp, value }
  if @vacant.pop() is some(index) {
    @slots[index] = slot
    return index
  }

  @slots.push(slot)
  @slots.size - 1
}

pub fn Pool.remove(edit self, index: Size) {
  require @has(index)
  claim not @has(index) and @count() == (old self).count() - 1 and @follows(old self)
  claim @differs_only_at(index, old self)
  claim every other: Int { @has(other) == (other != index and (old self).has(other)) }

  @slots[index] = Slot { stamp: no_stamp, value: none }
  @vacant.push(index)
}

// Whether every index below the limit is in use.
pub spec fn Pool.is_full(self) -> Bool {
  @vacant.size == 0 and every slot in @slots { slot.stamp != no_stamp }
}

// Whether every element here either was in the earlier pool, or has a stamp that's newer than it.
pub spec fn Pool.follows(self, earlier: Pool<T>) -> Bool {
  @last_stamp >= earlier.last_stamp and every index, slot in @slots {
    slot.stamp == no_stamp
      or slot.stamp > earlier.last_stamp
      or earlier.has_stamped(index, slot.stamp)
  }
}

// Whether an index has the same stamp and value as in the earlier pool.
pub spec fn Pool.is_same_at(self, index: Int, earlier: Pool<T>) -> Bool {
  @has(index) and earlier.has(index) and identical(@slots[index], earlier.slots[index])
}

// Whether every element here was in the earlier pool, with the same stamp and value.
pub spec fn Pool.is_part_of(self, earlier: Pool<T>) -> Bool {
  every index in 0..@slots.size {
    if @has(index) { @is_same_at(index, earlier) }
  }
}

pub spec fn Pool.differs_only_at(self, changed: Int, earlier: Pool<T>) -> Bool {
  @slots.size >= earlier.slots.size and every index, slot in @slots {
    index == changed or (index < earlier.slots.size and identical(slot, earlier.slots[index]))
  }
}
