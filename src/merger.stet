// Merges the equal states in a list, each of which has its bytes packed into words.
//
// What a hash table's slot holds is as hard to predict as a coin. So a block of states is sorted by
// that first, and each kind then has a loop of its own.
import masks
import ./group { block_size }
import ./lanes { each_bit }

// The most states that can be merged at once.
pub const max_states = Int(u32.max_value()) - 1

// Each entry of the table is 0, or 1 more than the position of a state in `distinct`.
pub type Merger<words> { table: List<u32>, pub readonly distinct: List<[u64; words]> }

const slots_per_state = 3

pub fn bytes_for(states: Size, words: Size) -> Size { states * (4 * slots_per_state + 8 * words) }

// It mustn't be given more than this many states in all.
pub fn Merger.new<words>(states: Size) -> Merger<words> {
  require states <= max_states

  var distinct = List<[u64; words]>()
  distinct.reserve_exact(states)
  Merger { table: new_table(slots_per_state * states), distinct }
}

// Returns the position in `distinct` that each of these states ends up at.
pub simd fn Merger.add<words>(edit self, states: [[u64; words]]) -> List<u32> {
  // No state is ever merged with one that differs from it.
  claim result.size == states.size and (old @distinct).is_prefix_of(@distinct)
  claim every i, state in states { @distinct.get(result[i]) == state }

  var links = List<u32>.filled(states.size, 0), last = [[u64(0); words]; block_size]
  whole = states.size / block_size
  for block in 0..whole {
    invariant every i in 0..block * block_size { @distinct.get(links[i]) == states[i] }

    @add_block(states.chunk(block, block_size), block_size, edit links.chunk(block, block_size))
  }

  rest = states.size % block_size
  if rest > 0 {
    var last_links = [u32(0); block_size]
    last[..rest].copy_from(states.last_items(rest))
    @add_block(last, rest, edit last_links)
    links[whole * block_size..].copy_from(last_links[..rest])
  }

  links
}

inline fn Merger.add_block<words>(
  edit self,
  states: [[u64; words]],
  count: Int,
  edit links: [u32],
) {
  require states.size == block_size, links.size == block_size, 0 < count <= block_size
  claim (old @distinct).is_prefix_of(@distinct)
  claim every i in 0..count { @distinct.get(links[i]) == states[i] }

  edit table = @table[..]
  size = u32(table.size)
  var homes = [u32(0); block_size], entries = [u32(1); block_size]
  for k in 0..block_size { homes[k] = home_slot(digest(states[k]), size) }

  // The first state to find a slot empty reserves it.
  for k in 0..count {
    edit entry = table[homes[k]]
    entries[k] = entry
    entry = max(entry, 1)
  }

  fresh = masks.bitmask_x64(k => entries[k] == 0)
  each_bit(fresh, k => {
    invariant every i in 0..count {
      if i < k and has_bit(fresh, i) { @distinct.get(links[i]) == states[i] }
    }

    links[k] = u32(@distinct.size)
    @distinct.push(states[k])
    table[homes[k]] = links[k] + 1
  })

  var clashes: u64 = 0
  others = ~fresh & group.first_lanes(count)
  prove every i in 0..64 { has_bit(others, i) == (i < count and not has_bit(fresh, i)) } by bits
  each_bit(others, k => {
    invariant every i in 0..count {
      if i < k or has_bit(fresh, i) { has_bit(clashes, i) or @distinct.get(links[i]) == states[i] }
    }

    links[k] = table[homes[k]] - 1
    clashes = lanes.with_bit_if(clashes, k, @distinct[links[k]] != states[k])
  })

  each_bit(clashes, k => {
    invariant every i in 0..count {
      if i < k or not has_bit(clashes, i) { @distinct.get(links[i]) == states[i] }
    }

    var slot = homes[k]
    loop {
      slot = if slot + 1 == size { 0 } else { slot + 1 }
      if table[slot] == 0 {
        @distinct.push(states[k])
        table[slot] = u32(@distinct.size)
        break
      }

      if @distinct[table[slot] - 1] == states[k] { break }
    }

    links[k] = table[slot] - 1
  })
}

// A slot's number has to fit 32 bits, so a table for billions of items is fuller than usual.
pub fn new_table(slots: Size) -> List<u32> { List.filled(min(slots, u32.max_value()), 0) }

pub inline fn digest<words>(key: [u64; words]) -> u64 {
  if words == 1 { key[0] } else { key[0] +% key[words - 1] *% 0x5851_f42d_4c95_7f2d }
}

// Takes the top bits of a product, which are the well-mixed ones. The factor is 2^64 over the
// golden ratio.
pub inline fn home_slot(key: u64, size: u32) -> u32 {
  u32((((key *% 0x9e37_79b9_7f4a_7c15) >> 32) * u64(size)) >> 32)
}
