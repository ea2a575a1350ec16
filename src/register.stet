// Counts the nodes of the fully reduced diagram, in which none is just a bit and no two are equal.
// That doesn't depend on how the diagram was built, so it's the size that `count` reports.
import ./budget { Budget, Refusal }
import ./diagram { Arc, Diagram, Node, dead_end, reach }

// The nodes are numbered as they're found. The numbers 0 and 1 are for the diagram's two ends.
type Number = u32

// A node is *forced* if no map cuts its border, so it has one child. The forced nodes that have the
// same child are in a list, which starts at the child's `parent` and goes on by `sibling`. The
// latest is first.
data Entry { parent: Number = 0, sibling: Number = 0, depth: u32 = 0 }

type Register {
  entries: List<Entry>,

  // For each level, the number of each stored node.
  stored: List<List<List<Number>>>,

  // The current level's nodes that have two children.
  forks: Map<u64, Number> = Map(),
}

// A list or a Map may have twice the room that it's using.
const bytes_per_entry = 2 * 12
const bytes_per_fork = 2 * 24
const bytes_per_number = 4

// Returns the number of nodes, counting the two ends. It frees each level once it's done with.
pub fn reduced_size(take maps: Diagram, edit memory: Budget) -> Int {
  var register = Register {
    entries: [Entry {}, Entry {}],
    stored: List.filled(maps.levels.size, []),
  }

  var levels = take maps.levels
  while levels.pop() is some(level) {
    depth = levels.size
    memory.spend(level.size() * (bytes_per_number + bytes_per_fork))
    for page in level.pages {
      // At worst, each bit of an arc is a new node.
      bits = page.sum(node => node.cut().path().count_ones() + node.join().path().count_ones())
      register.make_room(bits, edit memory)
      before = register.entries.size
      var numbers = List<Number>()
      numbers.reserve_exact(page.size)
      for node in page { numbers.push(register.number_node(depth, node)) }
      register.stored[depth].push(numbers)
      memory.refund((bits - (register.entries.size - before)) * bytes_per_entry)
    }

    register.forks = Map()
    memory.refund(level.size() * bytes_per_fork + level.bytes())
  }

  register.make_room(reach, edit memory)
  _ = register.number_arc(0, maps.root, 0)
  register.entries.size
}

fn Register.make_room(self, nodes: Size, edit memory: Budget) {
  if @entries.size + nodes > Number.max_value() { fail Refusal.too_many_nodes }
  memory.spend(nodes * bytes_per_entry)
}

fn Register.number_node(edit self, depth: Int, node: Node) -> Number {
  (cut, join) = (@number_arc(depth, node.cut(), 1), @number_arc(depth, node.join(), 1))
  if join == 0 { return cut }
  if cut == 0 { return @number_forced(depth, join) }
  number = @forks.get_or_insert((u64(cut) << 32) | u64(join), Number(@entries.size))
  if number == @entries.size { @entries.push(Entry {}) }
  number
}

// Returns the number of the first node that an arc meets after it has passed `skipped` levels.
fn Register.number_arc(edit self, depth: Int, arc: Arc, skipped: Int) -> Number {
  if arc == dead_end { return 0 }
  end = depth + arc.length()
  var number = if end == @stored.size { 1 } else { diagram.item(@stored[end], arc.node()) }
  var joins = (arc.path() ^ (u32(1) << arc.length())) >> skipped
  while joins != 0 {
    last = reach - 1 - joins.leading_zeros()
    number = @number_forced(depth + skipped + last, number)
    joins ^= u32(1) << last
  }

  number
}

fn Register.number_forced(edit self, depth: Int, child: Number) -> Number {
  // The levels are taken from the last up, so the rest of the list is too far down to match.
  var number = @entries[child].parent
  while number != 0 and @entries[number].depth < depth + reach {
    if @entries[number].depth == depth { return number }
    number = @entries[number].sibling
  }

  number = Number(@entries.size)
  @entries.push(Entry { sibling: @entries[child].parent, depth: u32(depth) })
  @entries[child].parent = number
  number
}
