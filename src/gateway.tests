import ./budget { Budget }
import ./model
import ./reduce

test "each map's opening begins as the map does" {
  var memory = Budget.new(1 << 30)
  maps = reduce.diagram_of(each(model.grid(4, 4, 4), model.grid(1, 100, 2)), edit memory)
  gateway = Gateway.of(maps, each(0, 2, 20, 1000))
  for rank in 0..maps.total {
    opening = gateway.opening_for(maps, rank)
    joins = maps.joins_at(rank)
    for depth, level in maps.levels[..gateway.depth] {
      expect ((opening.joins >> depth) & 1 == 1) == joins.has(level.step.border)
    }
  }
}
