// Shares stems among needs, as a flow from each need to the flowers that it allows. A flow can move
// one need to its substitute to make room for another, which taking stems in turn can't.
import graph { Graph, Network }
import ./needs { Need, Pick, Pool }
import ./turns

const source = 0
const sink = 1
const first_flower = 2

// The most that one edge can carry. It's far more than there can be of one flower, but a batch of
// bouquets, or the day's lines pooled together, may want more than that from many flowers.
const max_capacity = Int(u32.max_value())

// The edges of a network. Those from needs to flowers come first, in the order of the needs and
// then of their choices. Those from the source to the needs come next.
type Edges {
  node_count: Size,
  ends: List<(Int, Int)> = [],
  capacities: List<u32> = [],
  costs: List<u32> = [],
}

fn Edges.add(edit self, from: Int, to: Int, capacity: Int, cost: Int = 0) {
  @ends.push((from, to))
  @capacities.push(u32(capacity))
  @costs.push(u32(cost))
}

// A substitute costs more the earlier its need is, so the cheapest flow has few of them.
fn Edges.new(stock: [Size], needs: [Need]) -> Edges {
  first_need = first_flower + stock.size
  var edges = Edges { node_count: first_need + needs.size }
  for index, need in needs {
    for flower in need.choices {
      cost = if flower == need.asked_for() { 0 } else { needs.size - index }

      // This edge never fills up, so a need that's short reaches all of its choices.
      edges.add(first_need + index, first_flower + flower, min(need.stems + 1, max_capacity), cost)
    }
  }

  // A need that's too large for one edge gets several.
  for index, need in needs {
    for carried in 0..need.stems by max_capacity {
      edges.add(source, first_need + index, min(need.stems - carried, max_capacity))
    }
  }

  for flower, stems in stock { edges.add(first_flower + flower, sink, stems) }

  edges
}

fn Edges.network(self) -> Network {
  Network.from_edges(@node_count, @ends) else panic("every choice is a flower in the stock")
}

// Between them, these flowers have so many fewer stems than are wanted of them alone. Not every mix
// of them would make that up, so the florist is told what an order `lacks` instead.
pub data Bottleneck { flowers: List<Size>, stems: Size }

// Returns what keeps these needs from all being met, which is nothing if they can be. Flowers that
// can't stand in for each other are reported apart.
pub fn bottlenecks(stock: [Size], needs: [Need]) -> List<Bottleneck> {
  edges = Edges(stock, needs)
  flow = edges.network().max_flow(source, sink, edges.capacities)
  if flow.total == needs.sum(need => need.stems) { return [] }

  // These are the flowers that would help, if there were more of them.
  is_scarce = flow.is_source_side[first_flower..]
  stuck = needs.filter(need => need.choices.all(flower => is_scarce[flower]))
  groups(stock.size, stuck).map(flowers => {
    wanted = stuck.sum(need => if flowers.has(need.asked_for()) { need.stems } else { 0 })
    Bottleneck { flowers, stems: wanted - flowers.sum(flower => stock[flower]) }
  })
}

// Returns what an order's lines lack, given the bottlenecks that they have along with the higher
// needs. Those are all met, and then each line is filled as far as it can be, starting with those
// that have the fewest choices. So any mix of these stems would meet them all, and no fewer would.
pub fn lacks(stock: [Size], higher: [Need], lines: [Need], found: [Bottleneck]) -> List<Need> {
  require lines.all(line => line.stems <= max_capacity)

  // A need that allows any other flower is met without taking these.
  var is_short = List.filled(stock.size, false)
  for flower in found.flat_map(bottleneck => bottleneck.flowers) { is_short[flower] = true }
  rivals = higher.filter(need => need.choices.all(flower => is_short[flower]))
  stuck = lines
    .filter(line => line.choices.all(flower => is_short[flower]))
    .sorted_by(line => line.allowed().size)

  // A stem costs more the later its line's turn, so the cheapest flow fills them in turn.
  needs = stuck + rivals
  var edges = Edges(stock, needs)
  first_line = needs.sum(need => need.choices.size)
  edges.costs = List.filled(edges.ends.size, u32(0))
  for turn in 0..stuck.size { edges.costs[first_line + turn] = u32(turn + 1) }

  wanted = needs.sum(need => need.stems)
  flow = edges.network().min_cost_flow(source, sink, edges.capacities, edges.costs, wanted)
  var lacking = List<Need>()
  for turn, line in stuck {
    stems = line.stems - flow.edge_flows[first_line + turn]
    if stems > 0 { lacking.push(Need { ..line, stems }) }
  }

  Pool(lacking).needs.sorted_by(need => need.choices)
}

// Returns the flowers that these needs name, in groups that no need has a choice between.
pub fn groups(flower_count: Size, needs: [Need]) -> List<List<Size>> {
  var links = List<(Int, Int)>(), is_named = List.filled(flower_count, false)
  for need in needs {
    for flower in need.choices {
      links.push((need.asked_for(), flower))
      is_named[flower] = true
    }
  }

  linked = Graph.from_edges(flower_count, links) else panic("every choice is a flower in the stock")
  all = linked.connected_components().to_lists()
  all.filter(group => is_named[group[0]]).map(group => group.map(flower => Size(flower)))
}

// Returns the picks for each of these needs, which have no bottlenecks. The first need gets as many
// stems as it can of the flower that it asked for, then the second does, and so on.
pub fn share(stock: [Size], needs: [Need]) -> List<List<Pick>> {
  edges = Edges(stock, needs)
  wanted = needs.sum(need => need.stems)
  flow = edges.network().min_cost_flow(source, sink, edges.capacities, edges.costs, wanted)

  var shares = List<List<Pick>>(), edge = 0
  for need in needs {
    var picks = List<Pick>()
    for flower in need.choices {
      stems = flow.edge_flows[edge]
      if stems > 0 { picks.push(Pick { flower, stems }) }
      edge += 1
    }

    shares.push(picks)
  }

  // The cheapest flow is only a start, since in a sum of costs two later needs outweigh an earlier.
  turns.take_turns(stock, needs, shares)
}

// Returns how many stems of each flower to buy, as if they were sold singly, or none if there
// aren't enough. The flowers on sale are listed with their stems, the cheapest first.
pub fn stems_to_buy(stock: [Size], on_sale: [(Size, Size)], needs: [Need]) -> List<Size>? {
  var edges = Edges(stock, needs)
  first_sale = edges.ends.size

  // Any choice is as good as another here. Only the order of the prices affects what's cheapest.
  edges.costs = List.filled(first_sale, u32(0))
  for rank, (flower, stems) in on_sale { edges.add(first_flower + flower, sink, stems, rank + 1) }

  wanted = needs.sum(need => need.stems)
  flow = edges.network().min_cost_flow(source, sink, edges.capacities, edges.costs, wanted)
  if flow.total < wanted { return none }

  var bought = List.filled(stock.size, Size(0))
  for rank, (flower, _) in on_sale { bought[flower] = flow.edge_flows[first_sale + rank] }
  bought
}
