// Shares stems among needs, as a flow from each need to the flowers that it allows. A flow can move
// one need to its substitute to make room for another, which taking stems in turn can't.
import graph { Flow, Graph, Network }
import ./needs { Need, Pick, Pool }
import ./turns

const source = 0
const sink = 1
const first_flower = 2

// The most that one edge can carry. It's far more than there can be of one flower, but a batch of
// bouquets, or the day's lines pooled together, may want more than that from many flowers.
const max_capacity = Int(u32.max_value())

// An edge's number, which is its place in each of the lists that describe a network or a flow.
type Edge = Size

// The edge by which a need gets one of the flowers that it allows.
data Choice { need: Size, flower: Size, edge: Edge }

// The edges of a network, in which stems flow from the source to each need, then to the flowers
// that it allows, and then to the sink. Each search sets the costs that it goes by.
type Edges {
  node_count: Size,
  ends: List<(Int, Int)> = [],
  capacities: List<u32> = [],
  costs: List<u32> = [],
  choices: List<Choice> = [],

  // For each need, its edge from the source, or the first if it has several.
  demands: List<Edge> = [],
}

fn flower_node(flower: Size) -> Size { first_flower + flower }

fn Edges.add(edit self, from: Int, to: Int, capacity: Int, cost: Int = 0) -> Edge {
  @ends.push((from, to))
  @capacities.push(u32(capacity))
  @costs.push(u32(cost))
  @ends.size - 1
}

// Every edge starts out free. Their order decides between flows that cost the same.
fn Edges.new(stock: [Size], needs: [Need]) -> Edges {
  first_need = first_flower + stock.size
  var edges = Edges { node_count: first_need + needs.size }
  edges.reserve(stock.size, needs)
  for index, need in needs {
    for flower in need.choices {
      // This edge never fills up, so a need that's short reaches all of its choices.
      edge = edges.add(first_need + index, flower_node(flower), min(need.stems + 1, max_capacity))
      edges.choices.push(Choice { need: index, flower, edge })
    }
  }

  // A need that's too large for one edge gets several.
  for index, need in needs {
    for carried in 0..need.stems by max_capacity {
      edge = edges.add(source, first_need + index, min(need.stems - carried, max_capacity))
      if carried == 0 { edges.demands.push(edge) }
    }
  }

  for flower, stems in stock { _ = edges.add(flower_node(flower), sink, stems) }

  edges
}

// The searches build thousands of networks for one key, so it pays to size the lists once.
fn Edges.reserve(edit self, flower_count: Size, needs: [Need]) {
  choice_count = needs.sum(need => need.choices.size)
  edge_count = choice_count + needs.size + flower_count
  @ends.reserve(edge_count)
  @capacities.reserve(edge_count)
  @costs.reserve(edge_count)
  @choices.reserve(choice_count)
  @demands.reserve(needs.size)
}

fn Edges.network(self) -> Network {
  Network.from_edges(@node_count, @ends) else panic("every choice is a flower in the stock")
}

fn Edges.cheapest_flow(self, stems: Int) -> Flow {
  @network().min_cost_flow(source, sink, @capacities, @costs, stems)
}

fn total_stems(needs: [Need]) -> Int { needs.sum(need => need.stems) }

// Between them, these flowers have so many fewer stems than are wanted of them alone. Not every mix
// of them would make that up, so the florist is told what an order `lacks` instead.
pub data Bottleneck { flowers: List<Size>, stems: Size }

// Returns what keeps these needs from all being met, which is nothing if they can be. Flowers that
// can't stand in for each other are reported apart.
pub fn bottlenecks(stock: [Size], needs: [Need]) -> List<Bottleneck> {
  edges = Edges(stock, needs)
  flow = edges.network().max_flow(source, sink, edges.capacities)
  if flow.total == total_stems(needs) { return [] }

  // The flowers that the source can still reach are those that would help, if there were more.
  stuck = needs.filter(need => need.choices.all(flower => flow.is_source_side[flower_node(flower)]))
  groups(stock.size, stuck).map(flowers => {
    wanted = stuck.sum(need => if flowers.has(need.asked_for()) { need.stems } else { 0 })
    Bottleneck { flowers, stems: wanted - flowers.sum(flower => stock[flower]) }
  })
}

// Returns what an order's lines lack, given the bottlenecks that they have along with the higher
// needs. Those are all met, and then each line is filled as far as it can be, starting with those
// that have the fewest choices. So any mix of these stems would meet them all, and no fewer would.
pub fn lacks(stock: [Size], higher: [Need], lines: [Need], found: [Bottleneck]) -> List<Need> {
  require lines.all(line => line.stems <= max_capacity)  // So each has one edge from the source.

  // A need that allows any other flower is met without taking these.
  var is_short = List.filled(stock.size, false)
  for flower in found.flat_map(bottleneck => bottleneck.flowers) { is_short[flower] = true }
  rivals = higher.filter(need => need.choices.all(flower => is_short[flower]))
  stuck = lines
    .filter(line => line.choices.all(flower => is_short[flower]))
    .sorted_by(line => line.allowed().size)

  // A stem costs more the later its line's turn, so the cheapest flow fills them in turn.
  needs = stuck + rivals
  var edges = Edges(stock, needs)
  for turn in 0..stuck.size { edges.costs[edges.demands[turn]] = u32(turn + 1) }

  flow = edges.cheapest_flow(total_stems(needs))
  var lacking = List<Need>()
  for turn, line in stuck {
    stems = line.stems - flow.edge_flows[edges.demands[turn]]
    if stems > 0 { lacking.push(Need { ..line, stems }) }
  }

  Pool(lacking).needs.sorted_by(need => need.choices)
}

// Returns the flowers that these needs name, in groups that no need has a choice between.
pub fn groups(flower_count: Size, needs: [Need]) -> List<List<Size>> {
  var links = List<(Int, Int)>(), is_named = List.filled(flower_count, false)
  for need in needs {
    for flower in need.choices {
      links.push((need.asked_for(), flower))
      is_named[flower] = true
    }
  }

  linked = Graph.from_edges(flower_count, links) else panic("every choice is a flower in the stock")
  all = linked.connected_components().to_lists()
  all.filter(group => is_named[group[0]]).map(group => group.map(flower => Size(flower)))
}

// Returns the picks for each of these needs, which have no bottlenecks. The first need gets as many
// stems as it can of the flower that it asked for, then the second does, and so on.
pub fn share(stock: [Size], needs: [Need]) -> List<List<Pick>> {
  // A substitute costs more the earlier its need is, so the cheapest flow has few of them.
  var edges = Edges(stock, needs)
  for choice in edges.choices {
    if choice.flower != needs[choice.need].asked_for() {
      edges.costs[choice.edge] = u32(needs.size - choice.need)
    }
  }

  flow = edges.cheapest_flow(total_stems(needs))
  var shares = List.filled(needs.size, List<Pick>())
  for choice in edges.choices {
    stems = flow.edge_flows[choice.edge]
    if stems > 0 {
      shares[choice.need].push(Pick { flower: choice.flower, stems })
    }
  }

  // The cheapest flow is only a start, since in a sum of costs two later needs outweigh an earlier.
  turns.take_turns(stock, needs, shares)
}

// Returns how many stems of each flower to buy, as if they were sold singly, or none if there
// aren't enough. The flowers on sale are listed with their stems, the cheapest first.
pub fn stems_to_buy(stock: [Size], on_sale: [(Size, Size)], needs: [Need]) -> List<Size>? {
  // Any choice is as good as another here. Only the order of the prices affects what's cheapest.
  var edges = Edges(stock, needs), sales = List<Edge>()
  for rank, (flower, stems) in on_sale {
    sales.push(edges.add(flower_node(flower), sink, stems, cost: rank + 1))
  }

  wanted = total_stems(needs)
  flow = edges.cheapest_flow(wanted)
  if flow.total < wanted { return none }

  var bought = List.filled(stock.size, Size(0))
  for rank, (flower, _) in on_sale { bought[flower] = flow.edge_flows[sales[rank]] }
  bought
}
