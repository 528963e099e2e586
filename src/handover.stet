// Shares out the jobs of a crew that can no longer do them all.
//
// A day's jobs can't be settled one at a time, since one may take the only room that another could
// use. So this finds a flow of jobs from their districts, through the crews that serve those.
import error
import graph { Network }
import ./days { Day }
import ./posting { Visit }
import ./state { State }

// `crews` has each district's crews, cheapest first. It's filled as it's needed, and serves each
// day.
pub type Handover { owner: Text, crews: Map<Text, List<(Int, Text)>> = Map() }

pub fn Handover.new(owner: Str) -> Handover { Handover { owner } }

// `jobs` has the district of each of the owner's jobs on that day. Returns a crew for each. The
// owner keeps as many as it can, and the rest go to the most local crews that have room.
pub fn Handover.share_out(edit self, state: State, day: Day, jobs: [Text]) -> List<Text> {
  owner = copy @owner
  var plan = Plan {}
  for district in Set.of(jobs) {
    plan.link(:source, :district(district), jobs.count(each => each == district))

    // Once a district's first crews have room for every job, it has no need of the rest.
    var offered = 0
    crews = @crews.get_or_insert_by(district, () => crews_by_cost(state, owner, district))
    for (cost, id) in crews {
      if offered >= jobs.size { break }
      crew = state.crews.get(id) else panic("it was just found")
      taken = if id == owner { 0 } else { state.jobs_booked(Visit { day, crew: id }) }
      room = crew.capacity(day) - taken
      if room <= 0 { continue }
      if not plan.nodes.has(:crew(id)) { plan.link(:crew(id), :sink, room, cost) }
      plan.link(:district(district), :crew(id), room)
      offered += room
    }
  }

  var takers = plan.takers()
  jobs.map(district => takers.get_or_insert(district, []).pop() else fail no_crew(district, day))
}

// A job costs nothing to leave with the owner. Otherwise it costs as many as the crew has
// districts.
fn crews_by_cost(state: State, owner: Str, district: Str) -> List<(Int, Text)> {
  var crews = List<(Int, Text)>()
  for row in state.crews.all_with_key(it => it.district, district) {
    crews.push((if row.key() == owner { 0 } else { row.value().districts.size }, row.key()))
  }

  crews.sorted()
}

type Node = source | district(Text) | crew(Text) | sink
data Link { from: Node, to: Node, capacity: u32, cost: u32 }

type Plan { nodes: Map<Node, Size> = Map(), links: List<Link> = [] }

fn Plan.number(edit self, node: Node) -> Size { @nodes.get_or_insert(node, @nodes.size) }

fn Plan.link(edit self, from: Node, to: Node, capacity: Int, cost: Int = 0) {
  for node in [from, to] { _ = @number(node) }
  @links.push(Link { from, to, capacity: u32(capacity), cost: u32(cost) })
}

// The crews that take each district's jobs, with an entry for each job.
fn Plan.takers(edit self) -> Map<Text, List<Text>> {
  (source, sink, links) = (@number(:source), @number(:sink), copy @links)
  edges = links.map(link => (Int(@number(link.from)), Int(@number(link.to))))
  network = Network.from_edges(@nodes.size, edges) else panic("each link's nodes are numbered")
  (capacities, costs) = (links.map(link => link.capacity), links.map(link => link.cost))
  flow = network.min_cost_flow(source, sink, capacities, costs, Int.max_value())

  var takers = Map<Text, List<Text>>()
  for at, link in links {
    (:district(district), :crew(id)) = (link.from, link.to) else continue
    takers.get_or_insert(district, []).grow_by(flow.edge_flows[at], id)
  }

  takers
}

fn no_crew(district: Str, day: Day) -> error.Error {
  error.with_sentence(
    error.conflict(code: "no_crew"),
    `No other crew in {district} can take over this crew's jobs on {date}.`,
    [("district", district), ("date", "{days.date_of(day)}")],
  )
}
