// Finds an accepting cycle that keeps weak and strong assumptions, in a product that's been
// explored in full and without reduction.
//
// A cycle lies within a strongly connected component. If a group never moves inside a component, a
// fair cycle there has to stay out of the vertices where it's enabled, if its assumption is strong.
// So those are removed, and what's left is split up again (Emerson and Lei, 1987). That group can't
// be neglected in any of the parts, so a vertex is looked at once more for each group, at most.
import bitset { BitSet }
import graph { Graph }
import ./fairness { Group }
import ./nested_search { Vertex }
import ./paths
import ./product { Arc }

// The path leads from the root to the vertex where the cycle begins and ends.
pub data Route { root: Vertex, path: List<Arc>, cycle: List<Arc> }

// Each BitSet is a set of groups, by their positions.
type Search {
  // These two are indexed by a vertex's id.
  arcs: [List<Arc>],
  enabled: List<BitSet>,
  // The groups that each transition is in.
  groups_of: List<BitSet>,
  strong: BitSet,
}

// What the groups do along some arcs: which are enabled wherever they lead, which are enabled
// somewhere that they lead, and which move.
data Tally { always: BitSet, sometimes: BitSet = BitSet.new(), moved: BitSet = BitSet.new() }

// `arcs` has the arcs of each of the vertices, which are in the order of their ids.
pub fn find(
  vertices: [Vertex],
  arcs: [List<Arc>],
  roots: [Vertex],
  groups: [Group],
  transition_count: Size,
) -> Route? {
  search = Search.new(arcs, groups, transition_count)
  region = try search.fair_region(vertices)
  if roots.first_where(root => region.has(root)) is some(root) {
    return Route { root, path: [], cycle: search.fair_cycle(region, root) }
  }

  (root, path) = paths.shortest(roots, from => arcs[from.id], arc => region.has(arc.target))
  Route { root, path, cycle: search.fair_cycle(region, path[path.size - 1].target) }
}

fn Search.new(arcs: [List<Arc>], groups: [Group], transition_count: Size) -> Search {
  var groups_of = List.filled(transition_count, BitSet.new()), strong = BitSet.new()
  for position, group in groups {
    if group.assumption.is_strong() { strong.add(position) }
    for transition in group.transitions { groups_of[transition].add(position) }
  }

  // A vertex that has any arcs has one for each of its state's moves.
  enabled = arcs.map(row => {
    var found = BitSet.new()
    for arc in row {
      if arc.transition is some(transition) { found.add_all(groups_of[transition]) }
    }

    found
  })

  Search { arcs, enabled, groups_of, strong }
}

// Returns strongly connected vertices, of which one is accepting, such that a cycle along all the
// arcs between them would keep every assumption.
fn Search.fair_region(self, vertices: [Vertex]) -> Set<Vertex>? {
  var pending = @accepting_components(Set.of(vertices))
  while pending.pop() is some(component) {
    var region = Set.of(component)
    neglected = @neglected(@tally_of(region))
    if neglected.is_empty() { return region }

    // A neglected weak group is enabled everywhere here, so it leaves nothing.
    region.retain(vertex => not @enabled[vertex.id].has_any(neglected))
    pending.append(@accepting_components(region))
  }

  none
}

// The region's strongly connected components that have a cycle through an accepting vertex.
fn Search.accepting_components(self, region: Set<Vertex>) -> List<List<Vertex>> {
  var inside = Graph.new()
  for vertex in region {
    for arc in @arcs[vertex.id] {
      if region.position(arc.target) is some(position) { inside.add(position) }
    }

    inside.end_node()
  }

  components = inside.strongly_connected_components()
  var found = List<List<Vertex>>()
  for index in 0..components.count {
    members = components.members(index)
    if inside.is_on_cycle(components, members[0])
        and members.any(position => region.key_at(position).is_accepting) {
      found.push(members.map(position => copy region.key_at(position)))
    }
  }

  found
}

fn Search.tally_of(self, region: Set<Vertex>) -> Tally {
  var tally = Tally { always: @enabled[region.key_at(0).id] }
  for vertex in region {
    for arc in @arcs[vertex.id] {
      if region.has(arc.target) { @count(edit tally, arc) }
    }
  }

  tally
}

fn Search.count(self, edit tally: Tally, arc: Arc) {
  tally.always.retain_all(@enabled[arc.target.id])
  tally.sometimes.add_all(@enabled[arc.target.id])
  if arc.transition is some(transition) { tally.moved.add_all(@groups_of[transition]) }
}

// The groups whose assumptions a cycle along the tally's arcs would neglect.
fn Search.neglected(self, tally: Tally) -> BitSet {
  var groups = copy tally.sometimes
  groups.retain_all(@strong)
  groups.add_all(tally.always)
  groups.remove_all(tally.moved)
  groups
}

// Walks from the start to an accepting vertex, then serves each group that's been neglected so far,
// and then goes back. The way back may enable more strong groups, and then it has to go round
// again. That ends, since a group that's been served stays so.
fn Search.fair_cycle(self, region: Set<Vertex>, start: Vertex) -> List<Arc> {
  var cycle = List<Arc>(), tally = Tally { always: @enabled[start.id] }
  var leg = @walk(region, start, arc => arc.target.is_accepting)
  loop {
    for arc in leg { @count(edit tally, arc) }
    cycle.extend(leg)
    end = cycle[cycle.size - 1].target
    leg = if @neglected(tally).first_from(0) is some(group) {
      @walk(region, end, arc => @serves(arc, group))
    } else if end != start {
      @walk(region, end, arc => arc.target == start)
    } else {
      return cycle
    }
  }
}

fn Search.walk(self, region: Set<Vertex>, start: Vertex, is_last: fn(Arc) -> Bool) -> List<Arc> {
  paths.shortest([start], from => @arcs[from.id].filter(arc => region.has(arc.target)), is_last).1
}

// Whether any cycle that has this arc keeps the group's assumption.
fn Search.serves(self, arc: Arc, group: Size) -> Bool {
  (arc.transition is some(transition) and @groups_of[transition].has(group))
    or not (@strong.has(group) or @enabled[arc.target.id].has(group))
}
