// Chooses which file fills which requirement. A network flow proposes the assignment, along with
// a bottleneck that shows that no larger one exists. Both are checked before it's returned.
import graph

// What a file can stand for: one document, or the letter of one referee.
pub type Role = document(Size) | referee(Size)

// An eligible use of a file. `strength` only chooses among assignments that fill as much.
pub data Match { file: Size, role: Role, strength: u32 }

pub fn Match.is_letter(self) -> Bool { @role is :referee(_) }

// Only eligible matches are used, no file is used twice, no document is filled twice, no referee
// counts twice, and no more letters count than are needed.
pub spec fn is_assignment(chosen: [Match], eligible: [Match], letters_needed: Int) -> Bool {
  chosen.all(each => eligible.has(each))
    and chosen.all_distinct(each => each.file)
    and chosen.all_distinct(each => each.role)
    and chosen.count(each => each.is_letter()) <= letters_needed
}

// Its file or its role is taken, or it's a letter and there are enough of those.
pub spec fn is_blocked(spare: Match, chosen: [Match], letters_needed: Int) -> Bool {
  chosen.any(one => one.file == spare.file or one.role == spare.role)
    or (spare.is_letter() and chosen.count(one => one.is_letter()) == letters_needed)
}

pub spec fn count_required(chosen: [Match], optional: [Role]) -> Int {
  chosen.count(each => not optional.has(each.role))
}

// Fills as many requirements as possible, and then as many of the `optional` roles. Among such
// assignments it takes the strongest.
pub fn assign(eligible: [Match], letters_needed: Size, optional: [Role] = []) -> List<Match> {
  claim is_assignment(result, eligible, letters_needed)
  claim every other: List<Match> {
    if is_assignment(other, eligible, letters_needed) { other.size <= result.size }
  }

  claim every other: List<Match> {
    if is_assignment(other, eligible, letters_needed) {
      count_required(other, optional) <= count_required(result, optional)
    }
  }

  // No match could simply be added.
  claim every spare in eligible { is_blocked(spare, result, letters_needed) }

  (chosen, bottleneck) = propose(eligible, letters_needed, optional)
  if not obeys_rules(chosen, eligible, letters_needed) { panic("the assignment breaks a rule") }
  if not bottleneck.limits_to(chosen.size, eligible, letters_needed) {
    panic("the assignment may not be the largest")
  }

  if not optional.is_empty()
      and not fills_most_requirements(chosen, eligible, letters_needed, optional) {
    panic("an optional role may have taken a file that a requirement needs")
  }

  prove every other: List<Match> {
    if is_assignment(other, eligible, letters_needed) { other.size <= chosen.size }
  } by {
    bottleneck_limits(bottleneck, other, eligible, letters_needed)
  }

  prove every spare in eligible { is_blocked(spare, chosen, letters_needed) } by {
    if not is_blocked(spare, chosen, letters_needed) {
      bottleneck_limits(bottleneck, chosen + [spare], eligible, letters_needed)
    }
  }

  chosen
}

fn obeys_rules(chosen: [Match], eligible: [Match], letters_needed: Size) -> Bool {
  claim result == is_assignment(chosen, eligible, letters_needed)

  for at, one in chosen {
    if chosen[..at].any(other => other.file == one.file or other.role == one.role) { return false }
  }

  chosen.all(each => eligible.has(each))
    and chosen.count(each => each.is_letter()) <= letters_needed
}

// The requirements alone have a bottleneck too.
fn fills_most_requirements(
  chosen: [Match],
  eligible: [Match],
  letters_needed: Size,
  optional: [Role],
) -> Bool {
  claim every other: List<Match> {
    if result and is_assignment(other, eligible, letters_needed) {
      count_required(other, optional) <= count_required(chosen, optional)
    }
  }

  required = eligible.filter(each => not optional.has(each.role))
  (_, bottleneck) = propose(required, letters_needed, [])
  prove every other: List<Match> {
    if is_assignment(other, eligible, letters_needed)
        and required.all(each => bottleneck.covers(each)) {
      count_required(other, optional) <= bottleneck.size(letters_needed)
    }
  } by {
    bottleneck_limits(
      bottleneck,
      other.filter(each => not optional.has(each.role)),
      required,
      letters_needed,
    )
  }

  bottleneck.limits_to(chosen.count(each => not optional.has(each.role)), required, letters_needed)
}

// Things that are in short supply: some files, some roles, and perhaps the places for letters.
data Bottleneck { files: List<Size>, roles: List<Role>, has_letters: Bool }

// If every eligible match uses up one of `size` things, no assignment has more than `size` matches.
fn Bottleneck.limits_to(self, size: Int, eligible: [Match], letters_needed: Size) -> Bool {
  size == @size(letters_needed) and eligible.all(each => @covers(each))
}

fn Bottleneck.size(self, letters_needed: Size) -> Int {
  @files.size + @roles.size + if @has_letters { letters_needed } else { 0 }
}

fn Bottleneck.covers(self, one: Match) -> Bool {
  @files.has(one.file) or @roles.has(one.role) or (@has_letters and one.is_letter())
}

proof fn bottleneck_limits(
  bottleneck: Bottleneck,
  chosen: [Match],
  eligible: [Match],
  letters_needed: Size,
) {
  require is_assignment(chosen, eligible, letters_needed)
  require eligible.all(each => bottleneck.covers(each))
  claim chosen.size <= bottleneck.size(letters_needed)

  by_file = chosen.filter(each => bottleneck.files.has(each.file))
  by_role = chosen.filter(each => bottleneck.roles.has(each.role))
  pigeonhole(by_file, each => each.file, bottleneck.files)
  pigeonhole(by_role, each => each.role, bottleneck.roles)
}

const source = 0
const sink = 1
const letters_node = 2

// This is far above any file's score, so the cheapest of the largest flows fills the fewest
// optional roles, and with that the most requirements.
const optional_cost = u32.max_value()

// Each unit of flow runs from the source through a role and a file to the sink. A referee's unit
// passes through `letters_node` first, which admits only as many as are needed.
fn propose(eligible: [Match], letters_needed: Size, optional: [Role]) -> (List<Match>, Bottleneck) {
  var role_nodes = Map<Role, Int>(), file_nodes = Map<Size, Int>(), node_count = letters_node + 1
  for role in Set.of(eligible.map(each => each.role)) {
    role_nodes[role] = node_count
    node_count += 1
  }

  for file in Set.of(eligible.map(each => each.file)) {
    file_nodes[file] = node_count
    node_count += 1
  }

  // The matches' edges come first, so they have the same numbers as the matches. They can never be
  // full, which keeps them out of the minimum cut.
  unlimited = eligible.size + 1
  strongest = eligible.map(each => each.strength).max() else 0
  var edges = eligible.map(each => Edge {
    from: role_nodes[each.role],
    to: file_nodes[each.file],
    capacity: u32(unlimited),
    cost: strongest - each.strength,
  })

  edges.push(Edge { from: source, to: letters_node, capacity: u32(min(letters_needed, unlimited)) })
  for role, node in role_nodes {
    edges.push(Edge {
      from: if role is :referee(_) { letters_node } else { source },
      to: node,
      cost: if optional.has(role) { optional_cost } else { 0 },
    })
  }

  for _, node in file_nodes { edges.push(Edge { from: node, to: sink }) }

  flow = cheapest_maximum_flow(node_count, edges)
  var chosen = List<Match>()
  for at, one in eligible {
    if flow.edge_flows[at] > 0 { chosen.push(one) }
  }

  is_reached = flow.is_source_side
  has_letters = not is_reached[letters_node]
  files = file_nodes.keys().filter(file => is_reached[file_nodes[file]])
  roles = role_nodes.keys().filter(role => {
    not is_reached[role_nodes[role]] and not (has_letters and role is :referee(_))
  })

  (chosen, Bottleneck { files, roles, has_letters })
}

data Edge { from: Int, to: Int, capacity: u32 = 1, cost: u32 = 0 }

fn cheapest_maximum_flow(node_count: Size, edges: [Edge]) -> graph.Flow {
  network = graph.Network.from_edges(node_count, edges.map(edge => (edge.from, edge.to)))
    else panic("every edge joins two of the nodes")
  capacities = edges.map(edge => edge.capacity)
  network.min_cost_flow(source, sink, capacities, edges.map(edge => edge.cost), Int.max_value())
}
