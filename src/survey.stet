// Finds out which way the fingerings with the fewest presses go, so that the search can skip the
// rest. It works on outlines of states, of which there are far fewer, and breaks no ties.
import ./estimate { Estimate }
import ./fingering { Move }
import ./problem { Obstacle, Problem, State }

// Has the presses that remain from each outline that a shortest fingering may go through.
pub type Survey { task: Problem, presses_left: Map<State, Int> }

// Fails if there's no fingering. The search has to go on watching the keys that this watches.
pub fn Survey.new(edit task: Problem) -> Survey {
  bound = Estimate(task.board, task.wanted)
  var may_stay_toggled = false
  loop {
    var graph = Graph { bound }
    for state in task.starts() { graph.offer(state, 0, none) }
    goal = graph.next_goal(task, may_stay_toggled, max_presses: none) else {
      if not graph.nodes.any((state, _) => state.done == task.wanted.size) {
        fail Obstacle.out_of_reach
      }

      may_stay_toggled = true
      continue
    }

    steps = problem.steps_to(graph.nodes, goal, node => node.ways.first())
    if task.watch_misused(steps) { continue }
    if may_stay_toggled { fail Obstacle.stays_toggled }

    fewest = graph.nodes.value_at(goal).presses
    var goals: List<Size> = [goal]
    while graph.next_goal(task, false, max_presses: fewest) is some(other) { goals.push(other) }
    return Survey { task, presses_left: graph.presses_to(goals, fewest) }
  }
}

// Returns none if no shortest fingering goes through the state.
pub fn Survey.presses_from(self, state: State) -> Int? { @presses_left.get(@task.outline(state)) }

// `ways` has each node and move that lead here in `presses`.
type Node { presses: Int, ways: List<(Size, Move)> = [] }

type Graph {
  bound: read Estimate,
  nodes: Map<State, Node> = Map(),
  queue: Heap<(Int, Size)> = Heap(),
}

fn Graph.offer(edit self, state: State, presses: Int, way: (Size, Move)?) {
  count = @nodes.size
  index = @nodes.position_or_insert(state, Node { presses })
  edit node = @nodes.value_at(index)
  if index == count or presses < node.presses {
    node = Node { presses }
    @queue.push((presses + @bound.presses_from(state), index), (a, b) => a < b)
  }

  if presses == node.presses and way is some(known) { node.ways.push(known) }
}

// Goes on with A*, as far as the next node where a fingering could end.
fn Graph.next_goal(edit self, task: Problem, may_stay_toggled: Bool, max_presses: Int?) -> Size? {
  loop {
    (total, index) = try @queue.pop((a, b) => a < b)
    if max_presses is some(limit) and total > limit { return none }
    (state, presses) = (copy @nodes.key_at(index), @nodes.value_at(index).presses)
    if total > presses + @bound.presses_from(state) { continue }
    if state.done == task.wanted.size and (may_stay_toggled or state.active.is_settled()) {
      return index
    }

    task.each_move(state, (move, next) => {
      @offer(task.outline(next), presses + task.extra_presses(move), (index, move))
    })
  }
}

fn Graph.presses_to(self, take goals: List<Size>, total: Int) -> Map<State, Int> {
  var left = Map<State, Int>(), waiting = goals
  while waiting.pop() is some(index) {
    (state, node) = (@nodes.key_at(index), @nodes.value_at(index))
    if left.has(state) { continue }
    left[state] = total - node.presses
    for (previous, _) in node.ways { waiting.push(previous) }
  }

  left
}
