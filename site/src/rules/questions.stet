// Finds rings that lack a single wish, so that the volunteer knows whom to ask about what.
import ./circle { Circle, max_people }
import ./club { Club, Request, Wish }
import ./graph { Graph }
import ./ids { MemberId }
import ./plan { Plan }
import ./queue

// If this wish were added, the circle could be started. The circle's first person is the one for
// whom the question is asked, and its last is the one to ask.
pub data Question { key wish: Wish, circle: Circle }

// Returns questions that would help people who have no proposal, the longest wait first. They use
// only the items and requests that the proposals leave over, and no two questions share an item.
pub fn worth_asking(club: Club, plan: Plan, limit: Size) -> List<Question> {
  places = queue.of(club)
  var spare = club.free_items().filter(item => plan.circle_with(item) is none)
  var unserved = Set.of(places.map(place => place.member).filter(it => not plan.serves(it)))
  in_hand = club.requests_in_hand(plan.circles)
  var graph = Graph(club, places, spare, in_hand), questions = List<Question>()

  for person, place in places {
    if questions.size == limit { break }
    if not unserved.has(place.member) { continue }
    question = best_question(club, graph, person, unserved, in_hand) else continue

    unserved.retain(member => not question.circle.has_member(member))
    spare.retain(item => not question.circle.has_item(item))
    graph = Graph(club, places, spare, in_hand)
    questions.push(question)
  }

  questions
}

// The best question helps the most people, and then makes the shortest ring.
fn best_question(
  club: Club,
  graph: Graph,
  person: Size,
  unserved: Set<MemberId>,
  in_hand: Set<Request>,
) -> Question? {
  nodes = List<Size>.filled_by(graph.nodes.size, node => node)
  is_unserved = graph.nodes.map(node => unserved.has(club.item(node.item).owner))

  // A path from one of this person's items has to end with someone who could be asked about it.
  starts = nodes.filter(node => graph.nodes[node].person == person).map(start => {
    ends = nodes.filter(end => is_open(club, closing_wish(graph, start, end), in_hand))
    (start, graph.distances_to(ends, 0))
  })

  var best: Question? = none, most_helped = 0
  for size in 2..=max_people {
    for (start, distances) in starts {
      graph.visit_paths(start, size, distances, path => {
        helped = path.count(node => is_unserved[node])
        if helped > most_helped {
          wish = closing_wish(graph, start, path[size - 1])
          (best, most_helped) = (Question { wish, circle: graph.circle(club, path) }, helped)
        }

        most_helped < size
      })
    }
  }

  best
}

fn closing_wish(graph: Graph, start: Size, end: Size) -> Wish {
  Wish { gives: graph.nodes[end].item, gets: graph.nodes[start].item }
}

fn is_open(club: Club, wish: Wish, in_hand: Set<Request>) -> Bool {
  club.allows(wish, in_hand) and not club.accepts(wish) and not club.turned_down.has(wish)
}
