// Travel times from one town to all the others.

import graph { Network }
import ./directory { Link }

// Returns the minutes by the quickest chain of journeys, or none for a town that can't be reached.
pub fn times_from(start: Size, town_count: Size, links: [Link]) -> List<Int?> {
  require start < town_count
  claim result.size == town_count and result[start] == 0

  // No journey leads anywhere sooner. The bound only keeps the sum clear of the number that the
  // graph library uses for no path, and would take a chain of over 250 million journeys to reach.
  claim every link in links {
    if result[link.from] is some(before) and before < 1 << 60 {
      result[link.to] is some(after) and after <= before + link.minutes
    }
  }

  // Each time is that of a last journey, added to the time to where it starts.
  claim every town in 0..town_count {
    if town != start and result[town] is some(after) {
      any link in links {
        link.to == town and result[link.from] is some(before) and after == before + link.minutes
      }
    }
  }

  edges = links.map(link => (Int(link.from), Int(link.to)))
  costs = links.map(link => link.minutes)
  network = Network.from_edges(town_count, edges) else panic("links join known towns")
  paths = network.shortest_paths([start], costs)
  List.filled_by(town_count, town => paths.cost(town))
}
