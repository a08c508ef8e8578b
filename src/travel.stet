// Travel times from one town to all the others.

import ./directory { Link }

// Journeys that are made one after another.
pub spec data Chain { journeys: List<Link> }

pub spec fn Chain.minutes(self) -> Int { @journeys.sum(journey => journey.minutes) }

// Whether these journeys are all among `links`, and each sets out from where the last one arrived.
pub spec fn leads(journeys: [Link], links: [Link], from: Int, to: Int) -> Bool {
  last = journeys.last() else return from == to
  last.to == to and links.has(last) and leads(journeys[..journeys.size - 1], links, from, last.from)
}

spec fn some_chain_takes(minutes: Int, links: [Link], from: Int, to: Int) -> Bool {
  any chain: Chain {
    leads(chain.journeys, links, from, to) and chain.minutes() == minutes
  }
}

// Whether `time` is that of the quickest chain of journeys, or is none because there's no chain.
pub spec fn is_quickest(time: Int?, links: [Link], from: Int, to: Int) -> Bool {
  (time is not some(minutes) or some_chain_takes(minutes, links, from, to)) and every chain: Chain {
    if leads(chain.journeys, links, from, to) {
      time is some(minutes) and minutes <= chain.minutes()
    }
  }
}

// The journeys, grouped by the town that they set out from.
pub type Roads { pub readonly links: ProofOnly<List<Link>>, pub readonly leaving: List<List<Link>> }
  claim every link in @links { link.from < @leaving.size and @leaving[link.from].has(link) }
  claim every town in 0..@leaving.size {
    every link in @leaving[town] { link.from == town and @links.has(link) }
  }

pub fn Roads.new(town_count: Size, links: List<Link>) -> Roads {
  claim result.links == links and result.leaving.size == town_count

  var leaving = List.filled(town_count, List<Link>())
  for link in links { leaving[link.from].push(link) }
  Roads { links: proof_only(links), leaving }
}

data Arrival { town: Size, minutes: Int }

fn is_sooner(a: Arrival, b: Arrival) -> Bool { a.minutes < b.minutes }

// Whether this journey would get nobody to its end any sooner.
spec fn is_no_shortcut(link: Link, times: [Int?]) -> Bool {
  link.from < times.size
    and (times[link.from] is not some(before)
      or (link.to < times.size
        and times[link.to] is some(after)
        and after <= before + link.minutes))
}

// This is Dijkstra's search. The graph library has one too, but its claims leave out journeys of 0
// minutes that lead round in a circle, which travel.csv may have.
pub fn Roads.times_from(self, start: Size) -> List<Int?> {
  claim result.size == @leaving.size and result[start] == 0
  claim every town in 0..result.size { is_quickest(result[town], @links, start, town) }

  var times: List<Int?> = List.filled(@leaving.size, none), queue = Heap<Arrival>()
  times[start] = 0
  queue.push(Arrival { town: start, minutes: 0 }, is_sooner)
  proof staying_takes_no_time(@links, start)
  loop {
    // Each time is that of a real chain, and a town stays queued while a shortcut may leave it.
    invariant times.size == @leaving.size and are_real(times, @links, start)
    invariant every link in @links {
      is_no_shortcut(link, times) or is_queued(link.from, times, queue.items())
    }

    here = queue.pop(is_sooner) else break
    if times[here.town] != here.minutes { continue }  // A quicker way there has been found since.
    for at, link in @leaving[here.town] {
      // Each time found so far is that of a real chain of journeys.
      invariant times.size == @leaving.size and are_real(times, @links, start)
      invariant times[here.town] == here.minutes
      invariant every other in @links {
        other.from == here.town
          or is_no_shortcut(other, times)
          or is_queued(other.from, times, queue.items())
      }

      invariant every other in @leaving[here.town][..at] { is_no_shortcut(other, times) }

      minutes = here.minutes + link.minutes
      if times[link.to] is some(known) and known <= minutes { continue }
      proof one_more_journey(@links, start, here.minutes, link)
      times[link.to] = minutes
      queue.push(Arrival { town: link.to, minutes }, is_sooner)
    }
  }

  prove every town in 0..times.size { is_quickest(times[town], @links, start, town) } by {
    prove every chain: Chain {
      if leads(chain.journeys, @links, start, town) {
        times[town] is some(minutes) and minutes <= chain.minutes()
      }
    } by {
      no_chain_is_quicker(chain.journeys, @links, times, start, town)
    }
  }

  times
}

// The rest is the proof of `times_from`.

spec fn are_real(times: [Int?], links: [Link], start: Size) -> Bool {
  start < times.size and times[start] == 0 and every town in 0..times.size {
    if times[town] is some(minutes) {
      minutes >= 0 and some_chain_takes(minutes, links, start, town)
    }
  }
}

spec fn is_queued(town: Size, times: [Int?], queue: [Arrival]) -> Bool {
  town < times.size
    and any arrival in queue { arrival.town == town and times[town] == arrival.minutes }
}

proof fn chain_takes_its_minutes(chain: Chain, links: [Link], from: Int, to: Int) {
  require leads(chain.journeys, links, from, to)
  claim some_chain_takes(chain.minutes(), links, from, to)
}

proof fn staying_takes_no_time(links: [Link], town: Int) {
  claim some_chain_takes(0, links, town, town)

  chain_takes_its_minutes(Chain { journeys: [] }, links, town, town)
}

proof fn one_more_journey(links: [Link], start: Int, minutes: Int, link: Link) {
  require links.has(link), some_chain_takes(minutes, links, start, link.from)
  claim some_chain_takes(minutes + link.minutes, links, start, link.to)

  prove every chain: Chain {
    if leads(chain.journeys, links, start, link.from) {
      some_chain_takes(chain.minutes() + link.minutes, links, start, link.to)
    }
  } by {
    chain_takes_its_minutes(Chain { journeys: chain.journeys + [link] }, links, start, link.to)
  }
}

proof fn no_chain_is_quicker(journeys: [Link], links: [Link], times: [Int?], start: Size, to: Int) {
  require start < times.size, times[start] == 0, every link in links { is_no_shortcut(link, times) }
  require leads(journeys, links, start, to)
  claim 0 <= to < times.size
    and times[to] is some(minutes)
    and minutes <= journeys.sum(journey => journey.minutes)

  if journeys.last() is some(last) {
    no_chain_is_quicker(journeys[..journeys.size - 1], links, times, start, last.from)
  }
}
