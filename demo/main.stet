// A monitor that finds the worst latencies in a window of time, and forgets old requests.
import prioritytree { KeyRange, Place, PriorityTree, ascending, descending }

// Keys have to differ, and two requests can arrive in the same second, so each has an id as well.
type Arrival = (Int, Int)

// The scores are milliseconds, and the payloads are paths.
type Requests = PriorityTree<Arrival, Int, Text>

const page_size = 3

// The requests from one second up to another, which is left out. Ids start at 0.
fn window(start: Int, end: Int) -> KeyRange<Arrival> { KeyRange.half_open((start, 0), (end, 0)) }

fn report(requests: Requests, start: Int, end: Int) {
  worst =
    requests.best(window(start, end)) else return Console.print("{start}s to {end}s: no requests")

  Console.print("{start}s to {end}s: the worst was {worst.payload}, at {worst.score} ms")
  var slow = requests.beating(window(start, end), 200)
  slow.sort_by(request => request.key)
  for request in slow {
    Console.print("  over 200 ms: {request.payload} at {request.key.0}s, {request.score} ms")
  }
}

// Prints one page of a window's requests, worst first, and returns where the next page starts.
fn show_page(
  requests: Requests,
  range: KeyRange<Arrival>,
  after: Place<Arrival, Int>?,
) -> Place<Arrival, Int>? {
  page = requests.best_few(range, page_size, after: after)
  for request in page {
    Console.print("  {request.payload} at {request.key.0}s, {request.score} ms")
  }

  last = page.last() else return after
  Place { score: last.score, key: last.key }
}

fn main() {
  samples = [
    (2, 35, "/home"),
    (11, 950, "/export"),
    (11, 240, "/search"),
    (38, 200, "/cart"),
    (64, 410, "/checkout"),
    (97, 28, "/home"),
  ]

  // Earlier keys come first, and a higher latency counts as the better score.
  var requests = Requests.new(ascending, descending)
  for id, (second, latency, path) in samples { requests.add((second, id), latency, path) }
  report(requests, 0, 60)
  report(requests, 30, 120)

  Console.print("0s to 90s, worst first:")
  place = show_page(requests, window(0, 90), none)
  Console.print("The next page:")
  _ = show_page(requests, window(0, 90), place)

  while requests.best(window(0, 60))?.key is some(key) { _ = requests.remove(key) }
  Console.print("After forgetting the first minute, {requests.size} requests are left.")
  report(requests, 0, 60)

  // The clock turns out to have been ten seconds fast for one request.
  if requests.move((64, 4), (54, 4)) { Console.print("The request at 64s really came at 54s.") }
  report(requests, 0, 60)
}
