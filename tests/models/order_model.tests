// A slow model of the chains and the order that README.md and NOTES.md describe. It works on the
// rows themselves, sorted by the fallback.
import relink { Side }
import ../helpers/rows { Row, Stored }
import ./stray_model

// A stored link that isn't broken: `holder`'s link on this side leads to `named`.
data Link { side: Side, holder: Row, named: Row }

fn Link.earlier(self) -> Row {
  if @side is :previous { @named } else { @holder }
}

fn Link.later(self) -> Row {
  if @side is :previous { @holder } else { @named }
}

// The previous links and then the next links, each in the fallback order of their holders.
fn links_of(stored: Stored, rows: [Row]) -> List<Link> {
  stored.sides().flat_map(side => rows.filter_map(holder => {
    named = try rows.first_where(row => row.id == holder.link(side))
    Link { side, holder, named }
  }))
}

// The rows that one side's links lead through from `start`, up to an end or a repeat.
fn trail(links: [Link], side: Side, start: Row) -> List<Row> {
  var seen: List<Row> = [start]
  while links.first_where(link => link.side == side and link.holder == seen.last()) is some(link) {
    if seen.has(link.named) { break }
    seen.push(link.named)
  }

  seen
}

fn is_in_loop(links: [Link], link: Link) -> Bool {
  trail(links, link.side, link.named).has(link.holder)
}

// How many rows hang by a link, without going around any loop.
fn size_of(links: [Link], branch: Link) -> Int {
  same_side = links.filter(link => link.side == branch.side)
  outside_loops = same_side.filter(link => not is_in_loop(links, link))
  same_side.count(link => trail(outside_loops, branch.side, link.holder).has(branch.holder))
}

// The link by which the most rows hang.
fn largest(links: [Link], branches: [Link]) -> Link? {
  side = (try branches.first()).side
  sizes = branches.map(branch => size_of(links, branch))
  most = try sizes.max()
  if side is :previous {
    return branches[try sizes.find_last_where(size => size == most)]
  }

  branches[try sizes.find(most)]
}

// Whether a link is on one of its own side's main lines.
fn is_main_line(links: [Link], link: Link) -> Bool {
  same_side = links.filter(other => other.side == link.side)
  rivals = same_side.filter(other => other.named == link.named)
  if not rivals.any(rival => is_in_loop(links, rival)) {
    return rivals == [link] or largest(links, rivals) == link
  }

  ring = trail(links, link.side, link.named)
  branches = links.filter(other => ring.has(other.named) and not ring.has(other.holder))
  exit = [link.side, link.side.opposite()]
      .filter_map(side => largest(links, branches.filter(branch => branch.side == side)))
      .max_by(branch => (size_of(links, branch), branch.side == link.side))
    else return ring.any(row => row.age < link.later().age)

  // The loop loses the link that's in its largest branch's way.
  is_opened_here = rivals.any(
    rival => ring.has(rival.holder)
      and (rival.earlier() == exit.earlier() or rival.later() == exit.later())
  )
  if not is_opened_here { return ring.has(link.holder) }
  largest(links, rivals.filter(rival => not ring.has(rival.holder))) == link
}

fn is_named_back(links: [Link], link: Link) -> Bool {
  links.any(
    back => back.side != link.side and back.holder == link.named and back.named == link.holder
  )
}

// Links with a lower rank are trusted more.
fn rank(links: [Link], link: Link) -> (Bool, Bool, Bool, Int) {
  is_main = is_main_line(links, link)
  age = if is_main { link.named.age } else { link.holder.age }
  (not is_named_back(links, link), not is_main, link.side is :next, age)
}

fn model_chains(rows: [Row], links: [Link]) -> List<List<Row>> {
  var chains = rows.map(row => List.filled(1, row))
  for (_, link) in links.map(link => (rank(links, link), link)).sorted_by(ranked => ranked.0) {
    front = chains.find_where(chain => chain.last() == link.earlier()) else continue
    back = chains.find_where(chain => chain.first() == link.later()) else continue
    if front == back { continue }
    chains[front] = chains[front] + chains[back]
    _ = chains.remove(back)
  }

  chains.sorted_by(chain => chain[0].age)
}

// Two chains that go end to end.
data Join { front: List<Row>, back: List<Row> }

fn with_joins(row_chains: [List<Row>], joins: [Join]) -> List<List<Row>> {
  var left = copy row_chains, groups = List<List<Row>>()
  while not left.is_empty() {
    // If only rings are left, one starts at the first chain by the fallback.
    var at = left.find_where(rows => not joins.any(join => join.back == rows)) else 0
    var group = List<Row>()
    loop {
      front = left.remove(at)
      group += front
      at = left.find_where(back => joins.has(Join { front, back })) else break
    }

    groups.push(group)
  }

  groups.sorted_by(rows => rows[0].age)
}

fn with_removals_bridged(row_chains: [List<Row>]) -> List<List<Row>> {
  rows = row_chains.flat_map(chain => chain)
  joins = row_chains.filter_map(front => {
    id = try front[front.size - 1].next
    back = try row_chains.first_where(other => other != front and other[0].previous == id)
    mentions = rows.count(row => row.previous == id) + rows.count(row => row.next == id)
    if mentions > 2 or rows.any(row => row.id == id) { return none }
    Join { front, back }
  })

  with_joins(row_chains, joins)
}

// Whether one group of chains has its end lead into another, whose start follows from it.
fn overlaps(links: [Link], front: [List<Row>], back: [List<Row>]) -> Bool {
  end = front[front.size - 1]
  onward = links.first_where(link => link.earlier() == end.last() and not end.has(link.later()))
    else return false
  start = back[0]
  inward = links.first_where(
    link => link.later() == start.first() and not start.has(link.earlier())
  ) else return false
  front != back
    and back.any(rows => rows.has(onward.later()))
    and front.any(rows => rows.has(inward.earlier()))
}

fn with_overlaps_joined(links: [Link], row_chains: [List<Row>]) -> List<List<Row>> {
  var groups = row_chains.map(rows => List.filled(1, rows))
  for rows in row_chains {
    var group =
      groups.remove(groups.find_where(other => other.has(rows)) else panic("it's in a group"))
    loop {
      if groups.find_where(back => overlaps(links, group, back)) is some(at) {
        group += groups.remove(at)
      } else {
        group = groups.remove(groups.find_where(front => overlaps(links, front, group)) else break)
          + group
      }
    }

    groups.push(group)
  }

  groups.map(group => group.flat_map(rows => rows)).sorted_by(rows => rows[0].age)
}

// Where in `host` a row's link leads, if it leads there.
fn named_in(links: [Link], host: [Row], holder: Row, side: Side) -> Int? {
  host.find_where(named => links.has(Link { side, holder, named }))
}

fn with_moves_finished(links: [Link], row_chains: [List<Row>]) -> List<List<Row>> {
  joins = row_chains.flat_map(rows => rows).filter_map(moved => {
    [front] = row_chains.filter(rows => links.has(Link {
      side: :next,
      holder: rows[rows.size - 1],
      named: moved,
    })) else return none

    [back] = row_chains.filter(rows => links.has(Link {
      side: :previous,
      holder: rows[0],
      named: moved,
    })) else return none

    is_move = front != back
      and (front + back).has(moved)
      and named_in(links, front, moved, :previous) != front.size - 1
      and named_in(links, back, moved, :next) != 0
      and named_in(links, back, front[0], :previous) is none
      and named_in(links, front, back[back.size - 1], :next) is none
    if is_move { Join { front, back } } else { none }
  })

  with_joins(row_chains, joins)
}

fn with_ends_extended(links: [Link], row_chains: [List<Row>]) -> List<List<Row>> {
  ids = row_chains.flat_map(rows => rows.map(row => row.id))
  var joins = List<Join>()
  for host in row_chains {
    var after = List<List<Row>>(), before = List<List<Row>>()
    for branch in row_chains.filter(other => other != host) {
      follows = named_in(links, host, branch[0], :previous)
      leads_to = named_in(links, host, branch[branch.size - 1], :next)
      match (follows, leads_to) {
        (some(at), none) if host[at + 1..].size <= branch.size => after.push(branch)
        (none, some(at)) if host[..at].size <= branch.size => before.push(branch)
        else => {}
      }
    }

    if host[host.size - 1].next is some(id)
        and not ids.has(id)
        and after.max_by(rows => (rows.size, rows[0].age)) is some(back) {
      joins.push(Join { front: host, back })
    }

    if host[0].previous is some(id)
        and not ids.has(id)
        and before.min_by(rows => (-rows.size, rows[rows.size - 1].age)) is some(front) {
      joins.push(Join { front, back: host })
    }
  }

  with_joins(row_chains, joins)
}

// A chain. If it's a side branch, it goes just after or just before a row of another chain.
data Placed { rows: List<Row>, after: Row? = none, before: Row? = none }

fn place(links: [Link], rows: [Row]) -> Placed {
  for link in links {
    if link.later() == rows.first() and not rows.has(link.earlier()) {
      return Placed { rows, after: link.earlier() }
    }

    if link.earlier() == rows.last() and not rows.has(link.later()) {
      return Placed { rows, before: link.later() }
    }
  }

  Placed { rows }
}

// Whether a chain is the longest of some that are branches of each other.
fn hosts_its_ring(chains: [Placed], start: Placed) -> Bool {
  var chain = start
  for _ in chains {
    fork = chain.after else chain.before else return false
    chain = chains.first_where(host => host.rows.has(fork)) else panic("every row is in a chain")
    if chain == start { return true }
    if (-chain.rows.size, chain.rows[0].age) < (-start.rows.size, start.rows[0].age) {
      return false
    }
  }

  false
}

fn with_branches(chains: [Placed], rows: [Row]) -> List<Row> {
  var order = List<Row>()
  for row in rows {
    for branch in chains.sorted_by(chain => chain.rows[chain.rows.size - 1].age) {
      if branch.before == row { order += with_branches(chains, branch.rows) }
    }

    order.push(row)
    for branch in chains {
      if branch.after == row { order += with_branches(chains, branch.rows) }
    }
  }

  order
}

table turn(is_start_broken: Bool, is_end_broken: Bool) -> Int {
  false | true  => 1
  true  | false => 3
  _     | _     => 2
}

fn model_order(stored: Stored, links: [Link], row_chains: [List<Row>]) -> List<Row> {
  bridged = if stored is :both { with_removals_bridged(row_chains) } else { row_chains }
  overlapped = with_overlaps_joined(links, bridged)
  finished = with_moves_finished(links, overlapped)
  extended = if stored is :both { with_ends_extended(links, finished) } else { finished }
  linked = extended.map(rows => place(links, rows))
  chains = linked.map(chain => if hosts_its_ring(linked, chain) {
    Placed { rows: chain.rows }
  } else {
    chain
  })

  var separate = chains.filter(chain => chain.after is none and chain.before is none)
  separate.sort_by(
    chain => turn(
      stored is not :next and chain.rows[0].previous is not none,
      stored is not :previous and chain.rows[chain.rows.size - 1].next is not none,
    )
  )

  separate.flat_map(chain => with_branches(chains, chain.rows))
}

pub fn chains_and_order(stored: Stored, unsorted: [Row]) -> (List<List<Row>>, List<Row>) {
  rows = unsorted.sorted_by(row => row.age)
  trusted: List<Row> = if stored is :both { stray_model.cleared(rows) } else { rows }
  links = links_of(stored, trusted)
  chains = model_chains(trusted, links)
  (chains.map(chain => as_stored(chain, rows)), as_stored(model_order(stored, links, chains), rows))
}

// Puts back any links that were cleared. The fallback has no ties, so an age picks out one row.
fn as_stored(trusted: [Row], rows: [Row]) -> List<Row> {
  trusted.flat_map(row => rows.filter(other => other.age == row.age))
}
