// A map from a device's tickets to values. Devices mostly count their tickets up, so the few that
// are open at once seldom have the same low bits, and need no hashing.

import ../device { Ticket }

// The most cells for each ticket, past which a collision doesn't add any.
const spread = 8

type Cell<V> { ticket: Ticket, value: V }

// A ticket is in the cell that its low bits name, or else in `overflow`. An empty cell has a ticket
// that belongs in another.
pub type Tickets<V: Plain> {
  pub readonly size: Int = 0,
  cells: List<Cell<V>>,
  overflow: Map<Ticket, V> = Map(),
} where cells.size >= 2
  claim every at, cell in @cells {
    cell.ticket == ~at or home_in(@cells.size, cell.ticket) == at
  }
  claim every ticket, _ in @overflow { @cells[home_in(@cells.size, ticket)].ticket != ticket }

// `blank` is any value, to fill the empty cells with.
pub fn Tickets.new(blank: V) -> Tickets<V> {
  claim every ticket: Ticket { result.get(ticket) is none }

  Tickets { cells: empty_cells(2, blank) }
}

fn empty_cells<V: Plain>(count: Size, blank: V) -> List<Cell<V>> {
  claim result.size == count
  claim every at, cell in result { cell.ticket == ~at }

  List.filled_by(count, at => Cell { ticket: ~at, value: blank })
}

inline fn home_in(cell_count: Size, ticket: Ticket) -> Int {
  require cell_count >= 2
  claim 0 <= result < cell_count and ticket != ~result

  ticket & (cell_count - 1)
}

inline fn Tickets.home(self, ticket: Ticket) -> Int { home_in(@cells.size, ticket) }

pub inline fn Tickets.get(self, ticket: Ticket) -> V? {
  cell = @cells[@home(ticket)]
  if cell.ticket == ticket { return cell.value }
  if @overflow.is_empty() { none } else { @get_overflow(ticket) }
}

pub inline fn Tickets.add(edit self, ticket: Ticket, value: V) {
  proved require @get(ticket) is none
  claim every other: Ticket {
    identical(@get(other), if other == ticket { value } else { (old self).get(other) })
  }

  @size += 1
  if not @try_place(ticket, value) { @add_colliding(ticket, value) }
}

pub inline fn Tickets.remove(edit self, ticket: Ticket) -> ignorable V? {
  claim identical(result, (old self).get(ticket))
  claim every other: Ticket {
    identical(@get(other), if other == ticket { none } else { (old self).get(other) })
  }

  at = @home(ticket)
  value = if @cells[at].ticket == ticket {
    @cells[at].ticket = ~at
    @cells[at].value
  } else {
    try @remove_overflow(ticket)
  }

  @size -= 1
  value
}

// Each ticket has a position below this, which lasts until the next change.
pub fn Tickets.position_count(self) -> Int { @cells.size + @overflow.size }

pub spec fn Tickets.position(self, ticket: Ticket) -> Int {
  claim @get(ticket) is none or 0 <= result < @position_count()

  if @overflow.position(ticket) is some(at) { @cells.size + at } else { @home(ticket) }
}

// The ticket at a position, if there is one, and its value.
pub inline fn Tickets.at(self, position: Size) -> (Ticket, V)? {
  claim result is not some((ticket, value)) or identical(@get(ticket), value)
  claim every ticket: Ticket {
    (result is some((found, _)) and found == ticket)
      == (@get(ticket) is not none and @position(ticket) == position)
  }

  if position >= @cells.size {
    return (@overflow.key_at(position - @cells.size), @overflow.value_at(position - @cells.size))
  }

  cell = @cells[position]
  if cell.ticket == ~position { none } else { (cell.ticket, cell.value) }
}

pub fn Tickets.entries(self) -> List<(Ticket, V)> {
  var entries = List<(Ticket, V)>()
  for position in 0..@position_count() {
    if @at(position) is some(entry) { entries.push(entry) }
  }

  entries
}

inline fn Tickets.try_place(edit self, ticket: Ticket, value: V) -> Bool {
  proved require @get(ticket) is none
  claim result or identical(self, old self)
  claim if result {
    every other: Ticket {
      identical(@get(other), if other == ticket { value } else { (old self).get(other) })
    }
  }

  at = @home(ticket)
  if @cells[at].ticket != ~at { return false }
  @cells[at] = Cell { ticket, value }
  true
}

fn Tickets.add_colliding(edit self, ticket: Ticket, value: V) {
  proved require @get(ticket) is none
  claim every other: Ticket {
    identical(@get(other), if other == ticket { value } else { (old self).get(other) })
  }

  @overflow[ticket] = value
  if @cells.size >= spread * @size { return }

  full = replace(edit self, Tickets { size: @size, cells: empty_cells(2 * @cells.size, value) })
  for position in 0..full.position_count() {
    invariant every other: Ticket {
      identical(@get(other), if full.position(other) < position { full.get(other) } else { none })
    }

    (key, held) = full.at(position) else continue
    if not @try_place(key, held) { @overflow[key] = held }
  }
}

fn Tickets.get_overflow(self, ticket: Ticket) -> V? { @overflow.get(ticket) }

fn Tickets.remove_overflow(edit self, ticket: Ticket) -> V? { @overflow.swap_remove(ticket) }
