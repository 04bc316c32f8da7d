// A map from a device's tickets to values. Devices mostly count their tickets up, so the few that
// are open at once seldom have the same low bits, and need no hashing.

import ../device { Ticket }

// The most cells for each ticket, past which a collision doesn't add any.
const spread = 8

type Cell<V> { ticket: Ticket, value: V }

// A ticket is in the cell that its low bits name, or else in `overflow`. An empty cell has a ticket
// that belongs in another.
pub type Tickets<V: Plain> {
  pub readonly size: Int = 0,
  cells: List<Cell<V>>,
  overflow: Map<Ticket, V> = Map(),
} where cells.size >= 2

// `blank` is any value, to fill the empty cells with.
pub fn Tickets.new(blank: V) -> Tickets<V> { Tickets { cells: empty_cells(2, blank) } }

fn empty_cells<V: Plain>(count: Size, blank: V) -> List<Cell<V>> {
  List.filled_by(count, at => Cell { ticket: ~at, value: blank })
}

inline fn Tickets.home(self, ticket: Ticket) -> Int { ticket & (@cells.size - 1) }

pub inline fn Tickets.get(self, ticket: Ticket) -> V? {
  cell = @cells[@home(ticket)]
  if cell.ticket == ticket { return cell.value }
  if @overflow.is_empty() { none } else { @get_overflow(ticket) }
}

// The ticket mustn't be here already.
pub inline fn Tickets.add(edit self, ticket: Ticket, value: V) {
  @size += 1
  if not @try_place(ticket, value) { @add_colliding(ticket, value) }
}

pub inline fn Tickets.remove(edit self, ticket: Ticket) -> ignorable V? {
  at = @home(ticket)
  value = if @cells[at].ticket == ticket {
    @cells[at].ticket = ~at
    @cells[at].value
  } else {
    try @remove_overflow(ticket)
  }

  @size -= 1
  value
}

pub fn Tickets.visit(self, visitor: fn(Ticket, V)) {
  for ticket, value in @overflow { visitor(ticket, value) }
  for at, cell in @cells {
    if cell.ticket != ~at { visitor(cell.ticket, cell.value) }
  }
}

pub fn Tickets.entries(self) -> List<(Ticket, V)> {
  var entries = List<(Ticket, V)>()
  @visit((ticket, value) => entries.push((ticket, value)))
  entries
}

inline fn Tickets.try_place(edit self, ticket: Ticket, value: V) -> Bool {
  at = @home(ticket)
  if @cells[at].ticket != ~at { return false }
  @cells[at] = Cell { ticket, value }
  true
}

fn Tickets.add_colliding(edit self, ticket: Ticket, value: V) {
  @overflow[ticket] = value
  if @cells.size >= spread * @size { return }

  entries = @entries()
  @cells = empty_cells(2 * @cells.size, value)
  @overflow.clear()
  for (key, held) in entries {
    if not @try_place(key, held) { @overflow[key] = held }
  }
}

fn Tickets.get_overflow(self, ticket: Ticket) -> V? { @overflow.get(ticket) }

fn Tickets.remove_overflow(edit self, ticket: Ticket) -> V? { @overflow.swap_remove(ticket) }
