// A scale of 1 gives neighbors, and the others give tickets that collide in any table.
type Scale = one | large | extreme

fn ticket_of(number: i8, scale: Scale) -> Ticket {
  match scale {
    :one => number
    :large => Int(number) * 1024 - 1
    :extreme => Int(number) * (1 << 56)
  }
}

test "tickets agree with a Map" (steps: List<(i8, Scale)>) {
  var tickets = Tickets.new(0), model = Map<Ticket, Int>()
  for value, (number, scale) in steps {
    ticket = ticket_of(number / 8, scale)
    expect tickets.get(ticket) == model.get(ticket)
    held = model.swap_remove(ticket)
    expect tickets.remove(ticket) == held
    if held is none {
      tickets.add(ticket, value)
      model[ticket] = value
    }

    expect tickets.size == model.size and Map.of_pairs(tickets.entries()) == model
  }
}
