// The terms in which the state's claims are stated. None of this is built into the server.
part of state

spec fn holds(clients: Table<ClientId, Client>, client: ClientId, id: ObjectId) -> Bool {
  clients.get(client) is some(row) and row.held.contains(id)
}

spec fn keeps_holds(before: Table<ClientId, Client>, after: Table<ClientId, Client>) -> Bool {
  every client: ClientId {
    every id: ObjectId {
      if holds(before, client, id) { holds(after, client, id) }
    }
  }
}

spec fn gives_parent(answer: Answer<Named>, child: ObjectId, boards: Boards) -> Bool {
  answer is :object(parent) and boards.is_directly_in(child, parent.object.id)
}

// The clients that hold each object. The code keeps only their number.
type Holders = SpecMap<ObjectId, SpecSet<ClientId>>

spec fn holders_of(holders: Holders, id: ObjectId) -> SpecSet<ClientId> {
  holders.get(id) else SpecSet<ClientId>()
}

spec fn is_counted(boards: Boards, holders: Holders) -> Bool {
  boards.holders(root.id) == 0
    and every id: ObjectId { boards.holders(id) == holders_of(holders, id).size() }
}

spec fn with_holder(holders: Holders, id: ObjectId, client: ClientId) -> Holders {
  holders.with_entry(id, holders_of(holders, id).with_key(client))
}

spec fn without_holder(holders: Holders, id: ObjectId, client: ClientId) -> Holders {
  holders.with_entry(id, holders_of(holders, id).without(client))
}
