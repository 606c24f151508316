// The plant: its items, the pipes between them, and which pumps stand by for which.
//
// A valve is an item like any other, so a job can be on one, and a pipe just joins two items.

// An item's position in `Network.items`.
pub type Id = Size

// An outlet has pressure because a pipeline or a flare header can push back. A drain is open to
// the air.
pub table Kind | has_pressure: Bool | is_exit: Bool | is_equipment: Bool {
  source       | true               | false         | false
  outlet       | true               | true          | false
  drain        | false              | true          | false
  valve        | false              | false         | false
  junction     | false              | false         | false
  equipment    | false              | false         | true
  pump         | false              | false         | true
}

pub data Item { tag: Text, kind: Kind, description: Text = "" }
pub data PumpPair { duty: Id, standby: Id }

// A recycle line carries pressure like any other, but is never anything's supply or way out.
pub type PipeKind = flow | recycle
pub data Pipe { from: Id, to: Id, kind: PipeKind = :flow }

// Product flows one way along a flow pipe, but pressure goes either way along any pipe.
pub type Direction = downstream | upstream | either_way

pub type Network {
  pub readonly items: List<Item> = [],
  // Each is written in the direction of flow.
  pub readonly pipes: List<Pipe> = [],
  pub readonly pump_pairs: List<PumpPair> = [],
  ids: Map<Text, Id> = Map(),
  links: Map<(Id, Direction), List<Id>> = Map(),
}
  claim every from: Id, to: Id, direction: Direction {
    is_linked(@links, from, to, direction) == is_piped(@pipes, from, to, direction)
  }
  claim every tag, id in @ids { id < @items.size and @items[id].tag == tag }
  claim every id, item in @items { @ids.get(item.tag) == id }

pub spec fn is_piped(pipes: [Pipe], from: Id, to: Id, direction: Direction) -> Bool {
  match direction {
    :downstream => pipes.has(Pipe { from, to, kind: :flow })
    :upstream => pipes.has(Pipe { from: to, to: from, kind: :flow })
    :either_way => has_any_pipe(pipes, from, to) or has_any_pipe(pipes, to, from)
  }
}

spec fn has_any_pipe(pipes: [Pipe], from: Id, to: Id) -> Bool {
  pipes.has(Pipe { from, to, kind: :flow }) or pipes.has(Pipe { from, to, kind: :recycle })
}

spec fn is_linked(
  links: Map<(Id, Direction), List<Id>>,
  from: Id,
  to: Id,
  direction: Direction,
) -> Bool {
  links.get((from, direction)) is some(ids) and ids.has(to)
}

pub fn Network.new() -> Network { Network {} }

// Returns false, and adds nothing, if the tag is taken.
pub fn Network.add(edit self, take item: Item) -> Bool {
  claim @items == if result { old @items + [old item] } else { old @items }

  if @ids.has(item.tag) { return false }
  @ids[item.tag] = @items.size
  @items.push(item)
  true
}

pub fn Network.connect(edit self, from: Id, to: Id, kind: PipeKind = :flow) {
  claim @pipes == old @pipes + [Pipe { from, to, kind }]

  @pipes.push(Pipe { from, to, kind })
  link(edit @links, from, to, :either_way)
  link(edit @links, to, from, :either_way)
  if kind == :flow {
    link(edit @links, from, to, :downstream)
    link(edit @links, to, from, :upstream)
  }
}

fn link(edit links: Map<(Id, Direction), List<Id>>, from: Id, to: Id, direction: Direction) {
  claim every a: Id, b: Id, way: Direction {
    is_linked(links, a, b, way)
      == (is_linked(old links, a, b, way) or (a == from and b == to and way == direction))
  }

  edit ids = links.get_or_insert((from, direction), [])
  if not ids.has(to) { ids.push(to) }
}

pub fn Network.add_pump_pair(edit self, pair: PumpPair) {
  claim every other: PumpPair {
    @pump_pairs.has(other) == ((old @pump_pairs).has(other) or other == pair)
  }

  if not @pump_pairs.has(pair) { @pump_pairs.push(pair) }
}

pub fn Network.find(self, tag: Str) -> Id? {
  claim if result is some(id) { id < @items.size and @items[id].tag == tag }
  claim every id, item in @items {
    if item.tag == tag { result == id }
  }

  @ids.get(tag)
}

pub fn Network.tags_of(self, ids: [Id]) -> List<Text> {
  claim every id, item in @items { result.has(item.tag) == ids.has(id) }

  ids.map(id => @items[id].tag)
}

// The items that are one pipe away, each once.
pub fn Network.neighbors(self, id: Id, direction: Direction) -> [Id] {
  claim every other: Id { result.has(other) == is_piped(@pipes, id, other, direction) }

  @links.get((id, direction)) else []
}

pub fn Network.is_valve(self, id: Id) -> Bool { id < @items.size and @items[id].kind == :valve }

// The claims about isolation are in terms of this, so a slip in the table would get past them.
pub fn Network.has_pressure(self, id: Id) -> Bool {
  claim result == (id < @items.size and @items[id].kind is :source | :outlet)

  id < @items.size and @items[id].kind.has_pressure
}

// Likewise, the claims about pumps and outages are in terms of these three.
pub fn Network.sources(self) -> List<Id> {
  claim every id: Id {
    result.has(id) == (id < @items.size and @items[id].kind is :source)
  }

  @ids_where(kind => kind == :source)
}

pub fn Network.exits(self) -> List<Id> {
  claim every id: Id {
    result.has(id) == (id < @items.size and @items[id].kind is :outlet | :drain)
  }

  @ids_where(kind => kind.is_exit)
}

pub fn Network.pressure_sources(self) -> List<Id> {
  claim every id: Id { result.has(id) == @has_pressure(id) }

  @ids_where(kind => kind.has_pressure)
}

pub fn Network.ids_where(self, is_wanted: fn(Kind) -> Bool) -> List<Id> {
  claim every id: Id {
    result.has(id) == (id < @items.size and is_wanted(@items[id].kind))
  }

  var ids = List<Id>()
  for id, item in @items {
    if is_wanted(item.kind) { ids.push(id) }
  }

  ids
}
