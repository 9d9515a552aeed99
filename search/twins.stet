// Twins are records with the same amount and links, such as a customer's monthly bills. Trying
// every way to choose among them would take exponential time. So the search only uses them in the
// order of their turns, and the readings that it skips are found by exchanging twins afterward.
import ./candidates { Candidate }
import ./ledger { Record }
import ./readings { Edge, Swap }

// A record's turn, and its twin with the last turn before that.
data Place { turn: Size, previous: Record? }

pub type Queues { places: Map<Record, Place> }

// `order` has a tangle's records, in the order of their turns.
pub fn Queues.new(kinds: [Record], order: [Record]) -> Queues {
  var places = Map<Record, Place>(), latest = Map<Record, Record>()
  for turn, record in order {
    places[record] = Place { turn, previous: latest.get(kinds[record]) }
    latest[kinds[record]] = record
  }

  Queues { places }
}

// Returns the twins that these records would jump ahead of, if they were used at `current`'s turn.
pub fn Queues.ahead_of(self, records: [Record], current: Record) -> List<Record> {
  now = @place(current).turn
  previous = records.filter_map(record => @place(record).previous)
  previous.filter(twin => @place(twin).turn > now and not records.has(twin))
}

fn Queues.place(self, record: Record) -> Place {
  @places.get(record) else panic("each record of a tangle has a turn")
}

// Two candidates differ only in twins if this is the same for both.
pub fn kinds_in(kinds: [Record], candidate: Candidate) -> List<Record> {
  candidate.records.map(record => kinds[record]).sorted()
}

// Each matched record's chosen candidate.
pub fn owners_of(tangle: [Candidate], chosen: [Size]) -> Map<Record, Size> {
  var owners = Map<Record, Size>()
  for at in chosen {
    for record in tangle[at].records { owners[record] = at }
  }

  owners
}

// Where the twins of a tangle are in its chosen reading.
pub type Families {
  kinds: [Record],
  tangle: [Candidate],
  // Each matched record's chosen candidate.
  owners: read Map<Record, Size>,
  // Each record that has a twin somewhere else, with such a twin: in another match, or left over
  // while it's matched, or matched while it's left over.
  apart: List<(Record, Record)> = [],
  // The leftovers of each kind.
  spare: Map<Record, List<Record>> = Map(),
  // Each candidate by its records. It's only needed, and only filled, if some twins are apart.
  positions: Map<List<Record>, Size> = Map(),
}

pub fn Families.new(kinds: [Record], tangle: [Candidate], owners: Map<Record, Size>) -> Families {
  var records = Set<Record>()
  for candidate in tangle { records.extend(candidate.records) }

  var families = Families { kinds, tangle, owners }
  for kind, family in records.keys().group_by(record => kinds[record]) {
    families.spare[kind] = family.filter(twin => not owners.has(twin))
    home = owners.get(family[0])
    elsewhere = family.first_where(twin => owners.get(twin) != home) else continue
    for record in family {
      families.apart.push((record, if owners.get(record) == home { elsewhere } else { family[0] }))
    }
  }

  if not families.apart.is_empty() {
    for at, candidate in tangle { families.positions[candidate.records] = at }
  }

  families
}

// Returns an exchange for each record that has a twin somewhere else.
pub fn Families.exchanges(self) -> List<Swap> { @apart.map(((a, b)) => @exchange(a, b)) }

// The twins can't be in the same match, or both left over.
pub fn Families.exchange(self, a: Record, b: Record) -> Swap {
  removed = [a, b].filter_map(record => @owners.get(record))
  added = removed.map(at => @position_of(exchanged(@tangle[at].records, a, b)))
  Swap { removed: removed.sorted(), added: added.sorted() }
}

fn exchanged(records: [Record], a: Record, b: Record) -> List<Record> {
  records.map(record => if record == a { b } else if record == b { a } else { record })
}

// Since twins are used in order, one change to a reading can move all the later ones along. This
// leaves alone each match that a swap would only replace with other twins, and returns none if
// that's all of them. The exchanges put those matches in doubt already.
pub fn Families.shortened(self, swap: Swap) -> Swap? {
  var removed = swap.removed.group_by(at => @kinds_in(at)), wanted = List<Size>()
  for at in swap.added {
    if removed.get_or_insert(@kinds_in(at), []).pop() is none { wanted.push(at) }
  }

  if wanted.is_empty() { return none }
  if wanted.size == swap.added.size { return swap }
  @refilled(removed.values().flat_map(alike => alike).sorted(), wanted)
}

// Replaces some chosen candidates with ones like `wanted`, which are made from the records that
// this frees, and then from leftovers.
fn Families.refilled(self, removed: [Size], wanted: [Size]) -> Swap {
  var freed = removed.flat_map(at => @tangle[at].records).group_by(record => @kinds[record])
  var spares_used = Map<Record, Int>(), added = List<Size>()
  for at in wanted {
    var records = List<Record>()
    for kind in @kinds_in(at) {
      if freed.get_or_insert(kind, []).pop() is some(record) {
        records.push(record)
      } else {
        spare = @spare.get(kind) else panic("each kind of a tangle has a list of leftovers")
        records.push(spare[spares_used.get(kind) else 0])
        spares_used.increment(kind)
      }
    }

    added.push(@position_of(records))
  }

  Swap { removed, added: added.sorted() }
}

// Makes the chosen reading the first of a pass's best ones. It has to be as good as they are. Then
// one of them differs from it only in twins, so this puts that one first, and renames the twins.
pub fn Families.put_first(self, edges: [List<Edge>]) -> List<List<Edge>> {
  var wanted = Set.of(@owners.values()).keys().group_by(at => @kinds_in(at))
  var names = Map<Record, Record>()
  var turns = readings.reordered(edges, at => {
    edit alike = wanted.get(@kinds_in(at)) else return false
    chosen = alike.pop() else return false
    new_names = @tangle[chosen].records.sorted_by(record => @kinds[record])
    for place, record in @tangle[at].records.sorted_by(record => @kinds[record]) {
      names[record] = new_names[place]
    }

    true
  })

  if @apart.is_empty() { return turns }
  var spare = copy @spare
  for edit turn in turns {
    for edit edge in turn {
      edge.candidate = edge.candidate.map(at => @position_of(@tangle[at].records.map(record => {
        names.get_or_insert_by(record, () => {
          spare.get_or_insert(@kinds[record], []).pop() else panic("as many twins are left over")
        })
      })))
    }
  }

  turns
}

fn Families.kinds_in(self, candidate: Size) -> List<Record> { kinds_in(@kinds, @tangle[candidate]) }

fn Families.position_of(self, records: [Record]) -> Size {
  @positions.get(records.sorted()) else panic("twins fit the same matches")
}
