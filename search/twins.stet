// Twins are records with the same amount and links, such as a customer's monthly bills. Trying
// every way to choose among them would take exponential time. So the search only uses them in the
// order of their turns, and the readings that it skips are found by exchanging twins afterward.
import ./candidates { Candidate }
import ./ledger { Record }
import ./readings { Swap }

// A record's turn, and its twin with the last turn before that.
data Place { turn: Size, previous: Record? }

pub type Queues { places: Map<Record, Place> }

// `order` has a tangle's records, in the order of their turns.
pub fn Queues.new(kinds: [Record], order: [Record]) -> Queues {
  var places = Map<Record, Place>(), latest = Map<Record, Record>()
  for turn, record in order {
    places[record] = Place { turn, previous: latest.get(kinds[record]) }
    latest[kinds[record]] = record
  }

  Queues { places }
}

// Returns the twins that these records would jump ahead of, if they were used at `current`'s turn.
pub fn Queues.ahead_of(self, records: [Record], current: Record) -> List<Record> {
  now = @place(current).turn
  previous = records.filter_map(record => @place(record).previous)
  previous.filter(twin => @place(twin).turn > now and not records.has(twin))
}

fn Queues.place(self, record: Record) -> Place {
  @places.get(record) else panic("each record of a tangle has a turn")
}

// Returns an exchange for each record that has a twin somewhere else: in another match, or left
// over while it's matched, or matched while it's left over. `owners` has each matched record's
// chosen candidate.
pub fn swaps(kinds: [Record], tangle: [Candidate], owners: Map<Record, Size>) -> List<Swap> {
  var records = Set<Record>()
  for candidate in tangle { records.extend(candidate.records) }

  var exchanges = List<(Record, Record)>()
  for _, family in records.keys().group_by(record => kinds[record]) {
    home = owners.get(family[0])
    elsewhere = family.first_where(twin => owners.get(twin) != home) else continue
    for record in family {
      exchanges.push((record, if owners.get(record) == home { elsewhere } else { family[0] }))
    }
  }

  if exchanges.is_empty() { return [] }
  var positions = Map<List<Record>, Size>()
  for at, candidate in tangle { positions[candidate.records] = at }

  exchanges.map(((a, b)) => {
    removed = [a, b].filter_map(record => owners.get(record))
    added = removed.map(at => {
      positions.get(exchanged(tangle[at].records, a, b)) else panic("twins fit the same matches")
    })

    Swap { removed: removed.sorted(), added: added.sorted() }
  })
}

fn exchanged(records: [Record], a: Record, b: Record) -> List<Record> {
  records.map(record => if record == a { b } else if record == b { a } else { record }).sorted()
}
