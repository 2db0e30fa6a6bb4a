// The sums that `measure` prints: the volumes of each truckload, and of the whole tally.
import ./handbook { Handbook }
import ./logs { Volume }
import ./names { Name }
import ./scaling { Scale, scale }
import ./tally { Entry }

pub data Measured { entry: read Entry, scaled: Scale }

pub data Sums { gross: Volume = 0, sound: Volume = 0, paid: Volume = 0 }

pub fn measure(book: Handbook, entries: [Entry]) -> List<Measured> {
  // Every log is measured once, and keeps its own load, tag and volumes.
  claim result.size == entries.size
  claim every at, log in result {
    log.entry.load == entries[at].load
      and log.entry.tag == entries[at].tag
      and log.scaled == scale(book, entries[at].timber)
  }

  var measured = List<Measured>()
  for entry in entries {
    measured.push(Measured { entry, scaled: scale(book, entry.timber) })
  }

  measured
}

pub fn add_up(logs: [Measured]) -> Sums {
  claim result.gross == logs.sum(log => log.scaled.gross)
  claim result.sound == logs.sum(log => log.scaled.sound)
  claim result.paid == logs.sum(log => log.scaled.paid)

  var sums = Sums {}
  for log in logs {
    sums.gross += log.scaled.gross
    sums.sound += log.scaled.sound
    sums.paid += log.scaled.paid
  }

  sums
}

// The loads are in the order that they first appear.
pub fn by_load(logs: [Measured]) -> Map<Name, List<Measured>> {
  // **Each log counts once,** in its own load.
  claim every log in logs { result.has(log.entry.load) }
  claim every load, own in result { identical(own, logs.filter(log => log.entry.load == load)) }

  // Paying load by load costs just what the whole tally is owed.
  claim result.entry_list().sum(load => load.value.sum(log => log.scaled.paid.units))
    == logs.sum(log => log.scaled.paid.units)

  loads = logs.group_by(log => log.entry.load)
  proof sum_by_groups(logs, log => log.entry.load, loads, log => log.scaled.paid.units)
  loads
}
