// Sets the old routine's volumes beside the book's, and says where the difference comes from.
import ./handbook { Handbook, Percent }
import ./logs { Volume }
import ./old_routine { OldRoutine, OldScale }
import ./scaling { Scale, scale }
import ./tally { Entry }

// What the two methods pay for some logs. The last three fields are how much more the old routine
// pays for each reason, and they account for the whole difference.
pub type ComparedTotals {
  pub readonly logs: Int = 0,
  pub readonly by_book: Volume = 0,
  pub readonly by_old: Volume = 0,
  pub readonly unrounded: Volume = 0,  // the old pay on exact diameters, for logs it never culls
  pub readonly rounding: Volume = 0,
  pub readonly taper: Volume = 0,
  pub readonly defects: Volume = 0,
}
  claim @by_old - @by_book == @rounding + @taper + @defects

fn ComparedTotals.of_log(book: Scale, legacy: OldScale) -> ComparedTotals {
  claim result.logs == 1 and result.by_book == book.paid and result.by_old == legacy.paid

  // A cull is a rejection, even if rounding tipped it, so it goes under Defects.
  rounding = if legacy.is_ever_culled { Volume(0) } else { legacy.paid - legacy.unrounded_paid }
  unrounded = if legacy.is_ever_culled { Volume(0) } else { legacy.unrounded_paid }

  // A rejected log's shape makes no difference to its pay.
  taper = if book.verdict is :too_defective {
    Volume(0)
  } else {
    legacy.unrounded_gross - book.gross
  }

  ComparedTotals {
    logs: 1,
    by_book: book.paid,
    by_old: legacy.paid,
    unrounded,
    rounding,
    taper,
    defects: legacy.paid - book.paid - rounding - taper,
  }
}

// Both figures of `rounding_percent` are the same for a log, whatever the book makes of it.
pub proof fn rounding_ignores_the_book(book: Scale, other: Scale, legacy: OldScale) {
  claim ComparedTotals.of_log(book, legacy).rounding
    == ComparedTotals.of_log(other, legacy).rounding
  claim ComparedTotals.of_log(book, legacy).unrounded
    == ComparedTotals.of_log(other, legacy).unrounded
}

fn ComparedTotals.plus(self, other: ComparedTotals) -> ComparedTotals {
  ComparedTotals {
    logs: @logs + other.logs,
    by_book: @by_book + other.by_book,
    by_old: @by_old + other.by_old,
    unrounded: @unrounded + other.unrounded,
    rounding: @rounding + other.rounding,
    taper: @taper + other.taper,
    defects: @defects + other.defects,
  }
}

pub fn ComparedTotals.difference(self) -> Volume { @by_old - @by_book }

// Returns none if the book pays nothing for these logs.
pub fn ComparedTotals.difference_percent(self) -> Percent? { percent_of(@difference(), @by_book) }

// Returns none if the old routine pays nothing on exact diameters, apart from logs that it culls.
pub fn ComparedTotals.rounding_percent(self) -> Percent? { percent_of(@rounding, @unrounded) }

fn percent_of(part: Volume, whole: Volume) -> Percent? {
  if whole == 0 { return none }
  Percent.from_ratio(part.units * 100, whole.units, :half_up)
    else panic("the ratio fits, short of a million logs that are 20 m thick")
}

pub data Compared { entry: read Entry, totals: ComparedTotals }

pub fn compare(book: Handbook, entries: [Entry]) -> List<Compared> {
  // Every log is compared once, and its book volume is its own, whatever the old routine says.
  claim result.size == entries.size
  claim every at, log in result {
    log.totals.logs == 1 and log.totals.by_book == scale(book, entries[at].timber).paid
  }

  old_scales = OldRoutine.scale(entries.map(entry => entry.timber))
  var compared = List<Compared>()
  for at, entry in entries {
    compared.push(Compared {
      entry,
      totals: ComparedTotals.of_log(scale(book, entry.timber), old_scales[at]),
    })
  }

  compared
}

// Every figure, including each cause, is the sum of the logs' own.
pub spec fn is_total_of(totals: ComparedTotals, compared: [Compared]) -> Bool {
  totals.logs == compared.sum(log => log.totals.logs)
    and totals.by_book.units == compared.sum(log => log.totals.by_book.units)
    and totals.by_old.units == compared.sum(log => log.totals.by_old.units)
    and totals.unrounded.units == compared.sum(log => log.totals.unrounded.units)
    and totals.rounding.units == compared.sum(log => log.totals.rounding.units)
    and totals.taper.units == compared.sum(log => log.totals.taper.units)
    and totals.defects.units == compared.sum(log => log.totals.defects.units)
}

pub fn total(compared: [Compared]) -> ComparedTotals {
  claim is_total_of(result, compared)

  var totals = ComparedTotals {}
  for log in compared { totals = totals.plus(log.totals) }
  totals
}

// The groups are in the order that they first appear.
pub fn totals_by<K: Key + Copy>(
  compared: [Compared],
  key: fn(Entry) -> K,
) -> Map<K, ComparedTotals> {
  // **Each log counts once.** The groups add up to the whole tally.
  claim result.values().sum(group => group.logs) == compared.sum(log => log.totals.logs)
  claim result.values().sum(group => group.by_book) == compared.sum(log => log.totals.by_book)
  claim result.values().sum(group => group.by_old) == compared.sum(log => log.totals.by_old)

  // **In its own group.** Each log has a group, and a group totals just the logs that have its key.
  claim every log in compared { result.has(key(log.entry)) }
  claim every name, group in result {
    is_total_of(group, compared.filter(log => key(log.entry) == name))
  }

  var groups = Map<K, ComparedTotals>()
  for at, log in compared {
    // Each claim holds for the logs so far. The prover can find some of these, but only slowly.
    invariant groups.values().sum(group => group.logs)
      == compared[..at].sum(done => done.totals.logs)
    invariant groups.values().sum(group => group.by_book)
      == compared[..at].sum(done => done.totals.by_book)
    invariant groups.values().sum(group => group.by_old)
      == compared[..at].sum(done => done.totals.by_old)
    invariant every done in compared[..at] { groups.has(key(done.entry)) }
    invariant every name: K {
      is_running_total(groups.get(name) else ComparedTotals {}, compared[..at], key, name)
    }

    edit group = groups.get_or_insert(key(log.entry), ComparedTotals {})
    group = group.plus(log.totals)
  }

  prove every name, group in groups {
    is_total_of(group, compared.filter(log => key(log.entry) == name))
  } by {
    running_total_is_own(group, compared, key, name)
  }

  groups
}

// Like `is_total_of` for the logs whose key is `name`, but with no filter, which suits a loop.
spec fn is_running_total<K: Key + Copy>(
  totals: ComparedTotals,
  done: [Compared],
  key: fn(Entry) -> K,
  name: K,
) -> Bool {
  totals.logs == done.sum(log => if key(log.entry) == name { log.totals.logs } else { 0 })
    and totals.by_book.units
      == done.sum(log => if key(log.entry) == name { log.totals.by_book.units } else { 0 })
    and totals.by_old.units
      == done.sum(log => if key(log.entry) == name { log.totals.by_old.units } else { 0 })
    and totals.unrounded.units
      == done.sum(log => if key(log.entry) == name { log.totals.unrounded.units } else { 0 })
    and totals.rounding.units
      == done.sum(log => if key(log.entry) == name { log.totals.rounding.units } else { 0 })
    and totals.taper.units
      == done.sum(log => if key(log.entry) == name { log.totals.taper.units } else { 0 })
    and totals.defects.units
      == done.sum(log => if key(log.entry) == name { log.totals.defects.units } else { 0 })
}

proof fn running_total_is_own<K: Key + Copy>(
  totals: ComparedTotals,
  compared: [Compared],
  key: fn(Entry) -> K,
  name: K,
) {
  require is_running_total(totals, compared, key, name)
  claim is_total_of(totals, compared.filter(log => key(log.entry) == name))

  filter_sum(compared, log => key(log.entry) == name, log => log.totals.logs)
  filter_sum(compared, log => key(log.entry) == name, log => log.totals.by_book.units)
  filter_sum(compared, log => key(log.entry) == name, log => log.totals.by_old.units)
  filter_sum(compared, log => key(log.entry) == name, log => log.totals.unrounded.units)
  filter_sum(compared, log => key(log.entry) == name, log => log.totals.rounding.units)
  filter_sum(compared, log => key(log.entry) == name, log => log.totals.taper.units)
  filter_sum(compared, log => key(log.entry) == name, log => log.totals.defects.units)
}
