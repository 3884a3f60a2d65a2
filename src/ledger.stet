// Says which of very many small acts are doomed, and solves few of them. Shorter periods never save
// an act and longer ones never doom it, so each act that's solved settles many others.
part proofs/ledger

import ./act { Period }
import ./fate { is_doomed_act }
import ./performance { Performance }
import ./solver

pub const max_plates = 8

// A byte for each period, in ascending order, and then zeros.
type Packed = [u8; max_plates]

type Entry { periods: Packed, is_doomed: Bool }

// An entry takes nine bytes, and three times that while the list moves to twice the room.
const entry_bytes = 3 * (max_plates + 1)

pub type Ledger {
  pub readonly plates: Size,
  longest: Period,
  max_bytes: Size,
  entries: List<Entry> = [],  // The one that was last of use is at the end.
} where plates <= max_plates
  claim every entry in @entries { entry.is_true(@plates) }

// It's for acts of this many plates, with periods of up to `longest`.
pub fn Ledger.new(plates: Size, longest: Period, max_bytes: Size) -> Ledger {
  require plates <= max_plates, longest <= u8.max_value()
  claim result.plates == plates

  Ledger { plates, longest, max_bytes }
}

// Returns none if there's too little memory to be sure.
pub fn Ledger.is_doomed(edit self, periods: [Period]) -> Bool? {
  require periods.size == @plates
  claim @plates == old @plates
  claim if result is some(answer) { answer == is_doomed_act(periods) }

  sorted = periods.sorted()
  proof same_in_any_order(periods, sorted, 0)
  if @recall(sorted) is some(known) { return known }

  is_doomed = try @solve(sorted)
  noted = if is_doomed { @stretched(sorted) } else { sorted }
  @entries.push(Entry { periods: pack(noted), is_doomed })
  is_doomed
}

// Acts that are alike tend to come together, so the entry that settles one is tried first next
// time.
fn Ledger.recall(edit self, periods: [Period]) -> Bool? {
  proved require periods.size == @plates
  claim @plates == old @plates
  claim if result is some(answer) { answer == is_doomed_act(periods) }

  packed = pack(periods)
  at = try @entries.find_last_where(entry => entry.settles(packed))
  found = @entries.remove(at)
  proof entry_settles(found, packed, @plates)
  @entries.push(found)
  found.is_doomed
}

fn Ledger.solve(self, periods: [Period]) -> Bool? {
  claim if result is some(answer) { answer == is_doomed_act(periods) }

  spare_bytes = try Size.of(@max_bytes - (@entries.size + 1) * entry_bytes)
  match solver.solve(Performance.new(periods), spare_bytes).verdict {
    :doomed(_) => true
    :endless(plan) => {
      proof fate.doomed_has_no_routine(periods, plan.routine)
      false
    }
    :undecided(_) => none
  }
}

// Lengthens a doomed act's periods while it stays doomed and in order, so that its entry settles
// more acts. A book asks about the shortest periods first, so an endless act needs nothing like it.
fn Ledger.stretched(edit self, periods: [Period]) -> List<Period> {
  proved require periods.size == @plates and is_doomed_act(periods)
  claim @plates == old @plates and result.size == @plates and is_doomed_act(result)

  var doomed = copy periods
  for plate in reverse 0..periods.size {
    while doomed[plate] < (doomed.get(plate + 1) else @longest) {
      var longer = copy doomed
      longer[plate] += 1
      if (@recall(longer) else @solve(longer)) != true { break }
      doomed = longer
    }
  }

  doomed
}

fn Entry.settles(self, other: Packed) -> Bool {
  if @is_doomed { is_no_longer(other, @periods) } else { is_no_longer(@periods, other) }
}

fn is_no_longer(short: Packed, long: Packed) -> Bool {
  every plate in 0..max_plates { short[plate] <= long[plate] }
}

fn pack(periods: [Period]) -> Packed {
  require periods.size <= max_plates
  claim unpacked(result, periods.size) == fate.at_start(periods)

  var packed = [u8(0); max_plates]
  for plate, period in periods { packed[plate] = u8(period) }
  packed
}
