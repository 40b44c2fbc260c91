// Loads an earlier firing again, and counts the days that it takes.
part of pottery

// Loads the kiln as it was for an earlier firing, making whichever pots the rack doesn't have. It
// returns the wood that was burned then.
pub fn Pottery.repeat(edit self, index: Int) -> Wood {
  claim if succeeds {
    @notebook.get(index) is some(fired)
      and result == fired.wood
      and is_same_load(@load.pots, fired.load())
  }

  // The days that it asks for are those that it spends, and it's never stopped partway for more.
  spec work = days_for_load((old @notebook).get(index)?.load() else [], old @rack)
  claim if succeeds { @days_left == old @days_left - work }
  claim never fails Refusal.no_time(_)
  claim (fails Refusal.no_time_to_repeat(_, _))
    == ((old @load.pots).is_empty() and work > old @days_left)
  claim if fails Refusal.no_time_to_repeat(needed, left) {
    needed == work and left == old @days_left
  }

  earlier = copy (@notebook.get(index) else fail Refusal.no_such_firing)
  if not @load.pots.is_empty() { fail Refusal.kiln_in_use }

  wanted = earlier.load()
  needed = days_for_load(wanted, @rack)
  if needed > @days_left { fail Refusal.no_time_to_repeat(needed, @days_left) }

  for at, placed in wanted {
    invariant is_same_load(@load.pots, wanted[..at])
    invariant keeps_time(old self, self)
    invariant every number: Number { has_pot(self, number) or not has_pot(old self, number) }
    invariant @days_left == old @days_left - days_for_first_pots(wanted, at, old @rack)
    invariant every kind: Pot {
      count_like(@rack, kind)
        == max(count_like(old @rack, kind) - wanted[..at].count(done => done.pot.is_like(kind)), 0)
    }

    proof more_pots_take_more_days(wanted, at + 1, wanted.size, old @rack)
    @place_like(placed)
  }

  earlier.wood
}

// Sets a pot like this one in the same place. It's only made if the rack has none.
fn Pottery.place_like(edit self, placed: Placed) {
  spec work = if count_like(old @rack, placed.pot) > 0 { 0 } else { placed.pot.form.days }
  claim if succeeds { @days_left == old @days_left - work }
  claim if fails Refusal.no_time(_) { work > old @days_left }
  claim never fails Refusal.no_time_to_repeat(_, _)
  claim every number: Number { has_pot(self, number) or not has_pot(old self, number) }
  claim if succeeds { is_same_load(@load.pots, old @load.pots + [placed]) }
  claim if succeeds {
    every kind: Pot {
      count_like(@rack, kind) == max(count_like(old @rack, kind) - Int(placed.pot.is_like(kind)), 0)
    }
  }

  Pot { form, clay, coating, .. } = placed.pot
  ready = @rack.first_where(pot => pot.is_like(placed.pot))
  pot = if ready is some(racked) { racked } else { @make(form, clay, coating) }
  spec rack_before = @rack
  proof taking_one_out(@rack, pot)
  @place(pot.number, placed.corner, placed.is_turned)
  prove @rack == rack_before.filter(other => other.number != pot.number)
  prove every kind: Pot {
    count_like(@rack, kind) == count_like(rack_before, kind) - Int(pot.is_like(kind))
  }
}

// The days that it would take to make those of the wanted pots that the rack can't supply.
fn days_for_load(wanted: [Placed], rack: [Pot]) -> Int {
  claim result == days_for_first_pots(wanted, wanted.size, rack)

  var days = 0
  for at in 0..wanted.size { days += days_for_pot(wanted, at, rack) }

  days
}

// A wanted pot takes no days if the rack still has its like, after those before it have had theirs.
fn days_for_pot(wanted: [Placed], at: Size, rack: [Pot]) -> Int {
  pot = wanted[at].pot
  taken = wanted[..at].count(placed => placed.pot.is_like(pot))
  if count_like(rack, pot) > taken { 0 } else { pot.form.days }
}

fn count_like(pots: [Pot], kind: Pot) -> Int { pots.count(pot => pot.is_like(kind)) }

// The same pots in the same places, though they may be numbered differently.
pub spec fn is_same_load(a: [Placed], b: [Placed]) -> Bool {
  a.size == b.size and every i, placed in a {
    placed == Placed { ..b[i], pot: Pot { ..b[i].pot, number: placed.pot.number } }
  }
}

// Why a repeat spends just the days that `days_for_load` counts.

// The days for the first `count` of the wanted pots.
spec fn days_for_first_pots(wanted: [Placed], count: Int, rack: [Pot]) -> Int {
  claim result >= 0

  if count <= 0 or count > wanted.size { return 0 }
  days_for_first_pots(wanted, count - 1, rack) + days_for_pot(wanted, count - 1, rack)
}

proof fn more_pots_take_more_days(wanted: [Placed], few: Int, many: Int, rack: [Pot]) {
  require 0 <= few <= many <= wanted.size
  claim days_for_first_pots(wanted, few, rack) <= days_for_first_pots(wanted, many, rack)
  decreases many

  if few < many { more_pots_take_more_days(wanted, few, many - 1, rack) }
}

proof fn taking_one_out(rack: [Pot], taken: Pot) {
  require rack.has(taken)
  require every i, a in rack {
    every j, b in rack { i == j or a.number != b.number }
  }

  claim every kind: Pot {
    rack.filter(pot => pot.number != taken.number).count(pot => pot.is_like(kind))
      == rack.count(pot => pot.is_like(kind)) - Int(taken.is_like(kind))
  }
}
