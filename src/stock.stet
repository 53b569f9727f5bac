// The aliquots and fixtures that all the rheometers share. They only ever leave as a pair.
import ./campaign { Campaign }

// A sample's aliquots are numbered from 1.
pub data Aliquot { sample: Text, number: Int }

// An aliquot and a fixture that one rheometer has to itself. It ends with `Inventory.finish` or
// `Inventory.hand_back`.
pub unique type Reservation {
  pub readonly aliquot: Aliquot,
  pub readonly fixture: Text,
  pub readonly is_kept: Bool,  // whether the aliquot was kept, and not taken from its shelf
} must finish

// Any test may be given an aliquot from a shelf. One that's kept for a test is held apart, and only
// leaves when it's asked for by number. The schedule knows whose it is.
pub type Inventory {
  shelves: Map<Text, Shelf>,
  pub readonly kept_aliquots: Set<Aliquot> = Set(),
  pub readonly free_fixtures: Set<Text>,
}
  claim every aliquot in @kept_aliquots { @knows(aliquot) and not @is_shelved(aliquot) }
  // The aliquots that the campaign began with are the only ones that there ever are.
  claim every method {
    every aliquot: Aliquot { @knows(aliquot) == (old self).knows(aliquot) }
  }

// One sample's aliquots. The first `issued` have left the shelf, and `returned` came back unused.
// `picked` are higher ones that left out of turn.
type Shelf { total: Size, issued: Size = 0, returned: Set<Int> = Set(), picked: Set<Int> = Set() }
  claim @issued <= @total
  claim every number in @returned { 1 <= number <= @issued }
  claim every number in @picked { @issued < number <= @total }

spec fn Shelf.has(self, number: Int) -> Bool {
  (@issued < number <= @total and not @picked.has(number)) or @returned.has(number)
}

spec fn Shelf.count(self) -> Int { @total - @issued + @returned.size - @picked.size }

spec fn Inventory.is_shelved(self, aliquot: Aliquot) -> Bool {
  @shelves.get(aliquot.sample) is some(shelf) and shelf.has(aliquot.number)
}

// Whether the aliquot is on its shelf, or kept.
pub spec fn Inventory.has(self, aliquot: Aliquot) -> Bool {
  @is_shelved(aliquot) or @kept_aliquots.has(aliquot)
}

// Whether the aliquot is one of the campaign's, wherever it is now.
pub spec fn Inventory.knows(self, aliquot: Aliquot) -> Bool {
  @shelves.get(aliquot.sample) is some(shelf) and 1 <= aliquot.number <= shelf.total
}

// How many of the sample's aliquots are on its shelf.
pub spec fn Inventory.count(self, sample: Str) -> Int {
  shelf = @shelves.get(sample) else return 0
  shelf.count()
}

// Starts with just the campaign's aliquots and fixtures, all of them free.
pub fn Inventory.new(campaign: Campaign) -> Inventory {
  claim every name: Text { result.free_fixtures.has(name) == campaign.has_fixture(name) }

  claim every aliquot: Aliquot { result.has(aliquot) == result.knows(aliquot) }
  claim result.kept_aliquots.is_empty()
  claim if campaign.is_valid() {
    every aliquot: Aliquot {
      result.knows(aliquot) == any sample in campaign.samples {
        sample.name == aliquot.sample and 1 <= aliquot.number <= sample.aliquots
      }
    }
  }

  claim if campaign.is_valid() {
    every sample in campaign.samples { result.count(sample.name) == sample.aliquots }
  }

  Inventory {
    shelves: Map.of(campaign.samples, sample => (sample.name, Shelf { total: sample.aliquots })),
    free_fixtures: Set.of(campaign.fixtures.keys()),
  }
}

// Takes an aliquot that was spent on an earlier day off its shelf.
pub fn Inventory.write_off(edit self, spent: Aliquot) {
  claim (old self).has(spent)
  claim every aliquot: Aliquot {
    @has(aliquot) == ((old self).has(aliquot) and aliquot != spent)
  }

  claim every name: Text {
    @count(name) == (old self).count(name) - Int(name == spent.sample)
  }

  claim identical(@free_fixtures, old @free_fixtures)
    and identical(@kept_aliquots, old @kept_aliquots)

  @shelves[spent.sample].take_number(spent.number)
}

// Takes an aliquot off its shelf, so that only a reservation that asks for it can have it.
pub fn Inventory.keep(edit self, kept: Aliquot) {
  claim (old self).has(kept) and not (old @kept_aliquots).has(kept)
  claim every aliquot: Aliquot { @has(aliquot) == (old self).has(aliquot) }
  claim every aliquot: Aliquot {
    @kept_aliquots.has(aliquot) == ((old @kept_aliquots).has(aliquot) or aliquot == kept)
  }

  claim every name: Text {
    @count(name) == (old self).count(name) - Int(name == kept.sample)
  }

  claim identical(@free_fixtures, old @free_fixtures)

  @shelves[kept.sample].take_number(kept.number)
  @kept_aliquots.add(kept)
}

// Takes the fixture and one of the sample's aliquots, or neither if either is lacking. The aliquot
// is the kept one with that number, or else the lowest on the shelf.
pub fn Inventory.reserve(edit self, sample: Str, fixture: Str, kept: Int? = none) -> Reservation? {
  // When it succeeds: exactly when both are there. Otherwise nothing changes.
  spec has_aliquot = if kept is some(number) {
    (old @kept_aliquots).has(Aliquot { sample, number })
  } else {
    (old self).count(sample) > 0
  }

  claim (result is not none) == ((old @free_fixtures).has(fixture) and has_aliquot)
  claim if result is none { identical(self, old self) }

  // What it gives: that fixture, and an aliquot of that sample that was in stock. A kept one only
  // leaves by its number.
  claim if result is some(held) {
    held.fixture == fixture
      and held.aliquot.sample == sample
      and (old self).has(held.aliquot)
      and @knows(held.aliquot)
  }

  claim if result is some(held) {
    if kept is some(number) {
      held.is_kept and held.aliquot.number == number
    } else {
      not held.is_kept and not (old @kept_aliquots).has(held.aliquot)
    }
  }

  // What changes: just those two leave the stock.
  claim if result is some(held) {
    every aliquot: Aliquot {
      @has(aliquot) == ((old self).has(aliquot) and aliquot != held.aliquot)
    }
  }

  claim if result is some(held) {
    every aliquot: Aliquot {
      @kept_aliquots.has(aliquot) == ((old @kept_aliquots).has(aliquot) and aliquot != held.aliquot)
    }
  }

  claim every name: Text {
    @count(name)
      == (old self).count(name) - Int(name == sample and kept is none and result is not none)
  }

  claim if result is not none {
    every name: Text {
      @free_fixtures.has(name) == ((old @free_fixtures).has(name) and name != fixture)
    }
  }

  if not @free_fixtures.has(fixture) { return none }
  number = try @take_aliquot(sample, kept)
  @free_fixtures.swap_remove(fixture)
  Reservation { aliquot: Aliquot { sample, number }, fixture, is_kept: kept is not none }
}

// Ends a reservation whose aliquot was loaded. Only the fixture can be used again.
pub fn Inventory.finish(edit self, take reservation: Reservation) {
  claim every aliquot: Aliquot { @has(aliquot) == (old self).has(aliquot) }
  claim every sample: Text { @count(sample) == (old self).count(sample) }
  claim identical(@kept_aliquots, old @kept_aliquots)
  claim every name: Text {
    @free_fixtures.has(name) == ((old @free_fixtures).has(name) or name == old reservation.fixture)
  }

  Reservation { fixture, .. } = take reservation
  @free_fixtures.add(fixture)
}

// Ends a reservation whose aliquot was never loaded. Both go back to where they came from, so an
// aliquot that was kept still is.
pub fn Inventory.hand_back(edit self, take reservation: Reservation) {
  proved require @knows(reservation.aliquot) and not @has(reservation.aliquot)
  spec returned = old reservation.aliquot
  spec was_kept = old reservation.is_kept
  claim every aliquot: Aliquot {
    @has(aliquot) == ((old self).has(aliquot) or aliquot == returned)
  }

  claim every aliquot: Aliquot {
    @kept_aliquots.has(aliquot)
      == ((old @kept_aliquots).has(aliquot) or (was_kept and aliquot == returned))
  }

  claim every sample: Text {
    @count(sample) == (old self).count(sample) + Int(not was_kept and sample == returned.sample)
  }

  claim every name: Text {
    @free_fixtures.has(name) == ((old @free_fixtures).has(name) or name == old reservation.fixture)
  }

  Reservation { aliquot, fixture, is_kept } = take reservation
  if is_kept {
    @kept_aliquots.add(aliquot)
  } else {
    @shelves[aliquot.sample].put_back(aliquot.number)
  }

  @free_fixtures.add(fixture)
}

fn Inventory.take_aliquot(edit self, sample: Str, kept: Int?) -> Int? {
  if kept is some(number) {
    return if @kept_aliquots.swap_remove(Aliquot { sample, number }) { number } else { none }
  }

  edit shelf = @shelves.get(sample) else return none
  shelf.take_lowest()
}

fn Shelf.take_lowest(edit self) -> Int? {
  claim (result is none) == ((old self).count() == 0) and @count() >= 0
  claim if result is none {
    identical(self, old self) and every number: Int { not @has(number) }
  }

  claim if result is some(taken) {
    (old self).has(taken)
      and @total == old @total
      and @count() == (old self).count() - 1
      and every number: Int { @has(number) == ((old self).has(number) and number != taken) }
  }

  proof pigeonhole_in_range(@picked.keys(), number => number, @issued + 1, @total + 1)
  if @returned.keys().min() is some(number) {
    @returned.swap_remove(number)
    return number
  }

  if @picked.size == @total - @issued { return none }
  while @picked.swap_remove(@issued + 1) {
    invariant @issued + @picked.size == old @issued + (old @picked).size
    invariant every number: Int { @has(number) == (old self).has(number) }

    @issued += 1
  }

  @issued += 1
  @issued
}

// Any lower numbers that this skips stay free.
fn Shelf.take_number(edit self, number: Int) {
  require (@issued < number <= @total and not @picked.has(number)) or @returned.has(number)

  claim @total == old @total and @count() == (old self).count() - 1
  claim every other: Int { @has(other) == ((old self).has(other) and other != number) }

  if number > @issued { @picked.add(number) } else { @returned.swap_remove(number) }
}

fn Shelf.put_back(edit self, number: Int) {
  require 1 <= number <= @total

  if number > @issued { @picked.swap_remove(number) } else { @returned.add(number) }
}
