// The aliquots and fixtures that all the rheometers share. They only ever leave as a pair.
import ./campaign { Campaign }

// A sample's aliquots are numbered from 1.
pub data Aliquot { sample: Text, number: Int }

// An aliquot and a fixture that one rheometer has to itself. It ends with `Inventory.finish` or
// `Inventory.hand_back`.
pub unique type Reservation {
  pub readonly aliquot: Aliquot,
  pub readonly fixture: Text,
} must finish

pub type Inventory { shelves: Map<Text, Shelf>, free_fixtures: Set<Text> }

// One sample's aliquots. The first `issued` have left the shelf, and `returned` came back unused.
type Shelf { total: Size, issued: Size = 0, returned: Set<Int> = Set() }
  claim every number in @returned { number <= @issued }

spec fn Shelf.has(self, number: Int) -> Bool { @issued < number <= @total or @returned.has(number) }

spec fn Inventory.has(self, aliquot: Aliquot) -> Bool {
  @shelves.get(aliquot.sample) is some(shelf) and shelf.has(aliquot.number)
}

pub fn Inventory.new(campaign: Campaign) -> Inventory {
  Inventory {
    shelves: Map.of(campaign.samples, sample => (sample.name, Shelf { total: sample.aliquots })),
    free_fixtures: Set.of(campaign.fixtures.keys()),
  }
}

pub fn Inventory.list_free_fixtures(self) -> Set<Text> { @free_fixtures }

// Takes the fixture and one of the sample's aliquots, or neither if either is lacking.
pub fn Inventory.reserve(edit self, sample: Str, fixture: Str) -> Reservation? {
  claim if (old @free_fixtures).has(fixture) {
    every aliquot: Aliquot {
      if aliquot.sample == sample and (old self).has(aliquot) { result is not none }
    }
  }

  claim if result is none { identical(self, old self) }
  claim if result is some(held) {
    held.aliquot.sample == sample and (old self).has(held.aliquot) and every aliquot: Aliquot {
      @has(aliquot) == ((old self).has(aliquot) and aliquot != held.aliquot)
    }
  }

  claim if result is some(held) {
    held.fixture == fixture and (old @free_fixtures).has(fixture) and every name: Text {
      @free_fixtures.has(name) == ((old @free_fixtures).has(name) and name != fixture)
    }
  }

  if not @free_fixtures.has(fixture) { return none }
  edit shelf = @shelves.get(sample) else return none
  number = try shelf.take_aliquot()
  @free_fixtures.swap_remove(fixture)
  Reservation { aliquot: Aliquot { sample, number }, fixture }
}

// Ends a reservation whose aliquot was loaded. Only the fixture can be used again.
pub fn Inventory.finish(edit self, take reservation: Reservation) {
  claim every aliquot: Aliquot { @has(aliquot) == (old self).has(aliquot) }
  claim every name: Text {
    @free_fixtures.has(name) == ((old @free_fixtures).has(name) or name == old reservation.fixture)
  }

  Reservation { aliquot: _, fixture } = take reservation
  @free_fixtures.add(fixture)
}

// Ends a reservation whose aliquot was never loaded. Both can be used again.
pub fn Inventory.hand_back(edit self, take reservation: Reservation) {
  claim every aliquot: Aliquot {
    @has(aliquot) == ((old self).has(aliquot) or aliquot == old reservation.aliquot)
  }

  claim every name: Text {
    @free_fixtures.has(name) == ((old @free_fixtures).has(name) or name == old reservation.fixture)
  }

  Reservation { aliquot, fixture } = take reservation
  edit shelf = @shelves.get(aliquot.sample) else panic("a reservation comes from this inventory")
  shelf.put_back(aliquot.number)
  @free_fixtures.add(fixture)
}

fn Shelf.take_aliquot(edit self) -> Int? {
  if @returned.keys().min() is some(number) {
    @returned.swap_remove(number)
    return number
  }

  if @issued >= @total { return none }
  @issued += 1
  @issued
}

fn Shelf.put_back(edit self, number: Int) {
  require number <= @issued

  @returned.add(number)
}
