import ./campaign

const example: Str = embed "../examples/campaign.json"

fn new_inventory() -> Inventory { Inventory.new(campaign.parse(example)) }

// Reserves and ends the reservation at once. Returns the aliquot's number, if there was one.
fn Inventory.try_out(
  edit self,
  sample: Str,
  fixture: Str,
  is_loaded: Bool,
  kept: Int? = none,
) -> Int? {
  reservation = try @reserve(sample, fixture, kept)
  number = reservation.aliquot.number
  if is_loaded { @finish(take reservation) } else { @hand_back(take reservation) }
  number
}

test "each aliquot is given out once, and a fixture again and again" {
  var inventory = new_inventory()
  expect inventory.try_out("clay-paste", "plate-40", is_loaded: true) == 1
  expect inventory.try_out("clay-paste", "plate-40", is_loaded: true) == 2
  expect inventory.try_out("clay-paste", "plate-40", is_loaded: true) is none
  expect inventory.try_out("hdpe", "plate-40", is_loaded: true) == 1
}

test "an aliquot that's handed back is the next to be used" {
  var inventory = new_inventory()
  expect inventory.try_out("hdpe", "plate-25", is_loaded: false) == 1
  expect inventory.try_out("hdpe", "plate-25", is_loaded: true) == 1
  expect inventory.try_out("hdpe", "plate-25", is_loaded: true) == 2
}

test "asking for a fixture that's in use costs no aliquot" {
  var inventory = new_inventory()
  held = inventory.reserve("hdpe", "plate-25") else panic("nothing is in use yet")
  expect inventory.try_out("clay-paste", "plate-25", is_loaded: true) is none
  inventory.finish(take held)
  expect inventory.try_out("clay-paste", "plate-25", is_loaded: true) == 1
}

test "aliquots that were written off are skipped, and the lowest free one comes first" {
  var inventory = new_inventory()
  for number in each([1, 3], [3, 1]) { inventory.write_off(Aliquot { sample: "hdpe", number }) }
  expect inventory.try_out("hdpe", "plate-25", is_loaded: true) == 2
  expect inventory.try_out("hdpe", "plate-25", is_loaded: true) == 4
  expect inventory.try_out("hdpe", "plate-25", is_loaded: true) is none
  expect inventory.try_out("clay-paste", "plate-25", is_loaded: true) == 1
}

test "writing off a high number doesn't visit the ones below it" {
  many = 1_000_000_000_000
  plan = campaign.parse(example.replace(`"aliquots": 4`, "\"aliquots\": {many}"))
  var inventory = Inventory.new(plan)
  inventory.write_off(Aliquot { sample: "hdpe", number: many })
  expect inventory.try_out("hdpe", "plate-25", is_loaded: true) == 1
}

test "a kept aliquot is only given out by its number, and only once" {
  var inventory = new_inventory()
  inventory.keep(Aliquot { sample: "clay-paste", number: 1 })
  expect inventory.try_out("hdpe", "plate-25", is_loaded: true, kept: 1) is none
  expect inventory.try_out("clay-paste", "cone", is_loaded: true, kept: 1) is none
  expect inventory.try_out("clay-paste", "plate-25", is_loaded: true) == 2
  expect inventory.try_out("clay-paste", "plate-25", is_loaded: true) is none
  expect inventory.try_out("clay-paste", "plate-25", is_loaded: true, kept: 1) == 1
  expect inventory.try_out("clay-paste", "plate-25", is_loaded: true, kept: 1) is none
}

test "a kept aliquot that's handed back is still kept" {
  var inventory = new_inventory()
  inventory.keep(Aliquot { sample: "hdpe", number: 2 })
  expect inventory.try_out("hdpe", "plate-25", is_loaded: false, kept: 2) == 2
  for number in [1, 3, 4] {
    expect inventory.try_out("hdpe", "plate-25", is_loaded: true) == number
  }

  expect inventory.try_out("hdpe", "plate-25", is_loaded: true) is none
  expect inventory.try_out("hdpe", "plate-25", is_loaded: true, kept: 2) == 2
}
