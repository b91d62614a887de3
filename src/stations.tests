import codec

test "a register reads back in the same order" (list: List<Station>) {
  var register = Register.new()
  for station in list { _ = register.put(station) }
  expect Register.decode(register.encode())?.all() == register.all()
}

test "a register that's changed, cut short or zeroed is refused" {
  var register = Register.new()
  _ = register.put(Station { name: "Lonavala", district: "Pune" })
  saved = register.encode()
  for at in 0..saved.size {
    var changed = copy saved
    changed[at] ^= 1
    expect Register.decode(changed) is none
    expect Register.decode(saved[..at]) is none
    expect Register.decode(List.filled(at + 1, u8(0))) is none
  }
}

fn saved_as(hex: Str) -> Register {
  saved = codec.from_hex(hex) else panic("that's hex")
  Register.decode(saved) else panic("an earlier version's register can be read")
}

test "of two registers from before there were revisions, the longer is the newer" {
  shorter = saved_as("444a9a0a816a006241414144")
  longer = saved_as("ddf2ee9a816a00644141414441424144")
  expect newer_of(shorter, longer)?.districts.keys() == ["A", "B"]
  expect newer_of(longer, shorter)?.districts.keys() == ["A", "B"]
}

type Letter = a | b | c
type Edits = List<(Letter, Letter)>

fn edited(take register: Register, edits: Edits) -> Register {
  for (station, district) in edits {
    _ = register.put(Station { name: station.name, district: district.name })
  }

  register
}

test "a later register is chosen, and it never matters which file a copy is in" (
  common: Edits,
  ours: Edits,
  theirs: Edits,
) {
  base = edited(Register.new(), common)
  (one, other) = (edited(base, ours), edited(base, theirs))
  expect newer_of(base, one) == one and newer_of(one, base) == one
  expect newer_of(one, other) == newer_of(other, one)
}
