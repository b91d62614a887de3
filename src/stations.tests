test "a register reads back in the same order" (list: List<Station>) {
  var register = Register.new()
  for station in list { _ = register.put(station) }
  expect Register.decode(register.encode())?.all() == register.all()
}

test "a register that's changed, cut short or zeroed is refused" {
  var register = Register.new()
  _ = register.put(Station { name: "Lonavala", district: "Pune" })
  saved = register.encode()
  for at in 0..saved.size {
    var changed = copy saved
    changed[at] ^= 1
    expect Register.decode(changed) is none
    expect Register.decode(saved[..at]) is none
    expect Register.decode(List.filled(at + 1, u8(0))) is none
  }
}
