test "revisions rise whatever the clock says" {
  expect following(none, start_of_2020 + 90s) == 90
  expect following(90, each(Moment.epoch(), start_of_2020 + 90s)) == 91

  far_ahead = start_of_2020 + 24h * 1_000_000
  expect following(90, far_ahead) == 2_147_483_648
  expect following(2_147_483_648, far_ahead) == 2_147_483_649
  expect following(u32.max_value(), far_ahead) fails OutOfRevisions {}
}

test "a count that's changed, cut short or zeroed isn't believed" (revision: u32) {
  saved = encode(revision)
  for at in 0..saved.size {
    var changed = copy saved
    changed[at] ^= 1
    expect decode(changed) is none and decode(saved[..at]) is none
  }

  expect decode([u8(0); 8]) is none and decode([u8(0xff); 8]) is none
}
