// Examples of `show`, `totals` and `requests`. reports_model.tests compares them with a model.
import server/scenarios
import ./damage { days_at, spoil, wiped }
import ./helpers { rain, readings, record_series, refusal, rows_of, with_archive }

test "a report refuses a name or a period that can't be meant" with scenarios {
  with_archive(() => {
    day = "--from 2026-01-01 --to 2026-01-01"
    expect refusal("show {day} --station Wai") == "the station Wai isn't registered"
    expect refusal("show {day} --district pune") == "no station is in the district pune"
    expect refusal("show --from 2026-01-02 --to 2026-01-01").contains("--from is after --to")
  })
}

test "zeros, holes and damage are told apart" with scenarios {
  with_archive(() => {
    _ = rain("record", readings([
      "Lonavala,2026-01-01,0", "Lonavala,2026-01-02,2", "Lonavala,2026-01-03,3",
      "Lonavala,2026-01-04,4",
    ]))
    spoil([:first], days_at(:lonavala, "2026-01-02", 3), wiped)
    spoil([:second], days_at(:lonavala, "2026-01-03"), wiped)
    spoil([:second], days_at(:lonavala, "2026-01-04"), :filled_with(0x52))
    expect rows_of("show --station Lonavala --from 2026-01-01 --to 2026-01-04") == [
      "Lonavala,2026-01-01,measured,0.0",
      "Lonavala,2026-01-02,fallback,2.0",
      "Lonavala,2026-01-03,never_reported,",
      "Lonavala,2026-01-04,damaged,",
    ]
  })
}

test "a district's total is exact only if every day is in it" with scenarios {
  with_archive(() => {
    record_series("Lonavala", "2026-01-01", "0.1 0.2 100")
    record_series("Baramati", "2026-01-01", "0 7")
    record_series("Karad", "2026-01-01", "- 3")
    expect rain("totals --from 2026-01-01 --to 2026-01-02") == """
      district,stations,total_mm,total_is,measured,fallback,never_reported,damaged
      Pune,2,7.3,exact,4,0,0,0
      Satara,1,3.0,at_least,1,0,1,0

      """

    pune = "totals --from 2026-01-01 --to 2026-01-02 --district Pune"
    spoil([:first], days_at(:lonavala, "2026-01-02"), :filled_with(9))
    expect rows_of(pune) == ["Pune,2,7.3,provisional,3,1,0,0"]
    spoil([:second], days_at(:lonavala, "2026-01-02"), :filled_with(9))
    expect rows_of(pune) == ["Pune,2,7.1,at_least,3,0,0,1"]
    expect refusal("totals --from 2026-01-01 --to 2026-01-02 --station Baramati")
      .contains("--station")
  })
}

test "what's missing or in doubt is requested until it's sent again" with scenarios {
  with_archive(() => {
    record_series("Lonavala", "2026-01-01", "0 - - 4 5 6 7")
    spoil([:first], days_at(:lonavala, "2026-01-04", 3), :filled_with(0xee))
    spoil([:second], days_at(:lonavala, "2026-01-05", 3), :filled_with(0xee))
    week = "requests --station Lonavala --from 2026-01-01 --to 2026-01-07"
    expect rain(week) == """
      station,from,to,days,reason
      Lonavala,2026-01-02,2026-01-03,2,never_reported
      Lonavala,2026-01-04,2026-01-04,1,fallback
      Lonavala,2026-01-05,2026-01-06,2,damaged

      """

    record_series("Lonavala", "2026-01-02", "0 0 - 5")
    expect rows_of(week)
      == ["Lonavala,2026-01-04,2026-01-04,1,fallback", "Lonavala,2026-01-06,2026-01-06,1,damaged"]
    record_series("Lonavala", "2026-01-04", "4 - 6")
    expect rows_of(week) == []
  })
}
