import ./fixtures { noon, steady }
import ./reopening { Reopening }
import ./screening { Standing }

fn line(action: Action) -> Text {
  describe_class(ClassAdvice { name: "bus", action, reopening: none })
}

test line {
  :stay_open             => "  bus: stay open\n"
  :stay_open_unconfirmed => "  bus: stay open (UNCONFIRMED: too little evidence)\n"
  :reopen                => "  bus: REOPEN\n"
  :close                 => "  bus: CLOSE\n"
  :stay_closed           => "  bus: stay closed\n"
}

test "every need is printed" {
  reopening = Reopening {
    below: Wind { sustained: 12, gust: 17.5 },
    calm_minutes: 0,
    minutes_to_go: 10,
    needs: [
      :reading_from("a"),
      :reading_from("b"),
      :pavement_reading,
      :more_trusted_sensors(2),
      :lower_sustained_wind,
      :lower_gusts,
      :lower_wind_at("c"),
    ],
  }

  expect describe_class(ClassAdvice { name: "bus", action: :close, reopening }).lines() == [
    "  bus: CLOSE",
    "    needs 10 more calm minutes (has 0), below 12.00 gusting 17.50",
    "    needs a reading from a",
    "    needs a reading from b",
    "    needs a pavement reading",
    "    needs 2 more trusted sensors",
    "    needs the sustained wind to drop",
    "    needs the gusts to drop",
    "    needs the wind to drop at c, though it's outvoted",
  ]
}

test "a single reading from later than the advice gets a warning" {
  expect report(Advice { at: noon(), later_readings: 1, directions: [] }).lines()[1]
    == "Warning: ignored 1 reading from after that time."
}

test "a partial reading isn't shown as a whole one" {
  standing: Standing = :partial(steady(45))
  expect describe_sensor(SensorStatus { name: "a", standing })
    == "lacks a measurement (taken as 45.00 gusting 45.00)"
  expect describe_sensor(SensorStatus { name: "a", standing: :sheltered_partial(steady(9)) })
    == "sheltered, and lacks a measurement (taken as 9.00 gusting 9.00)"
}
