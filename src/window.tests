import ./cause { cause_of_closing }
import ./fixtures { steady, truck }
import ./history { minute_time }
import ./screening { Standing }
import ./wind { Speed }

fn blowing(speed: Speed) -> Evidence {
  Evidence { sensors: [:trusted(steady(speed))], pavement: :dry }
}

// Reads a window that's drawn oldest first: `.` is calm for a truck, `~` is between its limits,
// `!` is at its closing limit and `?` is a gap.
fn window(picture: Str) -> Window {
  minutes = picture.bytes.reversed().map(mark => match mark {
    '.' => blowing(5)
    '~' => blowing(16)
    '!' => blowing(18)
    else => Evidence { sensors: [Standing.silent], pavement: :dry }
  })

  Window { minutes, quorum: 1 }
}

test "a barred class reopens only when every minute is calm" {
  expect not window(".....").bars(truck(), is_held: true)
  expect window(each("~....", "..~..", "....~", "!....")).bars(truck(), is_held: true)
}

test "a gap restarts the count" {
  expect window(".....").calm_run(truck()) == 5
  expect window("?....").calm_run(truck()) == 4
  expect window("..?..").calm_run(truck()) == 2
  expect window("....?").calm_run(truck()) == 0
  expect window(each("?....", "..?..", "....?", "?????")).bars(truck(), is_held: true)
}

test "one minute at the limit bars an open class" {
  expect window(each("....!", "!....", "!????")).bars(truck(), is_held: false)
}

test "the latest minute at the limit is the cause" {
  cause = cause_of_closing([truck()], 0, [], window("!.!.."), ["mast"], now: 10)
  expect cause is some(:reading(cited)) and cited.at == minute_time(8)
}

test "neither a gap nor wind between the limits bars an open class" {
  expect not window(each(".....", "~~~~~", "?????")).bars(truck(), is_held: false)
}
