import ./fixtures { steady, truck }
import ./screening { Standing }
import ./wind { Speed }

fn blowing(speed: Speed) -> Evidence {
  Evidence { sensors: [:trusted(steady(speed))], pavement: :dry }
}

// Reads a window that's drawn oldest first: `.` is calm for a truck, `~` is between its limits,
// `!` is at its closing limit and `?` is a gap.
fn window(picture: Str) -> Window {
  minutes = picture.bytes.reversed().map(mark => match mark {
    '.' => blowing(5)
    '~' => blowing(16)
    '!' => blowing(18)
    else => Evidence { sensors: [Standing.silent], pavement: :dry }
  })

  Window { minutes, quorum: 1 }
}

test "a barred class reopens only when every minute is calm" {
  expect not window(".....").bars(truck(), is_restricted: true)
  expect window(each("~....", "..~..", "....~", "!....")).bars(truck(), is_restricted: true)
}

test "a gap restarts the count" {
  expect window(".....").calm_minutes(truck()) == 5
  expect window("?....").calm_minutes(truck()) == 4
  expect window("..?..").calm_minutes(truck()) == 2
  expect window("....?").calm_minutes(truck()) == 0
  expect window(each("?....", "..?..", "....?", "?????")).bars(truck(), is_restricted: true)
}

test "one minute at the limit bars an open class" {
  expect window(each("....!", "!....", "!????")).bars(truck(), is_restricted: false)
  expect window("!.!..").last_closing(truck()) == 2
}

test "neither a gap nor wind between the limits bars an open class" {
  expect not window(each(".....", "~~~~~", "?????")).bars(truck(), is_restricted: false)
}
