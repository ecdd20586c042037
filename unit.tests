fn unit(text: Str) -> Unit { Unit.read(text) else panic("not a unit: {text}") }

test "a unit prints as it was written" {
  text =
    each("", "min", "$/h", "m^2", "h·kW", "/day", "$/€", "$^2", "kg·m/A/s^3", "µm", "個", "किलो")
  expect "{unit(text)}" == text
}

test "each side is put in order of character code" {
  expect "{unit("€·m^2·mA·W·$·£/room/night/Z")}" == "$·W·m^2·mA·£·€/Z/night/room"
}

test "case matters, and the way that an accent is typed doesn't" {
  expect unit("mW") != unit("MW")
  expect unit("Stu\u{308}ck") == unit("Stück")
}

test "a malformed unit is refused" {
  expect Unit.read(each("/", "m/", "m//s", "·m", "m·", "m/s·h", " m", "sq ft", "m2", "m²")) is none
  expect Unit.read(each("m^", "m^0", "m^1", "m^02", "m^-2", "m^+2", "m^2.5", "m^2^2", "^2")) is none
  expect Unit.read(each("m·m", "m/m", "/s/s", "%", "US$", "$$", "₹", "1/day")) is none
  expect Unit.read(each("\u{3164}", "m\u{fe0f}", "\u{301}", "m\n")) is none
}

test "products and quotients multiply and cancel" {
  expect unit("m").times(unit("m")) == unit("m^2")
  expect unit("min").divided_by(unit("min/h")) == unit("h")
  expect unit("€").times(unit("$/€")) == unit("$")
  expect unit("m").divided_by(unit("m^3")) == unit("/m^2")
  expect unit("$/h").divided_by(unit("$/h")).is_empty()
}

test "a power can outgrow an Int" {
  var squared = unit("m")
  for _ in 0..70 { squared = squared.times(squared) }
  expect "{squared}" == "m^1180591620717411303424"
  expect unit("{squared}") == squared
}
