expect Mileage.read("12m 40ch") == Mileage { miles: 12, chains: 40 }
expect Mileage.read("0m 5ch") == Mileage { miles: 0, chains: 5 }
expect "{Mileage { miles: 0, chains: 5 }}" == "0m 05ch"

test "a mileage reads back as it was written" (mileage: Mileage) {
  expect Mileage.read("{mileage}") == mileage
}

test "anything but miles and chains is refused" {
  text = each("", "12", "12m", "m ch", "12m 80ch", "10000m 0ch", "-1m 0ch", "1m +2ch", "1.5m 0ch")
  expect Mileage.read(text) is none
}

test "a line's name is one line, of up to 200 characters" {
  expect is_line_name("Settle–Carlisle, Up Main") and is_line_name("é".repeat(200))
  name = each("Up\nMain", "Up\rMain", "Up\tMain", "Up\u{2028}Main", "Up\u{0}", "x".repeat(201))
  expect not is_line_name(name)
}

test "only A to Z, a to z and 0 to 9 count as letters and digits" {
  var counted = ""
  for code in 0..0x1_0000 {
    char = Char.of(u32(code)) else continue
    if has_letter_or_digit("\u{200B}{char}-") { counted.push_char(char) }
  }

  expect counted == "0123456789ABCDEFGHIJKLMNOPQRSTUVWXYZabcdefghijklmnopqrstuvwxyz"
}
