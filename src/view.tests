import ./driver { on_sample }

test "a screen of any size can be drawn" (columns: u8, rows: u8) {
  var user = on_sample((Int(columns), Int(rows)))
  _ = user.press("ljj")
}
