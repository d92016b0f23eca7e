import system { FakeStdout }

test "the demo shows both directions, and then a refusal" {
  var stdout = FakeStdout.new()
  with Console = edit stdout { main() }
  expect stdout.out.utf8_lossy() == """
    Insertion
       200 µm  touching: GND            wiped:
       800 µm  touching: GND VCC        wiped: GND
      1300 µm  touching: GND VCC        wiped: GND VCC
      1500 µm  touching: GND VCC D+ D-  wiped: GND VCC
      1900 µm  touching: GND VCC D+ D-  wiped: GND VCC D+ D-
    Withdrawal
      1900 µm  touching: GND VCC D+ D-  wiped: GND VCC D+ D-
      1500 µm  touching: GND VCC D+ D-  wiped: GND VCC
      1300 µm  touching: GND VCC        wiped: GND VCC
       800 µm  touching: GND VCC        wiped: GND
       200 µm  touching: GND            wiped:

    With a longer power pin
    Refused: signal 1 touches 150 µm before ground 0 is wiped

    """
}
