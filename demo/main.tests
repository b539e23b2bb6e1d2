import system { FakeLog, FakeStdout }

test "the clinic's doctors move next to its reception" {
  var stdout = FakeStdout.new()
  code = with Console = edit stdout, Log = FakeLog.new() { main() }
  expect code == 0
  expect stdout.out.utf8_lossy() == """
    Today's layout costs 15350 seconds a day.
    The best single swap puts Doctors in G3, and saves 3850.
    The cheapest layout costs 9225, with its move charges:
      Doctors moves from U2 to G2
      Lab moves from G2 to U1
      Pharmacy moves from U3 to G3
      Records moves from G3 to U2
    Most of the walking is between:
      Doctors and Lab: 1600
      Reception and Lab: 1425
      Doctors and X-ray: 1300

    """
}
