import system { FakeLog, FakeStdout }

test "January's decisions clean February" {
  var stdout = FakeStdout.new()
  code = with Console = edit stdout, Log = FakeLog.new() { main() }
  expect code == 0
  expect stdout.out.utf8_lossy() == """
    January
      proposed: "human resources" (14) -> "Human Resources" (210), by case
      proposed: "Produce" (6) -> "Product" (120), by one_typo
      proposed: "Marketting" (5) -> "Marketing" (160), by one_typo
      proposed: "Marketing Dept" (4) -> "Marketing" (160), by containment
      proposed: "Resources, Human" (3) -> "Human Resources" (210), by word_order
      proposed: "Hum. Res." (2) -> "Human Resources" (210), by truncation
      your call: "Prod" could be "Product" or "Production"
      left apart: "Production" (95) -> "Product" (120)
    February
      Marketing: 32
      Human Resources: 4
      Product: 70
      Produce: 1
      Production: 3
      PROD: 1
      Legal: 9
      unfamiliar: PROD, Legal
      proposed: "PROD" (1) -> "Production" (3), by case

    """
}
