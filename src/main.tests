// These tests run the real main on a simulated machine.
import server/scenarios { CommandResult, run_command }

const example_bytes: [u8] = embed "../examples/report.json"
const example_orders: [u8] = embed "../examples/report.txt"

fn example() -> Text { example_bytes.utf8() else panic("the example is UTF-8") }

fn with_tool(scene: fn()) {
  scenarios.run(main, autostart: false, files: [("job.json", example())], scene)
}

test "the example is read from a file or standard input" with scenarios {
  with_tool(() => {
    expected = CommandResult { stdout: example_orders.utf8_lossy() }
    expect run_command("job.json") == expected
    expect run_command(each("", "-"), input: example()) == expected
  })
}

test "the orders can be printed as JSON" with scenarios {
  with_tool(() => {
    result = run_command("--json job.json")
    expect result.exit_code == 0 and result.stderr == ""

    printed = json.parse(result.stdout)
    latvian = printed.at("orders").item(1)
    expect latvian.at("fee").at("amended").float() == 11.88  // 7.21 still owed, plus 0.44 and 4.23
    expect latvian.at("fee").at("charges").item(1).at("band").at("kind").text() == "discounted"
    expect latvian.at("extension").at("amended_deadline").text() == "2027-01-20"
    expect latvian.at("passages").item(5).at("kind").text() == "moved"
  })
}

fn expect_refusal(good: Str, bad: Str, message: Str) {
  expect run_command("", input: example().replace(good, bad))
    == CommandResult { exit_code: 1, stderr: "amend: {message}\n" }
}

test "a bad job is refused with its reason, and prints no order" with scenarios {
  with_tool(() => {
    expect_refusal(
      `"finished"`,
      `"finshed"`,
      `"assignments[0]": line 32: finshed isn't allowed here. Did you mean finished?`,
    )
    expect_refusal("0.21", "-0.21", `"assignments[0].rate": can't be negative`)
    expect_refusal(
      "0.21",
      "0.21005",
      `"assignments[0].rate": must have at most 4 digits after the point`,
    )
    expect_refusal(
      `"words_per_day": 20`,
      `"words_per_day": 0`,
      `"assignments[0].words_per_day": must be at least 1`,
    )
    expect_refusal(
      `"pay_percent": 30`,
      `"pay_percent": 130`,
      `"assignments[0].discounts[0].pay_percent": must be 0 to 100`,
    )
    expect_refusal(
      `"2": 7`,
      `"2": -7`,
      `"assignments[1].started.*, line 43": must be at least 0, and not too large`,
    )
    expect_refusal(`["1"]`, `["1", "1"]`, `"assignments[1].finished[1]": appears twice`)
    expect_refusal(`"2": 7`, `"2": 7, "2": 1`, `"assignments[1].started.*, line 43": appears twice`)
    expect_refusal(`"2": 7`, `"2": 70`, "language lv: more words are done than the 14 in passage 2")
  })
}

fn relay_length(field: Str) -> Int? {
  input = example().replace(`, "length_percent": 95`, field)
  supplied = json.decode_strict<Job>(input) catch _ { return none }
  supplied.assignments[1].relay?.length_percent
}

test "a relay's length is from 1% to 1000%, and 100% if it's left out" {
  expect relay_length("") == 100
  for percent in [1, 1000] {
    expect relay_length(`, "length_percent": ` + "{percent}") == percent
  }

  expect relay_length(`, "length_percent": ` + each("0", "1001")) is none
}

// The example, in which de has an agreed fee of 13.23 and charges of 5.08.
fn example_with_minimum(minimum: Str) -> Text {
  example().replace("0.21", `0.21, "minimum_charge": ` + minimum)
}

test "a top-up is in its own order's fee, and isn't one of the charges" with scenarios {
  with_tool(() => {
    without = run_command("--json job.json").stdout
    expect not without.contains("top_up")
    expect run_command("--json", input: example_with_minimum("15.00")).stdout
      == without.replace(`"amended": 18.31`, `"top_up": 9.92,` + "\n        " + `"amended": 28.23`)
  })
}

test "a minimum that the charges reach leaves no trace in the orders" with scenarios {
  with_tool(() => {
    options = each("", "--json")
    expect run_command(options, input: example_with_minimum(each("0", "5.07", "5.08")))
      == run_command(options, input: example())
  })
}

fn expect_minimum_refused(minimum: Str, message: Str) {
  expect run_command("", input: example_with_minimum(minimum))
    == CommandResult { exit_code: 1, stderr: "amend: {message}\n" }
}

test "a minimum that is negative, too fine or too large is refused" with scenarios {
  with_tool(() => {
    field = `"assignments[0].minimum_charge"`
    expect_minimum_refused("-1", "{field}: can't be negative")
    expect_minimum_refused("15.005", "{field}: must have at most 2 digits after the point")
    expect_minimum_refused("92233720368547758.08", "{field}: is out of range")
    expect_minimum_refused(
      "92233720368547758.07",
      "language de: an amount is too large to work out",
    )
  })
}

test "a file that can't be read exits with 2" with scenarios {
  with_tool(() => {
    expect run_command("x")
      == CommandResult { exit_code: 2, stderr: "amend: \"x\": no such file or folder\n" }
  })
}

test "a damaged job is priced or refused, and never panics" (position: u16, new_byte: u8) {
  var input = copy example_bytes
  input[Int(position) % input.size] = new_byte
  damaged = json.decode_strict<Job>(input) catch _ { return }
  _ = amendment.amend(damaged) catch _ { return }
}
