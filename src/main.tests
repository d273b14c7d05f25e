// What src/main_*.tests share. Those run the real main on a simulated machine.
import server/scenarios { CommandResult, run_command, write_file }

pub const fee_listing: [u8] = embed "../samples/fee.asm"
pub const fee_cases: [u8] = embed "../samples/fee.cases"

pub const echo_listing = "input a\noutput a\nhalt\n"

// It reads only the first of its three inputs if it refuses the amount.
pub const refusal_listing = """
  input amount
  ble amount, 0, refuse
  input rate
  input extra
  mul fee, amount, rate
  add fee, fee, extra
  output fee
  halt
  refuse: output -1
  halt

  """

pub fn with_tool(scene: fn()) { scenarios.run(main, autostart: false, scene) }

// Saves the listing as p.asm and the cases as t.cases, and runs the command on them.
pub fn run_on(code: [u8], cases: [u8], options: Str = "") -> CommandResult {
  write_file("p.asm", code)
  write_file("t.cases", cases)
  run_command("p.asm t.cases {options}".trim_end())
}
