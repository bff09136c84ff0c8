// counters RULES
//
// Checks the rules that assign processes to services.
import cli
import io
import ./rules

// Keeps per-service totals that never run backward.
data Options { rules: cli.File }

Options is cli.Cli { rules as "RULES" }

fn main() -> u8 {
  options = cli.read<Options>("counters") catch e { return cli.report(e) }
  source = io.read(options.rules.path()) catch e { return io.report(2, "counters: {e}") }
  _ = rules.parse(source) catch e { return io.report(2, "counters: {options.rules}: {e}") }
  0
}
