// The command will drive a simulated cluster. So far it only has its help.
import cli

// Simulates storage nodes that turn cold triplicated blocks into parity groups.
data Options {}

Options is cli.Cli

fn main() -> u8 {
  _ = cli.read<Options>("parity") catch e { return cli.report(e) }
  0
}
