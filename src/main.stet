import cli

// Counts broadcasts of archive clips against their licenses.
data Options is cli.Cli {}

fn main() -> u8 {
  _ = cli.read<Options>("plays") catch e { return cli.report(e) }
  0
}
