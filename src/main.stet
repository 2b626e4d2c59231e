// receipt [FILE]
//
// Reads a receipt's text from the file or from standard input, and prints a sentence on each line.
import cli
import io
import ./money { Currency }
import ./reading

// Says a store receipt in one sentence for each purchase, and then anything that doesn't add up.
data Options {
  file: cli.FileOrDash?,  // the receipt's text, if it isn't on standard input
  currency: Currency?,    // what its amounts are in, if it has no currency signs
}

Options is cli.Cli { file as "FILE", currency as "--currency" }

fn main() -> u8 {
  options = cli.read<Options>("receipt") catch e { return cli.report(e) }
  input = io.reader_or_stdin(options.file?.path()).read_all() catch e {
    return io.report(2, "receipt: {e}")
  }

  text = input.utf8() else return io.report(2, "receipt: the input isn't UTF-8 text")
  sentences = reading.sentences(text, options.currency) catch e {
    return io.report(2, "receipt: the amounts are too large to add up, at line {e.line}")
  }

  io.write_stdout(sentences.join("\n") + "\n") catch e {
    return io.report(3, "receipt: the output is incomplete: {e}")
  }

  0
}
