// The command line. This is the only module that reads or writes files.
import cli
import io
import ./dog
import ./pgm

const sample_side = 500

// Plans a portrait that's wound from one thread around a ring of nails.
type Command =
  | sample(file: cli.File)  // save the sample dog as a PGM picture

Command is cli.Cli

fn run(command: Command) {
  match command {
    :sample(file) => io.save(file.path(), pgm.encode(dog.draw(sample_side)))
  }
}

fn main() -> u8 {
  command = cli.read<Command>("string-art") catch e { return cli.report(e) }
  run(command) catch e { return io.report(1, "string-art: {e}") }

  0
}
