// The command: it plays a story on a simulated network, and prints what became of each cart.
import cli
import io
import system
import ./network { Percent }
import ./play
import ./stories { Story }
import ./world { Faults }

// Drives shoppers through a simulated network, shows each cart, and flags units bought twice.
data Options {
  story: cli.File?,       // the story to play, or else standard input
  seed: Int = 1,          // decides which faults happen
  loss: Percent = 10,     // percent of messages that are lost
  repeats: Percent = 10,  // percent of messages that arrive twice
  crashes: Percent = 2,   // percent of requests that crash their region before it replies
  quiet: Bool,            // print only the closing report
}

Options is cli.Cli { story as "STORY", quiet as "-q --quiet" }

fn play_story(story: Story, options: Options) {
  faults = Faults { loss: options.loss, repeats: options.repeats, crashes: options.crashes }
  report =
    play.run(story, faults, options.seed, line => if not options.quiet { Console.print(line) })
  if not options.quiet { Console.print("") }
  Console.print(report)
}

fn main() -> u8 {
  options = cli.read<Options>("carts") catch e { return cli.report(e) }
  text = io.reader_or_stdin(options.story?.path()).read_all() catch e {
    return io.report(2, "carts: {e}")
  }

  story = stories.parse(text) catch bad {
    return io.report(1, "carts: line {bad.number}: {system.unquoted_line(bad.problem.message)}")
  }

  play_story(story, options)
  0
}
