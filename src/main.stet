// The command: it plays a story on a simulated network, or makes one up.
import cli
import io
import system
import ./invent
import ./network { Percent }
import ./play
import ./stories
import ./units { Count }
import ./world { Faults }

// Drives shoppers through a simulated network, shows each cart, and flags units bought twice.
type Command =
  | play(PlayOptions)      // play a story
  | invent(InventOptions)  // print a random story

data PlayOptions {
  story: cli.File?,       // the story to play, or else standard input
  seed: Int = 1,          // decides which faults happen
  loss: Percent = 10,     // percent of messages that are lost
  repeats: Percent = 10,  // percent of messages that arrive twice
  crashes: Percent = 2,   // percent of requests that crash their region before it replies
  quiet: Bool,            // print only the closing report
}

data InventOptions {
  seed: Int = 1,        // decides the story
  regions: Count = 3,   // how many regions there are
  shoppers: Count = 2,  // how many shoppers there are
  steps: Size = 100,    // how many things happen
  warehouse: Bool,      // have a warehouse, and ship, list and cancel orders
}

Command is cli.Cli
PlayOptions is cli.Cli { story as "STORY", quiet as "-q --quiet" }

fn play_story(options: PlayOptions) -> u8 {
  text = io.reader_or_stdin(options.story?.path()).read_all() catch e {
    return io.report(2, "carts: {e}")
  }

  story = stories.parse(text) catch bad {
    return io.report(1, "carts: line {bad.number}: {system.unquoted_line(bad.problem.message)}")
  }

  faults = Faults { loss: options.loss, repeats: options.repeats, crashes: options.crashes }
  report =
    play.run(story, faults, options.seed, line => if not options.quiet { Console.print(line) })
  if not options.quiet { Console.print("") }
  Console.print(report)
  0
}

fn main() -> u8 {
  command = cli.read<Command>("carts") catch e { return cli.report(e) }
  match command {
    :play(options) => play_story(options)
    :invent(options) => {
      story = invent.story(
        options.regions, options.shoppers, options.steps, options.seed, options.warehouse,
      )
      Console.print(story.trim_end())
      0
    }
  }
}
