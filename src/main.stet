// A controller for an electric wrench, which stations call over TCP. README.md has the protocol.
import cli
import net
import settings
import system
import tasks
import server/listener
import server/saved_state
import server/saved_state_disk
import ./joints { Kind, Supply }
import ./recipes { check_workable, Recipes }
import ./session { Setup }
import ./state { database }
import ./talk

data Options {
  listen: net.Address,  // where stations connect
  recipes: cli.File?,   // the recipes, in JSON (recipes.json by default)
  data: cli.File?,      // the folder that holds the records (data by default)
  seed: Int?,           // makes the joints repeatable
  script: List<Kind>,   // meet these kinds of joint in turn, and not random ones
}

Options is cli.Cli { script as "--joint" }

fn serve(address: net.Address, setup: Setup) {
  has_listened = listener.serve(
    address.host,
    address.port,
    talk.options,
    port => Console.line("listening on {address.line_with_port(port)}"),
    connection => talk.handle_connection(edit connection, setup),
    talk.send_goodbye,
  )
  if not has_listened { tasks.quit(1) }
}

fn main() {
  system.private_file_modes()
  options = cli.read<Options>("bolt-controller")
  recipes = settings.json_file<Recipes>(options.recipes?.path() else "recipes.json")
  check_workable(recipes)
  seed = options.seed else Random.below(Int.max_value())
  setup = Setup { recipes, supply: Supply { seed, script: options.script } }
  with saved_state.Store = saved_state_disk.open_in(database, options.data?.path() else "data") {
    database.upkeep().run(() => serve(options.listen, setup))
  }
}
