// A controller for an electric wrench, which stations call over TCP. README.md has the protocol.
import cli
import net
import settings
import system
import tasks
import server/listener
import server/saved_state
import server/saved_state_disk
import ./recipes { Recipe, Recipes }
import ./state { database }
import ./talk

data Options is cli.Cli {
  listen: net.Address,  // where stations connect
  recipes: cli.File?,   // the recipes, in JSON (recipes.json by default)
  data: cli.File?,      // the folder that holds the records (data by default)
}

fn serve(address: net.Address, recipes: [Recipe]) {
  has_listened = listener.serve(
    address.host,
    address.port,
    talk.options,
    port => Console.line("listening on {address.line_with_port(port)}"),
    connection => talk.handle_connection(edit connection, recipes),
    talk.send_goodbye,
  )
  if not has_listened { tasks.quit(1) }
}

fn main() {
  system.private_file_modes()
  options = cli.read<Options>("bolt-controller")
  recipes = settings.json_file<Recipes>(options.recipes?.path() else "recipes.json")
  with saved_state.Store = saved_state_disk.open_in(database, options.data?.path() else "data") {
    database.upkeep().run(() => serve(options.listen, recipes))
  }
}
