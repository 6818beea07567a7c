// Why a command was refused. The station gets "ERR" and the case's name.
pub type Refusal =
  | unknown_recipe  // The recipes file has no such recipe.
  | wrong_recipe    // The part was begun with another recipe.
