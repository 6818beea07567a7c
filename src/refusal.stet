// Why a command was refused. The station gets "ERR" and the case's name.
pub type Refusal =
  | unknown_recipe  // The recipes file has no such recipe.
  | wrong_recipe    // The part's recipe isn't the one that the station selected it by.
  | unknown_part    // No part has that serial number.
  | unknown_bolt    // The part has no bolt with that number.
  | no_station      // The station hasn't given its name.
  | no_part         // The station hasn't selected a part.
  | no_position     // The station hasn't put the tool on a bolt.
  | already_done    // The bolt has a good result.
  | loosen_first    // The bolt has a bad result, or a part that's to be reassigned has any result.
  | out_of_order    // A bolt that comes before it in the pattern isn't good yet.
  | not_tightened   // The bolt has no result to withdraw.
  | incomplete      // Some bolt isn't good, so the part can't be released.
  | released        // The part has been released, so it can't be worked on.
  | held            // The part is held. To a HOLD, it's already held for that reason.
  | scrapped        // The part has been scrapped, for good.
  | not_held        // The part has no hold to end, or not the one that was named.
  | which_hold      // The part has several holds, and the RESUME named none.
  | own_work        // The station has tightened one of the part's bolts, so it can't resume it.
  | no_curve        // The bolt hasn't been tightened that many times.
