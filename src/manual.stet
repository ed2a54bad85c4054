// The fixed texts that explain the game.

pub const welcome = """
  THE VANISHING FORECASTER
  Your jacket hides one color of the weather map. Honest odds earn the most.
  Type 'join NAME' to play, or 'help'.
  """

pub const help = """
  join NAME [STUDIO]    take a seat, in the studio 'main' unless you name one
  start                 begin a contest, once the studio has three to six players
  forecast A C D E      in your turn, announce each town's chance of rain
  revise A C D E        once all have spoken, lock in new chances in private
  keep                  or lock in the ones that you announced
  next                  go on, once you've read a round's results
  look                  show your map and the forecasts again
  help                  show this list
  quit                  leave
  """
