// The fixed texts that explain the game.

pub const welcome = """
  THE VANISHING FORECASTER
  Your jacket hides one color of the weather map. Honest odds earn the most.
  Type 'join NAME' to play, or 'help'.
  """

pub const help = """
  join NAME [STUDIO]    take a seat, in the studio 'main' unless you name one
  help                  show this list
  quit                  leave
  """
