// The fixed texts that explain the game.

pub const welcome = """
  THE VANISHING FORECASTER
  Your jacket hides one color of the weather map. Honest odds earn the most.
  Type 'join NAME' to play, 'rules' to learn how, or 'help' for the commands.
  """

pub const help = """
  join NAME [STUDIO]    take a seat, in the studio 'main' unless you name one
  invite [STYLE]        add a computer: sunny, stubborn or careful (the default)
  dismiss NAME          send a computer presenter away
  start                 begin a contest, once the studio has three to six players
  forecast A C D E      in your turn, announce each town's chance of rain
  revise A C D E        once all have spoken, lock in new chances in private
  keep                  or lock in the ones that you announced
  next                  go on, once you've read a round's results
  look                  show your map and the forecasts again
  why [TOWN]            show the working for your own odds, for one town or all
  rules                 explain the map and the scoring
  help                  show this list
  quit                  leave
  """

pub const rules = """
  THE MAP has four towns, [A] [C] [D] [E], and eight storms in the colors of the
  presenters' jackets. You can't see the storms in yours, but your colleagues can.
  R7 is a red storm with a 7 in 10 chance of lasting. If it lasts, the wind
  carries it 3 squares, and it lands there or on any of the 8 squares around.
  It rains where it lands, and on the 8 squares around that.

  So count 3 squares downwind from a storm. If it lasts, its chance of wetting
  a town near that square is:      11  22  33  22  11
                                   22  44  67  44  22
                                   33  67 100  67  33
                                   22  44  67  44  22
                                   11  22  33  22  11
  Type 'why TOWN' in a contest to see these sums done for the storms on your map.

  A ROUND: In turn, everyone announces a chance of rain for each town. A high
  number that your map can't explain may be a storm in your color. Then everyone
  gets one private revision, the forecasts lock, and the storms move.
  Each presenter goes first in one round.

  THE CLOCK: You miss a step if its time runs out while it's waiting for your
  announcement, your revision or your 'next'. Miss two in a row and you're warned.
  Miss three and you lose your seat. A move, or a new contest, clears your count.

  POINTS: A chance earns 10,000 less the square of its miss, so 70% earns 9,100
  if it rains and 5,100 if it doesn't. Your announcement counts once, and your
  final chance three times. On average, saying what you believe earns the most.

  LEARNED THE MOST goes to whoever beat their own map by the most percentage
  points, adding up each town where their final chance is nearer to the true
  odds than the odds from their own map are. It earns no points, and a round
  counts only if a colleague announced a forecast.

  COMPUTER PRESENTERS can fill empty seats, and can't see their own color either.
  Each works out its own odds from its own map. Town by town, and rounding down:
    sunny     announces half of its own odds, and keeps that. It's the easiest.
    stubborn  announces its own odds, and keeps them.
    careful   announces its own odds, and revises to halfway between those and
              the highest chance that anyone announced in the round.
  """
