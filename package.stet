stet 55 sha384:26ddffcae810c9e652173bd82c143449b901fbec22662ef3d37be99e9c436ea6b13803723d2f2c6d0cbd96cded67af8a

// All that this program may access. If its code needs more, stet check says what to add.
limits src/main.stet
  may listen on $--listen

  // A map's storms are private to sky.stet, so a function that's added there is the only new way to
  // read them. Before you list one here, confine it in src/main.stet if it does.
  only src/sky may use src/sky.stet except src/sky.Sky.new, src/sky.Sky.seen_by, src/sky.Sky.move_storms, src/sky.Sky.true_odds, src/sky.View.odds, src/sky.Storm.rains_on, src/sky.Storm.chances_in_90, src/sky.Square.is_on_map
