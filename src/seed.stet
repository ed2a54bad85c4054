// A contest's seed gives away every hidden storm. Its number is private to this module, so no other
// can put it in a message, or make the weather's dice from it.
import ./round { Round }
import ./sky { Color, Sky }

pub type Seed { number: u64 }

pub fn Seed.new(number: u64) -> Seed { Seed { number } }

pub fn Seed.random() -> Seed {
  // With fewer than all 64 bits, a player could try every seed against their own map.
  claim any Random.bytes(count) returned drawn {
    count == 8 and result.number == drawn.load_le64(0)
  }

  Seed(Random.bytes(8).load_le64(0))
}

pub fn Seed.deal(self, round_number: Int, presenter_count: Size) -> Round {
  Round(Sky(@number, round_number, Color.all[..presenter_count]), presenter_count)
}

// Whether this is the map that the seed gives for that round.
pub spec fn Seed.gives(self, round_number: Int, presenter_count: Int, map: Sky) -> Bool {
  1 <= presenter_count <= Color.all.size
    and if Sky(@number, round_number, Color.all[..presenter_count]) returns dealt { map == dealt }
}
