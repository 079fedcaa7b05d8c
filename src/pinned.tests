// A maze of every level and size, as the first version of the program made it. Printed sheets
// outlive the program that made them. If these have to change, their seeds will no longer give
// their keys.
import ./die { Die, Face, Hand }
import ./helpers { number }
import ./maze { Maze, Position }
import ./recipe { Level, Recipe, Side }
import ./samples { at, maze_of }

// Each has its level, size, hand and seed, the columns of the start and of home, the die's top,
// south and east faces, and then the rows. Hard 5 takes the search four attempts.
const entries = """
  easy 5 left 5, start 0, home 3, die 3 2 1,
  65145 32*1* 2*3*2 364*3 *3641;
  easy 6 right 289626, start 1, home 5, die 4 6 2,
  551412 114624 2*53*5 354*32 263*14 ***5*2;
  easy 7 left 337897, start 1, home 4, die 4 5 1,
  5642235 154412* *265*13 135*326 1*3*214 *4*5*24 4*56514;
  easy 8 right 386168, start 3, home 4, die 3 2 6,
  44231*25 154631*4 53*31336 362*6*12 131*5145 21*2**63 13231456 *63*2532;
  easy 9 left 434439, start 0, home 7, die 3 6 2,
  2156*5332 35*4561** 4*2462346 16*3212*2 *45*364*1 62*564*36 *54362454 3651221*6 *3*54*126;
  easy 10 right 482710, start 0, home 8, die 2 1 4,
  1*32*65133 561*5*5326 524236*41* 66*5234236 *123112624
  22663564*2 *45*36**34 114523*6*1 2*13146553 *2*52*34*1;
  medium 5 right 530981, start 1, home 4, die 6 3 2,
  45126 **416 4*624 6**61 3*564;
  medium 6 left 579252, start 1, home 3, die 4 5 1,
  363536 54***4 15*122 212*61 *56*24 4*4411;
  medium 7 right 627523, start 1, home 4, die 5 1 3,
  3121265 2524124 46*5**3 6*61*42 31**2*6 6*25645 5*12651;
  medium 8 left 675794, start 2, home 6, die 5 1 4,
  35231362 164621*1 2314*561 64**24*3 4*26**16 6*4*12*3 515*1256 13*53245;
  medium 9 right 724065, start 3, home 5, die 1 5 4,
  541564155 62**36433 413562562 32*1444*4 214*5*215 11*363*21 *342**435 4***4621* 614*13462;
  medium 10 left 0, start 3, home 6, die 1 2 4,
  6234111416 21*53426*4 15*3*6*253 46415**662 2*6*514*45
  36*44*2636 4211*23*13 63*235**2* 1241*3*421 641*415463;
  hard 5 left 13, start 0, home 4, die 5 4 6,
  35565 36**1 12*3* 53264 *51*2;
  hard 6 right 868878, start 1, home 3, die 3 5 1,
  535124 2*3635 312**1 54*1*5 1*6411 4*3*26;
  hard 7 left 7, start 2, home 6, die 5 1 4,
  56*4514 64**123 3261*35 5123**4 3*13242 1451*51 *6*5312;
  hard 8 right 965420, start 3, home 7, die 6 2 4,
  54356462 645*5*23 26423*35 1424*5** 4*31*456 15*5352* 5*262362 *15*6531;
  hard 9 left 13691, start 0, home 5, die 1 3 2,
  151543*56 23*545341 6263*5453 **4**5265 464136*25 341642**1 45656**65 4***65456 *15*32211;
  hard 10 right 18446744073709551615, start 2, home 6, die 5 1 3,
  6346261316 3244*21**4 2414*2*1*2 4535*36*16 2*2*412632
  6551*21*13 2146**5146 4*5*11**56 43*5555514 1**2356326;
  """

pub fn every_side() -> List<Side> { [5, 6, 7, 8, 9, 10] }

pub fn pinned(level: Level, side: Side) -> (Recipe, Maze) {
  entry = entries.split(';').first_where(text => text.trim().starts_with("{level.name} {side} "))
    else panic("not listed")
  words = entry.words().map(word => word.trim_suffix(","))
  [_, _, hand, seed, "start", start, "home", home, "die", top, south, east] =
    words[..12] else panic("can't read {entry}")
  recipe = Recipe {
    level,
    side,
    hand: Hand.from_name(hand) else panic("not a hand"),
    seed: seed.to_u64() else panic("not a seed"),
  }

  var maze = maze_of(words[12..].join(" "), at(number(home), 0))
  maze.start = Position {
    place: at(number(start), side - 1),
    die: Die { top: Face(number(top)), south: Face(number(south)), east: Face(number(east)) },
  }

  (recipe, maze)
}
