# Reviews

## 2027-01-07, at a9f8e8c
I called the package from a built program. "Dungeon" is the five tiles of README.md's joined dungeon, in that order, with the network {corridor}. Seeds are those of `random.new`, and the order is the default unless it says otherwise.

I tried joined dungeons with up to 50 pinned ends, with walls, doors and other weights, and with thousands of walled yards. I repainted them at up to a million cells, and mended crops as README.md says to. I cropped solid grids at random, saved the crops as JSON with odd tile names, and loaded and repainted them. I also tried corners at the ends of Int, the largest and smallest weights, and jigsaws. No grid had a wrong cell, and no contradiction was false. I found two bugs, and neither is in cropping.

### Bugs
**1. One small sealed room leaves a joined dungeon nearly all rock.**
- Input: Dungeon at 100 × 100, with rock pinned on the 40 border cells of the box from (45, 45) to (55, 55), and no other pins. Seeds 1 to 20.
- Right answer: corridors over much of the map, since 99% of the open cells are outside the room. With no pins, 5,003 to 5,314 cells have corridor, and with the same room and `order: :sweep`, 4,931 to 5,306 do. README.md says that "a joined dungeon isn't left nearly all rock, even if a wall puts much of the map out of reach", and the ticket that added networks says "don't join my dungeon by leaving it nearly all rock". README.md does advise pinning an entrance and an exit, but it also says that a search starts afresh if it would leave most of the map empty.
- What it did: it returned `:filled`, with just 6 to 49 corridor cells of 10,000, on 18 seeds of 20. Seed 1 has 45.
- A smaller input: at 30 × 30, pin rock from (8, 0) to (8, 8) and from (0, 8) to (8, 8). All 20 seeds have 1 to 42 corridor cells, against 443 to 525 with no pins. The sweep has 50 or fewer on 13 seeds.
- It also happens with an entrance, and nothing sealed. At 60 × 60, pin an end at (1, 1) that opens to the south, and rock at every cell with x = 10 or x = 20, except where y = 30. 13 seeds of 20 have fewer than 100 corridor cells, and seed 1 has 7. The sweep has at least 1,476 on every seed.

**2. A jigsaw of 10,000 tiles takes seven minutes, or 0.04 s, depending on which corner is pinned.**
- Input: a grid of 100 × 100, and for each cell (x, y) an unturned tile named "x,y", whose north is "hx,y", south "hx,y+1", west "vx,y" and east "vx+1,y", with the numbers filled in. Pin the tile "99,99" at (99, 99), and run one step.
- Right answer: the one arrangement, within seconds. That pin decides every cell just as "0,0" at (0, 0) does, which takes 0.037 s. README.md names a jigsaw of this size, and gives only its memory, so this isn't the cost that NOTES.md accepts.
- What it did: it gave the right grid after 409 s. With no pin it took 419 s. All of that is one step, so a limit on steps can't cut it short. With no pin, 50 × 50 takes 3.4 s and 70 × 70 takes 38 s.

### For the owner to decide
README.md or NOTES.md names each of these gaps, and each could hurt a user.
- **A crop that cuts a network is refused,** which is the open question in NOTES.md. It also refuses README.md's own example of a crop, if that's applied to README.md's own dungeon, which has no border of rock. Cropping that from (1, 1) to (28, 28) was refused on 20 seeds of 20. The way round worked on all 20 seeds that I tried, by repainting a rim three cells wide.
- **The sweep can stall on a small, easy map with a network.** Take rock, a straight and a bend, each of weight 1, at 30 × 30, with unturned straights pinned at (1, 1) and (28, 28). The sweep was still paused after 300,000 steps on 10 seeds of 10. The default order filled each within 1,300.
- **A repaint of a valid grid can be a contradiction,** if its area has an unpinned tile of weight 0 that nothing else can replace. I saw that by repainting just a door between a corridor and a hall. README.md now says that a contradiction leaves such tiles out.

## 2027-01-07, second review, at 05088e5
I called the package from a built program, and looked where the review above didn't. "Dungeon", the seeds and the order are as above. Added tiles come after Dungeon's, in the order given, and have all four quarter turns. "The entrance" is a corridor's end pinned at (1, 1) that opens to the south.

I tried two networks at once, floors joined by stairs, long thin maps, mazes, single loops, dominoes, terrain with heights, and several pictures of a tile. I repainted 288 random boxes in six kinds of map, and paused a fill of 500 × 500 after every step. I also loaded saves that were cut short, or had an impossible rotation, a huge shape or a bad pin or network, and each was refused with its reason. Nothing panicked, no search gave a contradiction, and the 60 joined grids that I checked with a separate program were valid. I found three bugs, all in fills with networks. The first two end as bug 1 above does, but need no walls.

### Bugs
**1. One rare tile that isn't on the network leaves a joined dungeon nearly all rock.**
- Input: Dungeon at 100 × 100 with the entrance, and one more tile: half of a boulder, with "boulder" on its north side and weight 0.1. The one network is {corridor}. Seeds 1 to 20.
- Right answer: corridors over much of the map. Without that tile, 5,016 to 5,327 cells have corridor, and with it and `order: :sweep`, 4,960 to 5,302 do. The ticket that added networks says "don't join my dungeon by leaving it nearly all rock". README.md does advise pinning an exit too, but it also lists "a joined dungeon isn't left nearly all rock" as tested, and those tests include an entrance with no exit.
- What it did: it returned `:filled`, with 2 to 493 corridor cells of 10,000, and under 40 on 17 seeds. Seed 1 has 5, and 9,839 cells of rock. With weight 0.001, all 20 have 302 or fewer. With no pins, 18 have under 100, and with the entrance and a border of rock, 13 do. An exit at (98, 98) gives 2,364 to 4,261.

**2. Asking for a second network empties the first.**
- Input: Dungeon at 100 × 100 with the entrance, and four more tiles of weight 0.3: a river's straight, bend and end, and a bridge with corridor to the north and south and river to the east and west. The networks are {corridor} and {river}. Seeds 1 to 20.
- Right answer: corridors over much of the map, for the same reasons. With the same tiles and {corridor} alone, 5,005 to 5,369 cells have corridor. The river isn't in the way, since corridors can cross it.
- What it did: it returned `:filled`, with 3 to 29 corridor cells on 12 seeds of 20. Seed 3 has 29, and 9,970 cells of rock. At 30 × 30, 11 seeds have 3 to 29, against 438 to 522 with {corridor} alone. Pinning an exit avoids it.

**3. A dungeon with a river isn't filled in five minutes, though it takes 0.3 s inside a border of rock.**
- Input: Dungeon at 200 × 200, with a river's straight (weight 1), bend (1), fork (0.5) and end (0.3), and the bridge (1). Those are the tiles of the networks ticket's case 6. Pin the entrance, an unturned corridor's end at (198, 198), a river's end at (198, 1) that opens to the south, and an unturned one at (1, 198). Pin nothing else. The networks are {corridor} and {river}. Seeds 1 to 3.
- Right answer: a filled grid within seconds. With rock also pinned on the border, each seed is filled in about 40,500 steps and 0.3 s, and `Grid.of` accepts seed 1's grid with just the four pins. Either network alone is as quick with no border. NOTES.md promises no limit for "other hard cases", but this map is pinned just as README.md advises, and only has fewer pins than an easy one.
- What it did: all three seeds were still paused after five minutes and over 22 million steps. README.md's advice to try the sweep doesn't help: at 100 × 100, with 98 in place of 198, seeds 1 to 10 were all paused after a million steps, in both orders.

### For the owner to decide
- **Sixteen fresh starts aren't enough for a thin map or one with floors, if it has no pins.** README.md names the limit and advises pins, but the caller just gets `:filled`. Dungeon at 300 × 5 had 1 to 33 corridor cells on 20 seeds of 20, against 835 to 962 with an entrance and an exit. With the stairs of the networks ticket's case 7 and the network {corridor, stairs}, 20 × 20 × 10 had under 30 on 9 seeds of 20, and over 2,300 on the rest.
- **Floors can stall too.** With those stairs at 30 × 30 × 30, the entrance and an exit at (28, 28, 29), 4 seeds of 5 were paused after ten seconds and over 500,000 steps. With a border of rock on each floor, all five were filled in 0.3 s.
- **Terrain with many heights is far slower than anything in README.md's first table.** Take an unturned tile for each way to give four corners heights that differ by at most 1, with each side labeled by its two corners. With 64 heights, 300 × 300 took 81 s, and with 256, 100 × 100 took 61 s. Both took under one step for each cell. README.md promises no time for a step.
